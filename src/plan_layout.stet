// A herd's season laid out in order, with its moves and what it all costs. plan_search.stet chooses
// the new stays, and nothing here takes its word that they fit.
import time { Date }
import ../share/days { Span }
import ../share/feed { Mob }
import ../share/forecast { Pasture }
import ../share/legs { Leg }
import ../share/price { Dollars, Price }
import ../share/season { ShortestStay }
import ./trucking { TruckMove, Place, Quotes }

// ## What a plan goes by

// One of the herd's agreed stays. `span` is all of its days.
pub data Booking { stay_id: Text, paddock_id: Text, price: Price, legs: List<Leg>, span: Span }

// A proposal that's waiting, for the herd as it's saved, and would give up no agreed day.
pub data Waiting { stay_id: Text, span: Span, price: Price }

// A paddock that may get a new stay. The pasture's `taken` is the days that other owners have.
pub data Choice { paddock_id: Text, pasture: Pasture, price: Price, waiting: List<Waiting> = [] }

// `window` is the days to be planned.
pub data Situation {
  window: Span,
  mob: Mob,
  shortest: ShortestStay,
  bookings: List<Booking>,
  choices: List<Choice>,
  quotes: Quotes,
}

// A new stay. `choice` is a position in the situation's `choices`.
pub data Pick { choice: Size, span: Span }

pub fn Situation.booking_on(self, day: Date) -> read Booking? {
  @bookings.first_where(booking => booking.span.has(day))
}

// Where the herd is on this day, unless it gets a new stay. A day that's off the calendar is none.
pub fn Situation.agreed_place(self, day: Date?) -> Place { @booking_on(try day)?.paddock_id }

pub fn Situation.can_add(self, choice: Choice, span: Span) -> Bool {
  @window.contains(span)
    and span.days() >= @shortest
    and choice.pasture.open.contains(span)
    and @mob.feed_for(span) <= choice.pasture.feed_left
    and not choice.pasture.taken.any(taken => taken.overlaps(span))
    and not @bookings.any(booking => booking.span.overlaps(span))
}

// A stay that's already requested keeps the price at which it was.
pub fn Choice.stay_for(self, mob: Mob, span: Span) -> PlannedStay {
  asked = @waiting.first_where(it => it.span == span)
  PlannedStay {
    paddock_id: @paddock_id,
    standing: if asked is some(same) { :requested(same.stay_id) } else { :not_requested },
    agistment: (asked?.price else @price).agistment(mob, span),
  }
}

// ## The plan

// Each id is a saved stay's.
pub type Standing = agreed(Text) | requested(Text) | not_requested

// `agistment` is only for the plan's days.
pub data PlannedStay { paddock_id: Text, standing: Standing, agistment: Dollars }

// A run of the plan's days, which is without grass if it has no stay.
pub data Part { span: Span, stay: PlannedStay? }

pub fn Part.place(self) -> Place { @stay?.paddock_id }

// `moves` has the move on each part's first day, if there's one, and then the one on the day after
// the plan's last. `total` leaves out the moves that have no quote.
pub data Plan {
  parts: List<Part>,
  moves: List<TruckMove?>,
  total: Dollars,
  days_of_grass: Int,
  per_day: Dollars?,
  unquoted_moves: Int,
}

pub fn Situation.plan_with(self, picks: [Pick]) -> Plan {
  claim has_each_day_once(result.parts, @window)
  claim every part in result.parts { @is_true_part(part) }

  // There's a move wherever the place changes, and nowhere else.
  spec count = result.parts.size
  claim result.moves.size == count + 1
  claim result.moves[0]
    == @quotes.move(@agreed_place(@window.first.plus_days(-1)), result.parts[0].place())
  claim every i in 1..count {
    result.moves[i] == @quotes.move(result.parts[i - 1].place(), result.parts[i].place())
  }

  claim result.moves[count]
    == @quotes.move(result.parts[count - 1].place(), @agreed_place(@window.last.plus_days(1)))

  parts = @parts_with(picks)
  moves = @moves_around(parts)
  total = parts.sum(part => part.stay?.agistment else 0) + moves.sum(move => move?.cost else 0)
  days_of_grass = parts.sum(part => if part.stay is none { 0 } else { part.span.days() })
  Plan {
    total,
    days_of_grass,
    per_day: cost_a_day(total, days_of_grass),
    unquoted_moves: moves.count(move => move is some(made) and made.cost is none),
    parts,
    moves,
  }
}

fn cost_a_day(total: Dollars, days_of_grass: Int) -> Dollars? {
  claim (result is none) == (days_of_grass <= 0)
  claim if result is some(amount) and total >= 0 {
    price.is_nearest(amount.units, total.units, days_of_grass)
  }

  if days_of_grass > 0 { total.div(days_of_grass, :half_up) } else { none }
}

fn Situation.parts_with(self, picks: [Pick]) -> List<Part> {
  claim has_each_day_once(result, @window) and not result.is_empty()
  claim every part in result { @is_true_part(part) }

  var parts = List<Part>(), day = @window.first
  loop {
    invariant @window.has(day) and are_in_order(parts)
    invariant every part in parts {
      @is_true_part(part) and @window.first <= part.span.first and part.span.last < day
    }

    invariant every earlier: Date {
      if @window.first <= earlier < day {
        any part in parts { part.span.has(earlier) }
      }
    }

    part = @part_from(day, picks)
    parts.push(part)
    if part.span.last == @window.last { return parts }
    day = part.span.last.plus_days(1) else never
  }
}

fn Situation.part_from(self, day: Date, picks: [Pick]) -> Part {
  require @window.has(day)
  claim result.span.first == day and result.span.last <= @window.last and @is_true_part(result)

  if @booking_on(day) is some(booking) {
    span = Span { first: day, last: min(booking.span.last, @window.last) }
    return Part { span, stay: booking.stay_within(span) }
  }

  if picks.first_where(it => it.span.first == day) is some(pick) {
    choice = @choices[pick.choice]
    if not @can_add(choice, pick.span) { panic("the search picked a stay that doesn't fit") }
    return Part { span: pick.span, stay: choice.stay_for(@mob, pick.span) }
  }

  rest = Span { first: day, last: @window.last }
  starts = @bookings.map(booking => booking.span.first) + picks.map(pick => pick.span.first)
  next = starts.filter(start => start > day).min_by(start => start.day_number())
    else return Part { span: rest, stay: none }
  Part { span: rest.before(next) else never, stay: none }
}

fn Booking.stay_within(self, span: Span) -> PlannedStay {
  within = @legs.filter_map(leg => Leg { span: try leg.span.within(span), mob: leg.mob })
  PlannedStay {
    paddock_id: @paddock_id,
    standing: :agreed(@stay_id),
    agistment: legs.total_agistment(within, @price),
  }
}

fn Situation.moves_around(self, parts: [Part]) -> List<TruckMove?> {
  List.filled_by(parts.size + 1, i => {
    from = if i == 0 { @agreed_place(@window.first.plus_days(-1)) } else { parts[i - 1].place() }
    to = if i == parts.size { @agreed_place(@window.last.plus_days(1)) } else { parts[i].place() }
    @quotes.move(from, to)
  })
}

// ## What's true of every plan

// Each day of the window is in exactly one part, and no other day is in any.
pub spec fn has_each_day_once(parts: [Part], window: Span) -> Bool {
  are_in_order(parts) and (every part in parts { window.contains(part.span) }) and every day: Date {
    window.has(day) == any part in parts { part.span.has(day) }
  }
}

spec fn are_in_order(parts: [Part]) -> Bool {
  every later in 0..parts.size {
    every earlier in 0..later { parts[earlier].span.last < parts[later].span.first }
  }
}

// Days without grass have no agreed stay, an agreed stay has all of its days, and a new one fits.
// One that's marked as requested is waiting for just those days.
pub spec fn Situation.is_true_part(self, part: Part) -> Bool {
  opaque
  stay = part.stay else return every booking in @bookings { not booking.span.overlaps(part.span) }
  if stay.standing is :agreed(id) {
    any booking in @bookings {
      booking.stay_id == id
        and booking.paddock_id == stay.paddock_id
        and booking.span.contains(part.span)
    }
  } else {
    any choice in @choices {
      choice.paddock_id == stay.paddock_id
        and @can_add(choice, part.span)
        and if stay.standing is :requested(id) {
          any asked in choice.waiting { asked.stay_id == id and asked.span == part.span }
        }
    }
  }
}
