// A herd's season laid out in order, with its moves and what it all costs. plan_search.stet chooses
// the new stays, and nothing here takes its word that they fit.
import time { Date }
import ../share/days { Span }
import ../share/feed { Mob }
import ../share/forecast { Pasture }
import ../share/legs { Leg }
import ../share/price { Dollars, Price }
import ../share/season { ShortestStay }
import ./trucking { Move, Place, Quotes }

// ## What a plan goes by

// One of the herd's agreed stays. `span` is all of its days.
pub data Booking { stay_id: Text, paddock_id: Text, price: Price, legs: List<Leg>, span: Span }

// A proposal that's waiting, for the herd as it's saved.
pub data Waiting { stay_id: Text, span: Span, price: Price }

// A paddock that may get a new stay. The pasture's `taken` is the days that other owners have.
pub data Choice { paddock_id: Text, pasture: Pasture, price: Price, waiting: List<Waiting> = [] }

// `window` is the days to be planned.
pub data Situation {
  window: Span,
  mob: Mob,
  shortest: ShortestStay,
  bookings: List<Booking>,
  choices: List<Choice>,
  quotes: Quotes,
}

// A new stay. `choice` is a position in the situation's `choices`.
pub data Pick { choice: Size, span: Span }

pub fn Situation.booking_on(self, day: Date) -> read Booking? {
  @bookings.first_where(booking => booking.span.has(day))
}

// Where the herd is on this day, unless it gets a new stay. A day that's off the calendar is none.
pub fn Situation.agreed_place(self, day: Date?) -> Place { @booking_on(try day)?.paddock_id }

pub fn Situation.can_add(self, choice: Choice, span: Span) -> Bool {
  @window.contains(span)
    and span.days() >= @shortest
    and choice.pasture.open.contains(span)
    and @mob.feed_for(span) <= choice.pasture.feed_left
    and not choice.pasture.taken.any(taken => taken.overlaps(span))
    and not @bookings.any(booking => booking.span.overlaps(span))
}

// A stay that's already requested keeps the price at which it was.
pub fn Choice.stay_for(self, mob: Mob, span: Span) -> PlannedStay {
  asked = @waiting.first_where(it => it.span == span)
  PlannedStay {
    paddock_id: @paddock_id,
    standing: if asked is some(same) { :requested(same.stay_id) } else { :not_requested },
    agistment: (asked?.price else @price).agistment(mob, span),
  }
}

// ## The plan

// Each id is a saved stay's.
pub type Standing = agreed(Text) | requested(Text) | not_requested

// `agistment` is only for the plan's days.
pub data PlannedStay { paddock_id: Text, standing: Standing, agistment: Dollars }

// A run of the plan's days, which is without grass if it has no stay.
pub data Part { span: Span, stay: PlannedStay? }

pub fn Part.place(self) -> Place { @stay?.paddock_id }

// `moves` has the move on each part's first day, if there's one, and then the one on the day after
// the plan's last. `total` leaves out the moves that have no quote.
pub data Plan {
  parts: List<Part>,
  moves: List<Move?>,
  total: Dollars,
  days_of_grass: Int,
  per_day: Dollars?,
  unquoted_moves: Int,
}

pub fn Situation.plan_with(self, picks: [Pick]) -> Plan {
  parts = @parts_with(picks)
  moves = @moves_around(parts)
  total = parts.sum(part => part.stay?.agistment else 0) + moves.sum(move => move?.cost else 0)
  days_of_grass = parts.sum(part => if part.stay is none { 0 } else { part.span.days() })
  Plan {
    total,
    days_of_grass,
    per_day: if days_of_grass > 0 { total.div(days_of_grass, :half_up) } else { none },
    unquoted_moves: moves.count(move => move is some(made) and made.cost is none),
    parts,
    moves,
  }
}

fn Situation.parts_with(self, picks: [Pick]) -> List<Part> {
  var parts = List<Part>(), day = @window.first
  loop {
    part = @part_from(day, picks)
    parts.push(part)
    if part.span.last == @window.last { return parts }
    day = part.span.last.plus_days(1) else never
  }
}

fn Situation.part_from(self, day: Date, picks: [Pick]) -> Part {
  require @window.has(day)

  if @booking_on(day) is some(booking) {
    span = Span { first: day, last: min(booking.span.last, @window.last) }
    return Part { span, stay: booking.stay_within(span) }
  }

  if picks.first_where(it => it.span.first == day) is some(pick) {
    choice = @choices[pick.choice]
    if not @can_add(choice, pick.span) { panic("the search picked a stay that doesn't fit") }
    return Part { span: pick.span, stay: choice.stay_for(@mob, pick.span) }
  }

  rest = Span { first: day, last: @window.last }
  starts = @bookings.map(booking => booking.span.first) + picks.map(pick => pick.span.first)
  next = starts.filter(start => start > day).min_by(start => start.day_number())
    else return Part { span: rest, stay: none }
  Part { span: rest.before(next) else never, stay: none }
}

fn Booking.stay_within(self, span: Span) -> PlannedStay {
  within = @legs.filter_map(leg => Leg { span: try leg.span.within(span), mob: leg.mob })
  PlannedStay {
    paddock_id: @paddock_id,
    standing: :agreed(@stay_id),
    agistment: legs.total_agistment(within, @price),
  }
}

fn Situation.moves_around(self, parts: [Part]) -> List<Move?> {
  List.filled_by(parts.size + 1, i => {
    from = if i == 0 { @agreed_place(@window.first.plus_days(-1)) } else { parts[i - 1].place() }
    to = if i == parts.size { @agreed_place(@window.last.plus_days(1)) } else { parts[i].place() }
    @quotes.move(from, to)
  })
}
