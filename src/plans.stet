// The plan for a herd's season, as things stand. It's worked out afresh each time, and never saved.
import time { Date }
import server/backend { Now, User }
import ../share/days { Span }
import ../share/feed { Mob }
import ../share/forecast { Pasture }
import ../share/legs { Leg }
import ../share/listing { Listing }
import ../share/price { Quote }
import ../share/season { Season }
import ./access
import ./availability
import ./booking
import ./harms
import ./herds { OwnHerd }
import ./plan_layout { Booking, Choice, Part, Plan, Situation, Waiting }
import ./plan_requests { PlannedRequest, PlannedRequests }
import ./plan_search
import ./requests { Asking }
import ./state { Herd, SavedSeason, State }
import ./stay { Stay }
import ./trucking { Pair, Quotes }

// `quote` is there and back.
pub data PlanPaddock { key id: Text, name: Text, quote: Quote? }

pub data OneWay { one_id: Text, other_id: Text, quote: Quote? }

// - `paddocks` is those that the herd is booked into, or could be.
// - `one_ways` is the moves between them whose quotes the owner may want to type or to change.
// - `left_out` names the ticked paddocks that have left the board.
// - `to_request` is the new stays that aren't waiting yet.
pub data ShownPlan {
  window: Span,
  plan: Plan,
  paddocks: List<PlanPaddock>,
  one_ways: List<OneWay>,
  left_out: List<Text>,
  to_request: PlannedRequests,
}

// `planned` is none if there's no season, or it's over.
pub data HerdPlan { herd: OwnHerd, season: Season?, planned: ShownPlan? = none }

export query of_herd(user: User, db: State, now: Now, herd_id: Text) -> HerdPlan {
  // Only its owner gets a plan, and it's for the days of their season that are still to come.
  spec own = access.saved_herd(db, user, herd_id)
  claim if succeeds {
    own is some(saved_herd)
      and result.planned?.window == saved_herd.season?.details.span.from(days.day_at(now))
  }

  claim if succeeds and harms.has_sound_bookings(db) and result.planned is some(shown) {
    plan_layout.has_each_day_once(shown.plan.parts, shown.window)
      and every part in shown.plan.parts { is_true_part(part, db, user, herd_id, days.day_at(now)) }
  }

  (herd, today) = (access.own_herd(db, user, herd_id), days.day_at(now))
  bare = HerdPlan { herd: herds.shown(herd_id, herd), season: herd.season?.details }
  saved = herd.season else return bare
  window = saved.details.span.from(today) else return bare
  situation = situation_of(db, user, today, herd_id, herd, saved, window)
  best = situation.plan_with(plan_search.best_picks(situation))
  prove every part in best.parts {
    if harms.has_sound_bookings(db) { is_true_part(part, db, user, herd_id, today) }
  } by {
    if harms.has_sound_bookings(db) { true_in_the_rows(part, situation, db, user, herd_id, today) }
  }

  HerdPlan { ..bare, planned: shown_plan(db, herd, saved, situation, best) }
}

fn situation_of(
  db: State,
  user: User,
  today: Date,
  herd_id: Str,
  herd: Herd,
  saved: SavedSeason,
  window: Span,
) -> Situation {
  claim result.window == window
  claim if harms.has_sound_bookings(db)
      and access.saved_herd(db, user, herd_id) == herd
      and herd.season == saved
      and today <= window.first {
    is_true_situation(result, db, user, herd_id, today)
  }

  // An id begins with the time at which it was made, so a tie goes to the older listing.
  ticked = Set.of(saved.details.paddock_ids).into_list().sorted()
  rows = access.stays_of_herd(db, user, herd_id)
  Situation {
    window,
    mob: herd.mob,
    shortest: saved.details.shortest,
    bookings: bookings_near(db, user, herd_id, window),
    choices: ticked.filter_map(id => choice_of(db, user, today, id, rows, herd.mob)),
    quotes: Quotes { there_and_back: herd.quotes, one_way: herd.one_way_quotes },
  }
}

fn shown_plan(
  db: State,
  herd: Herd,
  saved: SavedSeason,
  situation: Situation,
  take best: Plan,
) -> ShownPlan {
  claim result.window == situation.window and identical(result.plan, best)

  offered = situation.choices.map(choice => choice.paddock_id)
  ids = Set.of(offered + situation.bookings.map(booked => booked.paddock_id))
  ShownPlan {
    window: situation.window,
    paddocks: ids.map(id => plan_paddock(db, herd, id)),
    one_ways: one_ways(herd, best, offered, ids),
    left_out: saved.names.filter((id, _) => not offered.has(id)).values(),
    to_request: best.parts.filter_map(part => request_for(db, part)),
    plan: best,
  }
}

fn bookings_near(db: State, user: User, herd_id: Str, window: Span) -> List<Booking> {
  claim if harms.no_broken_stays(db) { are_true_bookings(result, db, user, herd_id, window) }

  access.stays_of_herd(db, user, herd_id)
    .filter_map(((id, saved)) => booking_near(id, saved, window))
}

// The days before and after the window decide its first move and its last.
fn booking_near(stay_id: Str, saved: Stay, window: Span) -> Booking? {
  claim if result is some(booked) {
    booked.stay_id == stay_id and (is_booking_of(booked, saved) or not harms.is_whole(saved))
  } else {
    not saved.holds_any(window)
  }

  span = try legs.whole_span(saved.agreed)
  if time.days_between(span.last, window.first) > 1
      or time.days_between(window.last, span.first) > 1 {
    return none
  }

  (paddock_id, price) = (saved.request.paddock_id, saved.request.price)
  Booking { stay_id, paddock_id, price, legs: saved.agreed, span }
}

// Returns none if the paddock has left the board.
fn choice_of(
  db: State,
  user: User,
  today: Date,
  id: Str,
  rows: [(Text, Stay)],
  mob: Mob,
) -> Choice? {
  proved require every (stay_id, saved) in rows { db.stays.row(stay_id) == saved }
  claim if harms.has_sound_bookings(db) and result is some(choice) {
    choice.paddock_id == id and is_true_choice(choice, db, user, today)
  }

  paddock = try access.paddock_on_offer(db, user, today, id)
  pasture = Pasture {
    feed_left: availability.feed_left(db, id, paddock),
    open: paddock.listing.open,
    taken: availability.taken_by_others(db, id, user.id),
  }

  waiting = rows.filter_map(((stay_id, saved)) => {
    leg = try saved.planned_in(id, today)
    if leg.mob == mob {
      Waiting { stay_id, span: leg.span, price: saved.request.price }
    } else {
      none
    }
  })

  prove every asked in waiting { is_safe_request(db, asked.stay_id, id, asked.span) }
  Choice { paddock_id: id, pasture, price: paddock.listing.price, waiting }
}

fn listing_of(db: State, id: Str) -> Listing {
  db.paddocks.get(id)?.listing else panic("a paddock is never removed")
}

fn request_for(db: State, part: Part) -> PlannedRequest? {
  stay = try part.stay
  if stay.standing is not :not_requested { return none }
  (paddock_id, listed) = (stay.paddock_id, listing_of(db, stay.paddock_id))
  asking = Asking { paddock_id, name: listed.name, location: listed.location, price: listed.price }
  PlannedRequest { asking, span: part.span }
}

fn plan_paddock(db: State, herd: Herd, id: Str) -> PlanPaddock {
  listed = listing_of(db, id)
  PlanPaddock { id, name: listed.name, quote: herd.quotes.get(id) }
}

// A quote can change which plan is best, so these aren't just the plan's own moves.
fn one_ways(herd: Herd, best: Plan, offered: [Text], ids: Set<Text>) -> List<OneWay> {
  var pairs = Set<Pair>()
  for move in best.moves {
    if (move?.from, move?.to) is (some(from), some(to)) { pairs.add(trucking.pair_of(from, to)) }
  }

  for i, one in offered {
    for other in offered[..i] { pairs.add(trucking.pair_of(one, other)) }
  }

  for pair, _ in herd.one_way_quotes {
    if ids.has(pair.0) and ids.has(pair.1) { pairs.add(pair) }
  }

  pairs.into_list()
    .sorted()
    .map(pair => OneWay { one_id: pair.0, other_id: pair.1, quote: herd.one_way_quotes.get(pair) })
}

// ## What a plan means, in terms of the saved rows

// Days without grass have no agreed stay, and an agreed stay has each of its days. A new one is for
// the herd as it's saved, in a ticked paddock that's on the board, and isn't under the shortest.
// If it's marked as requested, it's waiting there, and accepting it would take no agreed day away.
spec fn is_true_part(part: Part, db: State, user: User, herd_id: Str, today: Date) -> Bool {
  opaque
  herd = access.saved_herd(db, user, herd_id) else return false
  season = herd.season?.details else return false
  stay = part.stay else return is_unbooked(db, user, herd_id, part.span)
  if stay.standing is :agreed(id) {
    db.stays.row(id) is some(row)
      and is_of_herd(row, user, herd_id)
      and row.request.paddock_id == stay.paddock_id
      and every day: Date {
        if part.span.has(day) { harms.has_day(row.agreed, day) }
      }
  } else {
    season.paddock_ids.has(stay.paddock_id)
      and access.is_on_offer(db, user, today, stay.paddock_id)
      and part.span.days() >= season.shortest
      and fits(db, user, herd_id, stay.paddock_id, Leg { span: part.span, mob: herd.mob }, today)
      and if stay.standing is :requested(id) { is_safe_request(db, id, stay.paddock_id, part.span) }
  }
}

spec fn is_safe_request(db: State, stay_id: Str, paddock_id: Str, span: Span) -> Bool {
  opaque
  db.stays.row(stay_id) is some(row)
    and row.request.paddock_id == paddock_id
    and row.proposal?.leg.span == span
    and harms.is_safe_to_accept(row)
}

spec fn is_of_herd(row: Stay, user: User, herd_id: Str) -> Bool {
  row.request.owner_id == user.id and row.request.herd_id == herd_id
}

spec fn is_unbooked(db: State, user: User, herd_id: Str, span: Span) -> Bool {
  every id: Text {
    if db.stays.row(id) is some(row) and is_of_herd(row, user, herd_id) { not row.holds_any(span) }
  }
}

spec fn fits(db: State, user: User, herd_id: Str, paddock_id: Str, leg: Leg, today: Date) -> Bool {
  db.paddocks.row(paddock_id) is some(paddock)
    and today <= leg.span.first
    and paddock.listing.open.contains(leg.span)
    and not db.has_other_owner(paddock_id, user.id, leg.span)
    and is_unbooked(db, user, herd_id, leg.span)
    and harms.feed_promised(db, paddock_id) + leg.feed().units <= paddock.figure.total.units
}

// A request for a plan's new stay passes the check on its days and feed.
pub proof fn a_new_stay_passes_the_check(
  db: State,
  user: User,
  today: Date,
  new_id: Text,
  asked: Stay,
) {
  spec request = asked.request

  require harms.has_sound_bookings(db), asked.agreed.is_empty(), request.owner_id == user.id
  require fits(db, user, request.herd_id, request.paddock_id, request.leg, today)

  claim if db.paddocks.row(request.paddock_id) is some(paddock)
      and booking.obstacle_to(db, new_id, asked, paddock, request.leg, today) returns obstacle {
    obstacle is none
  }
}

spec fn is_true_situation(
  given: Situation,
  db: State,
  user: User,
  herd_id: Str,
  today: Date,
) -> Bool {
  opaque
  herd = access.saved_herd(db, user, herd_id) else return false
  season = herd.season?.details else return false
  given.mob == herd.mob
    and given.shortest == season.shortest
    and today <= given.window.first
    and (every choice in given.choices {
      season.paddock_ids.has(choice.paddock_id) and is_true_choice(choice, db, user, today)
    })
    and are_true_bookings(given.bookings, db, user, herd_id, given.window)
}

spec fn are_true_bookings(
  bookings: [Booking],
  db: State,
  user: User,
  herd_id: Str,
  window: Span,
) -> Bool {
  opaque
  (every booked in bookings {
    db.stays.row(booked.stay_id) is some(row)
      and is_of_herd(row, user, herd_id)
      and is_booking_of(booked, row)
  })
    and every id: Text {
      if db.stays.row(id) is some(row)
          and is_of_herd(row, user, herd_id)
          and row.holds_any(window) {
        any booked in bookings { booked.stay_id == id }
      }
    }
}

spec fn is_booking_of(booked: Booking, row: Stay) -> Bool {
  opaque
  booked.paddock_id == row.request.paddock_id
    and every day: Date { booked.span.has(day) == harms.has_day(row.agreed, day) }
}

spec fn is_true_choice(choice: Choice, db: State, user: User, today: Date) -> Bool {
  opaque
  db.paddocks.row(choice.paddock_id) is some(paddock)
    and access.is_on_offer(db, user, today, choice.paddock_id)
    and choice.pasture.open == paddock.listing.open
    and choice.pasture.feed_left.units
      == paddock.figure.total.units - harms.feed_promised(db, choice.paddock_id)
    and availability.are_days_of_others(choice.pasture.taken, db, choice.paddock_id, user.id)
    and every asked in choice.waiting {
      is_safe_request(db, asked.stay_id, choice.paddock_id, asked.span)
    }
}

proof fn true_in_the_rows(
  part: Part,
  given: Situation,
  db: State,
  user: User,
  herd_id: Str,
  today: Date,
) {
  require is_true_situation(given, db, user, herd_id, today), given.is_true_part(part)
  require given.window.contains(part.span)
  claim is_true_part(part, db, user, herd_id, today)

  prove every choice in given.choices {
    db.has_other_owner(choice.paddock_id, user.id, part.span)
      == days.meets(choice.pasture.taken, part.span)
  } by {
    availability.taken_days_are_refused(
      choice.pasture.taken, db, choice.paddock_id, user.id, part.span,
    )
  }
}
