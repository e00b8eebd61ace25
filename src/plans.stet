// The plan for a herd's season, as things stand. It's worked out afresh each time, and never saved.
import time { Date }
import server/backend { Now, User }
import ../share/days { Span }
import ../share/feed { Mob }
import ../share/forecast { Pasture }
import ../share/legs
import ../share/listing { Listing }
import ../share/price { Quote }
import ../share/season { Season }
import ./access
import ./availability
import ./herds { OwnHerd }
import ./moves { Asking, PlannedRequest, PlannedRequests }
import ./plan { Booking, Choice, Part, Plan, Situation, Waiting }
import ./plan_search
import ./state { Herd, Paddock, State }
import ./stay { Stay }
import ./trucking { Pair, Quotes }

// `quote` is there and back.
pub data PlanPaddock { key id: Text, name: Text, quote: Quote? }

pub data OneWay { one_id: Text, other_id: Text, quote: Quote? }

// - `paddocks` is those that the herd is booked into, or could be.
// - `one_ways` is the moves between them whose quotes the owner may want to type or to change.
// - `left_out` names the ticked paddocks that have left the board.
// - `to_request` is the new stays that aren't waiting yet.
pub data ShownPlan {
  window: Span,
  plan: Plan,
  paddocks: List<PlanPaddock>,
  one_ways: List<OneWay>,
  left_out: List<Text>,
  to_request: PlannedRequests,
}

// `planned` is none if there's no season, or it's over.
pub data HerdPlan { herd: OwnHerd, season: Season?, planned: ShownPlan? = none }

export query of_herd(user: User, db: State, now: Now, herd_id: Text) -> HerdPlan {
  (herd, today) = (access.own_herd(db, user, herd_id), days.day_at(now))
  bare = HerdPlan { herd: herds.shown(herd_id, herd), season: herd.season?.details }
  saved = herd.season else return bare
  window = saved.details.span.from(today) else return bare

  // An id begins with the time at which it was made, so a tie goes to the older listing.
  ticked = saved.names.keys().sorted()
  rows = access.stays_of_herd(db, user, herd_id)
  situation = Situation {
    window,
    mob: herd.mob,
    shortest: saved.details.shortest,
    bookings: bookings_near(rows, window),
    choices: ticked.filter_map(id => choice_of(db, user, today, id, rows, herd.mob)),
    quotes: Quotes { there_and_back: herd.quotes, one_way: herd.one_way_quotes },
  }

  best = situation.plan_with(plan_search.best_picks(situation))
  offered = situation.choices.map(choice => choice.paddock_id)
  ids = Set.of(offered + situation.bookings.map(booking => booking.paddock_id))
  planned = ShownPlan {
    window,
    paddocks: ids.map(id => plan_paddock(db, herd, id)),
    one_ways: one_ways(herd, best, offered, ids),
    left_out: ticked.filter(id => not offered.has(id)).filter_map(id => saved.names.get(id)),
    to_request: best.parts.filter_map(part => request_for(db, part)),
    plan: best,
  }

  HerdPlan { ..bare, planned }
}

// The days before and after the window decide its first move and its last.
fn bookings_near(rows: [(Text, Stay)], window: Span) -> List<Booking> {
  rows.filter_map(((stay_id, saved)) => {
    span = try legs.whole_span(saved.agreed)
    if time.days_between(span.last, window.first) > 1
        or time.days_between(window.last, span.first) > 1 {
      return none
    }

    (paddock_id, price) = (saved.request.paddock_id, saved.request.price)
    Booking { stay_id, paddock_id, price, legs: saved.agreed, span }
  })
}

// Returns none if the paddock has left the board.
fn choice_of(
  db: State,
  user: User,
  today: Date,
  id: Str,
  rows: [(Text, Stay)],
  mob: Mob,
) -> Choice? {
  paddock = try access.paddock_on_offer(db, user, today, id)
  pasture = Pasture {
    feed_left: availability.feed_left(db, id, paddock),
    open: paddock.listing.open,
    taken: availability.taken_by_others(db, id, user.id),
  }

  waiting = rows.filter_map(((stay_id, saved)) => {
    leg = try saved.waiting_in(id, today)
    if leg.mob == mob {
      Waiting { stay_id, span: leg.span, price: saved.request.price }
    } else {
      none
    }
  })

  Choice { paddock_id: id, pasture, price: paddock.listing.price, waiting }
}

fn listing_of(db: State, id: Str) -> Listing {
  db.paddocks.get(id)?.listing else panic("a paddock is never removed")
}

fn request_for(db: State, part: Part) -> PlannedRequest? {
  stay = try part.stay
  if stay.standing is not :not_requested { return none }
  (paddock_id, listed) = (stay.paddock_id, listing_of(db, stay.paddock_id))
  asking = Asking { paddock_id, name: listed.name, location: listed.location, price: listed.price }
  PlannedRequest { asking, span: part.span }
}

fn plan_paddock(db: State, herd: Herd, id: Str) -> PlanPaddock {
  listed = listing_of(db, id)
  PlanPaddock { id, name: listed.name, quote: herd.quotes.get(id) }
}

// A quote can change which plan is best, so these aren't just the plan's own moves.
fn one_ways(herd: Herd, best: Plan, offered: [Text], ids: Set<Text>) -> List<OneWay> {
  var pairs = Set<Pair>()
  for move in best.moves {
    if (move?.from, move?.to) is (some(from), some(to)) { pairs.add(trucking.pair_of(from, to)) }
  }

  for i, one in offered {
    for other in offered[..i] { pairs.add(trucking.pair_of(one, other)) }
  }

  for pair, _ in herd.one_way_quotes {
    if ids.has(pair.0) and ids.has(pair.1) { pairs.add(pair) }
  }

  pairs.into_list()
    .sorted()
    .map(pair => OneWay { one_id: pair.0, other_id: pair.1, quote: herd.one_way_quotes.get(pair) })
}
