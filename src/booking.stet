// Whether a stay's proposal could be agreed as things stand, and saving what has been.
import calls
import time { Date }
import server/backend { Tx }
import ../share/days { Span }
import ../share/feed { Feed }
import ../share/forecast { Pasture }
import ../share/legs { Leg }
import ../share/wording
import ./availability
import ./rules
import ./state { Paddock, State }
import ./stay { Stay }

pub type Obstacle = passed | gap | closed(Span) | taken | herd_elsewhere | short_of_feed(days: Int)

// Returns why `leg` can't be agreed for this stay, or none if it can.
pub fn obstacle_to(
  db: State,
  id: Str,
  current: Stay,
  paddock: Paddock,
  leg: Leg,
  today: Date,
) -> Obstacle? {
  spec asked = current.request
  spec is_free = leg.span.first >= today
    and not db.has_other_owner(asked.paddock_id, asked.owner_id, leg.span)
    and not db.has_other_stay(asked.owner_id, asked.herd_id, id, leg.span)
  spec is_offered = rules.is_open_or_held(leg.span, paddock.listing.open, current.agreed)
  spec feed_needed = legs.feed_units_before(current.agreed, leg.span.first) + leg.feed().units
  spec feed_for_others = db.booked_in(asked.paddock_id).units - current.feed_used.units

  // The rules would all hold if everything were refused, so this also says when nothing is.
  claim (result is none)
    == (is_free
      and is_offered
      and legs.leaves_no_gap(current.agreed, leg)
      and feed_for_others + feed_needed <= paddock.figure.total.units)

  (request, span) = (current.request, leg.span)
  if span.first < today { return :passed }
  agreed = legs.whole_span(current.agreed)
  if agreed is some(held) and time.days_between(held.last, span.first) > 1 { return :gap }

  open = paddock.listing.open
  if not is_open_to(current.agreed, open, span) { return :closed(open) }
  if db.has_other_owner(request.paddock_id, request.owner_id, span) { return :taken }
  if db.has_other_stay(request.owner_id, request.herd_id, id, span) { return :herd_elsewhere }

  spare = spare_feed(db, current, paddock, span.first)
  if leg.feed() > spare { return :short_of_feed(leg.mob.days_on(spare)) }
  none
}

// Refuses the call if there's an obstacle.
pub fn check_possible(db: State, tx: Tx, id: Str, current: Stay, leg: Leg) {
  paddock = db.paddock_of(current)
  if obstacle_to(db, id, current, paddock, leg, days.day_at(tx.now)) is some(obstacle) {
    fail calls.invalid(obstacle.explained())
  }
}

fn is_open_to(agreed: [Leg], open: Span, span: Span) -> Bool {
  claim result == rules.is_open_or_held(span, open, agreed)

  open_runs(open, legs.whole_span(agreed)).any(run => run.contains(span))
}

// The runs of days that are open to a stay, earliest first. Those that it holds stay open to it,
// whatever the listing says now.
fn open_runs(open: Span, agreed: Span?) -> List<Span> {
  held = agreed else return [open]
  if time.days_between(held.last, open.first) > 1 { return [held, open] }
  if time.days_between(open.last, held.first) > 1 { return [open, held] }
  [Span { first: min(open.first, held.first), last: max(open.last, held.last) }]
}

// The feed that a stay could have from `day` on, including what it already holds for those days.
fn spare_feed(db: State, current: Stay, paddock: Paddock, day: Date) -> Feed {
  given_back = current.feed_used - legs.total_feed(legs.before(current.agreed, day))
  paddock.figure.total - db.booked_in(current.request.paddock_id) + given_back
}

// What a landholder could offer in place of the open proposal.
pub fn part_that_fits(db: State, id: Str, current: Stay, today: Date) -> Span? {
  (request, paddock, leg) =
    (current.request, db.paddock_of(current), (try current.open_proposal(today)).leg)
  first = max(leg.span.first, today)
  var pasture = Pasture {
    feed_left: spare_feed(db, current, paddock, first),
    open: paddock.listing.open,
    taken: availability.taken_by_others(db, request.paddock_id, request.owner_id)
      + availability.herd_bookings(db, request.owner_id, request.herd_id, apart_from: id),
  }

  fitting = open_runs(paddock.listing.open, legs.whole_span(current.agreed)).filter_map(run => {
    pasture.open = run
    pasture.longest_stay(leg.mob, first, leg.span.last)
  })

  // A change that has to start later may leave a gap.
  span = (try fitting.first()).span
  if obstacle_to(db, id, current, paddock, Leg { span, mob: leg.mob }, today) is none {
    span
  } else {
    none
  }
}

pub fn Obstacle.explained(self) -> Text {
  match self {
    :passed => "The first day has already passed."
    :gap => "A change has to begin by the day after the stay ends, so that there's no gap."
    :closed(open) => "The paddock is only open {wording.span(open)}."
    :taken => "Another owner's herd has the paddock on some of those days."
    :herd_elsewhere => "This herd is already booked on some of those days."
    :short_of_feed(0) => "There's less than a day's feed left for this herd."
    :short_of_feed(count) =>
      "The feed that's left would only last this herd {wording.day_count(count)}."
  }
}

// Saves a stay's next revision, and moves its paddock's total by as much as the stay's feed moved.
pub fn save(edit db: State, id: Str, was: Stay, now: Stay) {
  db.stays.put(id, Stay { ..now, revision: was.revision + 1 })
  if now.feed_used != was.feed_used {
    paddock_id = was.request.paddock_id
    db.feed_booked.put(paddock_id, db.booked_in(paddock_id) - was.feed_used + now.feed_used)
  }
}
