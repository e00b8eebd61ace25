// The moves that an owner and a landholder make on a stay. Each takes the version that the person
// was looking at, so nobody answers terms that they haven't seen.
import calls { Seen }
import time { Date }
import server/backend { Tx, User }
import ../share/days { Span }
import ../share/legs { Leg }
import ../share/price { Price }
import ../share/steps { Step }
import ../share/wording
import ./access { Move }
import ./allowance
import ./booking
import ./harms
import ./herds { OwnHerd }
import ./history
import ./lemmas
import ./rules
import ./state { Event, State }
import ./stay { Proposal, Request, Side, Stay }

pub data Version { id: Text, revision: Int }

// What an owner goes by when they request a paddock.
pub data Asking { paddock_id: Text, name: Text, location: Text, price: Price }

// Returns the new stay's id.
export mutation request(
  user: User,
  edit db: State,
  edit tx: Tx,
  asking: Seen<Asking>,
  herd: Seen<OwnHerd>,
  span: Span,
) -> Text {
  id = tx.new_id()
  send(edit db, edit tx, id, checked_request(db, user, tx, id, asking, herd, span))
  id
}

// One of a plan's new stays, as it was shown.
pub data PlannedRequest { asking: Asking, span: Span }

pub type PlannedRequests = List<PlannedRequest> where it.size <= 6

// Sends each that isn't waiting already. It's one change, so a refusal or a crash saves and mails
// none of them.
export mutation request_plan(
  user: User,
  edit db: State,
  edit tx: Tx,
  herd: Seen<OwnHerd>,
  shown: Seen<PlannedRequests>,
) {
  // Afterwards every one of them is waiting, and nothing has been sent that wasn't shown.
  spec today = days.day_at((old tx).now)
  claim if succeeds {
    every planned in shown.value { has_waiting(db, user, herd.value, planned, today) }
  }

  claim if succeeds { adds_only(shown.value, old db, db, user, herd.value, today) }

  own = herd_as_seen(db, user, herd)
  unsent =
    shown.value.filter(planned => not is_waiting(db, user, own, planned, days.day_at(tx.now)))
  check_none_refused(db, user, tx, herd, unsent)
  send_all(edit db, edit tx, user, herd, unsent)
}

// This has no claims, so that the proofs of the rules follow its loop.
fn send_all(
  edit db: State,
  edit tx: Tx,
  user: User,
  herd: Seen<OwnHerd>,
  unsent: [PlannedRequest],
) {
  for done, planned in unsent {
    invariant tx.now == old tx.now
      and adds_only(unsent, old db, db, user, herd.value, days.day_at(tx.now))
    invariant every sent in unsent[..done] {
      has_waiting(db, user, herd.value, sent, days.day_at(tx.now))
    }

    invariant lemmas.only_adds_requests(old db, db, user, tx.members)
    invariant lemmas.only_tells_of_requests(old db, db, tx.now)
    invariant lemmas.counts_what_it_adds(old db, db, tx.user_id, days.day_at(tx.now))

    id = tx.new_id()
    added = checked_request(db, user, tx, id, Seen.of(planned.asking), herd, planned.span)
    spec so_far = db
    send(edit db, edit tx, id, added)
    proof lemmas.requesting(old db, so_far, db, user, tx.members, id, added)
    proof lemmas.telling(old db, so_far, db, user, tx.members, tx.now, id, added)
  }
}

fn is_waiting(db: State, user: User, herd: OwnHerd, planned: PlannedRequest, today: Date) -> Bool {
  claim result == has_waiting(db, user, herd, planned, today)

  leg = Leg { span: planned.span, mob: herd.details.mob }
  access.stays_of_herd(db, user, herd.id)
    .any(((_, saved)) => saved.planned_in(planned.asking.paddock_id, today) == leg)
}

spec fn has_waiting(
  db: State,
  user: User,
  herd: OwnHerd,
  planned: PlannedRequest,
  today: Date,
) -> Bool {
  any id: Text {
    db.stays.row(id) is some(row) and waits_for(row, user, herd, planned, today)
  }
}

spec fn waits_for(
  row: Stay,
  user: User,
  herd: OwnHerd,
  planned: PlannedRequest,
  today: Date,
) -> Bool {
  opaque
  row.request.owner_id == user.id
    and row.request.herd_id == herd.id
    and row.planned_in(planned.asking.paddock_id, today)
      == Leg { span: planned.span, mob: herd.details.mob }
    and harms.is_safe_to_accept(row)
}

// No stay has changed, and each new one is for a shown paddock, days and price.
spec fn adds_only(
  shown: [PlannedRequest],
  before: State,
  after: State,
  user: User,
  herd: OwnHerd,
  today: Date,
) -> Bool {
  every id: Text {
    if before.stays.row(id) is some(was) {
      after.stays.row(id) is some(now) and identical(now, was)
    } else if after.stays.row(id) is some(added) {
      any planned in shown {
        waits_for(added, user, herd, planned, today) and added.request.price == planned.asking.price
      }
    }
  }
}

// This names every paddock that would be refused, and not only the first.
fn check_none_refused(
  db: State,
  user: User,
  tx: Tx,
  herd: Seen<OwnHerd>,
  unsent: [PlannedRequest],
) {
  var refusals = List<Text>()
  for earlier, planned in unsent {
    {
      _ = checked_request(db, user, tx, "", Seen.of(planned.asking), herd, planned.span)
      allowance.check_has_room(db, tx, earlier + 1)
    } catch e {
      refusals.push("{planned.asking.name}: {e.message}")
    }
  }

  if not refusals.is_empty() { fail calls.invalid("Nothing was sent. {refusals.join(" ")}") }
}

// Returns the stay that a request would add under this id, unless it's refused.
fn checked_request(
  db: State,
  user: User,
  tx: Tx,
  id: Str,
  asking: Seen<Asking>,
  herd: Seen<OwnHerd>,
  span: Span,
) -> Stay {
  claim if succeeds { lemmas.is_new_request(db, result, user, tx.members) }
  claim if succeeds {
    waits_for(
      result,
      user,
      herd.value,
      PlannedRequest { asking: asking.value, span },
      days.day_at(tx.now),
    ) and result.request.price == asking.value.price
  }

  paddock_id = asking.value.paddock_id
  paddock = access.paddock_to_request(db, user, paddock_id)
  (name, location, price) = (paddock.listing.name, paddock.listing.location, paddock.listing.price)
  asking.check_unchanged(
    Asking { paddock_id, name, location, price },
    "The paddock's name, location or price has changed. Check it, and ask again.",
  )
  OwnHerd { id: herd_id, details } = herd_as_seen(db, user, herd)

  leg = Leg { span, mob: details.mob }
  asked = Request {
    paddock_id,
    holder_id: paddock.holder_id,
    owner_id: user.id,
    herd_id,
    herd_name: details.name,
    price,
    leg,
  }

  added = Stay { request: asked, proposal: Proposal { by: :owner, leg } }
  check_possible(db, tx, id, added, leg)
  check_not_asked_twice(db, asked, days.day_at(tx.now))
  check_neither_disabled(tx, added)
  added
}

fn send(edit db: State, edit tx: Tx, id: Str, added: Stay) {
  claim if succeeds { lemmas.adds_stay(old db, db, id, added) }
  claim if succeeds {
    lemmas.adds_step(old db, db, id, Event {
      at: old tx.now,
      by: :owner,
      step: :requested(added.request.leg),
    })
  }

  claim if succeeds {
    lemmas.counts_more(old db, db, old tx.user_id, days.day_at(old tx.now))
  }

  db.stays.insert(id, added)
  history.record(edit db, edit tx, id, :owner, :requested(added.request.leg))
}

export mutation accept(user: User, edit db: State, edit tx: Tx, seen: Seen<Version>) {
  // What's booked is the proposal in the very revision that the person was looking at.
  claim if succeeds {
    (old db).stays.row(seen.value.id) is some(was)
      and was.revision == seen.value.revision
      and was.proposal is some(shown)
      and db.stays.row(seen.value.id) is some(now)
      and now.agreed.last() == shown.leg
  }

  claim if succeeds
      and (old db).stays.row(seen.value.id) is some(was)
      and harms.is_safe_to_accept(was) {
    db.stays.row(seen.value.id) is some(now) and every day: Date {
      if harms.has_day(was.agreed, day) { harms.has_day(now.agreed, day) }
    }
  }

  turn = begin(db, user, tx, seen, :accept)
  current = turn.current
  leg = proposed_leg(current)

  // A proposal holds nothing, so the days or the feed may have gone since it was made.
  check_possible(db, tx, turn.id, current, leg)
  agreed = legs.followed_by(current.agreed, leg)
  proof lemmas.accepting(current.agreed, agreed, days.day_at(tx.now), leg)
  proof lemmas.eating_the_same(current.agreed, agreed, days.day_at(tx.now), leg.span.first)
  finish(edit db, edit tx, turn, :accepted(leg), current.settled_on(agreed))
}

export mutation offer_shorter(
  user: User,
  edit db: State,
  edit tx: Tx,
  seen: Seen<Version>,
  span: Span,
) {
  turn = begin(db, user, tx, seen, :offer_shorter)
  current = turn.current
  longer = proposed_leg(current)
  if span == longer.span {
    fail calls.invalid("That's the whole stay. Take at least a day off it.")
  }

  if not longer.span.contains(span) {
    fail calls.invalid("A shorter stay has to be part of {wording.span(longer.span)}.")
  }

  leg = Leg { span, mob: longer.mob }
  check_possible(db, tx, turn.id, current, leg)
  finish(edit db, edit tx, turn, :offered(leg), current.proposing(turn.side, leg))
}

export mutation decline(user: User, edit db: State, edit tx: Tx, seen: Seen<Version>) {
  turn = begin(db, user, tx, seen, :decline)
  finish(edit db, edit tx, turn, :declined, turn.current.without_proposal(:declined))
}

export mutation withdraw(user: User, edit db: State, edit tx: Tx, seen: Seen<Version>) {
  turn = begin(db, user, tx, seen, :withdraw)
  finish(edit db, edit tx, turn, :withdrew, turn.current.without_proposal(:withdrawn))
}

// Proposes the herd as it is now, in place of whatever is agreed from the span's first day on.
export mutation ask_change(
  user: User,
  edit db: State,
  edit tx: Tx,
  seen: Seen<Version>,
  herd: Seen<OwnHerd>,
  span: Span,
) {
  turn = begin(db, user, tx, seen, :ask_change)
  current = turn.current
  if herd.value.id != current.request.herd_id {
    fail calls.invalid("This stay is for a different herd.")
  }

  leg = Leg { span, mob: herd_as_seen(db, user, herd).details.mob }
  if current.already_ends_with(leg) {
    fail calls.invalid(
      "That's what is already agreed. Edit the herd first, or choose another last day."
    )
  }

  check_possible(db, tx, turn.id, current, leg)
  finish(edit db, edit tx, turn, :asked_change(leg), current.proposing(turn.side, leg))
}

export mutation cancel(user: User, edit db: State, edit tx: Tx, seen: Seen<Version>) {
  turn = begin(db, user, tx, seen, :cancel)
  current = turn.current
  proof lemmas.cancelling(current, days.day_at(tx.now))
  finish(edit db, edit tx, turn, :cancelled, Stay { ..current.settled_on([]), ending: :cancelled })
}

// Gives back the days after `last_day`, and their feed.
export mutation leave_early(
  user: User,
  edit db: State,
  edit tx: Tx,
  seen: Seen<Version>,
  last_day: Date,
) {
  turn = begin(db, user, tx, seen, :leave_early)
  current = turn.current
  agreed = legs.whole_span(current.agreed) else panic("this move is refused unless it's booked")
  if last_day < days.day_at(tx.now) {
    fail calls.invalid("That day has already passed.", field: "last_day")
  }

  if not (agreed.first <= last_day < agreed.last) {
    fail calls.invalid(
      "Choose a day of the stay that's before {wording.day(agreed.last)}.",
      field: "last_day",
    )
  }

  day_after = last_day.plus_days(1) else never
  kept = legs.before(current.agreed, day_after)
  proof lemmas.leaving_early(current.agreed, kept, days.day_at(tx.now), day_after)
  proof lemmas.eating_the_same(current.agreed, kept, days.day_at(tx.now), day_after)
  proof lemmas.ending_on(current.agreed, kept, last_day, day_after)
  prove if legs.run_on(current.agreed) { rules.has_last_day(kept, last_day) }
  finish(edit db, edit tx, turn, :left_early(last_day), current.settled_on(kept))
}

// A stay on which the user may make a move, and which side of it they're on.
data Turn { id: Text, current: Stay, side: Side }

fn begin(db: State, user: User, tx: Tx, seen: Seen<Version>, move: Move) -> Turn {
  id = seen.value.id
  (current, side) = access.own_stay(db, user, id)
  seen.check_unchanged(Version { id, revision: current.revision })
  disabled = access.disabled_in(tx.members, current)
  if access.move_refusal(current, side, move, days.day_at(tx.now), disabled) is some(reason) {
    fail calls.forbidden(reason)
  }

  Turn { id, current, side }
}

fn finish(edit db: State, edit tx: Tx, turn: Turn, step: Step, next: Stay) {
  booking.save(edit db, turn.id, turn.current, next)
  history.record(edit db, edit tx, turn.id, turn.side, step)
}

fn proposed_leg(current: Stay) -> Leg {
  current.proposal?.leg else panic("this move is refused unless there's a proposal")
}

fn herd_as_seen(db: State, user: User, seen: Seen<OwnHerd>) -> OwnHerd {
  saved = herds.shown(seen.value.id, access.own_herd(db, user, seen.value.id))
  seen.check_unchanged(saved, "Your herd has changed. Check its numbers, and ask again.")
  saved
}

fn check_possible(db: State, tx: Tx, id: Str, current: Stay, leg: Leg) {
  paddock = db.paddock_of(current)
  if booking.obstacle_to(db, id, current, paddock, leg, days.day_at(tx.now)) is some(obstacle) {
    fail calls.invalid(obstacle.explained())
  }
}

// Disabling a landholder takes their paddocks off the board, so this is only a second lock. Its
// words are the same, since a stranger mustn't learn who is disabled.
fn check_neither_disabled(tx: Tx, added: Stay) {
  if access.disabled_in(tx.members, added).has_either() {
    fail calls.forbidden(access.off_the_board)
  }
}

fn check_not_asked_twice(db: State, asked: Request, today: Date) {
  for other in db.stays.all_with_key(it => it.herd, (asked.owner_id, asked.herd_id)).values() {
    proposal = other.open_proposal(today) else continue
    if other.request.paddock_id == asked.paddock_id and proposal.leg.span.overlaps(asked.leg.span) {
      fail calls.invalid(
        "You've already asked for some of those days. You'll find it in your stays."
      )
    }
  }
}
