// The moves that an owner and a landholder make on a stay, once requests.stet has begun it. Each
// takes the version that the person was looking at, so nobody answers terms that they haven't seen.
import calls { Seen }
import time { Date }
import server/backend { Tx, User }
import ../share/days { Span }
import ../share/legs { Leg }
import ../share/steps { Step }
import ../share/wording
import ./access { StayMove }
import ./booking
import ./harms
import ./herds { OwnHerd }
import ./history
import ./lemmas
import ./rules
import ./state { State }
import ./stay { Side, Stay }

pub data Version { id: Text, revision: Int }

export mutation accept(user: User, edit db: State, edit tx: Tx, seen: Seen<Version>) {
  // What's booked is the proposal in the very revision that the person was looking at.
  claim if succeeds {
    (old db).stays.row(seen.value.id) is some(was)
      and was.revision == seen.value.revision
      and was.proposal is some(shown)
      and db.stays.row(seen.value.id) is some(now)
      and now.agreed.last() == shown.leg
  }

  claim if succeeds
      and (old db).stays.row(seen.value.id) is some(was)
      and harms.is_safe_to_accept(was) {
    db.stays.row(seen.value.id) is some(now) and every day: Date {
      if harms.has_day(was.agreed, day) { harms.has_day(now.agreed, day) }
    }
  }

  turn = begin(db, user, tx, seen, :accept)
  current = turn.current
  leg = proposed_leg(current)

  // A proposal holds nothing, so the days or the feed may have gone since it was made.
  booking.check_possible(db, tx, turn.id, current, leg)
  agreed = legs.followed_by(current.agreed, leg)
  proof lemmas.accepting(current.agreed, agreed, days.day_at(tx.now), leg)
  proof lemmas.eating_the_same(current.agreed, agreed, days.day_at(tx.now), leg.span.first)
  finish(edit db, edit tx, turn, :accepted(leg), current.settled_on(agreed))
}

export mutation offer_shorter(
  user: User,
  edit db: State,
  edit tx: Tx,
  seen: Seen<Version>,
  span: Span,
) {
  turn = begin(db, user, tx, seen, :offer_shorter)
  current = turn.current
  longer = proposed_leg(current)
  if span == longer.span {
    fail calls.invalid("That's the whole stay. Take at least a day off it.")
  }

  if not longer.span.contains(span) {
    fail calls.invalid("A shorter stay has to be part of {wording.span(longer.span)}.")
  }

  leg = Leg { span, mob: longer.mob }
  booking.check_possible(db, tx, turn.id, current, leg)
  finish(edit db, edit tx, turn, :offered(leg), current.proposing(turn.side, leg))
}

export mutation decline(user: User, edit db: State, edit tx: Tx, seen: Seen<Version>) {
  turn = begin(db, user, tx, seen, :decline)
  finish(edit db, edit tx, turn, :declined, turn.current.without_proposal(:declined))
}

export mutation withdraw(user: User, edit db: State, edit tx: Tx, seen: Seen<Version>) {
  turn = begin(db, user, tx, seen, :withdraw)
  finish(edit db, edit tx, turn, :withdrew, turn.current.without_proposal(:withdrawn))
}

// Proposes the herd as it is now, in place of whatever is agreed from the span's first day on.
export mutation ask_change(
  user: User,
  edit db: State,
  edit tx: Tx,
  seen: Seen<Version>,
  herd: Seen<OwnHerd>,
  span: Span,
) {
  turn = begin(db, user, tx, seen, :ask_change)
  current = turn.current
  if herd.value.id != current.request.herd_id {
    fail calls.invalid("This stay is for a different herd.")
  }

  leg = Leg { span, mob: herds.as_seen(db, user, herd).details.mob }
  if current.already_ends_with(leg) {
    fail calls.invalid(
      "That's what is already agreed. Edit the herd first, or choose another last day."
    )
  }

  booking.check_possible(db, tx, turn.id, current, leg)
  finish(edit db, edit tx, turn, :asked_change(leg), current.proposing(turn.side, leg))
}

export mutation cancel(user: User, edit db: State, edit tx: Tx, seen: Seen<Version>) {
  turn = begin(db, user, tx, seen, :cancel)
  current = turn.current
  proof lemmas.cancelling(current, days.day_at(tx.now))
  finish(edit db, edit tx, turn, :cancelled, Stay { ..current.settled_on([]), ending: :cancelled })
}

// Gives back the days after `last_day`, and their feed.
export mutation leave_early(
  user: User,
  edit db: State,
  edit tx: Tx,
  seen: Seen<Version>,
  last_day: Date,
) {
  turn = begin(db, user, tx, seen, :leave_early)
  current = turn.current
  agreed = legs.whole_span(current.agreed) else panic("this move is refused unless it's booked")
  if last_day < days.day_at(tx.now) {
    fail calls.invalid("That day has already passed.", field: "last_day")
  }

  if not (agreed.first <= last_day < agreed.last) {
    fail calls.invalid(
      "Choose a day of the stay that's before {wording.day(agreed.last)}.",
      field: "last_day",
    )
  }

  day_after = last_day.plus_days(1) else never
  kept = legs.before(current.agreed, day_after)
  proof lemmas.leaving_early(current.agreed, kept, days.day_at(tx.now), day_after)
  proof lemmas.eating_the_same(current.agreed, kept, days.day_at(tx.now), day_after)
  proof lemmas.ending_on(current.agreed, kept, last_day, day_after)
  prove if legs.run_on(current.agreed) { rules.has_last_day(kept, last_day) }
  finish(edit db, edit tx, turn, :left_early(last_day), current.settled_on(kept))
}

// A stay on which the user may make a move, and which side of it they're on.
data Turn { id: Text, current: Stay, side: Side }

fn begin(db: State, user: User, tx: Tx, seen: Seen<Version>, move: StayMove) -> Turn {
  id = seen.value.id
  (current, side) = access.own_stay(db, user, id)
  seen.check_unchanged(Version { id, revision: current.revision })
  disabled = access.disabled_in(tx.members, current)
  if access.move_refusal(current, side, move, days.day_at(tx.now), disabled) is some(reason) {
    fail calls.forbidden(reason)
  }

  Turn { id, current, side }
}

fn finish(edit db: State, edit tx: Tx, turn: Turn, step: Step, next: Stay) {
  booking.save(edit db, turn.id, turn.current, next)
  history.record(edit db, edit tx, turn.id, turn.side, step)
}

fn proposed_leg(current: Stay) -> Leg {
  current.proposal?.leg else panic("this move is refused unless there's a proposal")
}
