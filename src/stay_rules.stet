// How a saved stay may change, whichever mutation changes it. State.rules holds every change to
// these. They're written apart from the mutations, so that one slip can't alter both.
import time { Date }
import ../share/days { Span }
import ../share/legs { Leg }
import ./state { Paddock }
import ./stay { Stay }

// A stay begins as an owner's request for someone else's paddock, at the price on its listing.
pub fn is_fair_request(added: Stay, paddock: Paddock, user_id: Str) -> Bool {
  request = added.request
  request.owner_id == user_id
    and request.holder_id == paddock.holder_id
    and request.holder_id != user_id
    and request.price == paddock.listing.price
    and added.agreed.is_empty()
}

// Nobody can put a proposal in the other side's mouth, and then accept it.
pub fn is_own_proposal(was: Stay?, now: Stay, user_id: Str) -> Bool {
  proposal = now.proposal else return true
  was?.proposal == proposal or now.person_on(proposal.by) == user_id
}

// Each leg was agreed already, for the same herd and at least those days, or it's exactly what one
// side proposed and the other is now accepting. So a herd can't grow without the landholder.
pub fn is_agreed_by_both(was: Stay, now: Stay, user_id: Str) -> Bool {
  now.agreed.all(leg => {
    was.agreed.any(earlier => earlier.mob == leg.mob and earlier.span.contains(leg.span))
      or is_accepting(was, leg, user_id)
  })
}

fn is_accepting(was: Stay, leg: Leg, user_id: Str) -> Bool {
  was.proposal is some(proposal)
    and proposal.leg == leg
    and was.person_on(proposal.by.other()) == user_id
}

// The same herds are on the same days before today, so feed that's been eaten can't be given back.
pub fn leaves_the_past_alone(was: Stay, now: Stay, today: Date) -> Bool {
  past_is_in(was.agreed, now.agreed, today) and past_is_in(now.agreed, was.agreed, today)
}

fn past_is_in(legs: [Leg], others: [Leg], today: Date) -> Bool {
  legs.all(leg => {
    past = leg.span.before(today) else return true
    others.any(other => other.mob == leg.mob and other.span.contains(past))
  })
}

// Whether `is_clear` is true of each leg that has a day which the stay didn't already hold.
pub fn all_new_days(was: Stay?, now: Stay, is_clear: fn(Span) -> Bool) -> Bool {
  now.agreed.all(leg => {
    (was is some(previous) and previous.agreed.any(earlier => earlier.span.contains(leg.span)))
      or is_clear(leg.span)
  })
}
