// A stay as it's saved: what one cattle owner and one landholder have proposed and agreed.
import time { Date }
import ../share/days { Span }
import ../share/feed { Feed, Mob }
import ../share/legs { Leg }
import ../share/listing { Name }
import ../share/price { Price }
import ./harms

pub type Side = owner | holder

// Terms that are waiting for the other side's answer. They hold no days and no feed.
pub data Proposal { by: Side, leg: Leg }

// Why a stay that has nothing agreed or proposed came to that.
pub type Ending = declined | withdrawn | cancelled

// What's settled when a stay is requested, and never changes.
pub data Request {
  paddock_id: Text,
  holder_id: Text,
  owner_id: Text,
  herd_id: Text,
  herd_name: Name,
  price: Price,
  leg: Leg,
}

// `revision` goes up at each step, so that nobody answers a proposal that they haven't seen.
pub data Stay {
  request: Request,
  agreed: List<Leg> = [],
  feed_used: Feed = 0,
  proposal: Proposal? = none,
  ending: Ending? = none,
  revision: Int = 1,
} where feed_used == legs.total_feed(agreed)

// The stay with these legs agreed, and nothing left to answer.
pub fn Stay.settled_on(self, take agreed: List<Leg>) -> Stay {
  Stay { ..self, feed_used: legs.total_feed(agreed), agreed, proposal: none }
}

pub fn Stay.person_on(self, side: Side) -> Text {
  if side is :owner { @request.owner_id } else { @request.holder_id }
}

pub fn Stay.has_side(self, user_id: Str) -> Bool {
  user_id == @request.owner_id or user_id == @request.holder_id
}

pub fn Side.other(self) -> Side {
  if self is :owner { :holder } else { :owner }
}

// Whether any of these days has been agreed.
pub fn Stay.holds_any(self, span: Span) -> Bool { @agreed.any(leg => leg.span.overlaps(span)) }

pub fn Stay.already_ends_with(self, leg: Leg) -> Bool {
  @agreed.last() is some(last)
    and last.mob == leg.mob
    and last.span.has(leg.span.first)
    and last.span.last == leg.span.last
}

pub fn Stay.proposing(self, by: Side, leg: Leg) -> Stay {
  Stay { ..self, proposal: Proposal { by, leg } }
}

// Turning down a change leaves the agreement as it was, and turning down a request ends the stay.
pub fn Stay.without_proposal(self, ending: Ending) -> Stay {
  Stay { ..self, proposal: none, ending: if @agreed.is_empty() { ending } else { none } }
}

// A proposal lapses once all of its days have passed, or it's too late to join on to the stay.
pub fn Stay.open_proposal(self, today: Date) -> Proposal? {
  claim result is none or result == @proposal

  // Nobody is asked to answer what's too late to agree, or loses a proposal that isn't.
  claim if @proposal is some(made) and legs.leaves_no_gap(@agreed, made.leg) {
    (result is not none) == any day: Date {
      today <= day and made.leg.span.has(day) and legs.can_go_on_from(@agreed, day)
    }
  }

  made = try @proposal
  earliest = max(today, made.leg.span.first)
  joins_on =
    @agreed.is_empty() or @agreed.any(leg => time.days_between(leg.span.last, earliest) <= 1)
  if earliest <= made.leg.span.last and joins_on { made } else { none }
}

// The waiting proposal, from either side, that a plan may count on in this paddock. A change that
// would give up agreed days isn't one, since the plan counts on those too.
pub fn Stay.planned_in(self, paddock_id: Str, today: Date) -> Leg? {
  claim if result is not none { harms.is_safe_to_accept(self) }

  if @request.paddock_id != paddock_id { return none }
  leg = (try @open_proposal(today)).leg
  if legs.given_up_for(@agreed, leg) is none { leg } else { none }
}

// Whether it has a proposal that's waiting, or agreed days that haven't passed.
pub fn Stay.is_ongoing(self, today: Date) -> Bool {
  @open_proposal(today) is not none or @agreed.any(leg => leg.span.last >= today)
}

// The days from today on that are agreed for a smaller herd than `mob`.
pub fn Stay.outgrown_days(self, mob: Mob, today: Date) -> List<Span> {
  claim result.is_empty()
    != any leg in @agreed { today <= leg.span.last and mob.is_larger_than(leg.mob) }
  claim every day: Date {
    days.covers(result, day) == (today <= day and @is_agreed_for_less(mob, day))
  }

  days.joined(@agreed.filter_map(leg => if mob.is_larger_than(leg.mob) {
    leg.span.from(today)
  } else {
    none
  }))
}

pub spec fn Stay.is_agreed_for_less(self, mob: Mob, day: Date) -> Bool {
  any leg in @agreed {
    leg.span.first <= day <= leg.span.last and mob.is_larger_than(leg.mob)
  }
}

pub type Stage = requested | offered | booked | grazing | finished | lapsed | ended(Ending)

pub fn Stay.stage(self, today: Date) -> Stage {
  claim if @ending is some(how) { result == :ended(how) }
  claim if @ending is none and legs.run_on(@agreed) {
    (result is :grazing) == any leg in @agreed { leg.span.first <= today <= leg.span.last }
  }

  if @ending is some(how) { return :ended(how) }
  if legs.whole_span(@agreed) is some(span) {
    return if today < span.first {
      :booked
    } else if today <= span.last {
      :grazing
    } else {
      :finished
    }
  }

  match @open_proposal(today)?.by {
    some(:owner) => :requested
    some(:holder) => :offered
    none => :lapsed
  }
}
