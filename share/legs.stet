// What has been agreed for a stay is a list of legs. There's one to begin with, and another each
// time that both sides agree to change it, so the days before a change keep their herd and cost.
import time { Date }
import ./days { Span }
import ./feed { Feed, Mob }
import ./price { Dollars, Price }

// One mob, on a run of days.
pub data Leg { span: Span, mob: Mob }

pub fn Leg.feed(self) -> Feed { @mob.feed_for(@span) }

pub fn total_feed(legs: [Leg]) -> Feed { legs.sum(leg => leg.feed()) }

pub fn total_agistment(legs: [Leg], asked: Price) -> Dollars {
  legs.sum(leg => asked.agistment(leg.mob, leg.span))
}

// From the first day to the last, or none if nothing is agreed.
pub fn whole_span(legs: [Leg]) -> Span? {
  (first, last) = ((try legs.first()).span.first, (try legs.last()).span.last)
  if first <= last { Span { first, last } } else { none }
}

// The part of the legs that comes before `day`.
pub fn before(legs: [Leg], day: Date) -> List<Leg> {
  legs.filter_map(leg => Leg { span: try leg.span.before(day), mob: leg.mob })
}

// The legs once `next` has taken the place of everything from its first day on.
pub fn followed_by(legs: [Leg], next: Leg) -> List<Leg> {
  var joined = before(legs, next.span.first)
  joined.push(next)
  joined
}
