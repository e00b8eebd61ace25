// What has been agreed for a stay is a list of legs. There's one to begin with, and another each
// time that both sides agree to change it, so the days before a change keep their herd and cost.
import time { Date }
import ./days { Span }
import ./feed { Feed, Mob }
import ./price { Dollars, Price }

// One mob, on a run of days.
pub data Leg { span: Span, mob: Mob }

pub fn Leg.feed(self) -> Feed {
  claim result == @mob.daily_feed() * @span.days()
  claim result > 0

  @mob.feed_for(@span)
}

pub fn total_feed(legs: [Leg]) -> Feed {
  claim result.units == feed_units(legs)

  legs.sum(leg => leg.feed())
}

pub fn total_agistment(legs: [Leg], asked: Price) -> Dollars {
  legs.sum(leg => asked.agistment(leg.mob, leg.span))
}

// From the first day to the last, or none if nothing is agreed.
pub fn whole_span(legs: [Leg]) -> Span? {
  claim (result is none) == legs.is_empty()
  claim every leg in legs { result is some(whole) and whole.contains(leg.span) }

  earliest = try legs.min_by(leg => leg.span.first.day_number())
  latest = try legs.max_by(leg => leg.span.last.day_number())
  Span { first: earliest.span.first, last: latest.span.last }
}

// The part of the legs that comes before `day`.
pub fn before(legs: [Leg], day: Date) -> List<Leg> {
  // Nothing is added or enlarged, and nothing from before that day is lost.
  claim every part in result {
    any leg in legs { is_start_of(part, leg, day) }
  }

  claim every leg in legs {
    if leg.span.first < day {
      any part in result { is_start_of(part, leg, day) }
    }
  }

  claim feed_units(result) <= feed_units(legs)

  var kept = List<Leg>()
  for done, leg in legs {
    invariant every part in kept {
      any other in legs { is_start_of(part, other, day) }
    }

    invariant every other in legs[..done] {
      if other.span.first < day {
        any part in kept { is_start_of(part, other, day) }
      }
    }

    invariant feed_units(kept) <= feed_units(legs[..done])

    if leg.before(day) is some(part) { kept.push(part) }
  }

  kept
}

fn Leg.before(self, day: Date) -> Leg? {
  claim if result is some(part) {
    is_start_of(part, self, day) and part.feed() <= @feed()
  } else {
    @span.first >= day
  }

  Leg { span: try @span.before(day), mob: @mob }
}

// Whether `part` is all of `leg` that comes before `day`.
spec fn is_start_of(part: Leg, leg: Leg, day: Date) -> Bool {
  part.mob == leg.mob
    and part.span.first == leg.span.first
    and part.span.last.day_number() == min(leg.span.last.day_number(), day.day_number() - 1)
}

spec fn feed_units(legs: [Leg]) -> Int { legs.sum(leg => leg.feed().units) }

// The legs once `next` has taken the place of everything from its first day on.
pub fn followed_by(legs: [Leg], next: Leg) -> List<Leg> {
  claim every part in result {
    part == next or any leg in legs { is_start_of(part, leg, next.span.first) }
  }

  claim every leg in legs {
    if leg.span.first < next.span.first {
      any part in result { is_start_of(part, leg, next.span.first) }
    }
  }

  claim result.last() == next

  var joined = before(legs, next.span.first)
  joined.push(next)
  joined
}
