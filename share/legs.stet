// What has been agreed for a stay is a list of legs. There's one to begin with, and another each
// time that both sides agree to change it, so the days before a change keep their herd and cost.
import time { Date }
import ./days { Span }
import ./feed { Feed, Mob }
import ./price { Dollars, Price }

// One mob, on a run of days.
pub data Leg { span: Span, mob: Mob }

pub fn Leg.feed(self) -> Feed {
  claim result == @mob.daily_feed() * @span.days()
  claim result > 0

  @mob.feed_for(@span)
}

pub fn total_feed(legs: [Leg]) -> Feed {
  claim result.units == feed_units(legs)

  legs.sum(leg => leg.feed())
}

pub fn total_agistment(legs: [Leg], asked: Price) -> Dollars {
  legs.sum(leg => asked.agistment(leg.mob, leg.span))
}

// Each leg begins on the day after the one before it ends, so no day is missed or counted twice.
pub spec fn run_on(legs: [Leg]) -> Bool {
  every i in 1..legs.size {
    legs[i].span.first.day_number() == legs[i - 1].span.last.day_number() + 1
  }
}

// From the first day to the last, or none if nothing is agreed.
pub fn whole_span(legs: [Leg]) -> Span? {
  claim (result is none) == legs.is_empty()
  claim every leg in legs { result is some(whole) and whole.contains(leg.span) }
  claim every day: Date {
    if run_on(legs) and result is some(whole) and whole.first <= day <= whole.last {
      any leg in legs { leg.span.first <= day <= leg.span.last }
    }
  }

  claim if result is some(whole) {
    (any leg in legs { leg.span.first == whole.first })
      and (any leg in legs { leg.span.last == whole.last })
  }

  prove every day: Date {
    if run_on(legs)
        and (any leg in legs { leg.span.first <= day })
        and (any leg in legs { day <= leg.span.last }) {
      any leg in legs { leg.span.first <= day <= leg.span.last }
    }
  } by {
    no_day_is_missed(legs, day)
  }

  earliest = try legs.min_by(leg => leg.span.first.day_number())
  latest = try legs.max_by(leg => leg.span.last.day_number())
  Span { first: earliest.span.first, last: latest.span.last }
}

// Legs that run on have every day from the first to the last.
proof fn no_day_is_missed(legs: [Leg], day: Date) {
  require run_on(legs)
  require any leg in legs { leg.span.first <= day }
  require any leg in legs { day <= leg.span.last }
  claim any leg in legs { leg.span.first <= day <= leg.span.last }

  if legs.size > 1 and legs[0].span.last < day { no_day_is_missed(legs[1..], day) }
}

// The part of the legs that comes before `day`.
pub fn before(legs: [Leg], day: Date) -> List<Leg> {
  claim is_all_before(result, legs, day)
  claim feed_units(result) == feed_units_before(legs, day) <= feed_units(legs)
  claim eat_the_same_before(result, legs, day)
  claim if run_on(legs) { run_on(result) }
  claim if run_on(legs) and result.last() is some(part) {
    part.span.last.day_number() + 1 == day.day_number()
      or every leg in legs { leg.span.last <= part.span.last }
  }

  var kept = List<Leg>()
  for done, leg in legs {
    invariant every part in kept {
      any other in legs { is_start_of(part, other, day) }
    }

    invariant every other in legs[..done] {
      if other.span.first < day {
        any part in kept { is_start_of(part, other, day) }
      }
    }

    invariant feed_units(kept) == feed_units_before(legs[..done], day) <= feed_units(legs[..done])
    invariant every earlier: Date {
      if earlier <= day {
        feed_units_before(kept, earlier) == feed_units_before(legs[..done], earlier)
      }
    }

    invariant if run_on(legs) {
      run_on(kept)
        and (done == 0
          or legs[done - 1].span.first >= day
          or kept.last() is some(part) and is_start_of(part, legs[done - 1], day))
    }

    invariant if run_on(legs) and kept.last() is some(part) {
      part.span.last.day_number() + 1 == day.day_number()
        or legs[done - 1].span.first < day
          and every other in legs[..done] { other.span.last <= part.span.last }
    }

    if leg.before(day) is some(part) { kept.push(part) }
  }

  kept
}

// Nothing is added or enlarged, and nothing from before that day is lost. It's opaque, since the
// proofs of the server's rules go round in circles if they look inside.
pub spec fn is_all_before(parts: [Leg], legs: [Leg], day: Date) -> Bool {
  opaque
  (every part in parts {
    any leg in legs { is_start_of(part, leg, day) }
  })
    and every leg in legs {
      if leg.span.first < day {
        any part in parts { is_start_of(part, leg, day) }
      }
    }
}

fn Leg.before(self, day: Date) -> Leg? {
  claim if result is some(part) {
    is_start_of(part, self, day) and part.feed().units == eaten_before(self, day) <= @feed().units
  } else {
    @span.first >= day and eaten_before(self, day) == 0
  }

  claim every earlier: Date {
    if earlier <= day {
      eaten_before(self, earlier)
        == if result is some(part) { eaten_before(part, earlier) } else { 0 }
    }
  }

  Leg { span: try @span.before(day), mob: @mob }
}

// Whether `part` is all of `leg` that comes before `day`.
spec fn is_start_of(part: Leg, leg: Leg, day: Date) -> Bool {
  part.mob == leg.mob
    and part.span.first == leg.span.first
    and part.span.last.day_number() == min(leg.span.last.day_number(), day.day_number() - 1)
}

spec fn feed_units(legs: [Leg]) -> Int { legs.sum(leg => leg.feed().units) }

// What the legs use before `day`, in hundredths of a grazing day.
pub spec fn feed_units_before(legs: [Leg], day: Date) -> Int {
  legs.sum(leg => eaten_before(leg, day))
}

// They've used the same feed by the start of `day`, and of each day before it.
pub spec fn eat_the_same_before(legs: [Leg], others: [Leg], day: Date) -> Bool {
  opaque
  every earlier: Date {
    if earlier <= day {
      feed_units_before(legs, earlier) == feed_units_before(others, earlier)
    }
  }
}

spec fn eaten_before(leg: Leg, day: Date) -> Int {
  opaque
  end = min(leg.span.last.day_number() + 1, day.day_number())
  leg.mob.daily_feed().units * max(end - leg.span.first.day_number(), 0)
}

pub spec fn can_go_on_from(legs: [Leg], day: Date) -> Bool {
  legs.is_empty() or any leg in legs { day.day_number() <= leg.span.last.day_number() + 1 }
}

pub spec fn leaves_no_gap(legs: [Leg], next: Leg) -> Bool { can_go_on_from(legs, next.span.first) }

// The legs once `next` has taken the place of everything from its first day on.
pub fn followed_by(legs: [Leg], next: Leg) -> List<Leg> {
  claim result.last() == next and is_all_before(result[..result.size - 1], legs, next.span.first)
  claim feed_units(result) == feed_units_before(legs, next.span.first) + next.feed().units
  claim eat_the_same_before(result, legs, next.span.first)
  claim if run_on(legs) and leaves_no_gap(legs, next) { run_on(result) }

  var joined = before(legs, next.span.first)
  prove if run_on(legs) and leaves_no_gap(legs, next) and joined.last() is some(part) {
    part.span.last.day_number() + 1 == next.span.first.day_number()
  }

  joined.push(next)
  joined
}

// The days that the legs would lose if they were followed by `next`.
pub fn given_up_for(legs: [Leg], next: Leg) -> Span? {
  claim (result is none) == every leg in legs { leg.span.last <= next.span.last }
  claim every day: Date {
    if run_on(legs) {
      (result is some(lost) and lost.has(day))
        == (next.span.last < day and any leg in legs { leg.span.has(day) })
    }
  }

  (try whole_span(legs)).from(try next.span.last.plus_days(1))
}
