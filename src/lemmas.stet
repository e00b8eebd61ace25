// Why the two moves that rewrite a stay's legs keep the rules. Each lemma claims just what the
// proofs of the rules need, since any more makes their search long and easy to lose.
import time { Date }
import ../share/legs { Leg }
import ./harms
import ./rules

// Only the new leg can clash with another stay, and it leaves the days before it alone.
pub proof fn accepting(was: [Leg], now: [Leg], today: Date, accepted: Leg) {
  require now.last() == accepted, today <= accepted.span.first
  require legs.is_all_before(now[..now.size - 1], was, accepted.span.first)
  claim every leg in now { leg == accepted or was_agreed(leg, was) }
  claim every day: Date {
    if harms.has_day(now, day) { harms.has_day(was, day) or accepted.span.has(day) }
  }

  claim rules.keeps_days_before(was, now, accepted.span.first)
  claim rules.keeps_days_before(was, now, today) and rules.keeps_days_before(now, was, today)
}

// What's kept was all agreed already, and still has the past, today and the first day.
pub proof fn leaving_early(was: [Leg], now: [Leg], today: Date, day_after: Date) {
  require legs.is_all_before(now, was, day_after), today < day_after
  require any leg in was { leg.span.first < day_after }
  claim every leg in now { was_agreed(leg, was) }
  claim rules.keeps_days_before(was, now, today) and rules.keeps_days_before(now, was, today)
  claim rules.loses_only_its_end(was, now, today)
  claim every day: Date {
    if harms.has_day(now, day) { harms.has_day(was, day) }
  }
}

// A stay with no hole has the day that was picked, so that's now its last.
pub proof fn ending_on(was: [Leg], now: [Leg], last_day: Date, day_after: Date) {
  require legs.is_all_before(now, was, day_after)
  require day_after.day_number() == last_day.day_number() + 1
  claim if harms.has_day(was, last_day) { rules.has_last_day(now, last_day) }
}

spec fn was_agreed(leg: Leg, was: [Leg]) -> Bool {
  any earlier in was { earlier.mob == leg.mob and earlier.span.contains(leg.span) }
}
