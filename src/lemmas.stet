// Why the rules are kept by the moves that rewrite a stay's legs, and by a figure. Each lemma
// claims just what the proofs of the rules need, since any more makes their search long and easy to
// lose. If a rule's proof is lost for `accept` or `leave_early`, add the fact that it needs here,
// or to the claims of `access.move_refusal` if it's about who may move.
import time { Date }
import ../share/legs { Leg }
import ./access
import ./harms
import ./rules
import ./stay { Stay }

// Only the new leg can clash with another stay, and it leaves the days before it alone.
pub proof fn accepting(was: [Leg], now: [Leg], today: Date, accepted: Leg) {
  require now.last() == accepted, today <= accepted.span.first
  require legs.is_all_before(now[..now.size - 1], was, accepted.span.first)
  claim every leg in now { leg == accepted or was_agreed(leg, was) }
  claim every day: Date {
    if harms.has_day(now, day) { harms.has_day(was, day) or accepted.span.has(day) }
  }

  claim rules.keeps_days_before(was, now, accepted.span.first)
  claim rules.keeps_days_before(was, now, today) and rules.keeps_days_before(now, was, today)
}

// What's kept was all agreed already, and still has the past, today and the first day.
pub proof fn leaving_early(was: [Leg], now: [Leg], today: Date, day_after: Date) {
  require legs.is_all_before(now, was, day_after), today < day_after
  require any leg in was { leg.span.first < day_after }
  claim every leg in now { was_agreed(leg, was) }
  claim rules.keeps_days_before(was, now, today) and rules.keeps_days_before(now, was, today)
  claim rules.loses_only_its_end(was, now, today)
  claim every day: Date {
    if harms.has_day(now, day) { harms.has_day(was, day) }
  }
}

// A stay with no hole has the day that was picked, so that's now its last.
pub proof fn ending_on(was: [Leg], now: [Leg], last_day: Date, day_after: Date) {
  require legs.is_all_before(now, was, day_after)
  require day_after.day_number() == last_day.day_number() + 1
  claim if harms.has_day(was, last_day) { rules.has_last_day(now, last_day) }
}

spec fn was_agreed(leg: Leg, was: [Leg]) -> Bool {
  any earlier in was { earlier.mob == leg.mob and earlier.span.contains(leg.span) }
}

// ## What a figure rests on

// Rewriting a stay from some day on leaves what was eaten before today as it was.
pub proof fn eating_the_same(was: [Leg], now: [Leg], today: Date, from: Date) {
  require legs.eat_the_same_before(now, was, from), today <= from
  claim every day: Date {
    if day <= today {
      legs.feed_units_before(now, day) == legs.feed_units_before(was, day)
    }
  }
}

// A stay that can still be cancelled has eaten nothing.
pub proof fn cancelling(was: Stay, today: Date) {
  require access.is_days_away(was, today, 1) or access.is_days_away(was, today, 7)
  claim every day: Date {
    if day <= today { legs.feed_units_before(was.agreed, day) == 0 }
  }
}

// A list that has each stay that has eaten in the paddock, once, adds up as the whole table does.
pub proof fn adding_up(
  stays: SpecMap<Text, Stay>,
  rows: [(Text, Stay)],
  paddock_id: Str,
  day: Date,
) {
  require every i in 0..rows.size {
    every j in 0..i { rows[i].0 != rows[j].0 }
  }

  require every (id, row) in rows { identical(stays.get(id), some(row)) }
  require every id: Text {
    if stays.get(id) is some(row) and harms.eaten_by(row, paddock_id, day) != 0 {
      any (found, _) in rows { found == id }
    }
  }

  claim stays.entry_list().sum(entry => harms.eaten_by(entry.value, paddock_id, day))
    == rows.sum(((_, row)) => harms.eaten_by(row, paddock_id, day))

  if rows.last() is some((id, _)) {
    adding_up(stays.without(id), rows[..rows.size - 1], paddock_id, day)
  }
}
