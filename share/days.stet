// Runs of whole days.
import time { Date }

// A span includes both its first day and its last.
pub data Span { first: Date, last: Date }
  where first <= last, "The last day can't be before the first."

// The span of this many days, or none if that's less than one or runs off the calendar.
pub fn Span.lasting(first: Date, length: Int) -> Span? {
  if length < 1 { return none }
  Span { first, last: try first.plus_days(length - 1) }
}

pub fn Span.days(self) -> Int {
  claim result == @last.day_number() - @first.day_number() + 1
  claim result >= 1

  time.days_between(@first, @last) + 1
}

pub fn Span.has(self, day: Date) -> Bool { @first <= day <= @last }

pub fn Span.contains(self, other: Span) -> Bool { @first <= other.first and other.last <= @last }

pub fn Span.overlaps(self, other: Span) -> Bool {
  claim result == any day: Date { @has(day) and other.has(day) }

  @first <= other.last and other.first <= @last
}

// The part that comes before `day`, if there's any.
pub fn Span.before(self, day: Date) -> Span? {
  if day <= @first { return none }
  Span { first: @first, last: min(@last, day.plus_days(-1) else never) }
}

// The part from `day` on, if there's any.
pub fn Span.from(self, day: Date) -> Span? {
  if day > @last { none } else { Span { first: max(@first, day), last: @last } }
}

// The part that's in `other` too, if there's any.
pub fn Span.within(self, other: Span) -> Span? {
  if not @overlaps(other) { return none }
  Span { first: max(@first, other.first), last: min(@last, other.last) }
}

// The runs of its days that are in none of `spans`, earliest first.
pub fn Span.apart_from(self, spans: [Span]) -> List<Span> {
  claim every day: Date {
    covers(result, day) == (@has(day) and not covers(spans, day))
  }

  near = spans.filter(span => span.overlaps(self))
  left = @first.through(@last).filter(day => not near.any(span => span.has(day)))
  joined(left.map(day => Span { first: day, last: day }))
}

// The same days, with each span joined to the one before it if it begins the next day.
pub fn joined(spans: [Span]) -> List<Span> {
  claim result.is_empty() == spans.is_empty()
  claim every day: Date { covers(result, day) == covers(spans, day) }

  var runs = List<Span>()
  for done, span in spans {
    invariant every day: Date { covers(runs, day) == covers(spans[..done], day) }

    if runs.last() is some(run) and time.days_between(run.last, span.first) == 1 {
      runs[runs.size - 1] = Span { first: run.first, last: span.last }
    } else {
      runs.push(span)
    }
  }

  runs
}

pub spec fn covers(spans: [Span], day: Date) -> Bool {
  any span in spans { span.first <= day <= span.last }
}

pub spec fn meets(spans: [Span], other: Span) -> Bool {
  any day: Date { other.first <= day <= other.last and covers(spans, day) }
}

// The outback spans three time zones, and both sides of a stay need the same "today". So every day
// begins at midnight in the middle one, which has no daylight saving in the Territory.
pub fn day_at(moment: Moment) -> Date { time.date(moment + 570m) }
