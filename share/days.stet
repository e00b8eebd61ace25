// Runs of whole days.
import time { Date }

// A span includes both its first day and its last.
pub data Span { first: Date, last: Date }
  where first <= last, "The last day can't be before the first."

// The outback spans three time zones, and both sides of a stay need the same "today". So every day
// begins at midnight in the middle one, which has no daylight saving in the Territory.
pub fn day_at(moment: Moment) -> Date { time.date(moment + 570m) }

test "the day changes at midnight in central Australia" {
  expect "{day_at(time.parse("2027-03-01T14:29:59Z") else never)}" == "2027-03-01"
  expect "{day_at(time.parse("2027-03-01T14:30:00Z") else never)}" == "2027-03-02"
}
