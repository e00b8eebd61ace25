// Takes a day in 2027, such as "03-15".
pub fn on(month_and_day: Str) -> Date { Date.parse("2027-{month_and_day}") else never }

pub fn between(first: Str, last: Str) -> Span { Span { first: on(first), last: on(last) } }

test "the day changes at midnight in central Australia" {
  expect day_at(time.parse("2027-03-01T14:29:59Z") else never) == on("03-01")
  expect day_at(time.parse("2027-03-01T14:30:00Z") else never) == on("03-02")
}

test "a span counts both of its ends" {
  expect between("02-27", "03-01").days() == 3
  expect between("03-01", "03-05").overlaps(between("03-05", "03-09"))
  expect not between("03-01", "03-05").overlaps(between("03-06", "03-09"))
}
