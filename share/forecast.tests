import ./days { between, on }
import ./feed { mob_of }

fn pasture_with(feed_left: Feed, take taken: List<Span>) -> Pasture {
  Pasture { feed_left, open: between("03-10", "04-30"), taken }
}

// The mob eats 100 a day.
fn stay_in(pasture: Pasture, earliest: Str, latest: Date? = none) -> (Span, Limit)? {
  stay = try pasture.longest_stay(mob_of(0, 100, 0), on(earliest), latest)
  (stay.span, stay.limit)
}

test "a stay ends with the feed, the offer, the next booking or the owner's need" {
  expect stay_in(pasture_with(1_099, []), "03-01") == (between("03-10", "03-19"), :feed)
  expect stay_in(pasture_with(90_000, []), "04-01") == (between("04-01", "04-30"), :closing)
  expect stay_in(pasture_with(90_000, []), "04-01", on("04-03"))
    == (between("04-01", "04-03"), :wanted)
  booked = pasture_with(90_000, [between("04-20", "04-21"), between("04-05", "04-06")])
  expect stay_in(booked, "04-01") == (between("04-01", "04-04"), :booking)
}

test "a stay begins after bookings that follow one another, in whatever order they're listed" {
  booked = pasture_with(300, [between("03-15", "03-20"), between("03-10", "03-14")])
  expect stay_in(booked, "03-01") == (between("03-21", "03-23"), :feed)
}

test "there's no stay without a whole day's feed and a free day" {
  expect stay_in(pasture_with(99.99, []), "03-01") is none
  expect stay_in(pasture_with(900, []), "05-01") is none
  expect stay_in(pasture_with(900, []), "03-01", on("03-09")) is none
  expect stay_in(pasture_with(900, [between("03-01", "04-30")]), "03-01") is none
}

test "the calendar's last day is handled like any other" {
  end = Date.parse("9999-12-31") else never
  forever = Span { first: on("03-01"), last: end }
  expect stay_in(Pasture { feed_left: 900, open: forever, taken: [forever] }, "03-01") is none
  pasture = Pasture { feed_left: 900, open: forever, taken: [] }
  expect pasture.longest_stay(mob_of(0, 1, 0), end, none)?.span == Span { first: end, last: end }
}
