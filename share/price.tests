import ./days { between }
import ./feed { mob_of }

test "a weekly price is charged by the day, for every head, and rounded once" {
  // 144 head for 10 days at $6.50 a week is $1,337.142857…
  expect Price { amount: 6.50 }.agistment(mob_of(41, 100, 3), between("03-01", "03-10")) == 1_337.14
}

test "a price per grazing day goes by the weightings" {
  // 0.5 a day for 3 days at $0.75 is $1.125.
  price = Price { amount: 0.75, basis: :grazing_day }
  expect price.agistment(mob_of(1, 0, 0), between("03-01", "03-03")) == 1.13
}

test "trucking is spread over the days of the stay" {
  expect Cost { agistment: 1_000, trucking: 500, days: 7 }.per_day() == 214.29
}
