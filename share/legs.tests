import ./days { between, on }
import ./feed { mob_of }

pub fn cows(head: Int, first: Str, last: Str) -> Leg {
  Leg { span: between(first, last), mob: mob_of(0, head, 0) }
}

test "a change keeps the days before it, and replaces the rest" {
  changed = followed_by([cows(10, "03-01", "03-31")], cows(30, "03-11", "03-15"))
  expect changed == [cows(10, "03-01", "03-10"), cows(30, "03-11", "03-15")]
  expect total_feed(changed) == 250 and total_agistment(changed, Price { amount: 14 }) == 500
  expect whole_span(changed) == between("03-01", "03-15")
  expect followed_by(changed, cows(5, "03-01", "03-02")) == [cows(5, "03-01", "03-02")]
}

test "nothing comes before the first day, and everything before the day after the last" {
  expect before([cows(10, "03-05", "03-09")], on("03-05")).is_empty()
  expect before([cows(10, "03-05", "03-09")], on("03-10")) == [cows(10, "03-05", "03-09")]
}

test "a change gives up the days after its last, wherever it begins" {
  agreed = [cows(10, "03-10", "03-14"), cows(30, "03-15", "03-20")]
  expect given_up_for(agreed, cows(10, "03-01", "03-02")) == between("03-10", "03-20")
  expect given_up_for(agreed, cows(10, "03-12", "03-19")) == between("03-20", "03-20")
  expect given_up_for(agreed, cows(10, "03-01", "03-20")) is none
  expect given_up_for([], cows(10, "03-01", "03-02")) is none
}
