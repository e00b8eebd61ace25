// With the usual weightings.
pub fn mob_of(calves: Int, cows: Int, bulls: Int) -> Mob {
  Mob {
    calves: Group { head: calves, weighting: 0.5 },
    cows: Group { head: cows, weighting: 1 },
    bulls: Group { head: bulls, weighting: 1.5 },
  }
}

test "each kind of animal eats by its own weighting" {
  expect mob_of(41, 100, 3).daily_feed() == 125
  expect mob_of(41, 100, 3).head() == 144
}

test "a stay is rounded down to whole days" {
  expect mob_of(41, 100, 3).days_on(1_000) == 8
  expect mob_of(41, 100, 3).days_on(999.99) == 7
  expect mob_of(41, 100, 3).days_on(124) == 0
}

test "weightings that a float can't hold don't lose a day" {
  poddies = Mob { ..mob_of(3, 0, 0), calves: Group { head: 3, weighting: 0.1 } }
  expect poddies.days_on(3) == 10
}

test "a herd is larger if it has more of one kind, or the same animals eat more" {
  herd = mob_of(10, 10, 10)
  expect each(mob_of(11, 0, 0), mob_of(0, 11, 0), mob_of(0, 0, 11)).is_larger_than(herd)
  expect Mob { ..herd, cows: Group { head: 10, weighting: 1.01 } }.is_larger_than(herd)
  expect not each(herd, mob_of(9, 10, 10)).is_larger_than(herd)
}
