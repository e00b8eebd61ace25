// How dates and amounts are written, so that the screens and the server's refusals agree.
import time { Date }
import ./days { Span }
import ./feed { Feed, Group, Mob }
import ./price { Dollars, Price }

pub fn month(date: Date) -> Str { time.month_names[date.month - 1].first_bytes(3) }

pub fn day(date: Date) -> Text { "{date.day} {month(date)} {date.year}" }

pub fn span(days: Span) -> Text {
  Span { first, last } = days
  if first == last { return day(first) }
  if first.year != last.year { return "{day(first)} to {day(last)}" }
  "{first.day} {month(first)} to {day(last)}"
}

pub fn day_count(count: Int) -> Text {
  if count == 1 { "1 day" } else { "{count.with_commas()} days" }
}

pub fn amount(eaten: Feed) -> Text { eaten.text().without_trailing_zeros().with_commas() }

pub fn grazing_days(eaten: Feed) -> Text {
  if eaten == 1 { "1 grazing day" } else { "{amount(eaten)} grazing days" }
}

// Each kind of animal that's there, with its weighting.
pub fn make_up(mob: Mob) -> Text {
  kinds = [
    group(mob.calves, "calf", "calves"),
    group(mob.cows, "cow", "cows"),
    group(mob.bulls, "bull", "bulls"),
  ]
  kinds.filter_map(kind => kind).join(", ")
}

fn group(animals: Group, one: Str, many: Str) -> Text? {
  if animals.head == 0 { return none }
  "{animals.head.with_commas()} {if animals.head == 1 { one } else { many }} at {amount(animals.weighting)}"
}

pub fn appetite(mob: Mob) -> Text {
  "{mob.head().with_commas()} head, eating {grazing_days(mob.daily_feed())} each day"
}

pub fn dollars(money: Dollars) -> Text { "${money.text().with_commas()}" }

pub fn rate(asked: Price) -> Text { "{dollars(asked.amount)} {asked.basis.label}" }
