// How late a landholder may cancel. Any later, and the cattle may be on their way with nowhere else
// to go.
import time { Date }

pub const days_of_notice = 7

// Their last day to cancel a stay that begins on `first`, or none if that day has gone.
pub fn holders_last_day(first: Date, today: Date, is_owner_disabled: Bool = false) -> Date? {
  spec last = first.day_number() - if is_owner_disabled { 1 } else { 7 }
  claim if result is some(day) {
    today <= day and day.day_number() == last
  } else {
    today.day_number() > last
  }

  notice = if is_owner_disabled { 1 } else { days_of_notice }
  if time.days_between(today, first) < notice { none } else { first.plus_days(-notice) }
}
