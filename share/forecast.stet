// How long a herd could stay in a paddock: the board's answer to "grass until when?"
import time { Date }
import ./days { Span }
import ./feed { Feed, Mob }

pub type FeedLeft = Feed where it >= 0

// What a paddock has for one herd. `taken` is the days that the herd can't have, in any order.
pub data Pasture { feed_left: FeedLeft, open: Span, taken: List<Span> }

// What ends a stay.
pub type Limit = wanted | feed | closing | booking

pub data Forecast { span: Span, limit: Limit }

pub fn Pasture.is_free(self, day: Date) -> Bool {
  @open.has(day) and not @taken.any(span => span.has(day))
}

// The first day, from `earliest` on, when the paddock is open and free.
pub fn Pasture.first_free_day(self, earliest: Date) -> Date? {
  claim if result is some(found) { found >= earliest and @is_free(found) }
  claim every day: Date {
    if day >= earliest and @is_free(day) { result is some(found) and found <= day }
  }

  var candidate = max(earliest, @open.first)
  while @taken.first_where(span => span.has(candidate)) is some(booking) {
    invariant candidate >= earliest and candidate >= @open.first
    invariant every day: Date {
      if earliest <= day < candidate { not @is_free(day) }
    }

    candidate = try booking.last.plus_days(1)
  }

  if candidate <= @open.last { candidate } else { none }
}

// The longest stay that begins on the first free day from `earliest`, and is over by `latest`.
pub fn Pasture.longest_stay(self, mob: Mob, earliest: Date, latest: Date?) -> Forecast? {
  // The herd is never promised a day that's closed, or taken, or has no feed.
  claim if result is some(stay) {
    stay.span.first >= earliest
      and @open.contains(stay.span)
      and not @taken.any(span => span.overlaps(stay.span))
      and mob.daily_feed() * stay.span.days() <= @feed_left
      and (latest is none or latest is some(day) and stay.span.last <= day)
  }

  // It couldn't stay a day longer, and the reason that's given is true.
  claim if result is some(stay) {
    match stay.limit {
      :wanted => latest == stay.span.last
      :feed => mob.daily_feed() * (stay.span.days() + 1) > @feed_left
      :closing => stay.span.last == @open.last
      :booking => @taken.any(span => time.days_between(stay.span.last, span.first) == 1)
    }
  }

  // It isn't kept waiting past a day that's free.
  claim every day: Date {
    if result is some(stay) and earliest <= day < stay.span.first { not @is_free(day) }
  }

  // It's only turned away if there's no day's feed, or no free day among those that it wants.
  claim every day: Date {
    if result is none and mob.daily_feed() <= @feed_left and earliest <= day <= (latest else day) {
      not @is_free(day)
    }
  }

  first = try @first_free_day(earliest)
  var length = time.days_between(first, @open.last) + 1, limit = Limit.closing
  if @days_until_taken(first) is some(free_days) and free_days < length {
    (length, limit) = (free_days, :booking)
  }

  if mob.days_on(@feed_left) <= length { (length, limit) = (mob.days_on(@feed_left), :feed) }
  if latest is some(last) and time.days_between(first, last) < length {
    (length, limit) = (time.days_between(first, last) + 1, :wanted)
  }

  Forecast { span: try Span.lasting(first, length), limit }
}

// How many days there are from `day` until the next booking begins, if there is one.
fn Pasture.days_until_taken(self, day: Date) -> Int? {
  next = try @taken.filter(span => span.first > day).min_by(span => span.first.day_number())
  time.days_between(day, next.first)
}
