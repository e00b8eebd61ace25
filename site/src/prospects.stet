// What each paddock on the board would mean for the chosen herd.
import fields
import time { Date }
import ../../share/days { Span }
import ../../share/forecast { Forecast, Limit, Pasture }
import ../../share/price { Cost, Dollars, Quote }
import ../../src/board { Offer, Shopper }

// One row of the board. `feed_days` is how long the feed would last if nothing else ended the stay.
pub data Prospect {
  id: Text,
  name: Text,
  location: Text,
  feed_days: Int,
  first: Date? = none,
  last: Date? = none,
  days: Int? = none,
  limit: Limit? = none,
  agistment: Dollars? = none,
  quote: Quote? = none,
  per_day: Dollars? = none,
}

pub Prospect is fields.Fields

pub fn pasture_of(offer: Offer, shopper: Shopper) -> Pasture {
  Pasture {
    feed_left: offer.feed_left,
    open: offer.listing.open,
    taken: offer.taken + shopper.herd_bookings,
  }
}

pub fn best_stay(offer: Offer, shopper: Shopper, from: Date?, until: Date?) -> Forecast? {
  earliest = max(from else shopper.today, shopper.today)
  pasture_of(offer, shopper).longest_stay((try shopper.herd).details.mob, earliest, until)
}

pub fn prospect_of(offer: Offer, shopper: Shopper, from: Date?, until: Date?) -> Prospect? {
  claim (result is none) == (shopper.herd is none)
  claim if result is some(row) and shopper.herd?.details.mob is some(mob) {
    row.id == offer.id
      and row.quote == offer.quote
      and mob.daily_feed() * row.feed_days
        <= offer.feed_left
        < mob.daily_feed() * (row.feed_days + 1)
  }

  // Every day up to the one that's shown is there to be had, with a full ration. The next one
  // isn't.
  claim if result is some(row)
      and row.last is some(last)
      and shopper.herd?.details.mob is some(mob) {
    row.first is some(first)
      and row.days is some(length)
      and length == time.days_between(first, last) + 1
      and mob.daily_feed() * length <= offer.feed_left
      and (every day: Date {
        if first <= day <= last { can_have(offer, shopper, from, until, day) }
      })
      and (every day: Date {
        if day < first { not can_have(offer, shopper, from, until, day) }
      })
      and (mob.daily_feed() * (length + 1) > offer.feed_left or every day: Date {
        if time.days_between(last, day) == 1 { not can_have(offer, shopper, from, until, day) }
      })
  }

  // A paddock has no last day only if it has no day at all.
  claim every day: Date {
    if result is some(row) and row.last is none and shopper.herd?.details.mob is some(mob) {
      mob.daily_feed() > offer.feed_left or not can_have(offer, shopper, from, until, day)
    }
  }

  // The cost is for those very days, with this paddock's quote spread over them.
  claim if result is some(row)
      and row.first is some(first)
      and row.last is some(last)
      and shopper.herd?.details.mob is some(mob) {
    first <= last
      and row.agistment is some(agistment)
      and agistment == offer.listing.price.agistment(mob, Span { first, last })
      and row.per_day is some(per_day)
      and price.is_nearest(
        per_day.units,
        agistment.units + (offer.quote?.units else 0),
        time.days_between(first, last) + 1,
      )
  }

  mob = (try shopper.herd).details.mob
  bare = Prospect {
    id: offer.id,
    name: offer.listing.name,
    location: offer.listing.location,
    feed_days: mob.days_on(offer.feed_left),
    quote: offer.quote,
  }

  Forecast { span, limit } = best_stay(offer, shopper, from, until) else return bare
  agistment = offer.listing.price.agistment(mob, span)
  cost = Cost { agistment, trucking: offer.quote else 0, days: span.days() }
  Prospect {
    ..bare,
    first: span.first,
    last: span.last,
    days: span.days(),
    limit,
    agistment,
    per_day: cost.per_day(),
  }
}

// Whether the owner wants this day, and the paddock and the herd are both free on it.
spec fn can_have(offer: Offer, shopper: Shopper, from: Date?, until: Date?, day: Date) -> Bool {
  day >= shopper.today
    and (from else day) <= day <= (until else day)
    and offer.listing.open.first <= day <= offer.listing.open.last
    and not days.covers(offer.taken, day)
    and not days.covers(shopper.herd_bookings, day)
}

// The lowest daily cost among the paddocks that have a quote, if there are several to compare.
pub fn lowest_per_day(prospects: [Prospect]) -> Dollars? {
  claim if result is some(lowest) {
    (any row in prospects { row.quote is not none and row.per_day == lowest })
      and every row in prospects { row.quote is none or lowest <= (row.per_day else lowest) }
  }

  quoted = prospects.filter(it => it.quote is not none).filter_map(it => it.per_day)
  if quoted.size < 2 { none } else { quoted.min() }
}
