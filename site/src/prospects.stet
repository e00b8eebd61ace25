// What each paddock on the board would mean for the chosen herd.
import fields
import time { Date }
import ../../share/forecast { Forecast, Limit, Pasture }
import ../../share/price { Cost, Dollars, Quote }
import ../../src/board { Offer, Shopper }

// One row of the board. `feed_days` is how long the feed would last if nothing else ended the stay.
pub data Prospect {
  id: Text,
  name: Text,
  location: Text,
  feed_days: Int,
  first: Date? = none,
  last: Date? = none,
  days: Int? = none,
  limit: Limit? = none,
  agistment: Dollars? = none,
  quote: Quote? = none,
  per_day: Dollars? = none,
}

pub Prospect is fields.Fields

pub fn pasture_of(offer: Offer, shopper: Shopper) -> Pasture {
  Pasture {
    feed_left: offer.feed_left,
    open: offer.listing.open,
    taken: offer.taken + shopper.herd_bookings,
  }
}

pub fn best_stay(offer: Offer, shopper: Shopper, from: Date?, until: Date?) -> Forecast? {
  earliest = max(from else shopper.today, shopper.today)
  pasture_of(offer, shopper).longest_stay((try shopper.herd).details.mob, earliest, until)
}

pub fn prospect_of(offer: Offer, shopper: Shopper, from: Date?, until: Date?) -> Prospect? {
  mob = (try shopper.herd).details.mob
  bare = Prospect {
    id: offer.id,
    name: offer.listing.name,
    location: offer.listing.location,
    feed_days: mob.days_on(offer.feed_left),
    quote: offer.quote,
  }

  Forecast { span, limit } = best_stay(offer, shopper, from, until) else return bare
  agistment = offer.listing.price.agistment(mob, span)
  cost = Cost { agistment, trucking: offer.quote else 0, days: span.days() }
  Prospect {
    ..bare,
    first: span.first,
    last: span.last,
    days: span.days(),
    limit,
    agistment,
    per_day: cost.per_day(),
  }
}

// The lowest daily cost among the paddocks that have a quote, if there are several to compare.
pub fn lowest_per_day(prospects: [Prospect]) -> Dollars? {
  quoted = prospects.filter(it => it.quote is not none).filter_map(it => it.per_day)
  if quoted.size < 2 { none } else { quoted.min() }
}
