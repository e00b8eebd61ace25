// The paddocks on offer, as they stand for one of the user's herds.
import time { Date }
import server/backend { Now, Tx, User }
import ../share/days { Span }
import ../share/forecast { FeedLeft }
import ../share/listing { Listing }
import ../share/price { Quote }
import ./access
import ./account
import ./availability
import ./herds { OwnHerd }
import ./state { Paddock, State }

// `taken` is the days that other owners have, and `quote` is the user's own, for the chosen herd.
pub data Offer {
  key id: Text,
  listing: Listing,
  holder: Text,
  feed_left: FeedLeft,
  taken: List<Span>,
  quote: Quote?,
}

// `herd` is the chosen one, and `herd_bookings` the days on which it already has somewhere to be.
pub data Shopper { today: Date, herds: List<OwnHerd>, herd: OwnHerd?, herd_bookings: List<Span> }

pub data Board { shopper: Shopper, offers: List<Offer> }

// Without a herd of the user's, this goes by their first.
export query all(user: User, db: State, now: Now, herd_id: Text?) -> Board {
  shopper = shopper_for(db, user, now, herd_id)
  quotes = quotes_for(db, user, shopper)
  on_offer = access.paddocks_on_offer(db, user, shopper.today)
  offers = on_offer.map(((id, paddock)) => offer_of(db, user, id, paddock, quotes.get(id)))
  Board { shopper, offers }
}

// `refusal` says why the user can't request this paddock, if they can't.
pub data ChosenOffer { shopper: Shopper, offer: Offer, refusal: Text? }

export query one(user: User, db: State, now: Now, id: Text, herd_id: Text?) -> ChosenOffer {
  (paddock, shopper) = (access.offered_paddock(db, user, id), shopper_for(db, user, now, herd_id))
  offer = offer_of(db, user, id, paddock, quotes_for(db, user, shopper).get(id))
  ChosenOffer {
    shopper,
    offer,
    refusal: access.request_refusal(user, paddock).map(reason => Text(reason)),
  }
}

// With no quote, this forgets the saved one.
export mutation set_quote(
  user: User,
  edit db: State,
  edit tx: Tx,
  herd_id: Text,
  paddock_id: Text,
  quote: Quote?,
) {
  var herd = access.own_herd(db, user, herd_id)
  _ = access.offered_paddock(db, user, paddock_id)
  if quote is some(amount) {
    herd.quotes[paddock_id] = amount
  } else {
    _ = herd.quotes.swap_remove(paddock_id)
  }

  herds.save(edit db, tx, herd_id, herd)
}

fn shopper_for(db: State, user: User, now: Moment, herd_id: Text?) -> Shopper {
  own = access.own_herds(db, user).map(((id, herd)) => herds.shown(id, herd))
  herd: OwnHerd? = own.first_where(it => it.id == herd_id) else own.first()
  herd_bookings = if herd is some(chosen) {
    availability.herd_bookings(db, user.id, chosen.id)
  } else {
    []
  }

  Shopper { today: days.day_at(now), herds: own, herd, herd_bookings }
}

fn quotes_for(db: State, user: User, shopper: Shopper) -> Map<Text, Quote> {
  herd = shopper.herd else return Map()
  access.own_herd(db, user, herd.id).quotes
}

fn offer_of(db: State, user: User, id: Str, paddock: Paddock, quote: Quote?) -> Offer {
  Offer {
    id,
    listing: paddock.listing,
    holder: account.name_of(db, paddock.holder_id),
    feed_left: availability.feed_left(db, id, paddock),
    taken: availability.taken_by_others(db, id, user.id),
    quote,
  }
}
