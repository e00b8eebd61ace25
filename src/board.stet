// The paddocks on offer, as they stand for one of the user's herds.
import time { Date }
import server/backend { Now, User }
import ../share/days { Span }
import ../share/forecast { FeedLeft }
import ../share/listing { Listing }
import ../share/price { Quote }
import ./access
import ./account
import ./availability
import ./booking
import ./harms
import ./herds { OwnHerd }
import ./state { Paddock, State }
import ./stay { Stay }

// `figure` is the landholder's latest, `taken` is the days that other owners have, and `quote` is
// the user's own, for the chosen herd.
pub data Offer {
  key id: Text,
  listing: Listing,
  holder: Text,
  figure: Int,
  feed_left: FeedLeft,
  taken: List<Span>,
  quote: Quote?,
}

// `herd` is the chosen one, and `herd_bookings` the days on which it already has somewhere to be.
pub data Shopper { today: Date, herds: List<OwnHerd>, herd: OwnHerd?, herd_bookings: List<Span> }

pub data Board { shopper: Shopper, offers: List<Offer> }

// Without a herd of the user's, this goes by their first.
export query all(user: User, db: State, now: Now, herd_id: Text?) -> Board {
  spec today = days.day_at(now)
  claim if harms.has_sound_bookings(db) { succeeds }
  claim if succeeds and harms.has_sound_bookings(db) {
    is_true_shopper(result.shopper, db, user, today, herd_id)
      and every offer in result.offers { is_true_offer(offer, db, user, result.shopper.herd) }
  }

  // It has every paddock that the user could ask for, and no other.
  claim every id: Text {
    if succeeds {
      (any offer in result.offers { offer.id == id }) == access.is_on_offer(db, user, today, id)
    }
  }

  shopper = shopper_for(db, user, now, herd_id)
  quotes = quotes_for(db, user, shopper)
  on_offer = access.paddocks_on_offer(db, user, shopper.today)
  offers = on_offer.map(((id, paddock)) => offer_of(db, user, id, paddock, quotes.get(id)))
  Board { shopper, offers }
}

// `refusal` says why the user can't request this paddock, if they can't.
pub data ChosenOffer { shopper: Shopper, offer: Offer, refusal: Text? }

export query one(user: User, db: State, now: Now, id: Text, herd_id: Text?) -> ChosenOffer {
  claim if succeeds and harms.has_sound_bookings(db) {
    result.offer.id == id
      and is_true_shopper(result.shopper, db, user, days.day_at(now), herd_id)
      and is_true_offer(result.offer, db, user, result.shopper.herd)
  }

  (paddock, shopper) = (access.offered_paddock(db, user, id), shopper_for(db, user, now, herd_id))
  offer = offer_of(db, user, id, paddock, quotes_for(db, user, shopper).get(id))
  ChosenOffer {
    shopper,
    offer,
    refusal: access.request_refusal(user, paddock).map(reason => Text(reason)),
  }
}

fn shopper_for(db: State, user: User, now: Moment, herd_id: Text?) -> Shopper {
  claim if harms.no_broken_stays(db) {
    is_true_shopper(result, db, user, days.day_at(now), herd_id)
  }

  own = access.own_herds(db, user).map(((id, herd)) => herds.shown(id, herd))
  herd: OwnHerd? = own.first_where(it => it.id == herd_id) else own.first()
  herd_bookings = if herd is some(chosen) {
    availability.herd_bookings(db, user.id, chosen.id)
  } else {
    []
  }

  Shopper { today: days.day_at(now), herds: own, herd, herd_bookings }
}

fn quotes_for(db: State, user: User, shopper: Shopper) -> Map<Text, Quote> {
  claim every id: Text {
    if succeeds { result.get(id) == quote_for(db, user, shopper.herd, id) }
  }

  herd = shopper.herd else return Map()
  access.own_herd(db, user, herd.id).quotes
}

fn offer_of(db: State, user: User, id: Str, paddock: Paddock, quote: Quote?) -> Offer {
  Offer {
    id,
    listing: paddock.listing,
    holder: account.name_of(db, paddock.holder_id),
    figure: paddock.figure.standing,
    feed_left: availability.feed_left(db, id, paddock),
    taken: availability.taken_by_others(db, id, user.id),
    quote,
  }
}

// ## What the board's answers mean, in terms of the saved rows

spec fn is_true_shopper(
  shopper: Shopper,
  db: State,
  user: User,
  today: Date,
  wanted_id: Text?,
) -> Bool {
  opaque
  herd = shopper.herd
    else return shopper.today == today
      and every id: Text { access.saved_herd(db, user, id) is none }

  is_wanted_one_saved = wanted_id is some(id) and access.saved_herd(db, user, id) is not none
  shopper.today == today
    and (wanted_id == herd.id or not is_wanted_one_saved)
    and access.saved_herd(db, user, herd.id)?.mob == herd.details.mob
    and availability.are_days_of_herd(shopper.herd_bookings, db, user.id, herd.id, none)
}

spec fn is_true_offer(offer: Offer, db: State, user: User, herd: OwnHerd?) -> Bool {
  opaque
  db.paddocks.row(offer.id) is some(paddock)
    and offer.listing == paddock.listing
    and offer.figure == paddock.figure.standing
    and offer.feed_left.units == paddock.figure.total.units - harms.feed_promised(db, offer.id)
    and availability.are_days_of_others(offer.taken, db, offer.id, user.id)
    and offer.quote == quote_for(db, user, herd, offer.id)
}

spec fn quote_for(db: State, user: User, herd: OwnHerd?, paddock_id: Str) -> Quote? {
  access.saved_quote(db, user, (try herd).id, paddock_id)
}

// The board doesn't lead anyone on, or put them off: dates fit what it's sent exactly when they
// pass the server's check on a new request.
pub proof fn the_board_agrees_with_the_check(
  db: State,
  user: User,
  shopper: Shopper,
  offer: Offer,
  new_id: Text,
  asked: Stay,
) {
  spec leg = asked.request.leg

  require harms.has_sound_bookings(db), db.stays.row(new_id) is none, asked.agreed.is_empty()
  require asked.request.owner_id == user.id, asked.request.paddock_id == offer.id
  require shopper.herd?.id == asked.request.herd_id
  require is_true_shopper(shopper, db, user, shopper.today, none)
  require is_true_offer(offer, db, user, shopper.herd)

  spec fits = leg.span.first >= shopper.today
    and offer.listing.open.contains(leg.span)
    and leg.feed() <= offer.feed_left
    and not days.meets(offer.taken, leg.span)
    and not days.meets(shopper.herd_bookings, leg.span)
  claim if db.paddocks.row(offer.id) is some(paddock)
      and booking.obstacle_to(db, new_id, asked, paddock, leg, shopper.today) returns obstacle {
    fits == (obstacle is none)
  }

  availability.taken_days_are_refused(offer.taken, db, offer.id, user.id, leg.span)
  availability.booked_days_are_refused(
    shopper.herd_bookings, db, user.id, asked.request.herd_id, new_id, leg.span,
  )
}
