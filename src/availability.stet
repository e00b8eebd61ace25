// Which days and how much feed a paddock still has. These give out dates and totals, and never
// whose stays they come from.
import ../share/days { Span }
import ../share/feed { Feed }
import ../share/legs
import ./state { Paddock, State }

pub fn feed_left(db: State, paddock_id: Str, paddock: Paddock) -> Feed {
  Feed(paddock.listing.feed) - db.booked_in(paddock_id)
}

// The days on which other owners have the paddock.
pub fn taken_by_others(db: State, paddock_id: Str, owner_id: Str) -> List<Span> {
  stays = db.stays.all_with_key(it => it.paddock, paddock_id).values()
  stays
    .filter(stay => stay.request.owner_id != owner_id)
    .filter_map(stay => legs.whole_span(stay.agreed))
}

// The days on which the herd is booked anywhere, leaving out one stay if its id is given.
pub fn herd_bookings(db: State, owner_id: Str, herd_id: Str, apart_from: Str = "") -> List<Span> {
  stays = db.stays.all_with_key(it => it.herd, (owner_id, herd_id)).to_list()
  stays
    .filter(((id, _)) => id != apart_from)
    .filter_map(((_, stay)) => legs.whole_span(stay.agreed))
}
