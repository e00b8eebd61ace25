// Rows as earlier releases saved them. The store upgrades each as it's read, so these have to stay
// for as long as any data folder or backup has one.
import time { Date }
import ../share/days { Span }
import ../share/feed { Feed }
import ../share/listing { Listing, Location, Name, Note, OfferedFeed, StandingFeed }
import ../share/price { Price }
import ./state { Figure, Paddock }

// Its first figure was its listing's `feed`, and `figure` was none until there was a later one.
pub data PaddockV1 {
  holder_id: Text,
  listing: ListingV1,
  is_on_board: Bool = true,
  figure: FigureV1? = none,
}

pub data ListingV1 {
  name: Name,
  location: Location,
  feed: OfferedFeed,
  open: Span,
  price: Price,
  description: Note = "",
}

pub data FigureV1 { standing: StandingFeed, day: Date, total: Feed }

pub fn PaddockV1.upgraded(self) -> Paddock {
  // The feed that's left is this total less the paddock's stays, so an upgrade doesn't change it.
  claim result.figure.total == (@figure?.total else Feed(@listing.feed))
  claim result.figure.standing == (@figure?.standing else @listing.feed)
  claim result.figure.day == @figure?.day

  ListingV1 { name, location, feed: offered, open, price, description } = @listing
  Paddock {
    holder_id: @holder_id,
    listing: Listing { name, location, open, price, description },
    is_on_board: @is_on_board,
    figure: match @figure {
      some(given) => Figure { standing: given.standing, day: given.day, total: given.total }
      none => Figure.first(offered)
    },
  }
}
