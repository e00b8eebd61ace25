// A landholder's own paddocks.
import calls { Edit }
import server/backend { Tx, User }
import ../share/days
import ../share/feed { Feed }
import ../share/listing { Listing, OfferedFeed, StandingFeed }
import ../share/wording
import ./access
import ./allowance
import ./availability
import ./duplicates
import ./harms
import ./state { Figure, Paddock, State }

// `figure` is the landholder's latest.
pub data OwnPaddock {
  key id: Text,
  listing: Listing,
  is_on_board: Bool,
  figure: Int,
  feed_left: Feed,
}

fn shown(db: State, id: Str, paddock: Paddock) -> OwnPaddock {
  OwnPaddock {
    id,
    listing: paddock.listing,
    is_on_board: paddock.is_on_board,
    figure: paddock.figure.standing,
    feed_left: availability.feed_left(db, id, paddock),
  }
}

export query mine(user: User, db: State) -> List<OwnPaddock> {
  access.own_paddocks(db, user).map(((id, paddock)) => shown(db, id, paddock))
}

export query one(user: User, db: State, id: Text) -> OwnPaddock {
  shown(db, id, access.own_paddock(db, user, id))
}

// Returns the new paddock's id.
export mutation offer(
  user: User,
  edit db: State,
  edit tx: Tx,
  offered: Listing,
  feed: OfferedFeed,
) -> Text {
  check_not_over(offered, tx.now)
  allowance.spend(edit db, tx)
  id = tx.new_id()
  duplicates.check_offer(offered, other_listings(db, user, id))
  db.paddocks.insert(id, Paddock {
    holder_id: tx.user_id,
    listing: offered,
    figure: Figure.first(feed),
  })

  id
}

export mutation update(
  user: User,
  edit db: State,
  edit tx: Tx,
  id: Text,
  change: Edit<Listing>,
) -> Listing {
  claim db.paddocks.row(id)?.figure == (old db).paddocks.row(id)?.figure

  saved = access.own_paddock(db, user, id)
  offered = change.over(saved.listing)
  if offered.open != saved.listing.open { check_not_over(offered, tx.now) }
  if offered.name != saved.listing.name or offered.location != saved.listing.location {
    check_not_spoken_for(db, id, tx.now)
    duplicates.check_edit(saved.listing, offered, other_listings(db, user, id))
  }

  db.paddocks.put(id, Paddock { ..saved, listing: offered })
  offered
}

// Saves how much feed was standing at the start of today, in place of any earlier figure.
export mutation give_figure(user: User, edit db: State, edit tx: Tx, id: Text, feed: StandingFeed) {
  spec day = days.day_at((old tx).now)
  claim if succeeds {
    db.paddocks.row(id)?.figure is some(given) and given.standing == feed and given.day == day
  }

  // The rules would all hold if every figure were refused, so this also says when none is.
  claim if harms.no_wrong_totals(old db) {
    succeeds
      == ((old db).paddocks.row(id)?.holder_id == user.id
        and harms.feed_promised_from(old db, id, day) <= feed * 100)
  }

  // Nothing else is saved, such as a step in a stay's history or a count toward the day's
  // allowance.
  claim identical(db, State { ..old db, paddocks: db.paddocks })
  claim db.paddocks.differs_only_at((old db).paddocks, id)

  saved = access.own_paddock(db, user, id)
  today = days.day_at(tx.now)
  eaten = db.eaten_in(id, today)
  to_come = db.booked_in(id) - eaten
  if Feed(feed) < to_come {
    fail calls.invalid(
      "Agreed stays use {wording.grazing_days(to_come)} from today on, so the figure can't be less.",
      field: "feed",
    )
  }

  figure = Figure { standing: feed, day: today, total: Feed(feed) + eaten }
  db.paddocks.put(id, Paddock { ..saved, figure })
}

export mutation set_on_board(user: User, edit db: State, id: Text, is_on_board: Bool) {
  db.paddocks.put(id, Paddock { ..access.own_paddock(db, user, id), is_on_board })
}

// For a landholder who can no longer sign in to answer requests.
pub fn take_all_off_board(edit db: State, holder_id: Str) {
  for id in db.paddocks.all_with_key(it => it.holder, holder_id).keys() {
    _ = db.paddocks.update(id, paddock => { paddock.is_on_board = false })
  }
}

fn check_not_over(offered: Listing, now: Moment) {
  if offered.open.last < days.day_at(now) {
    fail calls.invalid("That day has already passed.", field: "open.last")
  }
}

// Owners know a paddock only by its name and location, so those are part of what they asked for.
fn check_not_spoken_for(db: State, id: Str, now: Moment) {
  if db.is_spoken_for(id, days.day_at(now)) {
    fail calls.invalid(
      "This paddock has a request or a stay that isn't over, so its name and location can't be changed yet."
    )
  }
}

fn other_listings(db: State, user: User, id: Str) -> List<Listing> {
  access.own_paddocks(db, user)
    .filter_map(((other_id, other)) => if other_id == id { none } else { other.listing })
}
