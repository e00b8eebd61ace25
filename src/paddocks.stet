// A landholder's own paddocks.
import calls
import unicode
import server/backend { Now, Tx, User }
import ../share/days
import ../share/listing { Listing }
import ./access
import ./state { Paddock, State }

pub data OwnPaddock { key id: Text, listing: Listing }

export query mine(user: User, db: State) -> List<OwnPaddock> {
  access.own_paddocks(db, user).map(((id, paddock)) => OwnPaddock { id, listing: paddock.listing })
}

// Returns the new paddock's id.
export mutation offer(user: User, edit db: State, edit tx: Tx, offered: Listing) -> Text {
  if offered.open.last < days.day_at(tx.now) {
    fail calls.invalid("That day has already passed.", field: "open.last")
  }

  id = tx.new_id()
  check_not_listed_twice(db, user, id, offered)
  db.paddocks.insert(id, Paddock { holder_id: tx.user_id, listing: offered })
  id
}

// Each listing has a calendar of its own, so two for the same ground could put two owners on it.
fn check_not_listed_twice(db: State, user: User, id: Str, offered: Listing) {
  for (other_id, other) in access.own_paddocks(db, user) {
    if other_id != id and ground_of(other.listing) == ground_of(offered) {
      fail calls.invalid("You already have this paddock. Edit that one instead.", field: "name")
    }
  }
}

fn ground_of(offered: Listing) -> (Text, Text) {
  (unicode.name_key(offered.name), unicode.name_key(offered.location))
}
