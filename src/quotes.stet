// The trucking quotes that an owner saves for a herd, which nobody else can see.
import calls
import server/backend { Tx, User }
import ../share/price { Quote }
import ./access
import ./herds
import ./state { State }
import ./trucking

// For trucking the herd to this paddock and back. With no quote, this forgets the saved one.
export mutation set_quote(
  user: User,
  edit db: State,
  edit tx: Tx,
  herd_id: Text,
  paddock_id: Text,
  quote: Quote?,
) {
  // It's saved for this herd and this paddock, and the herd's other quotes stay as they were.
  claim if succeeds and user.id == tx.user_id {
    access.saved_herd(old db, user, herd_id) is some(was)
      and access.saved_herd(db, user, herd_id) is some(now)
      and now.mob == was.mob
      and every id: Text {
        now.quotes.get(id) == if id == paddock_id { quote } else { was.quotes.get(id) }
      }
  }

  var herd = access.own_herd(db, user, herd_id)
  _ = access.offered_paddock(db, user, paddock_id)
  if quote is some(amount) {
    herd.quotes[paddock_id] = amount
  } else {
    _ = herd.quotes.swap_remove(paddock_id)
  }

  herds.save(edit db, tx, herd_id, herd)
}

// The same for a move between two paddocks, in either direction.
export mutation set_one_way_quote(
  user: User,
  edit db: State,
  edit tx: Tx,
  herd_id: Text,
  one_id: Text,
  other_id: Text,
  quote: Quote?,
) {
  var herd = access.own_herd(db, user, herd_id)
  _ = access.offered_paddock(db, user, one_id)
  _ = access.offered_paddock(db, user, other_id)
  if one_id == other_id {
    fail calls.invalid("A move is between two different paddocks.")
  }

  pair = trucking.pair_of(one_id, other_id)
  if quote is some(amount) {
    herd.one_way_quotes[pair] = amount
  } else {
    _ = herd.one_way_quotes.swap_remove(pair)
  }

  herds.save(edit db, tx, herd_id, herd)
}
