// A cattle owner's herds, which nobody else can see.
import calls { Edit, Seen }
import server/backend { Tx, User }
import server/private_rows { Private }
import ../share/days
import ../share/feed { Mob }
import ../share/listing { Name }
import ./access
import ./allowance
import ./state { Herd, State }

pub data HerdDetails { name: Name, mob: Mob }
pub data OwnHerd { key id: Text, details: HerdDetails }

pub fn shown(id: Str, herd: Herd) -> OwnHerd {
  OwnHerd { id, details: HerdDetails { name: herd.name, mob: herd.mob } }
}

export query mine(user: User, db: State) -> List<OwnHerd> {
  access.own_herds(db, user).map(((id, herd)) => shown(id, herd))
}

export query one(user: User, db: State, id: Text) -> OwnHerd {
  shown(id, access.own_herd(db, user, id))
}

// Returns the new herd's id.
export mutation add(edit db: State, edit tx: Tx, details: HerdDetails) -> Text {
  allowance.spend(edit db, tx)
  id = tx.new_id()
  save(edit db, tx, id, Herd { name: details.name, mob: details.mob })
  id
}

export mutation update(
  user: User,
  edit db: State,
  edit tx: Tx,
  id: Text,
  change: Edit<HerdDetails>,
) -> HerdDetails {
  saved = access.own_herd(db, user, id)
  details = change.over(shown(id, saved).details)
  save(edit db, tx, id, Herd { ..saved, name: details.name, mob: details.mob })
  details
}

export mutation remove(user: User, edit db: State, edit tx: Tx, seen: Seen<OwnHerd>) {
  id = seen.value.id
  seen.check_unchanged(shown(id, access.own_herd(db, user, id)))
  if db.has_ongoing_stay(tx.user_id, id, days.day_at(tx.now)) {
    fail calls.invalid(
      "This herd has a request or a stay that isn't over, so it can't be removed yet."
    )
  }

  db.herds.remove((tx.user_id, id))
}

pub fn save(edit db: State, tx: Tx, id: Str, take herd: Herd) {
  db.herds.put((tx.user_id, id), Private(tx.user_id, herd))
}

// The user's herd as it's saved, unless it has changed since they saw it.
pub fn as_seen(db: State, user: User, seen: Seen<OwnHerd>) -> OwnHerd {
  saved = shown(seen.value.id, access.own_herd(db, user, seen.value.id))
  seen.check_unchanged(saved, "Your herd has changed. Check its numbers, and ask again.")
  saved
}
