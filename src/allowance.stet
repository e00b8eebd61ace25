// How much one account may add in a day. Anyone can join, and what they add is saved for good, is
// sent to others with the board or a list of stays, and is often mailed.
import calls
import time { Date }
import server/backend { Tx }
import ../share/days
import ./state { Additions, State }

// This is enough for a large station to list all of its paddocks in one sitting.
pub const most_in_a_day = 500

pub fn used(db: State, user_id: Str, today: Date) -> Int {
  if db.additions.get(user_id) is some(latest) and latest.day == today { latest.count } else { 0 }
}

// For one of several things that are only added together. `count` includes those before it.
pub fn check_has_room(db: State, tx: Tx, count: Int) {
  if used(db, tx.user_id, days.day_at(tx.now)) + count > most_in_a_day {
    fail calls.invalid("It would be more than one account can add in a day. Try again tomorrow.")
  }
}

// Counts one more paddock, herd or step, and refuses it if that's too many.
pub fn spend(edit db: State, tx: Tx) {
  day = days.day_at(tx.now)
  so_far = used(db, tx.user_id, day)
  if so_far >= most_in_a_day {
    fail calls.invalid("You've added as much as one account can in a day. Try again tomorrow.")
  }

  db.additions.put(tx.user_id, Additions { day, count: so_far + 1 })
}
