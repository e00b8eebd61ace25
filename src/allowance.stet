// How much one account may add in a day. Anyone can join, and what they add is saved for good, is
// sent to others with the board or a list of stays, and is often mailed.
import time { Date }
import ./state { State }

// This is enough for a large station to list all of its paddocks in one sitting.
pub const most_in_a_day = 500

pub fn used(db: State, user_id: Str, today: Date) -> Int {
  if db.additions.get(user_id) is some(latest) and latest.day == today { latest.count } else { 0 }
}
