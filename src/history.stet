// Each stay's record of who did what, with the messages between its two sides.
import server/backend { Tx, User }
import server/private_rows { Private }
import ../share/steps { Message, Step }
import ./access
import ./allowance
import ./state { Event, State }
import ./stay { Side }
import ./stay_mail

pub data ShownEvent { key id: Text, at: Moment, is_own: Bool, step: Step }

// Oldest first.
export query of_stay(user: User, db: State, id: Text) -> List<ShownEvent> {
  (_, side) = access.own_stay(db, user, id)
  access.open_history(db, user, id).map(((event_id, event)) => {
    ShownEvent { id: event_id, at: event.at, is_own: event.by == side, step: event.step }
  })
}

// A message doesn't change the stay's revision, so it doesn't get in the way of an answer.
export mutation write(user: User, edit db: State, edit tx: Tx, id: Text, message: Message) {
  (_, side) = access.own_stay(db, user, id)

  // Someone who writes several messages in a row has only the first of them mailed.
  is_follow_up = access.open_history(db, user, id).last() is some((_, last))
    and last.by == side
    and tx.now - last.at < 1h
  append(edit db, edit tx, id, side, :wrote(message))
  if not is_follow_up { stay_mail.queue(edit db, edit tx, id, side, :wrote(message)) }
}

// Adds a move to the history, and tells the other side.
pub fn record(edit db: State, edit tx: Tx, stay_id: Str, by: Side, step: Step) {
  append(edit db, edit tx, stay_id, by, step)
  stay_mail.queue(edit db, edit tx, stay_id, by, step)
}

fn append(edit db: State, edit tx: Tx, stay_id: Str, by: Side, step: Step) {
  // Someone who is sent a flood of requests can still answer them all, and cancel in time.
  is_answer = step is :accepted(_) | :declined | :withdrew | :cancelled
  if not is_answer { allowance.spend(edit db, tx) }
  db.history.insert((stay_id, tx.new_id()), Private(stay_id, Event { at: tx.now, by, step }))
}
