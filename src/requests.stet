// An owner's request, which begins a stay. It takes the paddock and the herd as they saw them, so
// nobody asks for terms that they haven't seen.
import calls { Seen }
import time { Date }
import server/backend { Tx, User }
import ../share/days { Span }
import ../share/legs { Leg }
import ../share/price { Price }
import ./access
import ./booking
import ./harms
import ./herds { OwnHerd }
import ./history
import ./request_lemmas
import ./state { Event, State }
import ./stay { Proposal, Request, Stay }

// What an owner goes by when they request a paddock.
pub data Asking { paddock_id: Text, name: Text, location: Text, price: Price }

// Returns the new stay's id.
export mutation request(
  user: User,
  edit db: State,
  edit tx: Tx,
  asking: Seen<Asking>,
  herd: Seen<OwnHerd>,
  span: Span,
) -> Text {
  id = tx.new_id()
  send(edit db, edit tx, id, checked(db, user, tx, asking, herd, span))
  id
}

// The check on a stay's days takes its id, to leave out the days that it holds itself. One that
// isn't saved holds none, so any id will do that no stay has.
const unsaved_id = ""

// Returns the stay that a request would add, unless it's refused.
pub fn checked(
  db: State,
  user: User,
  tx: Tx,
  asking: Seen<Asking>,
  herd: Seen<OwnHerd>,
  span: Span,
) -> Stay {
  claim if succeeds { request_lemmas.is_new_request(db, result, user, tx.members) }
  claim if succeeds {
    waits_for(result, user, herd.value, asking.value.paddock_id, span, days.day_at(tx.now))
      and result.request.price == asking.value.price
  }

  paddock_id = asking.value.paddock_id
  paddock = access.paddock_to_request(db, user, paddock_id)
  (name, location, price) = (paddock.listing.name, paddock.listing.location, paddock.listing.price)
  asking.check_unchanged(
    Asking { paddock_id, name, location, price },
    "The paddock's name, location or price has changed. Check it, and ask again.",
  )
  OwnHerd { id: herd_id, details } = herds.as_seen(db, user, herd)

  leg = Leg { span, mob: details.mob }
  asked = Request {
    paddock_id,
    holder_id: paddock.holder_id,
    owner_id: user.id,
    herd_id,
    herd_name: details.name,
    price,
    leg,
  }

  added = Stay { request: asked, proposal: Proposal { by: :owner, leg } }
  booking.check_possible(db, tx, unsaved_id, added, leg)
  check_not_asked_twice(db, asked, days.day_at(tx.now))
  check_neither_disabled(tx, added)
  added
}

// Saves a stay that `checked` has returned, and mails its landholder.
pub fn send(edit db: State, edit tx: Tx, id: Str, added: Stay) {
  claim if succeeds { request_lemmas.adds_stay(old db, db, id, added) }
  claim if succeeds {
    request_lemmas.adds_step(old db, db, id, Event {
      at: old tx.now,
      by: :owner,
      step: :requested(added.request.leg),
    })
  }

  claim if succeeds {
    request_lemmas.counts_more(old db, db, old tx.user_id, days.day_at(old tx.now))
  }

  db.stays.insert(id, added)
  history.record(edit db, edit tx, id, :owner, :requested(added.request.leg))
}

// Disabling a landholder takes their paddocks off the board, so this is only a second lock. Its
// words are the same, since a stranger mustn't learn who is disabled.
fn check_neither_disabled(tx: Tx, added: Stay) {
  if access.disabled_in(tx.members, added).has_either() {
    fail calls.forbidden(access.off_the_board)
  }
}

fn check_not_asked_twice(db: State, asked: Request, today: Date) {
  for other in db.stays.all_with_key(it => it.herd, (asked.owner_id, asked.herd_id)).values() {
    proposal = other.open_proposal(today) else continue
    if other.request.paddock_id == asked.paddock_id and proposal.leg.span.overlaps(asked.leg.span) {
      fail calls.invalid(
        "You've already asked for some of those days. You'll find it in your stays."
      )
    }
  }
}

// The stay has a proposal waiting for this herd, paddock and days, which would give up no agreed
// day.
pub spec fn waits_for(
  row: Stay,
  user: User,
  herd: OwnHerd,
  paddock_id: Str,
  span: Span,
  today: Date,
) -> Bool {
  opaque
  row.request.owner_id == user.id
    and row.request.herd_id == herd.id
    and row.planned_in(paddock_id, today) == Leg { span, mob: herd.details.mob }
    and harms.is_safe_to_accept(row)
}
