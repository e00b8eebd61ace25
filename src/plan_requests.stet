// Requesting all of a plan's new stays at once. Each becomes an ordinary request.
import calls { Seen }
import time { Date }
import server/backend { Tx, User }
import ../share/days { Span }
import ../share/legs { Leg }
import ./access
import ./allowance
import ./herds { OwnHerd }
import ./request_lemmas
import ./requests { Asking }
import ./state { State }

// One of a plan's new stays, as it was shown.
pub data PlannedRequest { asking: Asking, span: Span }

pub type PlannedRequests = List<PlannedRequest> where it.size <= 6

// Sends each that isn't waiting already. It's one change, so a refusal or a crash saves and mails
// none of them.
export mutation request_plan(
  user: User,
  edit db: State,
  edit tx: Tx,
  herd: Seen<OwnHerd>,
  shown: Seen<PlannedRequests>,
) {
  // Afterwards every one of them is waiting, and nothing has been sent that wasn't shown.
  spec today = days.day_at((old tx).now)
  claim if succeeds {
    every planned in shown.value { has_waiting(db, user, herd.value, planned, today) }
  }

  claim if succeeds { adds_only(shown.value, old db, db, user, herd.value, today) }

  own = herds.as_seen(db, user, herd)
  unsent =
    shown.value.filter(planned => not is_waiting(db, user, own, planned, days.day_at(tx.now)))
  check_none_refused(db, user, tx, herd, unsent)
  send_all(edit db, edit tx, user, herd, unsent)
}

fn is_waiting(db: State, user: User, herd: OwnHerd, planned: PlannedRequest, today: Date) -> Bool {
  claim result == has_waiting(db, user, herd, planned, today)

  leg = Leg { span: planned.span, mob: herd.details.mob }
  access.stays_of_herd(db, user, herd.id)
    .any(((_, saved)) => saved.planned_in(planned.asking.paddock_id, today) == leg)
}

// This saves nothing, so it can go on past a refusal, and name every paddock that has one.
fn check_none_refused(
  db: State,
  user: User,
  tx: Tx,
  herd: Seen<OwnHerd>,
  unsent: [PlannedRequest],
) {
  var refusals = List<Text>()
  for earlier, planned in unsent {
    {
      _ = requests.checked(db, user, tx, Seen.of(planned.asking), herd, planned.span)
      allowance.check_has_room(db, tx, earlier + 1)
    } catch e {
      refusals.push("{planned.asking.name}: {e.message}")
    }
  }

  if not refusals.is_empty() { fail calls.invalid("Nothing was sent. {refusals.join(" ")}") }
}

// The loop has to stay in a function with no claims. The proofs of the rules would go by those in
// place of its invariants, and the proof of the feed totals would be lost.
fn send_all(
  edit db: State,
  edit tx: Tx,
  user: User,
  herd: Seen<OwnHerd>,
  unsent: [PlannedRequest],
) {
  for done, planned in unsent {
    invariant tx.now == old tx.now
      and adds_only(unsent, old db, db, user, herd.value, days.day_at(tx.now))
    invariant every sent in unsent[..done] {
      has_waiting(db, user, herd.value, sent, days.day_at(tx.now))
    }

    invariant request_lemmas.only_adds_requests(old db, db, user, tx.members)
    invariant request_lemmas.only_tells_of_requests(old db, db, tx.now)
    invariant request_lemmas.counts_what_it_adds(old db, db, tx.user_id, days.day_at(tx.now))

    // `check_none_refused` tried each by itself. This tries it after those before it are saved,
    // since a caller can send the same days twice.
    id = tx.new_id()
    added = requests.checked(db, user, tx, Seen.of(planned.asking), herd, planned.span)
    spec so_far = db
    requests.send(edit db, edit tx, id, added)
    proof request_lemmas.requesting(old db, so_far, db, user, tx.members, id, added)
    proof request_lemmas.telling(old db, so_far, db, user, tx.members, tx.now, id, added)
  }
}

// ## What requesting a plan does, in terms of the saved rows

spec fn has_waiting(
  db: State,
  user: User,
  herd: OwnHerd,
  planned: PlannedRequest,
  today: Date,
) -> Bool {
  any id: Text {
    db.stays.row(id) is some(row)
      and requests.waits_for(row, user, herd, planned.asking.paddock_id, planned.span, today)
  }
}

// No stay has changed, and each new one is for a shown paddock, days and price.
spec fn adds_only(
  shown: [PlannedRequest],
  before: State,
  after: State,
  user: User,
  herd: OwnHerd,
  today: Date,
) -> Bool {
  every id: Text {
    if before.stays.row(id) is some(was) {
      after.stays.row(id) is some(now) and identical(now, was)
    } else if after.stays.row(id) is some(added) {
      any planned in shown {
        requests.waits_for(added, user, herd, planned.asking.paddock_id, planned.span, today)
          and added.request.price == planned.asking.price
      }
    }
  }
}
