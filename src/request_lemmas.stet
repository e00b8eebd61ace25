// Why the rules are kept by sending several requests in one change. These say what's true part way
// through, and no more than the proofs of the rules need, since any more makes their search long.
// If a rule's proof is lost for `request_plan`, add the fact that it needs here.
import time { Date }
import server/backend { User }
import server/members { Members }
import server/private_rows
import ./access
import ./allowance
import ./harms
import ./state { Event, State }
import ./stay { Proposal, Stay }

// The stays that were there are as they were, and each new one is an ordinary request.
pub spec fn only_adds_requests(before: State, after: State, user: User, accounts: Members) -> Bool {
  opaque
  (every id: Text {
    if before.stays.row(id) is some(was) {
      after.stays.row(id) is some(now) and identical(now, was)
    } else if after.stays.row(id) is some(added) {
      is_new_request(before, added, user, accounts)
    }
  })
    and (every id: Text {
      harms.feed_promised(after, id) == harms.feed_promised(before, id)
    })
    and every id: Text {
      every day: Date {
        harms.feed_eaten(after, id, day) == harms.feed_eaten(before, id, day)
      }
    }
}

pub spec fn is_new_request(db: State, added: Stay, user: User, accounts: Members) -> Bool {
  opaque
  request = added.request
  added.agreed.is_empty()
    and added.feed_used == 0
    and added.ending is none
    and added.revision == 1
    and added.proposal == Proposal { by: :owner, leg: request.leg }
    and request.owner_id == user.id
    and access.saved_herd(db, user, request.herd_id)?.mob == request.leg.mob
    and not access.disabled_in(accounts, added).has_either()
    and db.paddocks.row(request.paddock_id) is some(paddock)
    and paddock.is_on_board
    and request.holder_id == paddock.holder_id
    and request.holder_id != user.id
    and request.price == paddock.listing.price
}

// Each new stay has a step in its history, and each new step is a new stay's request.
pub spec fn only_tells_of_requests(before: State, after: State, now: Moment) -> Bool {
  opaque
  (every key: (Text, Text) {
    if before.history.row(key) is some(was) {
      after.history.row(key) is some(kept) and identical(kept, was)
    } else if after.history.row(key) is some(stored) {
      before.stays.row(key.0) is none
        and after.stays.row(key.0) is some(added)
        and stored.read(private_rows.read_as(key.0))
          == Event { at: now, by: :owner, step: :requested(added.request.leg) }
    }
  })
    and every id: Text {
      is_new = before.stays.row(id) is none and after.stays.row(id) is not none
      after.history.count_in(:under(id))
        >= before.history.count_in(:under(id)) + if is_new { 1 } else { 0 }
    }
}

// Either nothing has been added yet, or the user's count for the day has gone up.
pub spec fn counts_what_it_adds(before: State, after: State, user_id: Str, today: Date) -> Bool {
  identical(after.history, before.history) and identical(after.additions, before.additions)
    or counts_more(before, after, user_id, today)
}

pub spec fn counts_more(before: State, after: State, user_id: Str, today: Date) -> Bool {
  (every id: Text {
    id == user_id or after.additions.row(id) == before.additions.row(id)
  })
    and after.additions.row(user_id) is some(latest)
    and latest.day == today
    and allowance.used(before, user_id, today) < latest.count <= allowance.most_in_a_day
}

// This and `adds_step` are what sending one request does.
pub spec fn adds_stay(before: State, after: State, id: Str, added: Stay) -> Bool {
  after.stays.differs_only_at(before.stays, id)
    and before.stays.row(id) is none
    and after.stays.row(id) is some(row)
    and identical(row, added)
    and identical(after.paddocks, before.paddocks)
    and identical(after.herds, before.herds)
}

pub spec fn adds_step(before: State, after: State, id: Str, event: Event) -> Bool {
  (every key: (Text, Text) {
    if before.history.row(key) is some(was) {
      after.history.row(key) is some(kept) and identical(kept, was)
    } else if after.history.row(key) is some(stored) {
      key.0 == id and stored.read(private_rows.read_as(id)) == event
    }
  })
    and every other: Text {
      after.history.count_in(:under(other))
        >= before.history.count_in(:under(other)) + if other == id { 1 } else { 0 }
    }
}

// Each of these two takes an invariant past one more request.
pub proof fn requesting(
  start: State,
  before: State,
  after: State,
  user: User,
  accounts: Members,
  id: Str,
  added: Stay,
) {
  require only_adds_requests(start, before, user, accounts), adds_stay(before, after, id, added)
  require identical(start.paddocks, before.paddocks), identical(start.herds, before.herds)
  require is_new_request(before, added, user, accounts)
  claim only_adds_requests(start, after, user, accounts)
}

pub proof fn telling(
  start: State,
  before: State,
  after: State,
  user: User,
  accounts: Members,
  now: Moment,
  id: Str,
  added: Stay,
) {
  require only_adds_requests(start, before, user, accounts), adds_stay(before, after, id, added)
  require only_tells_of_requests(start, before, now)
  require adds_step(before, after, id, Event {
    at: now,
    by: :owner,
    step: :requested(added.request.leg),
  })

  claim only_tells_of_requests(start, after, now)
}
