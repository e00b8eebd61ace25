// The stays that someone is on one side of, as their screens show them.
import time { Date }
import server/backend { Now, Request, User }
import server/members { Members }
import ../share/legs { Leg }
import ../share/price { Price, Quote }
import ./access { StayMove }
import ./account
import ./availability
import ./booking
import ./herds { OwnHerd }
import ./moves { Version }
import ./state { database, State }
import ./stay { Proposal, Side, Stage, Stay }
import ../share/days { Span }
import ../share/feed { Feed }

// - `side` is the user's.
// - `is_other_disabled` is about the other person's account, and is false once the stay is over.
// - `head_today` is the number of cattle that's agreed for today, if the stay has today.
// - `obstacle` says why the proposal can't be accepted as it stands.
// - `is_outgrown` tells the owner that their herd is now larger than the one in the proposal, or
//   the one that's agreed for `outgrown_days`.
pub data ShownStay {
  version: Version,
  side: Side,
  other_person: Text,
  is_other_disabled: Bool,
  paddock_id: Text,
  paddock_name: Text,
  location: Text,
  herd_id: Text,
  herd_name: Text,
  price: Price,
  stage: Stage,
  requested: Leg,
  agreed: List<Leg>,
  head_today: Int?,
  proposal: Proposal?,
  obstacle: Text?,
  is_outgrown: Bool,
  outgrown_days: List<Span>,
  moves: List<StayMove>,
}

// A query that takes `db` can't read the accounts, so this and `one` take the request.
export query mine(user: User, request: Request, now: Now) -> List<ShownStay> {
  accounts = database.members()
  database.read(request, db => list_for(user, db, accounts, now))
}

// Newest first.
fn list_for(user: User, db: State, accounts: Members, now: Moment) -> List<ShownStay> {
  claim every id: Text {
    if succeeds {
      (any row in result { row.version.id == id }) == (db.stays.row(id)?.has_side(user.id) == true)
    }
  }

  claim if succeeds {
    every row in result {
      has_true_warning(row, db, user, days.day_at(now))
        and has_true_notice(row, db, accounts, user, days.day_at(now))
    }
  }

  today = days.day_at(now)
  access.own_stays(db, user)
    .reversed()
    .map(((id, saved, side)) => shown(db, accounts, user, id, saved, side, today))
}

export query waiting_count(user: User, db: State, now: Now) -> Int {
  today = days.day_at(now)
  access.own_stays(db, user)
    .count(((_, saved, side)) => saved.open_proposal(today)?.by == side.other())
}

// - `open`, `taken` and `feed_left` are the paddock's, as the board has them.
// - `what_fits` is the longest run of the proposal's days, from the first free one, that could be
//   agreed.
// - `herd` and `quote` are as the owner has them now, and are none for the landholder.
pub data StayDetail {
  stay: ShownStay,
  today: Date,
  open: Span,
  taken: List<Span>,
  feed_left: Feed,
  what_fits: Span?,
  herd: OwnHerd?,
  quote: Quote?,
}

export query one(user: User, request: Request, now: Now, id: Text) -> StayDetail {
  accounts = database.members()
  database.read(request, db => detail_for(user, db, accounts, now, id))
}

fn detail_for(user: User, db: State, accounts: Members, now: Moment, id: Str) -> StayDetail {
  // Only its two sides get a stay, and its bill is worked out from what's saved.
  claim succeeds == (db.stays.row(id) is some(saved) and saved.has_side(user.id))
  claim if succeeds and db.stays.row(id) is some(saved) {
    result.stay.agreed == saved.agreed
      and result.stay.price == saved.request.price
      and result.stay.version.revision == saved.revision
      and (result.stay.proposal is none or result.stay.proposal == saved.proposal)
      and result.quote
        == access.saved_quote(db, user, saved.request.herd_id, saved.request.paddock_id)
  }

  claim if succeeds {
    result.stay.version.id == id
      and has_true_warning(result.stay, db, user, days.day_at(now))
      and has_true_notice(result.stay, db, accounts, user, days.day_at(now))
  }

  (saved, side) = access.own_stay(db, user, id)
  (today, paddock, request) = (days.day_at(now), db.paddock_of(saved), saved.request)
  herd = access.find_own_herd(db, user, request.herd_id)
  StayDetail {
    stay: shown(db, accounts, user, id, saved, side, today),
    today,
    open: paddock.listing.open,
    taken: availability.taken_by_others(db, request.paddock_id, request.owner_id),
    feed_left: availability.feed_left(db, request.paddock_id, paddock),
    what_fits: booking.part_that_fits(db, id, saved, today),
    herd: herd.map(own => herds.shown(request.herd_id, own)),
    quote: if herd is some(own) { own.quotes.get(request.paddock_id) } else { none },
  }
}

fn shown(
  db: State,
  accounts: Members,
  user: User,
  id: Str,
  saved: Stay,
  side: Side,
  today: Date,
) -> ShownStay {
  claim if succeeds and db.stays.row(id) == saved { has_true_warning(result, db, user, today) }
  claim if succeeds
      and db.stays.row(id) == saved
      and (side is :owner) == (user.id == saved.request.owner_id) {
    has_true_notice(result, db, accounts, user, today)
  }

  (paddock, proposal) = (db.paddock_of(saved), saved.open_proposal(today))
  obstacle = if proposal is some(open) {
    booking.obstacle_to(db, id, saved, paddock, open.leg, today)
  } else {
    none
  }

  disabled = access.disabled_in(accounts, saved)
  (is_outgrown, outgrown_days) = outgrowth(db, user, saved, today)
  ShownStay {
    version: Version { id, revision: saved.revision },
    side,
    other_person: account.name_of(db, saved.person_on(side.other())),
    is_other_disabled: access.is_other_disabled(saved, side, today, disabled),
    paddock_id: saved.request.paddock_id,
    paddock_name: paddock.listing.name,
    location: paddock.listing.location,
    herd_id: saved.request.herd_id,
    herd_name: saved.request.herd_name,
    price: saved.request.price,
    stage: saved.stage(today),
    requested: saved.request.leg,
    agreed: saved.agreed,
    head_today: saved.agreed.first_where(leg => leg.span.has(today))?.mob.head(),
    proposal,
    obstacle: obstacle.map(it => it.explained()),
    is_outgrown,
    outgrown_days,
    moves: StayMove.all.filter(
      move => access.move_refusal(saved, side, move, today, disabled) is none
    ),
  }
}

fn outgrowth(db: State, user: User, saved: Stay, today: Date) -> (Bool, List<Span>) {
  herd = access.find_own_herd(db, user, saved.request.herd_id) else return (false, [])
  spans = saved.outgrown_days(herd.mob, today)
  is_proposal_smaller =
    saved.open_proposal(today) is some(open) and herd.mob.is_larger_than(open.leg.mob)
  (is_proposal_smaller or not spans.is_empty(), spans)
}

// ## What the screens are told, in terms of the saved rows

// The herd's owner is warned exactly while a day to come is agreed for a smaller herd than they
// have, or a proposal for one is waiting, and is told just those days. Nobody else is warned.
spec fn has_true_warning(row: ShownStay, db: State, user: User, today: Date) -> Bool {
  opaque
  saved = db.stays.row(row.version.id) else return false
  herd = access.saved_herd(db, user, saved.request.herd_id)
    else return not row.is_outgrown and row.outgrown_days.is_empty()
  row.is_outgrown
      == ((any leg in saved.agreed { today <= leg.span.last and herd.mob.is_larger_than(leg.mob) })
        or saved.open_proposal(today) is some(open) and herd.mob.is_larger_than(open.leg.mob))
    and every day: Date {
      days.covers(row.outgrown_days, day)
        == (today <= day and saved.is_agreed_for_less(herd.mob, day))
    }
}

// The user is told that the other person is disabled exactly while that's so and the stay isn't
// over.
spec fn has_true_notice(
  row: ShownStay,
  db: State,
  accounts: Members,
  user: User,
  today: Date,
) -> Bool {
  opaque
  saved = db.stays.row(row.version.id) else return false
  other_id = if user.id == saved.request.owner_id {
    saved.request.holder_id
  } else {
    saved.request.owner_id
  }

  row.is_other_disabled == (saved.is_ongoing(today) and accounts.get(other_id)?.disabled == true)
}
