// The stays that someone is on one side of, as their screens show them.
import time { Date }
import server/backend { Now, User }
import ../share/legs { Leg }
import ../share/price { Price }
import ./access { Move }
import ./account
import ./booking
import ./moves { Version }
import ./state { State }
import ./stay { Proposal, Side, Stage, Stay }
import ../share/days

// `side` is the user's, and `obstacle` says why the proposal can't be accepted as it stands.
pub data ShownStay {
  version: Version,
  side: Side,
  other_person: Text,
  paddock_id: Text,
  paddock_name: Text,
  location: Text,
  herd_name: Text,
  price: Price,
  stage: Stage,
  requested: Leg,
  agreed: List<Leg>,
  proposal: Proposal?,
  obstacle: Text?,
  moves: List<Move>,
}

// Newest first.
export query mine(user: User, db: State, now: Now) -> List<ShownStay> {
  today = days.day_at(now)
  access.own_stays(db, user)
    .reversed()
    .map(((id, saved, side)) => shown(db, id, saved, side, today))
}

export query one(user: User, db: State, now: Now, id: Text) -> ShownStay {
  (saved, side) = access.own_stay(db, user, id)
  shown(db, id, saved, side, days.day_at(now))
}

fn shown(db: State, id: Str, saved: Stay, side: Side, today: Date) -> ShownStay {
  (paddock, proposal) = (db.paddock_of(saved), saved.open_proposal(today))
  obstacle = if proposal is some(open) {
    booking.obstacle_to(db, id, saved, paddock, open.leg, today)
  } else {
    none
  }

  ShownStay {
    version: Version { id, revision: saved.revision },
    side,
    other_person: account.name_of(db, saved.person_on(side.other())),
    paddock_id: saved.request.paddock_id,
    paddock_name: paddock.listing.name,
    location: paddock.listing.location,
    herd_name: saved.request.herd_name,
    price: saved.request.price,
    stage: saved.stage(today),
    requested: saved.request.leg,
    agreed: saved.agreed,
    proposal,
    obstacle: obstacle.map(it => it.explained()),
    moves: Move.all.filter(move => access.move_refusal(saved, side, move, today) is none),
  }
}
