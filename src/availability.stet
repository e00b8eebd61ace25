// Which days and how much feed a paddock still has. These give out dates and totals, and never
// whose stays they come from. The claims rest on harms that state.stet proves the rows are free of.
import time { Date }
import ../share/days { Span }
import ../share/feed { Feed }
import ../share/legs
import ./harms
import ./state { Paddock, State }
import ./stay { Stay }

pub fn feed_left(db: State, paddock_id: Str, paddock: Paddock) -> Feed {
  claim if harms.no_wrong_totals(db) {
    result.units == paddock.figure.total.units - harms.feed_promised(db, paddock_id)
  }

  // It's the latest figure, less what's agreed from its day on.
  claim if harms.no_wrong_totals(db)
      and harms.no_wrong_figures(db)
      and db.paddocks.row(paddock_id) == paddock {
    result.units
      == paddock.figure.standing * 100
        - harms.feed_promised_from(db, paddock_id, paddock.figure.day)
  }

  paddock.figure.total - db.booked_in(paddock_id)
}

// The days on which other owners have the paddock.
pub fn taken_by_others(db: State, paddock_id: Str, owner_id: Str) -> List<Span> {
  claim if harms.no_broken_stays(db) { are_days_of_others(result, db, paddock_id, owner_id) }

  rows = db.stays.all_with_key(it => it.booked_paddock, paddock_id).to_list()
  others = rows.filter(((_, stay)) => stay.request.owner_id != owner_id)
  prove every (id, stay) in others {
    db.stays.row(id) == stay
      and stay.request.paddock_id == paddock_id
      and stay.request.owner_id != owner_id
  }

  prove every id: Text {
    if db.stays.row(id) is some(stay)
        and not stay.agreed.is_empty()
        and stay.request.paddock_id == paddock_id
        and stay.request.owner_id != owner_id {
      any (found, _) in others { found == id }
    }
  }

  days_of(others)
}

pub spec fn are_days_of_others(spans: [Span], db: State, paddock_id: Str, owner_id: Str) -> Bool {
  opaque
  every day: Date {
    days.covers(spans, day) == any id: Text {
      db.stays.row(id) is some(other)
        and other.request.paddock_id == paddock_id
        and other.request.owner_id != owner_id
        and harms.has_day(other.agreed, day)
    }
  }
}

// The days on which the herd is booked anywhere, leaving out one stay if its id is given.
pub fn herd_bookings(
  db: State,
  owner_id: Str,
  herd_id: Str,
  apart_from: Text? = none,
) -> List<Span> {
  claim if harms.no_broken_stays(db) { are_days_of_herd(result, db, owner_id, herd_id, apart_from) }

  rows = db.stays.all_with_key(it => it.booked_herd, (owner_id, herd_id)).to_list()
  others = rows.filter(((id, _)) => apart_from != id)
  prove every (id, stay) in others {
    db.stays.row(id) == stay
      and stay.request.owner_id == owner_id
      and stay.request.herd_id == herd_id
      and apart_from != id
  }

  prove every id: Text {
    if db.stays.row(id) is some(stay)
        and not stay.agreed.is_empty()
        and stay.request.owner_id == owner_id
        and stay.request.herd_id == herd_id
        and apart_from != id {
      any (found, _) in others { found == id }
    }
  }

  days_of(others)
}

pub spec fn are_days_of_herd(
  spans: [Span],
  db: State,
  owner_id: Str,
  herd_id: Str,
  apart_from: Text?,
) -> Bool {
  opaque
  every day: Date {
    days.covers(spans, day) == any id: Text {
      apart_from != id
        and db.stays.row(id) is some(booked)
        and booked.request.owner_id == owner_id
        and booked.request.herd_id == herd_id
        and harms.has_day(booked.agreed, day)
    }
  }
}

fn days_of(rows: [(Text, Stay)]) -> List<Span> {
  claim if every (_, stay) in rows { harms.is_whole(stay) } {
    every day: Date {
      days.covers(result, day) == any (_, stay) in rows { harms.has_day(stay.agreed, day) }
    }
  }

  rows.filter_map(((_, stay)) => legs.whole_span(stay.agreed))
}

// The days that are shown as taken are the ones that a request is refused for.
pub proof fn taken_days_are_refused(
  taken: [Span],
  db: State,
  paddock_id: Str,
  owner_id: Str,
  span: Span,
) {
  require are_days_of_others(taken, db, paddock_id, owner_id)
  claim db.has_other_owner(paddock_id, owner_id, span) == days.meets(taken, span)
}

pub proof fn booked_days_are_refused(
  booked: [Span],
  db: State,
  owner_id: Str,
  herd_id: Str,
  new_id: Str,
  span: Span,
) {
  require are_days_of_herd(booked, db, owner_id, herd_id, none), db.stays.row(new_id) is none
  claim db.has_other_stay(owner_id, herd_id, new_id, span) == days.meets(booked, span)
}
