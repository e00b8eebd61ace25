// What must never happen to the people who use the board, said of all the saved rows at once. A
// new server starts out free of these harms, and state.stet proves that no change brings one about.
import time { Date }
import server/members { Members }
import ../share/legs { Leg }
import ./state { State }
import ./stay { Stay }

pub spec fn has_day(agreed: [Leg], day: Date) -> Bool {
  any leg in agreed { leg.span.first <= day <= leg.span.last }
}

// Nobody is billed twice for a day, finds a day missing from their stay, or is told that it has
// ended while it holds days.
pub spec fn is_whole(row: Stay) -> Bool {
  legs.run_on(row.agreed) and (row.ending is none or row.agreed.is_empty() and row.proposal is none)
}

pub spec fn no_broken_stays(db: State) -> Bool {
  every id: Text {
    if db.stays.row(id) is some(row) { is_whole(row) }
  }
}

// No truck arrives to find someone else's cattle in the paddock.
pub spec fn no_mixed_herds(db: State) -> Bool {
  every one_id: Text {
    every other_id: Text {
      every day: Date {
        if db.stays.row(one_id) is some(one)
            and db.stays.row(other_id) is some(other)
            and one.request.paddock_id == other.request.paddock_id
            and has_day(one.agreed, day)
            and has_day(other.agreed, day) {
          one.request.owner_id == other.request.owner_id
        }
      }
    }
  }
}

// No landholder holds days for a herd that's going to another paddock.
pub spec fn no_herd_in_two_places(db: State) -> Bool {
  every one_id: Text {
    every other_id: Text {
      every day: Date {
        if db.stays.row(one_id) is some(one)
            and db.stays.row(other_id) is some(other)
            and one.request.owner_id == other.request.owner_id
            and one.request.herd_id == other.request.herd_id
            and has_day(one.agreed, day)
            and has_day(other.agreed, day) {
          one_id == other_id
        }
      }
    }
  }
}

// In hundredths of a grazing day, added up from the stays themselves.
pub spec fn feed_promised(db: State, paddock_id: Str) -> Int {
  db.stays.sum(row => if row.request.paddock_id == paddock_id { row.feed_used.units } else { 0 })
}

// The running totals, which the board and the checks go by, never drift from the stays.
pub spec fn no_wrong_totals(db: State) -> Bool {
  every id: Text {
    (db.feed_booked.row(id)?.units else 0) == feed_promised(db, id)
  }
}

// This is a step toward `no_wrong_totals`.
pub spec fn totals_follow_stays(before: State, after: State) -> Bool {
  every id: Text {
    (after.feed_booked.row(id)?.units else 0) - (before.feed_booked.row(id)?.units else 0)
      == feed_promised(after, id) - feed_promised(before, id)
  }
}

// The part of `feed_promised` that's for the days before `day`.
pub spec fn feed_eaten(db: State, paddock_id: Str, day: Date) -> Int {
  db.stays.sum(row => eaten_by(row, paddock_id, day))
}

pub spec fn eaten_by(row: Stay, paddock_id: Str, day: Date) -> Int {
  if row.request.paddock_id == paddock_id { legs.feed_units_before(row.agreed, day) } else { 0 }
}

// The rest of it, which counts against a figure for that day. With no day, that's all of it.
pub spec fn feed_promised_from(db: State, paddock_id: Str, day: Date?) -> Int {
  feed_promised(db, paddock_id)
    - if day is some(first) { feed_eaten(db, paddock_id, first) } else { 0 }
}

// No landholder's figure is charged for a day before it, or let off a day that came after.
pub spec fn no_wrong_figures(db: State) -> Bool {
  every id: Text {
    if db.paddocks.row(id)?.figure is some(figure) and figure.day is some(day) {
      figure.total.units == figure.standing * 100 + feed_eaten(db, id, day)
    }
  }
}

// This is only false if the server's clock has been set back past a figure's day.
pub spec fn no_figure_is_after(db: State, today: Date) -> Bool {
  every id: Text {
    if db.paddocks.row(id)?.figure.day is some(day) { day <= today }
  }
}

// This is a step toward `no_wrong_figures`.
pub spec fn eaten_feed_stays_eaten(before: State, after: State, today: Date) -> Bool {
  every id: Text {
    every day: Date {
      if day <= today { feed_eaten(after, id, day) == feed_eaten(before, id, day) }
    }
  }
}

// No paddock has promised feed that it doesn't have.
pub spec fn no_overgrazing(db: State) -> Bool {
  every id: Text {
    (db.feed_booked.row(id) else 0) <= (db.paddocks.row(id)?.figure.total else 0)
  }
}

// So no herd is counting on grass that its landholder has said isn't there.
pub proof fn agreed_days_have_standing_feed(db: State, id: Text) {
  require no_overgrazing(db), no_wrong_totals(db), no_wrong_figures(db)
  claim if db.paddocks.row(id)?.figure is some(figure) {
    feed_promised_from(db, id, figure.day) <= figure.standing * 100
  }
}

// Once its first day is less than 7 days away, the trucks may be on the road. So a stay then loses
// none of its days unless its owner acts, or gets a change that they asked for from that day or
// before. If its owner is disabled, it still keeps today and the past.
pub spec fn no_herd_turned_out(
  before: State,
  after: State,
  accounts: Members,
  user_id: Str,
  today: Date,
) -> Bool {
  every id: Text {
    every day: Date {
      if before.stays.row(id) is some(was)
          and user_id != was.request.owner_id
          and not (accounts.get(was.request.owner_id)?.disabled == true and today < day)
          and (any leg in was.agreed { leg.span.first.day_number() - today.day_number() < 7 })
          and not (was.proposal is some(asked)
            and asked.by is :owner
            and asked.leg.span.first <= day
            and after.stays.row(id)?.agreed.last() == asked.leg)
          and has_day(was.agreed, day) {
        after.stays.row(id) is some(now) and has_day(now.agreed, day)
      }
    }
  }
}

// Nobody's paddock or herd is tied up for someone who can't sign in: their stays gain no day, and
// no day gets another herd.
pub spec fn no_booking_with_the_disabled(before: State, after: State, accounts: Members) -> Bool {
  every id: Text {
    if after.stays.row(id) is some(now)
        and (accounts.get(now.request.owner_id)?.disabled == true
          or accounts.get(now.request.holder_id)?.disabled == true) {
      every leg in now.agreed {
        before.stays.row(id) is some(was) and any earlier in was.agreed {
          earlier.mob == leg.mob and earlier.span.contains(leg.span)
        }
      }
    }
  }
}

// No owner finds that the days they still have to come are now in some other paddock.
pub spec fn no_herd_sent_elsewhere(before: State, after: State, today: Date) -> Bool {
  every id: Text {
    if after.stays.row(id) is some(row)
        and (any leg in row.agreed { today <= leg.span.last })
        and before.paddocks.row(row.request.paddock_id) is some(was) {
      after.paddocks.row(row.request.paddock_id) is some(now)
        and now.listing.name == was.listing.name
        and now.listing.location == was.listing.location
    }
  }
}

// Each agreed day is in the proposal or before it, so accepting it takes none away.
pub spec fn is_safe_to_accept(row: Stay) -> Bool {
  opaque
  row.proposal is some(made) and every day: Date {
    if has_day(row.agreed, day) { day < made.leg.span.first or made.leg.span.has(day) }
  }
}

// The days and the feed that are counted as booked are those of the stays. The claims about the
// board and about plans rest on this.
pub spec fn has_sound_bookings(db: State) -> Bool { no_broken_stays(db) and no_wrong_totals(db) }

pub proof fn a_new_server_is_harmless() {
  claim no_broken_stays(State {})
  claim no_mixed_herds(State {}) and no_herd_in_two_places(State {})
  claim no_wrong_totals(State {}) and no_overgrazing(State {})
  claim no_wrong_figures(State {})
}
