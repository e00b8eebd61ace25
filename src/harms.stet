// What must never happen to the people who use the board, said of all the saved rows at once. A
// new server starts out free of these harms, and state.stet proves that no change brings one about.
import time { Date }
import ../share/feed { Feed }
import ../share/legs
import ./state { State }
import ./stay { Stay }

spec fn is_grazing(row: Stay, day: Date) -> Bool {
  any leg in row.agreed { leg.span.has(day) }
}

pub spec fn is_whole(row: Stay) -> Bool {
  legs.run_on(row.agreed) and (row.ending is none or row.agreed.is_empty() and row.proposal is none)
}

pub spec fn no_broken_stays(db: State) -> Bool {
  every id: Text {
    if db.stays.row(id) is some(row) { is_whole(row) }
  }
}

// No truck arrives to find someone else's cattle in the paddock.
pub spec fn no_mixed_herds(db: State) -> Bool {
  every one_id: Text {
    every other_id: Text {
      every day: Date {
        if db.stays.row(one_id) is some(one)
            and db.stays.row(other_id) is some(other)
            and one.request.paddock_id == other.request.paddock_id
            and is_grazing(one, day)
            and is_grazing(other, day) {
          one.request.owner_id == other.request.owner_id
        }
      }
    }
  }
}

// No paddock has promised feed that it doesn't have.
pub spec fn no_overgrazing(db: State) -> Bool {
  every id: Text {
    (db.feed_booked.row(id) else 0) <= Feed(db.paddocks.row(id)?.listing.feed else 0)
  }
}

pub proof fn a_new_server_is_harmless() {
  claim no_mixed_herds(State {}) and no_overgrazing(State {}) and no_broken_stays(State {})
}
