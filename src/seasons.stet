// Each herd's season, which nobody but its owner can see.
import calls { Edit, Seen }
import time { Date }
import server/backend { Now, Tx, User }
import ../share/days { Span }
import ../share/season { Season }
import ./access
import ./availability
import ./harms
import ./herds
import ./state { Herd, SavedSeason, State }

// - `names` has each ticked paddock's name, by id, as it was when the season was saved.
// - `without_grass` is the season's days, from today on, that have no agreed stay.
pub data SeasonSummary {
  key herd_id: Text,
  season: Season,
  names: Map<Text, Text>,
  is_over: Bool,
  without_grass: List<Span>,
}

// There's one for each of the user's herds that has a season.
export query mine(user: User, db: State, now: Now) -> List<SeasonSummary> {
  claim if succeeds and harms.no_broken_stays(db) {
    every row in result { is_true_summary(row, db, user, days.day_at(now)) }
  }

  claim every id: Text {
    succeeds
      and (any row in result { row.herd_id == id })
        == (access.saved_herd(db, user, id)?.season is not none)
  }

  today = days.day_at(now)
  access.own_herds(db, user)
    .filter_map(((id, herd)) => summary_of(db, user, id, try herd.season, today))
}

fn summary_of(
  db: State,
  user: User,
  herd_id: Str,
  saved: SavedSeason,
  today: Date,
) -> SeasonSummary {
  claim if harms.no_broken_stays(db)
      and access.saved_herd(db, user, herd_id)?.season?.details == saved.details {
    is_true_summary(result, db, user, today)
  }

  to_come = saved.details.span.from(today)
  without_grass = if to_come is some(span) {
    span.apart_from(availability.herd_bookings(db, user.id, herd_id))
  } else {
    []
  }

  SeasonSummary {
    herd_id,
    season: saved.details,
    names: saved.names,
    is_over: to_come is none,
    without_grass,
  }
}

// It has the user's own saved season, and names exactly the days to come that have no agreed stay.
spec fn is_true_summary(row: SeasonSummary, db: State, user: User, today: Date) -> Bool {
  opaque
  access.saved_herd(db, user, row.herd_id)?.season?.details == row.season and every day: Date {
    days.covers(row.without_grass, day)
      == (today <= day and row.season.span.has(day) and not any id: Text {
        db.stays.row(id) is some(booked)
          and booked.request.owner_id == user.id
          and booked.request.herd_id == row.herd_id
          and harms.has_day(booked.agreed, day)
      })
  }
}

// The season that's being edited is none if the herd has none yet.
export mutation save(
  user: User,
  edit db: State,
  edit tx: Tx,
  herd_id: Text,
  change: Edit<Season?>,
) -> Season? {
  claim identical(db.stays, old db.stays)

  herd = access.own_herd(db, user, herd_id)
  details = change.over(herd.season?.details) else fail calls.invalid("Enter the season's days.")
  var names = Map<Text, Text>()
  for id in details.paddock_ids {
    names[id] = name_to_keep(db, user, herd, id, days.day_at(tx.now))
  }

  herds.save(edit db, tx, herd_id, Herd { ..herd, season: SavedSeason { details, names } })
  details
}

// A paddock is only ticked from the board, but may stay ticked once it has left.
fn name_to_keep(db: State, user: User, herd: Herd, paddock_id: Str, today: Date) -> Text {
  if access.paddock_on_offer(db, user, today, paddock_id) is some(paddock) {
    return paddock.listing.name
  }

  if herd.season is some(saved) and saved.names.get(paddock_id) is some(name) { return name }
  fail calls.invalid("One of those paddocks isn't on the board.", field: "paddock_ids")
}

export mutation clear(user: User, edit db: State, edit tx: Tx, herd_id: Text, seen: Seen<Season?>) {
  claim identical(db.stays, old db.stays)

  herd = access.own_herd(db, user, herd_id)
  seen.check_unchanged(herd.season?.details)
  herds.save(edit db, tx, herd_id, Herd { ..herd, season: none })
}
