// What the server saves, and the rules that it follows. Rows are held in memory, and each change is
// synced to a log on disk before the reply is sent.
import server/members
import server/private_rows { Private }
import server/saved_state
import server/store
import ../share/days { Span }
import ../share/feed { Feed, Mob }
import ../share/listing { Listing, Name }
import ../share/price { Quote }
import ../share/steps { Step }
import ./roles { Role }
import ./stay { Side, Stay }
import ./stay_rules

// A form shows the message that follows each `where`.
pub type UserName = Text
  where not it.is_blank() and it.char_count() <= 100, "Enter a name of up to 100 characters."

pub data Paddock { holder_id: Text, listing: Listing, is_on_board: Bool = true }

pub data PaddockIndexes { holder: store.Index<Text> }

pub PaddockIndexes is store.Indexes<Text, Paddock> {
  fn add_keys(edit self, _id: Text, paddock: Paddock) { @holder.add(paddock.holder_id) }
}

// `quotes` has what its owner was quoted to truck it there and back, by paddock id.
pub data Herd { name: Name, mob: Mob, quotes: Map<Text, Quote> = Map() }

pub data StayIndexes {
  paddock: store.Index<Text>,
  herd: store.Index<Text>,
  person: store.Index<Text>,
}

pub StayIndexes is store.Indexes<Text, Stay> {
  fn add_keys(edit self, _id: Text, row: Stay) {
    @paddock.add(row.request.paddock_id)
    @herd.add(row.request.herd_id)
    @person.add(row.request.owner_id)
    @person.add(row.request.holder_id)
  }
}

pub data Event { at: Moment, by: Side, step: Step }

pub type State {
  // By user id. Show these to others, and not email addresses.
  pub names: store.Table<Text, UserName> = store.Table(),
  pub paddocks: store.Table<Text, Paddock, store.InMemory, PaddockIndexes> = store.Table(),
  pub herds: store.Table<(Text, Text), Private<Herd>> = store.Table(),  // by owner and id
  pub stays: store.Table<Text, Stay, store.InMemory, StayIndexes> = store.Table(),

  // By paddock id. It's what the agreed stays there use, whether they're past or still to come.
  pub feed_booked: store.Table<Text, Feed> = store.Table(),

  // By stay id and then in order. Each row's owner is its stay.
  pub history: store.Table<(Text, Text), Private<Event>> = store.Table(),
}

pub State is store.Tables

pub const database = saved_state.Database<State>.new()

// Users sign in with an email address that they've shown is theirs. Their session is in a cookie.
pub const store_options: saved_state.Options = saved_state.Options {
  members: members.Options {
    token_transport: :cookie,
    names: :confirmed_emails,
    // So that an admin who leaves can be removed by another. Any admin can then demote or disable
    // the rest, so say that in your README.
    top_role: Role.admin.rank(),
  },
}

pub State is saved_state.Stored {
  keeps_members = true
  keeps_jobs = true
  staff_role = Role.staff.rank()  // The lowest rank for an export that takes `Staff`.

  // This runs after every change, whichever mutation, job or sign-up made it. If a rule is broken,
  // nothing is saved.
  fn rules(before: State, after: State, edit tx: saved_state.Tx) {
    // A new table won't compile until it's listed here. Give it a rule, or write `name: _`.
    State { names, paddocks, herds, stays, feed_booked: _, history } = after

    only_own_name = names.all_changes(before.names, (member_id, _, _) => member_id == tx.user_id)
    tx.guard_rule(
      "only staff can set someone else's name",
      only_own_name or tx.role >= Role.staff.rank(),
    )

    // Staff can take a paddock off the board, as they do when they disable its landholder.
    is_staff = tx.role >= Role.staff.rank()
    only_own_paddocks = paddocks.all_changes(before.paddocks, (_, was, now) => {
      paddock = now else return false
      previous = was else return paddock.holder_id == tx.user_id
      paddock.holder_id == previous.holder_id
        and (paddock.holder_id == tx.user_id
          or (is_staff and paddock == Paddock { ..previous, is_on_board: false }))
    })

    kept_paddocks =
      tx.keeps_rule("only its landholder offers or edits a paddock", only_own_paddocks)
    proved require kept_paddocks

    only_own_herds = herds.all_changes(before.herds, (key, _, now) => {
      key.0 == tx.user_id and (now is none or now?.owner == tx.user_id)
    })

    kept_herds = tx.keeps_rule("only its owner enters or edits a herd", only_own_herds)
    proved require kept_herds

    only_its_people = stays.all_changes(before.stays, (_, was, now) => {
      changed = now else return false
      match was {
        some(previous) => changed.request == previous.request and previous.has_side(tx.user_id)
        none => paddocks.get(changed.request.paddock_id) is some(paddock)
          and stay_rules.is_fair_request(changed, paddock, tx.user_id)
      }
    })

    kept_people =
      tx.keeps_rule("only its two sides change a stay, and never its price", only_its_people)
    proved require kept_people

    both_agree = stays.all_changes(before.stays, (_, was, now) => {
      changed = now else return true
      stay_rules.is_own_proposal(was, changed, tx.user_id)
        and (was is none
          or was is some(previous) and stay_rules.is_agreed_by_both(previous, changed, tx.user_id))
    })

    kept_agreement =
      tx.keeps_rule("nothing is booked or enlarged unless both sides agree", both_agree)
    proved require kept_agreement

    today = days.day_at(tx.now)
    past_is_fixed = stays.all_changes(before.stays, (_, was, now) => {
      (some(previous), some(changed)) = (was, now) else return true
      stay_rules.leaves_the_past_alone(previous, changed, today)
    })

    kept_past = tx.keeps_rule("days that have passed can't be changed", past_is_fixed)
    proved require kept_past

    only_added_to = history.all_changes(before.history, ((stay_id, _), was, _) => {
      was is none and stays.get(stay_id) is some(row) and row.has_side(tx.user_id)
    })

    kept_history = tx.keeps_rule(
      "only its two sides add to a stay's history, and nobody edits it",
      only_added_to,
    )
    proved require kept_history
  }

  // These run after every change too, and a new release tests them on all the rows that it finds.
  fn invariants(before: State, after: State, edit checks: saved_state.Checks) {
    State { paddocks, stays, feed_booked, .. } = after

    feed_adds_up = stays.totals_match(
      before.stays,
      key: row => row.request.paddock_id,
      amount: row => row.feed_used.units,
      totals: feed_booked,
      totals_before: before.feed_booked,
      total: total => total.units,
    )
    kept_totals = checks.keeps_rule("a paddock's booked feed is the sum of its stays", feed_adds_up)
    proved require kept_totals

    // Either a stay or a lower estimate could break this, so it looks at both tables.
    feed_is_enough = feed_booked.all_changes(before.feed_booked, (id, was, now) => {
      (now else 0) <= (was else 0) or after.is_within_feed(id)
    })
      and paddocks.all_changes(before.paddocks, (id, was, now) => {
        (now?.listing.feed else 0) >= (was?.listing.feed else 0) or after.is_within_feed(id)
      })

    kept_feed =
      checks.keeps_rule("accepted stays never use more feed than was offered", feed_is_enough)
    proved require kept_feed

    owners_are_apart = stays.all_changes(before.stays, (_, was, now) => {
      changed = now else return true
      request = changed.request
      stay_rules.all_new_days(
        was,
        changed,
        span => not after.has_other_owner(request.paddock_id, request.owner_id, span),
      )
    })

    kept_apart = checks.keeps_rule("two owners' herds never share a paddock", owners_are_apart)
    proved require kept_apart

    herds_are_whole = stays.all_changes(before.stays, (id, was, now) => {
      changed = now else return true
      stay_rules.all_new_days(
        was,
        changed,
        span => not after.has_other_stay(changed.request.herd_id, id, span),
      )
    })

    kept_whole = checks.keeps_rule("a herd is never in two places on one day", herds_are_whole)
    proved require kept_whole
  }
}

pub fn State.paddock_of(self, row: Stay) -> Paddock {
  @paddocks.get(row.request.paddock_id) else panic("a paddock is never removed")
}

pub fn State.booked_in(self, paddock_id: Str) -> Feed { @feed_booked.get(paddock_id) else 0 }

fn State.is_within_feed(self, paddock_id: Str) -> Bool {
  @booked_in(paddock_id) <= Feed(@paddocks.get(paddock_id)?.listing.feed else 0)
}

// Whether someone other than this owner has the paddock on any of these days.
pub fn State.has_other_owner(self, paddock_id: Str, owner_id: Str, span: Span) -> Bool {
  claim result == any id: Text {
    @stays.row(id) is some(other)
      and other.request.paddock_id == paddock_id
      and other.request.owner_id != owner_id
      and other.holds_any(span)
  }

  for row in @stays.all_with_key(it => it.paddock, paddock_id) {
    other = row.value()
    if other.request.owner_id != owner_id and other.holds_any(span) { return true }
  }

  false
}

// Whether a stay other than this one has the herd on any of these days.
pub fn State.has_other_stay(self, herd_id: Str, stay_id: Str, span: Span) -> Bool {
  claim result == any id: Text {
    id != stay_id
      and @stays.row(id) is some(other)
      and other.request.herd_id == herd_id
      and other.holds_any(span)
  }

  for row in @stays.all_with_key(it => it.herd, herd_id) {
    if row.key() != stay_id and row.value().holds_any(span) { return true }
  }

  false
}
