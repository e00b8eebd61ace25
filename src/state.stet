// What the server saves, and the rules that it follows. Rows are held in memory, and each change is
// synced to a log on disk before the reply is sent.
import time { Date }
import server/members
import server/private_rows { Private }
import server/saved_state
import server/store
import ../share/days { Span }
import ../share/feed { Feed, Mob }
import ../share/legs
import ../share/listing { Listing, Name, OfferedFeed, StandingFeed }
import ../share/price { Quote }
import ../share/season { Season }
import ../share/steps { Step }
import ./harms
import ./lemmas
import ./older_rows { PaddockV1 }
import ./roles { Role }
import ./rules
import ./stay { Side, Stay }
import ./trucking { Pair }

// A form shows the message that follows each `where`.
pub type UserName = Text
  where not it.is_blank() and it.char_count() <= 100, "Enter a name of up to 100 characters."

// `figure` is its landholder's latest.
pub data Paddock { holder_id: Text, listing: Listing, figure: Figure, is_on_board: Bool = true }

pub Paddock is store.Row {
  version = 2
  fn upgrade(take old: PaddockV1) -> Paddock { old.upgraded() }
}

// How much feed a landholder says was standing at the start of `day`. The figure that a paddock is
// offered with has no day, since it comes before all of the stays.
//
// `total` is the most that the paddock's stays may use, whether they're past or still to come. It
// adds what they had eaten by `day`, which can be saved since days that have passed never change.
pub data Figure { standing: StandingFeed, day: Date?, total: Feed }
  where day is not none or total == Feed(standing)

pub fn Figure.first(offered: OfferedFeed) -> Figure {
  Figure { standing: offered, day: none, total: Feed(offered) }
}

pub data PaddockIndexes { holder: store.Index<Text> }

pub PaddockIndexes is store.Indexes<Text, Paddock> {
  fn add_keys(edit self, _id: Text, paddock: Paddock) { @holder.add(paddock.holder_id) }
}

// `quotes` has what its owner was quoted to truck it there and back, by paddock id, and
// `one_way_quotes` what they were between two paddocks.
pub data Herd {
  name: Name,
  mob: Mob,
  quotes: Map<Text, Quote> = Map(),
  one_way_quotes: Map<Pair, Quote> = Map(),
  season: SavedSeason? = none,
}

// `names` has each ticked paddock's name as it was on the board, by id. The owner is told that name
// if the paddock leaves, since its listing is then no longer theirs to see.
pub data SavedSeason { details: Season, names: Map<Text, Text> }

// `booked_paddock` and `booked_herd` leave out the stays that hold no days, which anyone can pile
// up.
pub data StayIndexes {
  paddock: store.Index<Text>,
  herd: store.Index<(Text, Text)>,  // by owner and id, since an id is only unique for its owner
  person: store.Index<Text>,
  booked_paddock: store.Index<Text>,
  booked_herd: store.Index<(Text, Text)>,
}

pub StayIndexes is store.Indexes<Text, Stay> {
  fn add_keys(edit self, _id: Text, row: Stay) {
    @paddock.add(row.request.paddock_id)
    @herd.add((row.request.owner_id, row.request.herd_id))
    @person.add(row.request.owner_id)
    @person.add(row.request.holder_id)
    if row.agreed.is_empty() { return }
    @booked_paddock.add(row.request.paddock_id)
    @booked_herd.add((row.request.owner_id, row.request.herd_id))
  }
}

pub data Event { at: Moment, by: Side, step: Step }

pub data Additions { day: Date, count: Int }

pub type State {
  // By user id. Show these to others, and not email addresses.
  pub names: store.Table<Text, UserName> = store.Table(),
  pub paddocks: store.Table<Text, Paddock, store.InMemory, PaddockIndexes> = store.Table(),
  pub herds: store.Table<(Text, Text), Private<Herd>> = store.Table(),  // by owner and id
  pub stays: store.Table<Text, Stay, store.InMemory, StayIndexes> = store.Table(),

  // By paddock id. It's what the agreed stays there use, whether they're past or still to come.
  pub feed_booked: store.Table<Text, Feed> = store.Table(),

  // By stay id and then in order. Each row's owner is its stay.
  pub history: store.Table<(Text, Text), Private<Event>> = store.Table(),

  // By stay id, then the id of the person that it's for, and then in order. Each row is a subject.
  pub unsent_mail: store.Table<(Text, Text, Text), Text> = store.Table(),

  // By user id. It's how much they added on the last day that they added anything.
  pub additions: store.Table<Text, Additions> = store.Table(),
}

pub State is store.Tables

pub const database = saved_state.Database<State>.new()

// Users sign in with an email address that they've shown is theirs. Their session is in a cookie.
pub const store_options: saved_state.Options = saved_state.Options {
  members: members.Options {
    token_transport: :cookie,
    names: :confirmed_emails,
    // So that an admin who leaves can be removed by another. Any admin can then demote or disable
    // the rest.
    top_role: Role.admin.rank(),
  },
}

pub State is saved_state.Stored {
  keeps_members = true
  keeps_jobs = true
  staff_role = Role.staff.rank()  // The lowest rank for an export that takes `Staff`.

  // This runs after every change, whichever mutation, job or sign-up made it. If a rule is broken,
  // nothing is saved.
  fn rules(before: State, after: State, edit tx: saved_state.Tx) {
    // A new table won't compile until it's listed here, as a reminder to give it a rule.
    State {
      names,
      paddocks: _,
      herds: _,
      stays: _,
      feed_booked: _,
      history: _,
      unsent_mail: _,
      additions: _,
    } = after

    is_staff = tx.role >= Role.staff.rank()

    only_own_name = names.all_changes(before.names, (member_id, _, _) => member_id == tx.user_id)
    tx.guard_rule("only staff can set someone else's name", only_own_name or is_staff)
    tx.guard_rule(
      "a mail leaves its line only from the front",
      rules.mail_keeps_its_turn(before, after),
    )

    kept_paddocks = tx.keeps_rule(
      "only its landholder offers or edits a paddock",
      rules.only_own_paddocks(before, after, tx.user_id, is_staff),
    )
    proved require kept_paddocks

    kept_herds = tx.keeps_rule(
      "only its owner enters or edits a herd",
      rules.only_own_herds(before, after, tx.user_id),
    )
    proved require kept_herds

    kept_stays = tx.keeps_rule(
      "only its two sides change a stay, and never its price",
      rules.only_own_stays(before, after, tx.user_id),
    )
    proved require kept_stays

    kept_history = tx.keeps_rule(
      "each side adds to a stay's history in their own name, and nobody edits it",
      rules.history_only_grows(before, after, tx.user_id, tx.now),
    )
    proved require kept_history

    kept_agreement = tx.keeps_rule(
      "nothing is booked or enlarged unless both sides agree",
      rules.both_sides_agree(before, after, tx.user_id),
    )
    proved require kept_agreement

    kept_out = tx.keeps_rule(
      "nothing is proposed or accepted while either side's account is disabled",
      rules.nobody_deals_with_the_disabled(before, after, tx.members),
    )
    proved require kept_out

    kept_past = tx.keeps_rule(
      "days that have passed can't be changed",
      rules.past_is_fixed(before, after, days.day_at(tx.now)),
    )
    proved require kept_past

    kept_days = tx.keeps_rule(
      "agreed days are only given up by agreement, by cancelling in time or by leaving early",
      rules.agreements_stand(before, after, tx.members, tx.user_id, days.day_at(tx.now)),
    )
    proved require kept_days

    kept_answers = tx.keeps_rule(
      "a shorter offer is shorter, and each side gives only its own answers",
      rules.answers_are_fair(before, after, tx.user_id),
    )
    proved require kept_answers

    kept_open = tx.keeps_rule(
      "no day is booked outside the paddock's open dates",
      rules.new_days_are_open(before, after),
    )
    proved require kept_open

    kept_ground = tx.keeps_rule(
      "a listing stays on the same ground until its requests and stays are over",
      rules.ground_stays_put(before, after, days.day_at(tx.now)),
    )
    proved require kept_ground

    kept_figures = tx.keeps_rule(
      "a figure is for the start of today, and changes no stay",
      rules.figures_are_true(before, after, days.day_at(tx.now)),
    )
    proved require kept_figures

    kept_record = tx.keeps_rule(
      "a step is recorded when a stay changes, and only then",
      rules.moves_are_recorded(before, after),
    )
    proved require kept_record

    kept_steps = tx.keeps_rule(
      "each step in the history describes the move that was made",
      rules.steps_are_true(before, after),
    )
    proved require kept_steps

    kept_ends = tx.keeps_rule(
      "a landholder ends a stay early only while its owner is disabled",
      rules.early_ends_are_allowed(before, after, tx.members),
    )
    proved require kept_ends

    kept_mobs = tx.keeps_rule(
      "a proposal is for the herd as it's saved, which is kept until its stays are over",
      rules.stays_have_their_herds(before, after, days.day_at(tx.now)),
    )
    proved require kept_mobs

    kept_allowance = tx.keeps_rule(
      "whatever a member adds is counted, and stays within their allowance for the day",
      rules.additions_are_counted(before, after, tx.user_id, days.day_at(tx.now)),
    )
    proved require kept_allowance

    // The `if` leaves out the tests that break a rule on purpose.
    if not tx.skips_proof {
      proved require if harms.no_mixed_herds(before) { harms.no_mixed_herds(after) }
      proved require if harms.no_herd_in_two_places(before) { harms.no_herd_in_two_places(after) }
      proved require harms.no_herd_turned_out(
        before,
        after,
        tx.members,
        tx.user_id,
        days.day_at(tx.now),
      )
      proved require harms.no_booking_with_the_disabled(before, after, tx.members)
      proved require harms.no_herd_sent_elsewhere(before, after, days.day_at(tx.now))
      proved require harms.eaten_feed_stays_eaten(before, after, days.day_at(tx.now))
      proved require if harms.no_wrong_figures(before)
          and harms.no_figure_is_after(before, days.day_at(tx.now)) {
        harms.no_wrong_figures(after)
      }
    }
  }

  // These run after every change too, and a new release tests them on all the rows that it finds.
  // The lines with `have_passed` show that a harm is absent from all the rows, even after a start.
  // Those that don't begin with a harm are steps. The proof of a start needs them, in this order.
  fn invariants(before: State, after: State, edit checks: saved_state.Checks) {
    are_whole = rules.stays_are_whole(before, after)
    kept_whole =
      checks.keeps_rule("a stay is one unbroken run of days, or has ended with none", are_whole)
    proved require kept_whole
    proved require if checks.have_passed() { are_whole }
    proved require if harms.no_broken_stays(before) and checks.have_passed() {
      harms.no_broken_stays(after)
    }

    adds_up = rules.feed_adds_up(before, after)
    kept_totals = checks.keeps_rule("a paddock's booked feed is the sum of its stays", adds_up)
    proved require kept_totals
    proved require if checks.have_passed() { adds_up }
    proved require if checks.have_passed() { harms.totals_follow_stays(before, after) }
    proved require if harms.no_wrong_totals(before) and checks.have_passed() {
      harms.no_wrong_totals(after)
    }

    is_enough = rules.feed_is_enough(before, after)
    kept_feed = checks.keeps_rule("accepted stays never use more feed than was offered", is_enough)
    proved require kept_feed
    proved require if checks.have_passed() { is_enough }
    proved require if harms.no_overgrazing(before) and checks.have_passed() {
      harms.no_overgrazing(after)
    }

    kept_apart = checks.keeps_rule(
      "two owners' herds never share a paddock",
      rules.owners_are_apart(before, after),
    )
    proved require kept_apart

    kept_in_one_place = checks.keeps_rule(
      "a herd is never in two places on one day",
      rules.herds_are_in_one_place(before, after),
    )
    proved require kept_in_one_place

    // A start has an empty `before`, so a later change doesn't walk the table.
    if before.stays.size() == 0 {
      is_clear = rules.has_no_clashes(after)
      checks.guard_rule("no two saved stays clash", is_clear)
      proved require if checks.have_passed() {
        harms.no_mixed_herds(after) and harms.no_herd_in_two_places(after)
      }
    }
  }
}

pub fn State.paddock_of(self, row: Stay) -> Paddock {
  @paddocks.get(row.request.paddock_id) else panic("a paddock is never removed")
}

pub fn State.booked_in(self, paddock_id: Str) -> Feed { @feed_booked.get(paddock_id) else 0 }

// What the paddock's stays use on the days before `day`.
pub fn State.eaten_in(self, paddock_id: Str, day: Date) -> Feed {
  claim result.units == harms.feed_eaten(self, paddock_id, day)

  rows = @stays.all_with_key(it => it.booked_paddock, paddock_id).to_list()
  proof lemmas.adding_up(@stays.contents(), rows, paddock_id, day)
  proof {
    unfold @stays.sum(row => harms.eaten_by(row, paddock_id, day))
  }

  var eaten: Feed = 0
  for done, (_, row) in rows {
    invariant eaten.units
      == rows[..done].sum(((_, counted)) => harms.eaten_by(counted, paddock_id, day))

    eaten += legs.total_feed(legs.before(row.agreed, day))
  }

  eaten
}

// Whether the paddock has a request that's waiting, or a stay that isn't over.
pub fn State.is_spoken_for(self, paddock_id: Str, today: Date) -> Bool {
  claim result == any id: Text {
    @stays.row(id) is some(row) and row.request.paddock_id == paddock_id and row.is_ongoing(today)
  }

  for row in @stays.all_with_key(it => it.paddock, paddock_id) {
    if row.value().is_ongoing(today) { return true }
  }

  false
}

// The same for a herd.
pub fn State.has_ongoing_stay(self, owner_id: Str, herd_id: Str, today: Date) -> Bool {
  claim result == any id: Text {
    @stays.row(id) is some(row)
      and row.request.owner_id == owner_id
      and row.request.herd_id == herd_id
      and row.is_ongoing(today)
  }

  for row in @stays.all_with_key(it => it.herd, (owner_id, herd_id)) {
    if row.value().is_ongoing(today) { return true }
  }

  false
}

// Whether someone other than this owner has the paddock on any of these days.
pub fn State.has_other_owner(self, paddock_id: Str, owner_id: Str, span: Span) -> Bool {
  claim result == any id: Text {
    @stays.row(id) is some(other)
      and other.request.paddock_id == paddock_id
      and other.request.owner_id != owner_id
      and other.holds_any(span)
  }

  for row in @stays.all_with_key(it => it.booked_paddock, paddock_id) {
    other = row.value()
    if other.request.owner_id != owner_id and other.holds_any(span) { return true }
  }

  false
}

// Whether a stay other than this one has the herd on any of these days.
pub fn State.has_other_stay(self, owner_id: Str, herd_id: Str, stay_id: Str, span: Span) -> Bool {
  claim result == any id: Text {
    id != stay_id
      and @stays.row(id) is some(other)
      and other.request.owner_id == owner_id
      and other.request.herd_id == herd_id
      and other.holds_any(span)
  }

  for row in @stays.all_with_key(it => it.booked_herd, (owner_id, herd_id)) {
    if row.key() != stay_id and row.value().holds_any(span) { return true }
  }

  false
}
