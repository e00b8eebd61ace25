// What every change to the saved data has to keep true, whichever mutation or job makes it.
// state.stet applies each of these. They're written apart from the mutations, so that one slip
// can't alter both.
import time { Date }
import server/members { Members }
import server/private_rows
import ../share/days { Span }
import ../share/feed { Feed }
import ../share/legs { Leg }
import ../share/steps { Step }
import ./allowance
import ./harms
import ./state { Paddock, State }
import ./stay { Ending, Proposal, Side, Stay }

// ## Who may change what

// Staff can take a paddock off the board, as they do when they disable its landholder.
pub fn only_own_paddocks(before: State, after: State, user_id: Str, is_staff: Bool) -> Bool {
  after.paddocks.all_changes(before.paddocks, (_, was, now) => {
    paddock = now else return false
    previous = was else return paddock.holder_id == user_id
    is_taken_off = paddock == Paddock { ..previous, is_on_board: false }
    paddock.holder_id == previous.holder_id
      and (paddock.holder_id == user_id or (is_staff and is_taken_off))
  })
}

pub fn only_own_herds(before: State, after: State, user_id: Str) -> Bool {
  after.herds.all_changes(before.herds, ((owner_id, _), _, now) => {
    owner_id == user_id and (now is none or now?.owner == user_id)
  })
}

// What's put to a landholder is the herd as its owner has it, and the herd isn't removed while
// that's waiting or booked, or its owner could no longer be warned of outgrowing it. This reads
// private rows, so main.stet lets nothing but `State.rules` call it.
pub fn stays_have_their_herds(before: State, after: State, today: Date) -> Bool {
  are_as_entered = after.stays.all_changes(before.stays, (_, was, now) => {
    changed = now else return true
    proposal = changed.proposal else return true
    if proposal.by is :holder or was?.proposal == proposal { return true }
    (owner_id, herd_id) = (changed.request.owner_id, changed.request.herd_id)
    stored = after.herds.get((owner_id, herd_id)) else return false
    stored.read(private_rows.read_as(owner_id))?.mob == proposal.leg.mob
  })

  are_kept = after.herds.all_changes(before.herds, ((owner_id, herd_id), _, now) => {
    now is not none or not after.has_ongoing_stay(owner_id, herd_id, today)
  })

  are_as_entered and are_kept
}

pub fn only_own_stays(before: State, after: State, user_id: Str) -> Bool {
  after.stays.all_changes(before.stays, (_, was, now) => {
    changed = now else return false
    previous = was else return is_fair_request(after, changed, user_id)
    changed.request == previous.request and previous.has_side(user_id)
  })
}

// A stay begins as an owner's request, for a herd of their own and someone else's paddock on the
// board, at the price on its listing.
fn is_fair_request(db: State, added: Stay, user_id: Str) -> Bool {
  request = added.request
  db.paddocks.get(request.paddock_id) is some(paddock)
    and paddock.is_on_board
    and request.owner_id == user_id
    and db.herds.has((user_id, request.herd_id))
    and request.holder_id == paddock.holder_id
    and request.holder_id != user_id
    and request.price == paddock.listing.price
    and added.agreed.is_empty()
}

// An answer needn't be counted, since there's only one for each proposal or agreement. This reads
// private rows too.
pub fn additions_are_counted(before: State, after: State, user_id: Str, today: Date) -> Bool {
  adds_nothing = after.paddocks.all_changes(before.paddocks, (_, was, _) => was is not none)
    and after.herds.all_changes(before.herds, (_, was, _) => was is not none)
    and after.history.all_changes(before.history, ((stay_id, _), _, added) => {
      stored = added else return true
      stored.read(private_rows.read_as(stay_id))?.step
        is some(:accepted(_) | :declined | :withdrew | :cancelled)
    })

  used = allowance.used(before, user_id, today)
  counts_go_up = after.additions.all_changes(before.additions, (id, _, now) => {
    latest = now else return false
    id == user_id and latest.day == today and used < latest.count <= allowance.most_in_a_day
  })

  counts_go_up and (adds_nothing or allowance.used(after, user_id, today) > used)
}

// ## A stay's history and its mail

// Each event is in the name of whoever added it, and has the time at which they did. This reads
// private rows too.
pub fn history_only_grows(before: State, after: State, user_id: Str, now: Moment) -> Bool {
  after.history.all_changes(before.history, ((stay_id, _), was, added) => {
    (none, some(stored), some(row)) = (was, added, after.stays.get(stay_id)) else return false
    event = stored.read(private_rows.read_as(stay_id)) else return false
    author = if event.by is :owner { row.request.owner_id } else { row.request.holder_id }
    author == user_id and event.at == now
  })
}

// A stay doesn't change behind the other side's back: the change is in its history, and an answer
// from a screen that hasn't shown it has the wrong revision. Nor is a step told that wasn't taken.
pub fn moves_are_recorded(before: State, after: State) -> Bool {
  are_told = after.stays.all_changes(before.stays, (id, was, now) => {
    after.history.count_under(id) > before.history.count_under(id)
      and (now?.revision else 0) > (was?.revision else 0)
  })

  were_taken = after.history.all_changes(before.history, ((stay_id, _), _, added) => {
    stored = added else return true
    stored.read(private_rows.read_as(stay_id))?.step is some(:wrote(_))
      or after.stays.get(stay_id)?.revision != before.stays.get(stay_id)?.revision
  })

  are_told and were_taken
}

// The history and the mail say what really happened, so nobody is told "declined" of a stay that
// was booked, or just "sent a message" of one that was cancelled. This reads private rows too.
pub fn steps_are_true(before: State, after: State) -> Bool {
  after.history.all_changes(before.history, ((stay_id, _), _, added) => {
    (some(stored), some(now)) = (added, after.stays.get(stay_id)) else return true
    event = stored.read(private_rows.read_as(stay_id)) else return true
    was = before.stays.get(stay_id)
      else return event.step == :requested(now.request.leg)
        and now.proposal == Proposal { by: :owner, leg: now.request.leg }
    is_true_step(event.step, event.by, was, now)
  })
}

fn is_true_step(step: Step, by: Side, was: Stay, now: Stay) -> Bool {
  match step {
    :requested(_) => false
    :offered(leg) => by is :holder and is_proposing(was, now, Proposal { by, leg })
    :asked_change(leg) => by is :owner and is_proposing(was, now, Proposal { by, leg })
    :accepted(leg) => was.proposal == Proposal { by: by.other(), leg } and now.agreed.last() == leg
    :declined => was.proposal?.by == by.other() and is_turned_down(was, now, :declined)
    :withdrew => was.proposal?.by == by and is_turned_down(was, now, :withdrawn)
    :cancelled => not was.agreed.is_empty() and now.ending == :cancelled
    :left_early(last) => ends_on(now.agreed, last) or not is_whole(was)
    :wrote(_) => now == was
  }
}

fn is_proposing(was: Stay, now: Stay, proposal: Proposal) -> Bool {
  now.proposal == proposal and now.agreed == was.agreed and now.ending == was.ending
}

fn is_turned_down(was: Stay, now: Stay, ending: Ending) -> Bool {
  now.agreed == was.agreed
    and if was.agreed.is_empty() { now.ending == ending } else { now.proposal is none }
}

fn ends_on(agreed: [Leg], day: Date) -> Bool {
  claim result == has_last_day(agreed, day)

  agreed.any(leg => leg.span.last == day) and agreed.all(leg => leg.span.last <= day)
}

// What `ends_on` tests, kept opaque for the proofs of the moves.
pub spec fn has_last_day(agreed: [Leg], day: Date) -> Bool {
  opaque
  (any leg in agreed { leg.span.last == day }) and every leg in agreed { leg.span.last <= day }
}

// A mail isn't edited, and isn't done with while an earlier one in its line is still to be sent.
pub fn mail_keeps_its_turn(before: State, after: State) -> Bool {
  after.unsent_mail.all_changes(before.unsent_mail, ((stay_id, to_id, id), was, now) => {
    if was is none { return true }
    front = after.unsent_mail.all().under((stay_id, to_id)).limit(1).keys()
    now is none and front.all(((_, _, next_id)) => id < next_id)
  })
}

// ## Agreement

pub fn both_sides_agree(before: State, after: State, user_id: Str) -> Bool {
  after.stays.all_changes(before.stays, (_, was, now) => {
    changed = now else return true
    is_own_proposal(was, changed, user_id)
      and (was is none or was is some(previous) and is_agreed_by_both(previous, changed, user_id))
  })
}

// Nobody can put a proposal in the other side's mouth, and then accept it.
fn is_own_proposal(was: Stay?, now: Stay, user_id: Str) -> Bool {
  proposal = now.proposal else return true
  proposer = if proposal.by is :owner { now.request.owner_id } else { now.request.holder_id }
  was?.proposal == proposal or proposer == user_id
}

// Each leg was agreed already, for the same herd and at least those days, or it's exactly what one
// side proposed and the other is now accepting. So a herd can't grow without the landholder.
fn is_agreed_by_both(was: Stay, now: Stay, user_id: Str) -> Bool {
  now.agreed.all(leg => {
    was.agreed.any(earlier => earlier.mob == leg.mob and earlier.span.contains(leg.span))
      or is_accepting(was, leg, user_id)
  })
}

fn is_accepting(was: Stay, leg: Leg, user_id: Str) -> Bool {
  proposal = was.proposal else return false
  answerer = if proposal.by is :owner { was.request.holder_id } else { was.request.owner_id }
  proposal.leg == leg and answerer == user_id
}

// Someone who can't sign in can't turn up, answer or back out, so nothing is proposed or accepted
// on their stays. This reads private rows too.
pub fn nobody_deals_with_the_disabled(before: State, after: State, accounts: Members) -> Bool {
  after.history.all_changes(before.history, ((stay_id, _), _, added) => {
    (some(stored), some(row)) = (added, after.stays.get(stay_id)) else return true
    is_dealing = stored.read(private_rows.read_as(stay_id))?.step
      is some(:requested(_) | :offered(_) | :asked_change(_) | :accepted(_))
    not is_dealing
      or not is_disabled(accounts, row.request.owner_id)
        and not is_disabled(accounts, row.request.holder_id)
  })
}

// A landholder is recorded as ending a stay early only while its owner is disabled. This reads
// private rows too.
pub fn early_ends_are_allowed(before: State, after: State, accounts: Members) -> Bool {
  after.history.all_changes(before.history, ((stay_id, _), _, added) => {
    (some(stored), some(row)) = (added, after.stays.get(stay_id)) else return true
    event = stored.read(private_rows.read_as(stay_id)) else return true
    event.step is not :left_early(_)
      or event.by is :owner
      or is_disabled(accounts, row.request.owner_id)
  })
}

fn is_disabled(accounts: Members, user_id: Str) -> Bool { accounts.get(user_id)?.disabled == true }

// A landholder proposes nothing but a shorter stay for the same herd. A request is withdrawn only
// by the side whose proposal is waiting, and declined only by the other.
pub fn answers_are_fair(before: State, after: State, user_id: Str) -> Bool {
  after.stays.all_changes(before.stays, (_, was, now) => {
    changed = now else return true
    waiting = was?.proposal
    is_fair_offer(waiting, changed.proposal)
      and (changed.ending == was?.ending or is_fair_ending(waiting, changed, user_id))
  })
}

fn is_fair_offer(waiting: Proposal?, now: Proposal?) -> Bool {
  offer = now else return true
  if offer.by is :owner or waiting == offer { return true }
  longer = waiting?.leg else return false
  offer.leg.mob == longer.mob
    and offer.leg.span != longer.span
    and longer.span.contains(offer.leg.span)
}

fn is_fair_ending(waiting: Proposal?, now: Stay, user_id: Str) -> Bool {
  if now.ending is none or now.ending is some(:cancelled) { return true }
  proposal = waiting else return false
  is_owners_turn = (proposal.by is :owner) == (now.ending is some(:withdrawn))
  user_id == if is_owners_turn { now.request.owner_id } else { now.request.holder_id }
}

// What's agreed changes in only three ways, so a landholder can't turn out a herd that's grazing
// or about to arrive, unless its owner is disabled.
pub fn agreements_stand(
  before: State,
  after: State,
  accounts: Members,
  user_id: Str,
  today: Date,
) -> Bool {
  after.stays.all_changes(before.stays, (_, was, now) => {
    (some(previous), some(changed)) = (was, now) else return true
    owner_id = previous.request.owner_id
    has_owners_rights = user_id == owner_id or is_disabled(accounts, owner_id)
    days_of_notice = if has_owners_rights { 1 } else { 7 }
    changed.agreed == previous.agreed
      or is_replaced_as_proposed(previous, changed, user_id)
      or is_cancelled_in_time(previous.agreed, changed.agreed, today, days_of_notice)
      or has_owners_rights and is_cut_short(previous.agreed, changed.agreed, today)
  })
}

// An accepted proposal is used up, and takes the place of nothing before its first day.
fn is_replaced_as_proposed(was: Stay, now: Stay, user_id: Str) -> Bool {
  now.agreed.last() is some(leg)
    and is_accepting(was, leg, user_id)
    and now.proposal is none
    and past_is_in(was.agreed, now.agreed, leg.span.first)
}

fn is_cancelled_in_time(was: [Leg], now: [Leg], today: Date, days_of_notice: Int) -> Bool {
  now.is_empty() and was.all(leg => time.days_between(today, leg.span.first) >= days_of_notice)
}

// Only the end has gone. The stay keeps its first day, and today if it had that.
fn is_cut_short(was: [Leg], now: [Leg], today: Date) -> Bool {
  claim result == loses_only_its_end(was, now, today)

  now.all(part => was.any(leg => is_start_of(part, leg)))
    and was.all(leg => now.any(part => part.span.first <= leg.span.first))
    and was.all(leg => not leg.span.has(today) or now.any(part => part.span.has(today)))
}

// What `is_cut_short` tests, kept opaque for the proofs of the moves.
pub spec fn loses_only_its_end(was: [Leg], now: [Leg], today: Date) -> Bool {
  opaque
  (every part in now {
    any leg in was { is_start_of(part, leg) }
  })
    and (every leg in was {
      any part in now { part.span.first <= leg.span.first }
    })
    and (harms.has_day(now, today) or not harms.has_day(was, today))
}

fn is_start_of(part: Leg, leg: Leg) -> Bool {
  part.mob == leg.mob and part.span.first == leg.span.first and part.span.last <= leg.span.last
}

// A stay shows its listing's name and location, so new ones would send its herd somewhere else.
pub fn ground_stays_put(before: State, after: State, today: Date) -> Bool {
  after.paddocks.all_changes(before.paddocks, (id, was, now) => {
    (some(previous), some(changed)) = (was?.listing, now?.listing) else return true
    changed.name == previous.name and changed.location == previous.location
      or not after.is_spoken_for(id, today)
  })
}

// Days that a stay already holds are its own, whatever the listing says now.
pub fn new_days_are_open(before: State, after: State) -> Bool {
  after.stays.all_changes(before.stays, (_, was, now) => {
    (some(previous), some(changed)) = (was, now) else return true
    open = after.paddocks.get(changed.request.paddock_id)?.listing.open
    changed.agreed.all(leg => {
      is_within(leg.span, previous.agreed)
        or open is some(dates) and has_no_closed_day(leg.span, dates, previous.agreed)
    })
  })
}

// Each day is open, or is between the first and the last that the stay holds.
pub spec fn is_open_or_held(span: Span, open: Span, held: [Leg]) -> Bool {
  opaque
  every day in span.first.day_number()..=span.last.day_number() {
    open.first.day_number() <= day <= open.last.day_number()
      or (any leg in held { leg.span.first.day_number() <= day })
        and any leg in held { day <= leg.span.last.day_number() }
  }
}

// The span begins and ends on days that are open or held, with no closed day between the two kinds.
fn has_no_closed_day(span: Span, open: Span, held: [Leg]) -> Bool {
  claim result == is_open_or_held(span, open, held)

  runs_into_open = held.any(leg => leg.span.first <= span.first)
    and held.any(leg => time.days_between(leg.span.last, open.first) <= 1)
    and span.last <= open.last
  runs_into_held = open.first <= span.first
    and held.any(leg => time.days_between(open.last, leg.span.first) <= 1)
    and held.any(leg => span.last <= leg.span.last)
  open.contains(span) or is_within(span, held) or runs_into_open or runs_into_held
}

fn is_within(span: Span, legs: [Leg]) -> Bool {
  legs.any(leg => leg.span.first <= span.first) and legs.any(leg => span.last <= leg.span.last)
}

// The same herds are on the same days before today, so feed that's been eaten can't be given back.
pub fn past_is_fixed(before: State, after: State, today: Date) -> Bool {
  after.stays.all_changes(before.stays, (_, was, now) => {
    (some(previous), some(changed)) = (was, now) else return true
    past_is_in(previous.agreed, changed.agreed, today)
      and past_is_in(changed.agreed, previous.agreed, today)
  })
}

// What `past_is_in` tests. It's opaque, since the proofs of the moves get lost if they look inside.
pub spec fn keeps_days_before(legs: [Leg], others: [Leg], day: Date) -> Bool {
  opaque

  claim if result {
    every earlier: Date {
      if earlier < day and harms.has_day(legs, earlier) { harms.has_day(others, earlier) }
    }
  }

  every leg in legs {
    if leg.span.first < day {
      any other in others {
        other.mob == leg.mob
          and other.span.first <= leg.span.first
          and other.span.last.day_number() >= min(leg.span.last.day_number(), day.day_number() - 1)
      }
    }
  }
}

fn past_is_in(legs: [Leg], others: [Leg], today: Date) -> Bool {
  claim result == keeps_days_before(legs, others, today)

  legs.all(leg => {
    past = leg.span.before(today) else return true
    others.any(other => other.mob == leg.mob and other.span.contains(past))
  })
}

// ## Feed

pub fn feed_adds_up(before: State, after: State) -> Bool {
  after.stays.totals_match(
    before.stays,
    key: row => row.request.paddock_id,
    amount: row => row.feed_used.units,
    totals: after.feed_booked,
    totals_before: before.feed_booked,
    total: total => total.units,
  )
}

// Each figure after a paddock's first is for today, and lets off just what was eaten before today.
// No stay changes with it.
pub fn figures_are_true(before: State, after: State, today: Date) -> Bool {
  after.paddocks.all_changes(before.paddocks, (id, was, now) => {
    is_on_first_figure = was?.figure.day is none and now?.figure.day is none
    if is_on_first_figure or now?.figure == was?.figure { return true }
    figure = now?.figure else return false
    figure.day == today
      and figure.total == Feed(figure.standing) + after.eaten_in(id, today)
      and after.stays.all_changes(before.stays, (_, _, _) => false)
  })
}

// Either a stay or a lower figure could break this, so it looks at both tables.
pub fn feed_is_enough(before: State, after: State) -> Bool {
  bookings_fit = after.feed_booked.all_changes(before.feed_booked, (id, was, now) => {
    (now else 0) <= (was else 0) or is_within_feed(after, id)
  })

  figures_cover = after.paddocks.all_changes(before.paddocks, (id, was, now) => {
    (now?.figure.total else 0) >= (was?.figure.total else 0) or is_within_feed(after, id)
  })

  bookings_fit and figures_cover
}

fn is_within_feed(db: State, paddock_id: Str) -> Bool {
  (db.feed_booked.get(paddock_id) else 0) <= (db.paddocks.get(paddock_id)?.figure.total else 0)
}

// ## Days

// A stay is one unbroken run of days, with one herd on each. A start tests every saved row, so
// `was` is never broken. It's only here because a proof begins from any rows at all.
pub fn stays_are_whole(before: State, after: State) -> Bool {
  after.stays.all_changes(before.stays, (_, was, now) => {
    changed = now else return true
    is_whole(changed) or was is some(previous) and not is_whole(previous)
  })
}

// A stay that has ended holds nothing, or it would show as cancelled while its herd was grazing.
fn is_whole(row: Stay) -> Bool {
  claim result == harms.is_whole(row)

  (row.ending is none or row.agreed.is_empty() and row.proposal is none)
    and every i in 1..row.agreed.size {
      time.days_between(row.agreed[i - 1].span.last, row.agreed[i].span.first) == 1
    }
}

pub fn owners_are_apart(before: State, after: State) -> Bool {
  after.stays.all_changes(before.stays, (_, was, now) => {
    changed = now else return true
    (paddock_id, owner_id) = (changed.request.paddock_id, changed.request.owner_id)
    changed.agreed.all(leg => {
      was_held(was, changed, leg.span) or not after.has_other_owner(paddock_id, owner_id, leg.span)
    })
  })
}

pub fn herds_are_in_one_place(before: State, after: State) -> Bool {
  after.stays.all_changes(before.stays, (id, was, now) => {
    changed = now else return true
    changed.agreed.all(leg => {
      was_held(was, changed, leg.span)
        or not after.has_other_stay(changed.request.owner_id, changed.request.herd_id, id, leg.span)
    })
  })
}

// Days that a stay already held can't make a new clash.
fn was_held(was: Stay?, now: Stay, span: Span) -> Bool {
  was is some(previous)
    and previous.request == now.request
    and previous.agreed.any(leg => leg.span.contains(span))
}

// The two rules above, for all the rows at once. A proof can't get from those to the harms at a
// start, so it goes by this.
pub fn has_no_clashes(db: State) -> Bool {
  claim if result { harms.no_mixed_herds(db) and harms.no_herd_in_two_places(db) }

  rows = db.stays.all().to_list()
  for done, (id, row) in rows {
    invariant every (checked_id, checked) in rows[..done] { is_alone(db, checked_id, checked) }

    if not meets_no_other(db, id, row) { return false }
  }

  true
}

fn meets_no_other(db: State, id: Str, row: Stay) -> Bool {
  claim if result { is_alone(db, id, row) }

  request = row.request
  row.agreed.all(leg => {
    not db.has_other_owner(request.paddock_id, request.owner_id, leg.span)
      and not db.has_other_stay(request.owner_id, request.herd_id, id, leg.span)
  })
}

// On each of its days, no other owner is in its paddock, and its herd has no other stay.
spec fn is_alone(db: State, id: Str, row: Stay) -> Bool {
  every other_id: Text {
    every day: Date {
      if db.stays.row(other_id) is some(other)
          and harms.has_day(row.agreed, day)
          and harms.has_day(other.agreed, day) {
        if other.request.owner_id == row.request.owner_id {
          other_id == id or other.request.herd_id != row.request.herd_id
        } else {
          other.request.paddock_id != row.request.paddock_id
        }
      }
    }
  }
}
