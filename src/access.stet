// Who may see and do what. Queries and mutations get their rows from these functions, and don't
// test the user themselves.
import calls
import time { Date }
import server/backend { User }
import server/members { Members }
import server/private_rows { Private }
import ../share/cancelling
import ../share/price { Quote }
import ./state { Event, Herd, Paddock, State }
import ./stay { Side, Stage, Stay }

// ## Paddocks

// The user's paddocks, each with its id.
pub fn own_paddocks(db: State, user: User) -> List<(Text, Paddock)> {
  db.paddocks.all_with_key(it => it.holder, user.id).to_list()
}

pub fn own_paddock(db: State, user: User, id: Str) -> Paddock {
  if db.paddocks.get(id) is some(paddock) and paddock.holder_id == user.id { return paddock }
  fail calls.not_found("That isn't one of your paddocks.")
}

// The board, which has other people's paddocks that are still open.
pub fn paddocks_on_offer(db: State, user: User, today: Date) -> List<(Text, Paddock)> {
  claim every (id, paddock) in result {
    db.paddocks.row(id) == paddock and is_on_offer(db, user, today, id)
  }

  claim every id: Text {
    if is_on_offer(db, user, today, id) {
      any (found, _) in result { found == id }
    }
  }

  db.paddocks.all().to_list().filter(((_, paddock)) => is_offered_to(user, paddock, today))
}

// One of those, or none if it isn't on the board.
pub fn paddock_on_offer(db: State, user: User, today: Date, id: Str) -> Paddock? {
  claim result == if is_on_offer(db, user, today, id) { db.paddocks.row(id) } else { none }

  paddock = try db.paddocks.get(id)
  if is_offered_to(user, paddock, today) { paddock } else { none }
}

fn is_offered_to(user: User, paddock: Paddock, today: Date) -> Bool {
  paddock.is_on_board and paddock.holder_id != user.id and paddock.listing.open.last >= today
}

pub spec fn is_on_offer(db: State, user: User, today: Date, id: Str) -> Bool {
  db.paddocks.row(id) is some(paddock)
    and paddock.is_on_board
    and paddock.holder_id != user.id
    and paddock.listing.open.last >= today
}

// A paddock that's off the board stays visible to the owners who have asked for it.
pub fn offered_paddock(db: State, user: User, id: Str) -> Paddock {
  if db.paddocks.get(id) is some(paddock) and (paddock.is_on_board or has_asked_for(db, user, id)) {
    return paddock
  }

  fail calls.not_found("That paddock isn't on the board.")
}

pub const off_the_board: Str = "That paddock has been taken off the board."

pub fn request_refusal(user: User, paddock: Paddock) -> Str? {
  if paddock.holder_id == user.id { return "That's your own paddock." }
  if paddock.is_on_board { none } else { off_the_board }
}

pub fn paddock_to_request(db: State, user: User, id: Str) -> Paddock {
  paddock = offered_paddock(db, user, id)
  if request_refusal(user, paddock) is some(reason) { fail calls.forbidden(reason) }
  paddock
}

fn has_asked_for(db: State, user: User, paddock_id: Str) -> Bool {
  db.stays
    .all_with_key(it => it.person, user.id)
    .values()
    .any(stay => stay.request.paddock_id == paddock_id)
}

// ## Herds

// This is the only way to look inside a saved herd. It returns none for someone else's.
pub fn open_herd(user: User, stored: Private<Herd>) -> Herd? {
  claim (result is not none) == (stored.owner == user.id)

  stored.read(private_rows.read_as(user.id))
}

pub spec fn saved_herd(db: State, user: User, id: Str) -> Herd? {
  (try db.herds.row((user.id, id))).read(private_rows.read_as(user.id))
}

pub spec fn saved_quote(db: State, user: User, herd_id: Str, paddock_id: Str) -> Quote? {
  (try saved_herd(db, user, herd_id)).quotes.get(paddock_id)
}

// The user's herds, each with its id.
pub fn own_herds(db: State, user: User) -> List<(Text, Herd)> {
  claim every (id, herd) in result { saved_herd(db, user, id) == herd }
  claim every id: Text {
    if saved_herd(db, user, id) is not none {
      any (found, _) in result { found == id }
    }
  }

  rows = db.herds.all().under(user.id).to_list()
  rows.filter_map((((_, id), stored)) => (id, try open_herd(user, stored)))
}

pub fn find_own_herd(db: State, user: User, id: Str) -> Herd? {
  open_herd(user, try db.herds.get((user.id, id)))
}

pub fn own_herd(db: State, user: User, id: Str) -> Herd {
  find_own_herd(db, user, id) else fail calls.not_found("That isn't one of your herds.")
}

// ## Stays

// Which side of a stay the user is on, if either.
fn side_in(saved: Stay, user: User) -> Side? {
  claim (result is none)
    == (user.id != saved.request.owner_id and user.id != saved.request.holder_id)

  if user.id == saved.request.owner_id { return :owner }
  if user.id == saved.request.holder_id { :holder } else { none }
}

pub fn own_stay(db: State, user: User, id: Str) -> (Stay, Side) {
  if db.stays.get(id) is some(saved) and side_in(saved, user) is some(side) { return (saved, side) }
  fail calls.not_found("That isn't one of your stays.")
}

// Each stay that the user is on a side of, with its id and that side, oldest first.
pub fn own_stays(db: State, user: User) -> List<(Text, Stay, Side)> {
  claim every (id, saved, _) in result { db.stays.row(id) == saved and saved.has_side(user.id) }
  claim every (_, saved, side) in result { (side is :owner) == (user.id == saved.request.owner_id) }
  claim every id: Text {
    if db.stays.row(id)?.has_side(user.id) == true {
      any (found, _, _) in result { found == id }
    }
  }

  rows = db.stays.all_with_key(it => it.person, user.id).to_list()
  rows.filter_map(((id, saved)) => (id, saved, try side_in(saved, user)))
}

// The stays that the user has requested for one of their herds, each with its id.
pub fn stays_of_herd(db: State, user: User, herd_id: Str) -> List<(Text, Stay)> {
  claim every (id, saved) in result {
    db.stays.row(id) == saved
      and saved.request.owner_id == user.id
      and saved.request.herd_id == herd_id
  }

  claim every id: Text {
    if db.stays.row(id) is some(saved)
        and saved.request.owner_id == user.id
        and saved.request.herd_id == herd_id {
      any (found, _) in result { found == id }
    }
  }

  db.stays.all_with_key(it => it.herd, (user.id, herd_id)).to_list()
}

// This is the only way to look inside a stay's history. Each event comes with its id.
pub fn open_history(db: State, user: User, stay_id: Str) -> List<(Text, Event)> {
  claim if succeeds {
    db.stays.row(stay_id) is some(saved) and saved.has_side(user.id)
  }

  _ = own_stay(db, user, stay_id)
  reader = private_rows.read_as(stay_id)
  rows = db.history.all().under(stay_id).to_list()
  rows.filter_map((((_, id), stored)) => (id, try stored.read(reader)))
}

// Which of a stay's two sides have had their accounts disabled.
pub data Disabled { owner: Bool = false, holder: Bool = false }

pub fn Disabled.has_either(self) -> Bool { @owner or @holder }

pub fn disabled_in(accounts: Members, saved: Stay) -> Disabled {
  Disabled {
    owner: accounts.get(saved.request.owner_id)?.disabled == true,
    holder: accounts.get(saved.request.holder_id)?.disabled == true,
  }
}

// The other side is told so only until the stay is over.
pub fn is_other_disabled(saved: Stay, side: Side, today: Date, disabled: Disabled) -> Bool {
  (if side is :owner { disabled.holder } else { disabled.owner }) and saved.is_ongoing(today)
}

// What one side can do to a stay.
pub type StayMove = accept | decline | withdraw | offer_shorter | ask_change | cancel | leave_early

// Returns why this side can't make a move now, or none if they can. The screens ask this too, so
// they offer only what the server would allow.
pub fn move_refusal(
  saved: Stay,
  side: Side,
  move: StayMove,
  today: Date,
  disabled: Disabled,
) -> Str? {
  // The proofs of the rules go by these claims alone, so they say all that a move relies on.
  claim if result is none {
    match move {
      :accept | :decline => saved.proposal?.by == side.other()
      :withdraw => saved.proposal?.by == side
      :offer_shorter => side is :holder and saved.proposal is not none
      :ask_change => side is :owner and saved.ending is none
      :cancel => saved.ending is none and not saved.agreed.is_empty()
      :leave_early => saved.ending is none and (side is :owner or disabled.owner)
    }
  }

  claim if result is none and move is :accept | :offer_shorter | :ask_change {
    not disabled.owner and not disabled.holder
  }

  claim if result is none and move is :cancel {
    is_days_away(saved, today, if side is :owner or disabled.owner { 1 } else { 7 })
  }

  proposer = saved.open_proposal(today)?.by
  refusal: Str? = match move {
    :accept | :decline | :withdraw | :offer_shorter => if proposer is none {
      "There's nothing waiting for an answer."
    } else {
      answer_refusal(move, side, is_own: proposer == side)
    }
    :ask_change | :cancel | :leave_early => agreement_refusal(
      move,
      side,
      saved.stage(today),
      has_proposal: proposer is not none,
      is_owner_disabled: disabled.owner,
    )
  }

  // The rest come last, so that a stay that's over doesn't give away who is disabled.
  if refusal is not none { return refusal }
  if move is :accept | :offer_shorter | :ask_change and disabled.has_either() {
    return "The other side's account is disabled, so nothing can be accepted or proposed."
  }

  if move is :cancel and side is :holder and is_short_notice(saved, today, disabled) {
    return too_late_to_cancel
  }

  none
}

// Whether its first day is at least this many days away. It's opaque for the proofs of the moves.
pub spec fn is_days_away(saved: Stay, today: Date, count: Int) -> Bool {
  opaque
  every leg in saved.agreed { leg.span.first.day_number() - today.day_number() >= count }
}

const too_late_to_cancel: Text = "The stay begins in less than {cancelling.days_of_notice} days, so only the herd's owner can cancel it."

// Whether the landholder's last day to cancel has gone.
fn is_short_notice(saved: Stay, today: Date, disabled: Disabled) -> Bool {
  saved.agreed.any(
    leg => cancelling.holders_last_day(leg.span.first, today, disabled.owner) is none
  )
}

// The first row that matches wins.
table answer_refusal(move: StayMove, side: Side, is_own: Bool) -> Str? {
  :accept or :decline | _      | true  => "It's the other side's turn to answer."
  :withdraw           | _      | false => "You can only withdraw what you've proposed."
  :offer_shorter      | :owner | _     => "Only the landholder can offer a shorter stay."
  _                   | _      | _     => none
}

table agreement_refusal(
  move: StayMove,
  side: Side,
  stage: Stage,
  has_proposal: Bool,
  is_owner_disabled: Bool,
) -> Str? {
  :ask_change  | :holder | _                   | _    | _    => "Only the herd's owner can ask for a change."
  :ask_change  | _       | _                   | true | _    => "There's already something waiting for an answer."
  :leave_early | :holder | :booked or :grazing | _    | true => none
  :leave_early | :holder | _                   | _    | _    => "Only the herd's owner can end a stay early."
  :cancel      | _       | :grazing            | _    | _    => "The stay has begun, so it can't be cancelled."
  _            | _       | :booked or :grazing | _    | _    => none
  _            | _       | _                   | _    | _    => "This stay isn't booked, or is over."
}

// An owner who can't sign in doesn't tie up a paddock: while their stay has a day to come, its
// landholder may end it.
pub proof fn a_disabled_owner_ties_up_nothing(accounts: Members, saved: Stay, today: Date) {
  require accounts.get(saved.request.owner_id)?.disabled == true
  require saved.ending is none, any leg in saved.agreed { today <= leg.span.last }
  claim move_refusal(saved, :holder, :leave_early, today, disabled_in(accounts, saved)) is none
}

// The rules would hold if every cancellation were refused, so this also says when none is.
pub proof fn each_side_cancels_in_time(accounts: Members, saved: Stay, side: Side, today: Date) {
  require saved.ending is none, not saved.agreed.is_empty()

  spec is_owner_disabled = accounts.get(saved.request.owner_id)?.disabled == true
  spec notice = if side is :owner or is_owner_disabled { 1 } else { 7 }
  claim (move_refusal(saved, side, :cancel, today, disabled_in(accounts, saved)) is none)
    == is_days_away(saved, today, notice)
}

// No refusal tells someone whose stay is over that the other side has since been disabled.
pub proof fn a_stay_that_is_over_tells_nothing(
  saved: Stay,
  side: Side,
  move: StayMove,
  today: Date,
  disabled: Disabled,
) {
  require not saved.is_ongoing(today)
  claim move_refusal(saved, side, move, today, disabled)
    == move_refusal(saved, side, move, today, Disabled {})
}
