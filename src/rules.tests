// These tests break each rule about stays on purpose. The mutations never do, so nothing else would
// notice if one were weakened.
import server/private_rows { Private }
import server/saved_state
import ../share/days { between, on }
import ../share/feed { Feed, mob_of }
import ../share/legs { cows }
import ../share/listing { Listing }
import ../share/price { Price }
import ../share/steps { Step }
import ./fixtures { asked_by, sample_listing, sample_paddock }
import ./state { database, Additions, Event, Figure, Herd }
import ./stay { Proposal, Request, Side }

// Saves a stay with none of the mutations' checks, but keeps the total right.
fn force(edit db: State, id: Str, take forced: Stay) {
  db.stays.put(id, forced)
  db.feed_booked.put("bore", db.stays.all().values().sum(row => row.feed_used))
}

fn agree(edit db: State, id: Str, take agreed: List<Leg>) {
  force(edit db, id, (db.stays.get(id) else never).settled_on(agreed))
}

// It's 5 March. Ann has offered 1,000 grazing days, and Bo's 10 cows have the first ten days of the
// month. Everyone has a herd whose id is their name. `pending` is saved as the stay "new", or in
// place of Bo's if it has agreed days.
fn broken_by_bare_edit(
  user_id: Str,
  pending: Stay? = none,
  accounts: Members? = none,
  make_edit: fn(edit State),
) -> Text {
  var before = State {}
  before.paddocks.insert("bore", sample_paddock("ann"))
  for owner_id in ["ann", "bo", "cy"] {
    herd = Herd { name: "Breeders", mob: mob_of(0, 10, 0) }
    before.herds.insert((owner_id, owner_id), Private(owner_id, herd))
  }

  force(edit before, "bo", bos_stay(none))
  tell(edit before, "bo", "1", :owner, :wrote("Hello"))
  if pending is some(row) {
    force(edit before, if row.agreed.is_empty() { "new" } else { "bo" }, row)
  }

  var after = copy before, tx = saved_state.fake_tx(user_id, this_moment())
  if accounts is some(given) { tx.members = copy given }
  after.additions.put(user_id, Additions { day: on("03-05"), count: 1 })
  make_edit(edit after)
  saved_state.run_rules(before, after, edit tx)
  tx.broken_rule.map(error => "{error.text()}") else ""
}

// The same, but an edit of a stay gets a new revision and a step in the history, as a move's does.
fn broken_rule(
  user_id: Str,
  pending: Stay? = none,
  accounts: Members? = none,
  make_edit: fn(edit State),
) -> Text {
  broken_by_bare_edit(user_id, pending, accounts, db => {
    was = copy db.stays
    make_edit(edit db)
    for (id, row) in db.stays.all().to_list() {
      if was.get(id) == row { continue }
      db.stays.put(id, Stay { ..row, revision: row.revision + 1 })
      by: Side = if user_id == "ann" { :holder } else { :owner }
      tell(edit db, id, "2", by, step_between(was.get(id), row, by))
    }
  })
}

// The step that comes nearest to describing an edit.
fn step_between(earlier: Stay?, now: Stay, by: Side) -> Step {
  was = earlier else return :requested(now.request.leg)
  if now.ending == :cancelled { return :cancelled }
  if now.proposal is some(made) and was.proposal != made {
    return if by is :holder { :offered(made.leg) } else { :asked_change(made.leg) }
  }

  if now.agreed == was.agreed {
    return if was.proposal?.by == by { :withdrew } else { :declined }
  }

  if was.proposal is some(made) { return :accepted(made.leg) }
  :left_early(now.agreed.map(leg => leg.span.last).max() else on("03-05"))
}

fn this_moment() -> Moment { on("03-05").start_of_day() }

fn tell(edit db: State, id: Str, event_id: Str, by: Side, step: Step, at: Moment = this_moment()) {
  db.history.put((id, event_id), Private(id, Event { at, by, step }))
}

fn bos_stay(proposal: Proposal?) -> Stay {
  leg = cows(10, "03-01", "03-10")
  Stay { ..asked_by("bo", leg).settled_on([leg]), proposal }
}

// Has Ann accept this request.
fn accepting(owner_id: Str, leg: Leg, herd_id: Text? = none) -> Text {
  broken_rule("ann", asked_by(owner_id, leg, herd_id), db => agree(edit db, "new", [leg]))
}

test "accepted stays never use more feed than was offered" {
  expect accepting("cy", cows(90, "04-01", "04-10")) == ""
  expect accepting("cy", cows(901, "04-01", "04-01")).contains("more feed")

  lowered = sample_paddock("ann", 99)
  expect broken_rule("ann", db => db.paddocks.put("bore", lowered)).contains("more feed")
  expect broken_rule("ann", db => db.feed_booked.put("bore", 0)).contains("sum of its stays")
}

// Bo's cows had eaten 40 by the start of 5 March, and have 60 to come.
fn giving(user_id: Str, standing: Int, day: Str = "03-05", eaten: Feed = 40) -> Text {
  broken_rule(user_id, db => set_figure(edit db, Figure {
    standing,
    day: on(day),
    total: Feed(standing) + eaten,
  }))
}

fn set_figure(edit db: State, figure: Figure) {
  _ = db.paddocks.update("bore", paddock => { paddock.figure = figure })
}

test "a figure is its landholder's, is for the start of today, and covers what's agreed" {
  expect giving("ann", 60) == ""
  expect giving("ann", 59).contains("more feed")
  expect giving("bo", 500).contains("only its landholder")
  expect giving("ann", 500, eaten: each(39.99, 40.01)).contains("start of today")
  expect giving("ann", 500, each("03-04", "03-06")).contains("start of today")
}

test "no stay changes with a figure, and a paddock doesn't go back to a first figure" {
  asked = asked_by("cy", cows(1, "04-01", "04-10"))
  figure = Figure { standing: 500, day: on("03-05"), total: 540 }
  expect broken_rule("ann", asked, db => {
    set_figure(edit db, figure)
    force(edit db, "new", asked.without_proposal(:declined))
  }).contains("changes no stay")

  var db = State {}
  db.paddocks.insert("bore", Paddock { ..sample_paddock("ann"), figure })
  var dropped = copy db
  set_figure(edit dropped, Figure.first(500))
  expect not figures_are_true(db, dropped, on("03-05"))
}

test "two owners never share a day, but one owner's two herds may" {
  expect accepting("cy", cows(1, "03-11", "03-20")) == ""
  expect accepting("cy", cows(1, "03-10", "03-20")).contains("never share")
  expect accepting("bo", cows(1, "03-10", "03-20"), "weaners") == ""
  expect accepting("bo", cows(1, "03-10", "03-20")).contains("two places")
}

test "a start refuses saved stays that clash, and no others" {
  (owner_id, herd_id, first) =
    (each("bo", "cy"), each(none, some("weaners")), each("03-10", "03-11"))
  leg = cows(1, first, "03-20")
  var db = State {}
  force(edit db, "bo", bos_stay(none))
  force(edit db, "new", asked_by(owner_id, leg, herd_id).settled_on([leg]))
  expect has_no_clashes(db) == (first == "03-11" or owner_id == "bo" and herd_id == "weaners")
}

test "nobody accepts their own proposal, or anything but what was proposed" {
  leg = cows(1, "04-01", "04-10")
  asked = asked_by("cy", leg)
  expect broken_rule("cy", asked, db => agree(edit db, "new", [leg])).contains("both sides agree")
  expect broken_rule("ann", asked, db => agree(edit db, "new", [cows(1, "04-01", "04-09")]))
    .contains("both sides agree")

  forged = Stay { ..asked, proposal: Proposal { by: :holder, leg } }
  expect broken_rule("cy", each(none, some(asked)), db => force(edit db, "new", forged))
    .contains("both sides agree")
}

// Returns the accounts, which have just this one, and its id.
fn one_account(is_disabled: Bool) -> (Members, Text) {
  var tx = saved_state.fake_tx("", this_moment())
  id = members.add_account(edit tx, "someone", members.no_password(), database).id
  if is_disabled {
    members.disable(edit tx, id, members.allowed_by_app(), database)
  }

  (copy tx.members, id)
}

test "nothing is proposed or accepted while either side is disabled, but the rest goes on" {
  is_off = each(true, false)
  (accounts, id) = one_account(is_off)
  leg = cows(10, "04-01", "04-10")
  var row = asked_by("cy", leg)
  if each(true, false) { row.request.owner_id = id } else { row.request.holder_id = id }
  dealing: List<Step> = [:requested(leg), :offered(leg), :asked_change(leg), :accepted(leg)]
  others: List<Step> = [:declined, :withdrew, :cancelled, :left_early(on("04-02")), :wrote("Hi")]
  for step in dealing + others {
    var after = State {}
    force(edit after, "new", row)
    tell(edit after, "new", "1", :owner, step)
    expect nobody_deals_with_the_disabled(State {}, after, accounts)
      != (is_off and dealing.has(step))
  }

  broken = broken_rule("ann", asked_by(id, leg), accounts, db => agree(edit db, "new", [leg]))
  expect if is_off { broken.contains("is disabled") } else { broken == "" }
}

test "a landholder offers only part of the days that were proposed, for the same herd" {
  asked = asked_by("cy", cows(10, "04-01", "04-10"))
  shorter = asked.proposing(:holder, cows(10, "04-02", "04-10"))
  expect broken_rule("ann", asked, db => force(edit db, "new", shorter)) == ""

  unfair = each(
    cows(10, "04-01", "04-10"),
    cows(10, "03-31", "04-02"),
    cows(10, "04-09", "04-11"),
    cows(9, "04-02", "04-10"),
  )
  expect broken_rule("ann", asked, db => force(edit db, "new", asked.proposing(:holder, unfair)))
    .contains("is shorter")

  unasked = bos_stay(Proposal { by: :holder, leg: cows(10, "03-06", "03-07") })
  expect broken_rule("ann", db => force(edit db, "bo", unasked)).contains("is shorter")
}

test "a proposal is withdrawn by the side that made it, and declined by the other" {
  (by, proposer, answerer) = each((Side.owner, "cy", "ann"), (Side.holder, "ann", "cy"))
  leg = cows(10, "04-01", "04-10")
  waiting = asked_by("cy", leg).proposing(by, leg)
  (withdrawn, declined) =
    (waiting.without_proposal(:withdrawn), waiting.without_proposal(:declined))
  expect broken_rule(proposer, waiting, db => force(edit db, "new", withdrawn)) == ""
  expect broken_rule(answerer, waiting, db => force(edit db, "new", declined)) == ""
  expect broken_rule(answerer, waiting, db => force(edit db, "new", withdrawn))
    .contains("own answers")
  expect broken_rule(proposer, waiting, db => force(edit db, "new", declined))
    .contains("own answers")
}

test "a herd grows only when the landholder accepts that" {
  larger = cows(11, "03-06", "03-10")
  asking = bos_stay(Proposal { by: :owner, leg: larger })
  enlarged: List<Leg> = [cows(10, "03-01", "03-05"), larger]
  expect broken_rule("ann", asking, db => agree(edit db, "bo", enlarged)) == ""
  expect broken_rule("bo", asking, db => agree(edit db, "bo", enlarged))
    .contains("both sides agree")
  expect broken_rule("ann", db => agree(edit db, "bo", enlarged)).contains("both sides agree")
}

test "no day of a stay is counted twice" {
  leg = cows(10, "03-01", "03-10")
  expect broken_rule("bo", db => agree(edit db, "bo", [leg, leg])).contains("unbroken")
  expect broken_rule("ann", db => agree(edit db, "bo", [leg, leg])).contains("given up")
  expect broken_rule(each("ann", "bo"), db => agree(edit db, "bo", [
    leg,
    cows(10, "03-10", "03-10"),
  ])).contains("given up")

  asked = cows(1, "04-01", "04-10")
  expect broken_rule("ann", asked_by("cy", asked), db => agree(edit db, "new", [asked, asked]))
    .contains("unbroken")
}

// Has Ann accept this change to Bo's stay, and save these legs.
fn changing(proposed: Leg, agreed: [Leg]) -> Text {
  asking = bos_stay(Proposal { by: :owner, leg: proposed })
  broken_rule("ann", asking, db => agree(edit db, "bo", agreed))
}

test "a stay has no hole in it, and its legs are in order" {
  leg = cows(10, "03-01", "03-10")
  (next, late) = (cows(10, "03-11", "03-20"), cows(10, "03-12", "03-20"))
  expect changing(next, [leg, next]) == ""
  expect changing(late, [leg, late]).contains("unbroken")
  expect changing(next, [leg, next, next]).contains("unbroken")

  two_legs = bos_stay(none).settled_on([leg, next])
  expect broken_rule("bo", two_legs, db => agree(edit db, "bo", [next, leg])).contains("unbroken")
  expect broken_rule("bo", two_legs, db => agree(edit db, "bo", [cows(10, "03-01", "03-09"), next]))
    .contains("unbroken")
}

test "a stay isn't marked as ended while it has days, or a proposal" {
  grazing = Stay { ..bos_stay(none), ending: :cancelled }
  expect broken_rule("ann", db => force(edit db, "bo", grazing)).contains("unbroken")

  asked = asked_by("cy", cows(1, "04-01", "04-10"))
  expect broken_rule("ann", asked, db => force(edit db, "new", Stay { ..asked, ending: :declined }))
    .contains("unbroken")
}

test "only its owner ends a stay that has begun, and today is the earliest last day" {
  until = cows(10, "03-01", each("03-05", "03-09"))
  expect broken_rule("bo", db => agree(edit db, "bo", [until])) == ""
  expect broken_rule("ann", db => agree(edit db, "bo", [until])).contains("given up")
  expect broken_rule(each("ann", "bo"), db => agree(edit db, "bo", [cows(10, "03-01", "03-04")]))
    .contains("given up")
}

test "a landholder ends a stay only if its owner is disabled, and nobody else does" {
  is_off = each(true, false)
  (accounts, id) = one_account(is_off)
  var theirs = bos_stay(none)
  theirs.request.owner_id = id
  (today, yesterday) = (cows(10, "03-01", "03-05"), cows(10, "03-01", "03-04"))
  broken = broken_rule("ann", theirs, copy accounts, db => agree(edit db, "bo", [today]))
  expect if is_off { broken == "" } else { broken.contains("given up") }
  expect broken_rule("ann", theirs, copy accounts, db => agree(edit db, "bo", [yesterday]))
    .contains("given up")
  expect broken_rule("cy", theirs, copy accounts, db => agree(edit db, "bo", [today]))
    .contains("two sides")
}

test "a landholder's acceptance of a shorter stay isn't told as their ending it" {
  shorter = cows(10, "04-06", "04-08")
  asking = bos_stay(none).settled_on([cows(10, "04-01", "04-10")]).proposing(:owner, shorter)
  broken = broken_by_bare_edit("ann", asking, db => {
    force(edit db, "bo", Stay {
      ..asking.settled_on([cows(10, "04-01", "04-05"), shorter]),
      revision: 2,
    })

    tell(edit db, "bo", "2", :holder, :left_early(on("04-08")))
  })

  expect broken.contains("only while its owner is disabled")
}

// Has this person change the legs of a stay of Bo's.
fn replacing(user_id: Str, was: [Leg], now: [Leg]) -> Text {
  ending: Ending? = if now.is_empty() { :cancelled } else { none }
  replaced = Stay { ..bos_stay(none).settled_on(now), ending }
  broken_rule(user_id, bos_stay(none).settled_on(was), db => force(edit db, "bo", replaced))
}

test "an owner cancels a whole stay until the day before it begins, and a landholder 7 days before" {
  expect replacing("bo", [cows(10, "03-06", "03-10")], []) == ""
  expect replacing("ann", [cows(10, "03-12", "03-20")], []) == ""
  expect replacing("ann", [cows(10, each("03-06", "03-11"), "03-20")], []).contains("given up")
  expect replacing(each("ann", "bo"), [cows(10, "03-05", "03-10")], []).contains("given up")
  expect replacing("ann", [cows(10, "03-06", "03-10")], [cows(10, "03-06", "03-09")])
    .contains("given up")
}

test "a landholder has until the day before to cancel on an owner who is disabled" {
  (is_off, first) = (each(true, false), each("03-05", "03-06"))
  (accounts, id) = one_account(is_off)
  var theirs = bos_stay(none).settled_on([cows(10, first, "03-10")])
  theirs.request.owner_id = id
  cancelled = Stay { ..theirs.settled_on([]), ending: :cancelled }
  broken = broken_rule("ann", theirs, accounts, db => force(edit db, "bo", cancelled))
  expect if is_off and first == "03-06" { broken == "" } else { broken.contains("given up") }
}

test "an owner can't arrive late, or split a leg so that its bill is rounded twice" {
  whole = cows(10, "04-01", "04-10")
  (start, end) = (cows(10, "04-01", "04-05"), cows(10, "04-06", "04-10"))
  expect replacing("bo", [start, end], [start]) == ""
  expect replacing("bo", [start, end], [end]).contains("given up")
  expect replacing("bo", [whole], [end]).contains("given up")
  expect replacing("bo", [whole], [start, end]).contains("given up")
}

test "accepting a change replaces the stay from that day on, and uses up the proposal" {
  (start, end) = (cows(10, "04-01", "04-05"), cows(10, "04-06", "04-10"))
  larger = cows(11, "04-03", "04-05")
  kept = cows(10, "04-01", "04-02")
  asking = bos_stay(none).settled_on([start, end]).proposing(:owner, larger)
  expect broken_rule("ann", asking, db => agree(edit db, "bo", [kept, larger])) == ""
  expect broken_rule("ann", asking, db => agree(edit db, "bo", [larger])).contains("given up")
  expect broken_rule("ann", asking, db => agree(edit db, "bo", [kept, larger, end]))
    .contains("given up")

  still_asking = asking.settled_on([kept, larger]).proposing(:owner, larger)
  expect broken_rule("ann", asking, db => force(edit db, "bo", still_asking)).contains("given up")
}

test "days that have passed can't be booked or given back" {
  expect broken_rule("bo", db => agree(edit db, "bo", [cows(10, "03-01", "03-05")])) == ""
  expect broken_rule("bo", db => agree(edit db, "bo", [cows(10, "03-01", "03-03")]))
    .contains("passed")
  expect accepting("bo", cows(1, "03-04", "03-06"), "weaners").contains("passed")
}

test "only its two sides change a stay, and never its price" {
  asked = asked_by("cy", cows(10, "04-01", "04-10"))
  cheaper = Stay { ..asked, request: Request { ..asked.request, price: Price { amount: 1 } } }
  expect broken_rule("cy", db => force(edit db, "new", asked)) == ""
  expect broken_rule("cy", each(none, some(asked)), db => force(edit db, "new", cheaper))
    .contains("two sides")
  expect broken_rule("bo", db => force(edit db, "new", asked)).contains("two sides")
  expect broken_rule("ann", db => force(edit db, "new", asked_by("ann", asked.request.leg)))
    .contains("two sides")
  expect broken_rule("bo", asked, db => agree(edit db, "new", [])).contains("two sides")
  expect broken_rule("cy", asked, db => db.stays.remove("new")).contains("two sides")
}

test "a request is for the owner's own herd, and for a paddock that's on the board" {
  asked = asked_by("cy", cows(1, "04-01", "04-10"))
  misnamed = Stay { ..asked, request: Request { ..asked.request, herd_id: each("bo", "unknown") } }
  expect broken_rule("cy", db => force(edit db, "new", misnamed)).contains("two sides")

  var before = State {}
  before.herds.insert(("cy", "cy"), Private("cy", Herd { name: "Cows", mob: mob_of(0, 1, 0) }))
  is_on_board = each(true, false)
  before.paddocks.insert("bore", Paddock { ..sample_paddock("ann"), is_on_board })
  var after = copy before
  force(edit after, "new", asked)
  expect only_own_stays(before, after, "cy") == is_on_board
}

test "another owner's herd with the same id blocks none of this herd's days" {
  var db = State {}
  force(edit db, "bo", bos_stay(none))
  expect db.has_other_stay("bo", "bo", "new", between("03-10", "03-11"))
  expect not db.has_other_stay("cy", "bo", "new", between("03-10", "03-11"))
}

test "a stay is only agreed for days on which the paddock is open" {
  expect accepting("cy", cows(1, "08-30", "08-31")) == ""
  expect accepting("cy", cows(1, each("08-31", "09-01"), "09-01")).contains("open dates")

  (leg, longer) = (cows(10, "03-01", "03-10"), cows(1, "03-11", "09-01"))
  expect changing(longer, [leg, longer]).contains("open dates")
}

test "days that a stay holds can be changed after the paddock has closed for them" {
  held = cows(10, "09-01", "09-10")
  last = each("09-10", "09-11")
  larger = cows(11, "09-01", last)
  asking = bos_stay(none).settled_on([held]).proposing(:owner, larger)
  broken = broken_rule("ann", asking, db => agree(edit db, "bo", [larger]))
  expect if last == "09-10" { broken == "" } else { broken.contains("open dates") }
}

test "a change may run between held days and open ones, but not over a closed day" {
  (held, longer, is_fair) = each(
    (cows(10, "09-01", "09-10"), cows(11, "08-30", "09-10"), true),
    (cows(10, "09-02", "09-10"), cows(11, "08-30", "09-10"), false),
    (cows(10, "09-01", "09-10"), cows(11, "08-30", "09-11"), false),
  )
  asking = bos_stay(none).settled_on([held]).proposing(:owner, longer)
  broken = broken_rule("ann", asking, db => agree(edit db, "bo", [longer]))
  expect if is_fair { broken == "" } else { broken.contains("open dates") }

  (open, span) = (between("04-11", "04-30"), between("04-05", "04-15"))
  expect has_no_closed_day(span, open, [cows(10, "04-01", "04-10")])
  expect not has_no_closed_day(span, open, [cows(10, "04-01", "04-09")])
}

test "a listing keeps its name and location while a herd is there, or is coming" {
  (name, location) = each(("Creek", "Boulia, Qld"), ("Bore", "Winton, Qld"))
  moved = Paddock { ..sample_paddock("ann"), listing: Listing { ..sample_listing(name), location } }
  expect broken_rule("ann", db => db.paddocks.put("bore", moved)).contains("same ground")

  over = bos_stay(none).settled_on([cows(10, "03-01", "03-04")])
  expect broken_rule("ann", over, db => db.paddocks.put("bore", moved)) == ""
  asking = over.proposing(:owner, cows(10, "03-05", "03-06"))
  expect broken_rule("ann", asking, db => db.paddocks.put("bore", moved)).contains("same ground")
}

test "a move is told by its own step, and by no other" {
  (leg, shorter) = (cows(10, "04-03", "04-12"), cows(10, "04-03", "04-05"))
  agreed = bos_stay(none).settled_on([cows(10, "04-01", "04-10")])
  asking = agreed.proposing(:owner, leg)
  kept = cows(10, "04-01", "04-02")
  moves: List<(Side, Step, Stay, Stay)> = [
    (:owner, :asked_change(leg), agreed, asking),
    (:holder, :offered(shorter), asking, asking.proposing(:holder, shorter)),
    (:holder, :accepted(leg), asking, asking.settled_on([kept, leg])),
    (:holder, :declined, asking, agreed),
    (:owner, :withdrew, asking, agreed),
    (:holder, :cancelled, agreed, Stay { ..agreed.settled_on([]), ending: :cancelled }),
    (:owner, :left_early(on("04-02")), agreed, agreed.settled_on([kept])),
  ]

  (by, step, was, now) = copy moves[each(0..7)]
  wrong: List<Step> = [
    :wrote("Hello"),
    :requested(leg),
    :accepted(shorter),
    :left_early(on("04-03")),
  ]
  for told in moves.map(move => move.1) + wrong {
    broken = broken_by_bare_edit(if by is :owner { "bo" } else { "ann" }, was, db => {
      force(edit db, "bo", Stay { ..now, revision: 2 })
      tell(edit db, "bo", "2", by, told)
    })

    expect if told == step { broken == "" } else { broken.contains("describes the move") }
  }
}

test "a request doesn't just vanish, or end as though it had been booked" {
  asked = asked_by("cy", cows(1, "04-01", "04-10"))
  gone = Stay { ..asked, proposal: none, ending: each(none, some(Ending.cancelled)) }
  expect broken_rule(each("ann", "cy"), asked, db => force(edit db, "new", gone))
    .contains("describes the move")
}

test "an owner proposes their herd as it's saved, and keeps it until its stay is over" {
  head = each(9, 10, 11)
  asked = asked_by("cy", cows(head, "04-01", "04-10"))
  changing = bos_stay(Proposal { by: :owner, leg: cows(head, "03-06", "03-12") })
  for broken in [
    broken_rule("cy", db => force(edit db, "new", asked)),
    broken_rule("bo", db => force(edit db, "bo", changing)),
  ] {
    expect if head == 10 { broken == "" } else { broken.contains("herd as it's saved") }
  }

  expect broken_rule("bo", db => db.herds.remove(("bo", "bo"))).contains("is kept until")
  expect broken_rule("cy", asked, db => db.herds.remove(("cy", "cy"))).contains("is kept until")
  expect broken_rule("cy", db => db.herds.remove(("cy", "cy"))) == ""
}

test "each paddock, herd and step that's added is counted, apart from an answer" {
  (before, today) = (State {}, on("03-05"))
  var after = State {}
  tell(edit after, "bo", "1", :owner, each(Step.declined, Step.withdrew, Step.cancelled))
  expect additions_are_counted(before, after, "bo", today)

  match each(0..4) {
    0 => after.paddocks.put("new", sample_paddock("bo"))
    1 => after.herds.put(("bo", "new"), Private("bo", Herd { name: "Cows", mob: mob_of(0, 1, 0) }))
    2 => tell(edit after, "bo", "2", :owner, :wrote("Hello"))
    else => tell(edit after, "bo", "2", :owner, :left_early(today))
  }

  expect not additions_are_counted(before, after, "bo", today)
  after.additions.put("bo", Additions { day: today, count: 1 })
  expect additions_are_counted(before, after, "bo", today)
}

test "nobody goes over their allowance, resets it or uses someone else's" {
  (user_id, day, count) = each(("bo", "03-05", 501), ("bo", "03-04", 1), ("ann", "03-05", 1))
  expect broken_rule("bo", db => db.additions.put(user_id, Additions { day: on(day), count }))
    .contains("allowance")

  var before = State {}
  before.additions.put("bo", Additions { day: on("03-05"), count: 9 })
  var after = State {}
  if each(true, false) {
    after.additions.put("bo", Additions { day: on("03-05"), count: 1 })
  }

  expect not additions_are_counted(before, after, "bo", on("03-05"))
}

test "only its two sides add to a stay's history, and nobody edits it" {
  (user_id, side) = each(("ann", Side.holder), ("bo", Side.owner))
  expect broken_rule(user_id, db => tell(edit db, "bo", "2", side, :wrote("More"))) == ""
  expect broken_rule("cy", db => tell(edit db, "bo", "2", side, :wrote("More"))).contains("history")
  expect broken_rule(user_id, db => tell(edit db, "bo", "1", side, :wrote("Edited")))
    .contains("history")
  expect broken_rule(user_id, db => db.history.remove(("bo", "1"))).contains("history")
}

test "nobody adds to the history in the other side's name, or backdates what they add" {
  (user_id, side) = each(("ann", Side.holder), ("bo", Side.owner))
  step = each(Step.wrote("I agree"), Step.cancelled)
  expect broken_rule(user_id, db => tell(edit db, "bo", "2", side.other(), step))
    .contains("own name")
  expect broken_rule(user_id, db => tell(edit db, "bo", "2", side, step, at: this_moment() - 1h))
    .contains("own name")

  // Neither side could read this one.
  hidden = Private("another stay", Event { at: this_moment(), by: side, step })
  expect broken_rule(user_id, db => db.history.put(("bo", "2"), hidden)).contains("own name")
}

test "a stay changes only with a step and a new revision, and a step only with a change" {
  asking = bos_stay(Proposal { by: :owner, leg: cows(10, "03-06", "03-12") })
  (is_saved, revision, is_told) = (each(true, false), each(1, 2), each(true, false))
  broken = broken_by_bare_edit("bo", db => {
    if is_saved { force(edit db, "bo", Stay { ..asking, revision }) }
    if is_told {
      tell(edit db, "bo", "2", :owner, :asked_change(cows(10, "03-06", "03-12")))
    }
  })

  is_fair = if is_saved { revision == 2 and is_told } else { not is_told }
  expect if is_fair { broken == "" } else { broken.contains("a step is recorded") }
}
