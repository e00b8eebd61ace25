// These tests break each rule in `State.rules` on purpose. The mutations never do, so nothing else
// would notice if a rule were weakened or removed.
import ../share/feed { mob_of }
import ./fixtures { sample_paddock }

// Returns whether the rules let `user_id` make this edit, starting from a State in which Ann has
// one paddock, and Bo has two mails waiting.
fn is_allowed(user_id: Str, role: Int = 0, make_edit: fn(edit State)) -> Bool {
  var before = State {}
  before.paddocks.insert("bore", sample_paddock("ann"))
  for id in ["1", "2"] { before.unsent_mail.insert(("stay", "bo", id), "Mail {id}") }
  var after = copy before, tx = saved_state.fake_tx(user_id, Moment.epoch(), role)
  after.additions.put(user_id, Additions { day: days.day_at(Moment.epoch()), count: 1 })
  make_edit(edit after)
  saved_state.run_rules(before, after, edit tx)
  tx.broken_rule is none  // It's an Error, whose text() is the rule's message, or else its name.
}

test "only staff can set someone else's name" {
  expect is_allowed("ann", current => current.names.put("ann", "Ann"))
  expect not is_allowed("bo", current => current.names.put("ann", "Ann"))
  expect is_allowed("bo", Role.staff.rank(), current => current.names.put("ann", "Ann"))
}

test "only its landholder offers or edits a paddock" {
  expect is_allowed(
    "ann",
    current => current.paddocks.put(each("bore", "new"), sample_paddock("ann", 5)),
  )
  expect not is_allowed("bo", current => current.paddocks.put("new", sample_paddock("ann")))
  expect not is_allowed(
    "bo",
    current => current.paddocks.put("bore", sample_paddock(each("ann", "bo"), 5)),
  )
  expect not is_allowed(each("ann", "bo"), current => current.paddocks.remove("bore"))
}

test "all that staff can do to a paddock is take it off the board" {
  staff = Role.staff.rank()
  taken_off = Paddock { ..sample_paddock("ann"), is_on_board: false }
  expect is_allowed("bo", staff, current => current.paddocks.put("bore", taken_off))
  expect not is_allowed("bo", current => current.paddocks.put("bore", taken_off))
  expect not is_allowed(
    "bo",
    staff,
    current => current.paddocks.put("bore", sample_paddock("ann", 5)),
  )

  figure = Figure { standing: 5, day: days.day_at(Moment.epoch()), total: 5 }
  with_figure = Paddock { ..taken_off, figure }
  expect is_allowed("ann", current => current.paddocks.put("bore", with_figure))
  expect not is_allowed("bo", staff, current => current.paddocks.put("bore", with_figure))
}

test "only its owner enters or edits a herd" {
  herd = Herd { name: "Breeders", mob: mob_of(0, 10, 0) }
  expect is_allowed("bo", current => current.herds.put(("bo", "1"), Private("bo", herd)))
  expect not is_allowed(
    "cy",
    current => current.herds.put(("bo", "1"), Private(each("bo", "cy"), herd)),
  )
  expect not is_allowed("cy", current => current.herds.put(("cy", "1"), Private("bo", herd)))
}

test "a mail leaves its line only from the front, and isn't edited" {
  expect is_allowed("", current => current.unsent_mail.remove(("stay", "bo", "1")))
  expect not is_allowed("", current => current.unsent_mail.remove(("stay", "bo", "2")))
  expect not is_allowed("", current => current.unsent_mail.put(("stay", "bo", "1"), "Other"))
}
