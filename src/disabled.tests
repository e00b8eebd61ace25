// Stays on which one side's account is disabled.
import tasks
import test_tabs { css }
import server/scenarios { anonymous, becomes_true, kill, start }
import ../share/days { between, on }
import ../share/feed { mob_of }
import ../share/legs { cows }
import ./account { joined, signed_in }
import ./fixtures {
  Deal, accept_stay, add_herd, agreed_deal, ask_change, ask_for, feed_left, requested_deal, seen_by,
  stay_of, wait_until, warnings,
}
import ./main { play }
import ./moves
import ./people { id_of, mark_disabled }

with scenarios, test_tabs

fn notice_about(name: Str) -> Text {
  "{name}'s account is disabled. Nothing can be accepted or proposed here unless staff enable it again."
}

test "a disabled owner's request can't be accepted or shortened until they're enabled" {
  play(() => {
    Deal { ann, bore, id, .. } = requested_deal(between("03-02", "08-28"))
    (cy, seen_earlier, tab) = (joined("cy"), seen_by(ann, id), ann.open_tab("/stays/{id}"))
    mark_disabled("bo")
    expect ann.send(Server.moves.accept(seen_earlier)) fails e and e.message.contains("is disabled")
    expect ann.send(Server.moves.offer_shorter(seen_earlier, between("03-02", "03-03"))) fails e
      and e.message.contains("is disabled")
    expect feed_left(cy, bore) == 18_000
    expect becomes_true(5s, () => tab.is_visible(notice_about("bo")))
    expect tab.texts(css(".proposal button")) == ["Decline"]
    expect ann.open_tab("/stays").is_visible("bo's account is disabled.")

    mark_disabled("bo", false)
    expect becomes_true(5s, () => not tab.is_visible(notice_about("bo")))
    ann.send(Server.moves.accept(seen_earlier))
    expect feed_left(cy, bore) == 0
  })
}

test "a disabled landholder's stays can be declined or cancelled, but not agreed or changed" {
  play(() => {
    Deal { ann, bo, bore, herd, id: march } = agreed_deal(between("03-02", "03-20"))
    april = ask_for(bo, bore, herd, between("04-01", "04-30"))
    ann.send(Server.moves.offer_shorter(seen_by(ann, april), between("04-01", "04-20")))
    mark_disabled("ann")
    expect accept_stay(bo, april) fails e and e.message.contains("is disabled")
    expect ask_change(bo, march, between("03-21", "03-22")) fails e
      and e.message.contains("is disabled")
    expect stay_of(bo, march).agreed == [cows(100, "03-02", "03-20")]
    for id in [march, april] { expect warnings(bo, id) == [notice_about("ann")] }

    bo.send(Server.moves.decline(seen_by(bo, april)))
    tab = bo.open_tab("/stays/{march}")
    tab.click("Cancel the stay")
    expect tab.is_visible("ann won't be mailed, since their account is disabled.")
    tab.click("Yes, cancel it")
    expect tab.is_visible("Cancelled")
    for id in [march, april] { expect warnings(bo, id).is_empty() }
  })
}

test "an owner can still withdraw and leave early while the landholder is disabled" {
  play(() => {
    Deal { bo, bore, herd, id, .. } = agreed_deal(between("03-01", "03-20"))
    ask_change(bo, id, between("03-21", "03-22"))
    mark_disabled("ann")
    bo.send(Server.moves.withdraw(seen_by(bo, id)))
    bo.send(Server.moves.leave_early(seen_by(bo, id), on("03-02")))
    expect stay_of(bo, id).agreed == [cows(100, "03-01", "03-02")]
    expect ask_for(bo, bore, herd, between("04-01", "04-02")) fails e
      and e.message == "That paddock has been taken off the board."
  })
}

test "a landholder ends a disabled owner's stay, and enabling them doesn't bring it back" {
  play(() => {
    Deal { ann, bore, id, .. } = agreed_deal(between("03-02", "08-28"))
    wait_until("03-05")
    expect ann.send(Server.moves.leave_early(seen_by(ann, id), on("03-05"))) fails e
      and e.kind is :forbidden
    was = stay_of(ann, id)
    mark_disabled("bo")
    expect (stay_of(ann, id).version, stay_of(ann, id).agreed) == (was.version, was.agreed)

    tab = ann.open_tab("/stays/{id}")
    tab.click("End the stay early")
    tab.type("New last day", "2027-03-04")
    tab.click("End the stay")
    expect tab.is_visible("That day has already passed.")
    tab.type("New last day", "2027-03-05")
    tab.click("End the stay")
    expect tab.texts(css(".tally dd"))
      == ["4 days, using 400 grazing days", "$7.00 per head per week", "$400.00"]
    expect tab.texts(css(".history p")).last() == "You brought the last day forward to 5 Mar 2027"

    cy = joined("cy")
    expect feed_left(cy, bore) == 17_600
    steers = add_herd(cy, "Steers", mob_of(0, 10, 0))
    expect ask_for(cy, bore, steers, between("03-05", "03-15")) fails e
      and e.message.contains("Another owner")
    accept_stay(ann, ask_for(cy, bore, steers, between("03-06", "03-15")))

    mark_disabled("bo", false)
    bo = signed_in("bo")
    expect stay_of(bo, id).agreed == [cows(100, "03-02", "03-05")] and feed_left(bo, bore) == 17_500
    expect bo.open_tab("/stays/{id}").texts(css(".history p")).last()
      == "ann brought the last day forward to 5 Mar 2027"
  })
}

test "ending a disabled owner's stay drops their change, and is refused once they're enabled" {
  play(() => {
    Deal { ann, bo, id, .. } = agreed_deal(between(each("03-01", "03-04"), "03-20"))
    ask_change(bo, id, between("03-21", "03-22"))
    mark_disabled("bo")
    kill()
    start([])
    expect accept_stay(ann, id) fails e and e.message.contains("is disabled")
    ann.send(Server.moves.leave_early(seen_by(ann, id), on("03-10")))
    expect stay_of(ann, id).proposal is none

    seen_earlier = seen_by(ann, id)
    mark_disabled("bo", false)
    expect ann.send(Server.moves.leave_early(seen_earlier, on("03-05"))) fails e
      and e.kind is :forbidden
  })
}

test "once a stay is over, neither its screen nor a refusal tells that its owner is disabled" {
  play(() => {
    Deal { ann, id, .. } = agreed_deal(between("03-01", "03-01"))
    wait_until("03-02")
    seen = seen_by(ann, id)
    tries = [
      Server.moves.accept(seen),
      Server.moves.cancel(seen),
      Server.moves.leave_early(seen, on("03-02")),
    ]
    refusals = tries.map(call => ann.post_call(call).body)
    mark_disabled("bo")
    expect tries.map(call => ann.post_call(call).body) == refusals and warnings(ann, id).is_empty()
  })
}

test "signing in with a wrong password doesn't tell that an account is disabled" {
  play(() => {
    _ = joined("bo")
    guessing = Server.account.sign_in("bo@example.com", "a-wrong-one")
    refusal = anonymous().post_call(guessing).body
    mark_disabled("bo")
    expect anonymous().post_call(guessing).body == refusal
  })
}

test "an acceptance at the moment that its owner is disabled is booked whole, or refused in words" {
  play(() => {
    Deal { ann, bore, id, .. } = requested_deal(between("03-02", "08-28"))
    (admin, cy) = (signed_in("admin"), joined("cy"))
    accepting = Server.moves.accept(seen_by(ann, id))
    disabling = Server.people.set_disabled(id_of(admin, "bo"), true)
    statuses = simulate(only: [], () => {
      tasks.map_index(2, i => {
        if i == 0 { ann.post_call(accepting).status() } else { admin.post_call(disabling).status() }
      })
    })

    expect statuses == [200, 200] or statuses == [403, 200]
    expect feed_left(cy, bore) == if statuses[0] == 200 { 0 } else { 18_000 }
  })
}
