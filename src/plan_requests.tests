// What the server does when all of a plan's new stays are requested at once.
import calls { ExportCall, Seen }
import tasks
import test_tabs { css }
import server/scenarios { checkpoint, kill, start, wait }
import ../share/days { between }
import ../share/feed { mob_of }
import ./account { joined, signed_in }
import ./fixtures {
  District, accept_stay, add_herd, ask_for, edit_listing, mail_counts, open_plan, plan_of,
  resize_herd, three_paddocks, wait_until,
}
import ./herds
import ./main { play }
import ./people { id_of }
import ./stays

with scenarios

// The call that the button would make, as the plan is now.
fn as_shown(farm: District) -> ExportCall<()> {
  herd = farm.bo.send(Server.herds.one(farm.herd))
  Server.plan_requests.request_plan(Seen.of(herd), Seen.of(plan_of(farm).to_request))
}

// Returns why the call was refused, once it has seen that nothing was sent or mailed.
fn refusal_of(farm: District, call: ExportCall<()>) -> Text {
  wait(30s)
  (since, before) = (checkpoint(), farm.bo.send(Server.stays.mine()))
  farm.bo.send(call) catch e {
    expect mail_counts(["ann", "cy"], since) == [0, 0]
      and farm.bo.send(Server.stays.mine()) == before
    return e.message
  }

  panic("it wasn't refused")
}

test "a stay that's already waiting isn't sent again, even from an old screen" {
  play(() => {
    farm = three_paddocks()
    from_old_screen = as_shown(farm)
    _ = ask_for(farm.bo, farm.river, farm.herd, between("04-30", "05-31"))
    wait(30s)
    since = checkpoint()
    farm.bo.send(if each(true, false) { from_old_screen } else { as_shown(farm) })
    expect mail_counts(["ann", "cy"], since) == [1, 0]
      and farm.bo.send(Server.stays.mine()).size == 2
  })
}

test "nothing is sent if a price has been raised since the plan was shown" {
  play(() => {
    farm = three_paddocks()
    shown = as_shown(farm)
    edit_listing(farm.cy, farm.river, listed => { listed.price.amount = 15 })
    expect refusal_of(farm, shown)
      == "Nothing was sent. River: The paddock's name, location or price has changed. Check it, and ask again."
  })
}

test "each of a plan's requests counts toward the day's 500, and none is sent unless all fit" {
  set_time_limit(2m)
  play(() => {
    farm = three_paddocks()
    for _ in 2..=498 { _ = add_herd(farm.bo, "Steers", mob_of(0, 1, 0)) }
    if each(true, false) {
      farm.bo.send(as_shown(farm))
    } else {
      _ = add_herd(farm.bo, "The 499th", mob_of(0, 1, 0))
      expect refusal_of(farm, as_shown(farm))
        == "Nothing was sent. River: It would be more than one account can add in a day. Try again tomorrow."
      _ = add_herd(farm.bo, "The 500th", mob_of(0, 1, 0))
    }

    expect add_herd(farm.bo, "One more", mob_of(0, 1, 0)) fails e and e.message.contains("tomorrow")
  })
}

test "nothing is sent if some of the days have been asked for, and the screen warns of that"
    with test_tabs {
  play(() => {
    farm = three_paddocks()
    _ = ask_for(farm.bo, farm.river, farm.herd, between("05-01", "05-10"))
    expect refusal_of(farm, as_shown(farm))
      == "Nothing was sent. River: You've already asked for some of those days. You'll find it in your stays."
    expect open_plan(farm.bo, farm.herd).texts(css(".stay .warning"))
      == ["This can't be requested while 1 May to 10 May 2027 is waiting for an answer here."]
  })
}

test "the owner is told of each stay that would be refused, and why" {
  play(() => {
    (farm, admin) = (three_paddocks(), signed_in("admin"))
    shown = as_shown(farm)
    wait_until("03-02")
    admin.send(Server.people.set_disabled(id_of(admin, "cy"), true))
    expect refusal_of(farm, shown)
      == "Nothing was sent. Bore: The first day has already passed. River: That paddock isn't on the board."
  })
}

test "nothing is sent if another owner has taken a day, or the herd has changed" {
  play(() => {
    (farm, ed) = (three_paddocks(), joined("ed"))
    shown = as_shown(farm)
    daisy = add_herd(ed, "Daisy", mob_of(0, 1, 0))
    accept_stay(farm.cy, ask_for(ed, farm.river, daisy, between("05-31", "05-31")))
    expect refusal_of(farm, shown)
      == "Nothing was sent. River: Another owner's herd has the paddock on some of those days."
    resize_herd(farm.bo, farm.herd, mob_of(0, 99, 0))
    expect refusal_of(farm, shown).contains("Your herd has changed.")
  })
}

test "a list that no plan would give can't get round the checks on a request" {
  play(() => {
    farm = three_paddocks()
    (herd, planned) = (Seen.of(farm.bo.send(Server.herds.one(farm.herd))), plan_of(farm).to_request)
    twice = Server.plan_requests.request_plan(herd, Seen.of([planned[0], planned[1], planned[0]]))
    expect refusal_of(farm, twice).contains("You've already asked for some of those days.")
    expect farm.di.send(as_shown(farm)) fails e and e.kind is :not_found
  })
}

test "presses at the same moment send each request once" {
  play(() => {
    farm = three_paddocks()
    (shown, since) = (as_shown(farm), checkpoint())
    statuses = simulate(only: [], () => tasks.map_index(3, _ => farm.bo.post_call(shown).status()))
    expect statuses == [200, 200, 200]
    expect mail_counts(["ann", "cy"], since) == [1, 1]
      and farm.bo.send(Server.stays.mine()).size == 2
  })
}

test "a plan's requests are all sent or none is, even if the server crashes or its disk fails" {
  play(() => {
    farm = three_paddocks()
    shown = as_shown(farm)
    _ = simulate(() => farm.bo.post_call(shown))
    kill()
    start([])
    expect farm.bo.send(Server.stays.mine()).size is 0 | 2
    farm.bo.send(shown)
    expect farm.bo.send(Server.stays.mine()).size == 2
  })
}
