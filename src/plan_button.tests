// Which presses of a plan's button send its requests, and what the owner is told of the others.
import calls { Seen }
import test_tabs { BrowserTab, css }
import server/scenarios { checkpoint, wait }
import ../share/days { between }
import ../share/feed { mob_of }
import ../share/season { Season }
import ../share/wording
import ./fixtures {
  District, accept_stay, edit_listing, give_figure, mail_counts, open_plan, plan_of, resize_herd,
  save_season, season_note, seen_by, three_paddocks,
}
import ./main { play }
import ./moves
import ./stays

with scenarios, test_tabs

// Oldest first.
fn requested(farm: District) -> List<Text> {
  farm.bo.send(Server.stays.mine())
    .reversed()
    .map(row => "{row.paddock_name}: {wording.span(row.requested.span)}")
}

// What the button's form says, after a press that it stopped.
fn refusal(tab: BrowserTab) -> Text { tab.texts(css(".request-plan [role=alert]")).join(" ") }

test "one button sends each landholder their own request, and isn't offered again" {
  play(() => {
    farm = three_paddocks()
    (tab, since) = (open_plan(farm.bo, farm.herd), checkpoint())
    expect tab.has_text(css(".request-plan"), "some may accept and others not")
    tab.click("Request 2 stays")
    expect tab.texts(css(".stay .badge")) == ["Requested", "Requested"]
    expect mail_counts(["ann", "cy"], since) == [1, 1]
    (anns, cys) = (farm.ann.send(Server.stays.mine()), farm.cy.send(Server.stays.mine()))
    expect anns.map(row => (row.paddock_name, row.requested.span))
      == [("Bore", between("03-01", "04-29"))]
    expect cys.map(row => (row.paddock_name, row.requested.span))
      == [("River", between("04-30", "05-31"))]
    expect season_note(farm.bo) == ["No grass is agreed for 1 Mar to 31 May 2027."]

    accept_stay(farm.ann, anns[0].version.id)
    expect season_note(farm.bo) == ["No grass is agreed for 30 Apr to 31 May 2027."]
    tab.reload()
    expect tab.texts(css(".stay .badge")) == ["Agreed", "Requested"]
    expect tab.is_visible("There's nothing to request.")
      and tab.count(css(".request-plan button")) == 0

    farm.cy.send(Server.moves.decline(seen_by(farm.cy, cys[0].version.id)))
    tab.reload()
    expect tab.is_visible("Request 1 stay")
  })
}

test "a price that's raised while the owner looks at the plan stops one press" {
  play(() => {
    farm = three_paddocks()
    (tab, since) = (open_plan(farm.bo, farm.herd), checkpoint())
    wait(5s)
    edit_listing(farm.cy, farm.river, listed => { listed.price.amount = 15 })
    wait(5s)
    tab.click("Request 2 stays")
    expect tab.has_text(
      css(".request-plan"),
      "Nothing was sent. River: Its price is now $15.00 per head per week. Check the plan",
    )
    expect mail_counts(["ann", "cy"], since) == [0, 0]
    tab.click("Request 2 stays")
    expect mail_counts(["ann", "cy"], since) == [1, 1]
  })
}

test "a figure that's saved while the owner looks at the plan stops one press" {
  play(() => {
    farm = three_paddocks()
    tab = open_plan(farm.bo, farm.herd)
    give_figure(farm.ann, farm.bore, 5_500)
    wait(5s)
    tab.click("Request 2 stays")
    expect requested(farm).is_empty()
    expect refusal(tab)
      == "Nothing was sent. Bore: Its days are now 1 Mar to 24 Apr 2027. River: Its days are now 25 Apr to 31 May 2027. Check the plan, and ask again."
    tab.click("Request 2 stays")
    expect requested(farm) == ["Bore: 1 Mar to 24 Apr 2027", "River: 25 Apr to 31 May 2027"]
    expect tab.texts(css(".stay .cost")) == ["$5,500.00", "$7,400.00"]
  })
}

test "a location that's changed while the owner looks at the plan stops one press" {
  play(() => {
    farm = three_paddocks()
    tab = open_plan(farm.bo, farm.herd)
    edit_listing(farm.cy, farm.river, listed => { listed.location = "Winton, Qld" })
    wait(5s)
    tab.click("Request 2 stays")
    expect requested(farm).is_empty()
    expect refusal(tab)
      == "Nothing was sent. River: Its name or location has changed. Check the plan, and ask again."
    tab.click("Request 2 stays")
    expect requested(farm).size == 2
  })
}

test "stays that changed on the screen over ten minutes ago don't stop a press" {
  play(() => {
    farm = three_paddocks()
    tab = open_plan(farm.bo, farm.herd)
    give_figure(farm.ann, farm.bore, 5_500)
    wait(11m)
    tab.click("Request 2 stays")
    expect requested(farm) == ["Bore: 1 Mar to 24 Apr 2027", "River: 25 Apr to 31 May 2027"]
  })
}

test "a stopped press doesn't tell of the stays that the last press requested" {
  play(() => {
    farm = three_paddocks()
    tab = open_plan(farm.bo, farm.herd)
    tab.click("Request 2 stays")
    farm.cy.send(Server.moves.decline(Seen.of(farm.cy.send(Server.stays.mine())[0].version)))
    wait(5s)
    edit_listing(farm.cy, farm.river, listed => { listed.price.amount = 15 })
    wait(5s)
    tab.click("Request 1 stay")
    expect refusal(tab)
      == "Nothing was sent. River: It's newly to be requested. Check the plan, and ask again."
  })
}

test "a herd that's edited while the owner looks at the plan stops one press" {
  play(() => {
    farm = three_paddocks()
    tab = open_plan(farm.bo, farm.herd)
    has_same_days = each(true, false)
    resize_herd(
      farm.bo,
      farm.herd,
      if has_same_days { mob_of(2, 99, 0) } else { mob_of(0, 101, 0) },
    )
    wait(5s)
    tab.click("Request 2 stays")
    expect requested(farm).is_empty()
    expect refusal(tab)
      .contains(if has_same_days { "has changed since" } else { "Its days are now" })
    tab.click("Request 2 stays")
    expect requested(farm).size == 2
  })
}

// ## While a quote is being saved

// The plan is Bore and then River, until Ridge has a quote.
fn all_ticked() -> (District, BrowserTab) {
  farm = three_paddocks()
  ticked = [farm.bore, farm.river, farm.ridge]
  save_season(farm.bo, farm.herd, Season { span: between("03-01", "05-30"), paddock_ids: ticked })
  tab = open_plan(farm.bo, farm.herd)
  (farm, tab)
}

fn click_slowly(tab: BrowserTab, held_for: Duration) {
  tab.hover("Request 2 stays")
  tab.pointer_down()
  wait(held_for)
  tab.pointer_up()
}

fn quote_for(farm: District, paddock_id: Str) -> Text {
  quote = plan_of(farm).paddocks.first_where(paddock => paddock.id == paddock_id)?.quote
  quote.map(amount => wording.dollars(amount)) else "No quote"
}

test "a quote that changes the plan during a press stops it, and the owner is told what changed" {
  play(() => {
    ((farm, tab), since) = (all_ticked(), checkpoint())
    tab.type("Trucking to Ridge", "2,000.01")
    click_slowly(tab, each(60ms, 100ms, 150ms, 2s))
    wait(30s)
    expect requested(farm).is_empty() and since.outgoing_calls("MAIL").is_empty()
    expect tab.has_text(
      css(".request-plan"),
      "Nothing was sent. River: It's no longer to be requested. Ridge: It's newly to be requested. Bore: Its days are now 1 Apr to 30 May 2027.",
    )
    expect quote_for(farm, farm.ridge) == "$2,000.01"

    click_slowly(tab, 100ms)
    expect requested(farm) == ["Ridge: 1 Mar to 31 Mar 2027", "Bore: 1 Apr to 30 May 2027"]
  })
}

test "a quote that changes none of the stays doesn't stop the press" {
  play(() => {
    (farm, tab) = all_ticked()
    tab.type("Trucking to Bore", "4,100")
    click_slowly(tab, each(60ms, 100ms, 150ms, 2s))
    expect requested(farm) == ["Bore: 1 Mar to 29 Apr 2027", "River: 30 Apr to 30 May 2027"]
    expect quote_for(farm, farm.bore) == "$4,100.00"
  })
}

test "a quote whose plan was showing before the press began doesn't stop it" {
  play(() => {
    (farm, tab) = all_ticked()
    tab.type("Trucking to Ridge", "2,000.01")
    tab.press("enter")
    click_slowly(tab, each(0ms, 100ms))
    expect requested(farm) == ["Ridge: 1 Mar to 31 Mar 2027", "Bore: 1 Apr to 30 May 2027"]
  })
}

test "the screen catches up after a press that's let go elsewhere, and the next one isn't stopped" {
  play(() => {
    (farm, tab) = all_ticked()
    tab.type("Trucking to Ridge", "2,000.01")
    tab.hover("Request 2 stays")
    tab.pointer_down()
    wait(2s)
    expect tab.texts(css(".stay strong")) == ["Bore", "River"]
    expect tab.value("Trucking to Ridge") == "2,000.01"
    tab.hover(css("h1"))
    tab.pointer_up()
    wait(1s)
    expect tab.texts(css(".stay strong")) == ["Ridge", "Bore"] and requested(farm).is_empty()
    tab.press_in("Request 2 stays", "enter")
    expect requested(farm) == ["Ridge: 1 Mar to 31 Mar 2027", "Bore: 1 Apr to 30 May 2027"]
  })
}

test "a press is still stopped if another key has let the screen move on" {
  play(() => {
    (farm, tab) = all_ticked()
    tab.set_network(:late_request(5s), only: "quote")
    tab.type("Trucking to Ridge", "2,000.01")
    tab.focus("Request 2 stays")
    tab.key_down("space")
    tab.press("shift")
    wait(10s)
    expect tab.texts(css(".stay strong")) == ["Ridge", "Bore"]
    tab.key_up("space")
    expect refusal(tab).starts_with("Nothing was sent. River:") and requested(farm).is_empty()
  })
}

test "the rest of a double click doesn't request the plan that stopped its first half" {
  play(() => {
    (farm, tab) = all_ticked()
    tab.set_network(:late_request(5s), only: "quote")
    tab.type("Trucking to Ridge", "2,000.01")

    // A scene's double click takes no time, so a key keeps the old plan on the screen for it.
    tab.focus("Request 2 stays")
    tab.key_down("space")
    wait(10s)
    tab.double_click("Request 2 stays")
    wait(2s)
    expect tab.has_text(css(".request-plan"), "Nothing was sent.") and requested(farm).is_empty()
  })
}

test "a press is stopped if the herd is edited during it, though the stays have the same days" {
  play(() => {
    (farm, tab) = all_ticked()
    tab.hover("Request 2 stays")
    tab.pointer_down()
    resize_herd(farm.bo, farm.herd, mob_of(2, 99, 0))
    wait(5s)
    tab.pointer_up()
    expect tab.has_text(css(".request-plan"), "Nothing was sent. Your herd has changed.")
    expect requested(farm).is_empty()
  })
}

// ## Any quote, and any way of pressing

// Some change the stays, some add or remove a line above the button, and some do neither.
const quotes: List<(Text, Text)> = [
  ("Trucking to Ridge", "2,000.01"),
  ("Trucking to River", ""),
  ("Trucking to Bore", "4,100"),
  ("Trucking between Bore and River", "1,500"),
  ("Trucking between Bore and Ridge", "0"),
]

type Pressing = mouse | finger | space_bar
type Arrival = before_the_press | during_it | after_it

fn hold(tab: BrowserTab, button: Str, how: Pressing) {
  match how {
    :mouse => {
      tab.hover(button)
      tab.pointer_down()
    }
    :finger => tab.finger_down(button, 20.0, 10.0)
    :space_bar => tab.key_down("space")
  }
}

fn let_go(tab: BrowserTab, how: Pressing) {
  match how {
    :mouse => tab.pointer_up()
    :finger => tab.finger_up()
    :space_bar => tab.key_up("space")
  }
}

fn on_screen(tab: BrowserTab) -> List<Text> {
  (names, dates) = (tab.texts(css(".stay strong")), tab.texts(css(".stay strong + span")))
  List.filled_by(names.size, i => "{names[i]}: {dates[i].cut_text(" · ").0}")
}

fn expect_a_true_press(farm: District, tab: BrowserTab, how: Pressing, arrival: Arrival) {
  (field, amount) = quotes[each(0..quotes.size)]
  tab.set_network(:late_request(5s), only: "quote")
  tab.type(field, amount)
  tab.focus("Request 2 stays")
  if arrival is :before_the_press { wait(10s) }

  (shown, at_first) = (on_screen(tab), plan_of(farm).to_request)
  hold(tab, "Request 2 stays", how)
  wait(if arrival is :during_it { 10s } else { 100ms })
  has_changed = plan_of(farm).to_request != at_first
  let_go(tab, how)
  wait(10s)
  if has_changed and requested(farm).is_empty() {
    expect tab.has_text(css(".request-plan"), "Nothing was sent. River: It's no longer")
  } else {
    expect requested(farm) == shown
  }

  // The screen has caught up.
  expect tab.texts(css("dd"))[1] == wording.dollars(plan_of(farm).plan.total)
}

test "a press requests what was on the screen as it began, or else says what has changed" {
  set_time_limit(2m)
  play(() => {
    (farm, tab) = all_ticked()
    expect_a_true_press(farm, tab, each(Pressing.all), each(Arrival.all))
  })
}

// Asking about the layout has this run in Chromium, where a button that moves loses its click. The
// window is tall, since scrolling could hide the move.
test "a press isn't lost when a quote would move the button from under the mouse" {
  set_time_limit(2m)
  play(() => {
    (farm, tab) = all_ticked()
    tab.resize(1280, 1600)
    expect not tab.overflows_horizontally(css("html"))
    expect_a_true_press(farm, tab, :mouse, :during_it)
  })
}
