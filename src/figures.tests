// A landholder says how much feed is standing now.
import calls
import tasks
import test_tabs { BrowserTab, css }
import server/scenarios { TestClient, anonymous, checkpoint, kill, start, wait }
import ../share/days { between, on }
import ../share/feed { Group, Mob, mob_of }
import ../share/season { Season }
import ./account { joined, signed_in }
import ./fixtures {
  Deal, accept_stay, add_herd, agreed_deal, ask_change, ask_for, edit_listing, feed_left,
  give_figure, offer_paddock, requested_deal, resize_herd, save_season, seen_by, stay_of,
  subjects_to, wait_until,
}
import ./history
import ./main { play }
import ./moves
import ./paddocks
import ./plans
import ./stays

with scenarios

test "a stay that's over doesn't count against a figure" {
  play(() => {
    Deal { bore, herd, .. } = agreed_deal(between("03-01", "03-20"))
    wait_until("04-01")
    (ann, bo) = (signed_in("ann"), signed_in("bo"))  // A session lasts 30 days.
    expect feed_left(bo, bore) == 16_000
    give_figure(ann, bore, 5_000)
    expect feed_left(bo, bore) == 5_000
    expect ask_for(bo, bore, herd, between("04-01", "05-21")) fails e
      and e.message == "The feed that's left would only last this herd 50 days."
    accept_stay(ann, ask_for(bo, bore, herd, between("04-01", "05-20")))
  })
}

test "the rest of a stay counts against a figure, and days that are given back return their feed" {
  play(() => {
    Deal { ann, bo, bore, id, .. } = agreed_deal(between("03-01", "04-09"))
    wait_until("03-21")
    give_figure(ann, bore, 5_000)
    expect feed_left(bo, bore) == 3_000

    wait_until("03-31")
    expect feed_left(bo, bore) == 3_000
    edit_listing(ann, bore, listed => { listed.price.amount = 8 })
    expect feed_left(bo, bore) == 3_000

    bo.send(Server.moves.leave_early(seen_by(bo, id), on("04-04")))
    expect feed_left(bo, bore) == 3_500
  })
}

test "a later figure replaces an earlier one, and neither changes a stay or mails anyone" {
  play(() => {
    Deal { ann, bo, bore, id, .. } = agreed_deal(between("03-01", "04-09"))
    wait_until("03-21")
    (stay, told, since) = (stay_of(bo, id), bo.send(Server.history.of_stay(id)), checkpoint())
    give_figure(ann, bore, 5_000)
    wait_until("03-31")
    give_figure(ann, bore, 9_000)
    expect feed_left(bo, bore) == 8_000
    give_figure(ann, bore, 7_000)
    expect feed_left(bo, bore) == 6_000

    wait(1h)
    expect stay_of(bo, id) == stay and bo.send(Server.history.of_stay(id)) == told
    expect subjects_to(each("ann", "bo"), since).is_empty()
  })
}

test "agreed days count to the hundredth, from midnight in central Australia" {
  play(() => {
    (ann, bo) = (joined("ann"), joined("bo"))
    bore = offer_paddock(ann, "Bore", 18_000)
    calves = Mob { ..mob_of(7, 0, 0), calves: Group { head: 7, weighting: 0.35 } }
    accept_stay(ann, ask_for(bo, bore, add_herd(bo, "Calves", calves), between("03-01", "03-10")))
    wait_until("03-03", 23h + 59m)
    give_figure(ann, bore, 100)
    expect feed_left(bo, bore) == 80.40
    wait_until("03-04")
    give_figure(ann, bore, 100)
    expect feed_left(bo, bore) == 82.85

    expect give_figure(ann, bore, 17) fails e and e.message.contains("17.15 grazing days")
    give_figure(ann, bore, 18)
    expect feed_left(bo, bore) == 0.85
  })
}

test "a request that a figure can't feed goes on waiting, and a shorter stay can be agreed" {
  play(() => {
    Deal { ann, bo, bore, id, .. } = requested_deal(between("04-01", "05-30"))
    give_figure(ann, bore, 5_000)
    expect stay_of(bo, id).stage is :requested
    expect accept_stay(ann, id) fails e and e.message.contains("50 days")
    expect ann.send(Server.stays.one(id)).what_fits == between("04-01", "05-20")
    ann.send(Server.moves.offer_shorter(seen_by(ann, id), between("04-01", "05-20")))
    accept_stay(bo, id)
    expect feed_left(bo, bore) == 0
  })
}

test "a change can use what its stay holds of a figure, and no more" {
  play(() => {
    Deal { ann, bo, bore, herd, id } = agreed_deal(between("03-01", "04-09"))
    wait_until("03-21")
    give_figure(ann, bore, 3_000)
    resize_herd(bo, herd, mob_of(0, 200, 0))
    expect ask_change(bo, id, between("03-31", "04-10")) fails e and e.message.contains("10 days")
    ask_change(bo, id, between("03-31", "04-09"))
    accept_stay(ann, id)
    expect feed_left(bo, bore) == 0
  })
}

test "a plan goes by a figure at once" {
  play(() => {
    (ann, bo) = (joined("ann"), joined("bo"))
    (bore, herd) = (offer_paddock(ann, "Bore", 18_000), add_herd(bo, "Cows", mob_of(0, 100, 0)))
    save_season(bo, herd, Season { span: between("03-01", "05-31"), paddock_ids: [bore] })
    expect planned(bo, herd) == [(between("03-01", "05-31"), some(bore))]
    give_figure(ann, bore, 5_000)
    expect planned(bo, herd)
      == [(between("03-01", "04-19"), some(bore)), (between("04-20", "05-31"), none)]
  })
}

// Each run of days, with its paddock if it has grass.
fn planned(owner: TestClient, herd: Str) -> List<(days.Span, Text?)> {
  shown = owner.send(Server.plans.of_herd(herd)).planned else panic("there's no day to plan")
  shown.plan.parts.map(part => (part.span, part.stay?.paddock_id))
}

fn posting(holder: TestClient, id: Str, number: Str) -> Int {
  holder.post("/_calls/paddocks/give_figure", "\{\"id\": \"{id}\", \"feed\": {number}}").status()
}

test "a figure is a whole number from 0 to 100,000,000, and only the landholder gives it" {
  play(() => {
    (ann, bo) = (joined("ann"), joined("bo"))
    bore = offer_paddock(ann, "Bore", 18_000)
    for number in ["-1", "12.5", "100000001"] { expect posting(ann, bore, number) == 400 }
    for other in [copy bo, signed_in("admin")] {
      expect give_figure(other, bore, 5_000) fails e and e.kind is :not_found
    }

    expect give_figure(anonymous(), bore, 5_000) fails e and e.kind is :signed_out
    expect feed_left(bo, bore) == 18_000
    expect posting(ann, bore, "100000000") == 200 and feed_left(bo, bore) == 100_000_000
    give_figure(ann, bore, 0)
    expect feed_left(bo, bore) == 0
  })
}

test "a figure can be as low as what's agreed from today on, and no lower" {
  play(() => {
    Deal { ann, bo, bore, .. } = agreed_deal(between("03-01", "04-09"))
    wait_until("03-21")
    expect give_figure(ann, bore, each(0, 1_999)) fails e
      and e.message
        == "Agreed stays use 2,000 grazing days from today on, so the figure can't be less."
    expect feed_left(bo, bore) == 14_000
    give_figure(ann, bore, 2_000)
    expect feed_left(bo, bore) == 0
  })
}

test "a figure is for one paddock, and outlasts a restart and a spell off the board" {
  play(() => {
    Deal { ann, bo, bore, herd, .. } = agreed_deal(between("03-01", "03-10"))
    creek = offer_paddock(ann, "Creek", 900)
    accept_stay(ann, ask_for(bo, creek, herd, between("03-11", "03-15")))
    wait_until("03-13")
    ann.send(Server.paddocks.set_on_board(creek, false))
    give_figure(ann, creek, 700)
    expect not ann.send(Server.paddocks.one(creek)).is_on_board
    kill()
    start([])
    ann.send(Server.paddocks.set_on_board(creek, true))
    expect feed_left(bo, creek) == 400 and feed_left(bo, bore) == 17_000
  })
}

test "an edit leaves the feed as it is, on a paddock's first figure or a later one" {
  play(() => {
    Deal { ann, bo, bore, .. } = agreed_deal(between("03-01", "03-10"))
    if each(false, true) { give_figure(ann, bore, 18_000) }
    edit_listing(ann, bore, listed => { listed.description = "New yards" })
    expect feed_left(bo, bore) == 17_000 and ann.send(Server.paddocks.one(bore)).figure == 18_000
  })
}

test "of a low figure and an acceptance at the same moment, only one is saved" {
  play(() => {
    Deal { ann, bo, bore, id, .. } = requested_deal(between("04-01", "05-30"))
    seen = seen_by(ann, id)
    statuses = simulate(only: [], () => {
      tasks.map_index(2, i => {
        if i == 0 {
          ann.post_call(Server.moves.accept(seen)).status()
        } else {
          ann.post_call(Server.paddocks.give_figure(bore, 5_000)).status()
        }
      })
    })

    expect statuses.sorted() == [200, 400]
    expect feed_left(bo, bore) == if statuses[0] == 200 { 12_000 } else { 5_000 }
  })
}

// ## The screens

fn save_figure(tab: BrowserTab, typed: Str) {
  tab.type("Feed standing now", typed)
  tab.click("Save the figure")
}

fn gauge(tab: BrowserTab) -> Text { tab.texts(css(".feed p")).join(", ") }

test "the board shows the latest figure, and the stay that it would feed" with test_tabs {
  play(() => {
    bore = agreed_deal(between("03-01", "03-20")).bore
    wait_until("04-01")
    (own, board) = (signed_in("ann").open_tab("/paddocks/{bore}"), signed_in("bo").open_tab("/"))
    browsing = joined("cy").open_tab("/")
    expect gauge(browsing) == "16,000 of 18,000 grazing days left"

    save_figure(own, "5,000")
    expect gauge(own) == "5,000 of 5,000 grazing days left" and own.value("Feed standing now") == ""
    own.click("My paddocks")
    wait(15s)
    expect gauge(own) == "5,000 of 5,000 grazing days left" and gauge(browsing) == gauge(own)
    expect board.texts(css(".length span")) == ["50 days from 1 Apr"]
    expect board.texts(css(".until strong")) == ["20 May 2027"]
    board.visit("/grass/{bore}")
    expect gauge(board) == "5,000 of 5,000 grazing days left"
  })
}

test "a landholder gives figures part way through a stay, on or off the board" with test_tabs {
  play(() => {
    Deal { ann, bore, .. } = agreed_deal(between("03-01", "04-09"))
    ann.send(Server.paddocks.set_on_board(bore, each(true, false)))
    wait_until("03-21")
    tab = ann.open_tab("/paddocks/{bore}")
    save_figure(tab, "5000")
    expect gauge(tab) == "3,000 of 5,000 grazing days left"
    expect tab.attribute(css(".gauge div"), "style") == "width: 60%;"

    // The same number on a later day is a new figure.
    wait(24h)
    save_figure(tab, "5000")
    expect gauge(tab) == "3,100 of 5,000 grazing days left"

    save_figure(tab, "1899")
    expect tab.has_text(css(".field-error"), "Agreed stays use 1,900 grazing days from today on")
    expect tab.value("Feed standing now") == "1899"
    expect gauge(tab) == "3,100 of 5,000 grazing days left"
  })
}

test "the form for editing has no feed, and doesn't undo a figure that's saved while it's open"
    with test_tabs {
  play(() => {
    Deal { ann, bore, .. } = agreed_deal(between("03-01", "04-09"))
    wait_until("03-21")
    tab = ann.open_tab("/paddocks/{bore}/edit")
    expect not tab.screen().contains("Feed")
    tab.type("Price ($)", "8")
    give_figure(ann, bore, 5_000)
    wait(15s)
    tab.click("Save")
    expect tab.is_visible("$8.00 per head per week")
    expect gauge(tab) == "3,000 of 5,000 grazing days left"
  })
}

test "a mistyped figure is explained, and 0 leaves a paddock on the board with no stay"
    with test_tabs {
  play(() => {
    (ann, bo) = (joined("ann"), joined("bo"))
    bore = offer_paddock(ann, "Bore", 18_000)
    tab = ann.open_tab("/paddocks/{bore}")
    for typed in ["-1", "12.5", "100,000,001", ""] {
      save_figure(tab, typed)
      expect tab.count(css(".field-error")) == 1
      expect gauge(tab) == "18,000 of 18,000 grazing days left"
    }

    save_figure(tab, "0")
    expect gauge(tab) == "0 of 0 grazing days left" and tab.count(css(".gauge div")) == 0
    _ = add_herd(bo, "Cows", mob_of(0, 100, 0))
    board = bo.open_tab("/")
    expect board.texts(css(".paddock strong")) == ["Bore"]
    expect board.is_visible("Less than a day's feed") and board.count(css(".until strong")) == 0
    board.visit("/grass/{bore}")
    expect gauge(board) == "0 of 0 grazing days left" and not board.is_visible("Feed standing now")
  })
}
