import test_tabs { BrowserTab, css }
import server/scenarios { anonymous }
import ./account { joined, signed_in }
import ./fixtures { offer_paddock, sample_listing }
import ./main { play }
import ./people { invited }

with scenarios

fn fill_in_paddock(tab: BrowserTab) {
  tab.type("Paddock name", "Bore Paddock")
  tab.type("Property and district", "Boulia, Qld")
  tab.type("Feed, in grazing days", "12000")
  tab.type("Open from", "2027-03-10")
  tab.type("Open until", "2027-08-31")
  tab.type("Price ($)", "6.50")
}

test "a landholder offers a paddock, once, whatever the network does" with test_tabs {
  play(() => {
    tab = joined("ann").open_tab("/paddocks")
    expect tab.is_visible("Got more grass than cattle?")
    tab.click("Offer a paddock")
    fill_in_paddock(tab)
    tab.set_network(each(:ok, :lost_reply(1)))
    tab.click("Put it on the board")
    scenarios.wait(45s)
    tab.visit("/paddocks")
    expect tab.texts(css(".card h2")) == ["Bore Paddock"]
    expect tab.is_visible("10 Mar to 31 Aug 2027") and tab.is_visible("$6.50 per head per week")
  })
}

test "a mistake in an offer is explained, and what was typed stays" with test_tabs {
  play(() => {
    tab = joined("ann").open_tab("/paddocks/new")
    fill_in_paddock(tab)
    tab.type("Open until", "2027-03-09")
    tab.click("Put it on the board")
    expect tab.has_text(css("form"), "The last day can't be before the first.")
    tab.type("Open from", "2027-01-01")
    tab.type("Open until", "2027-02-28")
    tab.click("Put it on the board")
    expect tab.has_text(css("form"), "That day has already passed.")
    expect tab.value("Paddock name") == "Bore Paddock"
  })
}

test "a landholder can't list the same ground twice, but a neighbour can use its name" {
  play(() => {
    (ann, bo) = (joined("ann"), joined("bo"))
    _ = offer_paddock(ann, "Bore", 100)
    expect offer_paddock(ann, " BORE ", 100) fails e and e.message.contains("already have")
    _ = offer_paddock(bo, "Bore", 100)
    expect ann.send(Server.paddocks.mine()).size == 1
    expect anonymous().send(Server.paddocks.mine()) fails e and e.kind is :signed_out
  })
}

test "a landholder edits a paddock, and takes it off the board and back" with test_tabs {
  play(() => {
    ann = joined("ann")
    _ = offer_paddock(ann, "Bore", 100)
    tab = ann.open_tab("/paddocks")
    tab.click("Edit Bore")
    tab.type("Price ($)", "1.20")
    tab.type("Charged", "grazing_day")
    tab.click("Save")
    expect tab.is_visible("$1.20 per grazing day")
    tab.click("Take off the board")
    expect tab.is_visible("Off the board")
    tab.click("Put back on the board")
    expect not tab.is_visible("Off the board")
  })
}

test "an edit from an old screen, or from someone else, saves nothing" {
  play(() => {
    (ann, bo) = (joined("ann"), joined("bo"))
    id = offer_paddock(ann, "Bore", 100)
    change = Edit.of(sample_listing("Bore", 100), sample_listing("Bore", 300))
    expect bo.send(Server.paddocks.update(id, change)) fails e and e.kind is :not_found
    expect bo.send(Server.paddocks.set_on_board(id, false)) fails e and e.kind is :not_found
    _ = ann.send(
      Server.paddocks.update(id, Edit.of(sample_listing("Bore", 100), sample_listing("Bore", 200)))
    )
    expect ann.send(Server.paddocks.update(id, change)) fails e and e.code == "changed_elsewhere"
    expect ann.send(Server.paddocks.one(id)).listing.feed == 200
  })
}

test "disabling a landholder takes their paddocks off the board" {
  play(() => {
    ((ann, ann_id), admin) = (invited("ann"), signed_in("admin"))
    id = offer_paddock(ann, "Bore", 100)
    for is_disabled in [true, false] { admin.send(Server.people.set_disabled(ann_id, is_disabled)) }
    expect not signed_in("ann").send(Server.paddocks.one(id)).is_on_board
  })
}
