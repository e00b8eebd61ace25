import test_tabs { BrowserTab, css }
import server/scenarios { wait }
import ../share/days { between }
import ../share/feed { mob_of }
import ./account { joined, signed_in }
import ./fixtures { accept_stay, add_herd, ask_for, edit_listing, offer_paddock, sample_listing }
import ./main { play }
import ./people { invited }
import ./stays

with scenarios

fn fill_in_paddock(tab: BrowserTab) {
  tab.type("Paddock name", "Bore Paddock")
  tab.type("Property and district", "Boulia, Qld")
  tab.type("Feed, in grazing days", "12,000")
  tab.type("Open from", "2027-03-10")
  tab.type("Open until", "2027-08-31")
  tab.type("Price ($)", "6.50")
}

test "a landholder offers a paddock, once, whatever the network does" with test_tabs {
  play(() => {
    tab = joined("ann").open_tab("/paddocks")
    expect tab.is_visible("Got more grass than cattle?")
    tab.click("Offer a paddock")
    fill_in_paddock(tab)
    tab.set_network(each(:ok, :lost_reply(1)))
    tab.click("Put it on the board")
    wait(45s)
    tab.visit("/paddocks")
    expect tab.texts(css(".card h2")) == ["Bore Paddock"]
    expect tab.is_visible("10 Mar to 31 Aug 2027") and tab.is_visible("$6.50 per head per week")
  })
}

test "a mistake in an offer is explained, and what was typed stays" with test_tabs {
  play(() => {
    tab = joined("ann").open_tab("/paddocks/new")
    fill_in_paddock(tab)
    tab.type("Open until", "2027-03-09")
    tab.click("Put it on the board")
    expect tab.has_text(css("form"), "The last day can't be before the first.")
    tab.type("Open from", "2027-01-01")
    tab.type("Open until", "2027-02-28")
    tab.click("Put it on the board")
    expect tab.has_text(css("form"), "That day has already passed.")
    expect tab.value("Paddock name") == "Bore Paddock"
  })
}

fn describing(description: Str) -> Edit<Listing> {
  was = sample_listing("Bore")
  Edit.of(was, Listing { ..was, description })
}

test "a listing isn't turned into other ground while a request is waiting or a stay isn't over" {
  play(() => {
    (ann, bo) = (joined("ann"), joined("bo"))
    bore = offer_paddock(ann, "Bore", 100)
    id = ask_for(bo, bore, add_herd(bo, "Cows", mob_of(0, 1, 0)), between("03-01", "03-02"))
    if each(false, true) { accept_stay(ann, id) }
    wait(24h)
    expect edit_listing(ann, bore, listed => { listed.name = "Creek" }) fails e
      and e.message.contains("isn't over")
    expect edit_listing(ann, bore, listed => { listed.location = "Winton, Qld" }) fails e
      and e.message.contains("isn't over")
    expect offer_paddock(ann, "Bore", 100) fails e and e.message.contains("already have")
    _ = ann.send(Server.paddocks.update(bore, describing("New yards")))

    wait(24h)
    edit_listing(ann, bore, listed => { (listed.name, listed.location) = ("Creek", "Winton, Qld") })
  })
}

test "a request is stopped once if the listing became other ground under the owner's eyes"
    with test_tabs {
  play(() => {
    (ann, bo) = (joined("ann"), joined("bo"))
    bore = offer_paddock(ann, "Bore", 100)
    tab = bo.open_tab("/grass/{bore}?herd={add_herd(bo, "Cows", mob_of(0, 1, 0))}")
    edit_listing(ann, bore, listed => { listed.location = "Winton, Qld" })
    wait(15s)
    tab.click("Request these dates")
    expect bo.send(Server.stays.mine()).is_empty()
    tab.click("Request these dates")
    expect bo.send(Server.stays.mine()).map(stay => stay.location) == ["Winton, Qld"]
  })
}

test "a landholder edits a paddock, and takes it off the board and back" with test_tabs {
  play(() => {
    ann = joined("ann")
    _ = offer_paddock(ann, "Bore", 100)
    tab = ann.open_tab("/paddocks")
    tab.click("Bore")
    tab.click("Edit")
    tab.type("Price ($)", "1.20")
    tab.type("Charged", "grazing_day")
    tab.click("Save")
    expect tab.is_visible("$1.20 per grazing day")
    tab.click("Take off the board")
    tab.click("My paddocks")
    expect tab.is_visible("Off the board")
    tab.click("Bore")
    tab.click("Put back on the board")
    tab.click("My paddocks")
    expect not tab.is_visible("Off the board")
  })
}

test "an edit from an old screen, or from someone else, saves nothing" {
  play(() => {
    (ann, bo) = (joined("ann"), joined("bo"))
    id = offer_paddock(ann, "Bore", 100)
    change = describing("Old yards")
    expect bo.send(Server.paddocks.update(id, change)) fails e and e.kind is :not_found
    expect bo.send(Server.paddocks.set_on_board(id, false)) fails e and e.kind is :not_found
    _ = ann.send(Server.paddocks.update(id, describing("New yards")))
    expect ann.send(Server.paddocks.update(id, change)) fails e and e.code == "changed_elsewhere"
    expect ann.send(Server.paddocks.one(id)).listing.description == "New yards"
  })
}

test "disabling a landholder takes their paddocks off the board" {
  play(() => {
    ((ann, ann_id), admin) = (invited("ann"), signed_in("admin"))
    id = offer_paddock(ann, "Bore", 100)
    for is_disabled in [true, false] { admin.send(Server.people.set_disabled(ann_id, is_disabled)) }
    expect not signed_in("ann").send(Server.paddocks.one(id)).is_on_board
  })
}

test "a landholder sees the feed that's left, the calendar and the income of each paddock"
    with test_tabs {
  play(() => {
    (ann, bo) = (joined("ann"), joined("bo"))
    listed = Listing { ..sample_listing("Bore"), open: between("03-01", "04-09") }
    bore = ann.send(Server.paddocks.offer(listed, 1_000))
    (creek, herd) = (offer_paddock(ann, "Creek", 500), add_herd(bo, "Cows", mob_of(10, 20, 0)))
    accept_stay(ann, ask_for(bo, bore, herd, between("03-11", "03-20")))
    accept_stay(ann, ask_for(bo, creek, herd, between("05-01", "05-01")))
    _ = ask_for(bo, bore, herd, between("03-31", "04-01"))

    tab = ann.open_tab("/paddocks")
    expect tab.texts(css(".feed p"))
      == ["750 of 1,000 grazing days left", "475 of 500 grazing days left"]
    expect tab.texts(css("main .badge")) == ["1 to answer"]
    tab.click("Bore")
    expect tab.texts(css("aside dd")).last() == "$300.00" and tab.count(css(".stay-list li")) == 2
    expect tab.attribute(css(".gauge div"), "style") == "width: 75%;"
    expect tab.attribute(css(".band.agreed"), "style") == "left: 25%; width: 25%;"
    expect tab.attribute(css(".band.proposed"), "style") == "left: 75%; width: 5%;"
  })
}
