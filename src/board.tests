import test_tabs { css }
import server/scenarios { wait }
import ../share/days { between }
import ../share/feed { mob_of }
import ../share/price { Price }
import ./account { joined }
import ./fixtures { accept_stay, add_herd, agreed_deal, ask_for, offer_paddock, sample_listing }
import ./main { play }
import ./paddocks
import ./quotes
import ./stays

with scenarios

test "the board shows each paddock's last day and daily cost for the chosen herd" with test_tabs {
  play(() => {
    (ann, bo) = (joined("ann"), joined("bo"))
    _ = offer_paddock(ann, "Bore", 1_100)
    _ = offer_paddock(ann, "Yard", 124)
    price = Price { amount: 0.80, basis: :grazing_day }
    listed = Listing { ..sample_listing("Creek"), open: between("03-10", "03-29"), price }
    _ = ann.send(Server.paddocks.offer(listed, 5_000))
    _ = add_herd(bo, "Breeders", mob_of(41, 100, 3))  // 144 head, which eat 125 a day
    weaners = add_herd(bo, "Weaners", mob_of(20, 0, 0))

    tab = bo.open_tab("/")
    expect tab.texts(css(".paddock strong")) == ["Creek", "Bore", "Yard"]
    expect tab.texts(css(".until strong")) == ["29 Mar 2027", "8 Mar 2027"]
    expect tab.texts(css(".until small"))
      == ["The offer ends, with feed for 40 days", "The feed runs out"]
    expect tab.is_visible("Less than a day's feed")
    expect tab.texts(css(".length span")) == ["20 days from 10 Mar", "8 days from 1 Mar"]
    expect tab.texts(css(".agistment")) == ["$2,000.00", "$1,152.00"]
    expect tab.texts(css(".per-day strong")) == ["$100.00", "$144.00"]

    // Trucking turns the cheaper paddock into the dearer one.
    tab.type("Trucking to Creek", "$4,200")
    tab.press("enter")
    tab.type("Trucking to Bore", "500.10")
    tab.press("enter")
    tab.reload()
    expect tab.texts(css(".per-day strong")) == ["$310.00", "$206.51"]
    expect tab.texts(css(".per-day > :last-child")) == ["with trucking", "Cheapest"]

    // A quote is for one herd.
    tab.type("Herd", weaners)
    expect tab.texts(css(".length strong")) == ["110 days", "20 days", "12 days"]
    expect tab.value("Trucking to Bore") == ""
  })
}

test "the dates that an owner needs shorten the stay, and raise what trucking adds to a day"
    with test_tabs {
  play(() => {
    bo = joined("bo")
    bore = offer_paddock(joined("ann"), "Bore", 10_000)
    bo.send(Server.quotes.set_quote(add_herd(bo, "Cows", mob_of(0, 100, 0)), bore, 1_000))
    tab = bo.open_tab("/")
    expect tab.texts(css(".per-day strong")) == ["$110.00"]
    tab.type("Arriving from", "2027-04-01")
    tab.type("Needed until", "2027-04-10")
    expect tab.texts(css(".length span")) == ["10 days from 1 Apr"]
    expect tab.texts(css(".per-day strong")) == ["$200.00"]

    tab.type("Trucking to Bore", "lots")
    tab.press("enter")
    expect tab.is_visible("Enter an amount such as 4,200.")
    tab.type("Trucking to Bore", "")
    tab.press("enter")
    expect tab.texts(css(".per-day > *")) == ["$100.00", "before trucking"]

    // A day that has passed counts as today.
    tab.type("Arriving from", "2027-01-01")
    expect tab.texts(css(".length span")) == ["41 days from 1 Mar"]
    tab.type("Arriving from", "2027-09-01")
    expect tab.is_visible("Not free on those days")
  })
}

test "the board says what ends a stay that the feed doesn't, and the form when there's no room"
    with test_tabs {
  play(() => {
    (bore, cy) = (agreed_deal(between("03-21", "03-30"), cows: 50).bore, joined("cy"))
    _ = add_herd(cy, "Cows", mob_of(0, 100, 0))
    tab = cy.open_tab("/")
    expect tab.texts(css(".until > *, .agistment"))
      == ["20 Mar 2027", "Then booked, with feed for 175 days", "$2,000.00"]
    tab.type("Needed until", "2027-03-10")
    expect tab.texts(css(".until > *, .agistment"))
      == ["10 Mar 2027", "As long as you need, with feed for 175 days", "$1,000.00"]

    tab.visit("/grass/{bore}")
    tab.type("First day", "2027-09-01")
    tab.type("Last day", "2027-09-10")
    expect tab.is_visible("Those dates don't fit, and there's no room for this herd after them.")
  })
}

test "no paddock is the cheapest until two have quotes, and both are if they tie" with test_tabs {
  play(() => {
    (ann, bo) = (joined("ann"), joined("bo"))
    bore = offer_paddock(ann, "Bore", 18_000)
    _ = offer_paddock(ann, "Creek", 10_000)
    bo.send(Server.quotes.set_quote(add_herd(bo, "Cows", mob_of(0, 100, 0)), bore, 1_800))
    tab = bo.open_tab("/")
    expect tab.texts(css(".per-day > *"))
      == ["$110.00", "with trucking", "$100.00", "before trucking"]
    tab.type("Trucking to Creek", "1,000")
    tab.press("enter")
    expect tab.texts(css(".per-day > *")) == ["$110.00", "Cheapest", "$110.00", "Cheapest"]
  })
}

test "the board leaves out your own paddocks, and those that are withdrawn or over" with test_tabs {
  play(() => {
    (ann, bo) = (joined("ann"), joined("bo"))
    _ = offer_paddock(bo, "Home", 100)
    _ = offer_paddock(ann, "Bore", 100)
    ann.send(Server.paddocks.set_on_board(offer_paddock(ann, "Creek", 100), false))
    listed = Listing { ..sample_listing("Yard"), open: between("03-01", "03-01") }
    _ = ann.send(Server.paddocks.offer(listed, 100))
    tab = bo.open_tab("/")
    expect tab.is_visible("Start with your herd")
    expect tab.texts(css(".card h2")) == ["Bore", "Yard"]
    tab.close()
    wait(6h)
    expect bo.send(Server.board.all(none)).offers.map(offer => offer.listing.name) == ["Bore"]
  })
}

test "an owner sees what's taken, is told what would fit, and requests it" with test_tabs {
  play(() => {
    (ann, bo, cy) = (joined("ann"), joined("bo"), joined("cy"))
    bore = offer_paddock(ann, "Bore", 1_000)
    accept_stay(
      ann,
      ask_for(cy, bore, add_herd(cy, "Steers", mob_of(0, 20, 0)), between("03-01", "03-10")),
    )
    _ = add_herd(bo, "Calves", mob_of(10, 0, 0))
    herd = add_herd(bo, "Cows", mob_of(0, 30, 0))

    // Cy's stay leaves 800, which is 26 whole days for 30 cows.
    tab = bo.open_tab("/?herd={herd}&from=2027-03-05")
    expect tab.texts(css(".length span")) == ["26 days from 11 Mar"]
    tab.click("Bore")
    expect tab.is_visible("The feed would last Cows 26 days")
    expect (tab.value("First day"), tab.value("Last day")) == ("2027-03-11", "2027-04-05")
    expect tab.attribute(css(".band.taken"), "aria-label") == "Another owner: 1 Mar to 10 Mar 2027"

    tab.type("First day", "2027-03-10")
    expect tab.is_visible("Those dates don't fit. The nearest that do are 11 Mar to 5 Apr 2027.")
    tab.click("Request these dates")
    expect tab.is_visible("Another owner's herd has the paddock on some of those days.")

    tab.type("First day", "2027-03-30")
    tab.type("Trucking quote", "1,000")
    tab.press("enter")
    expect bo.send(Server.stays.mine()).is_empty()
    expect tab.texts(css(".tally dd"))
      == ["7 days, using 210 grazing days", "$210.00", "$1,000.00", "$1,210.00", "$172.86"]
    tab.click("Request these dates")
    expect bo.send(Server.stays.mine()).map(stay => stay.requested.span)
      == [between("03-30", "04-05")]
  })
}

test "a paddock that's off the board is shown only to those who asked for it, with no form"
    with test_tabs {
  play(() => {
    (ann, bo) = (joined("ann"), joined("bo"))
    bore = offer_paddock(ann, "Bore", 1_000)
    _ = ask_for(bo, bore, add_herd(bo, "Cows", mob_of(0, 1, 0)), between("03-01", "03-10"))
    ann.send(Server.paddocks.set_on_board(bore, false))
    tab = bo.open_tab("/grass/{bore}")
    expect tab.is_visible("That paddock has been taken off the board.")
      and not tab.is_visible("Request these dates")
    expect joined("cy").open_tab("/grass/{bore}").is_visible("That paddock isn't on the board.")
  })
}

test "a herd that's booked somewhere is shown its next paddock from the day after" with test_tabs {
  play(() => {
    (ann, bo) = (joined("ann"), joined("bo"))
    (bore, herd) = (offer_paddock(ann, "Bore", 200), add_herd(bo, "Cows", mob_of(0, 10, 0)))
    _ = offer_paddock(ann, "Creek", 400)
    accept_stay(ann, ask_for(bo, bore, herd, between("03-01", "03-10")))
    tab = bo.open_tab("/")
    expect tab.texts(css(".length span")) == ["40 days from 11 Mar", "10 days from 11 Mar"]
    expect tab.attribute(css("tr:has([aria-label='Trucking to Bore']) .gauge div"), "style")
      == "width: 25%;"
    tab.click("Creek")
    expect tab.attribute(css(".band.elsewhere"), "aria-label")
      == "Your herd is booked: 1 Mar to 10 Mar 2027"

    tab.click("Back to the board")
    expect tab.has_text(css(".alert"), "This herd is booked for 1 Mar to 10 Mar 2027,")
    tab.click("Look from 11 Mar 2027")
    expect tab.value("Arriving from") == "2027-03-11" and tab.count(css(".alert")) == 0
  })
}

test "a long board has pages, and can be searched by district" with test_tabs {
  play(() => {
    (ann, bo) = (joined("ann"), joined("bo"))
    for number in 1..=200 { _ = offer_paddock(ann, "Paddock {number}", 100 + number) }
    listed = Listing { ..sample_listing("Gidgee"), location: "Winton, Qld" }
    _ = ann.send(Server.paddocks.offer(listed, 10))
    _ = add_herd(bo, "Cows", mob_of(0, 2, 0))
    tab = bo.open_tab("/")
    expect tab.count(css(".paddock")) < 200
      and tab.texts(css(".paddock strong"))[0] == "Paddock 200"
    tab.type(css("input[type=search]"), "winton")
    wait(1s)
    expect tab.texts(css(".paddock strong")) == ["Gidgee"]
  })
}
