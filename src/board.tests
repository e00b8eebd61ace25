import test_tabs { css }
import server/scenarios { wait }
import ../share/days { between }
import ../share/feed { mob_of }
import ../share/price { Price }
import ./account { joined }
import ./fixtures { add_herd, offer_paddock, sample_listing }
import ./main { play }
import ./paddocks

with scenarios

test "the board shows each paddock's last day and daily cost for the chosen herd" with test_tabs {
  play(() => {
    (ann, bo) = (joined("ann"), joined("bo"))
    _ = offer_paddock(ann, "Bore", 1_100)
    _ = offer_paddock(ann, "Yard", 124)
    price = Price { amount: 0.80, basis: :grazing_day }
    _ = ann.send(Server.paddocks.offer(Listing {
      ..sample_listing("Creek", 5_000),
      open: between("03-10", "03-29"),
      price,
    }))

    _ = add_herd(bo, "Breeders", mob_of(41, 100, 3))  // 144 head, which eat 125 a day
    weaners = add_herd(bo, "Weaners", mob_of(20, 0, 0))

    tab = bo.open_tab("/")
    expect tab.texts(css(".paddock strong")) == ["Creek", "Bore", "Yard"]
    expect tab.texts(css(".until strong")) == ["29 Mar 2027", "8 Mar 2027"]
    expect tab.texts(css(".until small"))
      == ["The offer ends, with feed for 40 days", "The feed runs out"]
    expect tab.is_visible("Less than a day's feed")
    expect tab.texts(css(".length span")) == ["20 days from 10 Mar", "8 days from 1 Mar"]
    expect tab.texts(css(".agistment")) == ["$2,000.00", "$1,152.00"]
    expect tab.texts(css(".per-day strong")) == ["$100.00", "$144.00"]

    // Trucking turns the cheaper paddock into the dearer one.
    tab.type("Trucking to Creek", "$4,200")
    tab.press("enter")
    tab.type("Trucking to Bore", "500.10")
    tab.press("enter")
    tab.reload()
    expect tab.texts(css(".per-day strong")) == ["$310.00", "$206.51"]
    expect tab.texts(css(".per-day > :last-child")) == ["with trucking", "Cheapest"]

    // A quote is for one herd.
    tab.type("Herd", weaners)
    expect tab.texts(css(".length strong")) == ["110 days", "20 days", "12 days"]
    expect tab.value("Trucking to Bore") == ""
  })
}

test "the dates that an owner needs shorten the stay, and raise what trucking adds to a day"
    with test_tabs {
  play(() => {
    bo = joined("bo")
    bore = offer_paddock(joined("ann"), "Bore", 10_000)
    bo.send(Server.board.set_quote(add_herd(bo, "Cows", mob_of(0, 100, 0)), bore, 1_000))
    tab = bo.open_tab("/")
    expect tab.texts(css(".per-day strong")) == ["$110.00"]
    tab.type("Arriving from", "2027-04-01")
    tab.type("Needed until", "2027-04-10")
    expect tab.texts(css(".length span")) == ["10 days from 1 Apr"]
    expect tab.texts(css(".per-day strong")) == ["$200.00"]

    tab.type("Trucking to Bore", "lots")
    tab.press("enter")
    expect tab.is_visible("Enter an amount such as 4,200.")
    tab.type("Trucking to Bore", "")
    tab.press("enter")
    expect tab.texts(css(".per-day > *")) == ["$100.00", "before trucking"]

    // A day that has passed counts as today.
    tab.type("Arriving from", "2027-01-01")
    expect tab.texts(css(".length span")) == ["41 days from 1 Mar"]
    tab.type("Arriving from", "2027-09-01")
    expect tab.is_visible("Not free on those days")
  })
}

test "the board leaves out your own paddocks, and those that are withdrawn or over" with test_tabs {
  play(() => {
    (ann, bo) = (joined("ann"), joined("bo"))
    _ = offer_paddock(bo, "Home", 100)
    _ = offer_paddock(ann, "Bore", 100)
    ann.send(Server.paddocks.set_on_board(offer_paddock(ann, "Creek", 100), false))
    _ = ann.send(Server.paddocks.offer(Listing {
      ..sample_listing("Yard", 100),
      open: between("03-01", "03-01"),
    }))

    tab = bo.open_tab("/")
    expect tab.is_visible("Start with your herd")
    expect tab.texts(css(".card h2")) == ["Bore", "Yard"]
    tab.close()
    wait(6h)
    expect bo.send(Server.board.all(none)).offers.map(offer => offer.listing.name) == ["Bore"]
  })
}
