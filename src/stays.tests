// The stay screens, with both sides looking at once.
import test_tabs { css }
import server/scenarios { TestClient, becomes_true, wait }
import ../share/days { between }
import ../share/feed { mob_of }
import ../share/season { Season }
import ./account { joined }
import ./fixtures {
  accept_stay, add_herd, ask_for, feed_left, offer_paddock, requested_deal, save_season, seen_by,
  stay_of, texts_at, wait_until,
}
import ./main { play }
import ./quotes

with scenarios, test_tabs

test "a landholder accepts a request, and each side sees its own figures" {
  play(() => {
    (ann, bo) = (joined("ann"), joined("bo"))
    (bore, herd) = (offer_paddock(ann, "Bore", 2_000), add_herd(bo, "Breeders", mob_of(41, 100, 3)))
    bo.send(Server.quotes.set_quote(herd, bore, 555))
    holder = ann.open_tab("/stays")
    expect holder.is_visible("No stays yet")
    owner = bo.open_tab("/stays/{ask_for(bo, bore, herd, between("03-05", "03-14"))}")
    expect owner.is_visible("You've requested these dates") and not owner.is_visible("Accept")

    expect becomes_true(15s, () => holder.texts(css("nav .badge")) == ["1"])
    expect holder.texts(css("li small")) == ["5 Mar to 14 Mar 2027 · 144 head · bo's cattle"]
    holder.click("Breeders at Bore")
    expect holder.is_visible("41 calves at 0.5, 100 cows at 1, 3 bulls at 1.5")
    holder.set_network(each(:ok, :lost_reply(1)))
    holder.click("Accept")
    wait(45s)
    expect holder.count(css("nav .badge")) == 0
      and holder.texts(css("aside dd")) == ["750 grazing days"]

    stay: List<Text> = ["10 days, using 1,250 grazing days", "$7.00 per head per week", "$1,440.00"]
    expect holder.texts(css(".tally dd")) == stay
    expect owner.texts(css(".tally dd")) == stay + ["$555.00", "$1,995.00", "$199.50"]
    expect owner.is_visible("Booked") and owner.is_visible("What's agreed")
  })
}

test "when a request no longer fits, the landholder is offered the part that does" {
  play(() => {
    (ann, bo, cy) = (joined("ann"), joined("bo"), joined("cy"))
    bore = offer_paddock(ann, "Bore", 1_000)
    id = ask_for(bo, bore, add_herd(bo, "Cows", mob_of(0, 30, 0)), between("03-05", "03-31"))
    accept_stay(
      ann,
      ask_for(cy, bore, add_herd(cy, "Steers", mob_of(0, 100, 0)), between("03-01", "03-06")),
    )

    holder = ann.open_tab("/stays/{id}")
    expect holder.has_text(css(".alert"), "Another owner's herd")
      and not holder.is_visible("Accept")
    expect holder.attribute(css(".band.taken"), "aria-label")
      == "Another owner: 1 Mar to 6 Mar 2027"
    holder.click("Offer a shorter stay")
    expect (holder.value("First day"), holder.value("Last day")) == ("2027-03-07", "2027-03-19")
    expect holder.is_visible("13 days, using 390 grazing days, for $390.00")
    holder.click("Send the offer")
    expect holder.is_visible("You've offered a shorter stay") and holder.count(css("dialog")) == 0

    owner = bo.open_tab("/stays/{id}")
    expect owner.is_visible(
      "The request was for 5 Mar to 31 Mar 2027. Nothing is booked until you accept."
    )
    owner.click("Accept")
    expect owner.texts(css(".legs strong")) == ["7 Mar to 19 Mar 2027"]
      and feed_left(bo, bore) == 10
  })
}

test "Accept is stopped once if the offer changed under the owner's eyes" {
  play(() => {
    (ann, bo) = (joined("ann"), joined("bo"))
    id = ask_for(
      bo,
      offer_paddock(ann, "Bore", 1_000),
      add_herd(bo, "Cows", mob_of(0, 1, 0)),
      between("03-05", "03-31"),
    )
    ann.send(Server.moves.offer_shorter(seen_by(ann, id), between("03-05", "03-30")))
    tab = bo.open_tab("/stays/{id}")
    ann.send(Server.moves.offer_shorter(seen_by(ann, id), between("03-05", "03-06")))
    wait(15s)
    tab.click("Accept")
    expect tab.has_text(css("body"), "has changed since") and stay_of(bo, id).agreed.is_empty()
    tab.click("Accept")
    expect stay_of(bo, id).stage is :booked
  })
}

test "the days that another owner has can be read with only a keyboard" {
  play(() => {
    (ann, bo, cy) = (joined("ann"), joined("bo"), joined("cy"))
    bore = offer_paddock(ann, "Bore", 1_000)
    accept_stay(
      ann,
      ask_for(cy, bore, add_herd(cy, "Steers", mob_of(0, 1, 0)), between("04-03", "04-17")),
    )
    tab = bo.open_tab("/grass/{bore}?herd={add_herd(bo, "Cows", mob_of(0, 1, 0))}")
    tab.press_in("Trucking quote", "tab")
    wait(1s)
    expect tab.texts(css("[role=tooltip]")) == ["Another owner: 3 Apr to 17 Apr 2027"]
  })
}

test "stays are listed by whose turn it is, and can be declined or withdrawn" {
  play(() => {
    (ann, bo) = (joined("ann"), joined("bo"))
    bore = offer_paddock(ann, "Bore", 1_000)
    ids = ["A", "B", "C", "D", "E"].map(
      name => ask_for(bo, bore, add_herd(bo, name, mob_of(0, 1, 0)), between("03-01", "03-09"))
    )
    accept_stay(ann, ids[0])
    ann.send(Server.moves.offer_shorter(seen_by(ann, ids[1]), between("03-01", "03-02")))
    holder = ann.open_tab("/stays/{ids[2]}")
    holder.click("Decline")
    holder.click("Yes, decline")
    owner = bo.open_tab("/stays/{ids[3]}")
    owner.click("Withdraw")
    owner.click("Yes, withdraw")
    expect owner.is_visible("Nothing is booked.")

    owner.visit("/stays")
    expect owner.texts(css("nav .badge")) == ["1"]
    expect owner.texts(css("section h2, li strong, li .badge")) == [
      "Waiting for your answer", "B at Bore", "Shorter stay offered",
      "Waiting for their answer", "E at Bore", "Requested",
      "Agreed", "A at Bore", "Grazing now",
      "Past", "D at Bore", "Withdrawn", "C at Bore", "Declined",
    ]
  })
}

test "a request that nobody answers can't be accepted after its first day, and then lapses" {
  play(() => {
    ann = requested_deal(between("03-02", "03-05")).ann
    wait_until("03-03")
    tab = ann.open_tab("/stays")
    expect tab.texts(css("section h2, li .warning:not(.badge)"))
      == ["Waiting for your answer", "The first day has already passed."]
    tab.click("Cows at Bore")
    expect tab.has_text(css(".proposal"), "This can't be accepted as it stands.")
    expect tab.texts(css(".proposal button")) == ["Offer a shorter stay", "Decline"]
    tab.close()

    wait_until("03-06")
    expect texts_at(ann, "/stays", css("section h2, li .badge")) == ["Past", "Lapsed"]
  })
}

// Bo has asked Ann for a paddock, and also offers one. Returns the addresses of Bo's screens.
fn bos_screens(ann: TestClient, bo: TestClient) -> List<Text> {
  name = "The long paddock behind the old shearing shed on the river"
  (bore, herd) =
    (offer_paddock(ann, name, 100_000_000), add_herd(bo, name, mob_of(50_000, 50_000, 50_000)))
  id = ask_for(bo, bore, herd, between("03-05", "08-31"))
  accept_stay(ann, id)
  creek = offer_paddock(ann, "{name}s", 100_000_000)
  bo.send(Server.quotes.set_quote(herd, bore, 10_000_000))
  save_season(bo, herd, Season {
    span: between("03-01", "09-30"),
    paddock_ids: [bore, creek],
    shortest: 1,
  })

  [
    "/",
    "/grass/{bore}",
    "/stays",
    "/stays/{id}",
    "/herds",
    "/herds/{herd}",
    "/paddocks",
    "/paddocks/{offer_paddock(bo, name, 5)}",
    "/paddocks/new",
    "/herds/{herd}/season",
    "/herds/{herd}/plan",
  ]
}

test "every screen fits a phone, even with long names and the largest numbers" {
  set_time_limit(2m)
  play(() => {
    (ann, bo) = (joined("ann"), joined("bo"))
    tab = bo.open_tab("/account")
    tab.resize(360, 740)
    for address in bos_screens(ann, bo) {
      tab.visit(address)
      expect tab.count(css("main h1")) == 1 and tab.is_visible("Your account")
      expect not tab.overflows_horizontally(css("html"))
    }
  })
}

test "the keyboard can reach every tooltip on every screen" {
  play(() => {
    (ann, bo) = (joined("ann"), joined("bo"))
    tab = bo.open_tab("/account")
    for address in bos_screens(ann, bo) {
      tab.visit(address)
      expect tab.count(css("main [data-tip]:not(a, button, input, [tabindex='0'])")) == 0
    }
  })
}

test "clicking and typing at random breaks no screen" {
  set_time_limit(2m)
  play(() => {
    (ann, bo) = (joined("ann"), joined("bo"))
    bo.open_tab(bos_screens(ann, bo)[each(0..11)]).run_random_steps(30)
  })
}
