import test_tabs { css }
import server/scenarios { TestClient }
import ../share/days { between }
import ../share/feed { mob_of }
import ./account { joined, signed_in }
import ./board
import ./fixtures {
  accept_stay, add_herd, ask_for, edit_listing, offer_paddock, resize_herd, save_season,
  season_note, season_of, three_paddocks, wait_until,
}
import ./main { play }
import ./paddocks
import ./quotes
import ./stays

with scenarios

test "the days without grass are those from today on that have no agreed stay" {
  play(() => {
    farm = three_paddocks()
    (bo, herd) = (farm.bo, farm.herd)
    without_grass = bo.send(Server.seasons.mine())[0].without_grass
    expect without_grass == [between("03-01", "05-31")]

    // Neither a waiting request nor another herd's stay is grass.
    id = ask_for(bo, farm.ridge, herd, between("03-10", "03-20"))
    steers = add_herd(bo, "Steers", mob_of(0, 1, 0))
    accept_stay(farm.ann, ask_for(bo, farm.bore, steers, between("04-01", "04-05")))
    expect bo.send(Server.seasons.mine()).map(row => row.without_grass) == [without_grass]

    accept_stay(farm.di, id)
    accept_stay(farm.ann, ask_for(bo, farm.bore, herd, between("05-30", "06-05")))
    wait_until("03-09")
    expect bo.send(Server.seasons.mine())[0].without_grass
      == [between("03-09", "03-09"), between("03-21", "05-29")]
  })
}

// Sends a season from 1 March as a browser could, whether or not it fits the type.
fn post_season(owner: TestClient, herd_id: Str, last: Str, ids: [Text], shortest: Int) -> Int {
  span = `{"first":"2027-03-01","last":"LAST"}`.replace("LAST", last)
  season = "\{\"span\":{span},\"paddock_ids\":[{ids.join(",")}],\"shortest\":{shortest}}"
  body = "\{\"herd_id\":\"{herd_id}\",\"change\":\{\"now\":{season}}}"
  owner.post("/_calls/seasons/save", body).status()
}

test "a season has up to six paddocks and 366 days, and a shortest stay of a day at least" {
  play(() => {
    (ann, bo) = (joined("ann"), joined("bo"))
    ids = List.filled_by(7, i => "\"{offer_paddock(ann, "Paddock {i}", 100)}\"")
    herd = add_herd(bo, "Cows", mob_of(0, 100, 0))
    expect post_season(bo, herd, "2028-02-29", ids, 1) == 400
    expect post_season(bo, herd, "2028-03-01", ids[..6], 1) == 400
    expect post_season(bo, herd, "2027-02-28", ids[..6], 1) == 400
    expect post_season(bo, herd, "2028-02-29", ids[..6], 0) == 400
    expect season_of(bo, herd) is none
    expect post_season(bo, herd, "2028-02-29", ids[..6], 1) == 200
    expect season_of(bo, herd)?.span.days() == 366
  })
}

test "only a paddock that's on the board can be ticked, but it can stay ticked once it has left" {
  play(() => {
    farm = three_paddocks()
    (bo, herd, season) = (farm.bo, farm.herd, farm.season)
    farm.cy.send(Server.paddocks.set_on_board(farm.river, false))
    farm.di.send(Server.paddocks.set_on_board(farm.ridge, false))
    for id in [copy farm.ridge, offer_paddock(bo, "Home", 100), "nowhere"] {
      expect save_season(bo, herd, Season { ..season, paddock_ids: [id] }) fails e
        and e.message == "One of those paddocks isn't on the board."
    }

    save_season(bo, herd, Season { ..season, shortest: 3 })
    expect season_of(bo, herd) == Season { ..season, shortest: 3 }
  })
}

test "a season outlasts an edit of its herd, and changing or clearing it changes no stay" {
  play(() => {
    farm = three_paddocks()
    (bo, herd) = (farm.bo, farm.herd)
    resize_herd(bo, herd, mob_of(0, 90, 0))
    expect season_of(bo, herd) == farm.season
    accept_stay(farm.ann, ask_for(bo, farm.bore, herd, between("03-01", "03-31")))
    _ = ask_for(bo, farm.river, herd, between("04-01", "04-30"))
    before = bo.send(Server.stays.mine())

    later = Season { span: between("07-01", "07-31"), paddock_ids: [] }
    save_season(bo, herd, later)
    expect bo.send(Server.seasons.clear(herd, Seen.of(some(farm.season)))) fails _
    bo.send(Server.seasons.clear(herd, Seen.of(some(later))))
    expect season_of(bo, herd) is none and bo.send(Server.stays.mine()) == before
  })
}

test "neither a landholder nor an admin can read or change an owner's season or quotes" {
  play(() => {
    farm = three_paddocks()
    saved = some(farm.season)
    for other in [copy farm.ann, signed_in("admin")] {
      expect other.send(Server.seasons.mine()).is_empty()
      expect other.send(
        Server.quotes.set_one_way_quote(farm.herd, farm.bore, farm.river, 1)
      ) fails e and e.kind is :not_found
      expect other.send(Server.seasons.save(farm.herd, Edit.of(saved, saved))) fails e
        and e.kind is :not_found
      expect other.send(Server.seasons.clear(farm.herd, Seen.of(saved))) fails e
        and e.kind is :not_found
    }
  })
}

test "an owner enters a season, changes it and clears it" with test_tabs {
  play(() => {
    (ann, bo) = (joined("ann"), joined("bo"))
    (bore, creek) = (offer_paddock(ann, "Bore", 6_000), offer_paddock(ann, "Creek", 900))
    herd = add_herd(bo, "Cows", mob_of(0, 100, 0))
    expect season_note(bo).is_empty()
    tab = bo.open_tab("/herds")
    tab.click("Plan a season for Cows")
    expect tab.value("Shortest stay worth trucking to") == "7"
    tab.type("First day", "2027-03-01")
    tab.type("Last day", "2027-05-31")
    tab.click("Tick Bore")
    tab.click("Tick Creek")
    tab.click("Save season")
    expect season_of(bo, herd)
      == Season { span: between("03-01", "05-31"), paddock_ids: [bore, creek], shortest: 7 }
    expect season_note(bo) == ["No grass is agreed for 1 Mar to 31 May 2027."]

    // The owner doesn't learn what a paddock is called once it's off the board.
    ann.send(Server.paddocks.set_on_board(creek, false))
    edit_listing(ann, creek, listed => { listed.name = "Secret" })
    accept_stay(ann, ask_for(bo, bore, herd, between("03-01", "03-10")))
    tab.click("Change season")
    tab.click("Creek has left the board")
    tab.type("Last day", "2027-03-10")
    tab.click("Save season")
    expect season_of(bo, herd) == Season { span: between("03-01", "03-10"), paddock_ids: [bore] }
    expect season_note(bo) == ["Every day to come has an agreed stay."]
    wait_until("03-11")
    expect season_note(bo) == ["It's over."]

    tab.visit("/herds/{herd}/season")
    tab.click("Clear season")
    tab.click("Yes, clear it")
    expect season_note(bo).is_empty()
  })
}

test "the form says why a season is refused" with test_tabs {
  play(() => {
    (ann, bo) = (joined("ann"), joined("bo"))
    for number in 1..=7 { _ = offer_paddock(ann, "Paddock {number}", 100) }
    herd = add_herd(bo, "Cows", mob_of(0, 100, 0))
    tab = bo.open_tab("/herds/{herd}/season")
    tab.type("First day", "2027-03-01")
    tab.type("Last day", "2028-03-01")
    tab.click("Save season")
    expect tab.has_text(css("form"), "A season can have 366 days at most.")
    tab.type("Last day", "2027-02-28")
    tab.click("Save season")
    expect tab.has_text(css("form"), "The last day can't be before the first.")
    tab.type("Last day", "2028-02-29")
    tab.type("Shortest stay worth trucking to", "0")
    tab.click("Save season")
    expect tab.has_text(css("form"), "Enter a whole number of days, 1 at least.")
    tab.type("Shortest stay worth trucking to", "1")
    for number in 1..=7 { tab.click("Tick Paddock {number}") }
    tab.click("Save season")
    expect tab.has_text(css("form"), "Tick up to six paddocks.") and season_of(bo, herd) is none
    tab.click("Tick Paddock 3")
    tab.click("Save season")
    expect season_of(bo, herd)?.paddock_ids.size == 6
  })
}

test "a herd has no season to begin with, and keeps its quotes whatever happens to one" {
  play(() => {
    bo = joined("bo")
    (bore, herd) =
      (offer_paddock(joined("ann"), "Bore", 100), add_herd(bo, "Cows", mob_of(0, 1, 0)))
    bo.send(Server.quotes.set_quote(herd, bore, 4_000))
    expect season_of(bo, herd) is none
    season = Season { span: between("03-01", "03-31"), paddock_ids: [bore] }
    save_season(bo, herd, season)
    bo.send(Server.seasons.clear(herd, Seen.of(some(season))))
    expect bo.send(Server.board.one(bore, herd)).offer.quote == 4_000
  })
}
