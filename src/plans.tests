// The plan that the server sends for a saved season, as the stays, the board and the herd change.
import calls
import test_tabs
import server/scenarios
import ../share/days { between }
import ../share/feed { mob_of }
import ../share/wording
import ./account { joined, signed_in }
import ./fixtures {
  District, accept_stay, add_herd, ask_for, edit_listing, end_season, plan_of, resize_herd,
  save_season, season_note, seen_by, three_paddocks, wait_until,
}
import ./main { play }
import ./moves
import ./paddocks
import ./quotes

with scenarios

// Each run of days, with where the herd is.
fn runs(farm: District) -> List<Text> {
  shown = plan_of(farm)
  shown.plan.parts.map(part => {
    name = shown.paddocks.first_where(paddock => paddock.id == part.place())?.name else "No grass"
    "{name}: {wording.span(part.span)}"
  })
}

test "two paddocks together cover a season that neither could" {
  play(() => {
    farm = three_paddocks()
    expect runs(farm) == ["Bore: 1 Mar to 29 Apr 2027", "River: 30 Apr to 31 May 2027"]
    best = plan_of(farm).plan
    expect best.parts.map(part => part.stay?.agistment) == [6_000, 6_400]
    expect best.moves.map(move => move?.cost) == [2_000, none, 3_000]
    expect best.total == 17_400 and best.unquoted_moves == 1

    farm.bo.send(Server.quotes.set_one_way_quote(farm.herd, farm.river, farm.bore, 1_500))
    quoted = plan_of(farm).plan
    expect quoted.total == 18_900 and quoted.per_day == 205.43 and quoted.unquoted_moves == 0
    farm.bo.send(Server.quotes.set_one_way_quote(farm.herd, farm.bore, farm.river, none))
    expect plan_of(farm).plan == best
  })
}

test "a plan goes round another owner's stay, and the feed that it uses" {
  play(() => {
    (farm, ed) = (three_paddocks(), joined("ed"))
    house_cow = add_herd(ed, "Daisy", mob_of(0, 1, 0))
    accept_stay(farm.ann, ask_for(ed, farm.bore, house_cow, between("03-04", "03-20")))
    expect runs(farm) == [
      "No grass: 1 Mar to 20 Mar 2027",
      "Bore: 21 Mar to 18 May 2027",
      "River: 19 May to 31 May 2027",
    ]
    best = plan_of(farm).plan
    expect best.total == 13_500 and best.per_day == 187.50 and best.days_of_grass == 72
  })
}

test "no stay is under the shortest, and no paddock is used that isn't needed" {
  play(() => {
    farm = three_paddocks()
    end_season(farm, "05-02")
    expect runs(farm) == ["Bore: 1 Mar to 25 Apr 2027", "River: 26 Apr to 2 May 2027"]
    end_season(farm, "05-02", shortest: 1)
    expect runs(farm) == ["Bore: 1 Mar to 29 Apr 2027", "River: 30 Apr to 2 May 2027"]
    end_season(farm, "04-29")
    expect runs(farm) == ["Bore: 1 Mar to 29 Apr 2027"] and plan_of(farm).plan.total == 10_000
  })
}

test "a move with no quote doesn't pass for a free one" {
  play(() => {
    farm = three_paddocks()
    ticked = [farm.bore, farm.river, farm.ridge]
    save_season(farm.bo, farm.herd, Season { span: between("03-01", "05-30"), paddock_ids: ticked })
    expect runs(farm) == ["Bore: 1 Mar to 29 Apr 2027", "River: 30 Apr to 30 May 2027"]
    expect plan_of(farm).plan.total == 17_200

    farm.bo.send(Server.quotes.set_quote(farm.herd, farm.ridge, 2_000.01))
    expect runs(farm) == ["Ridge: 1 Mar to 31 Mar 2027", "Bore: 1 Apr to 30 May 2027"]
    best = plan_of(farm).plan
    expect best.moves[0]?.cost == 1_000.01 and best.total == 12_100.01
  })
}

test "a plan keeps an agreed stay in a paddock that isn't ticked, until that's cancelled"
    with test_tabs {
  play(() => {
    farm = three_paddocks()
    id = ask_for(farm.bo, farm.ridge, farm.herd, between("03-10", "03-20"))
    accept_stay(farm.di, id)
    save_season(farm.bo, farm.herd, Season { ..farm.season, paddock_ids: [farm.bore] })
    expect runs(farm) == [
      "No grass: 1 Mar to 9 Mar 2027",
      "Ridge: 10 Mar to 20 Mar 2027",
      "Bore: 21 Mar to 19 May 2027",
      "No grass: 20 May to 31 May 2027",
    ]
    expect plan_of(farm).plan.total == 9_100 and plan_of(farm).plan.unquoted_moves == 2
    expect season_note(farm.bo)
      == ["No grass is agreed for 1 Mar to 9 Mar 2027 and 21 Mar to 31 May 2027."]

    farm.di.send(Server.moves.cancel(seen_by(farm.di, id)))
    expect season_note(farm.bo) == ["No grass is agreed for 1 Mar to 31 May 2027."]
    expect runs(farm) == ["Bore: 1 Mar to 29 Apr 2027", "No grass: 30 Apr to 31 May 2027"]
  })
}

test "a plan keeps up with the date, the board and the herd" {
  play(() => {
    farm = three_paddocks()
    wait_until("03-11")
    expect runs(farm) == ["Bore: 11 Mar to 9 May 2027", "River: 10 May to 31 May 2027"]
    expect plan_of(farm).left_out.is_empty()
    farm.cy.send(Server.paddocks.set_on_board(farm.river, false))
    expect runs(farm) == ["Bore: 11 Mar to 9 May 2027", "No grass: 10 May to 31 May 2027"]
    expect plan_of(farm).left_out == ["River"]
    resize_herd(farm.bo, farm.herd, mob_of(0, 150, 0))
    expect runs(farm) == ["Bore: 11 Mar to 19 Apr 2027", "No grass: 20 Apr to 31 May 2027"]
    farm.cy.send(Server.paddocks.set_on_board(farm.river, true))
    expect runs(farm)[1] == "River: 20 Apr to 15 May 2027"
  })
}

test "a herd that's grazing isn't trucked to where it is, and yesterday's stay is where it starts" {
  play(() => {
    farm = three_paddocks()
    accept_stay(farm.ann, ask_for(farm.bo, farm.bore, farm.herd, between("03-01", "03-05")))
    wait_until(each("03-05", "03-06"))
    best = plan_of(farm).plan
    expect best.moves.filter_map(move => move).map(move => move.to) == [farm.river, none]
    expect runs(farm).last() == "River: 30 Apr to 31 May 2027"
  })
}

test "a request keeps its price in the plan, and counts as requested only for the same herd" {
  play(() => {
    farm = three_paddocks()
    id = ask_for(farm.bo, farm.river, farm.herd, between("04-30", "05-31"))
    edit_listing(farm.cy, farm.river, listed => { listed.price.amount = 21 })
    expect plan_of(farm).plan.parts[1].stay?.standing == :requested(id)
    expect plan_of(farm).plan.total == 17_400

    // This herd eats just as much.
    resize_herd(farm.bo, farm.herd, mob_of(2, 99, 0))
    expect runs(farm)[1] == "River: 30 Apr to 31 May 2027"
    expect plan_of(farm).plan.parts[1].stay?.standing == :not_requested
  })
}

test "the order in which paddocks are ticked doesn't settle a tie" {
  play(() => {
    farm = three_paddocks()
    farm.bo.send(Server.quotes.set_quote(farm.herd, farm.ridge, 4_000))
    for ticked in [[farm.bore, farm.ridge], [farm.ridge, farm.bore], [farm.ridge, farm.ridge]] {
      save_season(farm.bo, farm.herd, Season {
        span: between("03-01", "03-31"),
        paddock_ids: ticked,
      })

      expect plan_of(farm).plan.parts.map(part => part.place()) == [ticked.min()]
    }
  })
}

test "neither a landholder nor an admin can read an owner's plan" {
  play(() => {
    farm = three_paddocks()
    for other in [copy farm.ann, signed_in("admin")] {
      expect other.send(Server.plans.of_herd(farm.herd)) fails e and e.kind is :not_found
    }
  })
}
