// What the plan's screen shows. plan_button.tests has the button that requests it.
import calls
import test_tabs { BrowserTab, css }
import server/scenarios { checkpoint, wait }
import ../share/days { Span, between }
import ../share/feed { mob_of }
import ../share/season { Season }
import ./account { joined }
import ./fixtures {
  Deal, accept_stay, add_herd, agreed_deal, ask_change, ask_for, edit_listing, end_season,
  open_plan, resize_herd, save_season, seen_by, three_paddocks, wait_until,
}
import ./main { play }
import ./moves
import ./paddocks
import ./people { mark_disabled }
import ./stays

with scenarios, test_tabs

test "a plan's screen lists each stay and move in order, and takes both kinds of quote" {
  play(() => {
    farm = three_paddocks()
    tab = farm.bo.open_tab("/herds")
    tab.click("See the plan for Cows")
    expect tab.is_visible("Grass is planned for every day")
    expect tab.texts(css(".itinerary li > div > *")) == [
      "Truck from home to Bore", "1 Mar 2027",
      "Bore", "1 Mar to 29 Apr 2027 · 60 days", "Not yet requested",
      "Truck from Bore to River", "30 Apr 2027",
      "River", "30 Apr to 31 May 2027 · 32 days", "Not yet requested",
      "Truck from River to home", "1 Jun 2027",
    ]
    expect tab.texts(css(".cost"))
      == ["$2,000.00", "$6,000.00", "No quote", "$6,400.00", "$3,000.00"]
    expect tab.texts(css("dd")) == ["92 days", "$17,400.00", "$189.13"]
    expect tab.texts(css(".uncounted")) == ["1 move has no quote, so it isn't counted."]
    expect tab.is_visible("Not yet requested at River: 30 Apr to 31 May 2027")

    tab.type("Trucking between Bore and River", "$1,500")
    tab.press("enter")
    expect tab.texts(css("dd")) == ["92 days", "$18,900.00", "$205.43"]
    expect tab.count(css(".uncounted")) == 0
    tab.type("Trucking to River", "6,000.03")
    tab.press("enter")
    expect tab.texts(css(".move .cost")) == ["$2,000.00", "$1,500.00", "$3,000.01"]

    // The board keeps its own sums.
    tab.visit("/")
    expect tab.texts(css(".paddock strong"))[0] == "Bore"
    expect tab.texts(css(".length strong"))[0] == "60 days"
    expect tab.texts(css(".per-day strong"))[0] == "$166.67"
  })
}

test "a plan's screen follows changes, and names the days without grass and what's outgrown" {
  play(() => {
    farm = three_paddocks()
    tab = open_plan(farm.bo, farm.herd)
    accept_stay(farm.di, ask_for(farm.bo, farm.ridge, farm.herd, between("03-10", "03-20")))
    farm.cy.send(Server.paddocks.set_on_board(farm.river, false))
    wait(5s)
    expect tab.is_visible("River has left the board, so the plan has no new stay there.")
    expect tab.is_visible("21 days without grass")
    expect tab.texts(css(".no-grass span"))
      == ["1 Mar to 9 Mar 2027 · 9 days", "20 May to 31 May 2027 · 12 days"]
    expect tab.texts(css(".stay .badge")) == ["Agreed", "Not yet requested"]
    expect tab.texts(css(".uncounted")) == ["2 moves have no quote, so they aren't counted."]
    expect tab.texts(css(".quote-row .field > span")) == ["Bore", "Ridge", "Bore and Ridge"]
    expect tab.count(css(".stay .warning")) == 0

    resize_herd(farm.bo, farm.herd, mob_of(0, 150, 0))
    wait(5s)
    expect tab.texts(css(".stay .warning")) == ["Your herd has outgrown this stay."]
    expect tab.texts(css(".stay .cost")) == ["$1,100.00", "$6,000.00"]

    // Nothing is saved at midnight.
    wait_until("03-02", 2m)
    expect tab.texts(css(".no-grass span"))[0] == "2 Mar to 9 Mar 2027 · 8 days"
  })
}

test "an agreed stay that runs past the plan is billed for the plan's days, and shows all of its own" {
  play(() => {
    farm = three_paddocks()
    accept_stay(farm.ann, ask_for(farm.bo, farm.bore, farm.herd, between("03-01", "03-31")))
    end_season(farm, "03-10")
    tab = open_plan(farm.bo, farm.herd)
    expect tab.texts(css(".stay > div > *")) == [
      "Bore",
      "1 Mar to 10 Mar 2027 · 10 days",
      "The whole stay is 1 Mar to 31 Mar 2027.",
      "Agreed",
    ]
    expect tab.texts(css(".cost")) == ["$2,000.00", "$1,000.00"]
  })
}

test "a plan keeps a disabled landholder's agreed stay, and says that they're disabled" {
  play(() => {
    farm = three_paddocks()
    accept_stay(farm.ann, ask_for(farm.bo, farm.bore, farm.herd, between("03-01", "04-29")))
    mark_disabled("ann")
    tab = open_plan(farm.bo, farm.herd)
    expect tab.is_visible("Bore has left the board, so the plan has no new stay there.")
    expect tab.texts(css(".stay > div > *")) == [
      "Bore", "1 Mar to 29 Apr 2027 · 60 days", "Agreed", "ann's account is disabled.",
      "River", "30 Apr to 31 May 2027 · 32 days", "Not yet requested",
    ]
    expect tab.texts(css("dd"))[1] == "$17,400.00" and tab.is_visible("Request 1 stay")
  })
}

test "a plan with no grass has no cost a day, and a season that's over has no plan" {
  play(() => {
    farm = three_paddocks()
    save_season(farm.bo, farm.herd, Season { span: between("03-01", "03-02"), paddock_ids: [] })
    tab = open_plan(farm.bo, farm.herd)
    expect tab.texts(css("dd")) == ["0 days", "$0.00"] and tab.count(css(".itinerary li")) == 1
    wait_until("03-03")
    tab.reload()
    expect tab.is_visible("This season is over")
    tab.visit("/herds/{add_herd(farm.bo, "Steers", mob_of(0, 1, 0))}/plan")
    expect tab.is_visible("No season yet")
  })
}

// ## Beside a change that's waiting on one of the plan's agreed stays

fn planned_deal(agreed: Span, season: Span) -> Deal {
  deal = agreed_deal(agreed)
  save_season(deal.bo, deal.herd, Season { span: season, paddock_ids: [deal.bore] })
  deal
}

// Each stay's dates, its standing and its warnings.
fn stay_lines(tab: BrowserTab) -> List<Text> { tab.texts(css(".stay > div > :not(strong, small)")) }

test "a change that would give up agreed days isn't a plan's request, and stops one until it's gone" {
  play(() => {
    deal = planned_deal(between("03-20", "04-30"), between("03-10", "04-30"))
    ask_change(deal.bo, deal.id, between("03-10", "03-19"))
    tab = open_plan(deal.bo, deal.herd)
    expect stay_lines(tab) == [
      "10 Mar to 19 Mar 2027 · 10 days",
      "Not yet requested",
      "This can't be requested while 10 Mar to 19 Mar 2027 is waiting for an answer here.",
      "20 Mar to 30 Apr 2027 · 42 days",
      "Agreed",
      "The waiting change would give up 20 Mar to 30 Apr 2027.",
    ]

    wait(30s)
    since = checkpoint()
    tab.click("Request 1 stay")
    expect tab.has_text(css(".request-plan"), "Nothing was sent. Bore: You've already asked")
    wait(30s)
    expect deal.bo.send(Server.stays.mine()).size == 1 and since.outgoing_calls("MAIL").is_empty()

    deal.bo.send(Server.moves.withdraw(seen_by(deal.bo, deal.id)))
    wait(15s)
    expect tab.count(css(".stay .warning")) == 0
    tab.click("Request 1 stay")
    expect tab.texts(css(".stay .badge")) == ["Requested", "Agreed"]
  })
}

test "a landholder's shorter offer that would give up agreed days isn't a plan's request" {
  play(() => {
    deal = planned_deal(between("03-20", "04-30"), between("03-10", "04-30"))
    ask_change(deal.bo, deal.id, between("03-10", "04-30"))
    tab = open_plan(deal.bo, deal.herd)
    expect not tab.screen().contains("give up")

    cy = joined("cy")
    steers = add_herd(cy, "Steers", mob_of(0, 1, 0))
    accept_stay(deal.ann, ask_for(cy, deal.bore, steers, between("03-18", "03-19")))
    deal.ann.send(Server.moves.offer_shorter(seen_by(deal.ann, deal.id), between("03-10", "03-17")))
    wait(15s)
    expect stay_lines(tab) == [
      "10 Mar to 17 Mar 2027 · 8 days",
      "Not yet requested",
      "This can't be requested while 10 Mar to 17 Mar 2027 is waiting for an answer here.",
      "20 Mar to 30 Apr 2027 · 42 days",
      "Agreed",
      "The waiting change would give up 20 Mar to 30 Apr 2027.",
    ]
  })
}

test "a change that would give up days outside the season isn't a plan's request, or its price" {
  play(() => {
    deal = planned_deal(between("05-01", "05-31"), between("03-10", "03-19"))
    ask_change(deal.bo, deal.id, between("03-10", "03-19"))
    edit_listing(deal.ann, deal.bore, listed => { listed.price.amount = 14 })
    tab = open_plan(deal.bo, deal.herd)
    expect tab.texts(css(".stay .badge")) == ["Not yet requested"]
    expect tab.texts(css(".stay .cost")) == ["$2,000.00"]
  })
}

test "a change that only adds days is a plan's request" {
  play(() => {
    deal = planned_deal(between("03-10", "03-20"), between("03-10", "03-31"))
    ask_change(deal.bo, deal.id, between("03-21", "03-31"))
    tab = open_plan(deal.bo, deal.herd)
    expect stay_lines(tab) == [
      "10 Mar to 20 Mar 2027 · 11 days",
      "Agreed",
      "21 Mar to 31 Mar 2027 · 11 days",
      "Requested",
    ]
    expect tab.is_visible("There's nothing to request.")
  })
}

test "a change that ends in the middle of a stay is said to give up the rest" {
  play(() => {
    deal = planned_deal(between("03-10", "03-20"), between("03-10", "03-31"))
    ask_change(deal.bo, deal.id, between("03-12", "03-15"))
    expect stay_lines(open_plan(deal.bo, deal.herd)) == [
      "10 Mar to 20 Mar 2027 · 11 days",
      "Agreed",
      "The waiting change would give up 16 Mar to 20 Mar 2027.",
      "21 Mar to 31 Mar 2027 · 11 days",
      "Not yet requested",
    ]
  })
}
