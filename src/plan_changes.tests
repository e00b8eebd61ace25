// A plan beside a change that's waiting on one of its agreed stays.
import calls { Edit }
import test_tabs { BrowserTab, css }
import server/scenarios { checkpoint, wait }
import ../share/days { Span, between }
import ../share/feed { mob_of }
import ../share/season { Season }
import ./account { joined }
import ./fixtures {
  Deal, accept_stay, add_herd, agreed_deal, ask_change, ask_for, edit_listing, sample_listing,
  save_season, seen_by,
}
import ./main { play }
import ./moves
import ./stays

with scenarios, test_tabs

fn planned_deal(agreed: Span, season: Span) -> Deal {
  deal = agreed_deal(agreed)
  save_season(deal.bo, deal.herd, Season { span: season, paddock_ids: [deal.bore] })
  deal
}

fn open_plan(deal: Deal) -> BrowserTab { deal.bo.open_tab("/herds/{deal.herd}/plan") }

// Each stay's dates, its standing and its warnings.
fn stay_lines(tab: BrowserTab) -> List<Text> { tab.texts(css(".stay > div > :not(strong, small)")) }

test "a change that would give up agreed days isn't a plan's request, and stops one until it's gone" {
  play(() => {
    deal = planned_deal(between("03-20", "04-30"), between("03-10", "04-30"))
    ask_change(deal.bo, deal.id, between("03-10", "03-19"))
    tab = open_plan(deal)
    expect stay_lines(tab) == [
      "10 Mar to 19 Mar 2027 · 10 days",
      "Not yet requested",
      "This can't be requested while 10 Mar to 19 Mar 2027 is waiting for an answer here.",
      "20 Mar to 30 Apr 2027 · 42 days",
      "Agreed",
      "The waiting change would give up 20 Mar to 30 Apr 2027.",
    ]

    wait(30s)
    since = checkpoint()
    tab.click("Request 1 stay")
    expect tab.has_text(css(".request-plan"), "Nothing was sent. Bore: You've already asked")
    wait(30s)
    expect deal.bo.send(Server.stays.mine()).size == 1 and since.outgoing_calls("MAIL").is_empty()

    deal.bo.send(Server.moves.withdraw(seen_by(deal.bo, deal.id)))
    wait(15s)
    expect tab.count(css(".stay .warning")) == 0
    tab.click("Request 1 stay")
    expect tab.texts(css(".stay .badge")) == ["Requested", "Agreed"]
  })
}

test "nor is a landholder's shorter offer that would" {
  play(() => {
    deal = planned_deal(between("03-20", "04-30"), between("03-10", "04-30"))
    ask_change(deal.bo, deal.id, between("03-10", "04-30"))
    tab = open_plan(deal)
    expect not tab.screen().contains("give up")

    cy = joined("cy")
    steers = add_herd(cy, "Steers", mob_of(0, 1, 0))
    accept_stay(deal.ann, ask_for(cy, deal.bore, steers, between("03-18", "03-19")))
    deal.ann.send(Server.moves.offer_shorter(seen_by(deal.ann, deal.id), between("03-10", "03-17")))
    wait(15s)
    expect stay_lines(tab) == [
      "10 Mar to 17 Mar 2027 · 8 days",
      "Not yet requested",
      "This can't be requested while 10 Mar to 17 Mar 2027 is waiting for an answer here.",
      "20 Mar to 30 Apr 2027 · 42 days",
      "Agreed",
      "The waiting change would give up 20 Mar to 30 Apr 2027.",
    ]
  })
}

test "nor is one that would give up days outside the season, and the new stay is at today's price" {
  play(() => {
    deal = planned_deal(between("05-01", "05-31"), between("03-10", "03-19"))
    ask_change(deal.bo, deal.id, between("03-10", "03-19"))
    edit_listing(deal.ann, deal.bore, listed => { listed.price.amount = 14 })
    tab = open_plan(deal)
    expect tab.texts(css(".stay .badge")) == ["Not yet requested"]
    expect tab.texts(css(".stay .cost")) == ["$2,000.00"]
  })
}

test "a change that only adds days is a plan's request" {
  play(() => {
    deal = planned_deal(between("03-10", "03-20"), between("03-10", "03-31"))
    ask_change(deal.bo, deal.id, between("03-21", "03-31"))
    tab = open_plan(deal)
    expect stay_lines(tab) == [
      "10 Mar to 20 Mar 2027 · 11 days",
      "Agreed",
      "21 Mar to 31 Mar 2027 · 11 days",
      "Requested",
    ]
    expect tab.is_visible("There's nothing to request.")
  })
}

test "a change that ends in the middle of a stay is said to give up the rest" {
  play(() => {
    deal = planned_deal(between("03-10", "03-20"), between("03-10", "03-31"))
    ask_change(deal.bo, deal.id, between("03-12", "03-15"))
    expect stay_lines(open_plan(deal)) == [
      "10 Mar to 20 Mar 2027 · 11 days",
      "Agreed",
      "The waiting change would give up 16 Mar to 20 Mar 2027.",
      "21 Mar to 31 Mar 2027 · 11 days",
      "Not yet requested",
    ]
  })
}
