// The example in README.md, step by step. Change the two together.
import test_tabs { css, open_tab }
import server/scenarios { becomes_true }
import ./account { join_by_form }
import ./main { play }

test "the example in README.md runs as shown" with scenarios, test_tabs {
  play(() => {
    ann = open_tab("/")
    join_by_form(ann, "ann")
    ann.click("My paddocks")
    ann.click("Offer a paddock")
    ann.type("Paddock name", "Bore")
    ann.type("Property and district", "Boulia, Qld")
    ann.type("Feed, in grazing days", "12,000")
    ann.type("Open from", "2030-03-01")
    ann.type("Open until", "2030-08-31")
    ann.type("Price ($)", "7")
    ann.click("Put it on the board")

    bo = open_tab("/", browser: "private")
    join_by_form(bo, "bo")
    bo.click("Add a herd")
    bo.type("Herd name", "Breeders")
    bo.type("Calves", "40")
    bo.type("Cows", "100")
    bo.type("Bulls", "4")
    expect bo.is_visible("144 head, eating 126 grazing days each day")
    bo.click("Save herd")
    expect bo.texts(css(".until strong, .length strong, .agistment, .per-day strong"))
      == ["3 Jun 2030", "95 days", "$13,680.00", "$144.00"]
    bo.type("Trucking to Bore", "4,200")
    bo.press("enter")
    expect bo.texts(css(".per-day strong")) == ["$188.21"]
    bo.click("Bore")
    bo.click("Request these dates")

    ann.click(css("nav a[href='/stays']"))
    ann.click("Breeders at Bore")
    ann.click("Accept")
    expect ann.is_visible("Booked") and becomes_true(15s, () => bo.is_visible("Booked"))
    ann.click("My paddocks")
    expect ann.texts(css(".feed p")) == ["30 of 12,000 grazing days left"]
  })
}
