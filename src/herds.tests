import test_tabs { css }
import server/scenarios
import ../share/feed { mob_of }
import ./account { joined, signed_in }
import ./fixtures { add_herd }
import ./main { play }

with scenarios

test "an owner enters a herd, changes a weighting, and removes it" with test_tabs {
  play(() => {
    tab = joined("bo").open_tab("/herds")
    expect tab.is_visible("No herds yet")
    tab.click("Add a herd")
    tab.type("Herd name", "Breeders")
    tab.type("Calves", "41")
    tab.type("Cows", "100")
    tab.type("Bulls", "3")
    expect tab.is_visible("144 head, eating 125 grazing days each day")
    tab.click("Save herd")

    tab.visit("/herds")
    tab.click("Edit Breeders")
    tab.type("Cow weighting", "1.25")
    tab.click("Save herd")
    expect tab.texts(css("dd")) == ["41 × 0.5", "100 × 1.25", "3 × 1.5", "150 grazing days"]

    tab.click("Remove Breeders")
    tab.click("Remove")
    expect tab.is_visible("No herds yet")
  })
}

test "a herd needs an animal, and weightings that make sense" with test_tabs {
  play(() => {
    tab = joined("bo").open_tab("/herds/new")
    tab.type("Herd name", "Breeders")
    tab.click("Save herd")
    expect tab.has_text(css("form"), "A herd needs at least one animal.")
    tab.type("Cows", "-4")
    tab.type("Cow weighting", "0")
    tab.click("Save herd")
    expect tab.texts(css(".field-error"))
      == ["Enter a whole number from 0 to 50,000.", "Enter a weighting from 0.1 to 3."]
  })
}

test "nobody else can see, edit or remove a herd, not even an admin" {
  play(() => {
    bo = joined("bo")
    herd = bo.send(Server.herds.one(add_herd(bo, "Breeders", mob_of(0, 10, 0))))
    for other in [joined("cy"), signed_in("admin")] {
      expect other.send(Server.herds.mine()).is_empty()
      expect other.send(Server.herds.one(herd.id)) fails e and e.kind is :not_found
      expect other.send(Server.herds.update(herd.id, Edit.of(herd.details, herd.details))) fails e
        and e.kind is :not_found
      expect other.send(Server.herds.remove(Seen.of(herd))) fails e and e.kind is :not_found
    }
  })
}
