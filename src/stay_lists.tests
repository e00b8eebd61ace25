// The number of cattle that the lists give for a stay that has been changed.
import test_tabs { css }
import server/scenarios { TestClient }
import ../share/days { between }
import ../share/feed { mob_of }
import ./account { signed_in }
import ./fixtures { Deal, accept_stay, agreed_deal, ask_change, resize_herd, wait_until }
import ./main { play }

with scenarios, test_tabs

fn heads_at(person: TestClient, address: Str) -> Text {
  tab = person.open_tab(address)
  line = tab.texts(css(".stay-list small"))[0]
  tab.close()
  line.split_text(" · ")[1]
}

// Both sides' "Stays", and the landholder's screen for the paddock.
fn expect_every_list_to_say(deal: Deal, heads: Str) {
  expect heads_at(deal.bo, "/stays") == heads
  expect heads_at(deal.ann, "/stays") == heads
  expect heads_at(deal.ann, "/paddocks/{deal.bore}") == heads
}

test "a stay whose numbers change is listed with the smallest, the largest and today's" {
  play(() => {
    deal = agreed_deal(between("03-01", "04-30"))
    resize_herd(deal.bo, deal.herd, mob_of(0, 10, 0))
    ask_change(deal.bo, deal.id, between("05-01", "05-10"))
    expect_every_list_to_say(deal, "100 head")
    accept_stay(deal.ann, deal.id)
    expect_every_list_to_say(deal, "10 to 100 head, 100 now")

    wait_until("05-01")
    later = Deal { ..deal, ann: signed_in("ann"), bo: signed_in("bo") }
    expect_every_list_to_say(later, "10 to 100 head, 10 now")
    wait_until("05-11")
    expect_every_list_to_say(later, "10 to 100 head")
  })
}
