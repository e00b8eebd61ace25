import calls { Edit }
import server/backend { fake_user }
import server/saved_state { fake_tx }
import server/scenarios { TestClient, anonymous }
import ../share/days { on }
import ../share/listing { Listing }
import ../share/price { Price }
import ./account { joined }
import ./fixtures { edit_listing, offer_paddock, sample_listing, sample_paddock }
import ./main { play }
import ./paddocks
import ./state { Paddock, State }

fn listing_of(name: Str, location: Str = "Boulia, Qld") -> Listing {
  Listing { ..sample_listing(name), location }
}

fn offer_at(holder: TestClient, name: Str, location: Str) -> Text {
  holder.send(Server.paddocks.offer(listing_of(name, location), 100))
}

test "a landholder can't list the same ground twice, but a neighbour can use its name"
    with scenarios {
  play(() => {
    (ann, bo) = (joined("ann"), joined("bo"))
    _ = offer_paddock(ann, "Bore", 100)
    expect offer_paddock(ann, " BORE ", 100) fails e and e.message.contains("already have")
    _ = offer_paddock(bo, "Bore", 100)
    expect ann.send(Server.paddocks.mine()).size == 1
    expect anonymous().send(Server.paddocks.mine()) fails e and e.kind is :signed_out
  })
}

test "extra spaces, which a page doesn't show, don't make different ground" with scenarios {
  play(() => {
    ann = joined("ann")
    _ = offer_paddock(ann, "Top Bore", 100)
    expect offer_paddock(ann, each("Top  Bore", "Top\tBore"), 100) fails e
      and e.message.contains("already have")
  })
}

test "leaving out a space doesn't make different ground, in an offer or an edit" with scenarios {
  play(() => {
    (ann, bo) = (joined("ann"), joined("bo"))
    _ = offer_at(ann, "No. 1 Bore", "Boulia, Qld")
    refusal = "You already have this paddock. Edit that one instead."
    expect offer_at(ann, "No. 1 Bore", "Boulia,Qld") fails e and e.message == refusal
    expect offer_at(ann, "no.1bore", "Boulia, Qld") fails e and e.message == refusal
    other = offer_at(ann, "No. 11 Bore", "Boulia, Qld")
    expect edit_listing(ann, other, listed => { listed.name = "No.1 Bore" }) fails e
      and e.message == refusal
    _ = offer_at(bo, "No. 1 Bore", "Boulia, Qld")
  })
}

// ## Any spelling, with the mutations called directly and no server

// Ann has these, whose ids are their positions.
fn saved(listings: [Listing]) -> State {
  var db = State {}
  for i, listing in listings {
    db.paddocks.insert("{i}", Paddock { ..sample_paddock("ann"), listing })
  }

  db
}

fn is_offer_refused(take db: State, offered: Listing) -> Bool {
  var after = db, tx = fake_tx("ann", on("03-01").start_of_day())
  _ = paddocks.offer(fake_user("ann"), edit after, edit tx, offered, 100) catch e {
    expect e is calls.CallError(refusal) and refusal.message.contains("already have")
    return true
  }

  false
}

fn is_edit_refused(take db: State, id: Str, edited: Listing) -> Bool {
  var after = db, tx = fake_tx("ann", on("03-01").start_of_day())
  change = Edit.of(after.paddocks.get(id)?.listing else never, edited)
  _ = paddocks.update(fake_user("ann"), edit after, edit tx, id, change) catch e {
    expect e is calls.CallError(refusal) and refusal.message.contains("already have")
    return true
  }

  false
}

table Gap  | typed: Str {
  left_out | ""
  space    | " "
  doubled  | "  "
  tab      | "\t"
  no_break | "\u{a0}"
}

// For each of a word's characters, whether it's a capital, and what follows it.
type Typing = [(Bool, Gap); 3]

table Word | small: Str | capitals: Str {
  one      | "n.1"      | "N.1"
  eleven   | "n11"      | "N11"
  accented | "né1"      | "NÉ1"
}

fn typed(word: Word, typing: Typing) -> Text {
  (small, capitals) = (word.small.chars.list(), word.capitals.chars.list())
  List
    .filled_by(3, i => "{if typing[i].0 { capitals[i] } else { small[i] }}{typing[i].1.typed}")
    .join("")
}

test "a listing is refused exactly when it's one of the landholder's own, however either is typed" (
  typings: [Typing; 4],
) {
  first = listing_of(typed(:one, typings[0]), typed(:accented, typings[1]))
  (name, location) = (each(Word.all), each(Word.all))
  second = listing_of(typed(name, typings[2]), typed(location, typings[3]))
  is_same = name is :one and location is :accented
  expect is_offer_refused(saved([first]), second) == is_same
  expect is_edit_refused(saved([first, listing_of("Creek")]), "1", second) == is_same
  expect not is_edit_refused(saved([first]), "0", second)
}

test "a pair that's saved already can be edited, but not added to or made to look alike" {
  pair = [listing_of("No. 1 Bore"), listing_of("No.1 Bore")]
  for id, listing in pair {
    expect not is_edit_refused(saved(pair), "{id}", Listing {
      ..listing,
      price: Price { amount: 9 },
    })
  }

  expect not is_edit_refused(saved(pair), "1", listing_of(each("NO.1 Bore", "No. 2 Bore")))
  expect is_edit_refused(saved(pair), "1", listing_of("no. 1  bore"))
  expect is_offer_refused(saved(pair), listing_of("No.1Bore"))
}

test "a name doesn't run into its location" {
  expect not is_offer_refused(
    saved([listing_of("Top Bore", "Boulia")]),
    listing_of("Top", "Bore Boulia"),
  )
}
