import bytes
import calls { Edit }
import codec
import server/backend { fake_user }
import server/saved_state { fake_tx }
import ../share/days { on }
import ../share/legs { cows }
import ./fixtures { asked_by, sample_listing }
import ./paddocks
import ./state { State }

// The last release that saved a PaddockV1 wrote these bytes. Each paddock is Ann's, and was offered
// with 18,000 grazing days. Creek then had a figure of 5,000 on 1 March.
const saved_bore = "846c26afb458bd2ef443616e6ee086060f9717df306e4e53a210cd4082c090f8bb198e5119455244426f726582580ecc39c0f8e519bc024b426f756c69612c20516c6419504601"
const saved_creek = "846c26afb458bd2ef443616e6e834f352d96b2c51988131a20a107198e5186060f9717df306e4e53a210cd4082c090f8bb198e5119455245437265656b82580ecc39c0f8e519bc024b426f756c69612c20516c6419504601"

test "a paddock that an earlier release saved has the feed that it had, even after an edit" {
  (name, hex, leg, left, figure) = each(
    ("Bore", saved_bore, cows(100, "03-01", "03-20"), 16_000, 18_000),
    ("Creek", saved_creek, cows(100, "03-21", "03-30"), 4_000, 5_000),
  )
  var db = State {}, tx = fake_tx("ann", on(each("03-01", "04-01")).start_of_day())
  db.paddocks.insert("bore", bytes.read_row<Paddock>(codec.from_hex(hex) else never) else never)
  db.stays.insert("stay", asked_by("bo", leg).settled_on([leg]))
  db.feed_booked.put("bore", leg.feed())

  shown = paddocks.one(fake_user("ann"), db, "bore")
  expect shown.listing == sample_listing(name) and shown.is_on_board
  expect shown.feed_left == Feed(left) and shown.figure == figure

  dearer = Listing { ..shown.listing, price: Price { amount: 8 } }
  _ = paddocks.update(fake_user("ann"), edit db, edit tx, "bore", Edit.of(shown.listing, dearer))
  expect paddocks.one(fake_user("ann"), db, "bore")
    == paddocks.OwnPaddock { ..shown, listing: dearer }
}

test "an upgrade keeps all that a paddock's landholder entered" (was: PaddockV1) {
  (now, listed) = (was.upgraded(), was.listing)
  expect (now.holder_id, now.is_on_board) == (was.holder_id, was.is_on_board)
  expect (now.listing.name, now.listing.location) == (listed.name, listed.location)
  expect (now.listing.open, now.listing.price) == (listed.open, listed.price)
  expect now.listing.description == listed.description
}
