// Sample data for the tests. A scene starts on 1 March 2027.
import server/scenarios { TestClient }
import ../share/days { between }
import ../share/feed { Mob }
import ../share/listing { Listing }
import ../share/price { Price }
import ./herds { HerdDetails }
import ./paddocks

// It's open from March to August, at $7 per head per week, which is $1 per head per day.
pub fn sample_listing(name: Str, feed: Int) -> Listing {
  Listing {
    name,
    location: "Boulia, Qld",
    feed,
    open: between("03-01", "08-31"),
    price: Price { amount: 7 },
  }
}

// Returns the paddock's id.
pub fn offer_paddock(holder: TestClient, name: Str, feed: Int) -> Text {
  holder.send(Server.paddocks.offer(sample_listing(name, feed)))
}

// Returns the herd's id.
pub fn add_herd(owner: TestClient, name: Str, mob: Mob) -> Text {
  owner.send(Server.herds.add(HerdDetails { name, mob }))
}
