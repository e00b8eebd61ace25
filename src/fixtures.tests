// Sample data for the tests. A scene starts on 1 March 2027.
import calls { Edit, Seen }
import test_tabs { BrowserTab, css }
import server/scenarios { Checkpoint, TestClient, wait }
import ../share/days { Span, between, on }
import ../share/feed { Feed, Mob, mob_of }
import ../share/legs { Leg }
import ../share/listing { Listing }
import ../share/price { Price }
import ../share/season { Season }
import ./account { joined }
import ./board
import ./herds { HerdDetails }
import ./moves { Version }
import ./paddocks
import ./plans { ShownPlan }
import ./quotes
import ./requests { Asking }
import ./seasons
import ./state { Figure, Paddock }
import ./stay { Proposal, Request, Stay }
import ./stays { ShownStay }

// It's open from March to August, at $7 per head per week, which is $1 per head per day.
pub fn sample_listing(name: Str) -> Listing {
  Listing {
    name,
    location: "Boulia, Qld",
    open: between("03-01", "08-31"),
    price: Price { amount: 7 },
  }
}

// "Bore" as it would be saved, for a test that has no server.
pub fn sample_paddock(holder_id: Str, feed: Int = 1_000) -> Paddock {
  Paddock { holder_id, listing: sample_listing("Bore"), figure: Figure.first(feed) }
}

// Returns the paddock's id.
pub fn offer_paddock(holder: TestClient, name: Str, feed: Int) -> Text {
  holder.send(Server.paddocks.offer(sample_listing(name), feed))
}

// Edits the listing as it's saved now.
pub fn edit_listing(holder: TestClient, id: Str, change: fn(edit Listing)) {
  was = holder.send(Server.paddocks.one(id)).listing
  var edited = copy was
  change(edit edited)
  _ = holder.send(Server.paddocks.update(id, Edit.of(was, edited)))
}

pub fn give_figure(holder: TestClient, paddock_id: Str, standing: Int) {
  holder.send(Server.paddocks.give_figure(paddock_id, standing))
}

// Returns the herd's id.
pub fn add_herd(owner: TestClient, name: Str, mob: Mob) -> Text {
  owner.send(Server.herds.add(HerdDetails { name, mob }))
}

pub fn asking_for(paddock_id: Str, shown: Listing) -> Asking {
  Asking { paddock_id, name: shown.name, location: shown.location, price: shown.price }
}

// Returns the stay's id.
pub fn ask_for(owner: TestClient, paddock_id: Str, herd_id: Str, span: Span) -> Text {
  shown = owner.send(Server.board.one(paddock_id, none)).offer.listing
  send_request(owner, asking_for(paddock_id, shown), herd_id, span)
}

pub fn send_request(owner: TestClient, asking: Asking, herd_id: Str, span: Span) -> Text {
  herd = owner.send(Server.herds.one(herd_id))
  owner.send(Server.requests.request(Seen.of(asking), Seen.of(herd), span))
}

pub fn stay_of(person: TestClient, id: Str) -> ShownStay { person.send(Server.stays.one(id)).stay }

pub fn seen_by(person: TestClient, id: Str) -> Seen<Version> {
  Seen.of(stay_of(person, id).version)
}

pub fn accept_stay(person: TestClient, id: Str) {
  person.send(Server.moves.accept(seen_by(person, id)))
}

pub fn cancel_stay(person: TestClient, id: Str) {
  person.send(Server.moves.cancel(seen_by(person, id)))
}

// As it's shown on this owner's board.
pub fn feed_left(owner: TestClient, paddock_id: Str) -> Feed {
  offers = owner.send(Server.board.all(none)).offers
  offers.first_where(offer => offer.id == paddock_id)?.feed_left else panic("it isn't on the board")
}

pub fn resize_herd(owner: TestClient, id: Str, mob: Mob) {
  was = owner.send(Server.herds.one(id)).details
  _ = owner.send(Server.herds.update(id, Edit.of(was, HerdDetails { ..was, mob })))
}

// Proposes the stay's herd as it is now.
pub fn ask_change(owner: TestClient, id: Str, span: Span) {
  herd = owner.send(Server.herds.one(stay_of(owner, id).herd_id))
  owner.send(Server.moves.ask_change(seen_by(owner, id), Seen.of(herd), span))
}

pub data Deal { ann: TestClient, bo: TestClient, bore: Text, herd: Text, id: Text }

// Bo has asked for Ann's paddock. With the default numbers, it would last Bo's cows 180 days.
pub fn requested_deal(span: Span, feed: Int = 18_000, cows: Int = 100) -> Deal {
  (ann, bo) = (joined("ann"), joined("bo"))
  (bore, herd) = (offer_paddock(ann, "Bore", feed), add_herd(bo, "Cows", mob_of(0, cows, 0)))
  Deal { id: ask_for(bo, bore, herd, span), ann, bo, bore, herd }
}

pub fn agreed_deal(span: Span, feed: Int = 18_000, cows: Int = 100) -> Deal {
  deal = requested_deal(span, feed, cows)
  accept_stay(deal.ann, deal.id)
  deal
}

// A request for Ann's paddock "bore" as it would be saved, for a test that has no server. The
// herd's id is its owner's, unless another is given.
pub fn asked_by(owner_id: Str, leg: Leg, herd_id: Text? = none) -> Stay {
  request = Request {
    paddock_id: "bore",
    holder_id: "ann",
    owner_id,
    herd_id: herd_id else owner_id,
    herd_name: "Breeders",
    price: Price { amount: 7 },
    leg,
  }

  Stay { request, proposal: Proposal { by: :owner, leg } }
}

pub fn season_of(owner: TestClient, herd_id: Str) -> Season? {
  owner.send(Server.seasons.mine()).first_where(row => row.herd_id == herd_id)?.season
}

pub fn save_season(owner: TestClient, herd_id: Str, season: Season) {
  _ = owner.send(Server.seasons.save(herd_id, Edit.of(season_of(owner, herd_id), some(season))))
}

// Bo owns the herd. Ann offers Bore, Cy offers River and Di offers Ridge.
pub data District {
  bo: TestClient,
  ann: TestClient,
  cy: TestClient,
  di: TestClient,
  herd: Text,
  bore: Text,
  river: Text,
  ridge: Text,
  season: Season,
}

// Bo's 100 cows want grass from March to May, with Bore and River ticked. Bore would feed them for
// 60 days at $100 a day, River for 40 from April at $200, and Ridge for all of March at $100.
// Trucking there and back is $4,000 to Bore and $6,000 to River.
pub fn three_paddocks() -> District {
  (bo, ann, cy, di) = (joined("bo"), joined("ann"), joined("cy"), joined("di"))
  herd = add_herd(bo, "Cows", mob_of(0, 100, 0))
  bore = offer_paddock(ann, "Bore", 6_000)
  from_april = Listing {
    ..sample_listing("River"),
    open: between("04-01", "08-31"),
    price: Price { amount: 14 },
  }

  river = cy.send(Server.paddocks.offer(from_april, 4_000))
  in_march = Listing { ..sample_listing("Ridge"), open: between("03-01", "03-31") }
  ridge = di.send(Server.paddocks.offer(in_march, 3_100))
  bo.send(Server.quotes.set_quote(herd, bore, 4_000))
  bo.send(Server.quotes.set_quote(herd, river, 6_000))
  season = Season { span: between("03-01", "05-31"), paddock_ids: [bore, river] }
  save_season(bo, herd, season)
  District { bo, ann, cy, di, herd, bore, river, ridge, season }
}

pub fn end_season(farm: District, last: Str, shortest: Int = 7) {
  save_season(farm.bo, farm.herd, Season { ..farm.season, span: between("03-01", last), shortest })
}

pub fn open_plan(owner: TestClient, herd_id: Str) -> BrowserTab {
  owner.open_tab("/herds/{herd_id}/plan")
}

pub fn plan_of(farm: District) -> ShownPlan {
  farm.bo.send(Server.plans.of_herd(farm.herd)).planned else panic("there's no day to plan")
}

// Waits until this long after a day begins in central Australia.
pub fn wait_until(month_and_day: Str, after_midnight: Duration = 0s) {
  wait(on(month_and_day).start_of_day() - 570m + after_midnight - Clock.now())
}

// What this person sees of `target` on a screen that they open and close again.
pub fn texts_at(person: TestClient, address: Str, target: Str) -> List<Text> {
  tab = person.open_tab(address)
  shown = tab.texts(target)
  tab.close()
  shown
}

// What the herd's card says of its season.
pub fn season_note(owner: TestClient) -> List<Text> {
  texts_at(owner, "/herds", css(".season > span"))
}

// What the stay's screen warns this person of, above its cards.
pub fn warnings(person: TestClient, id: Str) -> List<Text> {
  texts_at(person, "/stays/{id}", css("main > .alert"))
}

// The subjects of the mails that the relay has taken for this person, oldest first.
pub fn subjects_to(name: Str, since: Checkpoint) -> List<Text> {
  since.outgoing_calls("MAIL {name}@example.com").map(sent => sent.header("subject"))
}

// How many mails each of these people has had, once there's been time to send them.
pub fn mail_counts(names: [Str], since: Checkpoint) -> List<Int> {
  wait(30s)
  names.map(name => subjects_to(name, since).size)
}
