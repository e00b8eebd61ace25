// Laying out given stays as a plan, with its truck moves and its cost. These have no server.
import ../share/days { between }
import ../share/feed { mob_of }
import ../share/legs { cows }

// Its price is $1 per head per day.
fn booked(paddock_id: Str, take agreed: List<Leg>) -> Booking {
  span = legs.whole_span(agreed) else never
  Booking { stay_id: "at {paddock_id}", paddock_id, price: Price { amount: 7 }, legs: agreed, span }
}

// It's for 10 cows in March. Bore would feed them for 20 days, at $20 a day and $101 there and
// back.
fn march(take bookings: List<Booking>) -> Situation {
  pasture = Pasture {
    feed_left: 200,
    open: between("03-01", "08-31"),
    taken: [between("03-02", "03-02")],
  }

  var quotes = Quotes {}
  quotes.there_and_back["bore"] = 101
  Situation {
    window: between("03-01", "03-31"),
    mob: mob_of(0, 10, 0),
    shortest: 3,
    bookings,
    choices: [Choice { paddock_id: "bore", pasture, price: Price { amount: 14 } }],
    quotes,
  }
}

fn at_bore(first: Str, last: Str) -> List<Pick> { [Pick { choice: 0, span: between(first, last) }] }

fn places_of(plan: Plan) -> List<(Span, Place)> {
  plan.parts.map(part => (part.span, part.place()))
}

test "a plan with no stay is one run without grass, and has no move and no cost a day" {
  plan = march([]).plan_with([])
  expect places_of(plan) == [(between("03-01", "03-31"), none)] and plan.moves == [none, none]
  expect plan.total == 0 and plan.per_day is none
}

test "the herd goes home between stays, and a move with no quote isn't counted" {
  plan = march([booked("ridge", [cows(10, "03-20", "03-30")])]).plan_with(at_bore("03-05", "03-18"))
  expect places_of(plan) == [
    (between("03-01", "03-04"), none),
    (between("03-05", "03-18"), "bore"),
    (between("03-19", "03-19"), none),
    (between("03-20", "03-30"), "ridge"),
    (between("03-31", "03-31"), none),
  ]
  expect plan.moves.map(move => move?.cost) == [none, 50.50, 50.50, none, none, none]
  expect plan.unquoted_moves == 2 and plan.days_of_grass == 25
  expect plan.total == 491 and plan.per_day == 19.64
}

test "an agreed stay is billed only for the plan's days, at its own price and for its own herds" {
  begun = booked("bore", [
    cows(4, "02-01", "02-10"), cows(5, "02-11", "03-02"), cows(6, "03-03", "03-11"),
  ])
  plan =
    march([begun, booked("bore", [cows(7, "03-30", "04-09")])]).plan_with(at_bore("03-12", "03-29"))
  expect plan.parts.map(part => part.stay?.agistment) == [64, 360, 14]

  // The herd is at Bore from before the plan until after it.
  expect plan.moves == [none, none, none, none] and plan.total == 438
}

test "a stay on the day before the plan, or the day after, is where the herd is trucked from or to" {
  around = [
    booked("bore", [cows(10, "02-20", "02-28")]),
    booked("ridge", [cows(10, "04-01", "04-09")]),
  ]
  expect march(around).plan_with([]).moves == [
    TruckMove { from: "bore", to: none, cost: 50.50 },
    TruckMove { from: none, to: "ridge", cost: none },
  ]
}

test "a stay that's waiting for the very same days is requested, and keeps its price" {
  var situation = march([])
  situation.choices[0].waiting = [
    Waiting { stay_id: "1", span: between("03-05", "03-14"), price: Price { amount: 7 } },
  ]
  expect situation.plan_with(at_bore("03-05", "03-14")).parts[1].stay
    == PlannedStay { paddock_id: "bore", standing: :requested("1"), agistment: 100 }
  expect situation.plan_with(at_bore("03-05", "03-13")).parts[1].stay
    == PlannedStay { paddock_id: "bore", standing: :not_requested, agistment: 180 }
}

test "a new stay can't be too short or too long, or have a day that's taken, booked or unwanted" {
  situation = march([booked("ridge", [cows(10, "03-25", "03-26")])])
  bore = situation.choices[0]
  expect situation.can_add(bore, each(between("03-03", "03-05"), between("03-05", "03-24")))
  expect not situation.can_add(
    bore,
    each(
      between("03-03", "03-04"),
      between("03-04", "03-24"),
      between("03-02", "03-09"),
      between("03-20", "03-25"),
      between("03-27", "04-01"),
    ),
  )
}
