// Compares the search with a slow model, which tries every plan and scores it a day at a time.
import random { Rng }
import ../share/days { between, on }
import ../share/feed { Feed, mob_of }
import ../share/forecast { Pasture }
import ../share/legs { Leg }
import ../share/price { Dollars, Price }
import ./plan_layout { Booking, Waiting }
import ./trucking { Quotes }

// Every way to add stays from this day on.
fn all_plans(given: Situation, day: Date, so_far: [Pick]) -> List<List<Pick>> {
  if day > given.window.last { return [so_far] }
  var plans = List<List<Pick>>()
  for choice, paddock in given.choices {
    if so_far.any(pick => pick.choice == choice) { continue }
    for last in day.through(given.window.last).reversed() {
      if not could_request(given, paddock, day.through(last)) { continue }
      pick = Pick { choice, span: Span { first: day, last } }
      plans.append(all_plans(given, shifted(last, 1), so_far + [pick]))
    }
  }

  plans + all_plans(given, shifted(day, 1), so_far)
}

fn shifted(day: Date, count: Int) -> Date { day.plus_days(count) else never }

fn could_request(given: Situation, paddock: Choice, dates: [Date]) -> Bool {
  dates.size >= given.shortest
    and given.mob.daily_feed() * dates.size <= paddock.pasture.feed_left
    and dates.all(day => {
      paddock.pasture.open.has(day)
        and not paddock.pasture.taken.any(span => span.has(day))
        and not given.bookings.any(booking => booking.span.has(day))
    })
}

fn place_on(given: Situation, picks: [Pick], day: Date) -> Text {
  if picks.first_where(it => it.span.has(day)) is some(pick) {
    return given.choices[pick.choice].paddock_id
  }

  given.bookings.first_where(booking => booking.span.has(day))?.paddock_id else "home"
}

fn cents_to_move(quotes: Quotes, from: Text, to: Text) -> Int? {
  if from == "home" { return ((try quotes.there_and_back.get(to)).units + 1) / 2 }
  if to == "home" { return (try quotes.there_and_back.get(from)).units / 2 }
  (quotes.one_way.get((from, to)) else try quotes.one_way.get((to, from))).units
}

// The days without grass, the moves, those with no quote, the cents, and a 1 for each hungry day.
fn marks(given: Situation, picks: [Pick]) -> (Int, Int, Int, Int, List<Int>) {
  dates = given.window.first.through(given.window.last)
  hunger = dates.map(day => if place_on(given, picks, day) == "home" { 1 } else { 0 })
  var moves = List<Int?>(), cents = 0
  for day in given.window.first.through(shifted(given.window.last, 1)) {
    (from, to) = (place_on(given, picks, shifted(day, -1)), place_on(given, picks, day))
    if from != to { moves.push(cents_to_move(given.quotes, from, to)) }
  }

  for pick in picks {
    paddock = given.choices[pick.choice]
    price = paddock.waiting.first_where(asked => asked.span == pick.span)?.price else paddock.price
    cents += price.agistment(given.mob, pick.span).units
  }

  for booking in given.bookings {
    for leg in booking.legs {
      billed = dates.filter(day => leg.span.has(day))
      (some(first), some(last)) = (billed.first(), billed.last()) else continue
      cents += booking.price.agistment(leg.mob, Span { first, last }).units
    }
  }

  (
    hunger.sum(),
    moves.size,
    moves.count(move => move is none),
    cents + moves.sum(move => move else 0),
    hunger,
  )
}

// It's in the window's days or near them.
fn some_span(edit rng: Rng, length: Int, longest: Int) -> Span {
  Span.lasting(shifted(on("03-01"), rng.below(length + 3) - 2), 1 + rng.below(longest)) else never
}

// The prices are a few cents, so that ties are common and rounding decides some plans.
fn some_price(edit rng: Rng) -> Price {
  Price {
    amount: Dollars.units(rng.below(4)),
    basis: if rng.below(2) == 0 { :head_week } else { :grazing_day },
  }
}

fn some_choice(edit rng: Rng, paddock_id: Str, length: Int) -> Choice {
  pasture = Pasture {
    feed_left: Feed.units(rng.below(150 * length)),
    open: if rng.below(3) == 0 {
      some_span(edit rng, length, length)
    } else {
      between("01-01", "12-31")
    },
    taken: List.filled_by(rng.below(3), _ => some_span(edit rng, length, 2)),
  }

  waiting = List.filled_by(rng.below(3), _ => Waiting {
    stay_id: "",
    span: some_span(edit rng, length, 3),
    price: some_price(edit rng),
  })

  Choice { paddock_id, pasture, price: some_price(edit rng), waiting }
}

fn some_situation(seed: Int, choices: Int, length: Int) -> Situation {
  var rng = random.new(seed), quotes = Quotes {}, bookings = List<Booking>()
  ids = List.filled_by(choices + 1, i => Text("paddock {i}"))  // The last isn't ticked.
  for i, id in ids {
    if rng.below(4) > 0 { quotes.there_and_back[id] = Dollars.units(rng.below(4)) }
    for other in ids[..i] {
      if rng.below(3) > 0 { quotes.one_way[(other, id)] = Dollars.units(rng.below(2)) }
    }
  }

  for _ in 0..rng.below(4) {
    leg = Leg { span: some_span(edit rng, length, 3), mob: mob_of(0, 9, 0) }
    if bookings.any(booking => booking.span.overlaps(leg.span)) { continue }
    paddock_id = ids[rng.below(ids.size)]
    bookings.push(Booking {
      stay_id: "",
      paddock_id,
      price: some_price(edit rng),
      legs: [leg],
      span: leg.span,
    })
  }

  Situation {
    window: Span.lasting(on("03-01"), length) else never,
    mob: mob_of(1, 2, 0),
    shortest: 1 + rng.below(3),
    bookings,
    choices: ids[..choices].map(id => some_choice(edit rng, id, length)),
    quotes,
  }
}

fn expect_the_best(given: Situation) {
  picks = best_picks(given)
  expect picks == all_plans(given, given.window.first, []).min_by(other => marks(given, other))

  (hungry_days, moves, unquoted, cents, _) = marks(given, picks)
  shown = given.plan_with(picks)
  expect shown.days_of_grass == given.window.days() - hungry_days
  expect shown.moves.count(move => move is not none) == moves
  expect shown.unquoted_moves == unquoted and shown.total.units == cents
  var day = copy given.window.first
  for part in shown.parts {
    expect part.span.first == day
    expect day.through(part.span.last)
      .all(it => place_on(given, picks, it) == (part.place() else "home"))
    day = shifted(part.span.last, 1)
  }

  expect day == shifted(given.window.last, 1)
}

test "the search finds the best of all plans, and the first of those that tie" {
  set_time_limit(2m)
  for seed in 0..3_000 {
    expect_the_best(some_situation(seed, seed % 4, 1 + seed % 11))
  }
}

test "the search finds the best of all plans for six paddocks" {
  set_time_limit(2m)
  for seed in 0..60 { expect_the_best(some_situation(seed, 6, 4 + seed % 4)) }
}

test "the search finds the best plan when nothing costs anything, so the days that are fed decide" {
  set_time_limit(2m)
  for seed in 0..3_000 {
    var given = Situation {
      ..some_situation(seed, 3, 11),
      bookings: [],
      shortest: 1,
      quotes: Quotes {},
    }

    for edit choice in given.choices {
      (choice.price.amount, choice.waiting) = (0, [])
      choice.pasture.feed_left = 3
      choice.pasture.taken.push(between("03-01", "03-01"))
      choice.pasture.taken.push(between("03-03", "03-04"))
    }

    expect_the_best(given)
  }
}

// Each is open for the whole window, which is as long as a season can be.
fn six_paddocks(days_of_feed: Int, shortest: Int = 1, first: Date = on("03-01")) -> Situation {
  window = Span.lasting(first, 366) else never
  pasture = Pasture { feed_left: Feed(days_of_feed), open: window, taken: [] }
  choices = List.filled_by(6, i => Choice {
    paddock_id: "paddock {i}",
    pasture,
    price: Price { amount: 7 },
  })

  Situation { window, mob: mob_of(0, 1, 0), shortest, bookings: [], choices, quotes: Quotes {} }
}

fn lengths(given: Situation) -> List<Int> {
  given.plan_with(best_picks(given)).parts.map(part => part.span.days())
}

test "six paddocks and 366 days are planned, however long their feed lasts" {
  expect lengths(six_paddocks(100_000_000)) == [366]
  expect lengths(six_paddocks(100, shortest: 70)) == [100, 100, 96, 70]
  expect lengths(six_paddocks(60)) == [60, 60, 60, 60, 60, 60, 6]
  expect lengths(six_paddocks(400, shortest: Int.max_value())) == [366]
}

test "a season may end on the calendar's last day" {
  expect lengths(six_paddocks(200, first: Date.parse("9998-12-31") else never)) == [200, 166]
}
