test "a move to or from home is half of the quote, with any odd cent on the way out" {
  var quotes = Quotes {}
  quotes.there_and_back["ridge"] = 2_000.01
  expect quotes.move(none, "ridge")?.cost == 1_000.01 and quotes.move("ridge", none)?.cost == 1_000
  expect quotes.move(none, "bore") == TruckMove { from: none, to: "bore", cost: none }
  expect quotes.move(none, none) is none and quotes.move("ridge", "ridge") is none
}

test "a move between two paddocks goes only by its own quote, in either direction" {
  var quotes = Quotes {}
  (quotes.there_and_back["bore"], quotes.there_and_back["river"]) = (4_000, 6_000)
  expect quotes.move("bore", "river")?.cost is none
  quotes.one_way[pair_of("river", "bore")] = 1_500
  expect quotes.move("bore", "river")?.cost == 1_500 and quotes.move("river", "bore")?.cost == 1_500
}
