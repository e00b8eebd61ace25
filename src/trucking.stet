// What it costs to truck one herd from place to place.
import ../share/price { Dollars, Quote }

// A paddock's id, or none for home.
pub type Place = Text?

// Two paddocks' ids, with the lesser first, so that it's the same in either direction.
pub type Pair = (Text, Text)

pub fn pair_of(one: Str, other: Str) -> Pair {
  if one <= other { (one, other) } else { (other, one) }
}

pub data Quotes { there_and_back: Map<Text, Quote> = Map(), one_way: Map<Pair, Quote> = Map() }

// `cost` is none if it has no quote.
pub data TruckMove { from: Place, to: Place, cost: Dollars? }

// There's no move if the herd stays where it is.
pub fn Quotes.move(self, from: Place, to: Place) -> TruckMove? {
  claim (result is none) == (from == to)
  claim if result is some(made) { made.from == from and made.to == to }

  if from == to { return none }
  cost: Dollars? = match (from, to) {
    (none, some(id)) => @there_and_back.get(id).map(quote => quote - way_home(quote))
    (some(id), none) => @there_and_back.get(id).map(quote => way_home(quote))
    (some(one), some(other)) => @one_way.get(pair_of(one, other))
    (none, none) => never
  }

  TruckMove { from, to, cost }
}

// Any odd cent goes on the way out.
fn way_home(there_and_back: Quote) -> Dollars { Dollars.units(there_and_back.units / 2) }

// The two halves add up to the quote, and the way out is dearer by a cent at most.
pub proof fn going_and_coming_home_cost_the_quote(quotes: Quotes, id: Text) {
  spec (out, back) = (quotes.move(none, id)?.cost, quotes.move(id, none)?.cost)
  claim if quotes.there_and_back.get(id) is some(quote) {
    out is some(going)
      and back is some(coming)
      and going + coming == quote
      and 0 <= going - coming <= 0.01
  } else {
    out is none and back is none
  }
}

pub proof fn a_move_between_paddocks_costs_the_same_either_way(
  quotes: Quotes,
  one: Text,
  other: Text,
) {
  require one < other
  claim quotes.move(one, other)?.cost == quotes.one_way.get((one, other))
  claim quotes.move(other, one)?.cost == quotes.one_way.get((one, other))
}
