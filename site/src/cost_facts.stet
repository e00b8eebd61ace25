// What a stay costs its owner, as lines for a `<dl class="facts">`.
import ../../share/price { Cost, Dollars, Quote }
import ../../share/wording
import ./layout { Fact }

pub view CostFacts(agistment: Dollars, quote: Quote?, days: Int) {
  cost = Cost { agistment, trucking: quote else 0, days }

  <Fact label="Agistment">{wording.dollars(agistment)}</Fact>
  <Fact label="Trucking">{quote.map(wording.dollars) else "No quote yet"}</Fact>
  <Fact label="Total">{wording.dollars(cost.total())}</Fact>
  <Fact label="Cost a day"><strong class="figure">{wording.dollars(cost.per_day())}</strong></Fact>
}
