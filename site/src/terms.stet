// The dates, the herd, the feed and the cost of a stay.
import ../../share/legs { Leg }
import ../../share/wording
import ../../src/stays { StayDetail }
import ./cost_facts { CostFacts }
import ./layout { Fact }

pub view Terms(detail: StayDetail, terms: List<Leg>) {
  row = detail.stay
  days = terms.sum(leg => leg.span.days())
  agistment = legs.total_agistment(terms, row.price)

  <ol class="legs">
    for leg in terms key leg.span.first {
      <li>
        <strong>{wording.span(leg.span)}</strong>
        <span>{wording.make_up(leg.mob)}</span>
        <small class="muted">{wording.appetite(leg.mob)}</small>
      </li>
    }
  </ol>
  <dl class="facts tally">
    <Fact label="Stay">
      "{wording.day_count(days)}, using {wording.grazing_days(legs.total_feed(terms))}"
    </Fact>
    <Fact label="Price">{wording.rate(row.price)}</Fact>
    if row.side is :owner {
      <CostFacts agistment={agistment} quote={detail.quote} days={days}/>
    } else {
      <Fact label="Agistment"><strong class="figure">{wording.dollars(agistment)}</strong></Fact>
    }
  </dl>
}
