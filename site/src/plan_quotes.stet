// The trucking quotes that a plan goes by, or would if its paddocks came in another order.
import ../../src/plans { ShownPlan }
import ../../src/trucking { Place }
import ./itinerary { name_of }
import ./quote_field { QuoteField }

pub view PlanQuotes(herd_id: Str, shown: ShownPlan) {
  if shown.paddocks.is_empty() { return }
  <aside class="card stack">
    <hgroup>
      <h2>"Trucking quotes"</h2>
      <p>"Only you see these. A new quote may change the plan."</p>
    </hgroup>
    <h3>"From home, there and back"</h3>
    for paddock in shown.paddocks {
      <QuoteRow words={paddock.name} is_used={has_move(shown, none, paddock.id)}>
        <QuoteField
          herd_id={herd_id}
          paddock_id={paddock.id}
          label="Trucking to {paddock.name}"
          saved={paddock.quote}
        />
      </QuoteRow>
    }
    if not shown.one_ways.is_empty() { <h3>"Between paddocks, one way"</h3> }
    for pair in shown.one_ways key "{pair.one_id} {pair.other_id}" {
      words = "{name_of(shown, pair.one_id)} and {name_of(shown, pair.other_id)}"
      <QuoteRow words={words} is_used={has_move(shown, pair.one_id, pair.other_id)}>
        <QuoteField
          herd_id={herd_id}
          paddock_id={pair.one_id}
          other_id={pair.other_id}
          label="Trucking between {words}"
          saved={pair.quote}
        />
      </QuoteRow>
    }
  </aside>
}

view QuoteRow(words: Str, is_used: Bool, children: view()) {
  <div class="quote-row">
    <div class="field">
      <span>{words}</span>
      if is_used { <small class="muted">"The plan has this move"</small> }
    </div>
    children()
  </div>
}

// In either direction.
fn has_move(shown: ShownPlan, one: Place, other: Place) -> Bool {
  shown.plan.moves.any(move => {
    move is some(made)
      and ((made.from, made.to) == (one, other) or (made.to, made.from) == (one, other))
  })
}
