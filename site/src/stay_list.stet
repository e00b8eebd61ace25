// Stays in lists, by whose turn it is. Each is a link to its own screen.
import ../../share/legs { Leg }
import ../../share/wording
import ../../src/stay { Stage }
import ../../src/stays { ShownStay }

table Heading | title: Str {
  yours       | "Waiting for your answer"
  theirs      | "Waiting for their answer"
  agreed      | "Agreed"
  past        | "Past"
}

fn heading_for(row: ShownStay) -> Heading {
  if row.proposal is some(proposal) {
    return if proposal.by == row.side { :theirs } else { :yours }
  }

  if row.stage is :booked | :grazing { :agreed } else { :past }
}

pub view StaySections(rows: List<ShownStay>) {
  for heading in Heading.all {
    <StaySection title={heading.title} rows={rows.filter(row => heading_for(row) == heading)}/>
  }
}

view StaySection(title: Str, rows: List<ShownStay>) {
  if rows.is_empty() { return }
  <section aria-label={title} class="stack">
    <h2>{title}</h2>
    <ul class="list card stay-list">
      for row in rows key row.version.id { <StayRow row={row}/> }
    </ul>
  </section>
}

view StayRow(row: ShownStay) {
  span = legs.whole_span(terms_of(row)) else row.requested.span

  <li>
    <div>
      <a href="/stays/{row.version.id}"><strong>{title_of(row)}</strong></a>
      <small>"{wording.span(span)} · {head_count(row)} · {counterpart(row)}"</small>
      if row.is_other_disabled {
        <small class="warning">"{row.other_person}'s account is disabled."</small>
      }
      if row.is_outgrown {
        <small class="warning">"Your herd has outgrown this stay."</small>
      }
      if row.obstacle is some(reason) { <small class="warning">{reason}</small> }
    </div>
    <StageBadges row={row}/>
  </li>
}

pub view StageBadges(row: ShownStay) {
  <span class="row badges">
    <span class="badge {tone(row.stage)}">{label(row.stage)}</span>
    if row.proposal is not none and not row.agreed.is_empty() {
      <span class="badge warning">"Change proposed"</span>
    }
  </span>
}

pub fn title_of(row: ShownStay) -> Text { "{row.herd_name} at {row.paddock_name}" }

pub fn counterpart(row: ShownStay) -> Text {
  if row.side is :owner { "on {row.other_person}'s land" } else { "{row.other_person}'s cattle" }
}

fn head_count(row: ShownStay) -> Text {
  heads = terms_of(row).map(leg => leg.mob.head())
  (some(least), some(most)) = (heads.min(), heads.max()) else panic("a stay always has terms")
  if least == most { return "{most.with_commas()} head" }
  range = "{least.with_commas()} to {most.with_commas()} head"
  if row.head_today is some(head) { "{range}, {head.with_commas()} now" } else { range }
}

// What's agreed, or else what's proposed, or else what was first requested.
fn terms_of(row: ShownStay) -> List<Leg> {
  if row.agreed.is_empty() { [row.proposal?.leg else row.requested] } else { row.agreed }
}

table label(stage: Stage) -> Str {
  :requested         => "Requested"
  :offered           => "Shorter stay offered"
  :booked            => "Booked"
  :grazing           => "Grazing now"
  :finished          => "Finished"
  :lapsed            => "Lapsed"
  :ended(:declined)  => "Declined"
  :ended(:withdrawn) => "Withdrawn"
  :ended(:cancelled) => "Cancelled"
}

table tone(stage: Stage) -> Literal {
  :requested or :offered => "warning"
  :booked or :grazing    => "success"
  _                      => ""
}
