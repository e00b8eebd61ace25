// A plan's stays, moves and days without grass, in order.
import icons { Icon }
import time { Date }
import ../../share/days { Span }
import ../../share/legs { Leg }
import ../../share/wording
import ../../src/plan_layout { PlannedStay, Standing }
import ../../src/plans { ShownPlan }
import ../../src/stays { ShownStay }
import ../../src/trucking { TruckMove, Place }

pub fn name_of(shown: ShownPlan, place: Place) -> Text {
  id = place else return "home"
  shown.paddocks.first_where(paddock => paddock.id == id)?.name
    else panic("a plan comes with each of its paddocks")
}

pub view Itinerary(shown: ShownPlan, its_stays: List<ShownStay>) {
  (parts, moves) = (shown.plan.parts, shown.plan.moves)

  <ol class="itinerary">
    for i, part in parts key i {
      if moves[i] is some(move) {
        <MoveRow shown={shown} move={move} day={part.span.first}/>
      }
      if part.stay is some(stay) {
        <StayRow
          name={name_of(shown, stay.paddock_id)}
          span={part.span}
          stay={stay}
          its_stays={its_stays}
        />
      } else {
        <li class="no-grass">
          <Icon name={icons.triangle_alert}/>
          <div><strong>"No grass"</strong><span>{dates(part.span)}</span></div>
        </li>
      }
    }
    if moves[parts.size] is some(move) {
      <MoveRow shown={shown} move={move} day={shown.window.last.plus_days(1)}/>
    }
  </ol>
}

fn dates(span: Span) -> Text { "{wording.span(span)} · {wording.day_count(span.days())}" }

// `day` is none if it's off the calendar.
view MoveRow(shown: ShownPlan, move: TruckMove, day: Date?) {
  <li class="move">
    <Icon name={icons.truck}/>
    <div>
      <span>"Truck from {name_of(shown, move.from)} to {name_of(shown, move.to)}"</span>
      <span>{day.map(wording.day) else "The next day"}</span>
    </div>
    <span class="cost" class.warning={move.cost is none}>
      {move.cost.map(wording.dollars) else "No quote"}
    </span>
  </li>
}

view StayRow(name: Str, span: Span, stay: PlannedStay, its_stays: List<ShownStay>) {
  stay_id = saved_id(stay.standing)
  saved: read ShownStay? = its_stays.first_where(row => row.version.id == stay_id)

  <li class="stay">
    <Icon name={icons.sprout}/>
    <div>
      <strong>
        if stay_id is some(id) { <a href="/stays/{id}">{name}</a> } else { "{name}" }
      </strong>
      <span>{dates(span)}</span>
      if stay.standing is :agreed(_) { <WholeStay agreed={saved?.agreed else []} part={span}/> }
      <span class="badge {tone(stay.standing)}">{label(stay.standing)}</span>
      if saved is some(row) {
        <SavedWarnings row={row}/>
      } else if stay.standing is :not_requested {
        <ProposalsInTheWay
          span={span}
          rows={its_stays.filter(row => row.paddock_id == stay.paddock_id)}
        />
      }
    </div>
    <span class="cost">{wording.dollars(stay.agistment)}</span>
  </li>
}

// For an agreed stay that runs outside the plan.
view WholeStay(agreed: List<Leg>, part: Span) {
  if legs.whole_span(agreed) is some(whole) and whole != part {
    <small class="muted">"The whole stay is {wording.span(whole)}."</small>
  }
}

// For a stay that's agreed or requested. A plan never marks a change that gives up days as
// requested, so the first warning is only beside an agreed one.
view SavedWarnings(row: ShownStay) {
  if row.proposal is some(change) and legs.given_up_for(row.agreed, change.leg) is some(lost) {
    <a class="warning" href="/stays/{row.version.id}">
      "The waiting change would give up {wording.span(lost)}."
    </a>
  }
  if row.is_outgrown {
    <span class="warning">"Your herd has outgrown this stay."</span>
  }
  if row.is_other_disabled {
    <span class="warning">"{row.other_person}'s account is disabled."</span>
  }
}

// For a new stay. `rows` is the herd's saved stays in the same paddock.
view ProposalsInTheWay(span: Span, rows: List<ShownStay>) {
  for row in rows key row.version.id {
    asked = row.proposal?.leg.span else continue
    if asked.overlaps(span) {
      <a class="warning" href="/stays/{row.version.id}">
        "This can't be requested while {wording.span(asked)} is waiting for an answer here."
      </a>
    }
  }
}

fn saved_id(standing: Standing) -> Text? {
  if standing is :agreed(id) | :requested(id) { id } else { none }
}

table label(standing: Standing) -> Str {
  :agreed(_)     => "Agreed"
  :requested(_)  => "Requested"
  :not_requested => "Not yet requested"
}

table tone(standing: Standing) -> Literal {
  :agreed(_)     => "success"
  :requested(_)  => "warning"
  :not_requested => ""
}
