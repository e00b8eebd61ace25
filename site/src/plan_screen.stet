// The plan for a herd's season, with what it costs.
import icons { Icon }
import ../../share/wording
import ../../src/plan_layout { Part, Plan }
import ../../src/plans { ShownPlan }
import ../../src/stays
import ./itinerary { Itinerary }
import ./layout { Fact, Shell }
import ./plan_button { PlanButton }
import ./plan_press { Picture, plan_press }
import ./plan_quotes { PlanQuotes }
import ./timeline { Band, Timeline }

view PlanScreen(id: Text) at "/herds/{id}/plan" in Shell {
  live latest = await Server.plans.of_herd(id)
  live latest_stays = await Server.stays.mine()
  live press = plan_press(Picture { found: @latest, all_stays: @latest_stays })
  live found = @press.shown.found
  live details = @found.herd.details

  <title>"Plan for {@details.name}"</title>
  <header>
    <hgroup>
      <h1>"Plan for {@details.name}"</h1>
      <p>{wording.appetite(@details.mob)}</p>
    </hgroup>
    if @found.season is not none {
      <a class="button" href="/herds/{id}/season">"Change season"</a>
    }
  </header>
  if @found.planned is some(shown) {
    for i, name in shown.left_out key i {
      <p class="alert warning">"{name} has left the board, so the plan has no new stay there."</p>
    }
    <div class="beside">
      <article class="card stack" aria-label="Plan">
        <h2>{headline(shown)}</h2>
        <Timeline window={shown.window} bands={shown.plan.parts.map(part => band_of(shown, part))}/>
        <Itinerary
          shown={shown}
          its_stays={@press.shown.all_stays.filter(row => row.herd_id == id)}
        />
        <Totals best={shown.plan}/>
        <PlanButton latest={@latest} press={@press}/>
      </article>
      if @latest.planned is some(quoted) { <PlanQuotes herd_id={id} shown={quoted}/> }
    </div>
  } else {
    <div class="empty">
      <Icon name={icons.calendar_range}/>
      <h2>
        if @found.season is none { "No season yet" } else { "This season is over" }
      </h2>
      <p>"Say when the herd needs grass and tick some paddocks, and its stays are planned here."</p>
      <a class="button primary" href="/herds/{id}/season">"Enter a season"</a>
    </div>
  }
}

fn headline(shown: ShownPlan) -> Text {
  hungry_days = shown.window.days() - shown.plan.days_of_grass
  if hungry_days == 0 { return "Grass is planned for every day" }
  "{wording.day_count(hungry_days)} without grass"
}

fn band_of(shown: ShownPlan, part: Part) -> Band {
  stay = part.stay else return Band { span: part.span, shade: :bare }
  Band {
    span: part.span,
    shade: match stay.standing {
      :agreed(_) => :agreed
      :requested(_) => :requested
      :not_requested => :planned
    },
    name: itinerary.name_of(shown, stay.paddock_id),
  }
}

view Totals(best: Plan) {
  <dl class="facts tally">
    <Fact label="Grass">{wording.day_count(best.days_of_grass)}</Fact>
    <Fact label="Total">{wording.dollars(best.total)}</Fact>
    if best.per_day is some(amount) {
      <Fact label="Cost a day of grass">
        <strong class="figure">{wording.dollars(amount)}</strong>
      </Fact>
    }
  </dl>
  if best.unquoted_moves == 1 {
    <p class="alert warning uncounted">"1 move has no quote, so it isn't counted."</p>
  } else if best.unquoted_moves > 1 {
    <p class="alert warning uncounted">
      "{best.unquoted_moves} moves have no quote, so they aren't counted."
    </p>
  }
}
