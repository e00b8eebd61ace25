// A cattle owner's herds.
import calls
import icons { Icon }
import widgets/dialog
import ../../share/feed { Group }
import ../../share/legs
import ../../share/wording
import ../../src/herds { OwnHerd }
import ../../src/seasons { SeasonSummary }
import ../../src/stays { ShownStay }
import ./layout { Fact, Shell }

view MyHerds() at "/herds" in Shell {
  live mine = await Server.herds.mine()
  live all_stays = await Server.stays.mine()
  live summaries = await Server.seasons.mine()

  <title>"My herds"</title>
  <header>
    <hgroup>
      <h1>"My herds"</h1>
      <p>"Only you see these. A landholder sees just the herd that you ask about."</p>
    </hgroup>
    <a class="button primary" href="/herds/new"><Icon name={icons.plus}/>"Add a herd"</a>
  </header>
  if @mine.is_empty() {
    <div class="empty">
      <Icon name={icons.tags}/>
      <h2>"No herds yet"</h2>
      <p>
        "Enter your calves, cows and bulls, and the board will show how long each paddock would feed them."
      </p>
    </div>
  }
  <div class="cards">
    for herd in @mine {
      <HerdCard
        herd={herd}
        its_stays={@all_stays.filter(row => row.herd_id == herd.id)}
        summary={@summaries.first_where(row => row.herd_id == herd.id)}
      />
    }
  </div>
}

view HerdCard(herd: OwnHerd, its_stays: List<ShownStay>, summary: SeasonSummary?) {
  live decision = calls.deciding_on(herd)

  (name, mob) = (herd.details.name, herd.details.mob)

  <article class="card stack">
    <hgroup><h2>{name}</h2><p>"{mob.head().with_commas()} head"</p></hgroup>
    <dl class="facts">
      <GroupFact label="Calves" group={mob.calves}/>
      <GroupFact label="Cows" group={mob.cows}/>
      <GroupFact label="Bulls" group={mob.bulls}/>
      <Fact label="Eats each day"><strong>{wording.grazing_days(mob.daily_feed())}</strong></Fact>
    </dl>
    for row in its_stays.reversed() if row.stage is :booked | :grazing key row.version.id {
      span = legs.whole_span(row.agreed) else continue
      <a class="has-grass" href="/stays/{row.version.id}">
        <Icon name={icons.sprout}/>
        "{row.paddock_name}, {wording.span(span)}"
      </a>
    }
    for row in its_stays if row.is_outgrown key row.version.id {
      <div class="alert warning two-lines">
        <span>"This herd has outgrown its stay at {row.paddock_name}."</span>
        <a href="/stays/{row.version.id}">"See the stay"</a>
      </div>
    }
    if summary is some(known) { <SeasonNote name={name} summary={known}/> }
    <footer class="row">
      <a class="button" href="/?herd={herd.id}" aria-label="Find grass for {name}">"Find grass"</a>
      if summary is none {
        <a class="button" href="/herds/{herd.id}/season" aria-label="Plan a season for {name}">
          "Plan a season"
        </a>
      }
      <a class="button ghost" href="/herds/{herd.id}" aria-label="Edit {name}">"Edit"</a>
      <button
        class="ghost"
        aria-label="Remove {name}"
        on.click={
          if await dialog.confirm("Remove {name}?", accept: "Remove", is_destructive: true) {
            await Server.herds.remove(@decision.seen)
          }
        }
      >
        "Remove"
      </button>
    </footer>
  </article>
}

view SeasonNote(name: Str, summary: SeasonSummary) {
  <div class="alert two-lines season" class.warning={not summary.without_grass.is_empty()}>
    <strong>"Season: {wording.span(summary.season.span)}"</strong>
    <span>
      if summary.is_over {
        "It's over."
      } else if summary.without_grass.is_empty() {
        "Every day to come has an agreed stay."
      } else {
        "No grass is agreed for {summary.without_grass.map(wording.span).join(" and ")}."
      }
    </span>
    <a href="/herds/{summary.herd_id}/plan" aria-label="See the plan for {name}">"See the plan"</a>
  </div>
}

view GroupFact(label: Str, group: Group) {
  <Fact label={label}>"{group.head.with_commas()} × {wording.amount(group.weighting)}"</Fact>
}
