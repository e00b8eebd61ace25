// Entering a herd's season, changing it and clearing it.
import calls
import editing { Draft }
import fields
import router
import time { Date }
import extra/data_table
import widgets/dialog
import ../../share/days { Span }
import ../../share/feed { Mob }
import ../../share/season { Ticked }
import ../../share/wording
import ../../src/board { Offer }
import ../../src/herds
import ../../src/seasons
import ./layout { Field, Shell, SpanFields }

view SeasonForm(id: Text) at "/herds/{id}/season" in Shell {
  live herd = await Server.herds.one(id)
  live summaries = await Server.seasons.mine()
  live found = await Server.board.all(id)
  live saved = @summaries.first_where(row => row.herd_id == id)
  live decision = calls.deciding_on(@saved?.season)
  var draft = Draft.of(@saved?.season)

  <title>"Season for {@herd.details.name}"</title>
  <header>
    <hgroup>
      <h1>"Season for {@herd.details.name}"</h1>
      <p>"Only you see this. Changing or clearing it changes no stay or request."</p>
    </hgroup>
  </header>
  <form
    class="card season-form"
    edits={edit @draft}
    key={id}
    on.submit={
      await Server.seasons.save(id, form)
      router.push("/herds/{id}/plan")
    }
  >
    <SpanFields span={edit @draft.span}/>
    <Field
      label="Shortest stay worth trucking to"
      hint="In days"
      inputmode="numeric"
      value={edit @draft.shortest}
      required
    />
    <PaddockTicks
      ticked={edit @draft.paddock_ids}
      offers={@found.offers}
      mob={@herd.details.mob}
      names={@saved?.names else Map()}
    />
    <footer>
      <button class="primary">"Save season"</button>
      <button
        type="button"
        on.click={router.push(if @saved is none { "/herds" } else { "/herds/{id}/plan" })}
      >
        "Cancel"
      </button>
      if @saved is not none {
        <button
          type="button"
          class="ghost"
          on.click={
            if await dialog.confirm(
              "Clear this season?",
              "The herd keeps its stays, requests and quotes.",
              accept: "Yes, clear it",
              is_destructive: true,
            ) {
              await Server.seasons.clear(id, @decision.seen)
              router.push("/herds")
            }
          }
        >
          "Clear season"
        </button>
      }
    </footer>
  </form>
}

data Row { id: Text, name: Text, location: Text, first: Date, last: Date, days: Int, price: Text }

Row is fields.Fields

fn row_of(offer: Offer, mob: Mob) -> Row {
  listed = offer.listing
  Row {
    id: offer.id,
    name: listed.name,
    location: listed.location,
    first: listed.open.first,
    last: listed.open.last,
    days: mob.days_on(offer.feed_left),
    price: wording.rate(listed.price),
  }
}

// `names` is for the ticked paddocks that have left the board.
view PaddockTicks(
  edit ticked: Draft<Ticked>,
  offers: List<Offer>,
  mob: Mob,
  names: Map<Text, Text>,
) {
  live columns = [
    data_table.column("name", "Paddock", cell_class: "wrap", also_shows: ["location"]),
    data_table.column("first", "Open", searchable: false),
    data_table.column("days", "Feed for", searchable: false),
    data_table.column("price", "Price", sortable: false, searchable: false),
  ]
  live rows = offers.map(offer => row_of(offer, mob))
  live table = data_table.table(@rows, row => row.id, @columns, default_sort: "-days")
  live ids = @ticked.filter_map(part => part.value())
  live ticked_names = @ids.map(
    id => offers.first_where(offer => offer.id == id)?.listing.name
      else names.get(id)
      else "A paddock"
  )

  <fieldset class="stack">
    <legend>"Tick up to six paddocks from the board"</legend>
    if @rows.size > 5 { <data_table.Search table={@table}/> }
    <data_table.Table
      table={@table}
      label="Paddocks"
      empty="Nobody else has a paddock on offer just now."
    >
      view cell(row, field) {
        match field {
          "name" => <label class="tick">
            <input
              type="checkbox"
              aria-label="Tick {row.name}"
              value={row.id}
              checked={edit @ticked}
            />
            <span class="two-lines"><strong>{row.name}</strong><small>{row.location}</small></span>
          </label>
          "first" => "{wording.span(Span { first: row.first, last: row.last })}"
          "days" => "{wording.day_count(row.days)}"
          else => "{row.price}"
        }
      }
    </data_table.Table>
    if @table.page_count > 1 { <data_table.Footer table={@table}/> }
    for i, id in @ids if not offers.any(offer => offer.id == id) key id {
      <label>
        <input type="checkbox" value={id} checked={edit @ticked}/>
        "{@ticked_names[i]} has left the board"
      </label>
    }
    if not @ids.is_empty() {
      <small class="muted">"Ticked: {@ticked_names.join(", ")}"</small>
    }
  </fieldset>
}
