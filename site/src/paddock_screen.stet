// One of a landholder's own paddocks: its feed, its calendar and who has asked for it.
import ../../share/legs
import ../../share/wording
import ../../src/paddocks { OwnPaddock }
import ../../src/stays { ShownStay }
import ./feed_gauge { FeedGauge }
import ./layout { Fact, Field, Shell }
import ./stay_list { StaySections }
import ./timeline { Timeline, shaded }

view PaddockScreen(id: Text) at "/paddocks/{id}" in Shell {
  live paddock = await Server.paddocks.one(id)
  live all_stays = await Server.stays.mine()
  live its_stays = @all_stays.filter(row => row.paddock_id == id)

  <title>{@paddock.listing.name}</title>
  <header>
    <hgroup><h1>{@paddock.listing.name}</h1><p>{@paddock.listing.location}</p></hgroup>
    <button
      class="ghost"
      on.click={await Server.paddocks.set_on_board(id, not @paddock.is_on_board)}
    >
      if @paddock.is_on_board { "Take off the board" } else { "Put back on the board" }
    </button>
    <a class="button" href="/paddocks/{id}/edit">"Edit"</a>
  </header>
  if not @paddock.is_on_board {
    <p class="alert">
      "This paddock is off the board, so it gets no new requests. Its stays go on as agreed."
    </p>
  }
  <div class="beside">
    <div class="stack">
      <Season paddock={@paddock} its_stays={@its_stays}/>
      <FigureForm id={id}/>
      if @its_stays.is_empty() {
        <p class="empty">"Nobody has asked for this paddock yet."</p>
      }
      <StaySections rows={@its_stays}/>
    </div>
    <aside class="card stack">
      <h2>"Your offer"</h2>
      <dl class="facts">
        <Fact label="Open">{wording.span(@paddock.listing.open)}</Fact>
        <Fact label="Price">{wording.rate(@paddock.listing.price)}</Fact>
        <Fact label="Agistment agreed">
          {wording.dollars(@its_stays.sum(row => legs.total_agistment(row.agreed, row.price)))}
        </Fact>
      </dl>
      if not @paddock.listing.description.is_blank() {
        <p class="typed">{@paddock.listing.description}</p>
      }
    </aside>
  </div>
}

view Season(paddock: OwnPaddock, its_stays: List<ShownStay>) {
  agreed = its_stays.filter_map(row => legs.whole_span(row.agreed))
  proposed = its_stays.filter_map(row => row.proposal?.leg.span)

  <div class="card stack">
    <FeedGauge figure={paddock.figure} left={paddock.feed_left}/>
    <Timeline
      window={paddock.listing.open}
      bands={shaded(agreed, :agreed) + shaded(proposed, :proposed)}
    />
  </div>
}

// It starts blank, since each figure is a fresh look at the paddock and not an edit of the last.
view FigureForm(id: Str) {
  <form
    class="card"
    on.submit={
      await Server.paddocks.give_figure(id, form)
      form.reset()
    }
  >
    <Field
      label="Feed standing now"
      hint="Count all that was standing at the start of today, in grazing days. Agreed days from today on are taken off for you."
      name="feed"
      inputmode="numeric"
      required
    />
    <footer><button class="primary">"Save the figure"</button></footer>
  </form>
}
