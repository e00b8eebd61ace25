// The paddocks that a landholder has offered.
import icons { Icon }
import ../../share/wording
import ../../src/paddocks { OwnPaddock }
import ./layout { Fact, Shell }

view MyPaddocks() at "/paddocks" in Shell {
  live mine = await Server.paddocks.mine()

  <title>"My paddocks"</title>
  <header>
    <hgroup>
      <h1>"My paddocks"</h1><p>"The feed you've offered, and how much is spoken for."</p>
    </hgroup>
    <a class="button primary" href="/paddocks/new"><Icon name={icons.plus}/>"Offer a paddock"</a>
  </header>
  if @mine.is_empty() {
    <div class="empty">
      <Icon name={icons.fence}/>
      <h2>"Got more grass than cattle?"</h2>
      <p>"Offer a paddock with your estimate of its feed. Nothing is booked until you agree."</p>
    </div>
  }
  <div class="cards">
    for paddock in @mine { <PaddockCard paddock={paddock}/> }
  </div>
}

view PaddockCard(paddock: OwnPaddock) {
  offered = paddock.listing

  <article class="card stack">
    <header class="card-title">
      <hgroup><h2>{offered.name}</h2><p>{offered.location}</p></hgroup>
      if not paddock.is_on_board { <span class="badge">"Off the board"</span> }
    </header>
    <dl class="facts">
      <Fact label="Feed">"{offered.feed.with_commas()} grazing days"</Fact>
      <Fact label="Open">{wording.span(offered.open)}</Fact>
      <Fact label="Price">{wording.rate(offered.price)}</Fact>
    </dl>
    <footer class="row">
      <a class="button" href="/paddocks/{paddock.id}/edit" aria-label="Edit {offered.name}">
        "Edit"
      </a>
      <button
        class="ghost"
        on.click={await Server.paddocks.set_on_board(paddock.id, not paddock.is_on_board)}
      >
        if paddock.is_on_board { "Take off the board" } else { "Put back on the board" }
      </button>
    </footer>
  </article>
}
