// The paddocks that a landholder has offered.
import icons { Icon }
import ../../share/wording
import ../../src/paddocks { OwnPaddock }
import ../../src/stays
import ./feed_gauge { FeedGauge }
import ./layout { Fact, Shell }

view MyPaddocks() at "/paddocks" in Shell {
  live mine = await Server.paddocks.mine()
  live all_stays = await Server.stays.mine()

  <title>"My paddocks"</title>
  <header>
    <hgroup>
      <h1>"My paddocks"</h1><p>"The feed you've offered, and how much is spoken for."</p>
    </hgroup>
    <a class="button primary" href="/paddocks/new"><Icon name={icons.plus}/>"Offer a paddock"</a>
  </header>
  if @mine.is_empty() {
    <div class="empty">
      <Icon name={icons.fence}/>
      <h2>"Got more grass than cattle?"</h2>
      <p>"Offer a paddock with your estimate of its feed. Nothing is booked until you agree."</p>
    </div>
  }
  <div class="cards">
    for paddock in @mine {
      waiting = @all_stays.count(row => row.paddock_id == paddock.id and row.proposal?.by == :owner)
      <PaddockCard paddock={paddock} waiting={waiting}/>
    }
  </div>
}

view PaddockCard(paddock: OwnPaddock, waiting: Int) {
  offered = paddock.listing

  <article class="card stack">
    <header class="card-title">
      <hgroup>
        <h2><a href="/paddocks/{paddock.id}">{offered.name}</a></h2>
        <p>{offered.location}</p>
      </hgroup>
      if waiting > 0 {
        <span class="badge warning">"{waiting} to answer"</span>
      } else if not paddock.is_on_board {
        <span class="badge">"Off the board"</span>
      }
    </header>
    <FeedGauge figure={paddock.figure} left={paddock.feed_left}/>
    <dl class="facts">
      <Fact label="Open">{wording.span(offered.open)}</Fact>
      <Fact label="Price">{wording.rate(offered.price)}</Fact>
    </dl>
  </article>
}
