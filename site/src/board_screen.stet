// The board: how long each paddock would feed one of the user's herds, and what it would cost.
import icons { Icon }
import time { Date }
import ../../share/days { Span }
import ../../share/wording
import ../../src/board { Offer }
import ./comparison { Comparison }
import ./feed_gauge { FeedGauge }
import ./layout { Fact, Field, Shell }
import ./prospects

view BoardScreen(
  edit herd: Text = "",
  edit from: Date? = none,
  edit until: Date? = none,
) at "/" in Shell {
  live found = await Server.board.all(@herd)
  live shopper = @found.shopper

  <title>"Find grass"</title>
  <header>
    <hgroup>
      <h1>"Find grass"</h1>
      <p>"How long each paddock would feed your herd, and what a day there costs with trucking."</p>
    </hgroup>
  </header>
  if @shopper.herd is some(chosen) {
    <div class="card search">
      <div class="field">
        <label>
          "Herd"
          <select value={chosen.id} on.change={@herd = value}>
            for own in @shopper.herds { <option value={own.id}>{own.details.name}</option> }
          </select>
        </label>
        <small class="muted">{wording.appetite(chosen.details.mob)}</small>
      </div>
      <Field label="Arriving from" hint="Leave blank for today" type="date" value={edit @from}/>
      <Field
        label="Needed until"
        hint="Leave blank for as long as it lasts"
        type="date"
        value={edit @until}
      />
    </div>
    <AlreadyBooked
      bookings={@shopper.herd_bookings.filter(
        span => span.last >= max(@from else @shopper.today, @shopper.today)
      )}
      on.look_from={(@from, @until) = (value, none)}
    />
    <Comparison
      key={chosen.id}
      herd_id={chosen.id}
      rows={@found.offers.filter_map(
        offer => prospects.prospect_of(offer, @shopper, @from, @until)
      )}
    />
  } else {
    <FirstSteps/>
    <div class="cards">
      for offer in @found.offers { <OfferCard offer={offer}/> }
    </div>
  }
}

// Says why the stays below stop short or start late, and offers to look past the last booking.
view AlreadyBooked(bookings: List<Span>, on.look_from: Date) {
  last = bookings.map(span => span.last).max() else return
  dates = bookings.sorted_by(span => span.first).map(wording.span).join(" and ")

  <div class="alert row">
    <span>"This herd is booked for {dates}, so the stays below leave those days out."</span>
    if last.plus_days(1) is some(day) {
      <button class="link" on.click={on.look_from(day)}>"Look from {wording.day(day)}"</button>
    }
  </div>
}

// Until someone has a herd, there's nothing to work out.
view FirstSteps() {
  <div class="empty">
    <Icon name={icons.tags}/>
    <h2>"Start with your herd"</h2>
    <p>
      "Enter your calves, cows and bulls, and each paddock will show the day its grass runs out."
    </p>
    <div class="row">
      <a class="button primary" href="/herds/new">"Add a herd"</a>
      <a class="button" href="/paddocks/new">"I have grass to offer"</a>
    </div>
  </div>
}

view OfferCard(offer: Offer) {
  <article class="card stack">
    <hgroup>
      <h2><a href="/grass/{offer.id}">{offer.listing.name}</a></h2><p>{offer.listing.location}</p>
    </hgroup>
    <FeedGauge figure={offer.figure} left={offer.feed_left}/>
    <dl class="facts">
      <Fact label="Open">{wording.span(offer.listing.open)}</Fact>
      <Fact label="Price">{wording.rate(offer.listing.price)}</Fact>
    </dl>
  </article>
}
