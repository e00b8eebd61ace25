// One paddock from the board, with the form that requests it.
import calls
import editing { Draft }
import icons { Icon }
import router
import time { Date }
import ../../share/days { Span }
import ../../share/wording
import ../../src/board { Offer, Shopper }
import ../../src/herds { OwnHerd }
import ../../src/requests { Asking }
import ./cost_facts { CostFacts }
import ./feed_gauge { FeedGauge }
import ./layout { Fact, Shell, SpanFields }
import ./prospects
import ./quote_field { QuoteField }
import ./timeline { Timeline, shaded }

// The herd and the dates come from the board.
view OfferScreen(
  id: Text,
  herd: Text = "",
  from: Date? = none,
  until: Date? = none,
) at "/grass/{id}" in Shell {
  live found = await Server.board.one(id, herd)
  live offer = @found.offer

  <title>{@offer.listing.name}</title>
  <header>
    <hgroup>
      <h1>{@offer.listing.name}</h1>
      <p>"{@offer.listing.location}, offered by {@offer.holder}"</p>
    </hgroup>
    <button class="ghost" on.click={router.return_to("/")}>
      <Icon name={icons.arrow_left}/>"Back to the board"
    </button>
  </header>
  <div class="beside">
    if @found.refusal is some(reason) {
      <p class="alert">{reason}</p>
    } else if @found.shopper.herd is some(chosen) {
      <div class="card stack">
        <Outlook offer={@offer} herd={chosen}/>
        <RequestForm
          offer={@offer}
          shopper={@found.shopper}
          herd={chosen}
          suggested={prospects.best_stay(@offer, @found.shopper, from, until)?.span}
        />
      </div>
    } else {
      <div class="empty">
        <h2>"How long would it feed your herd?"</h2>
        <a class="button primary" href="/herds/new">"Add a herd"</a>
      </div>
    }
    <About offer={@offer}/>
  </div>
}

view About(offer: Offer) {
  <aside class="card stack">
    <h2>"About the paddock"</h2>
    <FeedGauge figure={offer.figure} left={offer.feed_left}/>
    <dl class="facts">
      <Fact label="Open">{wording.span(offer.listing.open)}</Fact>
      <Fact label="Price">{wording.rate(offer.listing.price)}</Fact>
    </dl>
    if not offer.listing.description.is_blank() { <p class="typed">{offer.listing.description}</p> }
    <small class="muted">
      "The feed is the landholder's own estimate. One grazing day feeds a standard adult animal for a day."
    </small>
  </aside>
}

// The quote is outside the request's form, so that pressing Enter in it doesn't send the request.
view Outlook(offer: Offer, herd: OwnHerd) {
  (name, mob) = (herd.details.name, herd.details.mob)

  <hgroup>
    <h2>"The feed would last {name} {wording.day_count(mob.days_on(offer.feed_left))}"</h2>
    <p>{wording.appetite(mob)}</p>
  </hgroup>
  <div class="row">
    <div class="field">
      <span>"Trucking quote, there and back"</span>
      <small class="muted">"Only you see this."</small>
    </div>
    <div class="end">
      <QuoteField
        herd_id={herd.id}
        paddock_id={offer.id}
        label="Trucking quote"
        saved={offer.quote}
      />
    </div>
  </div>
}

view RequestForm(offer: Offer, shopper: Shopper, herd: OwnHerd, suggested: Span?) {
  var draft = Draft<Span>.blank().preset((edit new) => if suggested is some(span) { new.set(span) })
  live asking = calls.deciding_on(Asking {
    paddock_id: offer.id,
    name: offer.listing.name,
    location: offer.listing.location,
    price: offer.listing.price,
  })

  live sending = calls.deciding_on(herd)
  live mob = herd.details.mob

  <form
    edits={edit @draft}
    key={herd.id}
    on.submit={
      id = await Server.requests.request(@asking.seen, @sending.seen, form)
      router.push("/stays/{id}")
    }
  >
    <Calendar offer={offer} shopper={shopper} chosen={@draft.value()}/>
    <SpanFields span={edit @draft}/>
    if @draft.value() is some(span) {
      if prospects.best_stay(offer, shopper, span.first, span.last)?.span != span {
        <p class="alert warning">{advice(offer, shopper, span)}</p>
      }
      <dl class="facts tally">
        <Fact label="Stay">
          "{wording.day_count(span.days())}, using {wording.grazing_days(@mob.feed_for(span))}"
        </Fact>
        <CostFacts
          agistment={offer.listing.price.agistment(@mob, span)}
          quote={offer.quote}
          days={span.days()}
        />
      </dl>
    }
    <footer><button class="primary">"Request these dates"</button></footer>
  </form>
}

// For dates that wouldn't work.
fn advice(offer: Offer, shopper: Shopper, span: Span) -> Text {
  match prospects.best_stay(offer, shopper, span.first, none) {
    some(best) => "Those dates don't fit. The nearest that do are {wording.span(best.span)}."
    none => "Those dates don't fit, and there's no room for this herd after them."
  }
}

view Calendar(offer: Offer, shopper: Shopper, chosen: Span?) {
  open = offer.listing.open
  bands = shaded(offer.taken, :taken)
    + shaded(shopper.herd_bookings, :elsewhere)
    + shaded(if chosen is some(span) { [span] } else { [] }, :proposed)

  <Timeline window={open.from(shopper.today) else open} bands={bands}/>
}
