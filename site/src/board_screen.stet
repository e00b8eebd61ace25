// The board: how long each paddock would feed one of the user's herds, and what it would cost.
import icons { Icon }
import time { Date }
import extra/data_table
import ../../share/forecast { Limit }
import ../../share/price { Dollars }
import ../../share/wording
import ../../src/board { Offer, Shopper }
import ./feed_gauge { FeedGauge }
import ./layout { Fact, Field, Shell }
import ./prospects { Prospect }
import ./quote_field { QuoteField }

view BoardScreen(
  edit herd: Text = "",
  edit from: Date? = none,
  edit until: Date? = none,
) at "/" in Shell {
  live found = await Server.board.all(@herd)
  live shopper = @found.shopper

  <title>"Find grass"</title>
  <header>
    <hgroup>
      <h1>"Find grass"</h1>
      <p>"How long each paddock would feed your herd, and what a day there costs with trucking."</p>
    </hgroup>
  </header>
  if @shopper.herd is some(chosen) {
    <div class="card search">
      <div class="field">
        <label>
          "Herd"
          <select value={chosen.id} on.change={@herd = value}>
            for own in @shopper.herds { <option value={own.id}>{own.details.name}</option> }
          </select>
        </label>
        <small class="muted">{wording.appetite(chosen.details.mob)}</small>
      </div>
      <Field label="Arriving from" hint="Leave blank for today" type="date" value={edit @from}/>
      <Field
        label="Needed until"
        hint="Leave blank for as long as it lasts"
        type="date"
        value={edit @until}
      />
    </div>
    <Comparison
      key={chosen.id}
      herd_id={chosen.id}
      rows={@found.offers.filter_map(
        offer => prospects.prospect_of(offer, @shopper, @from, @until)
      )}
    />
  } else {
    <Welcome/>
    <div class="cards">
      for offer in @found.offers { <OfferCard offer={offer}/> }
    </div>
  }
}

view Comparison(herd_id: Str, rows: List<Prospect>) {
  live columns = [
    data_table.column("name", "Paddock", cell_class: "wrap", also_shows: ["location"]),
    data_table.column("last", "Grass until", searchable: false),
    data_table.column("days", "Stay", searchable: false),
    data_table.column("agistment", "Agistment", searchable: false),
    data_table.column("quote", "Trucking, both ways", searchable: false),
    data_table.column("per_day", "Cost a day", searchable: false),
  ]
  live table = data_table.table(rows, row => row.id, @columns, default_sort: "-days")
  live longest = rows.filter_map(row => row.days).max() else 1
  live lowest = prospects.lowest_per_day(rows)

  if rows.size > 5 { <data_table.Search table={@table}/> }
  <data_table.Table
    table={@table}
    label="Paddocks"
    class="board"
    empty="Nobody else has a paddock on offer just now."
  >
    view cell(row, field) {
      match field {
        "name" => <div class="two-lines paddock">
          <a href={link_to(row, herd_id)}>
            <strong>{row.name}</strong>
          </a>
          <small>{row.location}</small>
        </div>
        "last" => <GrassUntil row={row}/>
        "days" => <StayLength row={row} longest={@longest}/>
        "agistment" => if row.agistment is some(amount) {
          <span class="agistment">{wording.dollars(amount)}</span>
        }
        "quote" => <QuoteField
          herd_id={herd_id}
          paddock_id={row.id}
          label="Trucking to {row.name}"
          saved={row.quote}
        />
        else => <DailyCost row={row} lowest={@lowest}/>
      }
    }
  </data_table.Table>
  if @table.page_count > 1 { <data_table.Footer table={@table}/> }
}

fn link_to(row: Prospect, herd_id: Str) -> Href {
  (some(first), some(last)) = (row.first, row.last) else return "/grass/{row.id}?herd={herd_id}"
  "/grass/{row.id}?herd={herd_id}&from={first}&until={last}"
}

view GrassUntil(row: Prospect) {
  <div class="two-lines until">
    if (row.last, row.limit) is (some(last), some(limit)) {
      <strong>{wording.day(last)}</strong>
      <small>
        {reason(limit)}
        if limit is not :feed { ", with feed for {wording.day_count(row.feed_days)}" }
      </small>
    } else if row.feed_days == 0 {
      <span class="muted">"Less than a day's feed"</span>
    } else {
      <span class="muted">"Not free on those days"</span>
    }
  </div>
}

table reason(limit: Limit) -> Str {
  :feed    => "The feed runs out"
  :wanted  => "As long as you need"
  :closing => "The offer ends"
  :booking => "Then booked"
}

view StayLength(row: Prospect, longest: Int) {
  (some(days), some(first)) = (row.days, row.first) else return

  <div class="two-lines length">
    <span>
      <strong>{wording.day_count(days)}</strong> " from {first.day} {wording.month(first)}"
    </span>
    <div class="gauge" aria-hidden="true">
      <div style.width="{days * 100 / max(longest, 1)}%"></div>
    </div>
  </div>
}

view DailyCost(row: Prospect, lowest: Dollars?) {
  per_day = row.per_day else return

  <div class="two-lines per-day">
    <strong>{wording.dollars(per_day)}</strong>
    if row.quote is none {
      <small>"before trucking"</small>
    } else if lowest == per_day {
      <span class="badge success">"Cheapest"</span>
    } else {
      <small>"with trucking"</small>
    }
  </div>
}

// Until someone has a herd, there's nothing to work out.
view Welcome() {
  <div class="empty">
    <Icon name={icons.tags}/>
    <h2>"Start with your herd"</h2>
    <p>
      "Enter your calves, cows and bulls, and each paddock will show the day its grass runs out."
    </p>
    <div class="row">
      <a class="button primary" href="/herds/new">"Add a herd"</a>
      <a class="button" href="/paddocks/new">"I have grass to offer"</a>
    </div>
  </div>
}

view OfferCard(offer: Offer) {
  <article class="card stack">
    <hgroup>
      <h2><a href="/grass/{offer.id}">{offer.listing.name}</a></h2><p>{offer.listing.location}</p>
    </hgroup>
    <FeedGauge offered={offer.listing.feed} left={offer.feed_left}/>
    <dl class="facts">
      <Fact label="Open">{wording.span(offer.listing.open)}</Fact>
      <Fact label="Price">{wording.rate(offer.listing.price)}</Fact>
    </dl>
  </article>
}
