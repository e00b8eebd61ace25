// The board's table, with a row for each paddock.
import extra/data_table
import ../../share/forecast { Limit }
import ../../share/price { Dollars }
import ../../share/wording
import ./prospects { Prospect }
import ./quote_field { QuoteField }

pub view Comparison(herd_id: Str, rows: List<Prospect>) {
  live columns = [
    data_table.column("name", "Paddock", cell_class: "wrap", also_shows: ["location"]),
    data_table.column("last", "Grass until", searchable: false),
    data_table.column("days", "Stay", searchable: false),
    data_table.column("agistment", "Agistment", searchable: false),
    data_table.column("quote", "Trucking", searchable: false),
    data_table.column("per_day", "Cost a day", searchable: false),
  ]
  live table = data_table.table(rows, row => row.id, @columns, default_sort: "-days")
  live longest = rows.filter_map(row => row.days).max() else 1
  live lowest = prospects.lowest_per_day(rows)

  if rows.size > 5 { <data_table.Search table={@table}/> }
  <data_table.Table
    table={@table}
    label="Paddocks"
    class="board"
    empty="Nobody else has a paddock on offer just now."
  >
    view cell(row, field) {
      match field {
        "name" => <div class="two-lines paddock">
          <a href={link_to(row, herd_id)}>
            <strong>{row.name}</strong>
          </a>
          <small>{row.location}</small>
        </div>
        "last" => <GrassUntil row={row}/>
        "days" => <StayLength row={row} longest={@longest}/>
        "agistment" => if row.agistment is some(amount) {
          <span class="agistment">{wording.dollars(amount)}</span>
        }
        "quote" => <QuoteField
          herd_id={herd_id}
          paddock_id={row.id}
          label="Trucking to {row.name}"
          saved={row.quote}
        />
        else => <DailyCost row={row} lowest={@lowest}/>
      }
    }
  </data_table.Table>
  <small class="muted">
    "Enter each trucking quote as the total, there and back. Only you see your quotes."
  </small>
  if @table.page_count > 1 { <data_table.Footer table={@table}/> }
}

fn link_to(row: Prospect, herd_id: Str) -> Href {
  (some(first), some(last)) = (row.first, row.last) else return "/grass/{row.id}?herd={herd_id}"
  "/grass/{row.id}?herd={herd_id}&from={first}&until={last}"
}

view GrassUntil(row: Prospect) {
  <div class="two-lines until">
    if (row.last, row.limit) is (some(last), some(limit)) {
      <strong>{wording.day(last)}</strong>
      <small>
        {reason(limit)}
        if limit is not :feed { ", with feed for {wording.day_count(row.feed_days)}" }
      </small>
    } else if row.feed_days == 0 {
      <span class="muted">"Less than a day's feed"</span>
    } else {
      <span class="muted">"Not free on those days"</span>
    }
  </div>
}

table reason(limit: Limit) -> Str {
  :feed    => "The feed runs out"
  :wanted  => "As long as you need"
  :closing => "The offer ends"
  :booking => "Then booked"
}

view StayLength(row: Prospect, longest: Int) {
  (some(days), some(first)) = (row.days, row.first) else return

  <div class="two-lines length">
    <span>
      <strong>{wording.day_count(days)}</strong> " from {first.day} {wording.month(first)}"
    </span>
    <div class="gauge" aria-hidden="true">
      <div style.width="{days * 100 / max(longest, 1)}%"></div>
    </div>
  </div>
}

view DailyCost(row: Prospect, lowest: Dollars?) {
  per_day = row.per_day else return

  <div class="two-lines per-day">
    <strong>{wording.dollars(per_day)}</strong>
    if row.quote is none {
      <small>"before trucking"</small>
    } else if lowest == per_day {
      <span class="badge success">"Cheapest"</span>
    } else {
      <small>"with trucking"</small>
    }
  </div>
}
