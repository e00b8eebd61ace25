// The field for a trucking quote, which saves as the person leaves it.
import ../../share/price { Dollars, Quote }
import ../../src/quotes

// It's there and back, or else one way between this paddock and `other_id`.
pub view QuoteField(
  herd_id: Str,
  paddock_id: Str,
  other_id: Text? = none,
  label: Str,
  saved: Quote?,
) {
  var is_unreadable = false

  action save(typed: Text) {
    queue if running

    quote = read_quote(typed)
    @is_unreadable = quote is none and not typed.is_blank()
    if @is_unreadable { return }
    if other_id is some(other) {
      await Server.quotes.set_one_way_quote(herd_id, paddock_id, other, quote)
    } else {
      await Server.quotes.set_quote(herd_id, paddock_id, quote)
    }
  }

  <div class="quote">
    <div class="input">
      <span>"$"</span>
      <input
        aria-label={label}
        aria-invalid={@is_unreadable}
        inputmode="decimal"
        placeholder="Add quote"
        value={saved.map(quote => quote.text().with_commas()) else ""}
        on.change={save(value)}
      />
    </div>
    if @is_unreadable {
      <small class="danger" role="alert">"Enter an amount such as 4,200."</small>
    }
  </div>
}

// A quote is usually copied from a text message, with its dollar sign and commas.
fn read_quote(typed: Str) -> Quote? {
  digits = typed.replace("$", "").replace(",", "")
  Quote.of(try Dollars.read(digits.trim()))
}

expect read_quote(" $4,200.50 ") == 4_200.50
expect read_quote("-1") is none and read_quote("about 4k") is none
