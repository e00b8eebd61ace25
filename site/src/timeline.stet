// A strip of days with the months marked, on which stays are drawn to scale.
import time { Date }
import ../../share/days { Span }
import ../../share/wording

pub table Shade | legend: Str {
  taken         | "Another owner"
  elsewhere     | "Your herd is booked"
  agreed        | "Agreed"
  proposed      | "Not agreed yet"
  requested     | "Requested"
  planned       | "Not yet requested"
  bare          | "No grass"
}

// Later bands are drawn over earlier ones. A `name` is written on its band, as far as it fits.
pub data Band { span: Span, shade: Shade, name: Text? = none }

pub fn shaded(spans: List<Span>, shade: Shade) -> List<Band> {
  spans.map(span => Band { span, shade })
}

// The window, stretched if need be so that all of the spans are in it.
pub fn widened(window: Span, spans: [Span]) -> Span {
  var wider = copy window
  for span in spans {
    wider = Span { first: min(wider.first, span.first), last: max(wider.last, span.last) }
  }

  wider
}

pub view Timeline(window: Span, bands: List<Band>) {
  live visible = bands.filter(band => band.span.overlaps(window))

  <figure class="timeline">
    <div class="track">
      for i, band in @visible key i {
        (left, width) = placement(window, band.span)
        place = band.name.map(name => " at {name}") else ""
        words = "{band.shade.legend}{place}: {wording.span(band.span)}"
        <div
          class="band {band.shade.name}"
          role="img"
          tabindex="0"
          aria-label={words}
          data-tip={words}
          style.left="{left}%"
          style.width="{width}%"
        >
          if band.name is some(name) { <span>{name}</span> }
        </div>
      }
    </div>
    <div class="months" aria-hidden="true">
      for day in month_marks(window) key day {
        <span style.left="{percent(window, day)}%">
          {wording.month(day)}
          if day.month == 1 or window.days() > 366 { " {day.year}" }
        </span>
      }
    </div>
    <figcaption>
      <span>{wording.span(window)}</span>
      for shade in Shade.all if @visible.any(band => band.shade == shade) {
        <span class="legend"><i class={shade.name}></i>{shade.legend}</span>
      }
    </figcaption>
  </figure>
}

// A band's left edge and its width, as percentages. What's outside the window is cut off.
fn placement(window: Span, span: Span) -> (F64, F64) {
  (first, last) = (max(span.first, window.first), min(span.last, window.last))
  (percent(window, first), 100.0 * F64(time.days_between(first, last) + 1) / F64(window.days()))
}

fn percent(window: Span, day: Date) -> F64 {
  100.0 * F64(time.days_between(window.first, day)) / F64(window.days())
}

// The first days of up to seven months, evenly spaced. One at the very end has no room for a label.
fn month_marks(window: Span) -> List<Date> {
  start = window.first.with_day(1)
  stride = start.months_until(window.last) / 7 + 1
  marks = List.filled_by(8, i => start.plus_months(i * stride)).filter_map(mark => mark)
  marks.filter(mark => window.has(mark) and percent(window, mark) < 92.0)
}
