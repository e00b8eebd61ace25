// How much of a paddock's feed is spoken for.
import ../../share/feed { Feed }
import ../../share/wording

pub view FeedGauge(figure: Int, left: Feed) {
  <div class="two-lines feed">
    <p>
      <strong class="figure">{wording.amount(left)}</strong>
      " of {wording.grazing_days(Feed(figure))} left"
    </p>
    <div class="gauge" aria-hidden="true">
      if figure > 0 { <div style.width="{100.0 * F64(left) / F64(figure)}%"></div> }
    </div>
  </div>
}
