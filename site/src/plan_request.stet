// The button that requests all of a plan's new stays.
import calls
import ../../share/wording
import ../../src/moves { PlannedRequest, PlannedRequests }
import ../../src/plans { HerdPlan }

// `shown` is the plan on the screen, which may be behind the `latest`. `on.hold` says that a press
// has begun, with the window's events that would end it, and `on.release` that it has been taken.
pub view RequestPlan(shown: HerdPlan, latest: HerdPlan, on.hold: List<Text>, on.release) {
  live requests = requests_of(latest)
  live sending = calls.deciding_on(latest.herd)
  live decision = calls.deciding_on(@requests)

  // If a press is stopped because the plan has changed on the screen, this tells what has.
  var earlier: List<PlannedRequest> = requests_of(latest)

  // A decision lets the owner's own changes pass, and a press saves any quote that's being typed.
  // So this is the plan as the press began.
  var pressed: HerdPlan? = none

  fn begin(ended_by: List<Text>) {
    @pressed = shown
    on.hold(ended_by)
  }

  fn send() {
    unseen = changes_in_plan(@pressed.take() else shown, latest)
    on.release()
    if not unseen.is_empty() { fail refusal(unseen) }

    changes = changes_between(@earlier, @requests)
    @earlier = @requests
    await Server.moves.request_plan(@sending.seen, @decision.seen) catch e {
      if e.code != "changed_elsewhere" or changes.is_empty() { fail e }
      fail refusal(changes)
    }

    @earlier = []
  }

  <form class="request-plan" on.submit={await send()}>
    count = requests_of(shown).size
    if count == 0 {
      <p class="muted">"There's nothing to request."</p>
    } else {
      <p>
        "Each landholder answers separately, so some may accept and others not. Nothing is booked until they do."
      </p>
      <footer>
        <button
          class="primary"
          on.pointerdown={begin(["pointerup", "pointercancel", "contextmenu", "blur"])}
          on.keydown={
            if event.key is " " | "Enter" and not event.repeat { begin(["keyup", "blur"]) }
          }
          // The rest of a double click would request the plan that stopped its first half.
          on.click={if event.click_count > 1 { event.prevent_default() }}
        >
          "Request {count.with_noun("stay", "stays")}"
        </button>
      </footer>
    }
  </form>
}

fn requests_of(found: HerdPlan) -> PlannedRequests { found.planned?.to_request else [] }

fn refusal(changes: [Text]) -> calls.CallError {
  calls.invalid("Nothing was sent. {changes.join(" ")} Check the plan, and ask again.")
}

fn changes_in_plan(was: HerdPlan, now: HerdPlan) -> List<Text> {
  if was.herd != now.herd { return ["Your herd has changed."] }
  changes_between(requests_of(was), requests_of(now))
}

fn changes_between(was: [PlannedRequest], now: [PlannedRequest]) -> List<Text> {
  dropped = was.filter(one => not now.any(it => it.asking.paddock_id == one.asking.paddock_id))
  dropped.map(one => "{one.asking.name}: It's no longer to be requested.")
    + now.filter_map(one => "{one.asking.name}: {try change_in(one, was)}")
}

fn change_in(now: PlannedRequest, earlier: [PlannedRequest]) -> Text? {
  was = earlier.first_where(it => it.asking.paddock_id == now.asking.paddock_id)
    else return "It's newly to be requested."
  if was.asking.price != now.asking.price {
    return "Its price is now {wording.rate(now.asking.price)}."
  }

  if was.asking != now.asking { return "Its name or location has changed." }
  if was.span != now.span { "Its days are now {wording.span(now.span)}." } else { none }
}
