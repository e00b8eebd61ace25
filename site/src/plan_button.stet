// The button that requests all of a plan's new stays. A press sends nothing if the herd or those
// stays have changed, and what stops it depends on when they did:
// - During the press, it's `check_same_plan`, whoever made the change.
// - Before the press, it's a decision, unless the owner made the change on this screen.
// - If the page hasn't heard of the change yet, it's the server.
import calls { CallError }
import ../../share/wording
import ../../src/plan_requests { PlannedRequest, PlannedRequests }
import ../../src/plans { HerdPlan }
import ./plan_press { plan_press }

// The screen may be behind the `latest` plan, while `press` holds it still.
pub view PlanButton(latest: HerdPlan, press: plan_press) {
  live requests = requests_of(latest)

  // With two decisions, requests that changed over ten minutes ago stop no press. One decision
  // on both would still stop for them (`stet doc FORMS.decisions`).
  live herd_decision = calls.deciding_on(latest.herd)
  live requests_decision = calls.deciding_on(@requests)

  // This stops no press. A decision doesn't say what has changed, so the owner is told how the
  // requests differ from these, which are the ones that they last knew of.
  var known: List<PlannedRequest> = requests_of(latest)

  fn send() {
    check_same_plan(press.finish(), latest)
    news = changes_between(@known, @requests)
    @known = @requests
    await Server.plan_requests.request_plan(@herd_decision.seen, @requests_decision.seen) catch e {
      if e.code == "changed_elsewhere" and news is some(changes) { fail refusal(changes) }
      fail e
    }

    // They've all gone, so one that comes back, as when it's declined, is new to the owner.
    @known = []
  }

  <form class="request-plan" on.submit={await send()}>
    count = requests_of(press.shown.found).size
    if count == 0 {
      <p class="muted">"There's nothing to request."</p>
    } else {
      <p>
        "Each landholder answers separately, so some may accept and others not. Nothing is booked until they do."
      </p>
      <footer>
        <button
          class="primary"
          on.pointerdown={press.begin(:pointer)}
          on.keydown={if event.key is " " | "Enter" and not event.repeat { press.begin(:key) }}
          // The rest of a double click would request the plan that stopped its first half.
          on.click={if event.click_count > 1 { event.prevent_default() }}
        >
          "Request {count.with_noun("stay", "stays")}"
        </button>
      </footer>
    }
  </form>
}

fn requests_of(found: HerdPlan) -> PlannedRequests { found.planned?.to_request else [] }

fn check_same_plan(pressed: HerdPlan, latest: HerdPlan) {
  if pressed.herd != latest.herd { fail refusal("Your herd has changed.") }
  if changes_between(requests_of(pressed), requests_of(latest)) is some(changes) {
    fail refusal(changes)
  }
}

fn refusal(changes: Str) -> CallError {
  calls.invalid("Nothing was sent. {changes} Check the plan, and ask again.")
}

// A sentence for each paddock whose request differs, or none if they're all the same.
fn changes_between(was: [PlannedRequest], now: [PlannedRequest]) -> Text? {
  dropped = was.filter(one => not now.any(it => it.asking.paddock_id == one.asking.paddock_id))
  changes = dropped.map(one => "{one.asking.name}: It's no longer to be requested.")
    + now.filter_map(one => "{one.asking.name}: {try change_in(one, was)}")
  if changes.is_empty() { none } else { changes.join(" ") }
}

fn change_in(now: PlannedRequest, earlier: [PlannedRequest]) -> Text? {
  was = earlier.first_where(it => it.asking.paddock_id == now.asking.paddock_id)
    else return "It's newly to be requested."
  if was.asking.price != now.asking.price {
    return "Its price is now {wording.rate(now.asking.price)}."
  }

  if was.asking != now.asking { return "Its name or location has changed." }
  if was.span != now.span { "Its days are now {wording.span(now.span)}." } else { none }
}
