// The button that requests all of a plan's new stays.
import calls
import ../../share/wording
import ../../src/herds { OwnHerd }
import ../../src/moves { PlannedRequest, PlannedRequests }

pub view RequestPlan(herd: OwnHerd, requests: PlannedRequests) {
  live sending = calls.deciding_on(herd)
  live decision = calls.deciding_on(requests)

  // If a press is stopped because the plan has changed on the screen, this tells what has.
  var earlier: List<PlannedRequest> = requests

  fn send() {
    changes = changes_between(@earlier, requests)
    @earlier = requests
    await Server.moves.request_plan(@sending.seen, @decision.seen) catch e {
      if e.code != "changed_elsewhere" or changes.is_empty() { fail e }
      fail calls.invalid("Nothing was sent. {changes.join(" ")} Check the plan, and ask again.")
    }

    @earlier = []
  }

  <form class="request-plan" on.submit={await send()}>
    if requests.is_empty() {
      <p class="muted">"There's nothing to request."</p>
    } else {
      <p>
        "Each landholder answers separately, so some may accept and others not. Nothing is booked until they do."
      </p>
      <footer>
        <button class="primary">"Request {requests.size.with_noun("stay", "stays")}"</button>
      </footer>
    }
  </form>
}

fn changes_between(was: [PlannedRequest], now: [PlannedRequest]) -> List<Text> {
  dropped = was.filter(one => not now.any(it => it.asking.paddock_id == one.asking.paddock_id))
  dropped.map(one => "{one.asking.name}: It's no longer to be requested.")
    + now.filter_map(one => "{one.asking.name}: {try change_in(one, was)}")
}

fn change_in(now: PlannedRequest, earlier: [PlannedRequest]) -> Text? {
  was = earlier.first_where(it => it.asking.paddock_id == now.asking.paddock_id)
    else return "It's newly to be requested."
  if was.asking.price != now.asking.price {
    return "Its price is now {wording.rate(now.asking.price)}."
  }

  if was.asking != now.asking { return "Its name or location has changed." }
  if was.span != now.span { "Its days are now {wording.span(now.span)}." } else { none }
}
