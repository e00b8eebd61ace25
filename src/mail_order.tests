// The order of a stay's mails, when the relay doesn't take them at once.
import server/scenarios {
  Behavior, Checkpoint, checkpoint, kill, set_peer, set_peer_behavior, start, wait,
}
import ../share/days { between }
import ../share/feed { mob_of }
import ./account { joined }
import ./fixtures { Deal, accept_stay, add_herd, ask_for, requested_deal, seen_by }
import ./main { play }
import ./moves

with scenarios

const accepted = "Bore: ann accepted 20 Mar to 10 Apr 2027 for 100 head"
const cancelled = "Bore: ann cancelled the stay"

// The landholder has had the mail about the request.
fn quiet_deal() -> (Deal, Checkpoint) {
  deal = requested_deal(between("03-20", "04-10"))
  wait(30s)
  (deal, checkpoint())
}

fn subjects_to(name: Str, since: Checkpoint) -> List<Text> {
  since.outgoing_calls("MAIL {name}@example.com").map(sent => sent.header("subject"))
}

fn cancel_stay(deal: Deal) {
  deal.ann.send(Server.moves.cancel(seen_by(deal.ann, deal.id)))
}

fn restart() {
  kill()
  start([])
}

// With 450 the relay says to try later, and with 550 never to.
fn refuse_bos_address(code: Int) {
  refusal = Behavior { response: :status(code), path: "bo@example.com" }
  set_peer_behavior("smtp", refusal, optional: true)
}

test "an acceptance is mailed before its cancellation, after an outage and a restart" {
  play(() => {
    (deal, since) = quiet_deal()
    set_peer("smtp", :down)
    accept_stay(deal.ann, deal.id)
    wait(30m)
    cancel_stay(deal)
    if each(false, true) { restart() }
    wait(3h + 1m * each(0, 5))
    set_peer("smtp", :ok)
    wait(11m)
    expect subjects_to("bo", since) == [accepted, cancelled]
  })
}

test "while the relay refuses an owner's address, the landholder still gets mail" {
  play(() => {
    ((deal, since), cy) = (quiet_deal(), joined("cy"))
    refuse_bos_address(each(450, 550))
    accept_stay(deal.ann, deal.id)
    cancel_stay(deal)
    wait(30s)
    _ = ask_for(cy, deal.bore, add_herd(cy, "Steers", mob_of(0, 9, 0)), between("05-01", "05-02"))
    wait(30s)
    expect subjects_to("ann", since) == ["Bore: cy requested 1 May to 2 May 2027 for 9 head"]
    expect subjects_to("bo", since).is_empty()
  })
}
