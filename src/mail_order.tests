// The order of a stay's mails, when the relay doesn't take them at once.
import server/scenarios {
  Behavior, Checkpoint, checkpoint, kill, set_peer, set_peer_behavior, start, wait,
}
import ../share/days { between }
import ../share/feed { mob_of }
import ../share/wording
import ./account { joined }
import ./fixtures {
  Deal, accept_stay, add_herd, ask_change, ask_for, requested_deal, seen_by, stay_of,
}
import ./main { play }
import ./moves

with scenarios

const accepted = "Bore: ann accepted 20 Mar to 10 Apr 2027 for 100 head"
const cancelled = "Bore: ann cancelled the stay"

// The landholder has had the mail about the request.
fn quiet_deal() -> (Deal, Checkpoint) {
  deal = requested_deal(between("03-20", "04-10"))
  wait(30s)
  (deal, checkpoint())
}

fn subjects_to(name: Str, since: Checkpoint) -> List<Text> {
  since.outgoing_calls("MAIL {name}@example.com").map(sent => sent.header("subject"))
}

fn cancel_stay(deal: Deal) {
  deal.ann.send(Server.moves.cancel(seen_by(deal.ann, deal.id)))
}

fn restart() {
  kill()
  start([])
}

// With 450 the relay says to try later, and with 550 never to.
fn refuse_bos_address(code: Int) {
  refusal = Behavior { response: :status(code), path: "bo@example.com" }
  set_peer_behavior("smtp", refusal, optional: true)
}

test "an acceptance is mailed before its cancellation, after an outage and a restart" {
  play(() => {
    (deal, since) = quiet_deal()
    set_peer("smtp", :down)
    accept_stay(deal.ann, deal.id)
    wait(30m)
    cancel_stay(deal)
    if each(false, true) { restart() }
    wait(3h + 1m * each(0, 5))
    set_peer("smtp", :ok)
    wait(11m)
    expect subjects_to("bo", since) == [accepted, cancelled]
  })
}

test "while the relay refuses an owner's address, the landholder still gets mail" {
  play(() => {
    ((deal, since), cy) = (quiet_deal(), joined("cy"))
    refuse_bos_address(each(450, 550))
    accept_stay(deal.ann, deal.id)
    cancel_stay(deal)
    wait(30s)
    _ = ask_for(cy, deal.bore, add_herd(cy, "Steers", mob_of(0, 9, 0)), between("05-01", "05-02"))
    wait(30s)
    expect subjects_to("ann", since) == ["Bore: cy requested 1 May to 2 May 2027 for 9 head"]
    expect subjects_to("bo", since).is_empty()
  })
}

// ## Any moves, and any trouble that passes

type Happening = move(is_other_stay: Bool, is_by_owner: Bool) | relay(Relay) | pause(u8) | crash
type Relay = working | down | hanging | deferring_bo
type Happenings = List<Happening> where it.size <= 24

data Owed { to: Text, stay_id: Text, subject: Text }

// Answers any waiting change, or else asks for one that ends `serial` days into June.
fn make_a_move(deal: Deal, stay_id: Str, is_by_owner: Bool, serial: Int) -> Owed {
  if stay_of(deal.bo, stay_id).proposal is none {
    span = between("04-11", "06-{(serial + 1).zero_pad(2)}")
    ask_change(deal.bo, stay_id, span)
    head = stay_of(deal.bo, stay_id).requested.mob.head()
    subject: Text = "Bore: bo asked for a change: {wording.span(span)} for {head} head"
    Owed { to: "ann", stay_id, subject }
  } else if is_by_owner {
    deal.bo.send(Server.moves.withdraw(seen_by(deal.bo, stay_id)))
    Owed { to: "ann", stay_id, subject: "Bore: bo withdrew the proposal" }
  } else {
    deal.ann.send(Server.moves.decline(seen_by(deal.ann, stay_id)))
    Owed { to: "bo", stay_id, subject: "Bore: ann declined" }
  }
}

// A crash can have a mail sent again, which is harmless only if no later one has gone.
fn received(name: Str, stay_id: Str, since: Checkpoint) -> List<Text> {
  var subjects = List<Text>(), last_id = ""
  for sent in since.outgoing_calls("MAIL {name}@example.com") {
    if not sent.body.contains(stay_id) or sent.header("message-id") == last_id { continue }
    subjects.push(sent.header("subject"))
    last_id = sent.header("message-id")
  }

  subjects
}

test "each person gets every mail about a stay, in the order of the moves" (
  happenings: Happenings,
) {
  set_time_limit(2m)
  play(() => {
    deal = requested_deal(between("03-20", "04-10"))
    calves = add_herd(deal.bo, "Calves", mob_of(9, 0, 0))
    other_id = ask_for(deal.bo, deal.bore, calves, between("03-20", "04-10"))
    for id in [copy deal.id, copy other_id] { accept_stay(deal.ann, id) }
    wait(30s)
    since = checkpoint()

    // It begins in an outage, so that most runs have a backlog.
    set_peer("smtp", :down, optional: true)
    var owed = List<Owed>()
    for serial, happening in happenings {
      match happening {
        :move(is_other_stay, is_by_owner) => {
          stay_id = if is_other_stay { other_id } else { deal.id }
          owed.push(make_a_move(deal, stay_id, is_by_owner, serial))
        }
        :relay(:working) => set_peer("smtp", :ok, optional: true)
        :relay(:down) => set_peer("smtp", :down, optional: true)
        :relay(:hanging) => set_peer("smtp", :stall, optional: true)
        :relay(:deferring_bo) => refuse_bos_address(450)
        :pause(seconds) => wait(1s * Int(seconds))
        :crash => restart()
      }
    }

    set_peer("smtp", :ok, optional: true)
    wait(20m)
    for name in ["ann", "bo"] {
      for id in [copy deal.id, copy other_id] {
        expect received(name, id, since)
          == owed.filter(it => it.to == name and it.stay_id == id).map(it => it.subject)
      }
    }
  })
}
