import server/scenarios {
  Behavior, Checkpoint, checkpoint, kill, last_as_reply, listen_at, mail_relay_address, set_peer,
  set_peer_behavior, start, wait,
}
import ../share/days { between }
import ../share/feed { mob_of }
import ../share/wording
import ./account { joined, signed_in }
import ./fixtures {
  Deal, accept_stay, add_herd, ask_change, ask_for, cancel_stay, mail_counts, offer_paddock,
  requested_deal, seen_by, stay_of, subjects_to,
}
import ./history
import ./main { play }
import ./moves
import ./people { invited }

with scenarios

fn newest_mail(name: Str, since: Checkpoint) -> Text {
  last_as_reply(since.outgoing_calls("MAIL {name}@example.com")).body
}

test "each step is mailed to the other side, with a link to the stay" {
  play(() => {
    (ann, bo) = (joined("ann"), joined("bo"))
    since = checkpoint()
    id = ask_for(
      bo,
      offer_paddock(ann, "The\nBore", 99),
      add_herd(bo, "Cows", mob_of(0, 9, 0)),
      between("03-05", "03-06"),
    )
    expect mail_counts(["ann", "bo"], since) == [1, 0]
    expect newest_mail("ann", since).lines()[0]
      == "The Bore: bo requested 5 Mar to 6 Mar 2027 for 9 head."
    expect newest_mail("ann", since).contains("https://app.example/stays/{id}")

    accept_stay(ann, id)
    expect mail_counts(["ann", "bo"], since) == [1, 1]
  })
}

test "a run of messages makes one mail, which doesn't quote them" {
  play(() => {
    Deal { ann, id, .. } = requested_deal(between("03-05", "03-06"))
    since = checkpoint()
    for _ in 0..3 { ann.send(Server.history.write(id, "The gate code is 4471")) }
    wait(2h)
    expect subjects_to("bo", since).size == 1 and not newest_mail("bo", since).contains("gate code")
    ann.send(Server.history.write(id, "Are you still coming?"))
    wait(30s)
    expect subjects_to("bo", since).size == 2
  })
}

test "someone whose account is disabled gets no more mail" {
  play(() => {
    (ann, (bo, bo_id)) = (joined("ann"), invited("bo"))
    id = ask_for(
      bo,
      offer_paddock(ann, "Bore", 99),
      add_herd(bo, "Cows", mob_of(0, 9, 0)),
      between("03-05", "03-06"),
    )
    signed_in("admin").send(Server.people.set_disabled(bo_id, true))
    since = checkpoint()
    ann.send(Server.moves.decline(seen_by(ann, id)))
    wait(30s)
    expect subjects_to("bo", since).is_empty()
  })
}

// ## The order of a stay's mails, when the relay doesn't take them at once

const accepted = "Bore: ann accepted 20 Mar to 10 Apr 2027 for 100 head"
const cancelled = "Bore: ann cancelled the stay"

// The landholder has had the mail about the request.
fn quiet_deal() -> (Deal, Checkpoint) {
  deal = requested_deal(between("03-20", "04-10"))
  wait(30s)
  (deal, checkpoint())
}

fn restart(settings: [Text] = []) {
  kill()
  start(settings)
}

// With 450 the relay says to try later, and with 550 never to.
fn refuse_bos_address(code: Int) {
  refusal = Behavior { response: :status(code), path: "bo@example.com" }
  set_peer_behavior("smtp", refusal, optional: true)
}

test "an acceptance is mailed before its cancellation, after an outage and a restart" {
  play(() => {
    (deal, since) = quiet_deal()
    set_peer("smtp", :down)
    accept_stay(deal.ann, deal.id)
    wait(30m)
    cancel_stay(deal.ann, deal.id)
    if each(false, true) { restart() }
    wait(3h + 1m * each(0, 5))
    set_peer("smtp", :ok)
    wait(11m)
    expect subjects_to("bo", since) == [accepted, cancelled]
  })
}

test "while the relay refuses an owner's address, the landholder still gets mail" {
  play(() => {
    ((deal, since), cy) = (quiet_deal(), joined("cy"))
    refuse_bos_address(each(450, 550))
    accept_stay(deal.ann, deal.id)
    cancel_stay(deal.ann, deal.id)
    wait(30s)
    _ = ask_for(cy, deal.bore, add_herd(cy, "Steers", mob_of(0, 9, 0)), between("05-01", "05-02"))
    wait(30s)
    expect subjects_to("ann", since) == ["Bore: cy requested 1 May to 2 May 2027 for 9 head"]
    expect subjects_to("bo", since).is_empty()
  })
}

test "a mail that's given up on doesn't stop the next, and doesn't follow it" {
  set_time_limit(2m)
  play(() => {
    (deal, since) = quiet_deal()
    set_peer("smtp", each(:down, :status(450)))
    accept_stay(deal.ann, deal.id)
    wait(1h)
    cancel_stay(deal.ann, deal.id)
    wait(74h)
    expect since.was_logged("gave up on a mail about stay")
    set_peer("smtp", :ok)
    wait(1h)
    expect subjects_to("bo", since) == [cancelled]
  })
}

test "a mail whose try is still hanging when its three days are up doesn't stop the next" {
  play(() => {
    (deal, since) = quiet_deal()
    set_peer("smtp", :down)
    accept_stay(deal.ann, deal.id)
    cancel_stay(deal.ann, deal.id)
    wait(10s)
    kill()
    wait(72h - 30s)
    listen_at("a silent relay", 2525)
    start(["SMTP=127.0.0.1:2525"])
    wait(9m)
    set_peer("smtp", :ok)
    restart(["SMTP={mail_relay_address("smtp")}"])
    wait(11m)
    expect subjects_to("bo", since) == [cancelled]
  })
}

test "a mail that the relay refuses for good doesn't stop the next" {
  play(() => {
    (deal, since) = quiet_deal()
    refuse_bos_address(550)
    accept_stay(deal.ann, deal.id)
    wait(30s)
    set_peer("smtp", :ok)
    cancel_stay(deal.ann, deal.id)
    wait(30s)
    expect subjects_to("bo", since) == [cancelled]
  })
}

test "a mail that's put off holds up none about another stay" {
  play(() => {
    (deal, since) = quiet_deal()
    other_id = ask_for(deal.bo, deal.bore, deal.herd, between("05-01", "05-02"))
    refuse_bos_address(450)
    accept_stay(deal.ann, deal.id)
    wait(30s)
    set_peer("smtp", :ok)
    deal.ann.send(Server.moves.decline(seen_by(deal.ann, other_id)))
    wait(30s)
    expect subjects_to("bo", since) == ["Bore: ann declined"]
  })
}

test "a pile of mail for an address that's put off holds up nobody else's" {
  play(() => {
    ((deal, _), cy) = (quiet_deal(), joined("cy"))
    ids = List.filled_by(20, i => {
      day = "05-{(i + 1).zero_pad(2)}"
      ask_for(deal.bo, deal.bore, deal.herd, between(day, day))
    })

    wait(30s)
    since = checkpoint()
    refuse_bos_address(450)
    for id in ids { deal.ann.send(Server.moves.decline(seen_by(deal.ann, id))) }
    wait(each(0s, 5m))
    _ = ask_for(cy, deal.bore, add_herd(cy, "Steers", mob_of(0, 9, 0)), between("06-01", "06-02"))
    wait(5s)
    expect subjects_to("ann", since).size == 1
  })
}

// ## Any moves, and any trouble that passes

type Happening = move(is_other_stay: Bool, is_by_owner: Bool) | relay(Relay) | pause(u8) | crash
type Relay = working | down | hanging | deferring_bo
type Happenings = List<Happening> where it.size <= 24

data Owed { to: Text, stay_id: Text, subject: Text }

// Answers any waiting change, or else asks for one that ends `serial` days into June.
fn make_a_move(deal: Deal, stay_id: Str, is_by_owner: Bool, serial: Int) -> Owed {
  if stay_of(deal.bo, stay_id).proposal is none {
    span = between("04-11", "06-{(serial + 1).zero_pad(2)}")
    ask_change(deal.bo, stay_id, span)
    head = stay_of(deal.bo, stay_id).requested.mob.head()
    subject: Text = "Bore: bo asked for a change: {wording.span(span)} for {head} head"
    Owed { to: "ann", stay_id, subject }
  } else if is_by_owner {
    deal.bo.send(Server.moves.withdraw(seen_by(deal.bo, stay_id)))
    Owed { to: "ann", stay_id, subject: "Bore: bo withdrew the proposal" }
  } else {
    deal.ann.send(Server.moves.decline(seen_by(deal.ann, stay_id)))
    Owed { to: "bo", stay_id, subject: "Bore: ann declined" }
  }
}

// A crash can have a mail sent again, which is harmless only if no later one has gone.
fn received(name: Str, stay_id: Str, since: Checkpoint) -> List<Text> {
  var subjects = List<Text>(), last_id = ""
  for sent in since.outgoing_calls("MAIL {name}@example.com") {
    if not sent.body.contains(stay_id) or sent.header("message-id") == last_id { continue }
    subjects.push(sent.header("subject"))
    last_id = sent.header("message-id")
  }

  subjects
}

test "each person gets every mail about a stay, in the order of the moves" (
  happenings: Happenings,
) {
  set_time_limit(2m)
  play(() => {
    deal = requested_deal(between("03-20", "04-10"))
    calves = add_herd(deal.bo, "Calves", mob_of(9, 0, 0))
    other_id = ask_for(deal.bo, deal.bore, calves, between("03-20", "04-10"))
    for id in [copy deal.id, copy other_id] { accept_stay(deal.ann, id) }
    wait(30s)
    since = checkpoint()

    // It begins in an outage, so that most runs have a backlog.
    set_peer("smtp", :down, optional: true)
    var owed = List<Owed>()
    for serial, happening in happenings {
      match happening {
        :move(is_other_stay, is_by_owner) => {
          stay_id = if is_other_stay { other_id } else { deal.id }
          owed.push(make_a_move(deal, stay_id, is_by_owner, serial))
        }
        :relay(:working) => set_peer("smtp", :ok, optional: true)
        :relay(:down) => set_peer("smtp", :down, optional: true)
        :relay(:hanging) => set_peer("smtp", :stall, optional: true)
        :relay(:deferring_bo) => refuse_bos_address(450)
        :pause(seconds) => wait(1s * Int(seconds))
        :crash => restart()
      }
    }

    set_peer("smtp", :ok, optional: true)
    wait(20m)
    for name in ["ann", "bo"] {
      for id in [copy deal.id, copy other_id] {
        expect received(name, id, since)
          == owed.filter(it => it.to == name and it.stay_id == id).map(it => it.subject)
      }
    }
  })
}
