import server/scenarios { Checkpoint, checkpoint, last_as_reply, wait }
import ../share/days { between }
import ../share/feed { mob_of }
import ./account { joined, signed_in }
import ./fixtures { accept_stay, add_herd, ask_for, offer_paddock, seen_by }
import ./history
import ./main { play }
import ./moves
import ./people { invited }

with scenarios

fn mails_to(name: Str, since: Checkpoint) -> Int {
  since.outgoing_calls("MAIL {name}@example.com").size
}

fn newest_mail(name: Str, since: Checkpoint) -> Text {
  last_as_reply(since.outgoing_calls("MAIL {name}@example.com")).body
}

test "each step is mailed to the other side, with a link to the stay" {
  play(() => {
    (ann, bo) = (joined("ann"), joined("bo"))
    since = checkpoint()
    id = ask_for(
      bo,
      offer_paddock(ann, "The\nBore", 99),
      add_herd(bo, "Cows", mob_of(0, 9, 0)),
      between("03-05", "03-06"),
    )
    wait(30s)
    expect (mails_to("ann", since), mails_to("bo", since)) == (1, 0)
    expect newest_mail("ann", since).lines()[0]
      == "The Bore: bo requested 5 Mar to 6 Mar 2027 for 9 head."
    expect newest_mail("ann", since).contains("https://app.example/stays/{id}")

    accept_stay(ann, id)
    wait(30s)
    expect (mails_to("ann", since), mails_to("bo", since)) == (1, 1)
  })
}

test "a run of messages makes one mail, which doesn't quote them" {
  play(() => {
    (ann, bo) = (joined("ann"), joined("bo"))
    id = ask_for(
      bo,
      offer_paddock(ann, "Bore", 99),
      add_herd(bo, "Cows", mob_of(0, 9, 0)),
      between("03-05", "03-06"),
    )
    since = checkpoint()
    for _ in 0..3 { ann.send(Server.history.write(id, "The gate code is 4471")) }
    wait(2h)
    expect mails_to("bo", since) == 1 and not newest_mail("bo", since).contains("gate code")
    ann.send(Server.history.write(id, "Are you still coming?"))
    wait(30s)
    expect mails_to("bo", since) == 2
  })
}

test "someone whose account is disabled gets no more mail" {
  play(() => {
    (ann, (bo, bo_id)) = (joined("ann"), invited("bo"))
    id = ask_for(
      bo,
      offer_paddock(ann, "Bore", 99),
      add_herd(bo, "Cows", mob_of(0, 9, 0)),
      between("03-05", "03-06"),
    )
    signed_in("admin").send(Server.people.set_disabled(bo_id, true))
    since = checkpoint()
    ann.send(Server.moves.decline(seen_by(ann, id)))
    wait(30s)
    expect mails_to("bo", since) == 0
  })
}
