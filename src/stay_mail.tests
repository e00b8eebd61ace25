import error
import tasks
import server/saved_state
import server/scenarios {
  Checkpoint, checkpoint, kill, last_as_reply, main_host, set_peer, start, wait,
}
import ../share/days { between }
import ../share/feed { mob_of }
import ./account { joined, signed_in }
import ./fixtures {
  accept_stay, add_herd, ask_for, mail_counts, offer_paddock, requested_deal, seen_by, subjects_to,
}
import ./history
import ./main { play }
import ./moves
import ./people { invited }

with scenarios

fn newest_mail(name: Str, since: Checkpoint) -> Text {
  last_as_reply(since.outgoing_calls("MAIL {name}@example.com")).body
}

test "each step is mailed to the other side, with a link to the stay" {
  play(() => {
    (ann, bo) = (joined("ann"), joined("bo"))
    since = checkpoint()
    id = ask_for(
      bo,
      offer_paddock(ann, "The\nBore", 99),
      add_herd(bo, "Cows", mob_of(0, 9, 0)),
      between("03-05", "03-06"),
    )
    expect mail_counts(["ann", "bo"], since) == [1, 0]
    expect newest_mail("ann", since).lines()[0]
      == "The Bore: bo requested 5 Mar to 6 Mar 2027 for 9 head."
    expect newest_mail("ann", since).contains("https://app.example/stays/{id}")

    accept_stay(ann, id)
    expect mail_counts(["ann", "bo"], since) == [1, 1]
  })
}

test "a run of messages makes one mail, which doesn't quote them" {
  play(() => {
    (ann, bo) = (joined("ann"), joined("bo"))
    id = ask_for(
      bo,
      offer_paddock(ann, "Bore", 99),
      add_herd(bo, "Cows", mob_of(0, 9, 0)),
      between("03-05", "03-06"),
    )
    since = checkpoint()
    for _ in 0..3 { ann.send(Server.history.write(id, "The gate code is 4471")) }
    wait(2h)
    expect subjects_to("bo", since).size == 1 and not newest_mail("bo", since).contains("gate code")
    ann.send(Server.history.write(id, "Are you still coming?"))
    wait(30s)
    expect subjects_to("bo", since).size == 2
  })
}

test "someone whose account is disabled gets no more mail" {
  play(() => {
    (ann, (bo, bo_id)) = (joined("ann"), invited("bo"))
    id = ask_for(
      bo,
      offer_paddock(ann, "Bore", 99),
      add_herd(bo, "Cows", mob_of(0, 9, 0)),
      between("03-05", "03-06"),
    )
    signed_in("admin").send(Server.people.set_disabled(bo_id, true))
    since = checkpoint()
    ann.send(Server.moves.decline(seen_by(ann, id)))
    wait(30s)
    expect subjects_to("bo", since).is_empty()
  })
}

// Queues these for the stay's owner, as a release that had no lines did in an outage. Each fails
// once or more, so the order of their next tries isn't the one in which they were added.
fn leave_older_mail(stay_id: Str, subjects: [Text]) {
  with saved_state.Store = database.open_in("data", state.store_options) {
    for subject in subjects {
      database.change(callers.no_caller(), (db, tx) => {
        to_id = db.stays.get(stay_id)?.request.owner_id else never
        Notices {}.add(edit tx, to_id, Notice { to_id, stay_id, subject })
      })

      _ = tasks.within(
        5s,
        () => Notices {}.run_calls(database, :exact, _ => fail error.other("down")),
      )
    }
  }
}

test "mail that an older release left waiting goes once, in order and before any newer" {
  play(() => {
    deal = requested_deal(between("03-20", "04-10"))
    wait(30s)
    kill()
    older = List.filled_by(12, i => Text("Older mail {i}"))
    main_host().run_function(() => leave_older_mail(deal.id, older))
    set_peer("smtp", :down)
    since = checkpoint()
    start([])
    deal.ann.send(Server.moves.decline(seen_by(deal.ann, deal.id)))
    wait(1m)
    kill()
    start([])
    set_peer("smtp", :ok)
    wait(11m)
    expect since.outgoing_calls("MAIL").map(sent => sent.header("subject"))
      == older + ["Bore: ann declined"]
  })
}
