import error
import tasks
import server/saved_state
import server/scenarios { checkpoint, kill, main_host, set_peer, start, wait }
import ../share/days { between }
import ./fixtures { requested_deal, seen_by }
import ./main { play }
import ./moves

with scenarios

// Queues these for the stay's owner, as a release that had no lines did in an outage. Each fails
// once or more, so the order of their next tries isn't the one in which they were added.
fn leave_older_mail(stay_id: Str, subjects: [Text]) {
  with saved_state.Store = database.open_in("data", state.store_options) {
    for subject in subjects {
      database.change(callers.no_caller(), (db, tx) => {
        to_id = db.stays.get(stay_id)?.request.owner_id else never
        Notices {}.add(edit tx, to_id, Notice { to_id, stay_id, subject })
      })

      _ = tasks.within(
        5s,
        () => Notices {}.run_calls(database, :exact, _ => fail error.other("down")),
      )
    }
  }
}

test "mail that an older release left waiting goes once, in order and before any newer" {
  play(() => {
    deal = requested_deal(between("03-20", "04-10"))
    wait(30s)
    kill()
    older = List.filled_by(12, i => Text("Older mail {i}"))
    main_host().run_function(() => leave_older_mail(deal.id, older))
    set_peer("smtp", :down)
    since = checkpoint()
    start([])
    deal.ann.send(Server.moves.decline(seen_by(deal.ann, deal.id)))
    wait(1m)
    kill()
    start([])
    set_peer("smtp", :ok)
    wait(11m)
    expect since.outgoing_calls("MAIL").map(sent => sent.header("subject"))
      == older + ["Bore: ann declined"]
  })
}
