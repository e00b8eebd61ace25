// These call the server directly, as anyone could.
import tasks
import server/scenarios { kill, start, wait }
import ../share/days { between }
import ../share/feed { mob_of }
import ../share/legs { cows }
import ./account { joined, signed_in }
import ./fixtures {
  accept_stay, add_herd, ask_change, ask_for, feed_left, give_figure, offer_paddock, seen_by,
  stay_of,
}
import ./main { play }
import ./stays

with scenarios

test "the next owner can arrive the day after, and the same owner's herds can share" {
  play(() => {
    (ann, bo, cy) = (joined("ann"), joined("bo"), joined("cy"))
    (bore, cys) = (offer_paddock(ann, "Bore", 1_000), add_herd(cy, "Cows", mob_of(0, 1, 0)))
    clashing = ask_for(cy, bore, cys, between("03-01", "03-05"))
    for name in ["Cows", "Heifers"] {
      accept_stay(
        ann,
        ask_for(bo, bore, add_herd(bo, name, mob_of(0, 10, 0)), between("03-05", "03-14")),
      )
    }

    expect accept_stay(ann, clashing) fails e and e.message.contains("Another owner's herd")
    expect ask_for(cy, bore, cys, between("03-14", "03-15")) fails e
      and e.message.contains("Another owner's herd")
    accept_stay(ann, ask_for(cy, bore, cys, between("03-15", "03-15")))
    expect feed_left(cy, bore) == 799
  })
}

test "of two landholders who are asked for the same days, the first to accept gets the herd" {
  play(() => {
    (ann, bo, di) = (joined("ann"), joined("bo"), joined("di"))
    (herd, span) = (add_herd(bo, "Cows", mob_of(0, 10, 0)), between("03-05", "03-14"))
    at_anns = ask_for(bo, offer_paddock(ann, "Bore", 1_000), herd, span)
    accept_stay(di, ask_for(bo, offer_paddock(di, "Creek", 1_000), herd, span))
    expect accept_stay(ann, at_anns) fails e and e.message.contains("already booked")
  })
}

test "a shorter stay is part of the request, and is booked only if the owner accepts it" {
  play(() => {
    (ann, bo) = (joined("ann"), joined("bo"))
    bore = offer_paddock(ann, "Bore", 1_000)
    id = ask_for(bo, bore, add_herd(bo, "Cows", mob_of(0, 10, 0)), between("03-05", "03-14"))
    expect ann.send(Server.moves.offer_shorter(seen_by(ann, id), between("03-05", "03-14"))) fails e
      and e.message.contains("the whole stay")
    for span in [between("03-04", "03-06"), between("03-14", "03-15")] {
      expect ann.send(Server.moves.offer_shorter(seen_by(ann, id), span)) fails e
        and e.message.contains("has to be part of")
    }

    ann.send(Server.moves.offer_shorter(seen_by(ann, id), between("03-06", "03-12")))
    expect accept_stay(ann, id) fails e and e.kind is :forbidden

    // Bo hasn't seen the second offer.
    first_offer = seen_by(bo, id)
    ann.send(Server.moves.offer_shorter(seen_by(ann, id), between("03-06", "03-08")))
    expect bo.send(Server.moves.accept(first_offer)) fails e and e.code == "changed_elsewhere"
    accept_stay(bo, id)
    expect stay_of(ann, id).agreed == [cows(10, "03-06", "03-08")] and feed_left(bo, bore) == 970
  })
}

test "a request that's answered late can only be shortened, and then lapses" {
  play(() => {
    (ann, bo) = (joined("ann"), joined("bo"))
    id = ask_for(
      bo,
      offer_paddock(ann, "Bore", 1_000),
      add_herd(bo, "Cows", mob_of(0, 10, 0)),
      between("03-01", "03-02"),
    )
    wait(6h)
    expect accept_stay(ann, id) fails e and e.message == "The first day has already passed."
    ann.send(Server.moves.offer_shorter(seen_by(ann, id), between("03-02", "03-02")))
    wait(24h)
    expect stay_of(bo, id).stage is :lapsed and stay_of(bo, id).moves.is_empty()
  })
}

test "a landholder can lower the figure to what's booked, and no further" {
  play(() => {
    (ann, bo) = (joined("ann"), joined("bo"))
    (bore, herd) = (offer_paddock(ann, "Bore", 1_000), add_herd(bo, "Cows", mob_of(0, 10, 0)))
    accept_stay(ann, ask_for(bo, bore, herd, between("03-05", "03-14")))
    waiting = ask_for(bo, bore, herd, between("04-01", "04-01"))
    expect give_figure(ann, bore, 99) fails e
      and e.message
        == "Agreed stays use 100 grazing days from today on, so the figure can't be less."
    give_figure(ann, bore, 100)
    expect accept_stay(ann, waiting) fails e and e.message.contains("less than a day's feed")
  })
}

test "strangers and admins can't see or answer a request, and its owner can't accept it" {
  play(() => {
    (ann, bo) = (joined("ann"), joined("bo"))
    id = ask_for(
      bo,
      offer_paddock(ann, "Bore", 1_000),
      add_herd(bo, "Cows", mob_of(0, 10, 0)),
      between("03-05", "03-14"),
    )
    for stranger in [joined("mal"), signed_in("admin")] {
      expect stay_of(stranger, id) fails e and e.kind is :not_found
      expect stranger.send(Server.moves.accept(seen_by(ann, id))) fails e and e.kind is :not_found
      expect stranger.send(Server.stays.mine()).is_empty()
    }

    expect accept_stay(bo, id) fails e and e.kind is :forbidden
  })
}

test "requests that are accepted at the same moment can't take the same days or the same feed" {
  play(() => {
    ann = joined("ann")
    (bore, creek) = (offer_paddock(ann, "Bore", 1_000), offer_paddock(ann, "Creek", 250))
    var for_same_days = List<Seen<Version>>(), for_same_feed = List<Seen<Version>>()
    for i, name in ["bo", "cy", "di"] {
      owner = joined(name)
      herd = add_herd(owner, "Cows", mob_of(0, 10, 0))
      for_same_days.push(seen_by(ann, ask_for(owner, bore, herd, between("03-05", "03-14"))))
      for_same_feed.push(
        seen_by(ann, ask_for(owner, creek, herd, between("0{i + 4}-01", "0{i + 4}-10")))
      )
    }

    versions = for_same_days + for_same_feed
    simulate(only: [], () => {
      statuses = tasks.map_index(6, i => ann.post_call(Server.moves.accept(versions[i])).status())
      expect statuses[..3].sorted() == [200, 400, 400] and statuses[3..].sorted() == [200, 200, 400]
    })
  })
}

test "of a cancellation and an acceptance at the same moment, only one is made" {
  play(() => {
    (ann, bo) = (joined("ann"), joined("bo"))
    bore = offer_paddock(ann, "Bore", 1_000)
    id = ask_for(bo, bore, add_herd(bo, "Cows", mob_of(0, 10, 0)), between("03-05", "03-14"))
    accept_stay(ann, id)
    ask_change(bo, id, between("03-15", "03-19"))
    seen = seen_by(ann, id)
    statuses = simulate(only: [], () => {
      tasks.map_index(2, i => {
        if i == 0 {
          ann.post_call(Server.moves.accept(seen)).status()
        } else {
          bo.post_call(Server.moves.cancel(seen)).status()
        }
      })
    })

    expect statuses.sorted() == [200, 400]
    expect feed_left(bo, bore) == if statuses[0] == 200 { 850 } else { 1_000 }
  })
}

test "an acceptance takes its feed once, even if the server crashes or its disk fails" {
  play(() => {
    (ann, bo) = (joined("ann"), joined("bo"))
    bore = offer_paddock(ann, "Bore", 1_000)
    id = ask_for(bo, bore, add_herd(bo, "Cows", mob_of(0, 10, 0)), between("03-05", "03-14"))
    (same_call, accepting) =
      (ann.with_header("idempotency-key", "k1"), Server.moves.accept(seen_by(ann, id)))
    _ = simulate(() => same_call.post_call(accepting))
    same_call.send(accepting)
    kill()
    start([])
    expect feed_left(bo, bore) == 900 and stay_of(bo, id).stage is :booked
  })
}
