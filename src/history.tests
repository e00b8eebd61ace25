import test_tabs { css }
import server/scenarios { becomes_true }
import ../share/days { between, on }
import ../share/feed { mob_of }
import ./account { joined, signed_in }
import ./fixtures {
  accept_stay, add_herd, ask_change, ask_for, offer_paddock, resize_herd, seen_by,
}
import ./main { play }
import ./moves

with scenarios

test "the history tells each step and message, in each side's own words" with test_tabs {
  play(() => {
    (ann, bo) = (joined("ann"), joined("bo"))
    herd = add_herd(bo, "Cows", mob_of(2, 10, 0))
    id = ask_for(bo, offer_paddock(ann, "Bore", 1_000), herd, between("04-05", "04-20"))
    (holder, owner) = (ann.open_tab("/stays/{id}"), bo.open_tab("/stays/{id}"))
    owner.type("Message to ann", "Ring me on the sat phone")
    owner.click("Send")
    expect owner.value("Message to ann") == ""
    expect becomes_true(15s, () => holder.texts(css("blockquote")) == ["Ring me on the sat phone"])

    ann.send(Server.moves.offer_shorter(seen_by(ann, id), between("04-05", "04-15")))
    accept_stay(bo, id)
    resize_herd(bo, herd, mob_of(2, 20, 0))
    ask_change(bo, id, between("04-10", "04-15"))
    ann.send(Server.moves.decline(seen_by(ann, id)))
    bo.send(Server.moves.leave_early(seen_by(bo, id), on("04-09")))
    ann.send(Server.moves.cancel(seen_by(ann, id)))
    holder.reload()
    expect holder.texts(css(".history p")) == [
      "bo requested 5 Apr to 20 Apr 2027 for 12 head",
      "bo sent a message",
      "You offered a shorter stay of 5 Apr to 15 Apr 2027 for 12 head",
      "bo accepted 5 Apr to 15 Apr 2027 for 12 head",
      "bo asked for a change: 10 Apr to 15 Apr 2027 for 22 head",
      "You declined",
      "bo brought the last day forward to 9 Apr 2027",
      "You cancelled the stay",
    ]
  })
}

test "nobody but its two sides reads or writes in a stay's history" {
  play(() => {
    bo = joined("bo")
    id = ask_for(
      bo,
      offer_paddock(joined("ann"), "Bore", 99),
      add_herd(bo, "Cows", mob_of(0, 1, 0)),
      between("03-05", "03-06"),
    )
    for stranger in [joined("mal"), signed_in("admin")] {
      expect stranger.send(Server.history.of_stay(id)) fails e and e.kind is :not_found
      expect stranger.send(Server.history.write(id, "Hello")) fails e and e.kind is :not_found
    }
  })
}
