// These call the server directly, as anyone could.
import server/scenarios
import ../share/days { between }
import ../share/feed { mob_of }
import ../share/legs { cows }
import ./account { joined }
import ./fixtures {
  accept_stay, add_herd, ask_for, asking_for, feed_left, offer_paddock, sample_listing, stay_of,
}
import ./main { play }
import ./paddocks

with scenarios

test "a request holds nothing until it's accepted" {
  play(() => {
    (ann, bo) = (joined("ann"), joined("bo"))
    bore = offer_paddock(ann, "Bore", 1_000)
    id = ask_for(bo, bore, add_herd(bo, "Cows", mob_of(0, 10, 0)), between("03-05", "03-14"))
    expect feed_left(bo, bore) == 1_000 and stay_of(ann, id).stage is :requested
    accept_stay(ann, id)
    expect feed_left(bo, bore) == 900 and stay_of(bo, id).agreed == [cows(10, "03-05", "03-14")]
    expect stay_of(bo, id).stage is :booked
  })
}

test "a request that can't be met is refused, with the reason" {
  play(() => {
    (ann, bo) = (joined("ann"), joined("bo"))
    (bore, herd) = (offer_paddock(ann, "Bore", 109), add_herd(bo, "Cows", mob_of(0, 10, 0)))
    expect ask_for(bo, bore, herd, between("03-01", "03-11")) fails e
      and e.message == "The feed that's left would only last this herd 10 days."
    expect ask_for(bo, bore, herd, between("02-28", "03-02")) fails e
      and e.message.contains("already passed")
    expect ask_for(bo, bore, herd, between("08-31", "09-01")) fails e
      and e.message == "The paddock is only open 1 Mar to 31 Aug 2027."

    _ = ask_for(bo, bore, herd, between("03-01", "03-10"))
    expect ask_for(bo, bore, herd, between("03-10", "03-11")) fails e
      and e.message.contains("already asked")
    expect ask_for(
      ann,
      bore,
      add_herd(ann, "Own", mob_of(0, 1, 0)),
      between("04-01", "04-02"),
    ) fails e and e.message == "That's your own paddock."
    ann.send(Server.paddocks.set_on_board(bore, false))
    expect ask_for(bo, bore, herd, between("04-01", "04-02")) fails e
      and e.message.contains("off the board")
  })
}

test "a request isn't made at a price, or for a herd, that the owner didn't see" {
  play(() => {
    (ann, bo) = (joined("ann"), joined("bo"))
    paddock_id = offer_paddock(ann, "Bore", 1_000)
    herd = bo.send(Server.herds.one(add_herd(bo, "Cows", mob_of(0, 10, 0))))
    (span, asking) = (between("03-05", "03-06"), asking_for(paddock_id, sample_listing("Bore")))
    cheaper = Asking { ..asking, price: Price { amount: 1 } }
    expect bo.send(Server.requests.request(Seen.of(cheaper), Seen.of(herd), span)) fails e
      and e.message.contains("price has changed")
    var fewer = copy herd
    fewer.details.mob = mob_of(0, 1, 0)
    expect bo.send(Server.requests.request(Seen.of(asking), Seen.of(fewer), span)) fails e
      and e.message.contains("herd has changed")
  })
}
