import server/scenarios { TestClient, wait }
import ../share/days { between }
import ../share/feed { mob_of }
import ./account { joined }
import ./fixtures { add_herd, ask_for, offer_paddock }
import ./history
import ./main { play }

with scenarios

test "a large station lists all its paddocks in a day, but nobody fills the board" {
  set_time_limit(2m)
  play(() => {
    (ann, bo) = (joined("ann"), joined("bo"))
    for number in 1..=500 { _ = offer_paddock(ann, "Paddock {number}", 100) }
    expect offer_paddock(ann, "One more", 100) fails e and e.message.contains("tomorrow")
    _ = offer_paddock(bo, "Bore", 100)
    wait(6h)
    _ = offer_paddock(ann, "One more", 100)
  })
}

test "nobody sends a landholder requests without end" {
  set_time_limit(2m)
  play(() => {
    (ann, bo) = (joined("ann"), joined("bo"))
    (bore, herd) = (offer_paddock(ann, "Bore", 100), add_herd(bo, "Cows", mob_of(0, 1, 0)))
    id = ask_for(bo, bore, herd, between("03-05", "03-06"))
    for _ in 3..=500 { bo.send(Server.history.write(id, "Hello")) }
    expect ask_for(bo, bore, herd, between("04-05", "04-06")) fails e
      and e.message.contains("tomorrow")
  })
}
