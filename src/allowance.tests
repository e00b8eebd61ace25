import tasks
import server/scenarios { wait }
import ../share/days { between }
import ../share/feed { mob_of }
import ./account { joined }
import ./fixtures { accept_stay, add_herd, ask_for, give_figure, offer_paddock, seen_by }
import ./history
import ./main { play }
import ./moves
import ./paddocks

with scenarios

test "a large station lists all its paddocks in a day, but nobody fills the board" {
  set_time_limit(2m)
  play(() => {
    (ann, bo) = (joined("ann"), joined("bo"))
    for number in 1..=500 { _ = offer_paddock(ann, "Paddock {number}", 100) }
    expect offer_paddock(ann, "One more", 100) fails e and e.message.contains("tomorrow")
    _ = offer_paddock(bo, "Bore", 100)
    wait(6h)
    _ = offer_paddock(ann, "One more", 100)
  })
}

test "nobody sends a landholder requests without end" {
  set_time_limit(2m)
  play(() => {
    (ann, bo) = (joined("ann"), joined("bo"))
    (bore, herd) = (offer_paddock(ann, "Bore", 100), add_herd(bo, "Cows", mob_of(0, 1, 0)))
    id = ask_for(bo, bore, herd, between("03-05", "03-06"))
    for _ in 3..=500 { bo.send(Server.history.write(id, "Hello")) }
    expect ask_for(bo, bore, herd, between("04-05", "04-06")) fails e
      and e.message.contains("tomorrow")
  })
}

test "someone who has used the day's allowance can still answer, cancel, edit and give a figure" {
  set_time_limit(2m)
  play(() => {
    (ann, bo) = (joined("ann"), joined("bo"))
    (bore, herd) = (offer_paddock(ann, "Bore", 100), add_herd(bo, "Cows", mob_of(0, 1, 0)))
    ids = ["04", "05", "06"].map(
      month => ask_for(bo, bore, herd, between("{month}-01", "{month}-02"))
    )
    ann.send(Server.moves.offer_shorter(seen_by(ann, ids[2]), between("06-01", "06-01")))
    for _ in 3..=499 { _ = add_herd(ann, "Steers", mob_of(0, 1, 0)) }
    give_figure(ann, bore, 90)

    // One is left, however many ask for it at once.
    writing = Server.history.write(ids[0], "Hello")
    expect tasks.map_index(3, _ => ann.post_call(writing).status()).sorted() == [200, 400, 400]

    accept_stay(ann, ids[0])
    ann.send(Server.moves.cancel(seen_by(ann, ids[0])))
    ann.send(Server.moves.decline(seen_by(ann, ids[1])))
    ann.send(Server.moves.withdraw(seen_by(ann, ids[2])))
    ann.send(Server.paddocks.set_on_board(bore, false))
    give_figure(ann, bore, 50)
  })
}
