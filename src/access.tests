import server/access_test { Customer }
import server/request_search
import server/scenarios { Reply, TestClient, anonymous }
import server/two_worlds
import ../share/days { between, on }
import ../share/feed { mob_of }
import ../share/season { Season }
import ./account { joined, signed_in }
import ./fixtures {
  accept_stay, add_herd, ask_change, ask_for, asking_for, give_figure, offer_paddock, resize_herd,
  sample_listing, save_season, seen_by, send_request, wait_until,
}
import ./main { play }
import ./people { id_of, invited }
import ./plan_requests { PlannedRequest, PlannedRequests }
import ./moves
import ./history
import ./herds
import ./paddocks
import ./quotes
import ./seasons

// This fails if a user can see or change what's another's, or use what's only for staff. It finds
// each export by itself, and this lists what the app is meant to share.
test "each route keeps users apart" with scenarios {
  set_time_limit(5m)
  access_test.run(play, set_up_users, [
    :shared("/_calls/account/join"),
    :shared("/_calls/reset/*"),
    :shared_reply("/_calls/board/all /_calls/board/one"),
    :shared_input("/_calls/board/one", "id"),
    :shared_input("/_calls/quotes/set_quote", "paddock_id"),
    :shared_input("/_calls/quotes/set_one_way_quote", "one_id"),
    :shared_input("/_calls/quotes/set_one_way_quote", "other_id"),
    :shared_input("/_calls/requests/request", "paddock_id"),
    :shared_input("/_calls/plan_requests/request_plan", "paddock_id"),
    :shared_input("/_calls/seasons/save", "paddock_ids"),
  ])
}

// This sends generated requests, moves the clock and restarts the server. It fails on a panic, or
// if a rule has to stop something that a mutation should have refused in words.
// It has one seed, since each takes a minute or two to find its requests.
test "no request breaks a rule" with scenarios {
  set_time_limit(15m)
  request_search.run(play, 1, set_up_users)
}

// The first test lets a `:shared` route send anything. Each of these plays a scene twice, changing
// only a secret, and fails if any route then sends an outsider something different.
test "only staff can tell what a member's email address is" with scenarios {
  set_time_limit(5m)
  two_worlds.run(play, worlds => {
    (admin, (bo, _)) = (signed_in("admin"), invited("bo"))
    _ = worlds.secretly_either(
      owner: admin,
      outsiders: [bo, anonymous()],
      () => admin.post_call(Server.people.invite("Ann", "ann@example.com", :member)),
      () => admin.post_call(Server.people.invite("Ann", "amy@example.com", :member)),
    )
    use_remaining_routes(bo, admin)
  })
}

test "nobody else can tell what an owner was quoted, or that their herd has grown" with scenarios {
  set_time_limit(5m)
  two_worlds.run(play, worlds => {
    (ann, bo) = (joined("ann"), joined("bo"))
    (bore, herd) = (offer_paddock(ann, "Bore", 1_000), add_herd(bo, "Cows", mob_of(0, 10, 0)))
    accept_stay(ann, ask_for(bo, bore, herd, between("03-05", "03-14")))
    _ = worlds.secretly(owner: bo, outsiders: [ann], () => {
      resize_herd(bo, herd, mob_of(0, 20, 0))
      bo.post_call(Server.quotes.set_quote(herd, bore, 4_200))
    })

    use_remaining_routes(ann, bo)
  })
}

test "a landholder can't tell that their paddock is in a plan, or what a move from it was quoted"
    with scenarios {
  set_time_limit(5m)
  two_worlds.run(play, worlds => {
    (ann, bo) = (joined("ann"), joined("bo"))
    (bore, creek) = (offer_paddock(ann, "Bore", 100), offer_paddock(ann, "Flat", 100))
    herd = add_herd(bo, "Cows", mob_of(0, 10, 0))
    _ = worlds.secretly(owner: bo, outsiders: [ann], () => {
      save_season(bo, herd, Season { span: between("03-05", "03-24"), paddock_ids: [bore, creek] })
      bo.post_call(Server.quotes.set_one_way_quote(herd, bore, creek, 1_500))
    })

    use_remaining_routes(ann, bo)
  })
}

test "a third owner can't tell whose herd has the paddock, or what's said about it" with scenarios {
  set_time_limit(5m)
  two_worlds.run(play, worlds => {
    (ann, bo, cy, di) = (joined("ann"), joined("bo"), joined("cy"), joined("di"))
    bore = offer_paddock(ann, "Bore", 1_000)
    (bos, cys) = (add_herd(bo, "Cows", mob_of(0, 10, 0)), add_herd(cy, "Calves", mob_of(20, 0, 0)))
    _ = worlds.secretly_either(
      owner: ann,
      outsiders: [di],
      () => book_and_write(ann, ask_for(bo, bore, bos, between("03-05", "03-14")), "Hello, Bo"),
      () => book_and_write(ann, ask_for(cy, bore, cys, between("03-05", "03-14")), "Hello, Cy"),
    )
    use_remaining_routes(di, ann)
  })
}

// Signing in is left out, since the outsiders would try the disabled owner's own password.
// disabled.tests tries a wrong one.
test "nobody can tell that an owner is disabled, unless they have a stay that isn't over"
    with scenarios {
  set_time_limit(20m)
  two_worlds.run(play, worlds => disable_an_owner(edit worlds), except: [
    "POST /_calls/account/sign_in",
  ])
}

fn disable_an_owner(edit worlds: two_worlds.Worlds) {
  (ann, bo, cy, di) = (joined("ann"), joined("bo"), joined("cy"), joined("di"))
  (bore, herd) = (offer_paddock(ann, "Bore", 1_000), add_herd(bo, "Cows", mob_of(0, 10, 0)))
  accept_stay(ann, ask_for(bo, bore, herd, between("03-05", "03-14")))
  over = ask_for(bo, offer_paddock(cy, "Flat", 1_000), herd, between("03-01", "03-01"))
  accept_stay(cy, over)
  wait_until("03-02")
  admin = signed_in("admin")
  disabling = Server.people.set_disabled(id_of(admin, "bo"), true)
  _ = worlds.secretly(owner: admin, outsiders: [cy, di], () => admin.post_call(disabling))
  _ = cy.post_call(Server.moves.offer_shorter(seen_by(cy, over), between("03-02", "03-02")))
  use_remaining_routes(di, cy)
}

fn book_and_write(holder: TestClient, id: Str, message: Str) -> Reply {
  accept_stay(holder, id)
  holder.post_call(Server.history.write(id, message))
}

// two_worlds can't make up a valid herd or a mailed code, so this calls the exports that take one.
fn use_remaining_routes(outsider: TestClient, holder: TestClient) {
  herd = add_herd(outsider, "Steers", mob_of(0, 1, 0))
  id = ask_for(outsider, offer_paddock(holder, "Creek", 99), herd, between("04-01", "04-02"))
  accept_stay(holder, id)
  resize_herd(outsider, herd, mob_of(0, 2, 0))
  outsider.send(Server.moves.leave_early(seen_by(outsider, id), on("04-01")))
  ask_change(outsider, id, between("04-01", "04-02"))
  _ = outsider.post_call(
    Server.moves.offer_shorter(seen_by(outsider, id), between("04-01", "04-01"))
  )
  _ = outsider.post_call(Server.moves.decline(seen_by(outsider, id)))
  _ = outsider.post_call(Server.moves.withdraw(seen_by(outsider, id)))
  _ = outsider.post_call(Server.moves.cancel(seen_by(outsider, id)))
  spare = outsider.send(Server.herds.one(add_herd(outsider, "Spare", mob_of(1, 0, 0))))
  outsider.send(Server.herds.remove(calls.Seen.of(spare)))
  plan_a_season("Outer", outsider, holder)
  _ = invited("guest")
}

// List what a lower role may use after `except`, so that a route that's added later is refused too.
const only_for_admins = """
  /_calls/people/* except /_calls/people/list /_calls/people/invite /_calls/people/withdraw
  /_calls/people/set_disabled
  """

// This is called for each of two users, on one server. If the test can't make an export work, it
// prints a line to add here, and a release waits for that.
fn set_up_users(name: Str) -> Customer {
  (user, signed_out, admin) = (joined(name), joined("old-{name}"), signed_in("admin"))
  expect signed_out.post("/_calls/sign_out", "").status() == 204
  ((clerk, _), (leaver, leaver_id)) =
    (invited("clerk-{name}", :staff), invited("left-{name}", :staff))
  neighbour = joined("near-{name}")
  set_up_stays(name, user, neighbour)
  set_up_stays(name, neighbour, user)
  plan_a_season(name, user, neighbour)
  (temp, temp_id) = invited("temp-{name}")
  admin.send(Server.people.set_role(temp_id, :staff))
  ending = agreed_soon(name, temp, user)
  admin.send(Server.people.set_disabled(temp_id, true))
  user.send(Server.moves.leave_early(seen_by(user, ending), on("03-04")))
  admin.send(Server.people.set_disabled(temp_id, false))
  admin.send(Server.people.set_role(temp_id, :member))
  Customer {
    people: [user, neighbour],
    staff: [copy admin, copy clerk],  // They may see every user's data.
    staff_only: ["/_calls/people/*"],
    refused: [(signed_out, "/_calls/account/my_name"), (clerk, only_for_admins)],
    leavers: [(leaver, admin.new_call(Server.people.set_disabled(leaver_id, true)))],
  }
}

// Returns a stay that's too soon for its landholder to cancel, and has a change waiting.
fn agreed_soon(name: Str, owner: TestClient, holder: TestClient) -> Text {
  listed = sample_listing("{name}'s flat")
  asking = asking_for(holder.send(Server.paddocks.offer(listed, 100)), listed)
  herd = add_herd(owner, "{name}'s steers", mob_of(0, 1, 0))
  id = send_request(owner, asking, herd, between("03-03", "03-09"))
  accept_stay(holder, id)
  ask_change(owner, id, between("03-10", "03-11"))
  holder.send(Server.history.write(id, "Are you still coming?"))
  id
}

// Clears one season, saves another with a quote between its two paddocks, and requests both.
fn plan_a_season(name: Str, owner: TestClient, holder: TestClient) {
  (hill, gully) = (sample_listing("{name}'s hill"), sample_listing("{name}'s gully"))
  (hill_id, gully_id) =
    (holder.send(Server.paddocks.offer(hill, 20)), holder.send(Server.paddocks.offer(gully, 20)))
  herd = add_herd(owner, "{name}'s heifers", mob_of(0, 2, 0))
  season = some(Season { span: between("07-01", "07-20"), paddock_ids: [hill_id, gully_id] })
  _ = owner.send(Server.seasons.save(herd, calls.Edit.of(none, season)))
  owner.send(Server.seasons.clear(herd, calls.Seen.of(season)))
  _ = owner.send(Server.seasons.save(herd, calls.Edit.of(none, season)))
  owner.send(Server.quotes.set_one_way_quote(herd, hill_id, gully_id, 777))
  planned: PlannedRequests = [
    PlannedRequest { asking: asking_for(hill_id, hill), span: between("07-01", "07-10") },
    PlannedRequest { asking: asking_for(gully_id, gully), span: between("07-11", "07-20") },
  ]
  seen = calls.Seen.of(owner.send(Server.herds.one(herd)))
  owner.send(Server.plan_requests.request_plan(seen, calls.Seen.of(planned)))
}

// Makes each move once, edits a paddock and a herd, and leaves one stay agreed and one waiting for
// an answer.
fn set_up_stays(name: Str, owner: TestClient, holder: TestClient) {
  paddock = offer_paddock(holder, "{name}'s bore", 10_000)
  listed = sample_listing("{name}'s bore")
  var repriced = copy listed
  repriced.price.basis = :grazing_day
  _ = holder.send(Server.paddocks.update(paddock, calls.Edit.of(listed, repriced)))
  _ = holder.send(Server.paddocks.update(paddock, calls.Edit.of(repriced, listed)))

  give_figure(holder, paddock, 500)
  holder.send(Server.paddocks.set_on_board(paddock, false))
  holder.send(Server.paddocks.set_on_board(paddock, true))

  // The search can't replay a request whose paddock was read from the board, as `ask_for` does.
  asking = asking_for(paddock, listed)
  herd = add_herd(owner, "{name}'s breeders", mob_of(0, 10, 0))
  owner.send(Server.quotes.set_quote(herd, paddock, 555))
  agreed = send_request(owner, asking, herd, between("03-05", "03-14"))
  accept_stay(holder, agreed)
  owner.send(Server.moves.leave_early(seen_by(owner, agreed), on("03-13")))
  resize_herd(owner, herd, mob_of(0, 11, 0))
  spare = owner.send(Server.herds.one(add_herd(owner, "{name}'s spare", mob_of(1, 0, 0))))
  owner.send(Server.herds.remove(calls.Seen.of(spare)))
  ask_change(owner, agreed, between("03-14", "03-16"))
  called_off = send_request(owner, asking, herd, between("06-01", "06-02"))
  accept_stay(holder, called_off)
  holder.send(Server.moves.cancel(seen_by(holder, called_off)))
  _ = send_request(owner, asking, herd, between("04-05", "04-14"))
  id = send_request(owner, asking, herd, between("05-05", "05-14"))
  holder.send(Server.moves.offer_shorter(seen_by(holder, id), between("05-05", "05-06")))
  holder.send(Server.moves.withdraw(seen_by(holder, id)))
  holder.send(
    Server.moves.decline(
      seen_by(holder, send_request(owner, asking, herd, between("05-05", "05-14")))
    )
  )
}
