// Changing a stay after it has been agreed.
import calls { Seen }
import test_tabs { css }
import server/scenarios { wait }
import ../share/days { between, on }
import ../share/feed { mob_of }
import ../share/legs { cows }
import ./account { joined }
import ./fixtures {
  Deal, accept_stay, add_herd, agreed_deal, ask_change, ask_for, asked_by, edit_listing, feed_left,
  resize_herd, sample_paddock, seen_by, stay_of,
}
import ./main { play }
import ./moves
import ./herds
import ./stays

with scenarios

// Bo's 10 cows have Ann's paddock from 1 to 20 March, which leaves 800 of its 1,000 grazing days.
fn small_deal() -> Deal {
  agreed_deal(between("03-01", "03-20"), feed: 1_000, cows: 10)
}

test "a larger herd isn't covered until the landholder accepts it" with test_tabs {
  play(() => {
    Deal { ann, bo, bore, herd, id } = small_deal()
    owner = bo.open_tab("/herds/{herd}")
    owner.type("Cows", "30")
    owner.click("Save herd")
    expect owner.is_visible("This herd has outgrown its stay at Bore.")
    expect stay_of(ann, id).agreed == [cows(10, "03-01", "03-20")]
      and not stay_of(ann, id).is_outgrown

    owner.click("See the stay")
    expect owner.has_text(css(".alert"), "larger than")
    owner.click("Ask for a change")
    expect (owner.value("Change from"), owner.value("Last day")) == ("2027-03-02", "2027-03-20")
    owner.type("Change from", "2027-03-11")
    expect owner.is_visible("The whole stay would use 400 grazing days, for $400.00 in agistment.")
    owner.click("Ask ann")
    expect owner.is_visible("You've asked for a change")
    expect accept_stay(bo, id) fails e and e.kind is :forbidden
    expect feed_left(bo, bore) == 800

    holder = ann.open_tab("/stays/{id}")
    expect holder.texts(css(".proposal .legs span")) == ["10 cows at 1", "30 cows at 1"]
    holder.click("Accept")
    expect holder.texts(css(".legs strong")) == ["1 Mar to 10 Mar 2027", "11 Mar to 20 Mar 2027"]
    expect holder.texts(css(".tally dd"))
      == ["20 days, using 400 grazing days", "$7.00 per head per week", "$400.00"]
    holder.visit("/stays")
    expect holder.texts(css("li small"))
      == ["1 Mar to 20 Mar 2027 · 10 to 30 head, 10 now · bo's cattle"]
    owner.visit("/herds")
    expect owner.texts(css(".has-grass")) == ["Bore, 1 Mar to 20 Mar 2027"]
    expect feed_left(bo, bore) == 600
    expect stay_of(bo, id).outgrown_days == [between("03-01", "03-10")]
  })
}

test "enlarging a herd doesn't enlarge a request that's waiting" {
  play(() => {
    Deal { ann, bo, bore, herd, .. } = small_deal()
    waiting = ask_for(bo, bore, herd, between("04-01", "04-02"))
    resize_herd(bo, herd, mob_of(0, 11, 0))
    accept_stay(ann, waiting)
    expect stay_of(bo, waiting).agreed == [cows(10, "04-01", "04-02")]
      and stay_of(bo, waiting).is_outgrown
  })
}

test "a larger herd can use the feed that its stay already holds, and no more" {
  play(() => {
    Deal { ann, bo, bore, herd, id } = small_deal()
    resize_herd(bo, herd, mob_of(0, 100, 0))
    expect ask_change(bo, id, between("03-11", "03-20")) fails e
      and e.message.contains("last this herd 9 days")
    ask_change(bo, id, between("03-11", "03-19"))
    expect ann.send(Server.stays.one(id)).what_fits == between("03-11", "03-19")
    ann.send(Server.moves.offer_shorter(seen_by(ann, id), between("03-11", "03-15")))
    accept_stay(bo, id)
    expect stay_of(bo, id).agreed == [cows(10, "03-01", "03-10"), cows(100, "03-11", "03-15")]
    expect feed_left(bo, bore) == 400
  })
}

test "a change that's declined leaves the agreement as it was" {
  play(() => {
    Deal { ann, bo, bore, id, .. } = small_deal()
    ask_change(bo, id, between("03-21", "03-25"))
    expect ask_change(bo, id, between("03-21", "03-26")) fails e and e.kind is :forbidden
    ann.send(Server.moves.decline(seen_by(ann, id)))
    expect stay_of(bo, id).stage is :grazing and feed_left(bo, bore) == 800
  })
}

test "a change can't leave a gap, reach into the past or take another owner's days" {
  play(() => {
    Deal { ann, bo, bore, id, .. } = small_deal()
    cy = joined("cy")
    accept_stay(
      ann,
      ask_for(cy, bore, add_herd(cy, "Steers", mob_of(0, 1, 0)), between("03-25", "03-26")),
    )
    expect ask_change(bo, id, between("03-22", "03-23")) fails e and e.message.contains("no gap")
    expect ask_change(bo, id, between("02-28", "03-23")) fails e and e.message.contains("passed")
    expect ask_change(bo, id, between("03-21", "03-25")) fails e
      and e.message.contains("Another owner")
    expect ask_change(bo, id, between("03-05", "03-20")) fails e
      and e.message.contains("already agreed")
    other_herd = Seen.of(bo.send(Server.herds.one(add_herd(bo, "Bulls", mob_of(0, 0, 1)))))
    expect bo.send(
      Server.moves.ask_change(seen_by(bo, id), other_herd, between("03-05", "03-20"))
    ) fails e and e.message.contains("different herd")

    ask_change(bo, id, between("03-21", "03-24"))
    accept_stay(ann, id)
    expect legs.whole_span(stay_of(bo, id).agreed) == between("03-01", "03-24")
  })
}

test "a new price or new dates on the listing don't alter a stay" {
  play(() => {
    Deal { ann, bo, bore, herd, id } = small_deal()
    edit_listing(ann, bore, listed => {
      listed.price.amount = 70
      listed.open = between("06-01", "06-30")
    })

    resize_herd(bo, herd, mob_of(0, 11, 0))
    ask_change(bo, id, between("03-11", "03-20"))
    accept_stay(ann, id)
    expect stay_of(bo, id).price.amount == 7
  })
}

test "an extension lapses once it's too late to join on, and the rest can be requested afresh" {
  play(() => {
    Deal { ann, bo, bore, herd, id } = small_deal()
    bo.send(Server.moves.leave_early(seen_by(bo, id), on("03-02")))
    ask_change(bo, id, between("03-03", "03-20"))
    wait(48h)
    expect stay_of(ann, id).moves.has(:accept) and stay_of(ann, id).obstacle is none

    wait(24h)
    expect stay_of(ann, id).moves.is_empty() and ann.send(Server.stays.waiting_count()) == 0
    expect stay_of(bo, id).proposal is none and stay_of(bo, id).stage is :finished
    accept_stay(ann, ask_for(bo, bore, herd, between("03-04", "03-20")))
  })
}

test "a change can run from the days that a stay holds into the new open dates" {
  play(() => {
    Deal { ann, bo, bore, herd, id } = small_deal()
    resize_herd(bo, herd, mob_of(0, 20, 0))
    edit_listing(ann, bore, listed => { listed.open = between("03-22", "06-30") })
    expect ask_change(bo, id, between("03-11", "03-30")) fails e and e.message.contains("only open")

    edit_listing(ann, bore, listed => { listed.open = between("03-21", "06-30") })
    ask_change(bo, id, between("03-11", "03-30"))
    accept_stay(ann, id)
    expect stay_of(bo, id).agreed == [cows(10, "03-01", "03-10"), cows(20, "03-11", "03-30")]
  })
}

test "the shorter stay that's suggested counts the days that the stay holds as open" {
  play(() => {
    Deal { ann, bo, bore, herd, id } = small_deal()
    resize_herd(bo, herd, mob_of(0, 20, 0))
    ask_change(bo, id, between("03-11", "03-30"))
    edit_listing(ann, bore, listed => { listed.open = between("06-01", "06-30") })
    expect ann.send(Server.stays.one(id)).what_fits == between("03-11", "03-20")
  })
}

// Counts from 1 March.
fn days_from(first: Int, last: Int) -> Span {
  Span {
    first: on("03-01").plus_days(first) else never,
    last: on("03-01").plus_days(last) else never,
  }
}

// One cow holds days 3 and 4, and its owner has asked to bring two. This tries every such change,
// with every run of open days, against a model that goes a day at a time.
test "the shorter stay that's suggested is the longest run from the first day that could be had" {
  (today, feed) = (each(0, 4), each(5, 99))
  held = Leg { span: days_from(3, 4), mob: mob_of(0, 1, 0) }
  runs = List.filled_by(64, i => (i / 8, i % 8)).filter(((first, last)) => first <= last)
  for (opens, closes) in runs {
    var db = State {}
    var paddock = sample_paddock("ann", feed)
    paddock.listing.open = days_from(opens, closes)
    db.paddocks.insert("bore", paddock)
    db.feed_booked.put("bore", 2)
    for (first, last) in runs.filter(((first, _)) => first <= 5) {
      var fitting = List<Int>()
      for day in max(first, today)..=last {
        begins = fitting.first() else day
        eaten = (begins - 3).clamp(0, 2) + 2 * (fitting.size + 1)
        if (opens <= day <= closes or 3 <= day <= 4) and begins <= 5 and eaten <= feed {
          fitting.push(day)
        } else if not fitting.is_empty() {
          break
        }
      }

      asked = Leg { span: days_from(first, last), mob: mob_of(0, 2, 0) }
      current = asked_by("bo", held).settled_on([held]).proposing(:owner, asked)
      expect part_that_fits(db, "stay", current, days_from(today, today).first)
        == fitting.first().map(day => days_from(day, day + fitting.size - 1))
    }
  }
}

// Anyone can pile up stays that hold no days, and the list of stays checks each one that's waiting.
// If each check read them all, this would reach a test's time limit, so don't give it a longer one.
test "stays that hold no days don't slow anything that works out which days are free" {
  paddock = sample_paddock("ann")
  (leg, today) = (cows(1, "03-05", "03-06"), on("03-01"))
  (asked, other) = (asked_by("bo", leg, "cows"), asked_by(each("bo", "cy"), leg, "cows"))
  piled = each(other, other.without_proposal(:withdrawn))
  var db = State {}
  db.paddocks.insert("bore", paddock)
  for number in 0..20_000 { db.stays.insert("{number}", piled) }
  for _ in 0..20_000 {
    expect obstacle_to(db, "new", asked, paddock, leg, today) is none
    expect part_that_fits(db, "new", asked, today) == leg.span
  }
}

test "an owner who leaves early gives back the rest, but not what's been eaten" with test_tabs {
  play(() => {
    Deal { ann, bo, bore, id, .. } = small_deal()
    wait(96h)
    expect ann.send(Server.moves.leave_early(seen_by(ann, id), on("03-10"))) fails e
      and e.kind is :forbidden
    expect each(ann, bo).send(Server.moves.cancel(seen_by(bo, id))) fails e
      and e.message.contains("has begun")

    tab = bo.open_tab("/stays/{id}")
    expect not tab.is_visible("Cancel the stay")
    tab.click("Leave early")
    for (day, problem) in [
      ("03-04", "That day has already passed."),
      ("03-20", "Choose a day of the stay that's before 20 Mar 2027."),
    ] {
      tab.type("New last day", "2027-{day}")
      tab.click("Give up the rest")
      expect tab.is_visible(problem)
    }

    tab.type("New last day", "2027-03-05")
    tab.click("Give up the rest")
    expect tab.texts(css(".legs strong")) == ["1 Mar to 5 Mar 2027"] and feed_left(bo, bore) == 950
    tab.close()
    wait(6h)
    expect stay_of(bo, id).stage is :finished and stay_of(bo, id).moves.is_empty()
    expect feed_left(bo, bore) == 950
  })
}

test "either side can cancel well before the first day, which frees the days and the feed"
    with test_tabs {
  play(() => {
    Deal { ann, bo, bore, herd, .. } = small_deal()
    id = ask_for(bo, bore, herd, between("04-01", "04-10"))
    accept_stay(ann, id)
    ask_change(bo, id, between("04-11", "04-12"))
    tab = each(ann, bo).open_tab("/stays/{id}")
    tab.click("Cancel the stay")
    tab.click("Yes, cancel it")
    expect tab.is_visible("Cancelled") and stay_of(ann, id).moves.is_empty()

    cy = joined("cy")
    accept_stay(
      ann,
      ask_for(cy, bore, add_herd(cy, "Steers", mob_of(0, 80, 0)), between("04-01", "04-10")),
    )
    expect feed_left(bo, bore) == 0
  })
}

test "a herd can't be removed until its stay is over, and the stay outlives it" {
  play(() => {
    Deal { bo, herd, id, .. } = small_deal()
    removing = Server.herds.remove(Seen.of(bo.send(Server.herds.one(herd))))
    bo.send(Server.moves.leave_early(seen_by(bo, id), on("03-01")))
    expect bo.send(removing) fails e and e.message.contains("isn't over")
    wait(6h)
    bo.send(removing)
    expect stay_of(bo, id).herd_name == "Cows"
  })
}
