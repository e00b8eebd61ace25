// The warning that a herd has outgrown its stay.
import test_tabs
import server/scenarios
import ../share/days { between }
import ../share/feed { mob_of }
import ./fixtures {
  Deal, accept_stay, agreed_deal, ask_change, requested_deal, resize_herd, stay_of, wait_until,
  warnings,
}
import ./main { play }

with scenarios, test_tabs

fn warning_for(days: Str) -> Text {
  "Your herd is now larger than the one agreed for {days}. The extra cattle aren't covered then, unless ann agrees to a change for that time."
}

test "a change for other days doesn't clear the outgrown warning, whether it's waiting or accepted" {
  play(() => {
    Deal { ann, bo, herd, id, .. } = agreed_deal(between("03-01", "04-30"))
    resize_herd(bo, herd, mob_of(0, 150, 0))
    ask_change(bo, id, between("05-01", "05-01"))
    if each(false, true) { accept_stay(ann, id) }
    expect stay_of(bo, id).is_outgrown and not stay_of(ann, id).is_outgrown
    expect warnings(bo, id) == [warning_for("1 Mar to 30 Apr 2027")]
    expect warnings(ann, id).is_empty()
    expect bo.open_tab("/stays").is_visible("Your herd has outgrown this stay.")
    expect bo.open_tab("/herds").is_visible("This herd has outgrown its stay at Bore.")
  })
}

test "the outgrown warning names the days before a change, until they've passed" {
  play(() => {
    Deal { ann, bo, herd, id, .. } = agreed_deal(between("03-01", "04-30"))
    resize_herd(bo, herd, mob_of(0, 150, 0))
    ask_change(bo, id, between("03-11", "04-30"))
    expect warnings(bo, id) == [warning_for("1 Mar to 30 Apr 2027")]
    accept_stay(ann, id)
    expect warnings(bo, id) == [warning_for("1 Mar to 10 Mar 2027")]
    wait_until("03-10")
    expect warnings(bo, id) == [warning_for("10 Mar 2027")]
    wait_until("03-11")
    expect warnings(bo, id).is_empty() and not stay_of(bo, id).is_outgrown
  })
}

test "outgrown days that run on are named together, and days that are covered are left out" {
  play(() => {
    Deal { ann, bo, herd, id, .. } = agreed_deal(between("03-01", "04-30"))
    for (first, head) in [("03-11", 120), ("03-21", 200), ("04-01", 90)] {
      resize_herd(bo, herd, mob_of(0, head, 0))
      ask_change(bo, id, between(first, "04-30"))
      accept_stay(ann, id)
    }

    expect warnings(bo, id).is_empty()
    resize_herd(bo, herd, mob_of(0, 150, 0))
    expect warnings(bo, id) == [warning_for("1 Mar to 20 Mar 2027 and 1 Apr to 30 Apr 2027")]
  })
}

test "a waiting proposal for a smaller herd warns its owner too" {
  play(() => {
    Deal { ann, bo, herd, id, .. } = requested_deal(between("04-01", "04-30"))
    resize_herd(bo, herd, mob_of(1, 50, 0))
    expect warnings(bo, id) == [
      "Your herd is now larger than the one that's proposed below. The extra cattle aren't covered unless you ask again and ann agrees.",
    ]
    expect warnings(ann, id).is_empty()
  })
}
