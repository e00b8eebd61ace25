// How late each side may cancel, and what they're told about it.
import test_tabs { css }
import server/scenarios { TestClient, becomes_true }
import ../share/days { between }
import ./fixtures {
  Deal, accept_stay, agreed_deal, ask_change, cancel_stay, feed_left, requested_deal, seen_by,
  stay_of, texts_at, wait_until,
}
import ./main { play }
import ./moves
import ./people { mark_disabled }

with scenarios, test_tabs

const too_soon: Text =
  "This stay begins in less than 7 days, so once it's accepted you won't be able to cancel it."

// What the stay's screen tells this person about the landholder's cancelling.
fn cancel_notes(person: TestClient, id: Str) -> List<Text> {
  texts_at(person, "/stays/{id}", css(".cancelling"))
}

test "a landholder can cancel until the end of the seventh day before the stay" {
  play(() => {
    Deal { ann, bo, bore, id, .. } = agreed_deal(between("03-10", "03-20"))
    expect cancel_notes(ann, id) == ["Your last day to cancel is 3 Mar 2027."]
    expect cancel_notes(bo, id) == ["ann's last day to cancel is 3 Mar 2027."]
    wait_until("03-03", 24h - 1m)
    expect cancel_notes(bo, id) == ["ann's last day to cancel is 3 Mar 2027."]
    cancel_stay(ann, id)
    expect feed_left(bo, bore) == 18_000 and cancel_notes(bo, id).is_empty()
  })
}

test "a landholder can't cancel 6 days before the stay, even from a screen that was opened the day before" {
  play(() => {
    Deal { ann, bo, id, .. } = agreed_deal(between("03-10", "03-20"))
    wait_until("03-03", 24h - 10s)
    (seen_earlier, tab) = (seen_by(ann, id), ann.open_tab("/stays/{id}"))
    tab.click("Cancel the stay")
    wait_until("03-04")
    tab.click("Yes, cancel it")
    expect stay_of(bo, id).stage is :booked
    expect ann.send(Server.moves.cancel(seen_earlier)) fails e
      and e.message
        == "The stay begins in less than 7 days, so only the herd's owner can cancel it."
    expect not stay_of(ann, id).moves.has(:cancel)
    expect cancel_notes(ann, id) == ["Your last day to cancel has gone."]
    expect cancel_notes(bo, id) == ["ann's last day to cancel has gone."]
  })
}

test "an owner can cancel until the day before, and so can the landholder of a disabled owner" {
  play(() => {
    Deal { ann, bo, id, .. } = agreed_deal(between("03-10", "03-20"))
    (is_disabled, day) = (each(false, true), each("03-09", "03-10"))
    wait_until("03-09")
    if is_disabled {
      mark_disabled("bo")
      expect cancel_notes(ann, id) == ["Your last day to cancel is 9 Mar 2027."]
    }

    person = if is_disabled { copy ann } else { copy bo }
    if day == "03-10" {
      wait_until(day)
      expect cancel_stay(person, id) fails e and e.message.contains("has begun")
      expect cancel_notes(person, id).is_empty()
    } else {
      cancel_stay(person, id)
      expect stay_of(ann, id).stage == :ended(:cancelled)
    }
  })
}

test "enabling the owner takes back the landholder's extra days to cancel" {
  play(() => {
    Deal { ann, id, .. } = agreed_deal(between("03-05", "03-20"))
    for is_disabled in [true, false] { mark_disabled("bo", is_disabled) }
    expect cancel_stay(ann, id) fails e and e.kind is :forbidden
  })
}

test "a landholder is told before accepting a stay that's too soon to cancel" {
  play(() => {
    Deal { ann, id, .. } = requested_deal(between("03-07", "03-20"))
    tab = ann.open_tab("/stays/{id}")
    expect tab.texts(css(".cancelling")) == [too_soon]
    tab.click("Accept")
    expect tab.is_visible("Booked") and not tab.is_visible("Cancel the stay")
    expect cancel_stay(ann, id) fails e and e.kind is :forbidden
  })
}

test "a stay that's just 7 days away isn't too soon to cancel, and can be cancelled that day" {
  play(() => {
    Deal { ann, bo, id, .. } = requested_deal(between("03-08", "03-20"))
    expect cancel_notes(ann, id) == ["If this is accepted, your last day to cancel is 1 Mar 2027."]
    expect cancel_notes(bo, id) == ["If this is accepted, ann's last day to cancel is 1 Mar 2027."]
    accept_stay(ann, id)
    cancel_stay(ann, id)
  })
}

test "a screen that's open over midnight gains the warning that it's too soon to cancel" {
  play(() => {
    Deal { ann, id, .. } = requested_deal(between("03-08", "03-20"))
    wait_until("03-01", 24h - 10s)
    tab = ann.open_tab("/stays/{id}")
    expect not tab.is_visible(too_soon)
    expect becomes_true(15s, () => tab.is_visible(too_soon))
  })
}

test "a landholder is told before offering a stay that's too soon, going by the dates they choose" {
  play(() => {
    Deal { ann, id, .. } = requested_deal(between("03-05", "03-20"))
    tab = ann.open_tab("/stays/{id}")
    tab.click("Offer a shorter stay")
    tab.type("First day", "2027-03-07")
    expect tab.texts(css("dialog .cancelling")) == [too_soon]
    tab.type("First day", "2027-03-08")
    expect tab.texts(css("dialog .cancelling"))
      == ["If this is accepted, your last day to cancel is 1 Mar 2027."]
    tab.type("First day", "0001-01-01")
    expect tab.is_visible("Send the offer")
  })
}

test "a change is too soon by the first day of the whole stay, and not once that has begun" {
  play(() => {
    changes: List<(Text, Text, List<Text>)> = [
      ("03-20", "03-05", [too_soon, "Your last day to cancel is 13 Mar 2027."]),
      ("03-05", "03-25", [too_soon, "Your last day to cancel has gone."]),
      ("03-01", "03-05", []),
    ]
    (first, from, lines) = copy changes[each(0..3)]
    Deal { ann, bo, id, .. } = agreed_deal(between(first, "03-30"))
    ask_change(bo, id, between(from, "03-31"))
    expect cancel_notes(ann, id) == lines
    accept_stay(ann, id)
    expect cancel_stay(ann, id) fails e and e.kind is :forbidden
  })
}
