// The number of cattle that the lists give for a stay that has been changed.
import test_tabs { css }
import server/scenarios
import ../share/days { between }
import ../share/feed { mob_of }
import ./account { signed_in }
import ./fixtures { Deal, accept_stay, agreed_deal, ask_change, resize_herd, texts_at, wait_until }
import ./main { play }

with scenarios, test_tabs

type Listed = owners_stays | holders_stays | paddock

fn heads_in(deal: Deal, list: Listed) -> Text {
  person = if list is :owners_stays { deal.bo } else { deal.ann }
  address: Text = if list is :paddock { "/paddocks/{deal.bore}" } else { "/stays" }
  texts_at(person, address, css(".stay-list small"))[0].split_text(" · ")[1]
}

fn expect_every_list_to_say(deal: Deal, heads: Str) {
  for list in Listed.all { expect heads_in(deal, list) == heads }
}

test "a stay whose numbers change is listed with the smallest, the largest and today's" {
  play(() => {
    deal = agreed_deal(between("03-01", "04-30"))
    resize_herd(deal.bo, deal.herd, mob_of(0, 10, 0))
    ask_change(deal.bo, deal.id, between("05-01", "05-10"))
    expect_every_list_to_say(deal, "100 head")
    accept_stay(deal.ann, deal.id)
    expect_every_list_to_say(deal, "10 to 100 head, 100 now")

    wait_until("05-01")
    later = Deal { ..deal, ann: signed_in("ann"), bo: signed_in("bo") }
    expect_every_list_to_say(later, "10 to 100 head, 10 now")
    wait_until("05-11")
    expect_every_list_to_say(later, "10 to 100 head")
  })
}

test "a list that's left open changes today's number at midnight" {
  play(() => {
    deal = agreed_deal(between("03-01", "03-01"))
    resize_herd(deal.bo, deal.herd, mob_of(0, 150, 0))
    ask_change(deal.bo, deal.id, between("03-02", "03-02"))
    accept_stay(deal.ann, deal.id)
    tab = deal.ann.open_tab("/stays")
    expect tab.has_text(css(".stay-list"), "100 to 150 head, 100 now")
    wait_until("03-02", 2m)
    expect tab.has_text(css(".stay-list"), "100 to 150 head, 150 now")
  })
}

// ## Any changes, on any day

table Numbers | calves: Int | cows: Int {
  few         | 0           | 10
  as_agreed   | 0           | 100
  as_many     | 40          | 60
  many        | 200         | 1_000
}

type Offset = Int where 0 <= it <= 3
data Change { numbers: Numbers, kept_days: Offset, extra_days: Offset }
type Changes = List<Change> where it.size <= 4

fn in_march(day: Int) -> Text { "03-{day.zero_pad(2)}" }

test "the lists agree with a diary of each day's head count" (changes: Changes, list: Listed) {
  set_time_limit(2m)
  play(() => {
    deal = agreed_deal(between("03-02", "03-04"))
    var diary: List<Int> = [100, 100, 100]  // from 2 March
    for change in changes {
      (numbers, kept) = (change.numbers, min(change.kept_days, diary.size))
      resize_herd(deal.bo, deal.herd, mob_of(numbers.calves, numbers.cows, 0))
      span = between(in_march(2 + kept), in_march(2 + kept + change.extra_days))
      ask_change(deal.bo, deal.id, span) catch e {
        expect e.message.contains("already agreed")
        continue
      }

      accept_stay(deal.ann, deal.id)
      diary = diary[..kept] + List.filled(change.extra_days + 1, numbers.calves + numbers.cows)
    }

    (least, most) = (diary.min() else never, diary.max() else never)
    for day in 1..=diary.size + 2 {
      if day > 1 { wait_until(in_march(day)) }
      var expected = "{most.with_commas()} head"
      if least < most {
        expected = "{least.with_commas()} to {expected}"
        if diary.get(day - 2) is some(now) { expected += ", {now.with_commas()} now" }
      }

      expect heads_in(deal, list) == expected
    }
  })
}

test "a phone shows the whole of a listed stay's head count" {
  play(() => {
    deal = agreed_deal(between("03-01", "04-30"))
    resize_herd(deal.bo, deal.herd, mob_of(0, 1_000, 0))
    ask_change(deal.bo, deal.id, between("05-01", "05-10"))
    accept_stay(deal.ann, deal.id)
    tab = deal.ann.open_tab("/stays")
    tab.resize(360, 740)
    expect not tab.overflows_horizontally(css(".stay-list small"))
  })
}
