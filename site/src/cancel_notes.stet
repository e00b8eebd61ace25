// What both sides are told about the landholder's last day to cancel, until a stay begins.
import time { Date }
import ../../share/cancelling
import ../../share/days { Span }
import ../../share/wording
import ../../src/stays { StayDetail }

// For a stay that's agreed from this day.
pub view CancelNote(detail: StayDetail, first: Date) {
  row = detail.stay

  if row.stage is not :booked { return }

  whose = if row.side is :holder { "Your" } else { "{row.other_person}'s" }
  is_owner_disabled = row.side is :holder and row.is_other_disabled

  <p class="cancelling muted">
    match cancelling.holders_last_day(first, detail.today, is_owner_disabled) {
      some(day) => "{whose} last day to cancel is {wording.day(day)}."
      none => "{whose} last day to cancel has gone."
    }
  </p>
}

// For days that may be accepted. A change can bring a stay's first day forward, but not put it off.
pub view ProposedCancelNote(detail: StayDetail, proposed: Span) {
  row = detail.stay

  if row.stage is :grazing | :finished { return }

  first = min(proposed.first, row.agreed.first()?.span.first else proposed.first)
  is_holder = row.side is :holder

  if cancelling.holders_last_day(first, detail.today) is some(day) {
    <p class="cancelling muted">
      "If this is accepted, {if is_holder { "your" } else { "{row.other_person}'s" }} last day to cancel is {wording.day(day)}."
    </p>
  } else {
    <p class="cancelling {if is_holder { "alert warning" } else { "muted" }}">
      "This stay begins in less than {cancelling.days_of_notice} days, so once it's accepted {if is_holder { "you" } else { row.other_person }} won't be able to cancel it."
    </p>
  }
}
