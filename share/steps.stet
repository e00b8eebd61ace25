// The things that happen in a stay, as its history tells them.
import time { Date }
import ./legs { Leg }
import ./wording

pub type Message = Text
  where not it.is_blank() and it.char_count() <= 2_000, "Write a message of up to 2,000 characters."

pub type Step =
  | requested(Leg)
  | offered(Leg)
  | asked_change(Leg)
  | accepted(Leg)
  | declined
  | withdrew
  | cancelled
  | left_early(Date)
  | wrote(Message)

// This follows the name of whoever took the step.
pub fn Step.told(self) -> Text {
  match self {
    :requested(leg) => "requested {terms(leg)}"
    :offered(leg) => "offered a shorter stay of {terms(leg)}"
    :asked_change(leg) => "asked for a change: {terms(leg)}"
    :accepted(leg) => "accepted {terms(leg)}"
    :declined => "declined"
    :withdrew => "withdrew the proposal"
    :cancelled => "cancelled the stay"
    :left_early(last) => "brought the last day forward to {wording.day(last)}"
    :wrote(_) => "sent a message"
  }
}

fn terms(leg: Leg) -> Text {
  "{wording.span(leg.span)} for {leg.mob.head().with_commas()} head"
}
