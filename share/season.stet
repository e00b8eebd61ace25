// The days for which an owner wants grass for a herd, and the paddocks that they'd send it to. A
// form shows the message that follows each `where`.
import ./days { Span }

pub type Ticked = List<Text> where it.size <= 6, "Tick up to six paddocks."

// In days. Anything shorter isn't worth trucking to.
pub type ShortestStay = Int where it >= 1, "Enter a whole number of days, 1 at least."

pub data Season { span: Span, paddock_ids: Ticked, shortest: ShortestStay = 7 }
  where span.days() <= 366, "A season can have 366 days at most."
