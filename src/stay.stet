// A stay as it's saved: what one cattle owner and one landholder have proposed and agreed.
import time { Date }
import ../share/days { Span }
import ../share/feed { Feed }
import ../share/legs { Leg }
import ../share/listing { Name }
import ../share/price { Price }

pub type Side = owner | holder

// Terms that are waiting for the other side's answer. They hold no days and no feed.
pub data Proposal { by: Side, leg: Leg }

// Why a stay that has nothing agreed or proposed came to that.
pub type Ending = declined | withdrawn | cancelled

// What's settled when a stay is requested, and never changes.
pub data Request {
  paddock_id: Text,
  holder_id: Text,
  owner_id: Text,
  herd_id: Text,
  herd_name: Name,
  price: Price,
  leg: Leg,
}

// `revision` goes up at each step, so that nobody answers a proposal that they haven't seen.
pub data Stay {
  request: Request,
  agreed: List<Leg> = [],
  feed_used: Feed = 0,
  proposal: Proposal? = none,
  ending: Ending? = none,
  revision: Int = 1,
} where feed_used == legs.total_feed(agreed)

// The stay with these legs agreed, and nothing left to answer.
pub fn Stay.settled_on(self, take agreed: List<Leg>) -> Stay {
  Stay { ..self, feed_used: legs.total_feed(agreed), agreed, proposal: none }
}

pub fn Stay.person_on(self, side: Side) -> Text {
  if side is :owner { @request.owner_id } else { @request.holder_id }
}

pub fn Side.other(self) -> Side {
  if self is :owner { :holder } else { :owner }
}

// Whether any of these days has been agreed.
pub fn Stay.holds_any(self, span: Span) -> Bool { @agreed.any(leg => leg.span.overlaps(span)) }

pub fn Stay.has_begun(self, today: Date) -> Bool { @agreed.any(leg => leg.span.first <= today) }
