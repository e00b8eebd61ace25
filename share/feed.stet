// How much cattle eat, and how long feed lasts them.
import ./days { Span }

// In grazing days, where one is a day's feed for a standard adult animal. It's exact, since a float
// could round a stay up by a day.
pub type Feed = Decimal(2)

pub type HeadCount = Int where 0 <= it <= 50_000, "Enter a whole number from 0 to 50,000."
pub type Weighting = Feed where 0.1 <= it <= 3, "Enter a weighting from 0.1 to 3."

// Animals of one kind, and how many grazing days each of them eats in a day.
pub data Group { head: HeadCount, weighting: Weighting }

// The numbers in a herd. An agreement keeps its own copy, so editing the herd doesn't change it.
pub data Mob { calves: Group, cows: Group, bulls: Group }
  where calves.head + cows.head + bulls.head >= 1, "A herd needs at least one animal."

pub fn Mob.head(self) -> Int { @calves.head + @cows.head + @bulls.head }

pub fn Group.daily_feed(self) -> Feed { @weighting * @head }

pub fn Mob.daily_feed(self) -> Feed {
  claim result
    == @calves.weighting * @calves.head
      + @cows.weighting * @cows.head
      + @bulls.weighting * @bulls.head
  claim result > 0

  @calves.daily_feed() + @cows.daily_feed() + @bulls.daily_feed()
}

// Whether it has more of any kind of animal, or eats more.
pub fn Mob.is_larger_than(self, other: Mob) -> Bool {
  @calves.head > other.calves.head
    or @cows.head > other.cows.head
    or @bulls.head > other.bulls.head
    or @daily_feed() > other.daily_feed()
}

pub fn Mob.feed_for(self, span: Span) -> Feed { @daily_feed() * span.days() }

// How many whole days `feed` lasts this mob.
pub fn Mob.days_on(self, feed: Feed) -> Int {
  require feed >= 0

  // There's a full ration for every one of those days, and not for one more.
  claim @daily_feed() * result <= feed < @daily_feed() * (result + 1)

  feed.units / @daily_feed().units
}
