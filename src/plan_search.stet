// Chooses a season's new stays. The best way to go on from a morning depends only on which paddocks
// have had their new stay, and on where the herd spent the night. So this scores every such state,
// from the last day back, and then follows the best steps from the first.
import time { Date }
import ../share/days { Span }
import ./plan_layout { Choice, Pick, Situation }
import ./trucking { TruckMove, Place }

// How bad the rest of a plan is. Scores compare field by field, and the lowest wins.
// `early_hunger` orders the plans by the first day that only one of them feeds.
data Score {
  hungry_days: Int = 0,
  moves: Int = 0,
  unquoted: Int = 0,
  cents: Int = 0,
  early_hunger: Int = 0,
}

Score is Ordered

fn Score.plus(self, cost: Score) -> Score {
  Score {
    ..self,
    moves: @moves + cost.moves,
    unquoted: @unquoted + cost.unquoted,
    cents: @cents + cost.cents,
  }
}

// A spot is a position in the situation's `choices`. The one after the last stands for having no
// new stay, and so for home or an agreed stay. A set of choices has a bit for each.
//
// `moves[from][to]` is what it costs to change spots this morning, and `prices[choice]` has the
// cents for each stay that could begin, with the shortest first.
data Morning { is_booked: Bool, moves: List<List<Score>>, prices: List<List<Int>> }

// Spending some days at a spot. `score` is for those and all later days, without the move there.
data Step { spot: Size, days: Int, score: Score }

// `scores[used][spot][day]` is for a herd that wakes at that spot, with that set of choices used.
type Search { shortest: Int, length: Int, scores: List<List<List<Score>>> }

pub fn best_picks(situation: Situation) -> List<Pick> {
  (length, resting) = (situation.window.days(), situation.choices.size)
  mornings = mornings_of(situation)
  search = Search.through(mornings, situation.shortest)
  var picks = List<Pick>(), day = 0, used = 0, spot = resting
  while day < length {
    step = best_step(search.steps(mornings[day], day, used), mornings[day], spot)
    if step.spot != resting {
      first = situation.window.first.plus_days(day) else never
      picks.push(Pick { choice: step.spot, span: Span.lasting(first, step.days) else never })
      used |= 1 << step.spot
    }

    (day, spot) = (day + step.days, step.spot)
  }

  picks
}

// The last morning is the one after the plan, when all that's left is the move.
fn Search.through(mornings: [Morning], shortest: Int) -> Search {
  (length, resting) = (mornings.size - 1, mornings[0].prices.size)
  at_the_end = mornings[length].moves.map(moves => List.filled(length + 1, moves[resting]))
  var search = Search { shortest, length, scores: List.filled(1 << resting, at_the_end) }
  for day in reverse 0..length {
    for used in 0..search.scores.size {
      steps = search.steps(mornings[day], day, used)
      for spot in 0..=resting {
        step = best_step(steps, mornings[day], spot)
        search.scores[used][spot][day] = step.score.plus(mornings[day].moves[spot][step.spot])
      }
    }
  }

  search
}

// A tie goes to the earlier choice.
fn best_step(steps: [Step], morning: Morning, from: Size) -> Step {
  steps.min_by(step => step.score.plus(morning.moves[from][step.spot]))
    else panic("a herd can always do without a new stay")
}

// The best step to each spot that the herd could go to.
fn Search.steps(self, morning: Morning, day: Int, used: Int) -> List<Step> {
  var steps = List<Step>()
  for choice, prices in morning.prices {
    if used & (1 << choice) != 0 { continue }
    if @best_stay(choice, prices, day, used) is some(step) { steps.push(step) }
  }

  steps.push(@day_of_rest(morning, day, used))
  steps
}

// A tie goes to the longer stay.
fn Search.best_stay(self, choice: Size, prices: [Int], day: Int, used: Int) -> Step? {
  later = @scores[used | (1 << choice)][choice]
  var best: Step? = none
  for extra_days, cents in reverse prices {
    days = @shortest + extra_days
    score = later[day + days].plus(Score { cents })
    if best is some(so_far) and so_far.score <= score { continue }
    best = Step { spot: choice, days, score }
  }

  best
}

fn Search.day_of_rest(self, morning: Morning, day: Int, used: Int) -> Step {
  resting = morning.prices.size
  later = @scores[used][resting][day + 1]
  if morning.is_booked { return Step { spot: resting, days: 1, score: later } }

  // Going hungry today is worse than first going hungry on any later day. The plans that do so, of
  // which there's one for each set of choices, keep the order that they have from tomorrow.
  rank = @scores.count(other => other[resting][day + 1].early_hunger < later.early_hunger)
  early_hunger = (@length - day) * @scores.size + rank
  Step {
    spot: resting,
    days: 1,
    score: Score { ..later, hungry_days: later.hungry_days + 1, early_hunger },
  }
}

// ## What each morning offers

fn mornings_of(situation: Situation) -> List<Morning> {
  window = situation.window
  prices = situation.choices.map(choice => prices_by_day(situation, choice))
  List.filled_by(window.days() + 1, day => {
    was = places_on(situation, window.first.plus_days(day - 1))
    now = places_on(situation, window.first.plus_days(day))
    Morning {
      is_booked: now[situation.choices.size] is not none,
      moves: was.map(from => now.map(to => score_of(situation.quotes.move(from, to)))),
      prices: prices.map(by_day => by_day[day]),
    }
  })
}

// The place that each spot stands for.
fn places_on(situation: Situation, day: Date?) -> List<Place> {
  var places: List<Place> = situation.choices.map(choice => some(choice.paddock_id))
  places.push(situation.agreed_place(day))
  places
}

fn score_of(move: TruckMove?) -> Score {
  made = move else return Score {}
  if made.cost is some(cost) {
    Score { moves: 1, cents: cost.units }
  } else {
    Score { moves: 1, unquoted: 1 }
  }
}

// For each morning, the cents for each stay that could begin then, with the shortest first.
fn prices_by_day(situation: Situation, choice: Choice) -> List<List<Int>> {
  (window, mob, shortest) = (situation.window, situation.mob, situation.shortest)
  dates = window.first.through(window.last)
  longest = min(mob.days_on(choice.pasture.feed_left), dates.size)
  var prices = List.filled(dates.size + 1, List<Int>())
  if longest < shortest { return prices }

  // At the listed price, a stay's cost goes only by its length.
  listed = dates[shortest - 1..longest].map(
    last => choice.price.agistment(mob, Span { first: window.first, last }).units
  )
  var free_days = 0
  for day, first in reverse dates {
    is_free = choice.pasture.is_free(first) and situation.booking_on(first) is none
    free_days = if is_free { min(free_days + 1, longest) } else { 0 }
    if free_days < shortest { continue }
    prices[day] = listed[..free_days - shortest + 1]
    for asked in choice.waiting {
      if asked.span.first == first and shortest <= asked.span.days() <= free_days {
        prices[day][asked.span.days() - shortest] = choice.stay_for(mob, asked.span).agistment.units
      }
    }
  }

  prices
}
