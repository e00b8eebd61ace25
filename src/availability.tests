// Plays random seasons in one paddock, and compares the server with a plain diary that has a line
// for each stay on each day. The diary shares no code with the server, so keep it that way.
import random
import sim
import time
import server/scenarios { TestClient, wait }
import ../share/days { on }
import ../share/feed { mob_of }
import ./account { joined, signed_in }
import ./fixtures {
  accept_stay, add_herd, ask_change, ask_for, give_figure, offer_paddock, resize_herd, seen_by,
  stay_of,
}
import ./main { play }
import ./moves
import ./paddocks
import ./people { mark_disabled }

const offered = 60

// Days count from 1 March. Herds 0 and 1 are one owner's, and herd 2 is another's.
data Plan { stay: Int, herd: Int, first: Int, last: Int, cows: Int }
data Line { stay: Int, herd: Int, day: Int, cows: Int }

data Diary {
  today: Int = 0,
  lines: List<Line> = [],
  cows: List<Int> = [1, 1, 1],
  figure: Int = offered,
  figure_day: Int = 0,
}

fn eaten_from(lines: [Line], day: Int) -> Int {
  lines.filter(line => line.day >= day).sum(line => line.cows)
}

// The lines if the plan were agreed, or none if the brief forbids it.
fn Diary.lines_with(self, plan: Plan) -> List<Line>? {
  var lines = @lines.filter(line => line.stay != plan.stay or line.day < plan.first)
  for day in plan.first..=plan.last {
    for line in lines.filter(line => line.day == day) {
      if line.herd == plan.herd or line.herd / 2 != plan.herd / 2 { return none }
    }

    lines.push(Line { stay: plan.stay, herd: plan.herd, day, cows: plan.cows })
  }

  if plan.first < @today or eaten_from(lines, @figure_day) > @figure { none } else { lines }
}

fn Diary.days_of(self, stay: Int) -> List<(Int, Int)> {
  @lines.filter(line => line.stay == stay).map(line => (line.day, line.cows)).sorted()
}

data Season {
  holder: TestClient,
  owners: List<TestClient>,
  herds: List<Text>,
  paddock: Text,
  stays: List<(Text, Plan)> = [],
  diary: Diary = Diary {},
}

fn date(day: Int) -> time.Date { on("03-01").plus_days(day) else never }

fn span_of(plan: Plan) -> Span { Span { first: date(plan.first), last: date(plan.last) } }

fn Season.resize(edit self, herd: Int, cows: Int) {
  resize_herd(@owners[herd / 2], @herds[herd], mob_of(0, cows, 0))
  @diary.cows[herd] = cows
}

// Each request has its own herd size, and is left waiting so that others can get in first.
fn Season.request(edit self, plan: Plan) {
  owner = copy @owners[plan.herd / 2]
  @resize(plan.herd, plan.cows)
  id = ask_for(owner, @paddock, @herds[plan.herd], span_of(plan)) catch refusal {
    expect @diary.lines_with(plan) is none or refusal.message.contains("already asked")
    return
  }

  expect @diary.lines_with(plan) is not none
  @stays.push((id, plan))
}

fn Season.accept(edit self, id: Str, plan: Plan) {
  expected = @diary.lines_with(plan)
  expect (accept_stay(@holder, id) fails _) == (expected is none)
  if expected is some(lines) {
    @diary.lines = lines
  } else {
    @holder.send(Server.moves.decline(seen_by(@holder, id)))
  }
}

// Asks for one more cow from this day, for three days.
fn Season.enlarge(edit self, id: Str, was: Plan, first: Int) {
  cows = (@diary.days_of(was.stay).last() else never).1 + 1
  (plan, owner) = (Plan { ..was, first, last: first + 2, cows }, copy @owners[was.herd / 2])
  @resize(plan.herd, cows)
  is_refused = ask_change(owner, id, span_of(plan)) fails _
  expect is_refused == (@diary.lines_with(plan) is none)
  if not is_refused { @accept(id, plan) }
}

fn Season.leave_after(edit self, id: Str, plan: Plan, last: Int) {
  owner = copy @owners[plan.herd / 2]
  owner.send(Server.moves.leave_early(seen_by(owner, id), date(last)))
  @diary.lines.retain(line => line.stay != plan.stay or line.day <= last)
}

fn Season.act_on(edit self, id: Str, plan: Plan, edit dice: random.Rng) {
  if stay_of(@holder, id).stage is :requested { return @accept(id, plan) }
  to_come = @diary.days_of(plan.stay).map(((day, _)) => day).filter(day => day >= @diary.today)
  if to_come.is_empty() { return }
  day = to_come[dice.below(to_come.size)]
  if dice.below(3) == 0 and to_come.last() != day {
    @leave_after(id, plan, day)
  } else {
    @enlarge(id, plan, day + dice.below(2))
  }
}

// The landholder tries to cancel, or to make `last` the last day.
fn Season.take_back(edit self, id: Str, plan: Plan, last: Int?, is_owner_disabled: Bool) {
  booked = @diary.days_of(plan.stay).map(((day, _)) => day)
  seen = seen_by(@holder, id)
  if last is some(day) {
    is_allowed =
      is_owner_disabled and day >= @diary.today and booked.has(day) and booked.has(day + 1)
    expect (@holder.send(Server.moves.leave_early(seen, date(day))) fails _) != is_allowed
    if is_allowed {
      @diary.lines.retain(line => line.stay != plan.stay or line.day <= day)
    }
  } else {
    notice = if is_owner_disabled { 1 } else { 7 }
    is_allowed = booked.first() is some(first) and first - @diary.today >= notice
    expect (@holder.send(Server.moves.cancel(seen)) fails _) != is_allowed
    if is_allowed { @diary.lines.retain(line => line.stay != plan.stay) }
  }
}

fn Season.try_taking_back(edit self, id: Str, plan: Plan, edit dice: random.Rng) {
  last: Int? = if dice.below(2) == 0 { none } else { plan.first - 1 + dice.below(4) }
  if dice.below(2) == 0 { return @take_back(id, plan, last, is_owner_disabled: false) }
  name = if plan.herd < 2 { "bo" } else { "cy" }
  mark_disabled(name)
  expect accept_stay(@holder, id) fails e and e.kind is :forbidden
  @take_back(id, plan, last, is_owner_disabled: true)
  mark_disabled(name, false)
  @owners[plan.herd / 2] = signed_in(name)
}

// The landholder says that this much is standing, over what's still to be eaten.
fn Season.ride_round(edit self, spare: Int) {
  figure = max(0, eaten_from(@diary.lines, @diary.today) + spare)
  is_refused = give_figure(@holder, @paddock, figure) fails _
  expect is_refused == (figure < eaten_from(@diary.lines, @diary.today))
  if not is_refused { (@diary.figure, @diary.figure_day) = (figure, @diary.today) }
}

fn Season.check_feed(self) {
  shown = @holder.send(Server.paddocks.one(@paddock))
  expect shown.figure == @diary.figure
  expect shown.feed_left == Feed(@diary.figure - eaten_from(@diary.lines, @diary.figure_day))
}

fn Season.check(self) {
  for (id, plan) in @stays {
    on_server = stay_of(@holder, id).agreed.flat_map(leg => {
      leg.span.first.through(leg.span.last)
        .map(day => (time.days_between(date(0), day), Int(leg.mob.cows.head)))
    })

    expect on_server == @diary.days_of(plan.stay)
    outgrown =
      on_server.filter(((day, cows)) => day >= @diary.today and cows < @diary.cows[plan.herd])
    expect stay_of(@owners[plan.herd / 2], id).outgrown_days
        .flat_map(span => span.first.through(span.last))
      == outgrown.map(((day, _)) => date(day))
  }
}

test "the server books exactly what a day-by-day diary allows" (seed: sim.Seed) with scenarios {
  play(() => {
    (holder, bo, cy) = (joined("ann"), joined("bo"), joined("cy"))
    herds = [bo, bo, cy].map(owner => add_herd(owner, "Cows", mob_of(0, 1, 0)))
    var season = Season {
      paddock: offer_paddock(holder, "Bore", offered),
      holder,
      owners: [bo, cy],
      herds,
    }

    var dice = random.new(seed)
    for _ in 0..48 {
      if dice.below(12) == 0 { season.ride_round(dice.below(40) - 8) }
      roll = dice.below(12)
      if roll == 0 {
        wait(24h)
        season.diary.today += 1
      } else if roll < 5 or season.stays.is_empty() {
        first = max(0, season.diary.today - 1 + dice.below(12))
        season.request(Plan {
          stay: season.stays.size,
          herd: dice.below(3),
          first,
          last: first + dice.below(5),
          cows: 1 + dice.below(5),
        })
      } else {
        (id, plan) = copy season.stays[dice.below(season.stays.size)]
        if roll < 10 {
          season.act_on(id, plan, edit dice)
        } else {
          season.try_taking_back(id, plan, edit dice)
        }
      }

      season.check_feed()
    }

    season.check()
  })
}
