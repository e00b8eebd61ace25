// What grazing costs, in Australian dollars.
import ./days { Span }
import ./feed { Mob }

pub type Dollars = Decimal(2)
pub type UnitPrice = Dollars where 0 <= it <= 100, "Enter a price from $0 to $100."
pub type Quote = Dollars where 0 <= it <= 10_000_000, "Enter a quote from $0 to $10,000,000."

pub table Basis | label: Str {
  head_week     | "per head per week"
  grazing_day   | "per grazing day"
}

pub data Price { amount: UnitPrice, basis: Basis = :head_week }

// What the landholder charges for this mob on these days, to the nearest cent.
pub fn Price.agistment(self, mob: Mob, span: Span) -> Dollars {
  claim match @basis {
    :head_week => is_nearest(
      result.units,
      @amount.units * (mob.calves.head + mob.cows.head + mob.bulls.head) * span.days(),
      7,
    )
    :grazing_day =>
      is_nearest(result.units, @amount.units * mob.daily_feed().units * span.days(), 100)
  }

  match @basis {
    :head_week => (@amount * mob.head() * span.days()).div(7, :half_up)
    :grazing_day => (@amount * mob.feed_for(span).units).div(100, :half_up)
  }
}

pub data Cost { agistment: Dollars, trucking: Quote, days: Int } where agistment >= 0 and days >= 1

pub fn Cost.total(self) -> Dollars { @agistment + @trucking }

pub fn Cost.per_day(self) -> Dollars {
  claim is_nearest(result.units, @agistment.units + @trucking.units, @days)

  @total().div(@days, :half_up)
}

// Whether `cents` is within half a cent of `numerator / denominator`.
pub spec fn is_nearest(cents: Int, numerator: Int, denominator: Int) -> Bool {
  -denominator < 2 * (cents * denominator - numerator) <= denominator
}
