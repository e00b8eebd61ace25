// What grazing costs, in Australian dollars.

pub type Dollars = Decimal(2)
pub type UnitPrice = Dollars where 0 <= it <= 100, "Enter a price from $0 to $100."

pub table Basis | label: Str {
  head_week     | "per head per week"
  grazing_day   | "per grazing day"
}

pub data Price { amount: UnitPrice, basis: Basis = :head_week }
