// Money, quantities, and the one rule that turns a quantity and a rate into an amount.

pub type Money = Decimal(2)
pub type Measure = Decimal(3)

// A total has at most 15 digits, so that spreadsheets and JSON readers keep every cent of it.
pub const max_total: Money = 9_999_999_999_999.99
pub const max_rate: Money = 9_999_999_999.99

// The price of one unit. A negative one is a credit, as for salvaged steel.
pub type Rate = Money where -max_rate <= it <= max_rate

// A rate that moves is rounded to a multiple of its step.
pub type Step = Money where 0.01 <= it <= max_rate

pub type Quantity = Measure where 0 <= it <= 999_999_999.999

// A line's amount in cents. It's wide enough for any rate that a search might try.
pub fn cents(quantity: Quantity, rate: Rate) -> i128 {
  claim is_nearest_cent(result, quantity, rate)
  claim result == amount(quantity, rate)

  (i128(quantity.units) * rate.units).div_round(1000, :half_up) else never
}

pub fn from_cents(count: i128) -> Money { Money.units(Int(count)) }

// Half a cent goes away from zero, as it does in a spreadsheet's ROUND.
pub spec fn is_nearest_cent(amount: Int, quantity: Quantity, rate: Rate) -> Bool {
  exact = quantity.units * rate.units
  excess = amount * 1000 - exact
  if exact >= 0 { -500 < excess <= 500 } else { -500 <= excess < 500 }
}

// What `cents` returns, for claims to add up.
pub spec fn amount(quantity: Quantity, rate: Rate) -> Int {
  opaque

  claim is_nearest_cent(result, quantity, rate)

  exact = quantity.units * rate.units
  if exact >= 0 { (exact + 500) / 1000 } else { (exact - 500) / 1000 }
}

// What one step of a rate is worth on a line, in cents, rounded up.
pub spec fn step_amount(quantity: Quantity, step: Step) -> Int {
  (quantity.units * step.units + 999) / 1000
}

pub spec fn magnitude(count: Int) -> Int { max(count, -count) }

expect cents(12.5, 8.40) == 105_00
expect cents(0.5, 0.01) == 1 and cents(0.499, 0.01) == 0 and cents(0.5, -0.01) == -1
expect cents(999_999_999.999, max_rate) > max_total.units
