// Exact amounts of money, all in the policy's one currency.

pub type Money = Decimal(2)
pub type Amount = Money where it >= 0, "can't be negative"
pub type Rate = Decimal(4) where it >= 0, "can't be negative"
pub type Count = Int where it >= 0

pub data TooLarge {}

pub TooLarge is Shown {
  fn text(self) -> LogLine { "an amount is too large to work out" }
}

pub spec fn fits(number: Int) -> Bool { number <= Int.max_value() }

pub fn add(a: Amount, b: Amount) -> Amount { a.checked_add(b) else fail TooLarge {} }

pub fn total(amounts: [Amount]) -> Amount {
  claim if succeeds { result.units == amounts.sum(amount => amount.units) }
  claim succeeds == fits(amounts.sum(amount => amount.units))

  var sum: Amount = 0
  for amount in amounts { sum = add(sum, amount) }
  sum
}

pub fn times(amount: Amount, count: Count) -> Amount {
  Money.units(amount.units.checked_mul(count) else fail TooLarge {})
}

// The whole number that's nearest to `units * part / whole`, or the higher one of two.
pub spec fn nearest(units: Int, part: Int, whole: Int) -> Int {
  opaque
  if whole > 0 { (2 * units * part + whole) / (2 * whole) } else { 0 }
}

// Rounds as `Share.of` does.
pub fn at_rate(rate: Rate, count: Count) -> Amount {
  claim if succeeds { result.units == nearest(rate.units, count, 100) }
  claim succeeds == fits(nearest(rate.units, count, 100))

  Money.units(rate.units).mul_div(count, 100, :half_up) else fail TooLarge {}
}

// A fraction from nothing to the whole.
pub data Share { part: Int, whole: Int } where 0 <= part <= whole, whole > 0

pub const nothing = Share { part: 0, whole: 1 }
pub const everything = Share { part: 1, whole: 1 }

pub type Percent = Int where 0 <= it <= 100

pub fn percent(part: Percent) -> Share { Share { part, whole: 100 } }

// Rounds to the nearest cent, and half a cent goes to the traveler.
pub fn Share.of(self, amount: Amount) -> Amount {
  claim result <= amount
  claim result.units == nearest(amount.units, @part, @whole)

  amount.mul_div(@part, @whole, :half_up) else never
}

// Of a larger amount, both the share and the rest are at least as large, however they're rounded.
pub proof fn more_leaves_more(larger: Int, smaller: Int, share: Share) {
  require larger >= smaller

  spec more = nearest(larger, share.part, share.whole)
  spec less = nearest(smaller, share.part, share.whole)
  claim more >= less, larger - more >= smaller - less
}

expect percent(25).of(0.02) == 0.01
expect percent(25).of(0.01) == 0
expect everything.of(Money.units(Int.max_value())) == Money.units(Int.max_value())
expect at_rate(0.305, 45) == 13.73
expect at_rate(1000, Int.max_value()) fails TooLarge {}
