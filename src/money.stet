// Exact amounts of money, all in the policy's one currency.

pub type Money = Decimal(2)
pub type Amount = Money where it >= 0, "can't be negative"
