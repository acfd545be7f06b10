// Works out what a ferry line owes a party after changing its journey. This is all that another
// project sees. Start with `assess`.
pub module

import ./src/compensation
import ./src/item
import ./src/journey
import ./src/money
import ./src/pointless
import ./src/policy
import ./src/missing_dates

// Returns the party's itemized award.
pub fn assess(tables: Policy, party: Party) -> Award fails NotInPolicy | TooLarge | Undated {
  compensation.assess(tables, party)
}

// Returns an award for each party, in order. A booking that's listed twice is refused.
pub fn assess_all(tables: Policy, parties: [Party]) -> List<Award> fails Refusal {
  compensation.assess_all(tables, parties)
}

// The journey.
pub type Party = journey.Party
pub type Travelers = journey.Travelers
pub type Voucher = journey.Voucher
pub type Leg = journey.Leg
pub type Crossings = journey.Crossings
pub type Crossing = journey.Crossing
pub type Cabin = journey.Cabin
pub type Part = journey.Part
pub type Traveled = journey.Traveled
pub type Sailings = journey.Sailings
pub type Sailing = journey.Sailing
pub type Replaced = journey.Replaced
pub type CrossingNumber = journey.CrossingNumber
pub type Receipt = journey.Receipt
pub type Nights = journey.Nights
pub type Expense = journey.Expense
pub type Name = journey.Name

// The line's tables.
pub type Policy = policy.Policy
pub type DelayBand = policy.DelayBand
pub type PointlessReturn = policy.PointlessReturn
pub type Allowance = policy.Allowance
pub type ByDate = policy.ByDate
pub type UtcOffset = policy.UtcOffset
pub type NightMinutes = policy.NightMinutes
pub type Road = policy.Road
pub type Positive = policy.Positive

// The award.
pub type Award = compensation.Award
pub type LegAward = compensation.LegAward
pub type Verdict = pointless.Verdict
pub type Item = item.Item
pub type Kind = item.Kind
pub type Subject = item.Subject
pub type FarePart = item.FarePart
pub type Cut = item.Cut

// Money.
pub type Money = money.Money
pub type Amount = money.Amount
pub type Rate = money.Rate
pub type Percent = money.Percent

// Why there's no award.
pub type NotInPolicy = policy.NotInPolicy
pub type TooLarge = money.TooLarge
pub type Undated = missing_dates.Undated
pub type Refusal = compensation.Refusal
pub type Reason = compensation.Reason
