// Repays meals and lodging for the dates that a party waited, under a policy with `by_date`.
import ./item { Item, Kind, kind_of }
import ./journey { Expense, Leg, Receipt, Travelers }
import ./money { Amount, Money }
import ./policy { Allowance, ByDate, Policy }
import ./waits { Day, Period }

// The cents that a party has used of each date's allowance. An allowance may not fit in 64 bits.
pub type Used = Map<(Expense, Day), i128>

// The dates that a receipt is for.
data Stay { first: Day, nights: Int } where 1 <= nights <= 31, first + nights - 1 <= waits.last_day

fn stay_of(receipt: Receipt) -> Stay {
  date = receipt.date else panic("a party with an undated receipt was refused")
  Stay { first: date.day_number(), nights: receipt.nights else 1 }
}

fn Stay.days(self) -> List<Day> { List.filled_by(@nights, night => Day(@first + night)) }

// A canceled leg qualifies for meals, and so does one that was late enough. Lodging goes by the
// nights alone.
fn allowance_for(policy: Policy, expense: Expense, leg: Leg, minutes_late: Size?) -> Allowance? {
  allowance = try policy.allowance(expense)
  is_late = minutes_late is some(late) and late >= allowance.min_delay_minutes
  if expense is :lodging or leg.traveled is :canceled or is_late { allowance } else { none }
}

// The covered dates that the receipts are for, in order. It never walks the wait, which can be
// long.
fn covered_days(
  receipts: [Receipt],
  expense: Expense,
  clock: ByDate,
  leg: Leg,
  wait: Period?,
) -> List<Day> {
  period = wait else return []
  var days = receipts.flat_map(receipt => stay_of(receipt).days())
  days.sort()
  days.dedup()
  if expense is :meals { return days.filter(day => period.touches(clock, day)) }

  ashore = period.ashore(leg)
  days.filter(day => waits.covers_night(ashore, clock, day))
}

// Takes each date's share of the receipt out of what's left of that date's allowance.
fn spend(receipt: Receipt, payable: Set<Day>, daily: i128, edit used: Used) -> Amount {
  (stay, cents) = (stay_of(receipt), receipt.amount.units)
  var repaid = 0
  for night, day in stay.days() {
    if not payable.has(day) { continue }
    share = cents / stay.nights + if night < cents % stay.nights { 1 } else { 0 }
    edit so_far = used.get_or_insert((receipt.expense, day), 0)
    paid = min(i128(share), daily - so_far)
    so_far += paid
    repaid += Int(paid)
  }

  Money.units(repaid)
}

// Returns an item for each of `receipts`, which are the leg's for this expense.
pub fn repay(
  receipts: [Receipt],
  expense: Expense,
  policy: Policy,
  leg: Leg,
  wait: Period?,
  minutes_late: Size?,
  travelers: Travelers,
  excused: [Kind],
  edit used: Used,
) -> List<Item> {
  clock = policy.by_date else panic("the policy goes by date")
  allowance = allowance_for(policy, expense, leg, minutes_late)
  days = covered_days(receipts, expense, clock, leg, wait)
  covered = Set.of(days)
  (payable, daily) = match allowance {
    some(given) => (
      Set.of(days.first_items(min(given.max_days, days.size))),
      i128(given.per_traveler_per_day.units) * i128(travelers),
    )
    none => (Set<Day>(), i128(0))
  }

  var items = List<Item>()
  for receipt in receipts {
    var repayment = Item(kind_of(expense), :receipt(receipt.id), receipt.amount, excused)
    if repayment.cut is none { repayment.amount = spend(receipt, payable, daily, edit used) }

    if repayment.cut is none and repayment.amount < receipt.amount {
      repayment.cut = if allowance is none {
        :not_covered
      } else if stay_of(receipt).days().all(day => covered.has(day)) {
        :over_limit
      } else {
        :outside_wait
      }
    }

    items.push(repayment)
  }

  items
}
