// Repays meals and lodging for the dates that a party waited, under a policy with `by_date`.
part rules/dated, proofs/dated

import ./delay
import ./facts { Case, Facts, outward_case, return_case }
import ./item { Cut, Item, follow_excuses, kind_of, on_expense, paid_in_all }
import ./journey { Expense, Leg, Party, Receipt }
import ./missing_dates { Undated }
import ./money { Amount, Money }
import ./policy { Allowance, ByDate, Policy }
import ./waits { Day, Period }

// The cents that a party has used of each date's allowance. An allowance may not fit in 64 bits.
pub type Used = Map<(Expense, Day), i128>

// The dates that a receipt is for.
data Stay { first: Day, nights: Int } where 1 <= nights <= 31, first + nights - 1 <= waits.last_day

fn stay_of(receipt: Receipt) -> Stay {
  proved require receipt.date is not none

  date = receipt.date else never
  Stay { first: date.day_number(), nights: receipt.nights else 1 }
}

fn Stay.days(self) -> List<Day> {
  claim every day: Day { result.has(day) == (@first <= day < @first + @nights) }

  List.filled_by(@nights, night => Day(@first + night))
}

// A canceled leg qualifies for meals, and so does one that was late enough. Lodging goes by the
// nights alone.
fn allowance_for(facts: Facts, expense: Expense) -> Allowance? {
  allowance = try facts.case.policy.allowance(expense)
  is_late = facts.minutes_late is some(late) and late >= allowance.min_delay_minutes
  if expense is :lodging or facts.case.leg.traveled is :canceled or is_late {
    allowance
  } else {
    none
  }
}

// The dates that the receipts are for, in order, each once.
fn claimed_days(receipts: [Receipt]) -> List<Day> {
  proved require every receipt in receipts { receipt.date is not none }

  claim is_rising(result)
  claim every day: Day {
    result.has(day) == any receipt in receipts { is_for(receipt, day) }
  }

  var days = receipts.flat_map(receipt => stay_of(receipt).days())
  prove every day: Day {
    days.has(day) == any receipt in receipts { is_for(receipt, day) }
  }

  days.sort()
  days.dedup()
  days
}

// The covered dates that the receipts are for, in order. It never walks the wait, which can be
// long.
fn covered_days(
  receipts: [Receipt],
  expense: Expense,
  clock: ByDate,
  leg: Leg,
  wait: Period,
) -> List<Day> {
  proved require every receipt in receipts { receipt.date is not none }

  claim is_rising(result)
  claim every day: Day {
    result.has(day)
      == ((any receipt in receipts { is_for(receipt, day) })
        and if expense is :meals {
          waits.has_date(wait, clock, day)
        } else {
          waits.has_night(wait, leg, clock, day)
        })
  }

  days = claimed_days(receipts)
  if expense is :meals { return days.filter(day => wait.touches(clock, day)) }
  wait.nights_among(days, leg, clock)
}

// Takes each date's share of the receipt out of what's left of that date's allowance.
fn spend(receipt: Receipt, payable: Set<Day>, daily: i128, edit used: Used) -> Amount {
  proved require receipt.date is not none
  proved require every day: Day { 0 <= used_on(used, receipt.expense, day) <= daily }

  claim result <= receipt.amount
  claim result.units == days_of(receipt).sum(day => paid_on(receipt, payable, daily, old used, day))
  claim every expense: Expense, day: Day {
    used_on(used, expense, day)
      == used_on(old used, expense, day)
        + if expense == receipt.expense {
          paid_on(receipt, payable, daily, old used, day)
        } else {
          0
        }
  }

  (stay, cents) = (stay_of(receipt), receipt.amount.units)
  (even, odd) = (cents / stay.nights, cents % stay.nights)
  var repaid = 0
  for night in 0..stay.nights {
    invariant 0 <= repaid <= night * even + min(night, odd)
    invariant repaid == range_list(stay.first, stay.first + night)
      .sum(day => paid_on(receipt, payable, daily, old used, day))
    invariant every expense: Expense, day: Day {
      used_on(used, expense, day)
        == used_on(old used, expense, day)
          + if expense == receipt.expense and day < stay.first + night {
            paid_on(receipt, payable, daily, old used, day)
          } else {
            0
          }
    }

    day: Day = stay.first + night
    if not payable.has(day) { continue }
    proof odd_cents(receipt, night)
    share = even + if night < odd { 1 } else { 0 }
    edit so_far = used.get_or_insert((receipt.expense, day), 0)
    paid = min(i128(share), daily - so_far)
    so_far += paid
    repaid += Int(paid)
  }

  Money.units(repaid)
}

fn cut_for(receipt: Receipt, covered: Set<Day>) -> Cut {
  proved require receipt.date is not none

  claim result == if is_among(receipt, covered) { Cut.over_limit } else { Cut.outside_wait }

  if stay_of(receipt).days().all(day => covered.has(day)) { :over_limit } else { :outside_wait }
}

// Returns an item for each of `receipts`, which are the leg's for this expense.
pub fn repay_by_date(
  facts: Facts,
  expense: Expense,
  receipts: [Receipt],
  edit used: Used,
) -> List<Item> {
  spec account = Account { case: facts.case, expense }
  proved require goes_by_date(facts.case.policy, expense), identical(receipts, account.receipts())
  proved require account.is_dated(), account.opens_with(used)

  claim account.is_settled_by(result), account.closes_with(used)
  claim every other: Expense, day: Day {
    other == expense or used_on(used, other, day) == used_on(old used, other, day)
  }

  claim follow_excuses(result, facts.excused)
  claim result.size == receipts.size
  claim every at in 0..receipts.size {
    result[at].kind == kind_of(expense)
      and result[at].about is :receipt(id)
      and id == receipts[at].id
      and result[at].amount <= receipts[at].amount
  }

  Case { policy, leg, travelers, .. } = facts.case
  clock = policy.by_date else panic("it's only called for a policy with by_date")
  allowance = allowance_for(facts, expense)
  prove (allowance is not none) == account.is_offered()
  days = if allowance is not none and facts.wait is some(period) {
    covered_days(receipts, expense, clock, leg, period)
  } else {
    List<Day>()
  }

  prove account.lists(days)
  count = min(allowance?.max_days else 0, days.size)
  proof first_are_payable(account, days, count)
  (covered, payable) = (Set.of(days), Set.of(days[..count]))
  prove every day: Day { payable.has(day) == account.is_payable(day) }
  prove every day: Day { covered.has(day) == account.counts(day) }
  daily = i128(policy.allowance(expense)?.per_traveler_per_day.units else 0) * i128(travelers)
  prove daily == account.daily()

  var items = List<Item>()
  for done, receipt in receipts {
    invariant items.size == done and follow_excuses(items, facts.excused)
    invariant every at in 0..done { account.is_repayment(items[at], at, receipts[at]) }
    invariant every at in 0..done {
      items[at].kind == kind_of(expense) and items[at].amount <= receipts[at].amount
    }

    invariant every day: Day {
      used_on(used, expense, day) == account.used_before(day) + account.taken(done, day)
    }

    invariant every other: Expense, day: Day {
      other == expense or used_on(used, other, day) == used_on(old used, other, day)
    }

    proof one_more_receipt(account, done)
    var repayment = Item(kind_of(expense), :receipt(receipt.id), receipt.amount, facts.excused)
    if repayment.cut is none {
      prove every day in days_of(receipt) {
        paid_on(receipt, payable, daily, used, day) == account.due(done, day)
      }

      repayment.amount = spend(receipt, payable, daily, edit used)
    }

    prove repayment.amount.units == days_of(receipt).sum(day => account.due(done, day))
    if repayment.cut is none and repayment.amount < receipt.amount {
      proof covered_if_counted(account, done, covered)
      repayment.cut = if allowance is none { :not_covered } else { cut_for(receipt, covered) }
    }

    prove account.is_repayment(repayment, done, receipt)
    items.push(repayment)
  }

  items
}
