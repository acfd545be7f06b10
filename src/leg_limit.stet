// Repays an expense from one limit for the whole leg. That's how transport always goes, and how
// meals and lodging do under a policy without `by_date`.
part rules/leg_limit

import ./facts { Case, Facts }
import ./item { Item, Kind, follow_excuses, kind_of, refunds_no_fare, times_listed }
import ./journey { Expense, Name, Receipt, id_key, spent }
import ./money { Amount, fits }
import ./policy { Allowance, most_allowed }
import ./roads

const minutes_per_day = 24 * 60

// Returns the number of days that the allowance covers, which is 0 if the leg doesn't qualify.
fn days_covered(facts: Facts, expense: Expense, allowance: Allowance) -> money.Count {
  // Only `by_date` goes by `waited_until`. Here a canceled leg gets all the days that there are.
  if facts.case.leg.traveled is :canceled { return allowance.max_days }

  late = facts.minutes_late else return 0
  if late >= allowance.min_delay_minutes {
    return min(late.ceil_div(minutes_per_day), allowance.max_days)
  }

  if expense is :transport and roads.is_left_on_foot(facts.case.leg, facts.vehicle_left_behind) {
    1
  } else {
    0
  }
}

// The most that the party gets back for one kind of expense on one leg, or none if it's not
// covered. A limit that's too large to work out cuts nothing, so what was spent stands in for it.
fn limit_for(facts: Facts, expense: Expense, receipts: [Receipt]) -> Amount? {
  claim if fits(spent(receipts)) { succeeds }
  claim if succeeds {
    cuts_alike(result?.units, limit_due(facts.case, expense), receipts)
  }

  allowance = try facts.case.policy.allowance(expense)
  days = days_covered(facts, expense, allowance)
  if days == 0 { return none }
  money.times(money.times(allowance.per_traveler_per_day, facts.case.travelers), days) catch _ {
    money.total(receipts.map(receipt => receipt.amount))
  }
}

// The receipts share the limit, in the order that they're listed.
fn spend_limit(receipts: [Receipt], kind: Kind, limit: Amount?, excused: [Kind]) -> List<Item> {
  claim refunds_no_fare(result), follow_excuses(result, excused)
  claim every item in result { item.kind == kind }

  claim share_limit(result, receipts, limit?.units)
  claim every id: Name {
    times_listed(result, id) == receipts.count(receipt => id_key(receipt.id) == id_key(id))
  }

  // Each receipt has one item, for no more than was spent, and together they keep to the limit.
  claim result.size == receipts.size
  claim every at in 0..receipts.size {
    result[at].about is :receipt(id)
      and id == receipts[at].id
      and result[at].amount <= receipts[at].amount
  }

  claim result.sum(item => item.amount.units)
    == if excused.has(kind) {
      0
    } else {
      min(receipts.sum(receipt => receipt.amount.units), limit?.units else 0)
    }

  var items = List<Item>(), left: Amount = limit else 0
  for done, receipt in receipts {
    invariant if not excused.has(kind) {
      left.units == max((limit?.units else 0) - spent(receipts[..done]), 0)
    }

    var repayment = Item(kind, :receipt(receipt.id), receipt.amount, excused)
    if repayment.amount > left {
      repayment.amount = left
      repayment.cut = if limit is none { :not_covered } else { :over_limit }
    }

    left -= repayment.amount
    items.push(repayment)
  }

  items
}

// Returns an item for each of `receipts`, which are the leg's for this expense.
pub fn repay_from_limit(facts: Facts, expense: Expense, receipts: [Receipt]) -> List<Item> {
  claim if succeeds {
    share_limit(result, receipts, limit_due(facts.case, expense))
  }

  limit = limit_for(facts, expense, receipts)
  spend_limit(receipts, kind_of(expense), limit, facts.excused)
}
