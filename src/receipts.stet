// Repays what a party spent while its journey was disrupted, within the policy's allowances.
part rules/receipts, proofs/receipts

import ./dated { Account, Used }
import ./facts { Case, Facts }
import ./item {
  Item, Kind, follow_excuses, has_kind, kind_of, paid_for, paid_in_all, refunds_no_fare,
  times_listed,
}
import ./journey { Expense, Name, Receipt, Travelers, id_key }
import ./money { Amount, fits }
import ./policy { Allowance, Policy }
import ./roads
import ./waits { Day }

const minutes_per_day = 24 * 60

// Returns the number of days that the allowance covers, which is 0 if the leg doesn't qualify.
fn days_covered(facts: Facts, expense: Expense, allowance: Allowance) -> money.Count {
  // Nothing says how long a party waited for a ship that never sailed, so its receipts decide.
  if facts.case.leg.traveled is :canceled { return allowance.max_days }

  late = facts.minutes_late else return 0
  if late >= allowance.min_delay_minutes {
    return min(late.ceil_div(minutes_per_day), allowance.max_days)
  }

  if expense is :transport and roads.is_left_on_foot(facts.case.leg, facts.vehicle_left_behind) {
    1
  } else {
    0
  }
}

// The most that the party gets back for one kind of expense on one leg, or none if it's not
// covered. A limit that's too large to work out cuts nothing, so what was spent stands in for it.
fn limit_for(facts: Facts, expense: Expense, receipts: [Receipt]) -> Amount? {
  claim if fits(spent(receipts)) { succeeds }
  claim if succeeds {
    cuts_alike(result?.units, limit_due(facts.case, expense), receipts)
  }

  allowance = try facts.case.policy.allowance(expense)
  days = days_covered(facts, expense, allowance)
  if days == 0 { return none }
  money.times(money.times(allowance.per_traveler_per_day, facts.case.travelers), days) catch _ {
    money.total(receipts.map(receipt => receipt.amount))
  }
}

// The receipts share the limit, in the order that they're listed.
fn repay(receipts: [Receipt], kind: Kind, limit: Amount?, excused: [Kind]) -> List<Item> {
  claim refunds_no_fare(result), follow_excuses(result, excused)
  claim every item in result { item.kind == kind }

  claim share_limit(result, receipts, limit?.units)
  claim every id: Name {
    times_listed(result, id) == receipts.count(receipt => id_key(receipt.id) == id_key(id))
  }

  // Each receipt has one item, for no more than was spent, and together they keep to the limit.
  claim result.size == receipts.size
  claim every at in 0..receipts.size {
    result[at].about is :receipt(id)
      and id == receipts[at].id
      and result[at].amount <= receipts[at].amount
  }

  claim result.sum(item => item.amount.units)
    == if excused.has(kind) {
      0
    } else {
      min(receipts.sum(receipt => receipt.amount.units), limit?.units else 0)
    }

  var items = List<Item>(), left: Amount = limit else 0
  for done, receipt in receipts {
    invariant if not excused.has(kind) {
      left.units == max((limit?.units else 0) - spent(receipts[..done]), 0)
    }

    var repayment = Item(kind, :receipt(receipt.id), receipt.amount, excused)
    if repayment.amount > left {
      repayment.amount = left
      repayment.cut = if limit is none { :not_covered } else { :over_limit }
    }

    left -= repayment.amount
    items.push(repayment)
  }

  items
}

fn repay_expense(facts: Facts, expense: Expense, edit used: Used) -> List<Item> {
  spec case = facts.case
  spec account = Account { case, expense }
  proved require if dated.goes_by_date(case.policy, expense) {
    account.is_dated() and account.opens_with(used)
  }

  claim if fits(spent(account.receipts())) { succeeds }
  claim if succeeds { settles(result, account) }
  claim if succeeds {
    follow_excuses(result, facts.excused) and result.size == account.receipts().size
  }

  claim if succeeds {
    every item in result { item.kind == kind_of(expense) and item.about is :receipt(_) }
  }

  claim if succeeds { paid_in_all(result) <= spent(account.receipts()) }
  claim if succeeds {
    paid_in_all(result) <= most_allowed(case.policy, expense, case.travelers)
  }

  claim if succeeds {
    every id: Name {
      times_listed(result, id)
        == account.receipts().count(receipt => id_key(receipt.id) == id_key(id))
    }
  }

  claim if succeeds and dated.goes_by_date(case.policy, expense) { account.closes_with(used) }
  claim every other: Expense, day: Day {
    other == expense or dated.used_on(used, other, day) == dated.used_on(old used, other, day)
  }

  receipts = facts.case.leg.receipts.filter(receipt => receipt.expense == expense)
  if receipts.is_empty() { return [] }

  if facts.case.policy.by_date is not none and expense is not :transport {
    repaid = dated.repay(facts, expense, receipts, edit used)
    proof dated.keeps_to_max_days(account, repaid)
    proof one_item_each(repaid, receipts)
    return repaid
  }

  limit = limit_for(facts, expense, receipts)
  repaid = repay(receipts, kind_of(expense), limit, facts.excused)
  proof same_cuts(repaid, receipts, limit?.units, limit_due(facts.case, expense))
  repaid
}

// `used` has what any earlier leg took of each date's allowance, and this leg's share is added.
pub fn repay_leg(facts: Facts, edit used: Used) -> List<Item> {
  spec case = facts.case
  proved require dated.is_ready(used, case)

  claim if succeeds { dated.is_up_to_date(used, case) }
  claim if succeeds {
    refunds_no_fare(result) and follow_excuses(result, facts.excused)
  }

  claim if succeeds {
    every item in result { item.about is :receipt(_) }
  }

  claim if succeeds { are_repaid(result, case) }

  claim if succeeds { keep_to_allowances(result, case.policy, case.travelers) }
  claim if succeeds {
    every id: Name { times_listed(result, id) == case.leg.times_claimed(id) }
  }

  claim if succeeds { paid_in_all(result) <= spent(case.leg.receipts) }
  claim if fits(spent(case.leg.receipts)) { succeeds }
  claim if succeeds {
    not has_kind(result, :pointless_return) and not has_kind(result, :delay)
  }

  var items = List<Item>()
  for done, expense in Expense.all {
    invariant items.size == case.leg.receipts.count(receipt => Int(receipt.expense) < done)
    invariant paid_in_all(items) <= spent_on_first(case.leg.receipts, done)

    invariant every id: Name {
      times_listed(items, id) == claimed_on_first(case.leg.receipts, done, id)
    }

    invariant every each: Expense {
      paid_for(items, kind_of(each))
        <= if Int(each) < done { most_allowed(case.policy, each, case.travelers) } else { 0 }
    }

    invariant every each: Expense {
      listed = items.filter(item => item.kind == kind_of(each))
      if Int(each) < done {
        settles(listed, Account { case, expense: each })
      } else {
        listed.size == 0
      }
    }

    invariant every each: Expense {
      account = Account { case, expense: each }
      not dated.goes_by_date(case.policy, each)
        or if Int(each) < done { account.closes_with(used) } else { account.opens_with(used) }
    }

    proof one_more_expense(case.leg.receipts, expense)
    items += repay_expense(facts, expense, edit used)
  }

  items
}
