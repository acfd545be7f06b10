// Repays what a party spent while its journey was disrupted, within the policy's allowances.
part rules/receipts, proofs/receipts

import ./dated { Account, Used }
import ./delay
import ./item {
  Item, Kind, follow_excuses, has_kind, kind_of, paid_for, paid_in_all, refunds_no_fare,
  times_listed,
}
import ./journey { Expense, Leg, Name, Receipt, Travelers, id_key }
import ./money { Amount, fits }
import ./policy { Allowance, Policy }
import ./waits { Day, Period }

const minutes_per_day = 24 * 60

// Returns the number of days that the allowance covers, which is 0 if the leg doesn't qualify.
fn days_covered(
  allowance: Allowance,
  expense: Expense,
  leg: Leg,
  minutes_late: Size?,
  is_on_foot: Bool,
) -> money.Count {
  // Nothing says how long a party waited for a ship that never sailed, so its receipts decide.
  if leg.traveled is :canceled { return allowance.max_days }

  late = minutes_late else return 0
  if late >= allowance.min_delay_minutes {
    return min(late.ceil_div(minutes_per_day), allowance.max_days)
  }

  if expense is :transport and is_on_foot { 1 } else { 0 }
}

// The most that the party gets back for one kind of expense on one leg, or none if it's not
// covered. A limit that's too large to work out cuts nothing, so what was spent stands in for it.
fn limit_for(
  policy: Policy,
  expense: Expense,
  receipts: [Receipt],
  leg: Leg,
  minutes_late: Size?,
  is_on_foot: Bool,
  travelers: Travelers,
) -> Amount? {
  claim if fits(spent(receipts)) { succeeds }
  claim if succeeds {
    cuts_alike(
      result?.units,
      limit_due(policy, expense, leg, minutes_late, is_on_foot, travelers),
      receipts,
    )
  }

  allowance = try policy.allowance(expense)
  days = days_covered(allowance, expense, leg, minutes_late, is_on_foot)
  if days == 0 { return none }
  money.times(money.times(allowance.per_traveler_per_day, travelers), days) catch _ {
    money.total(receipts.map(receipt => receipt.amount))
  }
}

// The receipts share the limit, in the order that they're listed.
fn repay(receipts: [Receipt], kind: Kind, limit: Amount?, excused: [Kind]) -> List<Item> {
  claim refunds_no_fare(result), follow_excuses(result, excused)
  claim every item in result { item.kind == kind }

  claim share_limit(result, receipts, limit?.units)
  claim every id: Name {
    times_listed(result, id) == receipts.count(receipt => id_key(receipt.id) == id_key(id))
  }

  // Each receipt has one item, for no more than was spent, and together they keep to the limit.
  claim result.size == receipts.size
  claim every at in 0..receipts.size {
    result[at].about is :receipt(id)
      and id == receipts[at].id
      and result[at].amount <= receipts[at].amount
  }

  claim result.sum(item => item.amount.units)
    == if excused.has(kind) {
      0
    } else {
      min(receipts.sum(receipt => receipt.amount.units), limit?.units else 0)
    }

  var items = List<Item>(), left: Amount = limit else 0
  for done, receipt in receipts {
    invariant if not excused.has(kind) {
      left.units == max((limit?.units else 0) - spent(receipts[..done]), 0)
    }

    var repayment = Item(kind, :receipt(receipt.id), receipt.amount, excused)
    if repayment.amount > left {
      repayment.amount = left
      repayment.cut = if limit is none { :not_covered } else { :over_limit }
    }

    left -= repayment.amount
    items.push(repayment)
  }

  items
}

fn repay_expense(
  expense: Expense,
  policy: Policy,
  leg: Leg,
  minutes_late: Size?,
  wait: Period?,
  is_on_foot: Bool,
  travelers: Travelers,
  excused: [Kind],
  edit used: Used,
  earlier: ProofOnly<Leg?>,
) -> List<Item> {
  spec account = Account { policy, leg, earlier, travelers, expense }
  proved require delay.is_delay(minutes_late, policy, leg)
  proved require if dated.goes_by_date(policy, expense) {
    account.has_facts(wait, excused) and account.opens_with(used)
  }

  claim if fits(spent(account.receipts())) { succeeds }
  claim if succeeds { settles(result, account, minutes_late, is_on_foot) }
  claim if succeeds {
    follow_excuses(result, excused) and result.size == account.receipts().size
  }

  claim if succeeds {
    every item in result { item.kind == kind_of(expense) and item.about is :receipt(_) }
  }

  claim if succeeds { paid_in_all(result) <= spent(account.receipts()) }
  claim if succeeds {
    paid_in_all(result) <= most_allowed(policy, expense, travelers)
  }

  claim if succeeds {
    every id: Name {
      times_listed(result, id)
        == account.receipts().count(receipt => id_key(receipt.id) == id_key(id))
    }
  }

  claim if succeeds and dated.goes_by_date(policy, expense) { account.closes_with(used) }
  claim every other: Expense, day: Day {
    other == expense or dated.used_on(used, other, day) == dated.used_on(old used, other, day)
  }

  receipts = leg.receipts.filter(receipt => receipt.expense == expense)
  if receipts.is_empty() { return [] }

  if policy.by_date is not none and expense is not :transport {
    repaid = dated.repay(
      receipts,
      expense,
      policy,
      leg,
      wait,
      minutes_late,
      travelers,
      excused,
      edit used,
      earlier,
    )
    proof dated.keeps_to_max_days(account, repaid)
    proof one_item_each(repaid, receipts)
    return repaid
  }

  limit = limit_for(policy, expense, receipts, leg, minutes_late, is_on_foot, travelers)
  repaid = repay(receipts, kind_of(expense), limit, excused)
  proof same_cuts(
    repaid,
    receipts,
    limit?.units,
    limit_due(policy, expense, leg, minutes_late, is_on_foot, travelers),
  )
  repaid
}

// `is_on_foot` says that the change left the party to find its own transport. `used` has what the
// outward leg took of each date's allowance, if that's `earlier`, and this leg's share is added.
pub fn repay_leg(
  policy: Policy,
  leg: Leg,
  minutes_late: Size?,
  wait: Period?,
  is_on_foot: Bool,
  travelers: Travelers,
  excused: [Kind],
  edit used: Used,
  earlier: ProofOnly<Leg?>,
) -> List<Item> {
  proved require delay.is_delay(minutes_late, policy, leg)
  proved require dated.is_ready(used, policy, leg, earlier, wait, travelers, excused)

  claim if succeeds { dated.is_up_to_date(used, policy, leg, earlier, travelers) }
  claim if succeeds { refunds_no_fare(result) and follow_excuses(result, excused) }
  claim if succeeds {
    every item in result { item.about is :receipt(_) }
  }

  claim if succeeds {
    are_repaid(result, policy, leg, earlier, minutes_late, is_on_foot, travelers)
  }

  claim if succeeds { keep_to_allowances(result, policy, travelers) }
  claim if succeeds {
    every id: Name { times_listed(result, id) == leg.times_claimed(id) }
  }

  claim if succeeds { paid_in_all(result) <= spent(leg.receipts) }
  claim if fits(spent(leg.receipts)) { succeeds }
  claim if succeeds {
    not has_kind(result, :pointless_return) and not has_kind(result, :delay)
  }

  var items = List<Item>()
  for done, expense in Expense.all {
    invariant items.size == leg.receipts.count(receipt => Int(receipt.expense) < done)
    invariant paid_in_all(items) <= spent_on_first(leg.receipts, done)

    invariant every id: Name {
      times_listed(items, id) == claimed_on_first(leg.receipts, done, id)
    }

    invariant every each: Expense {
      paid_for(items, kind_of(each))
        <= if Int(each) < done { most_allowed(policy, each, travelers) } else { 0 }
    }

    invariant every each: Expense {
      listed = items.filter(item => item.kind == kind_of(each))
      if Int(each) < done {
        settles(
          listed,
          Account { policy, leg, earlier, travelers, expense: each },
          minutes_late,
          is_on_foot,
        )
      } else {
        listed.size == 0
      }
    }

    invariant every each: Expense {
      account = Account { policy, leg, earlier, travelers, expense: each }
      not dated.goes_by_date(policy, each)
        or if Int(each) < done { account.closes_with(used) } else { account.opens_with(used) }
    }

    proof one_more_expense(leg.receipts, expense)
    items += repay_expense(
      expense,
      policy,
      leg,
      minutes_late,
      wait,
      is_on_foot,
      travelers,
      excused,
      edit used,
      earlier,
    )
  }

  items
}
