// Repays what a party spent while its journey was disrupted, within the policy's allowances. Each
// expense goes either by its dates, in dated.stet, or by one limit for the leg, in leg_limit.stet.
part rules/receipts, proofs/receipts

import ./dated { Account, Used, repay_by_date }
import ./facts { Case, Facts }
import ./item {
  Item, follow_excuses, has_kind, kind_of, on_expense, paid_for, paid_in_all, refunds_no_fare,
  times_listed,
}
import ./journey { Expense, Name, Receipt, Travelers, id_key, spent }
import ./leg_limit { limit_due, repay_from_limit, share_limit }
import ./money { fits }
import ./policy { Policy, most_allowed }
import ./waits { Day }

fn repay_expense(facts: Facts, expense: Expense, edit used: Used) -> List<Item> {
  spec case = facts.case
  spec account = Account { case, expense }
  proved require if dated.goes_by_date(case.policy, expense) {
    account.is_dated() and account.opens_with(used)
  }

  claim if fits(spent(account.receipts())) { succeeds }
  claim if succeeds { settles(result, account) }
  claim if succeeds {
    follow_excuses(result, facts.excused) and result.size == account.receipts().size
  }

  claim if succeeds {
    every item in result { item.kind == kind_of(expense) and item.about is :receipt(_) }
  }

  claim if succeeds { paid_in_all(result) <= spent(account.receipts()) }
  claim if succeeds {
    paid_in_all(result) <= most_allowed(case.policy, expense, case.travelers)
  }

  claim if succeeds {
    every id: Name {
      times_listed(result, id)
        == account.receipts().count(receipt => id_key(receipt.id) == id_key(id))
    }
  }

  claim if succeeds and dated.goes_by_date(case.policy, expense) { account.closes_with(used) }
  claim every other: Expense, day: Day {
    other == expense or dated.used_on(used, other, day) == dated.used_on(old used, other, day)
  }

  receipts = facts.case.leg.receipts.filter(receipt => receipt.expense == expense)
  if receipts.is_empty() { return [] }

  if facts.case.policy.by_date is not none and expense is not :transport {
    repaid = repay_by_date(facts, expense, receipts, edit used)
    proof dated.keeps_to_max_days(account, repaid)
    proof one_item_each(repaid, receipts)
    return repaid
  }

  repay_from_limit(facts, expense, receipts)
}

// `used` has what any earlier leg took of each date's allowance, and this leg's share is added.
pub fn repay_leg(facts: Facts, edit used: Used) -> List<Item> {
  spec case = facts.case
  proved require dated.is_ready(used, case)

  claim if succeeds { dated.is_up_to_date(used, case) }
  claim if succeeds {
    refunds_no_fare(result) and follow_excuses(result, facts.excused)
  }

  claim if succeeds {
    every item in result { item.about is :receipt(_) }
  }

  claim if succeeds { are_repaid(result, case) }
  claim if succeeds { keep_to_allowances(result, case.policy, case.travelers) }
  claim if succeeds {
    every id: Name { times_listed(result, id) == case.leg.times_claimed(id) }
  }

  claim if succeeds { paid_in_all(result) <= spent(case.leg.receipts) }
  claim if fits(spent(case.leg.receipts)) { succeeds }
  claim if succeeds {
    not has_kind(result, :pointless_return) and not has_kind(result, :delay)
  }

  var items = List<Item>()
  for done, expense in Expense.all {
    invariant items.size == case.leg.receipts.count(receipt => Int(receipt.expense) < done)
    invariant paid_in_all(items) <= spent_on_first(case.leg.receipts, done)

    invariant every id: Name {
      times_listed(items, id) == claimed_on_first(case.leg.receipts, done, id)
    }

    invariant every each: Expense {
      paid_for(items, kind_of(each))
        <= if Int(each) < done { most_allowed(case.policy, each, case.travelers) } else { 0 }
    }

    invariant every each: Expense {
      listed = on_expense(items, each)
      if Int(each) < done {
        settles(listed, Account { case, expense: each })
      } else {
        listed.size == 0
      }
    }

    invariant every each: Expense {
      account = Account { case, expense: each }
      not dated.goes_by_date(case.policy, each)
        or if Int(each) < done { account.closes_with(used) } else { account.opens_with(used) }
    }

    proof one_more_expense(case.leg.receipts, expense)
    items += repay_expense(facts, expense, edit used)
  }

  items
}
