// What the claims of receipts.stet say: how each expense is settled, and the most that it can get.
part of receipts

// The items are the leg's receipts and nothing else, and each expense keeps to its own limit.
pub spec fn are_repaid(items: [Item], case: Case) -> Bool {
  opaque
  items.size == case.leg.receipts.size and every expense: Expense {
    settles(on_expense(items, expense), Account { case, expense })
  }
}

// An expense is repaid by its dates, or else from one limit for the whole leg.
spec fn settles(items: [Item], account: Account) -> Bool {
  opaque
  Account { case, expense } = account
  if dated.goes_by_date(case.policy, expense) { return account.is_settled_by(items) }
  share_limit(items, account.receipts(), limit_due(case, expense))
}

// No expense is repaid beyond the policy's allowance for the longest delay.
pub spec fn keep_to_allowances(items: [Item], policy: Policy, travelers: Travelers) -> Bool {
  opaque
  every expense: Expense {
    paid_for(items, kind_of(expense)) <= most_allowed(policy, expense, travelers)
  }
}

// Both list the account's receipts, and pay the same for each. If the outward leg's were excused,
// and so left more of a date's allowance, then `items` may pay more.
pub spec fn pay_the_same(items: [Item], others: [Item], account: Account) -> Bool {
  opaque
  (ours, theirs) = (on_expense(items, account.expense), on_expense(others, account.expense))
  may_pay_more =
    dated.goes_by_date(account.case.policy, account.expense) and account.has_more_room()
  ours.size == theirs.size and every at, item in ours {
    item.about == theirs[at].about
      and (item.amount == theirs[at].amount or (may_pay_more and item.amount > theirs[at].amount))
  }
}
