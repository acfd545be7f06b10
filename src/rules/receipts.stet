// What the claims of receipts.stet say: the limits, and how receipts share them.
part of receipts

// The items are the leg's receipts and nothing else, and each expense keeps to its own limit.
pub spec fn are_repaid(items: [Item], case: Case) -> Bool {
  opaque
  items.size == case.leg.receipts.size and every expense: Expense {
    settles(items.filter(item => item.kind == kind_of(expense)), Account { case, expense })
  }
}

// An expense is repaid by its dates, or else from one limit for the whole leg.
spec fn settles(items: [Item], account: Account) -> Bool {
  opaque
  Account { case, expense } = account
  if dated.goes_by_date(case.policy, expense) { return account.is_settled_by(items) }
  share_limit(items, account.receipts(), limit_due(case, expense))
}

// No expense is repaid beyond the policy's allowance for the longest delay.
pub spec fn keep_to_allowances(items: [Item], policy: Policy, travelers: Travelers) -> Bool {
  opaque
  every expense: Expense {
    paid_for(items, kind_of(expense)) <= most_allowed(policy, expense, travelers)
  }
}

spec fn most_allowed(policy: Policy, expense: Expense, travelers: Travelers) -> Int {
  claim result >= 0

  allowance = policy.listed_allowance(expense) else return 0
  allowance.per_traveler_per_day.units * travelers * allowance.max_days
}

// Each receipt has one item. Unless that's excused, it gets what the ones before it left of the
// limit.
spec fn share_limit(items: [Item], receipts: [Receipt], limit: Int?) -> Bool {
  opaque
  items.size == receipts.size and every at, receipt in receipts {
    room = max((limit else 0) - spent(receipts[..at]), 0)
    is_repayment(items[at], receipt, room, limit is not none)
  }
}

spec fn is_repayment(item: Item, receipt: Receipt, room: Int, is_covered: Bool) -> Bool {
  item.about is :receipt(id)
    and id == receipt.id
    and item.worth == receipt.amount
    and match item.cut {
      none => item.amount == receipt.amount and receipt.amount.units <= room
      some(:excused) => item.amount == 0
      some(:not_covered) => not is_covered and item.amount == 0
      some(:over_limit) => is_covered and item.amount.units == room and room < receipt.amount.units
      some(:outside_wait) => false
    }
}

pub spec fn spent(receipts: [Receipt]) -> Int { receipts.sum(receipt => receipt.amount.units) }

// The policy's limit for one kind of expense on one leg, in cents, or none if it's not covered.
spec fn limit_due(case: Case, expense: Expense) -> Int? {
  opaque

  claim (result else 0) <= most_allowed(case.policy, expense, case.travelers)

  allowance = try case.policy.listed_allowance(expense)
  daily = allowance.per_traveler_per_day.units * case.travelers
  match case.minutes_late() {
    _ if case.leg.traveled is :canceled => daily * allowance.max_days
    some(late) if late >= allowance.min_delay_minutes =>
      daily * min((late + 1439) / 1440, allowance.max_days)
    some(_) if expense is :transport and case.is_on_foot() => daily
    else => none
  }
}
