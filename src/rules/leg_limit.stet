// What the claims of leg_limit.stet say: the limit, and how receipts share it.
part of leg_limit

// Each receipt has one item. Unless that's excused, it gets what the ones before it left of the
// limit.
pub spec fn share_limit(items: [Item], receipts: [Receipt], limit: Int?) -> Bool {
  opaque
  items.size == receipts.size and every at, receipt in receipts {
    room = max((limit else 0) - spent(receipts[..at]), 0)
    is_repayment(items[at], receipt, room, limit is not none)
  }
}

spec fn is_repayment(item: Item, receipt: Receipt, room: Int, is_covered: Bool) -> Bool {
  item.about is :receipt(id)
    and id == receipt.id
    and item.worth == receipt.amount
    and match item.cut {
      none => item.amount == receipt.amount and receipt.amount.units <= room
      some(:excused) => item.amount == 0
      some(:not_covered) => not is_covered and item.amount == 0
      some(:over_limit) => is_covered and item.amount.units == room and room < receipt.amount.units
      some(:outside_wait) => false
    }
}

// The policy's limit for one kind of expense on one leg, in cents, or none if it's not covered.
pub spec fn limit_due(case: Case, expense: Expense) -> Int? {
  opaque

  claim (result else 0) <= most_allowed(case.policy, expense, case.travelers)

  allowance = try case.policy.listed_allowance(expense)
  daily = allowance.per_traveler_per_day.units * case.travelers
  match case.minutes_late() {
    _ if case.leg.traveled is :canceled => daily * allowance.max_days
    some(late) if late >= allowance.min_delay_minutes =>
      daily * min((late + 1439) / 1440, allowance.max_days)
    some(_) if expense is :transport and case.is_on_foot() => daily
    else => none
  }
}

// The limit is the one that's due, or a lower one that still covers all the receipts.
spec fn cuts_alike(limit: Int?, due: Int?, receipts: [Receipt]) -> Bool {
  limit == due or (limit is some(lower) and due is some(most) and spent(receipts) <= lower <= most)
}
