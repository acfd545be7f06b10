// What the claims of dated.stet say: which dates are covered, and how receipts share their
// allowances.
part of dated

// One leg's receipts for one expense.
pub spec data Account { case: Case, expense: Expense }

pub spec fn outward_account(policy: Policy, party: Party, expense: Expense) -> Account {
  Account { case: outward_case(policy, party), expense }
}

pub spec fn return_account(policy: Policy, party: Party, back: Leg, expense: Expense) -> Account {
  Account { case: return_case(policy, party, back), expense }
}

// The outward leg's account for the same expense, if this one is the return's.
spec fn Account.earlier(self) -> Account? {
  Account { ..self, case: Case { ..@case, leg: try @case.earlier, earlier: none } }
}

pub spec fn goes_by_date(policy: Policy, expense: Expense) -> Bool {
  policy.by_date is not none and expense is :meals | :lodging
}

// Each receipt has one item, which pays what's due for each of its dates, and says why if it's cut.
pub spec fn Account.is_settled_by(self, items: [Item]) -> Bool {
  opaque
  items.size == @receipts().size
    and every at, receipt in @receipts() { @is_repayment(items[at], at, receipt) }
}

spec fn Account.is_repayment(self, item: Item, at: Int, receipt: Receipt) -> Bool {
  item.about is :receipt(id)
    and id == receipt.id
    and item.worth == receipt.amount
    and item.amount.units == days_of(receipt).sum(day => @due(at, day))
    and item.cut
      == if @is_excused() {
        some(Cut.excused)
      } else if item.amount == receipt.amount {
        none
      } else {
        some(@reason(receipt))
      }
}

spec fn Account.reason(self, receipt: Receipt) -> Cut {
  if not @is_offered() { return :not_covered }
  if every day in days_of(receipt) { @covers(day) } { :over_limit } else { :outside_wait }
}

// The cents that the receipt at this position gets for one date: what the ones before it left.
spec fn Account.due(self, at: Int, day: Int) -> Int {
  opaque

  claim result >= 0

  receipt = @receipts().get(at) else return 0
  if @is_excused() { return 0 }
  min(share_of(receipt, day), max(@room(day) - asked(@receipts()[..at], day), 0))
}

// What this leg can have of the date's allowance.
spec fn Account.room(self, day: Int) -> Int {
  if @is_payable(day) { @daily() - @used_before(day) } else { 0 }
}

spec fn Account.used_before(self, day: Int) -> Int {
  opaque

  claim 0 <= result <= @daily()

  outward = @earlier() else return 0
  if outward.is_excused() or not outward.is_payable(day) { return 0 }
  min(asked(outward.receipts(), day), @daily())
}

// The outward leg's receipts were excused, so they left each date's allowance to this one.
pub spec fn Account.has_more_room(self) -> Bool {
  @earlier() is some(outward) and outward.is_excused()
}

// The date is one of the first `max_days` that are covered and that a receipt is for.
spec fn Account.is_payable(self, day: Int) -> Bool {
  opaque
  @counts(day) and @counted_before(day) < @max_days()
}

spec fn Account.counted_before(self, day: Int) -> Int {
  range_list(waits.first_day, day).count(each => @counts(each))
}

spec fn Account.counts(self, day: Int) -> Bool {
  opaque
  @covers(day) and any receipt in @receipts() { is_for(receipt, day) }
}

spec fn Account.covers(self, day: Int) -> Bool {
  opaque
  (some(clock), some(wait)) = (@case.policy.by_date, @case.wait()) else return false
  @is_offered()
    and if @expense is :meals {
      waits.has_date(wait, clock, day)
    } else {
      waits.has_night(wait, @case.leg, clock, day)
    }
}

// The policy has this allowance, and if it's for meals, the leg qualifies.
spec fn Account.is_offered(self) -> Bool {
  opaque
  allowance = @case.policy.listed_allowance(@expense) else return false
  @expense is :lodging
    or @case.leg.traveled is :canceled
    or delay.is_at_least(@case.policy, @case.leg, allowance.min_delay_minutes)
}

spec fn Account.is_excused(self) -> Bool { @case.excuses(kind_of(@expense)) }

pub spec fn Account.receipts(self) -> [Receipt] {
  @case.leg.receipts.filter(receipt => receipt.expense == @expense)
}

pub spec fn Account.daily(self) -> Int {
  opaque

  claim result >= 0

  (@case.policy.listed_allowance(@expense)?.per_traveler_per_day.units else 0) * @case.travelers
}

pub spec fn Account.max_days(self) -> Int {
  @case.policy.listed_allowance(@expense)?.max_days else 0
}

spec fn first_of(receipt: Receipt) -> Int { receipt.date?.day_number() else 0 }

spec fn end_of(receipt: Receipt) -> Int { first_of(receipt) + (receipt.nights else 1) }

spec fn days_of(receipt: Receipt) -> [Int] { range_list(first_of(receipt), end_of(receipt)) }

spec fn is_for(receipt: Receipt, day: Int) -> Bool { first_of(receipt) <= day < end_of(receipt) }

// An even share, rounded up for the earliest nights and down for the rest.
spec fn share_of(receipt: Receipt, day: Int) -> Int {
  opaque

  claim result >= 0, is_for(receipt, day) or result == 0

  if not is_for(receipt, day) { return 0 }
  (receipt.amount.units + end_of(receipt) - 1 - day) / (receipt.nights else 1)
}

spec fn asked(receipts: [Receipt], day: Int) -> Int {
  claim result >= 0

  receipts.sum(receipt => share_of(receipt, day))
}

// The rest is about the harm. `out` and `home` are the items for each leg's receipts.

// No date gets more than one allowance. An item doesn't show its dates, so that's said twice: of
// the parts that the items are made of, and of the items themselves, for any run of dates.
pub spec fn keep_to_each_date(
  policy: Policy,
  party: Party,
  expense: Expense,
  out: [Item],
  home: [Item],
) -> Bool {
  opaque
  outward = outward_account(policy, party, expense)
  back = party.return_leg.map(leg => return_account(policy, party, leg, expense))
  by_parts = every day: Day {
    outward.due_in_all(day) + (back?.due_in_all(day) else 0) <= outward.daily()
  }

  by_items = every first: Day, last: Day {
    first > last
      or outward.paid_within(on_expense(out, expense), first, last + 1)
          + (back?.paid_within(on_expense(home, expense), first, last + 1) else 0)
        <= outward.daily() * (last + 1 - first)
  }

  by_parts and by_items
}

// No receipt gets more than its shares for the dates that are covered.
pub spec fn Account.keeps_to_the_wait(self, items: [Item]) -> Bool {
  opaque
  listed = on_expense(items, @expense)
  listed.size == @receipts().size and every at, receipt in @receipts() {
    listed[at].amount.units
      <= days_of(receipt).sum(day => if @covers(day) { share_of(receipt, day) } else { 0 })
  }
}

spec fn Account.due_in_all(self, day: Int) -> Int {
  range_list(0, @receipts().size).sum(at => @due(at, day))
}

spec fn Account.paid_within(self, items: [Item], first: Int, end: Int) -> Int {
  opaque
  range_list(0, items.size).sum(at => @paid_if_within(items, at, first, end))
}

// What the item at this position pays, if its receipt is only for dates from `first` up to `end`.
spec fn Account.paid_if_within(self, items: [Item], at: Int, first: Int, end: Int) -> Int {
  (some(item), some(receipt)) = (items.get(at), @receipts().get(at)) else return 0
  if first <= first_of(receipt) and end_of(receipt) <= end { item.amount.units } else { 0 }
}
