// Lemmas, and the terms that tie the code of dated.stet to its rules.
part of dated

pub spec fn used_on(used: Used, expense: Expense, day: Day) -> Int {
  used.get((expense, day)) else 0
}

// What the leg's first few receipts take of the date's allowance.
spec fn Account.taken(self, count: Int, day: Int) -> Int {
  opaque

  claim 0 <= result <= @room(day)

  if @is_excused() or not (0 <= count <= @receipts().size) { return 0 }
  min(asked(@receipts()[..count], day), @room(day))
}

// `used` holds what the earlier leg took.
pub spec fn Account.opens_with(self, used: Used) -> Bool {
  every day: Day { used_on(used, @expense, day) == @used_before(day) }
}

// `used` holds what this leg took too.
pub spec fn Account.closes_with(self, used: Used) -> Bool {
  every day: Day {
    used_on(used, @expense, day) == @used_before(day) + @taken(@receipts().size, day)
  }
}

pub spec fn Account.is_dated(self) -> Bool {
  every receipt in @receipts() { receipt.date is not none }
}

// The leg's receipts can be repaid by date: they have their dates, and `used` is where they start.
pub spec fn is_ready(used: Used, case: Case) -> Bool {
  opaque
  every expense: Expense {
    account = Account { case, expense }
    not goes_by_date(case.policy, expense) or (account.is_dated() and account.opens_with(used))
  }
}

pub spec fn is_up_to_date(used: Used, case: Case) -> Bool {
  opaque
  every expense: Expense {
    not goes_by_date(case.policy, expense) or Account { case, expense }.closes_with(used)
  }
}

pub proof fn starts_ready(used: Used, policy: Policy, party: Party) {
  require used.is_empty()
  require every gap: Undated { not missing_dates.is_lacking(policy, party, gap) }

  claim is_ready(used, outward_case(policy, party))

  prove every receipt in party.outward.receipts {
    not missing_dates.is_lacking(policy, party, :receipt(receipt.id))
  }
}

pub proof fn carries_over(used: Used, policy: Policy, party: Party, back: Leg) {
  require identical(party.return_leg, some(back)), is_up_to_date(used, outward_case(policy, party))
  require every gap: Undated { not missing_dates.is_lacking(policy, party, gap) }

  claim is_ready(used, return_case(policy, party, back))

  prove every receipt in back.receipts {
    not missing_dates.is_lacking(policy, party, :receipt(receipt.id))
  }

  prove every expense: Expense, day: Day {
    outward = outward_account(policy, party, expense)
    outward.used_before(day) + outward.taken(outward.receipts().size, day)
      == return_account(policy, party, back, expense).used_before(day)
  } by {
    hands_on(policy, party, back, expense, day)
  }
}

proof fn hands_on(policy: Policy, party: Party, back: Leg, expense: Expense, day: Int) {
  spec outward = outward_account(policy, party, expense)
  claim outward.used_before(day) == 0
  claim outward.taken(outward.receipts().size, day)
    == return_account(policy, party, back, expense).used_before(day)
}

proof fn one_more_receipt(account: Account, at: Int) {
  require 0 <= at < account.receipts().size

  claim every day: Int {
    account.taken(at + 1, day) == account.taken(at, day) + account.due(at, day)
  }

  claim every day: Int {
    account.due(at, day)
      == if account.is_excused() {
        0
      } else {
        min(share_of(account.receipts()[at], day), account.room(day) - account.taken(at, day))
      }
  }
}

// What a receipt gets for one date, when `used` is what went before it.
spec fn paid_on(receipt: Receipt, payable: Set<Day>, daily: Int, used: Used, day: Int) -> Int {
  if not (waits.first_day <= day <= waits.last_day) or not payable.has(day) { return 0 }
  min(share_of(receipt, day), daily - used_on(used, receipt.expense, day))
}

proof fn odd_cents(receipt: Receipt, night: Int) {
  spec nights = receipt.nights else 1

  require 0 <= night < nights

  claim share_of(receipt, first_of(receipt) + night)
    == receipt.amount.units / nights + if night < receipt.amount.units % nights { 1 } else { 0 }
}

spec fn is_among(receipt: Receipt, days: Set<Day>) -> Bool {
  opaque
  every day: Day { not is_for(receipt, day) or days.has(day) }
}

proof fn covered_if_counted(account: Account, at: Int, covered: Set<Day>) {
  require 0 <= at < account.receipts().size
  require every day: Day { covered.has(day) == account.counts(day) }

  spec receipt = account.receipts()[at]
  claim is_among(receipt, covered) == every day in days_of(receipt) { account.covers(day) }

  prove every day: Day {
    not is_for(receipt, day) or days_of(receipt)[day - first_of(receipt)] == day
  }
}

spec fn is_rising(days: [Day]) -> Bool {
  every later in 0..days.size {
    every before in 0..later { days[before] < days[later] }
  }
}

// The list has the dates that count, in order.
spec fn Account.lists(self, days: [Day]) -> Bool {
  is_rising(days) and every day: Day { days.has(day) == @counts(day) }
}

// A date's position in that list is the number of dates that count before it.
proof fn position_of(account: Account, days: [Day], at: Int) {
  require account.lists(days), 0 <= at < days.size
  decreases at

  claim account.counted_before(days[at]) == at

  spec from = if at == 0 { waits.first_day } else { days[at - 1] + 1 }
  if at > 0 { position_of(account, days, at - 1) }

  none_count(account, from, days[at])
}

proof fn none_count(account: Account, from: Int, to: Int) {
  require waits.first_day <= from <= to, every day in from..to { not account.counts(day) }

  claim account.counted_before(to) == account.counted_before(from)
}

proof fn first_are_payable(account: Account, days: [Day], count: Int) {
  require account.lists(days), count == min(account.max_days(), days.size)

  claim every day: Day { days[..count].has(day) == account.is_payable(day) }

  prove every at in 0..days.size { account.counted_before(days[at]) == at } by {
    position_of(account, days, at)
  }
}

// What the leg's first few receipts take of the allowances of a run of dates.
spec fn Account.taken_in(self, count: Int, first: Int, end: Int) -> Int {
  range_list(first, end).sum(day => @taken(count, day))
}

proof fn within_taken(account: Account, items: [Item], count: Int, first: Int, end: Int) {
  require account.is_settled_by(items), 0 <= count <= items.size
  decreases count

  claim range_list(0, count).sum(at => account.paid_if_within(items, at, first, end))
    <= account.taken_in(count, first, end)

  if count > 0 {
    spec at = count - 1
    spec receipt = account.receipts()[at]
    within_taken(account, items, at, first, end)
    one_more_receipt(account, at)
    prove account.taken_in(count, first, end)
      == account.taken_in(at, first, end) + range_list(first, end).sum(day => account.due(at, day))
    prove items[at].amount.units == days_of(receipt).sum(day => account.due(at, day))
    prove range_list(first, end).sum(day => account.due(at, day)) >= 0
    if first <= first_of(receipt) and end_of(receipt) <= end {
      longer_run(account, at, first, first_of(receipt), end_of(receipt), end)
    }
  }
}

proof fn longer_run(account: Account, at: Int, first: Int, from: Int, to: Int, end: Int) {
  require first <= from <= to <= end

  claim range_list(from, to).sum(day => account.due(at, day))
    <= range_list(first, end).sum(day => account.due(at, day))

  range_list_join(first, from, end)
}

proof fn takes_max_days(account: Account, count: Int, end: Int) {
  require end >= waits.first_day
  decreases end - waits.first_day

  claim account.taken_in(count, waits.first_day, end)
    <= account.daily() * min(account.counted_before(end), account.max_days())

  if end > waits.first_day { takes_max_days(account, count, end - 1) }
}

pub proof fn keeps_to_max_days(account: Account, items: [Item]) {
  require account.is_settled_by(items)

  claim paid_in_all(items) <= account.daily() * account.max_days()

  spec end = waits.last_day + 1
  within_taken(account, items, items.size, waits.first_day, end)
  takes_max_days(account, items.size, end)
  prove every at in 0..items.size {
    account.paid_if_within(items, at, waits.first_day, end) == items[at].amount.units
  }

  prove paid_in_all(items)
    == range_list(0, items.size).sum(at => account.paid_if_within(items, at, waits.first_day, end))
}

// This is the other account, with no causes on either leg.
spec fn Account.is_blameless(self, other: Account) -> Bool {
  @expense == other.expense and @case.is_blameless(other.case)
}

proof fn causes_change_no_date(account: Account, plain: Account, day: Int) {
  require plain.is_blameless(account)

  claim account.is_payable(day) == plain.is_payable(day)

  prove every each: Int { account.covers(each) == plain.covers(each) }
}

proof fn leaves_more(account: Account, plain: Account, at: Int, day: Int) {
  require plain.is_blameless(account), not account.is_excused()

  claim account.due(at, day) >= plain.due(at, day)
  claim account.has_more_room() or account.due(at, day) == plain.due(at, day)

  if (account.earlier(), plain.earlier()) is (some(outward), some(other)) {
    causes_change_no_date(outward, other, day)
  }

  prove account.used_before(day) == if account.has_more_room() { 0 } else { plain.used_before(day) }
}

pub proof fn excuses_leave_more(account: Account, plain: Account, items: [Item], full: [Item]) {
  require plain.is_blameless(account), account.is_settled_by(items), plain.is_settled_by(full)
  require every item in items { item.follows_excuse(false) }

  claim items.size == full.size
  claim every at, item in items {
    item.about == full[at].about
      and item.amount >= full[at].amount
      and (account.has_more_room() or item.amount == full[at].amount)
  }

  prove every at, item in items {
    item.about == full[at].about
      and item.amount >= full[at].amount
      and (account.has_more_room() or item.amount == full[at].amount)
  } by {
    spec receipt = account.receipts()[at]
    prove every day in days_of(receipt) {
      account.due(at, day) >= plain.due(at, day)
        and (account.has_more_room() or account.due(at, day) == plain.due(at, day))
    } by {
      leaves_more(account, plain, at, day)
    }
  }
}

// The two accounts differ only in their policies' least refund.
pub spec fn Account.raises_least_of(self, other: Account) -> Bool {
  @expense == other.expense and @case.raises_least_of(other.case)
}

proof fn least_changes_no_date(account: Account, raised: Account, day: Int) {
  require raised.raises_least_of(account)

  claim account.covers(day) == raised.covers(day), account.is_payable(day) == raised.is_payable(day)
}

proof fn least_changes_no_due(account: Account, raised: Account, at: Int, day: Int) {
  require raised.raises_least_of(account)

  claim account.due(at, day) == raised.due(at, day), account.covers(day) == raised.covers(day)

  if (account.earlier(), raised.earlier()) is (some(outward), some(other)) {
    least_changes_no_date(outward, other, day)
  }

  prove account.daily() == raised.daily()
  prove account.used_before(day) == raised.used_before(day)
}

pub proof fn least_changes_no_item(
  account: Account,
  raised: Account,
  before: [Item],
  after: [Item],
) {
  require raised.raises_least_of(account),
    account.is_settled_by(before),
    raised.is_settled_by(after)

  claim before.size == after.size
  claim every at, item in before { identical(item, Item { ..after[at], kind: item.kind }) }

  prove every at, item in before { identical(item, Item { ..after[at], kind: item.kind }) } by {
    spec receipt = account.receipts()[at]
    prove every day in days_of(receipt) {
      account.due(at, day) == raised.due(at, day) and account.covers(day) == raised.covers(day)
    } by {
      least_changes_no_due(account, raised, at, day)
    }
  }
}

proof fn dues_add_up(account: Account, count: Int, day: Int) {
  require 0 <= count <= account.receipts().size
  decreases count

  claim range_list(0, count).sum(at => account.due(at, day)) == account.taken(count, day)

  if count > 0 { dues_add_up(account, count - 1, day) }
}

proof fn run_taken(account: Account, items: [Item], first: Int, end: Int) {
  require account.is_settled_by(items)

  claim account.paid_within(items, first, end)
    <= account.taken_in(account.receipts().size, first, end)

  within_taken(account, items, items.size, first, end)
}

// One leg's receipts, and the earlier leg's, never take more than one allowance for each date.
proof fn run_fits(account: Account, first: Int, end: Int) {
  require first <= end
  decreases end - first

  claim range_list(first, end).sum(day => account.used_before(day))
      + account.taken_in(account.receipts().size, first, end)
    <= account.daily() * (end - first)
  claim account.taken_in(account.receipts().size, first, end) <= account.daily() * (end - first)

  if first < end { run_fits(account, first, end - 1) }
}

pub proof fn share_each_date(
  policy: Policy,
  party: Party,
  expense: Expense,
  out: [Item],
  home: [Item],
) {
  spec outward = outward_account(policy, party, expense)

  require outward.is_settled_by(on_expense(out, expense))
  require if party.return_leg is some(leg) {
    return_account(policy, party, leg, expense).is_settled_by(on_expense(home, expense))
  }

  claim keep_to_each_date(policy, party, expense, out, home)

  spec size = outward.receipts().size

  if party.return_leg is some(leg) {
    spec back = return_account(policy, party, leg, expense)
    prove back.daily() == outward.daily()

    // The return starts from what the outward leg took.
    prove every day: Int { outward.taken(size, day) == back.used_before(day) }

    prove every day: Day {
      outward.due_in_all(day) + back.due_in_all(day) <= outward.daily()
    } by {
      dues_add_up(back, back.receipts().size, day)
    }

    prove every first: Day, last: Day {
      if first <= last {
        outward.paid_within(on_expense(out, expense), first, last + 1)
            + back.paid_within(on_expense(home, expense), first, last + 1)
          <= outward.daily() * (last + 1 - first)
      }
    } by {
      run_taken(outward, on_expense(out, expense), first, last + 1)

      // Each leg pays no more than it takes.
      run_taken(back, on_expense(home, expense), first, last + 1)
      run_fits(back, first, last + 1)
      sum_same(
        range_list(first, last + 1),
        day => outward.taken(size, day),
        day => back.used_before(day),
      )
    }
  } else {
    prove every first: Day, last: Day {
      if first <= last {
        outward.paid_within(on_expense(out, expense), first, last + 1)
          <= outward.daily() * (last + 1 - first)
      }
    } by {
      run_fits(outward, first, last + 1)
    }
  }
}

pub proof fn pays_only_covered(account: Account, items: [Item]) {
  require account.is_settled_by(on_expense(items, account.expense))

  claim account.keeps_to_the_wait(items)

  prove every at, receipt in account.receipts() {
    on_expense(items, account.expense)[at].amount.units
      <= days_of(receipt).sum(day => if account.covers(day) { share_of(receipt, day) } else { 0 })
  } by {
    sum_le(
      days_of(receipt),
      day => account.due(at, day),
      day => if account.covers(day) { share_of(receipt, day) } else { 0 },
    )
  }
}
