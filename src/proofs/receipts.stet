// Lemmas and the terms of the invariants in receipts.stet.
part of receipts

// What was spent on the first few kinds of expense.
spec fn spent_on_first(receipts: [Receipt], kinds: Int) -> Int {
  opaque

  claim if kinds == 0 { result == 0 }
  claim result <= spent(receipts)

  receipts.sum(receipt => if Int(receipt.expense) < kinds { receipt.amount.units } else { 0 })
}

// How many receipts for the first few kinds of expense have this id.
spec fn claimed_on_first(receipts: [Receipt], kinds: Int, id: Name) -> Int {
  receipts.count(receipt => Int(receipt.expense) < kinds and id_key(receipt.id) == id_key(id))
}

proof fn one_more_expense(receipts: [Receipt], expense: Expense) {
  claim spent_on_first(receipts, Int(expense) + 1)
    == spent_on_first(receipts, Int(expense))
      + spent(receipts.filter(receipt => receipt.expense == expense))
  claim every id: Name {
    claimed_on_first(receipts, Int(expense) + 1, id)
      == claimed_on_first(receipts, Int(expense), id)
        + receipts
          .filter(receipt => receipt.expense == expense)
          .count(receipt => id_key(receipt.id) == id_key(id))
  }
}

// The limit is the one that's due, or a lower one that still covers all the receipts.
spec fn cuts_alike(limit: Int?, due: Int?, receipts: [Receipt]) -> Bool {
  limit == due or (limit is some(lower) and due is some(most) and spent(receipts) <= lower <= most)
}

proof fn same_cuts(items: [Item], receipts: [Receipt], limit: Int?, due: Int?) {
  require share_limit(items, receipts, limit), cuts_alike(limit, due, receipts)

  claim share_limit(items, receipts, due)
}

proof fn one_item_each(items: [Item], receipts: [Receipt]) {
  require items.size == receipts.size
  require every at in 0..receipts.size {
    items[at].about is :receipt(id)
      and id == receipts[at].id
      and items[at].amount <= receipts[at].amount
  }

  claim paid_in_all(items) <= spent(receipts)
  claim every id: Name {
    times_listed(items, id) == receipts.count(receipt => id_key(receipt.id) == id_key(id))
  }
}

pub proof fn settled_by_date(
  items: [Item],
  account: Account,
  minutes_late: Size?,
  is_on_foot: Bool,
) {
  require are_repaid(
    items, account.policy, account.leg, account.earlier, minutes_late, is_on_foot,
    account.travelers,
  )
  require dated.goes_by_date(account.policy, account.expense)

  claim account.is_settled_by(account.listed(items))
}

// Both list the same receipts of this kind, and pay the same for each. If the outward leg's were
// excused, and so left more of a date's allowance, then `items` may pay more.
pub spec fn pay_the_same(
  items: [Item],
  others: [Item],
  kind: Kind,
  policy: Policy,
  earlier: Leg?,
) -> Bool {
  opaque
  ours = items.filter(item => item.kind == kind)
  theirs = others.filter(item => item.kind == kind)
  is_expense = any expense: Expense { kind_of(expense) == kind }
  has_more_room = policy.by_date is not none
    and kind is :meals | :lodging
    and earlier is some(outward)
    and policy.excuses(outward.causes, kind)
  not is_expense
    or (ours.size == theirs.size and every at, item in ours {
      item.about == theirs[at].about
        and (item.amount == theirs[at].amount
          or (has_more_room and item.amount > theirs[at].amount))
    })
}

pub proof fn excuses_change_no_other(
  items: [Item],
  full: [Item],
  policy: Policy,
  leg: Leg,
  plain: Leg,
  earlier: Leg?,
  plain_earlier: Leg?,
  minutes_late: Size?,
  is_on_foot: Bool,
  travelers: Travelers,
  excused: [Kind],
  kind: Kind,
) {
  require plain.is_blameless(leg), journey.are_blameless(plain_earlier, earlier)
  require follow_excuses(items, excused), follow_excuses(full, [])
  require are_repaid(items, policy, leg, earlier, minutes_late, is_on_foot, travelers)
  require are_repaid(full, policy, plain, plain_earlier, minutes_late, is_on_foot, travelers)
  require not excused.has(kind)

  claim pay_the_same(items, full, kind, policy, earlier)

  if Expense.all.first_where(each => kind_of(each) == kind) is some(expense) {
    account = Account { policy, leg, earlier, travelers, expense }
    blameless = Account { policy, leg: plain, earlier: plain_earlier, travelers, expense }
    ours = items.filter(item => item.kind == kind)
    theirs = full.filter(item => item.kind == kind)
    prove every item in theirs { item.follows_excuse(false) }  // So only the limit cuts either.
    if dated.goes_by_date(policy, expense) {
      dated.excuses_leave_more(account, blameless, ours, theirs)
    } else {
      limit = limit_due(policy, expense, leg, minutes_late, is_on_foot, travelers)
      prove share_limit(ours, account.receipts(), limit)
      prove share_limit(theirs, account.receipts(), limit)
    }
  }
}

pub spec fn on_expense(items: [Item], expense: Expense) -> [Item] {
  items.filter(item => item.kind == kind_of(expense))
}

pub proof fn least_changes_no_receipt(
  before: [Item],
  after: [Item],
  policy: Policy,
  raised: Policy,
  leg: Leg,
  earlier: Leg?,
  minutes_late: Size?,
  is_on_foot: Bool,
  travelers: Travelers,
  excused: [Kind],
  expense: Expense,
) {
  require raised.raises_least_of(policy)
  require follow_excuses(before, excused), follow_excuses(after, excused)
  require are_repaid(before, policy, leg, earlier, minutes_late, is_on_foot, travelers)
  require are_repaid(after, raised, leg, earlier, minutes_late, is_on_foot, travelers)

  claim identical(on_expense(before, expense), on_expense(after, expense))

  account = Account { policy, leg, earlier, travelers, expense }
  (ours, theirs) = (on_expense(before, expense), on_expense(after, expense))

  if dated.goes_by_date(policy, expense) {
    dated.least_changes_no_item(account, Account { ..account, policy: raised }, ours, theirs)
  } else {
    limit = limit_due(policy, expense, leg, minutes_late, is_on_foot, travelers)
    prove share_limit(ours, account.receipts(), limit)
    prove share_limit(theirs, account.receipts(), limit)
  }
}

pub proof fn expenses_add_up(
  items: [Item],
  policy: Policy,
  leg: Leg,
  earlier: Leg?,
  minutes_late: Size?,
  is_on_foot: Bool,
  travelers: Travelers,
) {
  require are_repaid(items, policy, leg, earlier, minutes_late, is_on_foot, travelers)

  claim paid_in_all(items)
    == paid_in_all(on_expense(items, :meals))
      + paid_in_all(on_expense(items, :lodging))
      + paid_in_all(on_expense(items, :transport))

  prove every expense: Expense {
    on_expense(items, expense).size == leg.receipts.count(receipt => receipt.expense == expense)
  } by {
    prove settles(
      on_expense(items, expense),
      Account { policy, leg, earlier, travelers, expense },
      minutes_late,
      is_on_foot,
    )
  }

  prove items.size
    == on_expense(items, :meals).size
      + on_expense(items, :lodging).size
      + on_expense(items, :transport).size
  prove items.count(item => item.kind is not :meals | :lodging | :transport) == 0
  prove every item in items { item.kind is :meals | :lodging | :transport }
}
