// Lemmas and the terms of the invariants in receipts.stet.
part of receipts

// What was spent on the first few kinds of expense.
spec fn spent_on_first(receipts: [Receipt], kinds: Int) -> Int {
  opaque

  claim if kinds == 0 { result == 0 }
  claim result <= spent(receipts)

  receipts.sum(receipt => if Int(receipt.expense) < kinds { receipt.amount.units } else { 0 })
}

// How many receipts for the first few kinds of expense have this id.
spec fn claimed_on_first(receipts: [Receipt], kinds: Int, id: Name) -> Int {
  receipts.count(receipt => Int(receipt.expense) < kinds and id_key(receipt.id) == id_key(id))
}

proof fn one_more_expense(receipts: [Receipt], expense: Expense) {
  claim spent_on_first(receipts, Int(expense) + 1)
    == spent_on_first(receipts, Int(expense))
      + spent(receipts.filter(receipt => receipt.expense == expense))
  claim every id: Name {
    claimed_on_first(receipts, Int(expense) + 1, id)
      == claimed_on_first(receipts, Int(expense), id)
        + receipts
          .filter(receipt => receipt.expense == expense)
          .count(receipt => id_key(receipt.id) == id_key(id))
  }
}

proof fn one_item_each(items: [Item], receipts: [Receipt]) {
  require items.size == receipts.size
  require every at in 0..receipts.size {
    items[at].about is :receipt(id)
      and id == receipts[at].id
      and items[at].amount <= receipts[at].amount
  }

  claim paid_in_all(items) <= spent(receipts)
  claim every id: Name {
    times_listed(items, id) == receipts.count(receipt => id_key(receipt.id) == id_key(id))
  }
}

pub proof fn settled_by_date(items: [Item], account: Account) {
  require are_repaid(items, account.case), dated.goes_by_date(account.case.policy, account.expense)

  claim account.is_settled_by(on_expense(items, account.expense))
}

pub proof fn excuses_change_no_other(
  items: [Item],
  case: Case,
  full: [Item],
  plain: Case,
  expense: Expense,
) {
  spec account = Account { case, expense }

  require plain.is_blameless(case), are_repaid(items, case), are_repaid(full, plain)
  require follow_excuses(items, case.excused()), follow_excuses(full, [])
  require not case.excuses(kind_of(expense))

  claim pay_the_same(items, full, account)

  facts.causes_change_no_fact(case, plain)
  blameless = Account { case: plain, expense }
  (ours, theirs) = (on_expense(items, expense), on_expense(full, expense))
  prove every item in theirs { item.follows_excuse(false) }  // So only the limit cuts either.
  if dated.goes_by_date(case.policy, expense) {
    dated.excuses_leave_more(account, blameless, ours, theirs)
  } else {
    limit = limit_due(case, expense)
    prove limit_due(plain, expense) == limit
    prove share_limit(ours, account.receipts(), limit)
    prove share_limit(theirs, account.receipts(), limit)
  }
}

pub proof fn least_changes_no_receipt(
  before: [Item],
  case: Case,
  after: [Item],
  raised: Case,
  expense: Expense,
) {
  require raised.raises_least_of(case), are_repaid(before, case), are_repaid(after, raised)
  require follow_excuses(before, case.excused()), follow_excuses(after, case.excused())

  claim identical(on_expense(before, expense), on_expense(after, expense))

  account = Account { case, expense }
  (ours, theirs) = (on_expense(before, expense), on_expense(after, expense))

  if dated.goes_by_date(case.policy, expense) {
    dated.least_changes_no_item(account, Account { case: raised, expense }, ours, theirs)
  } else {
    limit = limit_due(case, expense)
    prove share_limit(ours, account.receipts(), limit)
    prove share_limit(theirs, account.receipts(), limit)
  }
}

pub proof fn expenses_add_up(items: [Item], case: Case) {
  require are_repaid(items, case)

  claim paid_in_all(items)
    == paid_in_all(on_expense(items, :meals))
      + paid_in_all(on_expense(items, :lodging))
      + paid_in_all(on_expense(items, :transport))

  prove every expense: Expense {
    on_expense(items, expense).size
      == case.leg.receipts.count(receipt => receipt.expense == expense)
  } by {
    prove settles(on_expense(items, expense), Account { case, expense })
  }

  prove items.size
    == on_expense(items, :meals).size
      + on_expense(items, :lodging).size
      + on_expense(items, :transport).size
  prove items.count(item => item.kind is not :meals | :lodging | :transport) == 0
  prove every item in items { item.kind is :meals | :lodging | :transport }
}
