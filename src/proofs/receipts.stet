// Lemmas and the terms of the invariants in receipts.stet.
part of receipts

// What was spent on the first few kinds of expense.
spec fn spent_on_first(receipts: [Receipt], kinds: Int) -> Int {
  opaque

  claim if kinds == 0 { result == 0 }
  claim result <= spent(receipts)

  receipts.sum(receipt => if Int(receipt.expense) < kinds { receipt.amount.units } else { 0 })
}

// How many receipts for the first few kinds of expense have this id.
spec fn claimed_on_first(receipts: [Receipt], kinds: Int, id: Name) -> Int {
  receipts.count(receipt => Int(receipt.expense) < kinds and id_key(receipt.id) == id_key(id))
}

proof fn one_more_expense(receipts: [Receipt], expense: Expense) {
  claim spent_on_first(receipts, Int(expense) + 1)
    == spent_on_first(receipts, Int(expense))
      + spent(receipts.filter(receipt => receipt.expense == expense))
  claim every id: Name {
    claimed_on_first(receipts, Int(expense) + 1, id)
      == claimed_on_first(receipts, Int(expense), id)
        + receipts
          .filter(receipt => receipt.expense == expense)
          .count(receipt => id_key(receipt.id) == id_key(id))
  }
}

// The limit is the one that's due, or a lower one that still covers all the receipts.
spec fn cuts_alike(limit: Int?, due: Int?, receipts: [Receipt]) -> Bool {
  limit == due or (limit is some(lower) and due is some(most) and spent(receipts) <= lower <= most)
}

proof fn same_cuts(items: [Item], receipts: [Receipt], limit: Int?, due: Int?) {
  require share_limit(items, receipts, limit), cuts_alike(limit, due, receipts)

  claim share_limit(items, receipts, due)
}

// Both list the same receipts of this kind, and pay the same for each.
pub spec fn pay_the_same(items: [Item], others: [Item], kind: Kind) -> Bool {
  opaque
  ours = items.filter(item => item.kind == kind)
  theirs = others.filter(item => item.kind == kind)
  is_expense = any expense: Expense { kind_of(expense) == kind }
  not is_expense
    or (ours.size == theirs.size and every at, item in ours {
      item.about == theirs[at].about and item.amount == theirs[at].amount
    })
}

pub proof fn excuses_change_no_other(
  items: [Item],
  full: [Item],
  policy: Policy,
  leg: Leg,
  plain: Leg,
  minutes_late: Size?,
  is_on_foot: Bool,
  travelers: Travelers,
  excused: [Kind],
  kind: Kind,
) {
  require plain.has_facts_of(leg), follow_excuses(items, excused), follow_excuses(full, [])
  require are_repaid(items, policy, leg, minutes_late, is_on_foot, travelers)
  require are_repaid(full, policy, plain, minutes_late, is_on_foot, travelers)
  require not excused.has(kind)

  claim pay_the_same(items, full, kind)

  if Expense.all.first_where(each => kind_of(each) == kind) is some(expense) {
    limit = limit_due(policy, expense, leg, minutes_late, is_on_foot, travelers)
    receipts = leg.receipts.filter(receipt => receipt.expense == expense)
    ours = items.filter(item => item.kind == kind)
    theirs = full.filter(item => item.kind == kind)
    prove share_limit(ours, receipts, limit)
    prove share_limit(theirs, receipts, limit)
    prove every item in ours { item.follows_excuse(false) }
    prove every item in theirs { item.follows_excuse(false) }  // So only the limit cuts either.
  }
}
