// Lemmas about refunds.stet.
part of refunds

// An excused refund leaves more of the fare for the kinds after it, so none of those gets less.
pub proof fn excuses_leave_more(
  refunds: [Item],
  full: [Item],
  policy: Policy,
  leg: Leg,
  plain: Leg,
  minutes_late: Size?,
  is_pointless: Bool,
  number: Int,
  part: Part,
  excused: [Kind],
  kind: Kind,
) {
  require plain.has_facts_of(leg), follow_excuses(refunds, excused), follow_excuses(full, [])
  require refunds_only_fares(refunds), refunds_only_fares(full)
  require is_part_due(refunds, policy, leg, minutes_late, is_pointless, number, part)
  require is_part_due(full, policy, plain, minutes_late, is_pointless, number, part)
  decreases Int(kind)

  claim paid_before(refunds, kind) + paid_for(refunds, kind)
    <= paid_before(full, kind) + paid_for(full, kind)
  claim excused.has(kind) or paid_for(refunds, kind) >= paid_for(full, kind)

  if Int(kind) > 0 {
    previous = Kind.all[Int(kind) - 1]
    excuses_leave_more(
      refunds, full, policy, leg, plain, minutes_late, is_pointless, number, part, excused,
      previous,
    )
    prove paid_before(refunds, kind) == paid_before(refunds, previous) + paid_for(refunds, previous)
    prove paid_before(full, kind) == paid_before(full, previous) + paid_for(full, previous)
  }

  prove paid_before(refunds, kind) <= paid_before(full, kind)
  prove paid_for(refunds, kind) == if excused.has(kind) { 0 } else { worth_of(refunds, kind) }
  prove paid_for(full, kind) == worth_of(full, kind)
  share = share_due(policy, leg, minutes_late, is_pointless, number, part, kind)
  prove share == share_due(policy, plain, minutes_late, is_pointless, number, part, kind)
  paid = cents_paid(leg.booked, number, part)
  money.more_leaves_more(paid - paid_before(refunds, kind), paid - paid_before(full, kind), share)
}

spec fn refunds_only_fares(items: [Item]) -> Bool {
  every item in items { item.about is :fare(_) }
}
