// Proves that a least refund never lowers an award, and changes only the delay refunds of passage
// fares, by comparing a party's awards under two policies. Nothing here runs.
import ./compensation { assess, has_driving_due }
import ./excuses { excused }
import ./item {
  Item, Kind, follow_excuses, on_driving, on_fare, on_receipts, paid_for, paid_in_all, refunded,
  worth_of,
}
import ./journey { Expense, Leg, Part, Party, Travelers }
import ./policy { Policy }
import ./receipts { on_expense }
import ./refunds
import ./roads

pub proof fn a_least_refund_only_adds(policy: Policy, raised: Policy, party: Party) {
  require raised.raises_least_of(policy)

  claim if assess(policy, party) returns award and assess(raised, party) returns more {
    more.total >= award.total and more.payable >= award.payable
  }

  claim if assess(policy, party) returns award and assess(raised, party) returns more {
    only_adds(award.outward.items, more.outward.items)
  }

  claim if assess(policy, party) returns award
      and assess(raised, party) returns more
      and party.return_leg is not none {
    award.return_leg is some(before)
      and more.return_leg is some(after)
      and only_adds(before.items, after.items)
  }

  if assess(policy, party) returns award and assess(raised, party) returns more {
    prove award.outward.minutes_late == more.outward.minutes_late
    leg_only_adds(
      award.outward.items,
      more.outward.items,
      policy,
      raised,
      party.outward,
      none,
      award.outward.minutes_late,
      false,
      false,
      party.travelers,
      excused(policy, party.outward.causes, party.outward.causes),
    )
    prove award.return_verdict == more.return_verdict
    if party.return_leg is some(back)
        and award.return_leg is some(before)
        and more.return_leg is some(after) {
      prove before.minutes_late == after.minutes_late
      leg_only_adds(
        before.items,
        after.items,
        policy,
        raised,
        back,
        party.outward,
        before.minutes_late,
        award.return_verdict is not some(:still_useful),
        roads.ends_stranded(party.outward),
        party.travelers,
        excused(policy, party.outward.causes, back.causes),
      )
    }
  }
}

// A passage fare's delay refund pays no less in `after`. Each other refund is worth and pays the
// same, and the items for driving and for each expense are the same.
spec fn only_adds(before: [Item], after: [Item]) -> Bool {
  opaque
  keeps_fares = every crossing: Int, part: Part, kind: Kind {
    keeps_refund(on_fare(before, crossing, part), on_fare(after, crossing, part), part, kind)
  }

  keeps_receipts = every expense: Expense {
    identical(on_expense(on_receipts(before), expense), on_expense(on_receipts(after), expense))
  }

  keeps_fares and keeps_receipts and identical(on_driving(before), on_driving(after))
}

spec fn keeps_refund(before: [Item], after: [Item], part: Part, kind: Kind) -> Bool {
  if kind is :delay and part is :passage { return paid_for(after, kind) >= paid_for(before, kind) }
  paid_for(after, kind) == paid_for(before, kind)
    and worth_of(after, kind) == worth_of(before, kind)
}

proof fn leg_only_adds(
  before: [Item],
  after: [Item],
  policy: Policy,
  raised: Policy,
  leg: Leg,
  earlier: Leg?,
  minutes_late: Size?,
  is_pointless: Bool,
  is_stranded: Bool,
  travelers: Travelers,
  waived: [Kind],
) {
  spec is_on_foot = roads.needs_transport(leg, is_stranded)

  require raised.raises_least_of(policy)
  require follow_excuses(before, waived), follow_excuses(after, waived)
  require refunds.has_refunds_due(before, policy, leg, travelers, minutes_late, is_pointless)
  require refunds.has_refunds_due(after, raised, leg, travelers, minutes_late, is_pointless)
  require has_driving_due(before, policy, leg, is_stranded)
  require has_driving_due(after, raised, leg, is_stranded)
  require receipts.are_repaid(
    on_receipts(before),
    policy,
    leg,
    earlier,
    minutes_late,
    is_on_foot,
    travelers,
  )
  require receipts.are_repaid(
    on_receipts(after),
    raised,
    leg,
    earlier,
    minutes_late,
    is_on_foot,
    travelers,
  )

  claim only_adds(before, after), paid_in_all(after) >= paid_in_all(before)

  prove every crossing: Int, part: Part, kind: Kind {
    keeps_refund(on_fare(before, crossing, part), on_fare(after, crossing, part), part, kind)
  } by {
    refunds.least_raises_only_the_delay(
      on_fare(before, crossing, part),
      on_fare(after, crossing, part),
      policy,
      raised,
      leg,
      travelers,
      minutes_late,
      is_pointless,
      crossing,
      part,
      waived,
      kind,
    )
  }

  prove every expense: Expense {
    identical(on_expense(on_receipts(before), expense), on_expense(on_receipts(after), expense))
  } by {
    receipts.least_changes_no_receipt(
      on_receipts(before),
      on_receipts(after),
      policy,
      raised,
      leg,
      earlier,
      minutes_late,
      is_on_foot,
      travelers,
      waived,
      expense,
    )
  }

  roads.least_changes_no_road(policy, raised, leg, is_stranded)
  prove follow_excuses(on_driving(before), waived) and follow_excuses(on_driving(after), waived)
  prove identical(on_driving(before), on_driving(after))

  // The total is made of those three groups of items.
  fares_pay_no_less(before, after, leg.booked.size)
  refunds.only_booked_fares(before, policy, leg, travelers, minutes_late, is_pointless)
  receipts.expenses_add_up(
    on_receipts(before),
    policy,
    leg,
    earlier,
    minutes_late,
    is_on_foot,
    travelers,
  )
  receipts.expenses_add_up(
    on_receipts(after),
    raised,
    leg,
    earlier,
    minutes_late,
    is_on_foot,
    travelers,
  )
  prove paid_in_all(on_receipts(before)) == paid_in_all(on_receipts(after))
  prove paid_in_all(before)
    == refunded_up_to(before, leg.booked.size)
      + paid_in_all(on_driving(before))
      + paid_in_all(on_receipts(before))
  prove paid_in_all(after)
    >= refunded_up_to(after, leg.booked.size)
      + paid_in_all(on_driving(after))
      + paid_in_all(on_receipts(after))
}

// The cents that these items refund of the fares of the first few crossings.
spec fn refunded_up_to(items: [Item], last: Int) -> Int {
  items.sum(item => if item.about is :fare(fare) and fare.crossing <= last {
    item.amount.units
  } else {
    0
  })
}

proof fn fares_pay_no_less(before: [Item], after: [Item], last: Int) {
  require every crossing: Int, part: Part, kind: Kind {
    keeps_refund(on_fare(before, crossing, part), on_fare(after, crossing, part), part, kind)
  }

  decreases last

  claim refunded_up_to(after, last) >= refunded_up_to(before, last)

  if last > 0 {
    fares_pay_no_less(before, after, last - 1)

    // Both awards are split the same way: by crossing, then by part, and then by kind.
    one_more_crossing(before, last)
    one_more_crossing(after, last)
    prove every part: Part { refunded(after, last, part) >= refunded(before, last, part) } by {
      kinds_pay_no_less(on_fare(before, last, part), on_fare(after, last, part), Kind.all.size)
      prove refunded(before, last, part)
        == paid_for_first(on_fare(before, last, part), Kind.all.size)
      prove refunded(after, last, part) == paid_for_first(on_fare(after, last, part), Kind.all.size)
    }
  }
}

proof fn one_more_crossing(items: [Item], last: Int) {
  claim refunded_up_to(items, last)
    == refunded_up_to(items, last - 1)
      + refunded(items, last, :passage)
      + refunded(items, last, :cabin)
      + refunded(items, last, :vehicle)
}

// The cents that are paid for the first few kinds.
spec fn paid_for_first(items: [Item], kinds: Int) -> Int {
  items.sum(item => if Int(item.kind) < kinds { item.amount.units } else { 0 })
}

proof fn kinds_pay_no_less(before: [Item], after: [Item], kinds: Int) {
  require 0 <= kinds <= Kind.all.size
  require every kind: Kind { paid_for(after, kind) >= paid_for(before, kind) }
  decreases kinds

  claim paid_for_first(after, kinds) >= paid_for_first(before, kinds)

  if kinds > 0 {
    kind = Kind.all[kinds - 1]
    kinds_pay_no_less(before, after, kinds - 1)

    // Each side adds what it pays for this kind.
    prove paid_for_first(before, kinds)
      == paid_for_first(before, kinds - 1) + paid_for(before, kind)
    prove paid_for_first(after, kinds) == paid_for_first(after, kinds - 1) + paid_for(after, kind)
  }
}
