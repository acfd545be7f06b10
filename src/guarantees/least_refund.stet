// Proves that a least refund never lowers an award, and changes only the delay refunds of passage
// fares, by comparing a party's awards under two policies. Nothing here runs.
import ../compensation { are_due, assess }
import ../facts { Case, outward_case, return_case }
import ../item {
  Item, Kind, follow_excuses, on_driving, on_expense, on_fare, on_receipts, paid_for, paid_in_all,
  refunded, worth_of,
}
import ../journey { Expense, Part, Party }
import ../policy { Policy }
import ../receipts
import ../refunds
import ../roads

pub proof fn a_least_refund_only_adds(policy: Policy, raised: Policy, party: Party) {
  require raised.raises_least_of(policy)

  claim if assess(policy, party) returns award and assess(raised, party) returns more {
    more.total >= award.total and more.payable >= award.payable
  }

  claim if assess(policy, party) returns award and assess(raised, party) returns more {
    only_adds(award.outward.items, more.outward.items)
  }

  claim if assess(policy, party) returns award
      and assess(raised, party) returns more
      and party.return_leg is not none {
    award.return_leg is some(before)
      and more.return_leg is some(after)
      and only_adds(before.items, after.items)
  }

  if assess(policy, party) returns award and assess(raised, party) returns more {
    leg_only_adds(
      award.outward.items,
      outward_case(policy, party),
      more.outward.items,
      outward_case(raised, party),
    )
    if party.return_leg is some(back)
        and award.return_leg is some(before)
        and more.return_leg is some(after) {
      leg_only_adds(
        before.items,
        return_case(policy, party, back),
        after.items,
        return_case(raised, party, back),
      )
    }
  }
}

// A passage fare's delay refund pays no less in `after`. Each other refund is worth and pays the
// same, and the items for driving and for each expense are the same.
spec fn only_adds(before: [Item], after: [Item]) -> Bool {
  opaque
  keeps_fares = every crossing: Int, part: Part, kind: Kind {
    keeps_refund(on_fare(before, crossing, part), on_fare(after, crossing, part), part, kind)
  }

  keeps_receipts = every expense: Expense {
    identical(on_expense(on_receipts(before), expense), on_expense(on_receipts(after), expense))
  }

  keeps_fares and keeps_receipts and identical(on_driving(before), on_driving(after))
}

spec fn keeps_refund(before: [Item], after: [Item], part: Part, kind: Kind) -> Bool {
  if kind is :delay and part is :passage { return paid_for(after, kind) >= paid_for(before, kind) }
  paid_for(after, kind) == paid_for(before, kind)
    and worth_of(after, kind) == worth_of(before, kind)
}

proof fn leg_only_adds(before: [Item], case: Case, after: [Item], raised: Case) {
  require raised.raises_least_of(case), are_due(before, case), are_due(after, raised)

  claim only_adds(before, after), paid_in_all(after) >= paid_in_all(before)

  facts.least_changes_no_fact(case, raised)
  prove follow_excuses(after, case.excused())
  prove every crossing: Int, part: Part, kind: Kind {
    keeps_refund(on_fare(before, crossing, part), on_fare(after, crossing, part), part, kind)
  } by {
    refunds.least_raises_only_the_delay(
      on_fare(before, crossing, part),
      case,
      on_fare(after, crossing, part),
      raised,
      crossing,
      part,
      kind,
    )
  }

  prove every expense: Expense {
    identical(on_expense(on_receipts(before), expense), on_expense(on_receipts(after), expense))
  } by {
    receipts.least_changes_no_receipt(
      on_receipts(before),
      case,
      on_receipts(after),
      raised,
      expense,
    )
  }

  roads.least_changes_no_road(case.policy, raised.policy, case.leg, case.vehicle_left_behind())
  prove follow_excuses(on_driving(before), case.excused())
    and follow_excuses(on_driving(after), case.excused())
  prove identical(on_driving(before), on_driving(after))

  // The total is made of those three groups of items.
  fares_pay_no_less(before, after, case.leg.booked.size)
  refunds.only_booked_fares(before, case)
  receipts.expenses_add_up(on_receipts(before), case)
  receipts.expenses_add_up(on_receipts(after), raised)
  prove paid_in_all(on_receipts(before)) == paid_in_all(on_receipts(after))
  prove paid_in_all(before)
    == refunded_up_to(before, case.leg.booked.size)
      + paid_in_all(on_driving(before))
      + paid_in_all(on_receipts(before))
  prove paid_in_all(after)
    >= refunded_up_to(after, case.leg.booked.size)
      + paid_in_all(on_driving(after))
      + paid_in_all(on_receipts(after))
}

// The cents that these items refund of the fares of the first few crossings.
spec fn refunded_up_to(items: [Item], last: Int) -> Int {
  items.sum(item => if item.about is :fare(fare) and fare.crossing <= last {
    item.amount.units
  } else {
    0
  })
}

proof fn fares_pay_no_less(before: [Item], after: [Item], last: Int) {
  require every crossing: Int, part: Part, kind: Kind {
    keeps_refund(on_fare(before, crossing, part), on_fare(after, crossing, part), part, kind)
  }

  decreases last

  claim refunded_up_to(after, last) >= refunded_up_to(before, last)

  if last > 0 {
    fares_pay_no_less(before, after, last - 1)

    // Both awards are split the same way: by crossing, then by part, and then by kind.
    one_more_crossing(before, last)
    one_more_crossing(after, last)
    prove every part: Part { refunded(after, last, part) >= refunded(before, last, part) } by {
      kinds_pay_no_less(on_fare(before, last, part), on_fare(after, last, part), Kind.all.size)
      prove refunded(before, last, part)
        == paid_for_first(on_fare(before, last, part), Kind.all.size)
      prove refunded(after, last, part) == paid_for_first(on_fare(after, last, part), Kind.all.size)
    }
  }
}

proof fn one_more_crossing(items: [Item], last: Int) {
  claim refunded_up_to(items, last)
    == refunded_up_to(items, last - 1)
      + refunded(items, last, :passage)
      + refunded(items, last, :cabin)
      + refunded(items, last, :vehicle)
}

// The cents that are paid for the first few kinds.
spec fn paid_for_first(items: [Item], kinds: Int) -> Int {
  items.sum(item => if Int(item.kind) < kinds { item.amount.units } else { 0 })
}

proof fn kinds_pay_no_less(before: [Item], after: [Item], kinds: Int) {
  require 0 <= kinds <= Kind.all.size
  require every kind: Kind { paid_for(after, kind) >= paid_for(before, kind) }
  decreases kinds

  claim paid_for_first(after, kinds) >= paid_for_first(before, kinds)

  if kinds > 0 {
    kind = Kind.all[kinds - 1]
    kinds_pay_no_less(before, after, kinds - 1)

    // Each side adds what it pays for this kind.
    prove paid_for_first(before, kinds)
      == paid_for_first(before, kinds - 1) + paid_for(before, kind)
    prove paid_for_first(after, kinds) == paid_for_first(after, kinds - 1) + paid_for(after, kind)
  }
}
