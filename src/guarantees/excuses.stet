// Proves that a cause takes away only what it excuses, by comparing a party's award with the one
// that it would get with no causes. Nothing here runs.
import ../compensation { are_due, assess }
import ../dated { Account }
import ../facts { Case, outward_case, return_case }
import ../item { Item, Kind, follow_excuses, kind_of, on_driving, on_fare, on_receipts, paid_for }
import ../journey { Expense, Part, Party }
import ../policy { Policy }
import ../receipts
import ../refunds
import ../roads

pub proof fn a_cause_takes_only_what_it_excuses(policy: Policy, party: Party, blameless: Party) {
  require blameless.travelers == party.travelers, blameless.outward.is_blameless(party.outward)
  require journey.are_blameless(blameless.return_leg, party.return_leg)

  claim if assess(policy, party) returns award and assess(policy, blameless) returns full {
    keeps_the_rest(award.outward.items, full.outward.items, outward_case(policy, party))
  }

  claim if assess(policy, party) returns award
      and assess(policy, blameless) returns full
      and party.return_leg is some(back) {
    award.return_leg is some(after)
      and full.return_leg is some(before)
      and keeps_the_rest(after.items, before.items, return_case(policy, party, back))
  }

  if assess(policy, party) returns award and assess(policy, blameless) returns full {
    leg_keeps_the_rest(
      award.outward.items,
      outward_case(policy, party),
      full.outward.items,
      outward_case(policy, blameless),
    )
    if party.return_leg is some(back)
        and award.return_leg is some(after)
        and full.return_leg is some(before)
        and blameless.return_leg is some(plain) {
      leg_keeps_the_rest(
        after.items,
        return_case(policy, party, back),
        before.items,
        return_case(policy, blameless, plain),
      )
    }
  }
}

// A kind that isn't excused pays at least what it does in `full` for each part of each fare, and
// the same for driving and for each receipt, unless the outward leg left it more of a date's
// allowance.
spec fn keeps_the_rest(items: [Item], full: [Item], case: Case) -> Bool {
  opaque
  keeps_fares_and_driving = every kind: Kind {
    keeps_fares = every crossing: Int, part: Part {
      paid_for(on_fare(items, crossing, part), kind)
        >= paid_for(on_fare(full, crossing, part), kind)
    }

    keeps_driving = paid_for(on_driving(items), kind) == paid_for(on_driving(full), kind)
    case.excuses(kind) or (keeps_fares and keeps_driving)
  }

  keeps_fares_and_driving and every expense: Expense {
    case.excuses(kind_of(expense))
      or receipts.pay_the_same(on_receipts(items), on_receipts(full), Account { case, expense })
  }
}

proof fn leg_keeps_the_rest(items: [Item], case: Case, full: [Item], plain: Case) {
  require plain.is_blameless(case), are_due(items, case), are_due(full, plain)

  claim keeps_the_rest(items, full, case)

  facts.causes_change_no_fact(case, plain)
  roads.causes_change_no_road(case.policy, case.leg, plain.leg, case.vehicle_left_behind())
  prove follow_excuses(full, [])
  prove every kind: Kind, crossing: Int, part: Part {
    if not case.excuses(kind) {
      paid_for(on_fare(items, crossing, part), kind)
        >= paid_for(on_fare(full, crossing, part), kind)
    }
  } by {
    refunds.excuses_leave_more(
      on_fare(items, crossing, part),
      case,
      on_fare(full, crossing, part),
      plain,
      crossing,
      part,
      kind,
    )
  }

  prove every kind: Kind {
    if not case.excuses(kind) {
      paid_for(on_driving(items), kind) == paid_for(on_driving(full), kind)
    }
  }

  prove every expense: Expense {
    if not case.excuses(kind_of(expense)) {
      receipts.pay_the_same(on_receipts(items), on_receipts(full), Account { case, expense })
    }
  } by {
    receipts.excuses_change_no_other(on_receipts(items), case, on_receipts(full), plain, expense)
  }
}
