// Proves that a cause takes away only what it excuses, by comparing a party's award with the one
// that it would get with no causes. Nothing here runs.
import ./compensation { assess, has_driving_due }
import ./item { Item, Kind, follow_excuses, on_driving, on_fare, on_receipts, paid_for }
import ./journey { Leg, Name, Part, Party, Travelers }
import ./policy { Policy }
import ./receipts
import ./refunds
import ./roads

pub proof fn a_cause_takes_only_what_it_excuses(policy: Policy, party: Party, blameless: Party) {
  require blameless.travelers == party.travelers, blameless.outward.is_blameless(party.outward)
  require journey.are_blameless(blameless.return_leg, party.return_leg)

  spec waived = excused(policy, party.outward.causes, party.outward.causes)
  claim if assess(policy, party) returns award and assess(policy, blameless) returns full {
    keeps_the_rest(award.outward.items, full.outward.items, waived, policy, none)
  }

  claim if assess(policy, party) returns award
      and assess(policy, blameless) returns full
      and party.return_leg is some(back) {
    award.return_leg is some(after)
      and full.return_leg is some(before)
      and keeps_the_rest(
        after.items,
        before.items,
        excused(policy, party.outward.causes, back.causes),
        policy,
        party.outward,
      )
  }

  if assess(policy, party) returns award and assess(policy, blameless) returns full {
    prove award.outward.minutes_late == full.outward.minutes_late
    leg_keeps_the_rest(
      award.outward.items, full.outward.items, policy, party.outward, blameless.outward, none, none,
      award.outward.minutes_late, false, false, party.travelers, waived,
    )
    prove award.return_verdict == full.return_verdict
    if party.return_leg is some(back)
        and award.return_leg is some(after)
        and full.return_leg is some(before)
        and blameless.return_leg is some(plain) {
      roads.causes_change_no_road(policy, party.outward, blameless.outward, false)
      prove after.minutes_late == before.minutes_late
      leg_keeps_the_rest(
        after.items,
        before.items,
        policy,
        back,
        plain,
        party.outward,
        blameless.outward,
        after.minutes_late,
        award.return_verdict is not some(:still_useful),
        roads.ends_stranded(party.outward),
        party.travelers,
        excused(policy, party.outward.causes, back.causes),
      )
    }
  }
}

// The kinds that are excused on a leg. Only the outward leg's causes can excuse a pointless return.
pub spec fn excused(policy: Policy, outward_causes: [Name], causes: [Name]) -> [Kind] {
  Kind.all.filter(
    kind => policy.excuses(if kind is :pointless_return { outward_causes } else { causes }, kind)
  )
}

// A kind that isn't excused pays at least what it does in `full` for each part of each fare, and
// the same for driving and for each receipt, unless `earlier` left it more of a date's allowance.
spec fn keeps_the_rest(
  items: [Item],
  full: [Item],
  waived: [Kind],
  policy: Policy,
  earlier: Leg?,
) -> Bool {
  opaque
  every kind: Kind {
    keeps_fares = every crossing: Int, part: Part {
      paid_for(on_fare(items, crossing, part), kind)
        >= paid_for(on_fare(full, crossing, part), kind)
    }

    keeps_driving = paid_for(on_driving(items), kind) == paid_for(on_driving(full), kind)
    keeps_receipts =
      receipts.pay_the_same(on_receipts(items), on_receipts(full), kind, policy, earlier)
    waived.has(kind) or (keeps_fares and keeps_driving and keeps_receipts)
  }
}

proof fn leg_keeps_the_rest(
  items: [Item],
  full: [Item],
  policy: Policy,
  leg: Leg,
  plain: Leg,
  earlier: Leg?,
  plain_earlier: Leg?,
  minutes_late: Size?,
  is_pointless: Bool,
  is_stranded: Bool,
  travelers: Travelers,
  waived: [Kind],
) {
  require plain.is_blameless(leg), journey.are_blameless(plain_earlier, earlier)
  require follow_excuses(items, waived), follow_excuses(full, [])
  require refunds.has_refunds_due(items, policy, leg, travelers, minutes_late, is_pointless)
  require refunds.has_refunds_due(full, policy, plain, travelers, minutes_late, is_pointless)
  require has_driving_due(items, policy, leg, is_stranded)
  require has_driving_due(full, policy, plain, is_stranded)
  require receipts.are_repaid(
    on_receipts(items),
    policy,
    leg,
    earlier,
    minutes_late,
    roads.needs_transport(leg, is_stranded),
    travelers,
  )
  require receipts.are_repaid(
    on_receipts(full),
    policy,
    plain,
    plain_earlier,
    minutes_late,
    roads.needs_transport(plain, is_stranded),
    travelers,
  )

  claim keeps_the_rest(items, full, waived, policy, earlier)

  roads.causes_change_no_road(policy, leg, plain, is_stranded)
  prove every kind: Kind, crossing: Int, part: Part {
    if not waived.has(kind) {
      paid_for(on_fare(items, crossing, part), kind)
        >= paid_for(on_fare(full, crossing, part), kind)
    }
  } by {
    refunds.excuses_leave_more(
      on_fare(items, crossing, part),
      on_fare(full, crossing, part),
      policy,
      leg,
      plain,
      travelers,
      minutes_late,
      is_pointless,
      crossing,
      part,
      waived,
      kind,
    )
  }

  prove every kind: Kind {
    if not waived.has(kind) {
      paid_for(on_driving(items), kind) == paid_for(on_driving(full), kind)
    }
  }

  prove every kind: Kind {
    if not waived.has(kind) {
      receipts.pay_the_same(on_receipts(items), on_receipts(full), kind, policy, earlier)
    }
  } by {
    receipts.excuses_change_no_other(
      on_receipts(items),
      on_receipts(full),
      policy,
      leg,
      plain,
      earlier,
      plain_earlier,
      minutes_late,
      roads.needs_transport(leg, is_stranded),
      travelers,
      waived,
      kind,
    )
  }
}
