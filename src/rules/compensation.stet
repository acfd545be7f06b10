// What the claims of compensation.stet say about extra driving, and about when it may fail.
part of compensation

// The party's award takes this entry, and the policy lacks it.
spec fn is_missing(policy: Policy, party: Party, entry: NotInPolicy) -> Bool {
  policy.lacks(entry)
    and (needs(outward_case(policy, party), entry)
      or (party.return_leg is some(back) and needs(return_case(policy, party, back), entry)))
}

spec fn needs(case: Case, entry: NotInPolicy) -> Bool {
  facts.needs(case.leg, entry) or items_need(case, entry)
}

spec fn items_need(case: Case, entry: NotInPolicy) -> Bool {
  refunds.needs(case.leg, entry)
    or roads.needs(case.policy, case.leg, case.vehicle_left_behind(), entry)
}

// The journey's costs fit in 64 bits when they're added up, and so do its vouchers and each leg's
// kilometers. It doesn't matter how generous the policy's limits are.
spec fn figures_fit(policy: Policy, party: Party) -> Bool {
  out = outward_case(policy, party)
  (back_costs, back_km) = if party.return_leg is some(back) {
    home = return_case(policy, party, back)
    (costs(home), km_in_all(home))
  } else {
    (0, 0)
  }

  fits(costs(out) + back_costs)
    and fits(party.vouchers.sum(voucher => voucher.amount.units))
    and fits(km_in_all(out))
    and fits(back_km)
}

// The leg's fares, receipts and extra driving, in cents.
spec fn costs(case: Case) -> Int {
  opaque

  claim result >= driving_due(case) >= 0

  refunds.whole_fare(case.leg.booked) + journey.spent(case.leg.receipts) + driving_due(case)
}

spec fn km_in_all(case: Case) -> Int {
  roads.km_in_all(case.policy, case.leg, case.vehicle_left_behind())
}

spec fn km_due(case: Case) -> Int {
  roads.km_due(case.policy, case.leg, case.vehicle_left_behind())
}

spec fn driving_due(case: Case) -> Int {
  money.nearest(case.policy.driving_per_km.units, km_due(case), 100)
}

// Extra driving has one item, at the policy's rate, unless it's worth nothing.
pub spec fn has_driving_due(items: [Item], case: Case) -> Bool {
  km = km_due(case)
  cents = driving_due(case)
  listed = on_driving(items)
  listed.size == (if cents == 0 { 0 } else { 1 }) and every item in listed {
    item.kind is :driving
      and item.about is :extra_km(stated)
      and stated == km
      and item.worth.units == cents
  }
}

// The items have all that's due for the leg's fares, driving and receipts, less what's excused.
pub spec fn are_due(items: [Item], case: Case) -> Bool {
  follow_excuses(items, case.excused())
    and refunds.has_refunds_due(items, case)
    and has_driving_due(items, case)
    and receipts.are_repaid(on_receipts(items), case)
}
