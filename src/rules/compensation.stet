// What the claims of compensation.stet say about extra driving, and about when it may fail.
part of compensation

// The party's award takes this entry, and the policy lacks it.
spec fn is_missing(policy: Policy, party: Party, entry: NotInPolicy) -> Bool {
  policy.lacks(entry)
    and (needs(policy, party.outward, false, entry)
      or (party.return_leg is some(back)
        and needs(policy, back, roads.ends_stranded(party.outward), entry)))
}

spec fn needs(policy: Policy, leg: Leg, is_stranded: Bool, entry: NotInPolicy) -> Bool {
  (entry is :cause(cause) and leg.causes.has(cause))
    or measures_with(policy, leg, is_stranded, entry)
}

spec fn measures_with(policy: Policy, leg: Leg, is_stranded: Bool, entry: NotInPolicy) -> Bool {
  delay.needs(leg, entry)
    or refunds.needs(leg, entry)
    or roads.needs(policy, leg, is_stranded, entry)
}

// The journey's costs fit in 64 bits when they're added up, and so do its vouchers and each leg's
// kilometers. It doesn't matter how generous the policy's limits are.
spec fn figures_fit(policy: Policy, party: Party) -> Bool {
  is_stranded = roads.ends_stranded(party.outward)
  (back_costs, back_km) = if party.return_leg is some(back) {
    (costs(policy, back, is_stranded), roads.km_in_all(policy, back, is_stranded))
  } else {
    (0, 0)
  }

  fits(costs(policy, party.outward, false) + back_costs)
    and fits(party.vouchers.sum(voucher => voucher.amount.units))
    and fits(roads.km_in_all(policy, party.outward, false))
    and fits(back_km)
}

// The leg's fares, receipts and extra driving, in cents.
spec fn costs(policy: Policy, leg: Leg, is_stranded: Bool) -> Int {
  opaque

  claim result >= driving_due(policy, leg, is_stranded) >= 0

  refunds.whole_fare(leg.booked)
    + receipts.spent(leg.receipts)
    + driving_due(policy, leg, is_stranded)
}

spec fn driving_due(policy: Policy, leg: Leg, is_stranded: Bool) -> Int {
  money.nearest(policy.driving_per_km.units, roads.km_due(policy, leg, is_stranded), 100)
}

// Extra driving has one item, at the policy's rate, unless it's worth nothing.
pub spec fn has_driving_due(items: [Item], policy: Policy, leg: Leg, is_stranded: Bool) -> Bool {
  km = roads.km_due(policy, leg, is_stranded)
  cents = driving_due(policy, leg, is_stranded)
  listed = on_driving(items)
  listed.size == (if cents == 0 { 0 } else { 1 }) and every item in listed {
    item.kind is :driving
      and item.about is :extra_km(stated)
      and stated == km
      and item.worth.units == cents
  }
}
