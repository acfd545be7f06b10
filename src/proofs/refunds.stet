// Lemmas and the terms of the invariants in refunds.stet.
part of refunds

spec fn refunds_only(items: [Item], about: FarePart) -> Bool {
  every item in items { item.about is :fare(fare) and fare == about }
}

spec fn is_in_order(grounds: [Ground]) -> Bool {
  every later in 0..grounds.size {
    every earlier in 0..later { Int(grounds[earlier].kind) < Int(grounds[later].kind) }
  }
}

spec fn share_in(grounds: [Ground], kind: Kind) -> Share {
  if grounds.first_where(ground => ground.kind == kind) is some(ground) {
    ground.share
  } else {
    nothing
  }
}

spec fn least_in(grounds: [Ground], kind: Kind) -> Int {
  if grounds.first_where(ground => ground.kind == kind) is some(ground) {
    ground.least.units
  } else {
    0
  }
}

spec fn takes_all(grounds: [Ground], excused: [Kind]) -> Bool {
  any ground in grounds { ground.share == everything and not excused.has(ground.kind) }
}

// The items cover the first `crossings` crossings and the first `parts` parts of the next one.
spec fn has_settled(items: [Item], leg: Leg, crossings: Int, parts: Int, in_full: Bool) -> Bool {
  every number: Int, part: Part {
    is_done = number <= crossings or (number == crossings + 1 and Int(part) < parts)
    most = if is_done { cents_paid(leg.booked, number, part) } else { 0 }
    refunded(items, number, part) <= most and (not in_full or refunded(items, number, part) == most)
  }
}

proof fn on_fare_after(items: [Item], added: [Item], about: FarePart, number: Int, part: Part) {
  require refunds_only(added, about)

  claim identical(
    on_fare(items + added, number, part),
    if number == about.crossing and part == about.part {
      on_fare(items, number, part) + added
    } else {
      on_fare(items, number, part)
    },
  )
}

// The cents paid for the first few parts of a crossing's fare.
spec fn first_parts(crossing: Crossing, parts: Int) -> Int {
  (if parts > 0 { crossing.passage_fare.units } else { 0 })
    + (if parts > 1 { crossing.cabin?.fare.units else 0 } else { 0 })
    + (if parts > 2 { crossing.vehicle_fare?.units else 0 } else { 0 })
}

// An excused refund leaves more of the fare for the kinds after it, so none of those gets less.
pub proof fn excuses_leave_more(
  refunds: [Item],
  full: [Item],
  policy: Policy,
  leg: Leg,
  plain: Leg,
  travelers: Travelers,
  minutes_late: Size?,
  is_pointless: Bool,
  number: Int,
  part: Part,
  excused: [Kind],
  kind: Kind,
) {
  require plain.has_facts_of(leg), follow_excuses(refunds, excused), follow_excuses(full, [])
  require every item in refunds + full { item.about is :fare(_) }
  require is_part_due(refunds, policy, leg, travelers, minutes_late, is_pointless, number, part)
  require is_part_due(full, policy, plain, travelers, minutes_late, is_pointless, number, part)
  decreases Int(kind)

  claim paid_before(refunds, kind) + paid_for(refunds, kind)
    <= paid_before(full, kind) + paid_for(full, kind)
  claim excused.has(kind) or paid_for(refunds, kind) >= paid_for(full, kind)

  if Int(kind) > 0 {
    previous = Kind.all[Int(kind) - 1]
    excuses_leave_more(
      refunds, full, policy, leg, plain, travelers, minutes_late, is_pointless, number, part,
      excused, previous,
    )
    prove paid_before(refunds, kind) == paid_before(refunds, previous) + paid_for(refunds, previous)
    prove paid_before(full, kind) == paid_before(full, previous) + paid_for(full, previous)
  }

  prove paid_before(refunds, kind) <= paid_before(full, kind)
  prove paid_for(refunds, kind) == if excused.has(kind) { 0 } else { worth_of(refunds, kind) }
  prove paid_for(full, kind) == worth_of(full, kind)
  share = share_due(policy, leg, minutes_late, is_pointless, number, part, kind)
  prove share == share_due(policy, plain, minutes_late, is_pointless, number, part, kind)
  prove least_due(policy, leg, travelers, minutes_late, part, kind)
    == least_due(policy, plain, travelers, minutes_late, part, kind)
  paid = cents_paid(leg.booked, number, part)
  money.more_leaves_more(paid - paid_before(refunds, kind), paid - paid_before(full, kind), share)
}

// The delay comes last, so what it takes changes no other refund of a fare.
pub proof fn least_raises_only_the_delay(
  before: [Item],
  after: [Item],
  policy: Policy,
  raised: Policy,
  leg: Leg,
  travelers: Travelers,
  minutes_late: Size?,
  is_pointless: Bool,
  number: Int,
  part: Part,
  excused: [Kind],
  kind: Kind,
) {
  require raised.raises_least_of(policy)
  require follow_excuses(before, excused), follow_excuses(after, excused)
  require every item in before + after { item.about is :fare(_) }
  require is_part_due(before, policy, leg, travelers, minutes_late, is_pointless, number, part)
  require is_part_due(after, raised, leg, travelers, minutes_late, is_pointless, number, part)
  decreases Int(kind)

  claim paid_for(after, kind) >= paid_for(before, kind)
  claim (kind is :delay and part is :passage)
    or (worth_of(after, kind) == worth_of(before, kind)
      and paid_for(after, kind) == paid_for(before, kind))
  claim Int(kind) > Int(Kind.delay) or paid_before(after, kind) == paid_before(before, kind)
  claim paid_before(after, kind) >= paid_before(before, kind)

  if Int(kind) > 0 {
    previous = Kind.all[Int(kind) - 1]
    least_raises_only_the_delay(
      before, after, policy, raised, leg, travelers, minutes_late, is_pointless, number, part,
      excused, previous,
    )
    prove paid_before(before, kind) == paid_before(before, previous) + paid_for(before, previous)
    prove paid_before(after, kind) == paid_before(after, previous) + paid_for(after, previous)
  }

  prove paid_for(before, kind) == if excused.has(kind) { 0 } else { worth_of(before, kind) }
  prove paid_for(after, kind) == if excused.has(kind) { 0 } else { worth_of(after, kind) }
  prove raised.best_percent(booked_minutes(leg.booked), minutes_late else 0)
    == policy.best_percent(booked_minutes(leg.booked), minutes_late else 0)
  ships = ships_for(leg.traveled, number)
  prove value_given(raised, ships) == value_given(policy, ships)
  if leg.booked.get(number - 1) is some(crossing) {
    prove cabin_share(raised, crossing, ships) == cabin_share(policy, crossing, ships)
  }

  share = share_due(policy, leg, minutes_late, is_pointless, number, part, kind)
  prove share == share_due(raised, leg, minutes_late, is_pointless, number, part, kind)
  least = least_due(policy, leg, travelers, minutes_late, part, kind)
  more = least_due(raised, leg, travelers, minutes_late, part, kind)
  prove more >= least
  prove (kind is :delay and part is :passage) or (more == 0 and least == 0)
  prove Int(kind) <= Int(Kind.delay) or share == nothing
  prove Int(kind) <= Int(Kind.delay) or (worth_of(before, kind) == 0 and worth_of(after, kind) == 0)
}

pub proof fn only_booked_fares(
  items: [Item],
  policy: Policy,
  leg: Leg,
  travelers: Travelers,
  minutes_late: Size?,
  is_pointless: Bool,
) {
  require has_refunds_due(items, policy, leg, travelers, minutes_late, is_pointless)

  claim every item in items {
    if item.about is :fare(fare) { fare.crossing <= leg.booked.size }
  } by {
    if item.about is :fare(fare) { prove on_fare(items, fare.crossing, fare.part).size > 0 }
  }
}

// Only a crossing that no ship replaces is refunded as canceled, and a Leg's `where` does the rest.
pub proof fn due_cancels_nothing_sailed(
  items: [Item],
  policy: Policy,
  leg: Leg,
  travelers: Travelers,
  minutes_late: Size?,
  is_pointless: Bool,
) {
  require has_refunds_due(items, policy, leg, travelers, minutes_late, is_pointless)

  claim cancel_nothing_sailed(items, leg)

  if leg.traveled is :sailed(ships) {
    prove every number in 1..=leg.booked.size {
      every part: Part {
        worth_of(on_fare(items, number, part), :canceled) == 0
          or every ship in ships { not ship.replaces.has(number) }
      }
    } by {
      spec refunds = on_fare(items, number, part)
      prove is_part_due(refunds, policy, leg, travelers, minutes_late, is_pointless, number, part)
      if any ship in ships { ship.replaces.has(number) } {
        prove share_due(policy, leg, minutes_late, is_pointless, number, part, :canceled).part == 0
        prove least_due(policy, leg, travelers, minutes_late, part, :canceled) == 0
      }
    }
  }
}

// No refund is due on a leg that ran as booked.
pub proof fn none_due_as_booked(
  items: [Item],
  policy: Policy,
  leg: Leg,
  travelers: Travelers,
  is_pointless: Bool,
) {
  require leg.ran_as_booked(), has_refunds_due(items, policy, leg, travelers, 0, is_pointless)

  claim every item in items { item.about is not :fare(_) or item.worth == 0 }

  prove every item in items { item.about is not :fare(_) or item.worth == 0 } by {
    if item.about is :fare(fare) {
      spec refunds = on_fare(items, fare.crossing, fare.part)
      part_not_due(
        refunds, policy, leg, travelers, is_pointless, fare.crossing, fare.part, item.kind,
      )
    }
  }
}

proof fn part_not_due(
  refunds: [Item],
  policy: Policy,
  leg: Leg,
  travelers: Travelers,
  is_pointless: Bool,
  number: Int,
  part: Part,
  kind: Kind,
) {
  require leg.ran_as_booked()
  require is_part_due(refunds, policy, leg, travelers, 0, is_pointless, number, part)

  claim worth_of(refunds, kind) <= 0

  if 1 <= number <= leg.booked.size and leg.traveled is :sailed(sailings) {
    spec ships = ships_for(leg.traveled, number)
    prove ships.has(sailings[number - 1])
    prove every ship in ships { ship == sailings[number - 1] }
    prove policy.best_percent(booked_minutes(leg.booked), 0) == 0
    prove cabin_share(policy, leg.booked[number - 1], ships).part == 0
    prove least_due(policy, leg, travelers, 0, part, kind) == 0
    prove share_due(policy, leg, 0, is_pointless, number, part, kind).part == 0
      or cents_paid(leg.booked, number, part) == 0
  }
}
