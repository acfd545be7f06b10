// Lemmas and the terms of the invariants in refunds.stet.
part of refunds

spec fn refunds_only(items: [Item], about: FarePart) -> Bool {
  every item in items { item.about is :fare(fare) and fare == about }
}

spec fn is_in_order(grounds: [Ground]) -> Bool {
  every later in 0..grounds.size {
    every earlier in 0..later { Int(grounds[earlier].kind) < Int(grounds[later].kind) }
  }
}

spec fn share_in(grounds: [Ground], kind: Kind) -> Share {
  if grounds.first_where(ground => ground.kind == kind) is some(ground) {
    ground.share
  } else {
    nothing
  }
}

spec fn least_in(grounds: [Ground], kind: Kind) -> Int {
  if grounds.first_where(ground => ground.kind == kind) is some(ground) {
    ground.least.units
  } else {
    0
  }
}

spec fn takes_all(grounds: [Ground], excused: [Kind]) -> Bool {
  any ground in grounds { ground.share == everything and not excused.has(ground.kind) }
}

// The items cover the first `crossings` crossings and the first `parts` parts of the next one.
spec fn has_settled(items: [Item], leg: Leg, crossings: Int, parts: Int, in_full: Bool) -> Bool {
  every number: Int, part: Part {
    is_done = number <= crossings or (number == crossings + 1 and Int(part) < parts)
    most = if is_done { cents_paid(leg.booked, number, part) } else { 0 }
    refunded(items, number, part) <= most and (not in_full or refunded(items, number, part) == most)
  }
}

proof fn on_fare_after(items: [Item], added: [Item], about: FarePart, number: Int, part: Part) {
  require refunds_only(added, about)

  claim identical(
    on_fare(items + added, number, part),
    if number == about.crossing and part == about.part {
      on_fare(items, number, part) + added
    } else {
      on_fare(items, number, part)
    },
  )
}

// The cents paid for the first few parts of a crossing's fare.
spec fn first_parts(crossing: Crossing, parts: Int) -> Int {
  (if parts > 0 { crossing.passage_fare.units } else { 0 })
    + (if parts > 1 { crossing.cabin?.fare.units else 0 } else { 0 })
    + (if parts > 2 { crossing.vehicle_fare?.units else 0 } else { 0 })
}

// An excused refund leaves more of the fare for the kinds after it, so none of those gets less.
pub proof fn excuses_leave_more(
  refunds: [Item],
  case: Case,
  full: [Item],
  plain: Case,
  number: Int,
  part: Part,
  kind: Kind,
) {
  require plain.is_blameless(case),
    follow_excuses(refunds, case.excused()),
    follow_excuses(full, [])
  require every item in refunds + full { item.about is :fare(_) }
  require is_part_due(refunds, case, number, part), is_part_due(full, plain, number, part)
  decreases Int(kind)

  claim paid_before(refunds, kind) + paid_for(refunds, kind)
    <= paid_before(full, kind) + paid_for(full, kind)
  claim case.excuses(kind) or paid_for(refunds, kind) >= paid_for(full, kind)

  if Int(kind) > 0 {
    previous = Kind.all[Int(kind) - 1]
    excuses_leave_more(refunds, case, full, plain, number, part, previous)
    prove paid_before(refunds, kind) == paid_before(refunds, previous) + paid_for(refunds, previous)
    prove paid_before(full, kind) == paid_before(full, previous) + paid_for(full, previous)
  }

  prove paid_before(refunds, kind) <= paid_before(full, kind)
  prove paid_for(refunds, kind) == if case.excuses(kind) { 0 } else { worth_of(refunds, kind) }
  prove paid_for(full, kind) == worth_of(full, kind)
  facts.causes_change_no_fact(case, plain)
  share = share_due(case, number, part, kind)
  prove share == share_due(plain, number, part, kind)
  prove least_due(case, part, kind) == least_due(plain, part, kind)
  paid = cents_paid(case.leg.booked, number, part)
  money.more_leaves_more(paid - paid_before(refunds, kind), paid - paid_before(full, kind), share)
}

// The delay comes last, so what it takes changes no other refund of a fare.
pub proof fn least_raises_only_the_delay(
  before: [Item],
  case: Case,
  after: [Item],
  raised: Case,
  number: Int,
  part: Part,
  kind: Kind,
) {
  require raised.raises_least_of(case)
  require follow_excuses(before, case.excused()), follow_excuses(after, case.excused())
  require every item in before + after { item.about is :fare(_) }
  require is_part_due(before, case, number, part)
  require is_part_due(after, raised, number, part)
  decreases Int(kind)

  claim paid_for(after, kind) >= paid_for(before, kind)
  claim (kind is :delay and part is :passage)
    or (worth_of(after, kind) == worth_of(before, kind)
      and paid_for(after, kind) == paid_for(before, kind))
  claim Int(kind) > Int(Kind.delay) or paid_before(after, kind) == paid_before(before, kind)
  claim paid_before(after, kind) >= paid_before(before, kind)

  if Int(kind) > 0 {
    previous = Kind.all[Int(kind) - 1]
    least_raises_only_the_delay(before, case, after, raised, number, part, previous)
    prove paid_before(before, kind) == paid_before(before, previous) + paid_for(before, previous)
    prove paid_before(after, kind) == paid_before(after, previous) + paid_for(after, previous)
  }

  prove paid_for(before, kind) == if case.excuses(kind) { 0 } else { worth_of(before, kind) }
  prove paid_for(after, kind) == if case.excuses(kind) { 0 } else { worth_of(after, kind) }
  facts.least_changes_no_fact(case, raised)
  prove percent_due(raised) == percent_due(case)
  ships = ships_for(case.leg.traveled, number)
  prove value_given(raised.policy, ships) == value_given(case.policy, ships)
  if case.leg.booked.get(number - 1) is some(crossing) {
    prove cabin_share(raised.policy, crossing, ships) == cabin_share(case.policy, crossing, ships)
  }

  share = share_due(case, number, part, kind)
  prove share == share_due(raised, number, part, kind)
  least = least_due(case, part, kind)
  more = least_due(raised, part, kind)
  prove more >= least
  prove (kind is :delay and part is :passage) or (more == 0 and least == 0)
  prove Int(kind) <= Int(Kind.delay) or share == nothing
  prove Int(kind) <= Int(Kind.delay) or (worth_of(before, kind) == 0 and worth_of(after, kind) == 0)
}

pub proof fn only_booked_fares(items: [Item], case: Case) {
  require has_refunds_due(items, case)

  claim every item in items {
    if item.about is :fare(fare) { fare.crossing <= case.leg.booked.size }
  } by {
    if item.about is :fare(fare) { prove on_fare(items, fare.crossing, fare.part).size > 0 }
  }
}

// Only a crossing that no ship replaces is refunded as canceled, and a Leg's `where` does the rest.
pub proof fn due_cancels_nothing_sailed(items: [Item], case: Case) {
  require has_refunds_due(items, case)

  claim cancel_nothing_sailed(items, case.leg)

  if case.leg.traveled is :sailed(ships) {
    prove every number in 1..=case.leg.booked.size {
      every part: Part {
        worth_of(on_fare(items, number, part), :canceled) == 0
          or every ship in ships { not ship.replaces.has(number) }
      }
    } by {
      spec refunds = on_fare(items, number, part)
      prove is_part_due(refunds, case, number, part)
      if any ship in ships { ship.replaces.has(number) } {
        prove share_due(case, number, part, :canceled).part == 0
        prove least_due(case, part, :canceled) == 0
      }
    }
  }
}

// No refund is due on a leg that ran as booked.
pub proof fn none_due_as_booked(items: [Item], case: Case) {
  require case.leg.ran_as_booked(), has_refunds_due(items, case)

  claim every item in items { item.about is not :fare(_) or item.worth == 0 }

  prove every item in items { item.about is not :fare(_) or item.worth == 0 } by {
    if item.about is :fare(fare) {
      spec refunds = on_fare(items, fare.crossing, fare.part)
      part_not_due(refunds, case, fare.crossing, fare.part, item.kind)
    }
  }
}

proof fn part_not_due(refunds: [Item], case: Case, number: Int, part: Part, kind: Kind) {
  require case.leg.ran_as_booked()
  require is_part_due(refunds, case, number, part)

  claim worth_of(refunds, kind) <= 0

  if 1 <= number <= case.leg.booked.size and case.leg.traveled is :sailed(sailings) {
    spec ships = ships_for(case.leg.traveled, number)
    prove ships.has(sailings[number - 1])
    prove every ship in ships { ship == sailings[number - 1] }
    prove case.minutes_late() == 0
    prove percent_due(case) == 0
    prove cabin_share(case.policy, case.leg.booked[number - 1], ships).part == 0
    prove least_due(case, part, kind) == 0
    prove share_due(case, number, part, kind).part == 0
      or cents_paid(case.leg.booked, number, part) == 0
  }
}
