// What the claims of refunds.stet say: the refunds that are due, and the grades that they take.
part of refunds

// No part of any crossing's fare is refunded for more than was paid, and a crossing that wasn't
// booked isn't refunded at all.
pub spec fn is_within_fares(items: [Item], leg: Leg) -> Bool {
  every number: Int, part: Part {
    refunded(items, number, part) <= cents_paid(leg.booked, number, part)
  }
}

// If any of a crossing's cabin or vehicle fare is refunded, each ship that replaced it said whether
// that was provided.
pub spec fn rest_on_no_omission(items: [Item], leg: Leg) -> Bool {
  :sailed(ships) = leg.traveled else return true
  every ship in ships {
    every number in ship.replaces {
      (refunded(items, number, :cabin) == 0 or ship.cabin_grade is not none)
        and (refunded(items, number, :vehicle) == 0 or ship.carried_vehicle is not none)
    }
  }
}

// If a crossing is refunded as canceled, any ship that sailed between its ports was making another
// crossing that was booked between them.
pub spec fn cancel_nothing_sailed(items: [Item], leg: Leg) -> Bool {
  :sailed(ships) = leg.traveled else return true
  every number in 1..=leg.booked.size {
    every part: Part {
      worth_of(on_fare(items, number, part), :canceled) == 0 or every ship in ships {
        not has_ports_of(leg.booked, ship, number) or any other in ship.replaces {
          other != number and has_ports_of(leg.booked, ship, other)
        }
      }
    }
  }
}

pub spec fn is_whole_fare(items: [Item], leg: Leg) -> Bool {
  every number: Int, part: Part {
    refunded(items, number, part) == cents_paid(leg.booked, number, part)
  }
}

// The leg was canceled, or was pointless and not sailed, and that isn't excused.
pub spec fn is_owed_in_full(case: Case) -> Bool {
  (case.leg.traveled is :canceled and not case.excuses(:canceled))
    or (case.leg.traveled is not :sailed(_)
      and case.is_pointless()
      and not case.excuses(:pointless_return))
}

pub spec fn whole_fare(booked: [Crossing]) -> Int {
  booked.sum(
    crossing => crossing.passage_fare.units
      + (crossing.cabin?.fare.units else 0)
      + (crossing.vehicle_fare?.units else 0)
  )
}

spec fn cents_paid(booked: [Crossing], number: Int, part: Part) -> Int {
  if number < 1 or number > booked.size { return 0 }
  crossing = booked[number - 1]
  match part {
    :passage => crossing.passage_fare.units
    :cabin => if crossing.cabin is some(cabin) { cabin.fare.units } else { 0 }
    :vehicle => if crossing.vehicle_fare is some(fare) { fare.units } else { 0 }
  }
}

// Each kind of refund is worth what's due out of the fare that the kinds before it left.
pub spec fn has_refunds_due(items: [Item], case: Case) -> Bool {
  every number: Int, part: Part {
    is_part_due(on_fare(items, number, part), case, number, part)
  }
}

spec fn is_part_due(refunds: [Item], case: Case, number: Int, part: Part) -> Bool {
  opaque
  if number < 1 or number > case.leg.booked.size { return refunds.size == 0 }
  every kind: Kind {
    left = cents_paid(case.leg.booked, number, part) - paid_before(refunds, kind)
    share = share_due(case, number, part, kind)
    least = least_due(case, part, kind)
    worth_of(refunds, kind) == worth_due(left, share, least)
  }
}

// A share of what's left of a fare, raised to `least`, and never more than what's left.
spec fn worth_due(left: Int, share: Share, least: Int) -> Int {
  opaque

  claim if left >= 0 and share.part == 0 and least == 0 { result == 0 }

  min(max(nearest(left, share.part, share.whole), least), left)
}

// Only a passage fare has a least refund, for a delay that earns a percentage.
spec fn least_due(case: Case, part: Part, kind: Kind) -> Int {
  opaque

  claim result >= 0

  is_earned = case.leg.traveled is not :unused and earns_a_percentage(case)
  if kind is :delay and part is :passage and is_earned {
    case.policy.min_delay_refund.units * case.travelers
  } else {
    0
  }
}

pub spec fn earns_a_percentage(case: Case) -> Bool { percent_due(case) > 0 }

spec fn percent_due(case: Case) -> Int {
  case.policy.best_percent(booked_minutes(case.leg.booked), case.minutes_late() else 0)
}

// The share that one kind of compensation earns of one part of a crossing's fare.
spec fn share_due(case: Case, number: Int, part: Part, kind: Kind) -> Share {
  opaque
  crossing = case.leg.booked.get(number - 1) else return nothing
  ships = ships_for(case.leg.traveled, number)
  match kind {
    :pointless_return if case.is_pointless() and case.leg.traveled is not :sailed(_) => everything
    _ if case.leg.traveled is :unused => nothing
    :canceled if ships.size == 0 => everything
    :cabin if part is :cabin => cabin_share(case.policy, crossing, ships)
    :vehicle
      if part is :vehicle
        and (ships.size == 0 or any ship in ships { ship.carried_vehicle != true }) => everything
    :delay => Share { part: percent_due(case), whole: 100 }
    else => nothing
  }
}

spec fn ships_for(traveled: Traveled, number: Int) -> [Sailing] {
  :sailed(sailings) = traveled else return []
  sailings.filter(sailing => any replaced in sailing.replaces { replaced == number })
}

spec fn booked_minutes(booked: Crossings) -> Int {
  (booked[booked.size - 1].arrives.micros() - booked[0].departs.micros()).floor_div(60_000_000)
}

spec fn cabin_share(policy: Policy, crossing: Crossing, ships: [Sailing]) -> Share {
  opaque
  booked = policy.listed_value(crossing.cabin?.grade)
  given = value_given(policy, ships)
  if given < booked { Share { part: booked - given, whole: booked } } else { nothing }
}

// Unless the leg was unused, its refunds take the grade of each booked cabin, and of the cabins on
// the ships that replaced that crossing.
pub spec fn needs(leg: Leg, entry: NotInPolicy) -> Bool {
  entry is :cabin_grade(grade) and leg.traveled is not :unused and any at, crossing in leg.booked {
    compares(crossing, ships_for(leg.traveled, at + 1), grade)
  }
}

spec fn compares(crossing: Crossing, ships: [Sailing], grade: Name) -> Bool {
  crossing.cabin is some(cabin)
    and (cabin.grade == grade or any ship in ships { ship.cabin_grade == some(some(grade)) })
}

// The value of the cabin on the ship that it's judged on, or 0 if there was no ship.
spec fn value_given(policy: Policy, sailings: [Sailing]) -> Int {
  claim result >= 0

  judged = sailings.first_where(sailing => {
    is_longest_and_worst(
      policy,
      sailings,
      length_of(sailing),
      policy.listed_value(sailing.cabin_grade else none),
    )
  })

  if judged is some(sailing) { policy.listed_value(sailing.cabin_grade else none) } else { 0 }
}

spec fn is_longest_and_worst(policy: Policy, sailings: [Sailing], length: Int, value: Int) -> Bool {
  every other in sailings {
    length_of(other) < length
      or (length_of(other) == length and policy.listed_value(other.cabin_grade else none) >= value)
  }
}

spec fn length_of(sailing: Sailing) -> Int { sailing.arrives.micros() - sailing.departs.micros() }
