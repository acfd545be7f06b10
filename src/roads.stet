// The roads that a party had to cover because its ports were changed.
import ./journey { Crossings, Leg, Name, Sailing }
import ./money { Count, TooLarge, fits }
import ./policy { NotInPolicy, Policy }

data Stretch { from_port: Name, to_port: Name, is_driven: Bool }

// What `booked_stretches` returns.
spec fn booked_route(leg: Leg) -> [Stretch] {
  opaque
  range_list(1, leg.booked.size)
    .map(at => booked_before(leg.booked, at))
    .filter(stretch => stretch.from_port != stretch.to_port)
}

spec fn booked_before(booked: Crossings, at: Int) -> Stretch {
  before = booked.get(at - 1) else booked[0]
  next = booked.get(at) else booked[0]
  Stretch {
    from_port: before.to_port,
    to_port: next.from_port,
    is_driven: before.vehicle_fare is not none,
  }
}

// What `traveled_stretches` returns.
spec fn traveled_route(leg: Leg, sailings: [Sailing]) -> [Stretch] {
  opaque
  range_list(0, sailings.size + 1)
    .map(at => traveled_before(leg.booked, sailings, at))
    .filter(stretch => stretch.from_port != stretch.to_port)
}

// The road to the ship at this position, or after the last ship, to the booked destination.
spec fn traveled_before(booked: Crossings, sailings: [Sailing], at: Int) -> Stretch {
  to_port = sailings.get(at)?.from_port else booked[booked.size - 1].to_port
  if sailings.get(at - 1) is some(ship) {
    has_vehicle = any crossing in booked { crossing.vehicle_fare is not none }
    Stretch { from_port: ship.to_port, to_port, is_driven: has_vehicle and ship.carried_vehicle }
  } else {
    Stretch {
      from_port: booked[0].from_port,
      to_port,
      is_driven: booked[0].vehicle_fare is not none,
    }
  }
}

// A road that the policy lacks counts as 0. If it would matter, `extra_km` fails.
spec fn listed_km(policy: Policy, stretch: Stretch) -> Int {
  opaque

  claim result >= 0

  if stretch.is_driven and policy.listed_road(stretch.from_port, stretch.to_port) is some(road) {
    road.km
  } else {
    0
  }
}

spec fn route_km(policy: Policy, route: [Stretch]) -> Int {
  route.sum(stretch => listed_km(policy, stretch))
}

// All that the party drove, less all that it would have driven on the booked route.
pub spec fn km_due(policy: Policy, leg: Leg) -> Int {
  opaque
  :sailed(sailings) = leg.traveled else return 0
  max(route_km(policy, traveled_route(leg, sailings)) - route_km(policy, booked_route(leg)), 0)
}

// All that the party drove, and all that it was booked to drive.
pub spec fn km_in_all(policy: Policy, leg: Leg) -> Int {
  opaque

  :sailed(sailings) = leg.traveled else return 0
  route_km(policy, traveled_route(leg, sailings)) + route_km(policy, booked_route(leg))
}

// How many more times the party covered a road than it was booked to. It's negative for a road that
// the party was spared.
spec fn times_added(leg: Leg, stretch: Stretch) -> Int {
  :sailed(sailings) = leg.traveled else return 0
  traveled_route(leg, sailings).count_of(stretch) - booked_route(leg).count_of(stretch)
}

// Extra driving takes each new road that was driven. If those have any length, it also takes each
// road that the party was spared from driving.
pub spec fn needs(policy: Policy, leg: Leg, entry: NotInPolicy) -> Bool {
  :road(from_port, to_port) = entry else return false
  times = times_added(leg, Stretch { from_port, to_port, is_driven: true })
  times > 0
    or (times < 0 and any stretch: Stretch {
      times_added(leg, stretch) > 0 and listed_km(policy, stretch) > 0
    })
}

// What `is_left_on_foot` returns.
pub spec fn needs_transport(leg: Leg) -> Bool {
  opaque
  :sailed(sailings) = leg.traveled else return false
  left_vehicle = any sailing in sailings {
    not sailing.carried_vehicle
      and any number in sailing.replaces { leg.booked.get(number - 1)?.vehicle_fare is not none }
  }

  left_vehicle or any stretch: Stretch { not stretch.is_driven and times_added(leg, stretch) > 0 }
}

// The roads between the booked crossings, as on a route that crosses a country between two ships.
fn booked_stretches(leg: Leg) -> List<Stretch> {
  claim result == booked_route(leg)

  var stretches = List<Stretch>()
  for at in 1..leg.booked.size {
    invariant stretches == range_list(1, at).map(each => booked_before(leg.booked, each))

    before = leg.booked[at - 1]
    stretches.push(Stretch {
      from_port: before.to_port,
      to_port: leg.booked[at].from_port,
      is_driven: before.vehicle_fare is not none,
    })
  }

  stretches.filter(stretch => stretch.from_port != stretch.to_port)
}

// The roads from the booked port of departure to the booked destination. A party drives one if its
// vehicle got that far.
fn traveled_stretches(leg: Leg, sailings: [Sailing]) -> List<Stretch> {
  claim result == traveled_route(leg, sailings)

  has_vehicle = leg.booked.any(crossing => crossing.vehicle_fare is not none)
  var stretches = List<Stretch>()
  var from_port = leg.first_crossing().from_port
  var is_driven = leg.first_crossing().vehicle_fare is not none
  for at, sailing in sailings {
    invariant stretches
      == range_list(0, at).map(each => traveled_before(leg.booked, sailings, each))
    invariant from_port == traveled_before(leg.booked, sailings, at).from_port
    invariant is_driven == traveled_before(leg.booked, sailings, at).is_driven

    stretches.push(Stretch { from_port, to_port: sailing.from_port, is_driven })
    from_port = sailing.to_port
    is_driven = has_vehicle and sailing.carried_vehicle
  }

  stretches.push(Stretch { from_port, to_port: leg.last_crossing().to_port, is_driven })
  prove stretches
    == range_list(0, sailings.size + 1).map(each => traveled_before(leg.booked, sailings, each))
  stretches.filter(stretch => stretch.from_port != stretch.to_port)
}

// A road that was both booked and traveled is in neither list, so the policy needn't know it.
data RouteChange { added: List<Stretch>, spared: List<Stretch> }

fn route_change(leg: Leg) -> RouteChange {
  claim every policy: Policy {
    route_km(policy, result.added) + route_km(policy, result.spared) <= km_in_all(policy, leg)
  }

  claim every stretch: Stretch { result.added.has(stretch) == (times_added(leg, stretch) > 0) }
  claim every stretch: Stretch {
    result.spared.has(stretch) == (times_added(leg, stretch) < 0)
  }

  claim every policy: Policy {
    max(route_km(policy, result.added) - route_km(policy, result.spared), 0) == km_due(policy, leg)
  }

  :sailed(sailings) = leg.traveled else return RouteChange { added: [], spared: [] }
  var added = List<Stretch>(), spared = booked_stretches(leg)
  traveled = traveled_stretches(leg, sailings)
  for done, stretch in traveled {
    invariant every policy: Policy {
      route_km(policy, spared) <= route_km(policy, booked_route(leg))
        and route_km(policy, added) <= route_km(policy, traveled[..done])
    }

    invariant every each: Stretch {
      surplus = traveled[..done].count_of(each) - booked_route(leg).count_of(each)
      added.count_of(each) == max(surplus, 0) and spared.count_of(each) == max(-surplus, 0)
    }

    invariant every policy: Policy {
      route_km(policy, added) - route_km(policy, spared)
        == route_km(policy, traveled[..done]) - route_km(policy, booked_route(leg))
    }

    if spared.find(stretch) is some(at) { _ = spared.remove(at) } else { added.push(stretch) }
  }

  RouteChange { added, spared }
}

fn km_driven(policy: Policy, stretches: [Stretch]) -> Count {
  claim if succeeds { result == route_km(policy, stretches) }
  claim if fails TooLarge(_) { not fits(route_km(policy, stretches)) }
  claim if succeeds {
    every stretch in stretches {
      not stretch.is_driven or policy.listed_road(stretch.from_port, stretch.to_port) is not none
    }
  }

  claim if fails NotInPolicy(entry) {
    entry is :road(from_port, to_port)
      and stretches.has(Stretch { from_port, to_port, is_driven: true })
      and policy.lacks(entry)
  }

  var km: Count = 0
  for stretch in stretches {
    if not stretch.is_driven { continue }
    road = policy.road(stretch.from_port, stretch.to_port)
    km = km.checked_add(road.km) else fail TooLarge {}
  }

  km
}

// How much further the party drove than it would have on the booked route.
pub fn extra_km(policy: Policy, leg: Leg) -> Count {
  claim if succeeds { result == km_due(policy, leg) }
  claim if succeeds {
    every entry: NotInPolicy { not (needs(policy, leg, entry) and policy.lacks(entry)) }
  }

  claim if fails NotInPolicy(entry) { needs(policy, leg, entry) and policy.lacks(entry) }
  claim if fails TooLarge(_) { not fits(km_in_all(policy, leg)) }

  change = route_change(leg)
  added = km_driven(policy, change.added)
  if added == 0 { 0 } else { max(added - km_driven(policy, change.spared), 0) }
}

// Whether the change left the party to find its own transport: a ship left its vehicle behind, or
// it had another road to cover and no vehicle.
pub fn is_left_on_foot(leg: Leg) -> Bool {
  claim result == needs_transport(leg)

  :sailed(sailings) = leg.traveled else return false
  left_vehicle = sailings.any(sailing => {
    not sailing.carried_vehicle
      and sailing.replaces.any(number => leg.booked[number - 1].vehicle_fare is not none)
  })

  left_vehicle or route_change(leg).added.any(stretch => not stretch.is_driven)
}

pub proof fn causes_change_no_road(policy: Policy, leg: Leg, other: Leg) {
  require other.has_facts_of(leg)

  claim km_due(policy, leg) == km_due(policy, other), needs_transport(leg) == needs_transport(other)
}
