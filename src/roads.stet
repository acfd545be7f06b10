// The roads that a party had to cover because its ports were changed. `vehicle_left_behind` says
// that the leg begins with the party's vehicle left behind by an earlier one.
part rules/roads

import ./journey { Crossings, Leg, Name, Sailing }
import ./money { Count, TooLarge, fits }
import ./policy { NotInPolicy, Policy }
import ./vehicles {
  Whereabouts, boards_at, carriage, carried_by, ends_left_behind, lands_with_vehicle,
  left_behind_by, never_crosses, stays_left_behind, were_taken_on,
}

data Stretch { from_port: Name, to_port: Name, is_driven: Bool }

// The roads between the booked crossings, as on a route that crosses a country between two ships.
fn booked_stretches(leg: Leg) -> List<Stretch> {
  claim result == booked_route(leg)

  var stretches = List<Stretch>()
  for at in 1..leg.booked.size {
    invariant stretches == range_list(1, at).map(each => booked_before(leg.booked, each))

    before = leg.booked[at - 1]
    stretches.push(Stretch {
      from_port: before.to_port,
      to_port: leg.booked[at].from_port,
      is_driven: before.vehicle_fare is not none,
    })
  }

  stretches.filter(stretch => stretch.from_port != stretch.to_port)
}

// The roads from the booked port of departure to the booked destination. A party drives from the
// ship that carried its vehicle, or from the port where that was waiting to board.
fn traveled_stretches(leg: Leg, vehicle_left_behind: Bool, sailings: [Sailing]) -> List<Stretch> {
  proved require were_taken_on(leg, sailings)

  claim result == traveled_route(leg, vehicle_left_behind, sailings)

  var stretches = List<Stretch>()
  var from_port = leg.first_crossing().from_port
  var vehicle: Whereabouts = if vehicle_left_behind { :left_behind } else { :parked }
  for at, sailing in sailings {
    invariant stretches == range_list(0, at)
      .flat_map(each => traveled_before(leg.booked, sailings, each, vehicle_left_behind))
    invariant from_port == set_down_at(leg.booked, sailings, at)
    invariant (vehicle is :with_party) == lands_with_vehicle(leg.booked, sailings, at)
    invariant (vehicle is :left_behind)
      == stays_left_behind(leg.booked, sailings[..at], vehicle_left_behind)

    to_port = sailing.from_port
    if vehicles.pickup_port(vehicle, leg, sailings, at) is some(port) {
      stretches.push(Stretch { from_port, to_port: port, is_driven: false })
      stretches.push(Stretch { from_port: port, to_port, is_driven: true })
    } else {
      stretches.push(Stretch { from_port, to_port, is_driven: vehicle is :with_party })
    }

    from_port = sailing.to_port
    vehicle = vehicles.after_ship(vehicle, carriage(leg, sailing))
  }

  destination = leg.last_crossing().to_port
  stretches.push(Stretch { from_port, to_port: destination, is_driven: vehicle is :with_party })
  prove stretches == range_list(0, sailings.size + 1)
    .flat_map(each => traveled_before(leg.booked, sailings, each, vehicle_left_behind))
  stretches.filter(stretch => stretch.from_port != stretch.to_port)
}

// A road that was both booked and traveled is in neither list, so the policy needn't know it.
data RouteChange { added: List<Stretch>, spared: List<Stretch> }

fn route_change(leg: Leg, vehicle_left_behind: Bool) -> RouteChange {
  claim every policy: Policy {
    route_km(policy, result.added) + route_km(policy, result.spared)
      <= km_in_all(policy, leg, vehicle_left_behind)
  }

  claim every stretch: Stretch {
    result.added.has(stretch) == (times_added(leg, vehicle_left_behind, stretch) > 0)
  }

  claim every stretch: Stretch {
    result.spared.has(stretch) == (times_added(leg, vehicle_left_behind, stretch) < 0)
  }

  claim every policy: Policy {
    max(route_km(policy, result.added) - route_km(policy, result.spared), 0)
      == km_due(policy, leg, vehicle_left_behind)
  }

  :sailed(sailings) = leg.traveled else return RouteChange { added: [], spared: [] }
  var added = List<Stretch>(), spared = booked_stretches(leg)
  traveled = traveled_stretches(leg, vehicle_left_behind, sailings)
  for done, stretch in traveled {
    invariant every policy: Policy {
      route_km(policy, spared) <= route_km(policy, booked_route(leg))
        and route_km(policy, added) <= route_km(policy, traveled[..done])
    }

    invariant every each: Stretch {
      surplus = traveled[..done].count_of(each) - booked_route(leg).count_of(each)
      added.count_of(each) == max(surplus, 0) and spared.count_of(each) == max(-surplus, 0)
    }

    invariant every policy: Policy {
      route_km(policy, added) - route_km(policy, spared)
        == route_km(policy, traveled[..done]) - route_km(policy, booked_route(leg))
    }

    if spared.find(stretch) is some(at) { _ = spared.remove(at) } else { added.push(stretch) }
  }

  RouteChange { added, spared }
}

fn km_driven(policy: Policy, stretches: [Stretch]) -> Count {
  claim if succeeds { result == route_km(policy, stretches) }
  claim if fails TooLarge(_) { not fits(route_km(policy, stretches)) }
  claim if succeeds {
    every stretch in stretches {
      not stretch.is_driven or policy.listed_road(stretch.from_port, stretch.to_port) is not none
    }
  }

  claim if fails NotInPolicy(entry) {
    entry is :road(from_port, to_port)
      and stretches.has(Stretch { from_port, to_port, is_driven: true })
      and policy.lacks(entry)
  }

  var km: Count = 0
  for stretch in stretches {
    if not stretch.is_driven { continue }
    road = policy.road(stretch.from_port, stretch.to_port)
    km = km.checked_add(road.km) else fail TooLarge {}
  }

  km
}

// How much further the party drove than it would have on the booked route.
pub fn extra_km(policy: Policy, leg: Leg, vehicle_left_behind: Bool) -> Count {
  claim if succeeds { result == km_due(policy, leg, vehicle_left_behind) }
  claim if succeeds {
    every entry: NotInPolicy {
      not (needs(policy, leg, vehicle_left_behind, entry) and policy.lacks(entry))
    }
  }

  claim if fails NotInPolicy(entry) {
    needs(policy, leg, vehicle_left_behind, entry) and policy.lacks(entry)
  }

  claim if fails TooLarge(_) { not fits(km_in_all(policy, leg, vehicle_left_behind)) }

  change = route_change(leg, vehicle_left_behind)
  added = km_driven(policy, change.added)
  if added == 0 { 0 } else { max(added - km_driven(policy, change.spared), 0) }
}

// Whether the change left the party to find its own transport: a ship left its vehicle behind, or
// it had another road to cover and no vehicle.
pub fn is_left_on_foot(leg: Leg, vehicle_left_behind: Bool) -> Bool {
  claim result == needs_transport(leg, vehicle_left_behind)

  :sailed(sailings) = leg.traveled else return false
  sailings.any(sailing => carriage(leg, sailing) is :left_behind)
    or route_change(leg, vehicle_left_behind).added.any(stretch => not stretch.is_driven)
}

pub proof fn causes_change_no_road(
  policy: Policy,
  leg: Leg,
  other: Leg,
  vehicle_left_behind: Bool,
) {
  require other.has_facts_of(leg)

  claim ends_left_behind(leg) == ends_left_behind(other)
  claim km_due(policy, leg, vehicle_left_behind) == km_due(policy, other, vehicle_left_behind),
    needs_transport(leg, vehicle_left_behind) == needs_transport(other, vehicle_left_behind)
}

pub proof fn least_changes_no_road(
  policy: Policy,
  raised: Policy,
  leg: Leg,
  vehicle_left_behind: Bool,
) {
  require raised.raises_least_of(policy)

  claim km_due(policy, leg, vehicle_left_behind) == km_due(raised, leg, vehicle_left_behind)
}

// A vehicle that never crosses is left behind for the return, so no road of that is driven.
pub proof fn stays_undriven(policy: Policy, outward: Leg, back: Leg) {
  claim if never_crosses(outward, back) {
    ends_left_behind(outward) and km_due(policy, back, true) == 0
  }

  if never_crosses(outward, back) and back.traveled is :sailed(sailings) {
    prove every stretch in traveled_route(back, true, sailings) { not stretch.is_driven }
    prove route_km(policy, traveled_route(back, true, sailings)) == 0
  }
}

// A leg that ran as booked takes the booked roads, whatever became of the vehicle before it.
pub proof fn keeps_booked_roads(policy: Policy, leg: Leg, vehicle_left_behind: Bool) {
  require leg.ran_as_booked()

  claim km_due(policy, leg, vehicle_left_behind) == 0
  claim every entry: NotInPolicy { not needs(policy, leg, vehicle_left_behind, entry) }

  if leg.traveled is :sailed(sailings) {
    same_roads_before(leg, sailings, vehicle_left_behind, sailings.size)
    prove traveled_route(leg, vehicle_left_behind, sailings) == booked_route(leg)
  }
}

// On such a leg, the roads to the first `count` ships are those to the first `count` crossings.
proof fn same_roads_before(leg: Leg, sailings: [Sailing], vehicle_left_behind: Bool, count: Int) {
  require leg.ran_as_booked(), were_taken_on(leg, sailings), 1 <= count <= sailings.size
  decreases count

  claim range_list(0, count)
      .flat_map(at => traveled_before(leg.booked, sailings, at, vehicle_left_behind))
      .filter(stretch => stretch.from_port != stretch.to_port)
    == range_list(1, count)
      .map(at => booked_before(leg.booked, at))
      .filter(stretch => stretch.from_port != stretch.to_port)

  spec last = count - 1
  prove sailings[last].replaces.min() == some(count)
  prove if boards_at(leg.booked, sailings, last) is some(port) { port == sailings[last].from_port }
  if count > 1 {
    same_roads_before(leg, sailings, vehicle_left_behind, last)
    prove lands_with_vehicle(leg.booked, sailings, last)
      == booked_before(leg.booked, last).is_driven
    prove traveled_before(leg.booked, sailings, last, vehicle_left_behind)
        .filter(stretch => stretch.from_port != stretch.to_port)
      == [booked_before(leg.booked, last)].filter(stretch => stretch.from_port != stretch.to_port)
  }
}
