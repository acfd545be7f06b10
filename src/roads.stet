// The roads that a party had to cover because its ports were changed. `is_stranded` says that the
// leg begins with the party's vehicle left behind by an earlier one.
part rules/roads

import ./journey { Crossings, Leg, Name, Sailing }
import ./money { Count, TooLarge, fits }
import ./policy { NotInPolicy, Policy }

data Stretch { from_port: Name, to_port: Name, is_driven: Bool }

// The roads between the booked crossings, as on a route that crosses a country between two ships.
fn booked_stretches(leg: Leg) -> List<Stretch> {
  claim result == booked_route(leg)

  var stretches = List<Stretch>()
  for at in 1..leg.booked.size {
    invariant stretches == range_list(1, at).map(each => booked_before(leg.booked, each))

    before = leg.booked[at - 1]
    stretches.push(Stretch {
      from_port: before.to_port,
      to_port: leg.booked[at].from_port,
      is_driven: before.vehicle_fare is not none,
    })
  }

  stretches.filter(stretch => stretch.from_port != stretch.to_port)
}

type Carriage = not_booked | carried | left_behind

// What the ship did with the vehicle. Its `carried_vehicle` counts only if a crossing that it
// replaced has a vehicle fare.
fn carriage(leg: Leg, sailing: Sailing) -> Carriage {
  proved require every number in sailing.replaces { number <= leg.booked.size }

  claim (result is :carried) == carried_by(leg.booked, sailing)
  claim (result is :left_behind) == left_behind_by(leg.booked, sailing)

  is_booked = sailing.replaces.any(number => leg.booked[number - 1].vehicle_fare is not none)
  if not is_booked { return :not_booked }
  if sailing.has_vehicle() { :carried } else { :left_behind }
}

// Whether a ship left the vehicle behind, and no later one carried it.
pub fn strands_vehicle(leg: Leg) -> Bool {
  claim result == ends_stranded(leg)

  :sailed(sailings) = leg.traveled else return false
  last = sailings.last_where(sailing => carriage(leg, sailing) is not :not_booked)
  last is some(sailing) and carriage(leg, sailing) is :left_behind
}

// The port where the vehicle is booked to board, if that's on the way to the ship at this position.
fn boarding_port(leg: Leg, sailings: [Sailing], at: Int) -> Name? {
  proved require 0 <= at < sailings.size, were_taken_on(leg, sailings)

  claim result == boards_at(leg.booked, sailings, at)

  sailing = sailings[at]
  is_first_booked = at == 0 and leg.first_crossing().vehicle_fare is not none
  number = if is_first_booked { 1 } else { sailing.replaces.min() else never }
  crossing = leg.booked[number - 1]
  if crossing.vehicle_fare is not none {
    is_mid_detour = at > 0 and sailings[at - 1].replaces.has(number)
    return if is_mid_detour { none } else { crossing.from_port }
  }

  // The vehicle may join partway. Nobody drives it to a ship that came for the party on foot.
  if not sailing.has_vehicle() or sailing.from_port == crossing.from_port { return none }
  joins = try sailing.replaces.filter(each => leg.booked[each - 1].vehicle_fare is not none).min()
  leg.booked[joins - 1].from_port
}

// The roads from the booked port of departure to the booked destination. A party drives from the
// ship that carried its vehicle, or from the port where that was waiting to board.
fn traveled_stretches(leg: Leg, is_stranded: Bool, sailings: [Sailing]) -> List<Stretch> {
  proved require were_taken_on(leg, sailings)

  claim result == traveled_route(leg, is_stranded, sailings)

  var stretches = List<Stretch>()
  var from_port = leg.first_crossing().from_port, is_driven = false, is_lost = is_stranded
  for at, sailing in sailings {
    invariant stretches == range_list(0, at)
      .flat_map(each => traveled_before(leg.booked, sailings, each, is_stranded))
    invariant from_port == set_down_at(leg.booked, sailings, at)
    invariant is_driven == lands_with_vehicle(leg.booked, sailings, at)
    invariant is_lost == is_lost_after(leg.booked, sailings[..at], is_stranded)

    vehicle = carriage(leg, sailing)

    // A vehicle that was left behind has caught up only if this ship carried it.
    is_waiting = not is_driven and (vehicle is :carried or not is_lost)
    if is_waiting and boarding_port(leg, sailings, at) is some(port) {
      stretches.push(Stretch { from_port, to_port: port, is_driven })
      from_port = port
      is_driven = true
    }

    stretches.push(Stretch { from_port, to_port: sailing.from_port, is_driven })
    from_port = sailing.to_port
    is_driven = vehicle is :carried
    if vehicle is not :not_booked { is_lost = vehicle is :left_behind }
  }

  stretches.push(Stretch { from_port, to_port: leg.last_crossing().to_port, is_driven })
  prove stretches == range_list(0, sailings.size + 1)
    .flat_map(each => traveled_before(leg.booked, sailings, each, is_stranded))
  stretches.filter(stretch => stretch.from_port != stretch.to_port)
}

// A road that was both booked and traveled is in neither list, so the policy needn't know it.
data RouteChange { added: List<Stretch>, spared: List<Stretch> }

fn route_change(leg: Leg, is_stranded: Bool) -> RouteChange {
  claim every policy: Policy {
    route_km(policy, result.added) + route_km(policy, result.spared)
      <= km_in_all(policy, leg, is_stranded)
  }

  claim every stretch: Stretch {
    result.added.has(stretch) == (times_added(leg, is_stranded, stretch) > 0)
  }

  claim every stretch: Stretch {
    result.spared.has(stretch) == (times_added(leg, is_stranded, stretch) < 0)
  }

  claim every policy: Policy {
    max(route_km(policy, result.added) - route_km(policy, result.spared), 0)
      == km_due(policy, leg, is_stranded)
  }

  :sailed(sailings) = leg.traveled else return RouteChange { added: [], spared: [] }
  var added = List<Stretch>(), spared = booked_stretches(leg)
  traveled = traveled_stretches(leg, is_stranded, sailings)
  for done, stretch in traveled {
    invariant every policy: Policy {
      route_km(policy, spared) <= route_km(policy, booked_route(leg))
        and route_km(policy, added) <= route_km(policy, traveled[..done])
    }

    invariant every each: Stretch {
      surplus = traveled[..done].count_of(each) - booked_route(leg).count_of(each)
      added.count_of(each) == max(surplus, 0) and spared.count_of(each) == max(-surplus, 0)
    }

    invariant every policy: Policy {
      route_km(policy, added) - route_km(policy, spared)
        == route_km(policy, traveled[..done]) - route_km(policy, booked_route(leg))
    }

    if spared.find(stretch) is some(at) { _ = spared.remove(at) } else { added.push(stretch) }
  }

  RouteChange { added, spared }
}

fn km_driven(policy: Policy, stretches: [Stretch]) -> Count {
  claim if succeeds { result == route_km(policy, stretches) }
  claim if fails TooLarge(_) { not fits(route_km(policy, stretches)) }
  claim if succeeds {
    every stretch in stretches {
      not stretch.is_driven or policy.listed_road(stretch.from_port, stretch.to_port) is not none
    }
  }

  claim if fails NotInPolicy(entry) {
    entry is :road(from_port, to_port)
      and stretches.has(Stretch { from_port, to_port, is_driven: true })
      and policy.lacks(entry)
  }

  var km: Count = 0
  for stretch in stretches {
    if not stretch.is_driven { continue }
    road = policy.road(stretch.from_port, stretch.to_port)
    km = km.checked_add(road.km) else fail TooLarge {}
  }

  km
}

// How much further the party drove than it would have on the booked route.
pub fn extra_km(policy: Policy, leg: Leg, is_stranded: Bool) -> Count {
  claim if succeeds { result == km_due(policy, leg, is_stranded) }
  claim if succeeds {
    every entry: NotInPolicy {
      not (needs(policy, leg, is_stranded, entry) and policy.lacks(entry))
    }
  }

  claim if fails NotInPolicy(entry) {
    needs(policy, leg, is_stranded, entry) and policy.lacks(entry)
  }

  claim if fails TooLarge(_) { not fits(km_in_all(policy, leg, is_stranded)) }

  change = route_change(leg, is_stranded)
  added = km_driven(policy, change.added)
  if added == 0 { 0 } else { max(added - km_driven(policy, change.spared), 0) }
}

// Whether the change left the party to find its own transport: a ship left its vehicle behind, or
// it had another road to cover and no vehicle.
pub fn is_left_on_foot(leg: Leg, is_stranded: Bool) -> Bool {
  claim result == needs_transport(leg, is_stranded)

  :sailed(sailings) = leg.traveled else return false
  sailings.any(sailing => carriage(leg, sailing) is :left_behind)
    or route_change(leg, is_stranded).added.any(stretch => not stretch.is_driven)
}

pub proof fn causes_change_no_road(policy: Policy, leg: Leg, other: Leg, is_stranded: Bool) {
  require other.has_facts_of(leg)

  claim ends_stranded(leg) == ends_stranded(other)
  claim km_due(policy, leg, is_stranded) == km_due(policy, other, is_stranded),
    needs_transport(leg, is_stranded) == needs_transport(other, is_stranded)
}

pub proof fn least_changes_no_road(policy: Policy, raised: Policy, leg: Leg, is_stranded: Bool) {
  require raised.raises_least_of(policy)

  claim km_due(policy, leg, is_stranded) == km_due(raised, leg, is_stranded)
}

// A vehicle that never crosses is stranded for the return, so no road of that is driven.
pub proof fn stays_undriven(policy: Policy, outward: Leg, back: Leg) {
  claim if never_crosses(outward, back) {
    ends_stranded(outward) and km_due(policy, back, true) == 0
  }

  if never_crosses(outward, back) and back.traveled is :sailed(sailings) {
    prove every stretch in traveled_route(back, true, sailings) { not stretch.is_driven }
    prove route_km(policy, traveled_route(back, true, sailings)) == 0
  }
}

// A leg that ran as booked takes the booked roads, whatever became of the vehicle before it.
pub proof fn keeps_booked_roads(policy: Policy, leg: Leg, is_stranded: Bool) {
  require leg.ran_as_booked()

  claim km_due(policy, leg, is_stranded) == 0
  claim every entry: NotInPolicy { not needs(policy, leg, is_stranded, entry) }

  if leg.traveled is :sailed(sailings) {
    same_roads_before(leg, sailings, is_stranded, sailings.size)
    prove traveled_route(leg, is_stranded, sailings) == booked_route(leg)
  }
}

// On such a leg, the roads to the first `count` ships are those to the first `count` crossings.
proof fn same_roads_before(leg: Leg, sailings: [Sailing], is_stranded: Bool, count: Int) {
  require leg.ran_as_booked(), were_taken_on(leg, sailings), 1 <= count <= sailings.size
  decreases count

  claim range_list(0, count)
      .flat_map(at => traveled_before(leg.booked, sailings, at, is_stranded))
      .filter(stretch => stretch.from_port != stretch.to_port)
    == range_list(1, count)
      .map(at => booked_before(leg.booked, at))
      .filter(stretch => stretch.from_port != stretch.to_port)

  spec last = count - 1
  prove sailings[last].replaces.min() == some(count)
  prove if boards_at(leg.booked, sailings, last) is some(port) { port == sailings[last].from_port }
  if count > 1 {
    same_roads_before(leg, sailings, is_stranded, last)
    prove lands_with_vehicle(leg.booked, sailings, last)
      == booked_before(leg.booked, last).is_driven
    prove traveled_before(leg.booked, sailings, last, is_stranded)
        .filter(stretch => stretch.from_port != stretch.to_port)
      == [booked_before(leg.booked, last)].filter(stretch => stretch.from_port != stretch.to_port)
  }
}
