// The roads that a party had to cover because its ports were changed.
import ./journey { Leg, Name, Sailing }
import ./money { Count, TooLarge }
import ./policy { Policy }

data Stretch { from_port: Name, to_port: Name, is_driven: Bool }

// The roads between the booked crossings, as on a route that crosses a country between two ships.
fn booked_stretches(leg: Leg) -> List<Stretch> {
  var stretches = List<Stretch>()
  for at in 1..leg.booked.size {
    before = leg.booked[at - 1]
    stretches.push(Stretch {
      from_port: before.to_port,
      to_port: leg.booked[at].from_port,
      is_driven: before.vehicle_fare is not none,
    })
  }

  stretches.filter(stretch => stretch.from_port != stretch.to_port)
}

// The roads from the booked port of departure to the booked destination. A party drives one if its
// vehicle got that far.
fn traveled_stretches(leg: Leg, sailings: [Sailing]) -> List<Stretch> {
  has_vehicle = leg.booked.any(crossing => crossing.vehicle_fare is not none)
  var stretches = List<Stretch>()
  var from_port = leg.first_crossing().from_port
  var is_driven = leg.first_crossing().vehicle_fare is not none
  for sailing in sailings {
    stretches.push(Stretch { from_port, to_port: sailing.from_port, is_driven })
    from_port = sailing.to_port
    is_driven = has_vehicle and sailing.carried_vehicle
  }

  stretches.push(Stretch { from_port, to_port: leg.last_crossing().to_port, is_driven })
  stretches.filter(stretch => stretch.from_port != stretch.to_port)
}

// A road that was both booked and traveled is in neither list, so the policy needn't know it.
data RouteChange { added: List<Stretch>, spared: List<Stretch> }

fn route_change(leg: Leg) -> RouteChange {
  :sailed(sailings) = leg.traveled else return RouteChange { added: [], spared: [] }
  var added = List<Stretch>(), spared = booked_stretches(leg)
  for stretch in traveled_stretches(leg, sailings) {
    if spared.find(stretch) is some(at) { _ = spared.remove(at) } else { added.push(stretch) }
  }

  RouteChange { added, spared }
}

fn km_driven(policy: Policy, stretches: [Stretch]) -> Count {
  var km: Count = 0
  for stretch in stretches {
    if not stretch.is_driven { continue }
    road = policy.road(stretch.from_port, stretch.to_port)
    km = km.checked_add(road.km) else fail TooLarge {}
  }

  km
}

// How much further the party drove than it would have on the booked route.
pub fn extra_km(policy: Policy, leg: Leg) -> Count {
  change = route_change(leg)
  added = km_driven(policy, change.added)
  if added == 0 { 0 } else { max(added - km_driven(policy, change.spared), 0) }
}

// Whether the change left the party to find its own transport: a ship left its vehicle behind, or
// it had another road to cover and no vehicle.
pub fn is_left_on_foot(leg: Leg) -> Bool {
  :sailed(sailings) = leg.traveled else return false
  left_vehicle = sailings.any(sailing => {
    not sailing.carried_vehicle
      and sailing.replaces.any(number => leg.booked[number - 1].vehicle_fare is not none)
  })

  left_vehicle or route_change(leg).added.any(stretch => not stretch.is_driven)
}
