// What the claims of roads.stet say: the routes, their lengths, and the roads that they take.
part of roads

// What `booked_stretches` returns.
spec fn booked_route(leg: Leg) -> [Stretch] {
  opaque
  range_list(1, leg.booked.size)
    .map(at => booked_before(leg.booked, at))
    .filter(stretch => stretch.from_port != stretch.to_port)
}

spec fn booked_before(booked: Crossings, at: Int) -> Stretch {
  before = booked.get(at - 1) else booked[0]
  next = booked.get(at) else booked[0]
  Stretch {
    from_port: before.to_port,
    to_port: next.from_port,
    is_driven: before.vehicle_fare is not none,
  }
}

spec fn were_taken_on(leg: Leg, sailings: [Sailing]) -> Bool {
  leg.traveled is :sailed(taken) and identical(taken, sailings)
}

// What `traveled_stretches` returns.
spec fn traveled_route(leg: Leg, is_stranded: Bool, sailings: [Sailing]) -> [Stretch] {
  opaque
  range_list(0, sailings.size + 1)
    .flat_map(at => traveled_before(leg.booked, sailings, at, is_stranded))
    .filter(stretch => stretch.from_port != stretch.to_port)
}

// The roads to the ship at this position, or after the last ship, to the booked destination.
spec fn traveled_before(
  booked: Crossings,
  sailings: [Sailing],
  at: Int,
  is_stranded: Bool,
) -> [Stretch] {
  from_port = set_down_at(booked, sailings, at)
  to_port = sailings.get(at)?.from_port else booked[booked.size - 1].to_port
  is_driven = lands_with_vehicle(booked, sailings, at)
  is_waiting = sailings.get(at) is some(ship)
    and (carried_by(booked, ship) or not is_lost_after(booked, sailings[..at], is_stranded))
  if not is_driven and is_waiting and boards_at(booked, sailings, at) is some(port) {
    [
      Stretch { from_port, to_port: port, is_driven: false },
      Stretch { from_port: port, to_port, is_driven: true },
    ]
  } else {
    [Stretch { from_port, to_port, is_driven }]
  }
}

spec fn set_down_at(booked: Crossings, sailings: [Sailing], at: Int) -> Name {
  sailings.get(at - 1)?.to_port else booked[0].from_port
}

spec fn lands_with_vehicle(booked: Crossings, sailings: [Sailing], at: Int) -> Bool {
  sailings.get(at - 1) is some(ship) and carried_by(booked, ship)
}

// What `boarding_port` returns.
spec fn boards_at(booked: Crossings, sailings: [Sailing], at: Int) -> Name? {
  opaque
  ship = try sailings.get(at)
  if at == 0 and booked[0].vehicle_fare is not none { return booked[0].from_port }
  number = try ship.replaces.min()
  crossing = try booked.get(number - 1)
  boards = try ship.replaces.filter(each => booked.get(each - 1)?.vehicle_fare is not none).min()
  is_fetched = if boards == number {
    not (sailings.get(at - 1) is some(before) and before.replaces.has(number))
  } else {
    ship.carried_vehicle == true and ship.from_port != crossing.from_port
  }

  if is_fetched { booked.get(boards - 1)?.from_port } else { none }
}

// No ship has carried the vehicle since it was left behind, by one of these or before them.
spec fn is_lost_after(booked: Crossings, ships: [Sailing], is_stranded: Bool) -> Bool {
  (is_stranded and every ship in ships { not carried_by(booked, ship) }) or any at, ship in ships {
    left_behind_by(booked, ship)
      and every later in at..ships.size { not carried_by(booked, ships[later]) }
  }
}

pub spec fn ends_stranded(leg: Leg) -> Bool {
  opaque
  leg.traveled is :sailed(sailings) and is_lost_after(leg.booked, sailings, false)
}

spec fn was_to_carry(booked: Crossings, ship: Sailing) -> Bool {
  any number in ship.replaces { booked.get(number - 1)?.vehicle_fare is not none }
}

spec fn carried_by(booked: Crossings, ship: Sailing) -> Bool {
  was_to_carry(booked, ship) and ship.carried_vehicle == true
}

spec fn left_behind_by(booked: Crossings, ship: Sailing) -> Bool {
  was_to_carry(booked, ship) and ship.carried_vehicle != true
}

// An outward ship left the vehicle behind, and no ship carried it either way.
pub spec fn never_crosses(outward: Leg, back: Leg) -> Bool {
  :sailed(there) = outward.traveled else return false
  (any ship in there { left_behind_by(outward.booked, ship) })
    and carries_nothing(outward)
    and carries_nothing(back)
}

spec fn carries_nothing(leg: Leg) -> Bool {
  :sailed(sailings) = leg.traveled else return true
  every ship in sailings { not carried_by(leg.booked, ship) }
}

// A road that the policy lacks counts as 0. If it would matter, `extra_km` fails.
spec fn listed_km(policy: Policy, stretch: Stretch) -> Int {
  opaque

  claim result >= 0

  if stretch.is_driven and policy.listed_road(stretch.from_port, stretch.to_port) is some(road) {
    road.km
  } else {
    0
  }
}

spec fn route_km(policy: Policy, route: [Stretch]) -> Int {
  route.sum(stretch => listed_km(policy, stretch))
}

// All that the party drove, less all that it would have driven on the booked route.
pub spec fn km_due(policy: Policy, leg: Leg, is_stranded: Bool) -> Int {
  opaque
  :sailed(sailings) = leg.traveled else return 0
  max(
    route_km(policy, traveled_route(leg, is_stranded, sailings))
      - route_km(policy, booked_route(leg)),
    0,
  )
}

// All that the party drove, and all that it was booked to drive.
pub spec fn km_in_all(policy: Policy, leg: Leg, is_stranded: Bool) -> Int {
  opaque

  :sailed(sailings) = leg.traveled else return 0
  route_km(policy, traveled_route(leg, is_stranded, sailings)) + route_km(policy, booked_route(leg))
}

// How many more times the party covered a road than it was booked to. It's negative for a road that
// the party was spared.
spec fn times_added(leg: Leg, is_stranded: Bool, stretch: Stretch) -> Int {
  :sailed(sailings) = leg.traveled else return 0
  traveled_route(leg, is_stranded, sailings).count_of(stretch) - booked_route(leg).count_of(stretch)
}

// Extra driving takes each new road that was driven. If those have any length, it also takes each
// road that the party was spared from driving.
pub spec fn needs(policy: Policy, leg: Leg, is_stranded: Bool, entry: NotInPolicy) -> Bool {
  :road(from_port, to_port) = entry else return false
  times = times_added(leg, is_stranded, Stretch { from_port, to_port, is_driven: true })
  times > 0
    or (times < 0 and any stretch: Stretch {
      times_added(leg, is_stranded, stretch) > 0 and listed_km(policy, stretch) > 0
    })
}

// What `is_left_on_foot` returns.
pub spec fn needs_transport(leg: Leg, is_stranded: Bool) -> Bool {
  opaque
  :sailed(sailings) = leg.traveled else return false
  left_vehicle = any sailing in sailings { left_behind_by(leg.booked, sailing) }
  left_vehicle or any stretch: Stretch {
    not stretch.is_driven and times_added(leg, is_stranded, stretch) > 0
  }
}
