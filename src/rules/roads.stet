// What the claims of roads.stet say: the routes, their lengths, and the roads that they take.
part of roads

// What `booked_stretches` returns.
spec fn booked_route(leg: Leg) -> [Stretch] {
  opaque
  range_list(1, leg.booked.size)
    .map(at => booked_before(leg.booked, at))
    .filter(stretch => stretch.from_port != stretch.to_port)
}

spec fn booked_before(booked: Crossings, at: Int) -> Stretch {
  before = booked.get(at - 1) else booked[0]
  next = booked.get(at) else booked[0]
  Stretch {
    from_port: before.to_port,
    to_port: next.from_port,
    is_driven: before.vehicle_fare is not none,
  }
}

// What `traveled_stretches` returns.
spec fn traveled_route(leg: Leg, vehicle_left_behind: Bool, sailings: [Sailing]) -> [Stretch] {
  opaque
  range_list(0, sailings.size + 1)
    .flat_map(at => traveled_before(leg.booked, sailings, at, vehicle_left_behind))
    .filter(stretch => stretch.from_port != stretch.to_port)
}

// The roads to the ship at this position, or after the last ship, to the booked destination.
spec fn traveled_before(
  booked: Crossings,
  sailings: [Sailing],
  at: Int,
  vehicle_left_behind: Bool,
) -> [Stretch] {
  from_port = set_down_at(booked, sailings, at)
  to_port = sailings.get(at)?.from_port else booked[booked.size - 1].to_port
  is_driven = lands_with_vehicle(booked, sailings, at)
  is_waiting = sailings.get(at) is some(ship)
    and (carried_by(booked, ship)
      or not stays_left_behind(booked, sailings[..at], vehicle_left_behind))
  if not is_driven and is_waiting and boards_at(booked, sailings, at) is some(port) {
    [
      Stretch { from_port, to_port: port, is_driven: false },
      Stretch { from_port: port, to_port, is_driven: true },
    ]
  } else {
    [Stretch { from_port, to_port, is_driven }]
  }
}

spec fn set_down_at(booked: Crossings, sailings: [Sailing], at: Int) -> Name {
  sailings.get(at - 1)?.to_port else booked[0].from_port
}

// A road that the policy lacks counts as 0. If it would matter, `extra_km` fails.
spec fn listed_km(policy: Policy, stretch: Stretch) -> Int {
  opaque

  claim result >= 0

  if stretch.is_driven and policy.listed_road(stretch.from_port, stretch.to_port) is some(road) {
    road.km
  } else {
    0
  }
}

spec fn route_km(policy: Policy, route: [Stretch]) -> Int {
  route.sum(stretch => listed_km(policy, stretch))
}

// All that the party drove, less all that it would have driven on the booked route.
pub spec fn km_due(policy: Policy, leg: Leg, vehicle_left_behind: Bool) -> Int {
  opaque
  :sailed(sailings) = leg.traveled else return 0
  max(
    route_km(policy, traveled_route(leg, vehicle_left_behind, sailings))
      - route_km(policy, booked_route(leg)),
    0,
  )
}

// All that the party drove, and all that it was booked to drive.
pub spec fn km_in_all(policy: Policy, leg: Leg, vehicle_left_behind: Bool) -> Int {
  opaque

  :sailed(sailings) = leg.traveled else return 0
  route_km(policy, traveled_route(leg, vehicle_left_behind, sailings))
    + route_km(policy, booked_route(leg))
}

// How many more times the party covered a road than it was booked to. It's negative for a road that
// the party was spared.
spec fn times_added(leg: Leg, vehicle_left_behind: Bool, stretch: Stretch) -> Int {
  :sailed(sailings) = leg.traveled else return 0
  traveled_route(leg, vehicle_left_behind, sailings).count_of(stretch)
    - booked_route(leg).count_of(stretch)
}

// Extra driving takes each new road that was driven. If those have any length, it also takes each
// road that the party was spared from driving.
pub spec fn needs(policy: Policy, leg: Leg, vehicle_left_behind: Bool, entry: NotInPolicy) -> Bool {
  :road(from_port, to_port) = entry else return false
  times = times_added(leg, vehicle_left_behind, Stretch { from_port, to_port, is_driven: true })
  times > 0
    or (times < 0 and any stretch: Stretch {
      times_added(leg, vehicle_left_behind, stretch) > 0 and listed_km(policy, stretch) > 0
    })
}

// What `is_left_on_foot` returns.
pub spec fn needs_transport(leg: Leg, vehicle_left_behind: Bool) -> Bool {
  opaque
  :sailed(sailings) = leg.traveled else return false
  left_vehicle = any sailing in sailings { left_behind_by(leg.booked, sailing) }
  left_vehicle or any stretch: Stretch {
    not stretch.is_driven and times_added(leg, vehicle_left_behind, stretch) > 0
  }
}
