// What the claims say of the vehicle: which ships carried it, and where it boards.
part of vehicles

pub spec fn were_taken_on(leg: Leg, sailings: [Sailing]) -> Bool {
  leg.traveled is :sailed(taken) and identical(taken, sailings)
}

pub spec fn lands_with_vehicle(booked: Crossings, sailings: [Sailing], at: Int) -> Bool {
  sailings.get(at - 1) is some(ship) and carried_by(booked, ship)
}

// What `boarding_port` returns.
pub spec fn boards_at(booked: Crossings, sailings: [Sailing], at: Int) -> Name? {
  opaque
  ship = try sailings.get(at)
  if at == 0 and booked[0].vehicle_fare is not none { return booked[0].from_port }
  number = try ship.replaces.min()
  crossing = try booked.get(number - 1)
  boards = try ship.replaces.filter(each => booked.get(each - 1)?.vehicle_fare is not none).min()
  is_fetched = if boards == number {
    not (sailings.get(at - 1) is some(before) and before.replaces.has(number))
  } else {
    ship.carried_vehicle == true and ship.from_port != crossing.from_port
  }

  if is_fetched { booked.get(boards - 1)?.from_port } else { none }
}

// No ship has carried the vehicle since it was left behind, by one of these ships or before them.
pub spec fn stays_left_behind(booked: Crossings, ships: [Sailing], was_left_behind: Bool) -> Bool {
  (was_left_behind and every ship in ships { not carried_by(booked, ship) })
    or any at, ship in ships {
      left_behind_by(booked, ship)
        and every later in at..ships.size { not carried_by(booked, ships[later]) }
    }
}

pub spec fn ends_left_behind(leg: Leg) -> Bool {
  opaque
  leg.traveled is :sailed(sailings) and stays_left_behind(leg.booked, sailings, false)
}

spec fn was_to_carry(booked: Crossings, ship: Sailing) -> Bool {
  any number in ship.replaces { booked.get(number - 1)?.vehicle_fare is not none }
}

pub spec fn carried_by(booked: Crossings, ship: Sailing) -> Bool {
  was_to_carry(booked, ship) and ship.carried_vehicle == true
}

pub spec fn left_behind_by(booked: Crossings, ship: Sailing) -> Bool {
  was_to_carry(booked, ship) and ship.carried_vehicle != true
}

// An outward ship left the vehicle behind, and no ship carried it either way.
pub spec fn never_crosses(outward: Leg, back: Leg) -> Bool {
  :sailed(there) = outward.traveled else return false
  (any ship in there { left_behind_by(outward.booked, ship) })
    and carries_nothing(outward)
    and carries_nothing(back)
}

spec fn carries_nothing(leg: Leg) -> Bool {
  :sailed(sailings) = leg.traveled else return true
  every ship in sailings { not carried_by(leg.booked, ship) }
}
