// Follows a party's vehicle from ship to ship. Nobody records where it was, so that's inferred from
// the ports, the vehicle fares and `carried_vehicle`.
part rules/vehicles

import ./journey { Crossings, Leg, Name, Sailing }

// Where the vehicle is as the party sets out for a ship, or for its destination.
pub type Whereabouts =
  | with_party   // The last ship carried it, so the party drives on from where it landed.
  | parked       // It waits at the next port where it's booked to board, if there is one.
  | left_behind  // A ship was to carry it and didn't, and no ship has carried it since.

// What one ship did with the vehicle.
pub type Carriage = not_booked | carried | left_behind

// A ship's `carried_vehicle` counts only if a crossing that it replaced has a vehicle fare.
pub fn carriage(leg: Leg, sailing: Sailing) -> Carriage {
  proved require every number in sailing.replaces { number <= leg.booked.size }

  claim (result is :carried) == carried_by(leg.booked, sailing)
  claim (result is :left_behind) == left_behind_by(leg.booked, sailing)

  is_booked = sailing.replaces.any(number => leg.booked[number - 1].vehicle_fare is not none)
  if not is_booked { return :not_booked }
  if sailing.has_vehicle() { :carried } else { :left_behind }
}

pub table after_ship(before: Whereabouts, ship: Carriage) -> Whereabouts {
  _                      | :carried     => :with_party
  _                      | :left_behind => :left_behind
  :left_behind           | :not_booked  => :left_behind
  :with_party or :parked | :not_booked  => :parked
}

// Whether a ship of this leg left the vehicle behind, and no later one carried it.
pub fn is_left_behind_after(leg: Leg) -> Bool {
  claim result == ends_left_behind(leg)

  :sailed(sailings) = leg.traveled else return false
  last = sailings.last_where(sailing => carriage(leg, sailing) is not :not_booked)
  last is some(sailing) and carriage(leg, sailing) is :left_behind
}

// The port where the party picks up its vehicle, to drive it to the ship at this position. It's
// none if the party already has the vehicle, or goes all the way on foot.
pub fn pickup_port(vehicle: Whereabouts, leg: Leg, sailings: [Sailing], at: Int) -> Name? {
  proved require 0 <= at < sailings.size, were_taken_on(leg, sailings)

  match vehicle {
    :with_party => none
    :parked => boarding_port(leg, sailings, at)

    // It was sent on, and has caught up with the party, only if this ship carried it.
    :left_behind if carriage(leg, sailings[at]) is :carried => boarding_port(leg, sailings, at)
    :left_behind => none
  }
}

// The port where the vehicle is booked to board, if that's on the way to the ship at this position.
// It may be booked from the start of the leg, from the first crossing that this ship replaces, or
// from a later one of those.
fn boarding_port(leg: Leg, sailings: [Sailing], at: Int) -> Name? {
  proved require 0 <= at < sailings.size, were_taken_on(leg, sailings)

  claim result == boards_at(leg.booked, sailings, at)

  // From the start: it sets out with the party, whichever crossing the first ship replaces.
  outset = leg.first_crossing()
  if at == 0 and outset.vehicle_fare is not none { return outset.from_port }

  // From this ship's first crossing: it waits at that port. But if the ship before had already
  // begun that crossing, the party is past the port, and changes ships on foot.
  sailing = sailings[at]
  number = sailing.replaces.min() else never
  first = leg.booked[number - 1]
  if first.vehicle_fare is not none {
    is_mid_detour = at > 0 and sailings[at - 1].replaces.has(number)
    return if is_mid_detour { none } else { first.from_port }
  }

  // From a later crossing: it waits at the first port where it's booked to board. Nobody drives it
  // to a ship that didn't carry it, or that came to the port where the party was to board on foot.
  if not sailing.has_vehicle() or sailing.from_port == first.from_port { return none }
  joins = try sailing.replaces.filter(each => leg.booked[each - 1].vehicle_fare is not none).min()
  leg.booked[joins - 1].from_port
}
