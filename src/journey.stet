// What a party booked, and what happened to it. The types refuse a journey that can't have
// happened.
part rules/journey, proofs/journey

import json { Json }
import time
import ./money { Amount }

pub type Name = Text where not it.is_blank(), "can't be blank"

const id_padding = ascii_set(" \t")

// Two references, receipt ids or voucher ids are the same if they have the same key.
pub fn id_key(id: Name) -> Text { id.trim_chars(id_padding).lower_ascii() }

// A booked crossing's position in its leg, counting from 1.
pub type CrossingNumber = Int where it >= 1

// The parts of a crossing's fare.
pub type Part = passage | cabin | vehicle

pub data Cabin is Json { grade: Name, fare: Amount }

// One crossing as it was first promised, with what the whole party paid for it.
pub data Crossing is Json {
  from_port: Name,
  to_port: Name,
  departs: Moment,
  arrives: Moment,
  passage_fare: Amount,
  cabin: Cabin? = none,
  vehicle_fare: Amount? = none,  // This is none for a party on foot.
} where departs < arrives, "must arrive after it departs"

// One ship that the party really took.
pub data Sailing {
  replaces: Replaced,
  from_port: Name,
  to_port: Name,
  departs: Moment,
  arrives: Moment,

  // These two are none if they were left out, which a Leg allows only where they weren't booked.
  cabin_grade: Name?? = none,  // `some(none)`, or null in JSON, says that the party had no cabin.
  carried_vehicle: Bool? = none,
} where departs < arrives, "must arrive after it departs"

pub Sailing is Json { null_is_none = false }

pub fn Sailing.grade_aboard(self) -> Name? { try @cabin_grade }

pub fn Sailing.has_vehicle(self) -> Bool { @carried_vehicle else false }

// The booked crossings that a sailing stood in for. A direct ship may replace several, and a detour
// may take several ships to replace one.
pub type Replaced = List<CrossingNumber> where it.size > 0, "must name a booked crossing"

pub type Crossings = List<Crossing>
  where it.size > 0, "must have a crossing",
    every at in 1..it.size { it[at - 1].arrives <= it[at].departs }, "must be in order of time"

pub type Sailings = List<Sailing>
  where it.size > 0, "must have a sailing",
    every at in 1..it.size { it[at - 1].arrives <= it[at].departs }, "must be in order of time"

pub type Traveled =
  | sailed(Sailings)  // The party got there, on these ships.
  | canceled          // The line didn't get the party there, or offered a change that it refused.
  | unused            // The crossings were there to take, and the party didn't take them.

pub type Expense = meals | lodging | transport

pub type Nights = Int where 1 <= it <= 31

pub data Receipt is Json {
  id: Name,
  expense: Expense,
  amount: Amount,
  date: time.Date? = none,  // For lodging, this is the evening of the first night.
  nights: Nights? = none,   // Lodging that leaves this out is for one night.
} where nights is none or expense is :lodging, "has nights, though it isn't for lodging"

// The way out or the way back, with all of its connections.
pub data Leg is Json {
  booked: Crossings,
  traveled: Traveled,
  causes: List<Name> = [],
  receipts: List<Receipt> = [],
  waited_until: Moment? = none,  // When the party stopped waiting for a canceled leg.
}
  where replaces_only_booked(traveled, booked.size), "replaces a crossing that wasn't booked",
    says_if_provided(traveled, booked, :cabin),
    "has a sailing with no cabin_grade, though a cabin was booked",
    says_if_provided(traveled, booked, :vehicle),
    "has a sailing with no carried_vehicle, though a vehicle was booked",
    waited_until is none or traveled is :canceled, "has waited_until, though it wasn't canceled",
    replaces_fit_ports(traveled, booked),
    "has a sailing whose replaces leaves out the crossing between its ports"

fn replaces_only_booked(traveled: Traveled, crossing_count: Size) -> Bool {
  :sailed(sailings) = traveled else return true
  sailings.all(sailing => sailing.replaces.all(number => number <= crossing_count))
}

// Each ship has to say whether it provided what was booked, or that would be refunded as missing.
fn says_if_provided(traveled: Traveled, booked: [Crossing], part: Part) -> Bool {
  :sailed(sailings) = traveled else return true
  sailings.all(sailing => sailing.replaces.all(number => {
    booked.get(number - 1) is some(crossing) and not leaves_out(sailing, crossing, part)
  }))
}

fn leaves_out(sailing: Sailing, crossing: Crossing, part: Part) -> Bool {
  match part {
    :passage => false
    :cabin => crossing.cabin is not none and sailing.cabin_grade is none
    :vehicle => crossing.vehicle_fare is not none and sailing.carried_vehicle is none
  }
}

// A crossing that no ship replaces is refunded as canceled. So no ship may have its ports, unless
// it replaces another crossing that has them too.
fn replaces_fit_ports(traveled: Traveled, booked: [Crossing]) -> Bool {
  claim if result and traveled is :sailed(ships) {
    every at in 0..booked.size { is_accounted_for(booked, ships, at) }
  }

  :sailed(sailings) = traveled else return true
  replaced = Set.of(sailings.flat_map(sailing => sailing.replaces))
  var canceled = Set<(Name, Name)>()
  for at, crossing in booked {
    invariant every done in 0..at {
      replaced.has(done + 1) or canceled.has((booked[done].from_port, booked[done].to_port))
    }

    if not replaced.has(at + 1) { canceled.add((crossing.from_port, crossing.to_port)) }
  }

  sailings.all(sailing => {
    not canceled.has((sailing.from_port, sailing.to_port)) or sailing.replaces.any(number => {
      booked.get(number - 1) is some(crossing)
        and crossing.from_port == sailing.from_port
        and crossing.to_port == sailing.to_port
    })
  })
}

pub fn Crossing.fare(self, part: Part) -> Amount {
  match part {
    :passage => @passage_fare
    :cabin => @cabin?.fare else 0
    :vehicle => @vehicle_fare else 0
  }
}

pub fn Leg.first_crossing(self) -> read Crossing { @booked[0] }

pub fn Leg.last_crossing(self) -> read Crossing { @booked[@booked.size - 1] }

// A voucher that was only offered doesn't count against the award.
pub data Voucher is Json { id: Name, amount: Amount, accepted: Bool }

pub type Travelers = Int where it >= 1

// The people on one booking.
pub data Party {
  reference: Name,
  travelers: Travelers,
  outward: Leg,
  return_leg: Leg? = none,
  vouchers: List<Voucher> = [],
}
  where is_in_order(outward, return_leg), "the return leaves before the outward leg arrives",
    are_distinct(receipt_ids(outward, return_leg)), "lists a receipt twice",
    are_distinct(vouchers.map(voucher => voucher.id)), "lists a voucher twice",
    stops_waiting_in_time(outward, return_leg),
    "the outward leg's waited_until is after the return sailed"

pub Party is Json { return_leg as "return" }

fn is_in_order(outward: Leg, return_leg: Leg?) -> Bool {
  back = return_leg else return true
  if back.first_crossing().departs < outward.last_crossing().arrives { return false }
  (:sailed(there), :sailed(home)) = (outward.traveled, back.traveled) else return true
  there[there.size - 1].arrives <= home[0].departs
}

// A party that has sailed home isn't still waiting to go out.
fn stops_waiting_in_time(outward: Leg, return_leg: Leg?) -> Bool {
  (some(gave_up), some(back)) = (outward.waited_until, return_leg) else return true
  :sailed(home) = back.traveled else return true
  gave_up <= home[0].departs
}

fn receipt_ids(outward: Leg, return_leg: Leg?) -> List<Name> {
  ids = outward.receipts.map(receipt => receipt.id)
  if return_leg is some(back) { ids + back.receipts.map(receipt => receipt.id) } else { ids }
}

fn are_distinct(ids: [Name]) -> Bool { Set.of(ids.map(id_key)).size == ids.size }
