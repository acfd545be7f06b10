// What the claims say of a journey as it was entered.
part of journey

pub spec fn spent(receipts: [Receipt]) -> Int { receipts.sum(receipt => receipt.amount.units) }

pub spec fn Leg.times_claimed(self, id: Name) -> Int {
  @receipts.count(receipt => id_key(receipt.id) == id_key(id))
}

pub spec fn Party.times_claimed(self, id: Name) -> Int {
  @outward.times_claimed(id) + if @return_leg is some(back) { back.times_claimed(id) } else { 0 }
}

// The ship sailed between the ports of the crossing with this number, in the same direction.
pub spec fn has_ports_of(booked: [Crossing], ship: Sailing, number: Int) -> Bool {
  booked.get(number - 1) is some(crossing)
    and crossing.from_port == ship.from_port
    and crossing.to_port == ship.to_port
}

// Each crossing was made by one ship, between its ports and at its times, with the cabin and the
// vehicle that were booked. The ship may say anything of a cabin or a vehicle that wasn't.
pub spec fn Leg.ran_as_booked(self) -> Bool {
  :sailed(ships) = @traveled else return false
  ships.size == @booked.size and every at, ship in ships {
    crossing = @booked[at]
    (every number in ship.replaces { number == at + 1 })
      and ship.from_port == crossing.from_port
      and ship.to_port == crossing.to_port
      and ship.departs == crossing.departs
      and ship.arrives == crossing.arrives
      and (crossing.cabin is none or ship.cabin_grade == some(crossing.cabin?.grade))
      and (crossing.vehicle_fare is none or ship.carried_vehicle == true)
  }
}

// The two legs differ in nothing but their causes.
pub spec fn Leg.has_facts_of(self, other: Leg) -> Bool {
  identical(@booked, other.booked)
    and identical(@traveled, other.traveled)
    and identical(@receipts, other.receipts)
    and @waited_until == other.waited_until
}

// This is the other leg with no causes.
pub spec fn Leg.is_blameless(self, other: Leg) -> Bool {
  @causes.size == 0 and @has_facts_of(other)
}

pub spec fn are_blameless(plain: Leg?, leg: Leg?) -> Bool {
  match (plain, leg) {
    (some(ours), some(theirs)) => ours.is_blameless(theirs)
    else => plain is none and leg is none
  }
}
