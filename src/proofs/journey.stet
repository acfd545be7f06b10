// Lemmas and terms that say what the checks in journey.stet come to.
part of journey

// This is what a Party's `where` about its receipts comes to.
pub proof fn claimed_once(party: Party, id: Name) {
  claim party.times_claimed(id) <= 1

  spec keys = receipt_ids(party.outward, party.return_leg).map(id_key)
  prove keys.all_distinct(each => each)
  prove keys.count_of(id_key(id)) <= 1
}

// `assess` takes off each accepted voucher in the list, so none may be in it twice, however
// spelled.
pub proof fn offered_once(party: Party, id: Name) {
  claim party.vouchers.count(voucher => id_key(voucher.id) == id_key(id)) <= 1

  spec keys = party.vouchers.map(voucher => voucher.id).map(id_key)
  prove keys.count_of(id_key(id)) <= 1
}

// A ship replaces the crossing at this position, or each ship with its ports made another like it.
spec fn is_accounted_for(booked: [Crossing], ships: [Sailing], at: Int) -> Bool {
  (any ship in ships { ship.replaces.has(at + 1) }) or every ship in ships {
    not has_ports_of(booked, ship, at + 1)
      or any number in ship.replaces { has_ports_of(booked, ship, number) }
  }
}
