// Examples of totals, causes, vouchers and lists of parties.
import ./journey { Crossing, Leg, Sailing, Voucher }
import ./money { Money }
import ./samples {
  calais_dover, delayed, dover_calais, one_way, round_trip, sailed, sailing_of, sample_policy,
  with_cabin, with_car,
}
import ./summaries { items_for, lines }

test "each leg has its own delay, and the total covers both" {
  party = round_trip(delayed(dover_calais(), 1h), delayed(calais_dover(), 3h))
  award = assess(sample_policy(), party)
  expect award.outward.minutes_late == 60 and award.return_leg?.minutes_late == 180
  expect award.total == 65
}

test "a total that doesn't fit is an error" {
  priceless = Crossing { ..dover_calais(), passage_fare: Money.units(Int.max_value()) }
  party = round_trip(Leg { booked: [priceless], traveled: :canceled }, delayed(calais_dover(), 3h))
  expect assess(sample_policy(), party) fails TooLarge {}
}

test "the largest total that fits is paid" {
  priceless = Crossing { ..dover_calais(), passage_fare: Money.units(Int.max_value()) - 40 }
  party = round_trip(Leg { booked: [priceless], traveled: :canceled }, delayed(calais_dover(), 3h))
  expect assess(sample_policy(), party).payable == Money.units(Int.max_value())
  expect assess_all(sample_policy(), [
    Party { ..party, vouchers: [priceless_voucher("v1"), priceless_voucher("v2")] },
  ]) fails Refusal { reference: "A1", reason: :too_large }
}

fn priceless_voucher(id: Name) -> Voucher {
  Voucher { id, amount: Money.units(Int.max_value()), accepted: true }
}

// Three hours late, in a lesser cabin.
fn rough_leg(causes: [Name]) -> Leg {
  crossing = with_cabin(dover_calais())
  Leg { ..sailed(crossing, Sailing { ..sailing_of(crossing, 3h), cabin_grade: "inside" }), causes }
}

test "a storm excuses the delay, and not the cabin" {
  expect items_for(rough_leg(["storm"])) == [
    "delay 1 passage 0.00 of 50.00, excused",
    "cabin 1 cabin 30.00",
    "delay 1 cabin 0.00 of 30.00, excused",
  ]
}

test "a kind is excused only if every cause excuses it" {
  expect items_for(rough_leg(["storm", "breakdown"])) == items_for(rough_leg([]))
  expect items_for(rough_leg(["breakdown", "storm"])) == items_for(rough_leg([]))
  expect items_for(rough_leg(["port_closure", "storm"])) == items_for(rough_leg(["storm"]))
}

test "a vehicle that's left behind in a port closure is refunded if another cause doesn't excuse it" {
  crossing = with_car(dover_calais())
  leg = sailed(crossing, Sailing { ..sailing_of(crossing, 3h), carried_vehicle: false })
  expect items_for(Leg { ..leg, causes: ["port_closure"] }) == [
    "delay 1 passage 0.00 of 50.00, excused",
    "vehicle 1 vehicle 0.00 of 60.00, excused",
    "delay 1 vehicle 0.00 of 30.00, excused",
  ]
  expect items_for(Leg { ..leg, causes: ["port_closure", "storm"] })
    == ["delay 1 passage 0.00 of 50.00, excused", "vehicle 1 vehicle 60.00"]
  expect items_for(Leg { ..leg, causes: ["port_closure", "breakdown"] })
    == ["delay 1 passage 50.00", "vehicle 1 vehicle 60.00"]
}

test "a cause that the policy doesn't list is an error" {
  expect items_for(rough_leg(["breakdown", "Storm"])) fails NotInPolicy.cause("Storm")
}

test "one leg's cause doesn't excuse the other leg" {
  party = round_trip(rough_leg(["storm"]), delayed(calais_dover(), 1h))
  expect assess(sample_policy(), party).total == 30 + 20
}

test "an excused cancellation leaves the refund for the lost cabin" {
  var tables = sample_policy()
  tables.causes["war"] = [:canceled]
  leg = Leg { booked: [with_cabin(dover_calais())], traveled: :canceled, causes: ["war"] }
  expect lines(assess(tables, one_way(leg)).outward) == [
    "canceled 1 passage 0.00 of 100.00, excused",
    "canceled 1 cabin 0.00 of 90.00, excused",
    "cabin 1 cabin 90.00",
  ]
}

fn payable_after(vouchers: [Voucher]) -> Amount {
  assess(sample_policy(), Party { ..one_way(delayed(dover_calais(), 3h)), vouchers }).payable
}

test "only accepted vouchers are taken off, and they never leave a debt" {
  meal = Voucher { id: "v1", amount: 12.5, accepted: true }
  trip = Voucher { id: "v2", amount: 200, accepted: false }
  expect payable_after([]) == 50
  expect payable_after([meal, trip]) == 37.5
  expect payable_after([meal, Voucher { ..trip, accepted: true }]) == 0
}

fn booking(reference: Name, leg: Leg) -> Party { Party { ..one_way(leg), reference } }

test "a list of parties gets their awards in order, and is refused at its first bad one" {
  late = booking("B2", delayed(dover_calais(), 3h))
  punctual = booking("A1", delayed(dover_calais(), 0s))
  unlisted = booking("C3", rough_leg(["fog"]))
  awards = assess_all(sample_policy(), [late, punctual])
  expect awards.map(award => "{award.reference} {award.total}") == ["B2 50.00", "A1 0.00"]

  expect assess_all(sample_policy(), [late, punctual, late, unlisted]) fails Refusal {
    reference: "B2",
    reason: :listed_twice,
  }

  expect assess_all(sample_policy(), [late, unlisted, late]) fails Refusal {
    reference: "C3",
    reason: :not_in_policy(:cause("fog")),
  }
}
