import ./journey { Cabin, Crossing, Expense, Leg, Receipt, Sailing, Travelers, Voucher }
import ./money { Money, TooLarge }
import ./policy { Allowance, DelayBand }
import ./samples {
  calais_dover, calais_rosslare, crossing_at, delayed, dover_calais, march, one_way, round_trip,
  sailed, sailing_of, sample_policy, with_cabin, with_car,
}

// Each item as a short line, such as "delay 1 passage 25.00".
fn lines(award: LegAward) -> List<Text> {
  award.items.map(item => {
    about = match item.about {
      :fare(fare) => "{fare.crossing} {fare.part}"
      :extra_km(km) => "{km} km"
      :receipt(id) => id
    }

    line = "{item.kind} {about} {item.amount}"
    if item.cut is some(cut) { "{line} of {item.worth}, {cut}" } else { line }
  })
}

fn items_for(leg: Leg) -> List<Text> { lines(assess(sample_policy(), one_way(leg)).outward) }

test "a delay earns its band from that band's first minute" {
  expect items_for(delayed(dover_calais(), 1h - 1s)) == []
  expect items_for(delayed(dover_calais(), 1h)) == ["delay 1 passage 25.00"]
  expect items_for(delayed(dover_calais(), 2h)) == ["delay 1 passage 25.00"]
  expect items_for(delayed(dover_calais(), 121m)) == ["delay 1 passage 50.00"]
}

test "a longer trip needs a longer delay" {
  four_hours = Crossing { ..dover_calais(), arrives: dover_calais().departs + 4h }
  longer = Crossing { ..four_hours, arrives: four_hours.arrives + 1m }
  expect items_for(delayed(four_hours, 1h)) == ["delay 1 passage 25.00"]
  expect items_for(delayed(longer, 1h)) == []
  expect items_for(delayed(longer, 2h)) == ["delay 1 passage 25.00"]
}

test "a canceled leg is refunded, and an unused one isn't" {
  expect items_for(Leg { booked: [dover_calais()], traveled: :canceled })
    == ["canceled 1 passage 100.00"]
  expect items_for(Leg { booked: [dover_calais()], traveled: :unused }) == []
}

test "a direct ship replaces a connection, and the delay counts on both fares" {
  direct = Sailing { ..sailing_of(calais_rosslare(), 3h, replaces: [1, 2]), from_port: "Dover" }
  leg = Leg { booked: [dover_calais(), calais_rosslare()], traveled: :sailed([direct]) }
  expect items_for(leg) == ["delay 1 passage 25.00", "delay 2 passage 50.00"]
}

test "a crossing that's refunded in full earns nothing more for the delay" {
  second = sailing_of(calais_rosslare(), 3h, replaces: [2])
  leg = Leg { booked: [dover_calais(), calais_rosslare()], traveled: :sailed([second]) }
  expect items_for(leg) == ["canceled 1 passage 100.00", "delay 2 passage 50.00"]
}

test "a ship that made one crossing doesn't stand for a later one between the same ports" {
  again = crossing_at(march(2, 8h), 2h)
  booked: List<Crossing> = [dover_calais(), calais_dover(), again]
  expect items_for(Leg { booked, traveled: :sailed([sailing_of(dover_calais())]) })
    == ["canceled 2 passage 80.00", "canceled 3 passage 100.00"]
}

test "each leg has its own delay, and the total covers both" {
  party = round_trip(delayed(dover_calais(), 1h), delayed(calais_dover(), 3h))
  award = assess(sample_policy(), party)
  expect award.outward.minutes_late == 60 and award.return_leg?.minutes_late == 180
  expect award.total == 65
}

test "a total that doesn't fit is an error" {
  priceless = Crossing { ..dover_calais(), passage_fare: Money.units(Int.max_value()) }
  party = round_trip(Leg { booked: [priceless], traveled: :canceled }, delayed(calais_dover(), 3h))
  expect assess(sample_policy(), party) fails TooLarge {}
}

test "the largest total that fits is paid" {
  priceless = Crossing { ..dover_calais(), passage_fare: Money.units(Int.max_value()) - 40 }
  party = round_trip(Leg { booked: [priceless], traveled: :canceled }, delayed(calais_dover(), 3h))
  expect assess(sample_policy(), party).payable == Money.units(Int.max_value())
  expect assess_all(sample_policy(), [
    Party { ..party, vouchers: [priceless_voucher("v1"), priceless_voucher("v2")] },
  ]) fails Refusal { reference: "A1", reason: :too_large }
}

fn priceless_voucher(id: Name) -> Voucher {
  Voucher { id, amount: Money.units(Int.max_value()), accepted: true }
}

fn with_least(min_delay_refund: Amount) -> Policy { Policy { ..sample_policy(), min_delay_refund } }

fn late_for(passage_fare: Amount, late: Duration) -> Leg {
  delayed(Crossing { ..dover_calais(), passage_fare }, late)
}

// The items when the least refund is 5.00 for each traveler.
fn raised(leg: Leg, travelers: Travelers = 2) -> List<Text> {
  lines(assess(with_least(5), Party { ..one_way(leg), travelers }).outward)
}

test "a small delay refund is raised to the least for all the travelers" {
  expect items_for(late_for(24, 2h)) == ["delay 1 passage 6.00"]
  expect raised(late_for(each(24, 39.96, 40), 2h)) == ["delay 1 passage 10.00"]
  expect raised(late_for(40.04, 2h)) == ["delay 1 passage 10.01"]
  expect raised(late_for(24, 121m), travelers: 3) == ["delay 1 passage 15.00"]
}

test "a delay that earns no percentage gets no least refund, even if it reaches a band" {
  var tables = with_least(5)
  tables.delay_bands.push(DelayBand { min_delay_minutes: 30, percent: 0 })
  expect assess(tables, one_way(late_for(24, each(0m, 59m)))).outward.items == []
  expect assess(tables, one_way(late_for(24, 1h))).total == 10
  expect raised(Leg { ..late_for(24, 2h), traveled: :unused }) == []
}

test "the least refund stops at what was paid" {
  expect raised(late_for(10.01, 2h)) == ["delay 1 passage 10.00"]
  expect raised(late_for(9.99, 2h)) == ["delay 1 passage 9.99"]
  expect raised(late_for(0.01, 2h)) == ["delay 1 passage 0.01"]
  expect raised(late_for(0, 2h)) == []
}

test "a crossing that's refunded as canceled gets no least refund on top" {
  second = sailing_of(calais_rosslare(), 3h, replaces: [2])
  first = Crossing { ..dover_calais(), passage_fare: 24 }
  leg = Leg { booked: [first, calais_rosslare()], traveled: :sailed([second]) }
  expect raised(leg) == ["canceled 1 passage 24.00", "delay 2 passage 50.00"]

  var tables = with_least(5)
  tables.causes["war"] = [:canceled]
  expect lines(assess(tables, one_way(Leg { ..leg, causes: ["war"] })).outward) == [
    "canceled 1 passage 0.00 of 24.00, excused",
    "delay 1 passage 10.00",
    "delay 2 passage 50.00",
  ]
}

test "a least refund that doesn't fit is the whole fare, and no error" {
  expect raised(late_for(24, 2h), travelers: Int.max_value()) == ["delay 1 passage 24.00"]
  expect assess(with_least(Money.units(Int.max_value())), one_way(late_for(24, 2h))).total == 24
}

test "cabin and vehicle fares get only their percentage" {
  cabin = Cabin { grade: "outside", fare: 30 }
  crossing = Crossing { ..dover_calais(), passage_fare: 24, cabin, vehicle_fare: 20 }
  expect raised(sailed(crossing, Sailing { ..sailing_of(crossing, 90m), cabin_grade: "inside" }))
    == [
      "delay 1 passage 10.00",
      "cabin 1 cabin 10.00",
      "delay 1 cabin 5.00",
      "delay 1 vehicle 5.00",
    ]
}

// Two crossings at these fares, which one ship replaced. It left on this day, and was late.
fn connection(fares: [Amount; 2], day: Int, late: Duration) -> Leg {
  booked = List.filled_by(2, at => Crossing {
    ..crossing_at(march(day, 2h * at), 1h),
    passage_fare: fares[at],
  })

  Leg { booked, traveled: :sailed([sailing_of(booked[1], late, replaces: [1, 2])]) }
}

test "each crossing of both legs gets the least refund" {
  party = round_trip(connection([30, 80], 1, 90m), connection([18, 20], 8, 3h))
  award = assess(with_least(3.75), Party { ..party, travelers: 3 })
  expect lines(award.outward) == ["delay 1 passage 11.25", "delay 2 passage 20.00"]
  expect return_lines(award) == ["delay 1 passage 11.25", "delay 2 passage 11.25"]
}

test "an excused delay pays nothing, and shows what the least refund would have paid" {
  expect raised(Leg { ..late_for(24, 2h), causes: ["storm"] })
    == ["delay 1 passage 0.00 of 10.00, excused"]
  expect raised(Leg { ..late_for(8, 2h), causes: ["storm"] })
    == ["delay 1 passage 0.00 of 8.00, excused"]
}

fn items_in_cabin(grade: Name?, late: Duration = 0s) -> List<Text> {
  crossing = with_cabin(dover_calais())
  items_for(sailed(crossing, Sailing { ..sailing_of(crossing, late), cabin_grade: some(grade) }))
}

test "a lesser cabin is refunded by the share of its value that was lost" {
  expect items_in_cabin("suite") == []
  expect items_in_cabin("outside") == []
  expect items_in_cabin("inside") == ["cabin 1 cabin 30.00"]
  expect items_in_cabin(none) == ["cabin 1 cabin 90.00"]
  expect items_in_cabin("hammock") fails NotInPolicy.cabin_grade("hammock")
}

test "a delay refunds a share of what's left of the cabin's fare" {
  expect items_in_cabin("inside", 3h)
    == ["delay 1 passage 50.00", "cabin 1 cabin 30.00", "delay 1 cabin 30.00"]
  expect items_in_cabin(none, 3h) == ["delay 1 passage 50.00", "cabin 1 cabin 90.00"]
}

// One booked crossing, made in two ships. The first takes half an hour, and only it has the cabin.
fn detour(second_length: Duration, second_carries: Bool) -> Leg {
  crossing = with_car(with_cabin(dover_calais()))
  change = crossing.departs + 30m
  first = Sailing { ..sailing_of(crossing), to_port: "Ramsgate", arrives: change }
  second = Sailing {
    ..sailing_of(crossing),
    from_port: "Ramsgate",
    departs: change,
    arrives: change + second_length,
    cabin_grade: some(none),
    carried_vehicle: second_carries,
  }

  Leg { booked: [crossing], traveled: :sailed([first, second]) }
}

test "on a detour, the cabin is judged on the longest ship, and a tie goes to the party" {
  expect items_for(detour(29m, true)) == []
  expect items_for(detour(each(30m, 31m), true)) == ["cabin 1 cabin 90.00"]
}

test "a vehicle that any ship left behind is refunded" {
  expect items_for(detour(29m, false)) == ["vehicle 1 vehicle 60.00"]
}

test "a canceled crossing's cabin and vehicle are refunded once" {
  leg = Leg { booked: [with_car(with_cabin(dover_calais()))], traveled: :canceled }
  expect items_for(leg)
    == ["canceled 1 passage 100.00", "canceled 1 cabin 90.00", "canceled 1 vehicle 60.00"]
}

// Three hours late, in a lesser cabin.
fn rough_leg(causes: [Name]) -> Leg {
  crossing = with_cabin(dover_calais())
  Leg { ..sailed(crossing, Sailing { ..sailing_of(crossing, 3h), cabin_grade: "inside" }), causes }
}

test "a storm excuses the delay, and not the cabin" {
  expect items_for(rough_leg(["storm"])) == [
    "delay 1 passage 0.00 of 50.00, excused",
    "cabin 1 cabin 30.00",
    "delay 1 cabin 0.00 of 30.00, excused",
  ]
}

test "a kind is excused only if every cause excuses it" {
  expect items_for(rough_leg(["storm", "breakdown"])) == items_for(rough_leg([]))
  expect items_for(rough_leg(["breakdown", "storm"])) == items_for(rough_leg([]))
  expect items_for(rough_leg(["port_closure", "storm"])) == items_for(rough_leg(["storm"]))
}

test "a vehicle that's left behind in a port closure is refunded if another cause doesn't excuse it" {
  crossing = with_car(dover_calais())
  leg = sailed(crossing, Sailing { ..sailing_of(crossing, 3h), carried_vehicle: false })
  expect items_for(Leg { ..leg, causes: ["port_closure"] }) == [
    "delay 1 passage 0.00 of 50.00, excused",
    "vehicle 1 vehicle 0.00 of 60.00, excused",
    "delay 1 vehicle 0.00 of 30.00, excused",
  ]
  expect items_for(Leg { ..leg, causes: ["port_closure", "storm"] })
    == ["delay 1 passage 0.00 of 50.00, excused", "vehicle 1 vehicle 60.00"]
  expect items_for(Leg { ..leg, causes: ["port_closure", "breakdown"] })
    == ["delay 1 passage 50.00", "vehicle 1 vehicle 60.00"]
}

test "a cause that the policy doesn't list is an error" {
  expect items_for(rough_leg(["breakdown", "Storm"])) fails NotInPolicy.cause("Storm")
}

test "one leg's cause doesn't excuse the other leg" {
  party = round_trip(rough_leg(["storm"]), delayed(calais_dover(), 1h))
  expect assess(sample_policy(), party).total == 30 + 20
}

test "an excused cancellation leaves the refund for the lost cabin" {
  var tables = sample_policy()
  tables.causes["war"] = [:canceled]
  leg = Leg { booked: [with_cabin(dover_calais())], traveled: :canceled, causes: ["war"] }
  expect lines(assess(tables, one_way(leg)).outward) == [
    "canceled 1 passage 0.00 of 100.00, excused",
    "canceled 1 cabin 0.00 of 90.00, excused",
    "cabin 1 cabin 90.00",
  ]
}

fn unused_return() -> Leg {
  Leg { booked: [with_car(calais_dover())], traveled: :unused }
}

fn return_lines(award: Award) -> List<Text> {
  lines(award.return_leg else panic("it's a round trip"))
}

fn verdict_after(late: Duration, stay: Duration) -> Verdict? {
  back = Leg {
    ..unused_return(),
    booked: [Crossing { ..calais_dover(), departs: dover_calais().arrives + stay }],
  }

  assess(sample_policy(), round_trip(delayed(dover_calais(), late), back)).return_verdict
}

test "a return is pointless once the delay takes half of the stay" {
  expect verdict_after(299m, stay: 10h) == :still_useful
  expect verdict_after(5h, stay: 10h) == :stay_lost
  expect verdict_after(10h, stay: 10h) == :stay_lost
  expect verdict_after(10h + 1s, stay: 10h) == :return_missed
  expect verdict_after(601m, stay: 10h) == :return_missed
}

test "a short delay spoils a short stay only if the return was missed" {
  expect verdict_after(89m, stay: 90m) == :still_useful
  expect verdict_after(90m, stay: 90m) == :stay_lost
  expect verdict_after(0m, stay: 0m) == :still_useful
  expect verdict_after(1m, stay: 0m) == :return_missed
}

test "a return is missed by however little" {
  expect verdict_after(59s, stay: 0s) == :return_missed
  expect verdict_after(61s, stay: 61s) == :still_useful
  expect verdict_after(119s, stay: 61s) == :return_missed
  expect verdict_after(120s, stay: 119s) == :return_missed
}

test "a return that left 45 seconds before the party landed is refunded" {
  back = Crossing { ..calais_dover(), departs: dover_calais().arrives + 1h }
  party = round_trip(delayed(dover_calais(), 1h + 45s), Leg { booked: [back], traveled: :unused })
  award = assess(sample_policy(), party)
  expect award.return_verdict == :return_missed
  expect return_lines(award) == ["pointless_return 1 passage 80.00"]
}

test "a canceled outward leg refunds the unused return" {
  outward = Leg { booked: [dover_calais()], traveled: :canceled }
  award = assess(sample_policy(), round_trip(outward, unused_return()))
  expect award.return_verdict == :outward_canceled
  expect return_lines(award)
    == ["pointless_return 1 passage 80.00", "pointless_return 1 vehicle 60.00"]
}

test "a party that stayed at home by choice gets nothing" {
  outward = Leg { booked: [dover_calais()], traveled: :unused }
  award = assess(sample_policy(), round_trip(outward, unused_return()))
  expect award.return_verdict == :still_useful and award.total == 0
}

test "a pointless return that was sailed earns only its delay" {
  award =
    assess(sample_policy(), round_trip(delayed(dover_calais(), 6h), delayed(calais_dover(), 1h)))
  expect award.return_verdict == :stay_lost
  expect return_lines(award) == ["delay 1 passage 20.00"]
}

test "a return that's both canceled and pointless is refunded once" {
  back = Leg { booked: [calais_dover()], traveled: :canceled }
  award = assess(sample_policy(), round_trip(delayed(dover_calais(), 6h), back))
  expect return_lines(award) == ["canceled 1 passage 80.00"]
}

test "only the outward leg's causes excuse a pointless return" {
  var tables = sample_policy()
  tables.causes["war"] = [:canceled, :pointless_return]
  outward = delayed(dover_calais(), 6h)
  back = Leg { booked: [calais_dover()], traveled: :canceled, causes: ["war"] }
  expect return_lines(assess(tables, round_trip(outward, back)))
    == ["canceled 1 passage 0.00 of 80.00, excused", "pointless_return 1 passage 80.00"]

  party =
    round_trip(Leg { ..outward, causes: ["war"] }, Leg { ..back, traveled: :unused, causes: [] })
  expect return_lines(assess(tables, party))
    == ["pointless_return 1 passage 0.00 of 80.00, excused"]
}

test "extra driving is paid by the kilometer, even in a storm" {
  crossing = with_car(dover_calais())
  leg = sailed(crossing, Sailing { ..sailing_of(crossing), to_port: "Dunkirk" })
  expect items_for(Leg { ..leg, causes: ["storm"] }) == ["driving 45 km 13.50"]
}

test "with both ports moved, a party with a car gets its driving, and one on foot gets its taxi" {
  (on_foot, by_car) = (dover_calais(), with_car(dover_calais()))
  moved = Sailing { ..sailing_of(by_car, 50m + 59s), from_port: "Newhaven", to_port: "Dunkirk" }
  receipts: List<Receipt> = [Receipt { id: "T1", expense: :transport, amount: 90 }]
  expect assess(sample_policy(), one_way(sailed(by_car, moved))).outward.minutes_late == 90
  expect items_for(Leg { ..sailed(by_car, moved), receipts }) == [
    "delay 1 passage 25.00",
    "delay 1 vehicle 15.00",
    "driving 170 km 51.00",
    "transport T1 0.00 of 90.00, not_covered",
  ]
  expect items_for(Leg { ..sailed(on_foot, Sailing { ..moved, carried_vehicle: none }), receipts })
    == ["delay 1 passage 25.00", "transport T1 70.00 of 90.00, over_limit"]
}

// It was booked from Sark on foot, and on from Calais with the car. One ship replaced both.
fn one_ship_from(from_port: Name, carried_vehicle: Bool = true) -> Leg {
  (first, second) = (Crossing { ..dover_calais(), from_port: "Sark" }, with_car(calais_dover()))
  ship = Sailing { ..sailing_of(second, replaces: [1, 2]), from_port, carried_vehicle }
  Leg { booked: [first, second], traveled: :sailed([ship]) }
}

test "a car that joins partway through one ship's crossings is driven to that ship" {
  expect items_for(one_ship_from("Dunkirk")) == ["driving 45 km 13.50"]
  expect items_for(one_ship_from("Hull")) fails NotInPolicy.road("Calais", "Hull")
}

test "nobody drives to that ship if it left from a booked port, or without the car" {
  expect items_for(one_ship_from(each("Sark", "Calais"))) == []
  expect items_for(one_ship_from(each("Dunkirk", "Hull"), carried_vehicle: false))
    == ["vehicle 2 vehicle 60.00"]
}

test "a journey that ran as booked gets no driving, though a ship on foot says it carried the car" {
  (first, second) =
    (dover_calais(), with_car(Crossing { ..calais_rosslare(), from_port: "Dunkirk" }))
  joining = Leg {
    booked: [first, second],
    traveled: :sailed([
      Sailing { ..sailing_of(first), carried_vehicle: true },
      sailing_of(second, replaces: [2]),
    ]),
  }

  expect items_for(joining) == []

  // The car is left at Calais, and the party goes on from Dover to Newhaven without it.
  onward = Crossing { ..crossing_at(march(2, 8h), 4h), from_port: "Newhaven" }

  leaving = Leg {
    booked: [with_car(first), calais_dover(), onward],
    traveled: :sailed([
      sailing_of(with_car(first)),
      Sailing { ..sailing_of(calais_dover(), replaces: [2]), carried_vehicle: true },
      sailing_of(onward, replaces: [3]),
    ]),
  }

  expect assess(Policy { ..sample_policy(), roads: Map() }, one_way(leaving)).total == 0
}

test "a party that's landed elsewhere before its car joins is on foot, whatever the ship says" {
  (first, second) = (dover_calais(), with_car(calais_rosslare()))
  diverted = Sailing { ..sailing_of(first), to_port: "Dunkirk", carried_vehicle: true }
  leg = Leg {
    booked: [first, second],
    traveled: :sailed([diverted, sailing_of(second, replaces: [2])]),
    receipts: [Receipt { id: "T1", expense: :transport, amount: 60 }],
  }

  expect items_for(leg) == ["transport T1 60.00"]
}

// The car is booked both ways, and the ship home leaves from Dunkirk.
fn home_by_dunkirk(carried_out: Bool, carried_home: Bool) -> List<Text> {
  (out, home) = (with_car(dover_calais()), with_car(calais_dover()))
  party = round_trip(
    sailed(out, Sailing { ..sailing_of(out), carried_vehicle: carried_out }),
    sailed(home, Sailing {
      ..sailing_of(home),
      from_port: "Dunkirk",
      carried_vehicle: carried_home,
    }),
  )

  return_lines(assess(sample_policy(), party))
}

test "a vehicle that was left at home isn't driven on the way back" {
  expect home_by_dunkirk(carried_out: false, carried_home: false) == ["vehicle 1 vehicle 60.00"]
  expect home_by_dunkirk(carried_out: true, carried_home: false)
    == ["vehicle 1 vehicle 60.00", "driving 45 km 13.50"]

  // It was sent on after the party.
  expect home_by_dunkirk(carried_out: false, carried_home: true) == ["driving 45 km 13.50"]
}

test "a vehicle that's sent on counts as driven to its ship, so no taxi is repaid" {
  (out, home) = (with_car(dover_calais()), with_car(calais_dover()))
  back = Leg {
    ..sailed(home, Sailing { ..sailing_of(home), from_port: "Dunkirk" }),
    receipts: [Receipt { id: "T1", expense: :transport, amount: 60 }],
  }

  party = round_trip(sailed(out, Sailing { ..sailing_of(out), carried_vehicle: false }), back)
  expect return_lines(assess(sample_policy(), party))
    == ["driving 45 km 13.50", "transport T1 0.00 of 60.00, not_covered"]
}

test "a vehicle that catches up in the middle of a detour isn't driven to its ship" {
  crossing = with_car(with_cabin(dover_calais()))
  change = crossing.departs + 30m
  ahead = Sailing {
    ..sailing_of(crossing),
    to_port: "Newhaven",
    arrives: change,
    carried_vehicle: false,
  }

  onward = Sailing {
    ..sailing_of(crossing),
    from_port: "Newhaven",
    departs: change,
    cabin_grade: "inside",
  }

  leg = Leg {
    booked: [crossing],
    traveled: :sailed([ahead, onward]),
    receipts: [Receipt { id: "T1", expense: :transport, amount: 60 }],
  }

  expect items_for(leg) == ["cabin 1 cabin 30.00", "vehicle 1 vehicle 60.00", "transport T1 60.00"]
}

test "a vehicle that catches up partway through a detour's crossings is driven to its ship" {
  (first, second) = (Crossing { ..dover_calais(), from_port: "Sark" }, with_car(calais_dover()))
  ahead = Sailing { ..sailing_of(first, replaces: [1, 2]), to_port: "Dunkirk" }
  onward = Sailing { ..sailing_of(second, replaces: [1, 2]), from_port: "Dunkirk" }
  expect items_for(Leg { booked: [first, second], traveled: :sailed([ahead, onward]) })
    == ["vehicle 2 vehicle 60.00", "driving 45 km 13.50"]
}

// The repayments for a party of two that spent these amounts.
fn repaid(leg: Leg, expense: Expense, amounts: [Amount]) -> List<Text> {
  receipts =
    List.filled_by(amounts.size, at => Receipt { id: "r{at}", expense, amount: amounts[at] })
  items_for(Leg { ..leg, receipts }).filter(line => line.starts_with(expense.name))
}

test "receipts share one limit, once the delay is long enough" {
  expect repaid(delayed(dover_calais(), 89m), :meals, [15])
    == ["meals r0 0.00 of 15.00, not_covered"]
  expect repaid(delayed(dover_calais(), 90m), :meals, [15, 30, 5]) == [
    "meals r0 15.00",
    "meals r1 25.00 of 30.00, over_limit",
    "meals r2 0.00 of 5.00, over_limit",
  ]
}

test "the limit grows with each day of delay that has begun, up to the policy's number" {
  expect repaid(delayed(dover_calais(), 24h), :lodging, [999])
    == ["lodging r0 160.00 of 999.00, over_limit"]
  expect repaid(delayed(dover_calais(), 24h + 1m), :lodging, [999])
    == ["lodging r0 320.00 of 999.00, over_limit"]
  expect repaid(delayed(dover_calais(), 240h), :lodging, [999])
    == ["lodging r0 480.00 of 999.00, over_limit"]
}

test "a canceled leg's receipts are repaid, and an unused leg's aren't" {
  expect repaid(Leg { booked: [dover_calais()], traveled: :canceled }, :lodging, [480])
    == ["lodging r0 480.00"]
  expect repaid(Leg { booked: [dover_calais()], traveled: :unused }, :lodging, [9])
    == ["lodging r0 0.00 of 9.00, not_covered"]
}

test "a limit that doesn't fit cuts nothing, and is an error only if the receipts don't fit either" {
  leg = Leg {
    ..delayed(dover_calais(), 3h),
    receipts: [Receipt { id: "r0", expense: :meals, amount: 9 }],
  }

  crowd = Party { ..one_way(leg), travelers: Int.max_value() }
  expect lines(assess(sample_policy(), crowd).outward) == ["delay 1 passage 50.00", "meals r0 9.00"]

  feast = Receipt { id: "r1", expense: :meals, amount: Money.units(Int.max_value()) }
  outward = Leg { ..leg, receipts: leg.receipts + [feast], causes: ["storm"] }
  expect assess(sample_policy(), Party { ..crowd, outward }) fails TooLarge {}
}

test "an allowance with no real end to its days repays a small receipt" {
  meals = Allowance { min_delay_minutes: 90, per_traveler_per_day: 20, max_days: Int.max_value() }
  leg = Leg {
    booked: [dover_calais()],
    traveled: :canceled,
    receipts: [Receipt { id: "r0", expense: :meals, amount: 9 }],
  }

  award = assess(Policy { ..sample_policy(), meals }, one_way(leg))
  expect lines(award.outward) == ["canceled 1 passage 100.00", "meals r0 9.00"]
}

test "a storm excuses the hotel, and not the meals" {
  leg = Leg { ..delayed(dover_calais(), 12h), causes: ["storm"] }
  expect repaid(leg, :lodging, [70]) == ["lodging r0 0.00 of 70.00, excused"]
  expect repaid(leg, :meals, [30]) == ["meals r0 30.00"]
}

test "a party that's left on foot is repaid for transport, however short the delay" {
  (on_foot, by_car) = (dover_calais(), with_car(dover_calais()))
  diverted = Sailing { ..sailing_of(on_foot), to_port: "Dunkirk" }
  expect repaid(sailed(on_foot, diverted), :transport, [50]) == ["transport r0 50.00"]
  expect repaid(sailed(by_car, sailing_of(on_foot)), :transport, [50]) == ["transport r0 50.00"]

  for leg in [delayed(on_foot, 1h), sailed(by_car, Sailing { ..diverted, carried_vehicle: true })] {
    expect repaid(leg, :transport, [50]) == ["transport r0 0.00 of 50.00, not_covered"]
  }
}

fn payable_after(vouchers: [Voucher]) -> Amount {
  assess(sample_policy(), Party { ..one_way(delayed(dover_calais(), 3h)), vouchers }).payable
}

test "only accepted vouchers are taken off, and they never leave a debt" {
  meal = Voucher { id: "v1", amount: 12.5, accepted: true }
  trip = Voucher { id: "v2", amount: 200, accepted: false }
  expect payable_after([]) == 50
  expect payable_after([meal, trip]) == 37.5
  expect payable_after([meal, Voucher { ..trip, accepted: true }]) == 0
}

fn booking(reference: Name, leg: Leg) -> Party { Party { ..one_way(leg), reference } }

test "a list of parties gets their awards in order, and is refused at its first bad one" {
  late = booking("B2", delayed(dover_calais(), 3h))
  punctual = booking("A1", delayed(dover_calais(), 0s))
  unlisted = booking("C3", rough_leg(["fog"]))
  awards = assess_all(sample_policy(), [late, punctual])
  expect awards.map(award => "{award.reference} {award.total}") == ["B2 50.00", "A1 0.00"]

  expect assess_all(sample_policy(), [late, punctual, late, unlisted]) fails Refusal {
    reference: "B2",
    reason: :listed_twice,
  }

  expect assess_all(sample_policy(), [late, unlisted, late]) fails Refusal {
    reference: "C3",
    reason: :not_in_policy(:cause("fog")),
  }
}
