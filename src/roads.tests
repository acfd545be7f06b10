import ./compensation { assess }
import ./journey { Crossing, CrossingNumber, Receipt }
import ./policy { NotInPolicy }
import ./samples {
  calais_dover, calais_rosslare, crossing_at, delayed, dover_calais, march, one_way, round_trip,
  sailed, sailing_of, sample_policy, with_cabin, with_car,
}
import ./summaries { items_for, return_lines }
import ./worlds { Few, Ship, Ships, Ticket, Tickets, World, is_sound, sailed_way }

fn km_in(tables: Policy, leg: Leg) -> Int { extra_km(tables, leg, vehicle_left_behind: false) }

fn km_for(leg: Leg) -> Int { km_in(sample_policy(), leg) }

fn via_newhaven_and_dunkirk(crossing: Crossing) -> Sailing {
  Sailing { ..sailing_of(crossing), from_port: "Newhaven", to_port: "Dunkirk" }
}

test "the roads at both ends count, for a party with a vehicle" {
  by_car = with_car(dover_calais())
  expect km_for(delayed(by_car, 1h)) == 0
  expect km_for(sailed(by_car, via_newhaven_and_dunkirk(by_car))) == 125 + 45
  expect km_for(sailed(dover_calais(), via_newhaven_and_dunkirk(by_car))) == 0
}

test "a vehicle that was left behind isn't driven on the far side" {
  on_foot = via_newhaven_and_dunkirk(dover_calais())
  expect km_for(sailed(with_car(dover_calais()), on_foot)) == 125
}

test "a road that the policy lacks is an error" {
  by_car = with_car(dover_calais())
  expect km_for(sailed(by_car, Sailing {
    ..sailing_of(by_car),
    from_port: "Hull",
  })) fails NotInPolicy.road("Dover", "Hull")
}

// Dover to Calais, and then on to Rosslare. The second ship's port is given, as booked and as used.
fn land_bridge(booked_port: Name, used_port: Name) -> Leg {
  first = with_car(dover_calais())
  second = Crossing { ..with_car(calais_rosslare()), from_port: booked_port }
  onward = Sailing { ..sailing_of(second, replaces: [2]), from_port: used_port }
  Leg { booked: [first, second], traveled: :sailed([sailing_of(first), onward]) }
}

test "driving that was booked anyway isn't extra" {
  var tables = sample_policy()
  tables.roads["Cherbourg"] = Map.of_pairs([("Calais", policy.Road { km: 460, minutes: 280 })])
  expect km_in(tables, land_bridge("Calais", "Cherbourg")) == 460
  expect km_in(tables, land_bridge("Dunkirk", "Cherbourg")) == 460 - 45
  expect km_in(tables, land_bridge("Cherbourg", "Dunkirk")) == 0
  expect km_in(tables, land_bridge("Roscoff", "Roscoff")) == 0
}

// Over from an island on foot, to the car that's parked at Calais, and on to Dover.
fn back_from_island(landing_port: Name, used_port: Name) -> Leg {
  first = Crossing { ..dover_calais(), from_port: "Island" }
  second = with_car(calais_dover())
  landing = Sailing { ..sailing_of(first), to_port: landing_port }
  onward = Sailing { ..sailing_of(second, replaces: [2]), from_port: used_port }
  Leg { booked: [first, second], traveled: :sailed([landing, onward]) }
}

test "a vehicle that joins at a connection is driven from there to its ship" {
  expect km_for(back_from_island("Calais", "Dunkirk")) == 45
  expect km_for(back_from_island("Dunkirk", "Dunkirk")) == 45
  expect km_for(back_from_island("Dunkirk", "Calais")) == 0
  expect not is_left_on_foot(back_from_island("Calais", "Dunkirk"), vehicle_left_behind: false)
  expect is_left_on_foot(
    back_from_island("Dunkirk", each("Calais", "Dunkirk")),
    vehicle_left_behind: false,
  )
}

test "a vehicle that joins partway is driven from the first port where it's booked to board" {
  first = Crossing { ..dover_calais(), from_port: "Sark" }
  second = with_car(calais_dover())
  third = with_car(crossing_at(march(2, 8h), 2h))
  ship = Sailing { ..sailing_of(third, replaces: [3, 1, 2]), from_port: "Dunkirk" }
  expect km_for(Leg { booked: [first, second, third], traveled: :sailed([ship]) }) == 45

  // An earlier ship for the same crossings took the party, and left the car at Calais.
  ahead = Sailing { ..sailing_of(first, replaces: [1, 2, 3]), to_port: "Dunkirk" }
  expect km_for(Leg { booked: [first, second, third], traveled: :sailed([ahead, ship]) }) == 45
}

// One leg that makes the crossings of both, in order, or none if its `replaces` would be refused.
fn joined(first: Leg, second: Leg) -> Leg? {
  (:sailed(early), :sailed(late)) = (first.traveled, second.traveled) else panic("both were sailed")
  renumbered = late.map(sailing => Sailing {
    ..sailing,
    replaces: sailing.replaces.map(number => CrossingNumber(number + first.booked.size)),
  })

  (booked, sailings) = (first.booked + second.booked, early + renumbered)
  if is_sound(booked, sailings) { Leg { booked, traveled: :sailed(sailings) } } else { none }
}

// A leg on foot, and a later one whose first ship replaces a first crossing with a vehicle.
fn walked_and_driven(
  world: World,
  on_foot: (Tickets, Ships),
  by_car: (Tickets, Ships),
) -> (Leg, Leg) {
  var (tickets, ships) = by_car
  tickets[0].car = 60
  ships[0].first = 1
  party = World {
    ..world,
    out: sailed_way(
      on_foot.0.map(ticket => Ticket { ..ticket, car: none }),
      on_foot.1.map(ship => Ship { ..ship, has_car: false }),
    ),
    back: sailed_way(tickets, ships),
  }.party()

  (party.outward, party.return_leg else panic("it has two ways"))
}

// This asks about the harm, and doesn't use the model's roads.
test "crossings on foot before the vehicle joins change nothing about its driving" (
  world: World,
  on_foot: (Tickets, Ships),
  by_car: (Tickets, Ships),
) {
  (walked, driven) = walked_and_driven(world, on_foot, by_car)
  both = joined(walked, driven) else return
  expect km_in(world.policy(), both) == km_in(world.policy(), driven)
}

// This asks about the harm, and doesn't use the model's roads.
test "the drive to a vehicle's first ship is paid, whichever crossings on foot that also replaces" (
  world: World,
  on_foot: (Tickets, Ships),
  by_car: (Tickets, Ships),
  also: (Few, Few),
) {
  (walked, driven) = walked_and_driven(world, on_foot, by_car)
  both = joined(walked, driven) else return
  (:sailed(early), :sailed(all)) = (walked.traveled, both.traveled) else panic("both were sailed")
  var sailings = all
  numbers = [also.0, also.1].map(number => CrossingNumber(min(number, walked.booked.size)))
  edit ship = sailings[early.size]
  ship.replaces = ship.replaces + numbers[..]

  // Nobody drives to a ship that doesn't take the vehicle, or that comes to the party's own port.
  own_port = both.booked[min(numbers[0], numbers[1]) - 1].from_port
  if not ship.has_vehicle() or ship.from_port == own_port { return }
  expect km_in(world.policy(), Leg { ..both, traveled: :sailed(sailings) })
    == km_in(world.policy(), driven)
}

test "a road that's listed both ways is measured in the direction that was driven" {
  var tables = sample_policy()
  tables.roads["Dunkirk"] = Map.of_pairs([("Calais", policy.Road { km: 48, minutes: 44 })])
  expect km_in(tables, land_bridge("Calais", "Dunkirk")) == 45

  by_car = with_car(dover_calais())
  expect km_in(tables, sailed(by_car, Sailing { ..sailing_of(by_car), to_port: "Dunkirk" })) == 48
}

// The rest are examples of whole awards.

test "extra driving is paid by the kilometer, even in a storm" {
  crossing = with_car(dover_calais())
  leg = sailed(crossing, Sailing { ..sailing_of(crossing), to_port: "Dunkirk" })
  expect items_for(Leg { ..leg, causes: ["storm"] }) == ["driving 45 km 13.50"]
}

test "with both ports moved, a party with a car gets its driving, and one on foot gets its taxi" {
  (on_foot, by_car) = (dover_calais(), with_car(dover_calais()))
  moved = Sailing { ..sailing_of(by_car, 50m + 59s), from_port: "Newhaven", to_port: "Dunkirk" }
  receipts: List<Receipt> = [Receipt { id: "T1", expense: :transport, amount: 90 }]
  expect assess(sample_policy(), one_way(sailed(by_car, moved))).outward.minutes_late == 90
  expect items_for(Leg { ..sailed(by_car, moved), receipts }) == [
    "delay 1 passage 25.00",
    "delay 1 vehicle 15.00",
    "driving 170 km 51.00",
    "transport T1 0.00 of 90.00, not_covered",
  ]
  expect items_for(Leg { ..sailed(on_foot, Sailing { ..moved, carried_vehicle: none }), receipts })
    == ["delay 1 passage 25.00", "transport T1 70.00 of 90.00, over_limit"]
}

// It was booked from Sark on foot, and on from Calais with the car. One ship replaced both.
fn one_ship_from(from_port: Name, carried_vehicle: Bool = true) -> Leg {
  (first, second) = (Crossing { ..dover_calais(), from_port: "Sark" }, with_car(calais_dover()))
  ship = Sailing { ..sailing_of(second, replaces: [1, 2]), from_port, carried_vehicle }
  Leg { booked: [first, second], traveled: :sailed([ship]) }
}

test "a car that joins partway through one ship's crossings is driven to that ship" {
  expect items_for(one_ship_from("Dunkirk")) == ["driving 45 km 13.50"]
  expect items_for(one_ship_from("Hull")) fails NotInPolicy.road("Calais", "Hull")
}

test "nobody drives to that ship if it left from a booked port, or without the car" {
  expect items_for(one_ship_from(each("Sark", "Calais"))) == []
  expect items_for(one_ship_from(each("Dunkirk", "Hull"), carried_vehicle: false))
    == ["vehicle 2 vehicle 60.00"]
}

test "a journey that ran as booked gets no driving, though a ship on foot says it carried the car" {
  (first, second) =
    (dover_calais(), with_car(Crossing { ..calais_rosslare(), from_port: "Dunkirk" }))
  joining = Leg {
    booked: [first, second],
    traveled: :sailed([
      Sailing { ..sailing_of(first), carried_vehicle: true },
      sailing_of(second, replaces: [2]),
    ]),
  }

  expect items_for(joining) == []

  // The car is left at Calais, and the party goes on from Dover to Newhaven without it.
  onward = Crossing { ..crossing_at(march(2, 8h), 4h), from_port: "Newhaven" }

  leaving = Leg {
    booked: [with_car(first), calais_dover(), onward],
    traveled: :sailed([
      sailing_of(with_car(first)),
      Sailing { ..sailing_of(calais_dover(), replaces: [2]), carried_vehicle: true },
      sailing_of(onward, replaces: [3]),
    ]),
  }

  expect assess(Policy { ..sample_policy(), roads: Map() }, one_way(leaving)).total == 0
}

test "a party that's landed elsewhere before its car joins is on foot, whatever the ship says" {
  (first, second) = (dover_calais(), with_car(calais_rosslare()))
  diverted = Sailing { ..sailing_of(first), to_port: "Dunkirk", carried_vehicle: true }
  leg = Leg {
    booked: [first, second],
    traveled: :sailed([diverted, sailing_of(second, replaces: [2])]),
    receipts: [Receipt { id: "T1", expense: :transport, amount: 60 }],
  }

  expect items_for(leg) == ["transport T1 60.00"]
}

// The car is booked both ways, and the ship home leaves from Dunkirk.
fn home_by_dunkirk(carried_out: Bool, carried_home: Bool) -> List<Text> {
  (out, home) = (with_car(dover_calais()), with_car(calais_dover()))
  party = round_trip(
    sailed(out, Sailing { ..sailing_of(out), carried_vehicle: carried_out }),
    sailed(home, Sailing {
      ..sailing_of(home),
      from_port: "Dunkirk",
      carried_vehicle: carried_home,
    }),
  )

  return_lines(assess(sample_policy(), party))
}

test "a vehicle that was left at home isn't driven on the way back" {
  expect home_by_dunkirk(carried_out: false, carried_home: false) == ["vehicle 1 vehicle 60.00"]
  expect home_by_dunkirk(carried_out: true, carried_home: false)
    == ["vehicle 1 vehicle 60.00", "driving 45 km 13.50"]

  // It was sent on after the party.
  expect home_by_dunkirk(carried_out: false, carried_home: true) == ["driving 45 km 13.50"]
}

test "a vehicle that's sent on counts as driven to its ship, so no taxi is repaid" {
  (out, home) = (with_car(dover_calais()), with_car(calais_dover()))
  back = Leg {
    ..sailed(home, Sailing { ..sailing_of(home), from_port: "Dunkirk" }),
    receipts: [Receipt { id: "T1", expense: :transport, amount: 60 }],
  }

  party = round_trip(sailed(out, Sailing { ..sailing_of(out), carried_vehicle: false }), back)
  expect return_lines(assess(sample_policy(), party))
    == ["driving 45 km 13.50", "transport T1 0.00 of 60.00, not_covered"]
}

test "a vehicle that catches up in the middle of a detour isn't driven to its ship" {
  crossing = with_car(with_cabin(dover_calais()))
  change = crossing.departs + 30m
  ahead = Sailing {
    ..sailing_of(crossing),
    to_port: "Newhaven",
    arrives: change,
    carried_vehicle: false,
  }

  onward = Sailing {
    ..sailing_of(crossing),
    from_port: "Newhaven",
    departs: change,
    cabin_grade: "inside",
  }

  leg = Leg {
    booked: [crossing],
    traveled: :sailed([ahead, onward]),
    receipts: [Receipt { id: "T1", expense: :transport, amount: 60 }],
  }

  expect items_for(leg) == ["cabin 1 cabin 30.00", "vehicle 1 vehicle 60.00", "transport T1 60.00"]
}

test "a vehicle that catches up partway through a detour's crossings is driven to its ship" {
  (first, second) = (Crossing { ..dover_calais(), from_port: "Sark" }, with_car(calais_dover()))
  ahead = Sailing { ..sailing_of(first, replaces: [1, 2]), to_port: "Dunkirk" }
  onward = Sailing { ..sailing_of(second, replaces: [1, 2]), from_port: "Dunkirk" }
  expect items_for(Leg { booked: [first, second], traveled: :sailed([ahead, onward]) })
    == ["vehicle 2 vehicle 60.00", "driving 45 km 13.50"]
}
