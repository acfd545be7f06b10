// Examples of refunds for delays, cancellations, cabins and vehicles.
import ./samples {
  calais_dover, calais_rosslare, crossing_at, delayed, dover_calais, march, sailed, sailing_of,
  with_cabin, with_car,
}
import ./summaries { items_for }

test "a delay earns its band from that band's first minute" {
  expect items_for(delayed(dover_calais(), 1h - 1s)) == []
  expect items_for(delayed(dover_calais(), 1h)) == ["delay 1 passage 25.00"]
  expect items_for(delayed(dover_calais(), 2h)) == ["delay 1 passage 25.00"]
  expect items_for(delayed(dover_calais(), 121m)) == ["delay 1 passage 50.00"]
}

test "a longer trip needs a longer delay" {
  four_hours = Crossing { ..dover_calais(), arrives: dover_calais().departs + 4h }
  longer = Crossing { ..four_hours, arrives: four_hours.arrives + 1m }
  expect items_for(delayed(four_hours, 1h)) == ["delay 1 passage 25.00"]
  expect items_for(delayed(longer, 1h)) == []
  expect items_for(delayed(longer, 2h)) == ["delay 1 passage 25.00"]
}

test "a canceled leg is refunded, and an unused one isn't" {
  expect items_for(Leg { booked: [dover_calais()], traveled: :canceled })
    == ["canceled 1 passage 100.00"]
  expect items_for(Leg { booked: [dover_calais()], traveled: :unused }) == []
}

test "a direct ship replaces a connection, and the delay counts on both fares" {
  direct = Sailing { ..sailing_of(calais_rosslare(), 3h, replaces: [1, 2]), from_port: "Dover" }
  leg = Leg { booked: [dover_calais(), calais_rosslare()], traveled: :sailed([direct]) }
  expect items_for(leg) == ["delay 1 passage 25.00", "delay 2 passage 50.00"]
}

test "a crossing that's refunded in full earns nothing more for the delay" {
  second = sailing_of(calais_rosslare(), 3h, replaces: [2])
  leg = Leg { booked: [dover_calais(), calais_rosslare()], traveled: :sailed([second]) }
  expect items_for(leg) == ["canceled 1 passage 100.00", "delay 2 passage 50.00"]
}

test "a ship that made one crossing doesn't stand for a later one between the same ports" {
  again = crossing_at(march(2, 8h), 2h)
  booked: List<Crossing> = [dover_calais(), calais_dover(), again]
  expect items_for(Leg { booked, traveled: :sailed([sailing_of(dover_calais())]) })
    == ["canceled 2 passage 80.00", "canceled 3 passage 100.00"]
}

fn items_in_cabin(grade: Name?, late: Duration = 0s) -> List<Text> {
  crossing = with_cabin(dover_calais())
  items_for(sailed(crossing, Sailing { ..sailing_of(crossing, late), cabin_grade: some(grade) }))
}

test "a lesser cabin is refunded by the share of its value that was lost" {
  expect items_in_cabin("suite") == []
  expect items_in_cabin("outside") == []
  expect items_in_cabin("inside") == ["cabin 1 cabin 30.00"]
  expect items_in_cabin(none) == ["cabin 1 cabin 90.00"]
  expect items_in_cabin("hammock") fails NotInPolicy.cabin_grade("hammock")
}

test "a delay refunds a share of what's left of the cabin's fare" {
  expect items_in_cabin("inside", 3h)
    == ["delay 1 passage 50.00", "cabin 1 cabin 30.00", "delay 1 cabin 30.00"]
  expect items_in_cabin(none, 3h) == ["delay 1 passage 50.00", "cabin 1 cabin 90.00"]
}

// One booked crossing, made in two ships. The first takes half an hour, and only it has the cabin.
fn detour(second_length: Duration, second_carries: Bool) -> Leg {
  crossing = with_car(with_cabin(dover_calais()))
  change = crossing.departs + 30m
  first = Sailing { ..sailing_of(crossing), to_port: "Ramsgate", arrives: change }
  second = Sailing {
    ..sailing_of(crossing),
    from_port: "Ramsgate",
    departs: change,
    arrives: change + second_length,
    cabin_grade: some(none),
    carried_vehicle: second_carries,
  }

  Leg { booked: [crossing], traveled: :sailed([first, second]) }
}

test "on a detour, the cabin is judged on the longest ship, and a tie goes to the party" {
  expect items_for(detour(29m, true)) == []
  expect items_for(detour(each(30m, 31m), true)) == ["cabin 1 cabin 90.00"]
}

test "a vehicle that any ship left behind is refunded" {
  expect items_for(detour(29m, false)) == ["vehicle 1 vehicle 60.00"]
}

test "a canceled crossing's cabin and vehicle are refunded once" {
  leg = Leg { booked: [with_car(with_cabin(dover_calais()))], traveled: :canceled }
  expect items_for(leg)
    == ["canceled 1 passage 100.00", "canceled 1 cabin 90.00", "canceled 1 vehicle 60.00"]
}
