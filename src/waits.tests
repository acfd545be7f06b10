import ./journey { Crossing, Sailing }
import ./samples { crossing_at, march, on, sailing_of, sample_policy, ship_at }

const clock = ByDate { utc_offset_minutes: 60, night_minutes: 240 }

// It was booked to leave at 20:00 on the 1st.
fn evening_leg(ships: [Sailing]) -> Leg {
  Leg { booked: [crossing_at(march(1, 20h), 1h)], traveled: :sailed(copy ships) }
}

fn canceled_until(waited_until: Moment?) -> Leg {
  Leg { booked: [crossing_at(march(1, 20h), 1h)], traveled: :canceled, waited_until }
}

fn wait(leg: Leg, earlier: Period? = none) -> Period? { wait_of(sample_policy(), leg, earlier) }

const march_days = [1, 2, 3, 4]

fn dates(leg: Leg, by: ByDate = clock) -> List<Int> {
  period = wait(leg) else return []
  march_days.filter(day => period.touches(by, on(day).day_number()))
}

fn nights(leg: Leg, by: ByDate = clock) -> List<Int> {
  period = wait(leg) else return []
  march_days.filter(day => period.nights_among([on(day).day_number()], leg, by).size == 1)
}

test "a wait runs from the booked departure to the end of the road" {
  diverted = Sailing { ..ship_at(march(2, 6h), 1h), to_port: "Dunkirk" }
  expect wait(evening_leg([diverted])) == between(march(1, 20h), march(2, 7h + 40m))
  expect wait(canceled_until(march(3, 9h))) == between(march(1, 20h), march(3, 9h))
}

test "a leg has no wait if it was unused, or if that would end by its start" {
  expect wait(Leg { ..canceled_until(none), traveled: :unused }) is none
  expect wait(canceled_until(each(none, march(1, 20h), march(1, 9h)))) is none
  expect wait(evening_leg([ship_at(march(1, 19h), 1h)])) is none
}

test "a return's wait starts no earlier than the outward wait ends" {
  back = canceled_until(march(3, 9h))
  expect wait(back, between(march(1, 0h), march(1, 9h))) == wait(back)
  expect wait(back, between(march(1, 0h), march(2, 9h))) == between(march(2, 9h), march(3, 9h))
  expect wait(back, between(march(1, 0h), march(3, 9h))) is none
}

test "a wait that ends at the line's midnight doesn't touch the next date" {
  expect dates(canceled_until(march(2, 0h))) == [1]
  expect dates(canceled_until(march(2, 1us))) == [1, 2]
  expect dates(canceled_until(march(2, 0h)), ByDate { ..clock, utc_offset_minutes: 61 }) == [1, 2]
  expect dates(canceled_until(march(2, 0h)), ByDate { ..clock, utc_offset_minutes: 300 }) == [2]
}

test "a night runs from 22:00 until 08:00" {
  expect nights(canceled_until(march(2, 2h - 1us))) == []
  expect nights(canceled_until(march(2, 2h))) == [1]

  // On these clocks, the wait starts at 04:00 and at 04:01 on the 2nd.
  expect nights(canceled_until(march(2, 9h)), ByDate { ..clock, utc_offset_minutes: 540 }) == [1]
  expect nights(canceled_until(march(2, 9h)), ByDate { ..clock, utc_offset_minutes: 541 }) == []
}

test "a night's time ashore is added up, with its seconds" {
  first = ship_at(march(1, 23h + 30s), 2h - 30s)
  expect nights(evening_leg([first, ship_at(march(2, 4h - 30s), 5h + 30s)])) == [1]
  expect nights(evening_leg([first, ship_at(march(2, 4h - 31s), 5h + 31s)])) == []
}

test "the road after the last landing isn't a wait ashore" {
  diverted = Sailing { ..ship_at(march(2, 2h - 1m), 1h + 1m), to_port: "Dunkirk" }
  expect nights(evening_leg([diverted])) == []
}

test "a booked stop isn't a wait ashore, and a ship that sails during it isn't taken off twice" {
  booked: List<Crossing> = [crossing_at(march(1, 20h), 1h), crossing_at(march(2, 4h), 1h)]

  // The stop begins on time, so only the hours from 04:00 count.
  (first, second) = (sailing_of(booked[0]), ship_at(march(1, 23h), 2h, replaces: [2]))
  for (departs, covered) in [(march(2, 8h), true), (march(2, 8h - 1s), false)] {
    last = ship_at(departs, march(2, 9h) - departs, replaces: [2])
    leg = Leg { booked, traveled: :sailed([first, second, last]) }
    expect nights(leg) == if covered { [1] } else { [] }
  }

  // Here it begins at 01:00, so the hour before the late ship left counts too.
  late = ship_at(march(1, 23h), 2h)
  for (departs, covered) in [(march(2, 7h), true), (march(2, 7h - 1s), false)] {
    last = ship_at(departs, march(2, 9h) - departs, replaces: [2])
    leg = Leg { booked, traveled: :sailed([late, last]) }
    expect nights(leg) == if covered { [1] } else { [] }
  }

  // A canceled leg never reaches it.
  expect nights(Leg { booked, traveled: :canceled, waited_until: march(2, 2h - 1s) }) == []
  expect nights(Leg { booked, traveled: :canceled, waited_until: march(2, 2h) }) == [1]
  expect nights(Leg { booked, traveled: :canceled, waited_until: march(4, 0h) }) == [1, 2]
}
