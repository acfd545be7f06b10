// The parties are two travelers, who have 40.00 a date for meals and 160.00 for lodging.
import time
import ./compensation { LegAward, assess }
import ./journey { Crossing, Name, Nights, Party, Traveled }
import ./money { TooLarge }
import ./samples {
  crossing_at, dated_policy, delayed, march, on, one_way, round_trip, sailing_of, ship_at,
}

// Lodging is repaid for at most two nights, and a storm excuses meals.
fn tables() -> Policy {
  var policy = dated_policy()
  policy.lodging = Allowance { min_delay_minutes: 480, per_traveler_per_day: 80, max_days: 2 }
  policy.causes["storm"] = [:delay, :meals]
  policy
}

fn meal(id: Name, amount: Amount, day: Int) -> Receipt {
  Receipt { id, expense: :meals, amount, date: on(day) }
}

fn hotel(id: Name, amount: Amount, day: Int, nights: Nights? = none) -> Receipt {
  Receipt { id, expense: :lodging, amount, date: on(day), nights }
}

fn late(departs: Moment, delay: Duration, take receipts: List<Receipt>) -> Leg {
  Leg { ..delayed(crossing_at(departs), delay), receipts }
}

// It was booked for 08:00 on the 1st.
fn canceled(waited_until: Moment, take receipts: List<Receipt>) -> Leg {
  Leg { booked: [crossing_at(march(1, 8h))], traveled: :canceled, waited_until, receipts }
}

// Each receipt's item, as in "M1 40.00 over_limit".
fn lines(leg: LegAward) -> List<Text> {
  leg.items.filter_map(line => {
    :receipt(id) = line.about else return none
    if line.cut is some(cut) { Text("{id} {line.amount} {cut}") } else { "{id} {line.amount}" }
  })
}

fn repaid(leg: Leg, policy: Policy = tables()) -> List<Text> {
  lines(assess(policy, one_way(leg)).outward)
}

fn repaid_both(outward: Leg, back: Leg) -> List<Text> {
  award = assess(tables(), round_trip(outward, back))
  lines(award.outward) + lines(award.return_leg else panic("it's a round trip"))
}

test "one night's wait repays one night, and a policy without by_date ignores the dates" {
  overnight = late(march(1, 23h), 7h, [hotel("H1", 110, 1)])
  next_day = late(march(1, 8h), 25h, [
    meal("M1", 55, 1),
    meal("M2", 10, 2),
    meal("M3", 12, 3),
    hotel("H1", 320, 1),
    Receipt { id: "T1", expense: :transport, amount: 30 },
  ])
  expect repaid(overnight) == ["H1 110.00"]
  expect repaid(next_day) == [
    "M1 40.00 over_limit",
    "M2 10.00",
    "M3 0.00 outside_wait",
    "H1 160.00 over_limit",
    "T1 30.00",
  ]

  plain = Policy { ..tables(), by_date: none }
  expect repaid(overnight, plain) == ["H1 0.00 not_covered"]
  expect repaid(next_day, plain) == ["M1 55.00", "M2 10.00", "M3 12.00", "H1 320.00", "T1 30.00"]
}

test "a night is covered from its night_minutes, and a meal until the party arrives" {
  expect repaid(late(march(1, 20h), 360m, [hotel("H1", 90, 1)])) == ["H1 90.00"]
  expect repaid(late(march(1, 20h), 359m, [hotel("H1", 90, 1)])) == ["H1 0.00 outside_wait"]
  expect repaid(late(march(1, 20h), 150m, [meal("M1", 15, 1), meal("M2", 15, 2)]))
    == ["M1 15.00", "M2 0.00 outside_wait"]
  expect repaid(late(march(1, 20h), 90m, [meal("M1", 15, 1)])) == ["M1 15.00"]
  expect repaid(late(march(1, 20h), 89m, [meal("M1", 15, 1)])) == ["M1 0.00 not_covered"]
}

test "a canceled leg is repaid only for as long as the party waited" {
  expect repaid(canceled(march(1, 11h), [meal("M1", 120, 1), hotel("H1", 480, 1, 3)]))
    == ["M1 40.00 over_limit", "H1 0.00 outside_wait"]
  expect repaid(canceled(march(1, 8h), [meal("M1", 9, 1)])) == ["M1 0.00 outside_wait"]
}

test "a hotel's odd cents go to its earliest nights" {
  expect repaid(canceled(march(2, 12h), [hotel("H1", 300.02, 1, 3)])) == ["H1 100.01 outside_wait"]
  expect repaid(canceled(march(2, 12h), [hotel("H1", 0.01, 1, 3)])) == ["H1 0.01"]
  expect repaid(late(march(3, 8h), 25h, [hotel("H1", 300.02, 1, 3)])) == ["H1 100.00 outside_wait"]
}

test "max_days keeps the earliest covered dates that have receipts" {
  stays: List<Receipt> = [hotel("H3", 70, 3), hotel("H1", 200, 1, 2), hotel("H2", 100, 2)]
  expect repaid(canceled(march(4, 12h), stays))
    == ["H3 0.00 over_limit", "H1 200.00", "H2 60.00 over_limit"]
  expect repaid(late(march(2, 8h), 200h, [
    hotel("H1", 70, 1),
    hotel("H2", 70, 5),
    hotel("H3", 70, 7),
  ])) == ["H1 0.00 outside_wait", "H2 70.00", "H3 70.00"]
}

test "both legs share a date's allowance, and an excused receipt uses none" {
  outward = late(march(1, 8h), 2h, [meal("M1", 30, 1)])
  back = late(march(1, 18h), 2h, [meal("M2", 35, 1)])
  expect repaid_both(outward, back) == ["M1 30.00", "M2 10.00 over_limit"]
  expect repaid_both(Leg { ..outward, causes: ["storm"] }, back) == ["M1 0.00 excused", "M2 35.00"]
}

test "a return isn't repaid for a night that the party spent waiting to go out" {
  back = late(march(1, 18h), 24h, [meal("M1", 25, 2), hotel("H1", 90, 1)])
  expect repaid_both(late(march(1, 8h), 25h, []), back) == ["M1 25.00", "H1 0.00 outside_wait"]
}

test "no hotel is repaid for a booked stop or a night aboard" {
  (first, second) = (crossing_at(march(1, 18h)), crossing_at(march(2, 9h), 10h))
  connection = Leg {
    booked: [first, second],
    traveled: :sailed([sailing_of(first), sailing_of(second, 24h, replaces: [2])]),
    receipts: [hotel("H1", 180, 1, 2)],
  }

  expect repaid(connection) == ["H1 90.00 outside_wait"]

  aboard = delayed(crossing_at(march(1, 9h), 10h), 12h)
  expect repaid(Leg { ..aboard, receipts: [meal("M1", 18, 2), hotel("H1", 90, 1)] })
    == ["M1 18.00", "H1 0.00 outside_wait"]
}

// It was booked from 16:00 to 20:00, and on from 09:00 to 12:00 the next day, with a hotel between.
fn with_stop(traveled: Traveled) -> Leg {
  Leg {
    booked: [crossing_at(march(1, 16h), 4h), crossing_at(march(2, 9h), 3h)],
    traveled,
    receipts: [hotel("H1", 150, 1)],
    waited_until: if traveled is :canceled { march(2, 12h) } else { none },
  }
}

test "a night stuck in port is repaid, though it falls in a booked stop" {
  next_day =
    with_stop(:sailed([ship_at(march(2, 10h), 4h), ship_at(march(2, 16h), 3h, replaces: [2])]))
  expect repaid(next_day) == ["H1 150.00"]
  expect repaid(with_stop(:sailed([ship_at(march(2, 7h), 5h, replaces: [1, 2])]))) == ["H1 150.00"]
  expect repaid(with_stop(:canceled)) == ["H1 150.00"]
}

test "a booked stop is left out from the last landing in place of the crossing before it" {
  onward = ship_at(march(2, 9h), 3h, replaces: [2])
  expect repaid(with_stop(:sailed([ship_at(march(2, 2h), 4h), onward]))) == ["H1 150.00"]

  too_soon = ship_at(each(march(2, 2h - 1m), march(1, 18h)), 4h)
  expect repaid(with_stop(:sailed([too_soon, onward]))) == ["H1 0.00 outside_wait"]

  (first, second) = (ship_at(march(1, 16h), 2h), ship_at(march(2, 2h), 2h))
  expect repaid(with_stop(:sailed([first, second, onward]))) == ["H1 150.00"]
}

test "the whole stop is left out if no ship replaced the crossing before it" {
  expect repaid(with_stop(:sailed([ship_at(march(2, 9h), 3h, replaces: [2])])))
    == ["H1 0.00 outside_wait"]
}

test "an unused leg has no wait, and an expense with no allowance isn't covered" {
  receipts: List<Receipt> = [meal("M1", 9, 1), hotel("H1", 9, 1)]
  expect repaid(Leg { booked: [crossing_at(march(1, 8h))], traveled: :unused, receipts })
    == ["M1 0.00 not_covered", "H1 0.00 outside_wait"]
  expect repaid(canceled(march(4, 0h), receipts), Policy { ..tables(), meals: none, lodging: none })
    == ["M1 0.00 not_covered", "H1 0.00 not_covered"]
}

test "a date's allowance that doesn't fit cuts nothing, even where the total then overflows" {
  feast = meal("M1", Money.units(Int.max_value()), 1)
  free = Crossing { ..crossing_at(march(1, 8h)), passage_fare: 0 }
  leg = Leg { ..canceled(march(2, 0h), [feast]), booked: [free] }
  crowd = Party { ..one_way(leg), travelers: Int.max_value() }
  expect assess(tables(), crowd).total == feast.amount

  outward = Leg { ..leg, receipts: [feast, meal("M2", 0.01, 1)] }
  expect assess(tables(), Party { ..crowd, outward }) fails TooLarge {}
}

test "a stay may run past the calendar's end, and a wait may span all of it" {
  (first, last) =
    (time.Date { year: 0, month: 1, day: 1 }, time.Date { year: 9999, month: 12, day: 31 })
  leg = Leg {
    booked: [crossing_at(first.start_of_day())],
    traveled: :canceled,
    waited_until: last.start_of_day() + 36h,
    receipts: [
      Receipt { ..hotel("H1", 310, 1, 31), date: last },
      Receipt { ..hotel("H2", 50, 1), date: first },
    ],
  }

  expect repaid(leg) == ["H1 10.00 outside_wait", "H2 50.00"]
}
