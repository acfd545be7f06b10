// Examples of receipts that don't go by date.
import ./compensation { assess }
import ./journey { Expense, Leg, Party, Receipt, Sailing }
import ./money { Amount, Money, TooLarge }
import ./policy { Allowance, Policy }
import ./samples { delayed, dover_calais, one_way, sailed, sailing_of, sample_policy, with_car }
import ./summaries { items_for, lines }

// The repayments for a party of two that spent these amounts.
fn repaid(leg: Leg, expense: Expense, amounts: [Amount]) -> List<Text> {
  receipts =
    List.filled_by(amounts.size, at => Receipt { id: "r{at}", expense, amount: amounts[at] })
  items_for(Leg { ..leg, receipts }).filter(line => line.starts_with(expense.name))
}

test "receipts share one limit, once the delay is long enough" {
  expect repaid(delayed(dover_calais(), 89m), :meals, [15])
    == ["meals r0 0.00 of 15.00, not_covered"]
  expect repaid(delayed(dover_calais(), 90m), :meals, [15, 30, 5]) == [
    "meals r0 15.00",
    "meals r1 25.00 of 30.00, over_limit",
    "meals r2 0.00 of 5.00, over_limit",
  ]
}

test "the limit grows with each day of delay that has begun, up to the policy's number" {
  expect repaid(delayed(dover_calais(), 24h), :lodging, [999])
    == ["lodging r0 160.00 of 999.00, over_limit"]
  expect repaid(delayed(dover_calais(), 24h + 1m), :lodging, [999])
    == ["lodging r0 320.00 of 999.00, over_limit"]
  expect repaid(delayed(dover_calais(), 240h), :lodging, [999])
    == ["lodging r0 480.00 of 999.00, over_limit"]
}

test "a canceled leg's receipts are repaid, and an unused leg's aren't" {
  expect repaid(Leg { booked: [dover_calais()], traveled: :canceled }, :lodging, [480])
    == ["lodging r0 480.00"]
  expect repaid(Leg { booked: [dover_calais()], traveled: :unused }, :lodging, [9])
    == ["lodging r0 0.00 of 9.00, not_covered"]
}

test "a limit that doesn't fit cuts nothing, and is an error only if the receipts don't fit either" {
  leg = Leg {
    ..delayed(dover_calais(), 3h),
    receipts: [Receipt { id: "r0", expense: :meals, amount: 9 }],
  }

  crowd = Party { ..one_way(leg), travelers: Int.max_value() }
  expect lines(assess(sample_policy(), crowd).outward) == ["delay 1 passage 50.00", "meals r0 9.00"]

  feast = Receipt { id: "r1", expense: :meals, amount: Money.units(Int.max_value()) }
  outward = Leg { ..leg, receipts: leg.receipts + [feast], causes: ["storm"] }
  expect assess(sample_policy(), Party { ..crowd, outward }) fails TooLarge {}
}

test "an allowance with no real end to its days repays a small receipt" {
  meals = Allowance { min_delay_minutes: 90, per_traveler_per_day: 20, max_days: Int.max_value() }
  leg = Leg {
    booked: [dover_calais()],
    traveled: :canceled,
    receipts: [Receipt { id: "r0", expense: :meals, amount: 9 }],
  }

  award = assess(Policy { ..sample_policy(), meals }, one_way(leg))
  expect lines(award.outward) == ["canceled 1 passage 100.00", "meals r0 9.00"]
}

test "a storm excuses the hotel, and not the meals" {
  leg = Leg { ..delayed(dover_calais(), 12h), causes: ["storm"] }
  expect repaid(leg, :lodging, [70]) == ["lodging r0 0.00 of 70.00, excused"]
  expect repaid(leg, :meals, [30]) == ["meals r0 30.00"]
}

test "a party that's left on foot is repaid for transport, however short the delay" {
  (on_foot, by_car) = (dover_calais(), with_car(dover_calais()))
  diverted = Sailing { ..sailing_of(on_foot), to_port: "Dunkirk" }
  expect repaid(sailed(on_foot, diverted), :transport, [50]) == ["transport r0 50.00"]
  expect repaid(sailed(by_car, sailing_of(on_foot)), :transport, [50]) == ["transport r0 50.00"]

  for leg in [delayed(on_foot, 1h), sailed(by_car, Sailing { ..diverted, carried_vehicle: true })] {
    expect repaid(leg, :transport, [50]) == ["transport r0 0.00 of 50.00, not_covered"]
  }
}
