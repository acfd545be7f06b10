import ./compensation { assess }
import ./journey { Crossing }
import ./samples {
  calais_dover, delayed, dover_calais, round_trip, sailed, sample_policy, with_car,
}
import ./summaries { return_lines }

fn unused_return() -> Leg {
  Leg { booked: [with_car(calais_dover())], traveled: :unused }
}

fn verdict_after(late: Duration, stay: Duration) -> Verdict? {
  back = Leg {
    ..unused_return(),
    booked: [Crossing { ..calais_dover(), departs: dover_calais().arrives + stay }],
  }

  assess(sample_policy(), round_trip(delayed(dover_calais(), late), back)).return_verdict
}

test "a return is pointless once the delay takes half of the stay" {
  expect verdict_after(299m, stay: 10h) == :still_useful
  expect verdict_after(5h, stay: 10h) == :stay_lost
  expect verdict_after(10h, stay: 10h) == :stay_lost
  expect verdict_after(10h + 1s, stay: 10h) == :return_missed
  expect verdict_after(601m, stay: 10h) == :return_missed
}

test "a short delay spoils a short stay only if the return was missed" {
  expect verdict_after(89m, stay: 90m) == :still_useful
  expect verdict_after(90m, stay: 90m) == :stay_lost
  expect verdict_after(0m, stay: 0m) == :still_useful
  expect verdict_after(1m, stay: 0m) == :return_missed
}

test "a return is missed by however little" {
  expect verdict_after(59s, stay: 0s) == :return_missed
  expect verdict_after(61s, stay: 61s) == :still_useful
  expect verdict_after(119s, stay: 61s) == :return_missed
  expect verdict_after(120s, stay: 119s) == :return_missed
}

test "a return that left 45 seconds before the party landed is refunded" {
  back = Crossing { ..calais_dover(), departs: dover_calais().arrives + 1h }
  party = round_trip(delayed(dover_calais(), 1h + 45s), Leg { booked: [back], traveled: :unused })
  award = assess(sample_policy(), party)
  expect award.return_verdict == :return_missed
  expect return_lines(award) == ["pointless_return 1 passage 80.00"]
}

test "a canceled outward leg refunds the unused return" {
  outward = Leg { booked: [dover_calais()], traveled: :canceled }
  award = assess(sample_policy(), round_trip(outward, unused_return()))
  expect award.return_verdict == :outward_canceled
  expect return_lines(award)
    == ["pointless_return 1 passage 80.00", "pointless_return 1 vehicle 60.00"]
}

test "a party that stayed at home by choice gets nothing" {
  outward = Leg { booked: [dover_calais()], traveled: :unused }
  award = assess(sample_policy(), round_trip(outward, unused_return()))
  expect award.return_verdict == :still_useful and award.total == 0
}

test "a pointless return that was sailed earns only its delay" {
  award =
    assess(sample_policy(), round_trip(delayed(dover_calais(), 6h), delayed(calais_dover(), 1h)))
  expect award.return_verdict == :stay_lost
  expect return_lines(award) == ["delay 1 passage 20.00"]
}

test "a return that's both canceled and pointless is refunded once" {
  back = Leg { booked: [calais_dover()], traveled: :canceled }
  award = assess(sample_policy(), round_trip(delayed(dover_calais(), 6h), back))
  expect return_lines(award) == ["canceled 1 passage 80.00"]
}

test "only the outward leg's causes excuse a pointless return" {
  var tables = sample_policy()
  tables.causes["war"] = [:canceled, :pointless_return]
  outward = delayed(dover_calais(), 6h)
  back = Leg { booked: [calais_dover()], traveled: :canceled, causes: ["war"] }
  expect return_lines(assess(tables, round_trip(outward, back)))
    == ["canceled 1 passage 0.00 of 80.00, excused", "pointless_return 1 passage 80.00"]

  party =
    round_trip(Leg { ..outward, causes: ["war"] }, Leg { ..back, traveled: :unused, causes: [] })
  expect return_lines(assess(tables, party))
    == ["pointless_return 1 passage 0.00 of 80.00, excused"]
}
