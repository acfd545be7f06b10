import ./compensation { Refusal, assess, assess_all }
import ./journey { Expense }
import ./samples {
  calais_dover, dated_policy, delayed, dover_calais, on, one_way, round_trip, sample_policy,
}

fn undated(expense: Expense) -> Receipt { Receipt { id: "R1", expense, amount: 0 } }

test "a meal or a hotel needs its date, even where no amount would change" {
  leg = each(delayed(dover_calais(), 0s), Leg { booked: [dover_calais()], traveled: :unused })
  receipts: List<Receipt> = [undated(each(:meals, :lodging))]
  party = one_way(Leg { ..leg, receipts, causes: ["storm"] })
  no_allowances = Policy { ..dated_policy(), meals: none, lodging: none }
  expect assess(each(dated_policy(), no_allowances), party) fails Undated.receipt("R1")
  expect assess(sample_policy(), party) succeeds
}

test "a canceled leg with a meal or a hotel needs waited_until" {
  receipts: List<Receipt> = [Receipt { ..undated(each(:meals, :lodging)), date: on(1) }]
  outward = Leg { booked: [dover_calais()], traveled: :canceled }
  back = Leg { booked: [calais_dover()], traveled: :canceled }
  expect assess(dated_policy(), round_trip(outward, back)) succeeds
  expect assess(
    dated_policy(),
    round_trip(Leg { ..outward, receipts }, back),
  ) fails Undated.outward_leg
  expect assess_all(dated_policy(), [round_trip(outward, Leg { ..back, receipts })]) fails Refusal {
    reference: "A1",
    reason: :undated(:return_leg),
  }
}

test "transport needs neither" {
  leg = Leg { booked: [dover_calais()], traveled: :canceled, receipts: [undated(:transport)] }
  expect assess(dated_policy(), one_way(leg)) succeeds
}
