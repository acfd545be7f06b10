// Examples of the least refund for a delay, and then tests of the harm that it could do.
import ./compensation { Award, assess }
import ./dated_worlds { DatedWorld }
import ./item { Item }
import ./journey { Cabin, Crossing, Leg, Party, Sailing, Travelers }
import ./money { Amount, Money }
import ./policy { DelayBand, Policy }
import ./samples {
  calais_rosslare, crossing_at, delayed, dover_calais, march, one_way, round_trip, sailed,
  sailing_of, sample_policy,
}
import ./summaries { items_for, lines, return_lines }
import ./worlds { Cents, World }

fn with_least(min_delay_refund: Amount) -> Policy { Policy { ..sample_policy(), min_delay_refund } }

fn late_for(passage_fare: Amount, late: Duration) -> Leg {
  delayed(Crossing { ..dover_calais(), passage_fare }, late)
}

// The items when the least refund is 5.00 for each traveler.
fn raised(leg: Leg, travelers: Travelers = 2) -> List<Text> {
  lines(assess(with_least(5), Party { ..one_way(leg), travelers }).outward)
}

test "a small delay refund is raised to the least for all the travelers" {
  expect items_for(late_for(24, 2h)) == ["delay 1 passage 6.00"]
  expect raised(late_for(each(24, 39.96, 40), 2h)) == ["delay 1 passage 10.00"]
  expect raised(late_for(40.04, 2h)) == ["delay 1 passage 10.01"]
  expect raised(late_for(24, 121m), travelers: 3) == ["delay 1 passage 15.00"]
}

test "a delay that earns no percentage gets no least refund, even if it reaches a band" {
  var tables = with_least(5)
  tables.delay_bands.push(DelayBand { min_delay_minutes: 30, percent: 0 })
  expect assess(tables, one_way(late_for(24, each(0m, 59m)))).outward.items == []
  expect assess(tables, one_way(late_for(24, 1h))).total == 10
  expect raised(Leg { ..late_for(24, 2h), traveled: :unused }) == []
}

test "the least refund stops at what was paid" {
  expect raised(late_for(10.01, 2h)) == ["delay 1 passage 10.00"]
  expect raised(late_for(9.99, 2h)) == ["delay 1 passage 9.99"]
  expect raised(late_for(0.01, 2h)) == ["delay 1 passage 0.01"]
  expect raised(late_for(0, 2h)) == []
}

test "a crossing that's refunded as canceled gets no least refund on top" {
  second = sailing_of(calais_rosslare(), 3h, replaces: [2])
  first = Crossing { ..dover_calais(), passage_fare: 24 }
  leg = Leg { booked: [first, calais_rosslare()], traveled: :sailed([second]) }
  expect raised(leg) == ["canceled 1 passage 24.00", "delay 2 passage 50.00"]

  var tables = with_least(5)
  tables.causes["war"] = [:canceled]
  expect lines(assess(tables, one_way(Leg { ..leg, causes: ["war"] })).outward) == [
    "canceled 1 passage 0.00 of 24.00, excused",
    "delay 1 passage 10.00",
    "delay 2 passage 50.00",
  ]
}

test "a least refund that doesn't fit is the whole fare, and no error" {
  expect raised(late_for(24, 2h), travelers: Int.max_value()) == ["delay 1 passage 24.00"]
  expect assess(with_least(Money.units(Int.max_value())), one_way(late_for(24, 2h))).total == 24
}

test "cabin and vehicle fares get only their percentage" {
  cabin = Cabin { grade: "outside", fare: 30 }
  crossing = Crossing { ..dover_calais(), passage_fare: 24, cabin, vehicle_fare: 20 }
  expect raised(sailed(crossing, Sailing { ..sailing_of(crossing, 90m), cabin_grade: "inside" }))
    == [
      "delay 1 passage 10.00",
      "cabin 1 cabin 10.00",
      "delay 1 cabin 5.00",
      "delay 1 vehicle 5.00",
    ]
}

// Two crossings at these fares, which one ship replaced. It left on this day, and was late.
fn connection(fares: [Amount; 2], day: Int, late: Duration) -> Leg {
  booked = List.filled_by(2, at => Crossing {
    ..crossing_at(march(day, 2h * at), 1h),
    passage_fare: fares[at],
  })

  Leg { booked, traveled: :sailed([sailing_of(booked[1], late, replaces: [1, 2])]) }
}

test "each crossing of both legs gets the least refund" {
  party = round_trip(connection([30, 80], 1, 90m), connection([18, 20], 8, 3h))
  award = assess(with_least(3.75), Party { ..party, travelers: 3 })
  expect lines(award.outward) == ["delay 1 passage 11.25", "delay 2 passage 20.00"]
  expect return_lines(award) == ["delay 1 passage 11.25", "delay 2 passage 11.25"]
}

test "an excused delay pays nothing, and shows what the least refund would have paid" {
  expect raised(Leg { ..late_for(24, 2h), causes: ["storm"] })
    == ["delay 1 passage 0.00 of 10.00, excused"]
  expect raised(Leg { ..late_for(8, 2h), causes: ["storm"] })
    == ["delay 1 passage 0.00 of 8.00, excused"]
}

// The rest ask about the harm, and don't use the model's amounts.

fn is_passage_delay(line: Item) -> Bool {
  line.kind is :delay and line.about is :fare(fare) and fare.part is :passage
}

fn legs_of(award: Award) -> List<List<Item>> {
  [award.outward.items, award.return_leg?.items else []]
}

fn with_more(policy: Policy, more: Amount) -> Policy {
  Policy { ..policy, min_delay_refund: policy.min_delay_refund + more }
}

test "raising the least refund lowers nothing, and changes only the delay refunds of passages" (
  dated: DatedWorld,
  more: Cents,
) {
  (policy, party) =
    each((dated.world.policy(), dated.world.party()), (dated.policy(), dated.party()))
  before = assess(policy, party)
  after = assess(with_more(policy, Money.units(more)), party)
  expect after.total >= before.total and after.payable >= before.payable
  for at, items in legs_of(after) {
    earlier = legs_of(before)[at]
    expect items.filter(line => not is_passage_delay(line))
      == earlier.filter(line => not is_passage_delay(line))
  }
}

test "however large the least refund, no passage is refunded for more than was paid" (
  world: World,
) {
  min_delay_refund: Amount = each(500, Money.units(Int.max_value()))
  party = world.party()
  award = assess(Policy { ..world.policy(), min_delay_refund }, party)
  for at, leg in [some(party.outward), party.return_leg] {
    for index, crossing in leg?.booked else continue {
      refunds = legs_of(award)[at]
        .filter(line => line.about == :fare(item.FarePart { crossing: index + 1, part: :passage }))
      expect refunds.sum(line => line.amount.units) <= crossing.passage_fare.units
    }
  }
}

test "nothing is paid for a delay that earns no percentage, or is excused" (world: World) {
  policy = with_more(world.policy(), 5)
  delay_bands = policy.delay_bands.map(band => DelayBand { ..band, percent: 0 })
  unearned = assess(Policy { ..policy, delay_bands }, world.party())
  expect legs_of(unearned).all(items => items.all(line => line.kind is not :delay))

  var stormy = World { ..world, storm_excuses: [:delay] }
  stormy.out.causes = [:storm]
  if edit stormy.back is some(way) { way.causes = [:storm] }
  excused = assess(with_more(stormy.policy(), 5), stormy.party())
  expect legs_of(excused)
    .all(items => items.all(line => line.kind is not :delay or line.amount == 0))
}
