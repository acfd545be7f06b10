// These ask about the harm that a least refund could do, and don't use the model's amounts.
import ./compensation { Award, assess }
import ./dated_worlds { DatedWorld }
import ./item { Item }
import ./money { Amount, Money }
import ./policy { DelayBand, Policy }
import ./worlds { Cents, World }

fn is_passage_delay(line: Item) -> Bool {
  line.kind is :delay and line.about is :fare(fare) and fare.part is :passage
}

fn legs_of(award: Award) -> List<List<Item>> {
  [award.outward.items, award.return_leg?.items else []]
}

fn with_more(policy: Policy, more: Amount) -> Policy {
  Policy { ..policy, min_delay_refund: policy.min_delay_refund + more }
}

test "raising the least refund lowers nothing, and changes only the delay refunds of passages" (
  dated: DatedWorld,
  more: Cents,
) {
  (policy, party) =
    each((dated.world.policy(), dated.world.party()), (dated.policy(), dated.party()))
  before = assess(policy, party)
  after = assess(with_more(policy, Money.units(more)), party)
  expect after.total >= before.total and after.payable >= before.payable
  for at, items in legs_of(after) {
    earlier = legs_of(before)[at]
    expect items.filter(line => not is_passage_delay(line))
      == earlier.filter(line => not is_passage_delay(line))
  }
}

test "however large the least refund, no passage is refunded for more than was paid" (
  world: World,
) {
  min_delay_refund: Amount = each(500, Money.units(Int.max_value()))
  party = world.party()
  award = assess(Policy { ..world.policy(), min_delay_refund }, party)
  for at, leg in [some(party.outward), party.return_leg] {
    for index, crossing in leg?.booked else continue {
      refunds = legs_of(award)[at]
        .filter(line => line.about == :fare(item.FarePart { crossing: index + 1, part: :passage }))
      expect refunds.sum(line => line.amount.units) <= crossing.passage_fare.units
    }
  }
}

test "nothing is paid for a delay that earns no percentage, or is excused" (world: World) {
  policy = with_more(world.policy(), 5)
  delay_bands = policy.delay_bands.map(band => DelayBand { ..band, percent: 0 })
  unearned = assess(Policy { ..policy, delay_bands }, world.party())
  expect legs_of(unearned).all(items => items.all(line => line.kind is not :delay))

  var stormy = World { ..world, storm_excuses: [:delay] }
  stormy.out.causes = [:storm]
  if edit stormy.back is some(way) { way.causes = [:storm] }
  excused = assess(with_more(stormy.policy(), 5), stormy.party())
  expect legs_of(excused)
    .all(items => items.all(line => line.kind is not :delay or line.amount == 0))
}
