// Refunds of the fare. Every one goes through `refund_part`, which keeps them from overlapping.
import ./delay
import ./item { FarePart, Item, Kind }
import ./journey { CrossingNumber, Leg }
import ./money { Amount, Share, everything, nothing, percent }
import ./policy { Policy }

// A reason to refund a share of one part of a fare.
data Ground { kind: Kind, share: Share }

// Each ground gets its share of what the ones before it left.
fn refund_part(about: FarePart, paid: Amount, grounds: [Ground]) -> List<Item> {
  claim result.sum(item => item.amount) <= paid

  var items = List<Item>(), left = paid
  for ground in grounds {
    amount = ground.share.of(left)
    if amount == 0 { continue }
    items.push(Item { kind: ground.kind, about, amount })
    left -= amount
  }

  items
}

// A crossing is also canceled if the party got through without any ship in its place.
fn is_canceled(leg: Leg, number: CrossingNumber) -> Bool {
  match leg.traveled {
    :sailed(sailings) => not sailings.any(sailing => sailing.replaces.has(number))
    :canceled => true
    :unused => false
  }
}

pub fn refund_leg(policy: Policy, leg: Leg, minutes_late: Size?) -> List<Item> {
  trip_minutes = delay.whole_minutes(leg.first_crossing().departs, leg.last_crossing().arrives)
  delay_share = percent(policy.delay_percent(trip_minutes, minutes_late else 0))

  var items = List<Item>()
  for at, crossing in leg.booked {
    number = at + 1
    grounds = [
      Ground {
        kind: :canceled,
        share: if is_canceled(leg, number) { everything } else { nothing },
      },
      Ground { kind: :delay, share: delay_share },
    ]
    items += refund_part(
      FarePart { crossing: number, part: :passage },
      crossing.passage_fare,
      grounds,
    )
  }

  items
}
