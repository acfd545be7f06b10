// Generated journeys under a policy with `by_date`. They begin as 1970 does, and their receipts are
// for its first few dates, so that those often fall in a wait and on the same date.
import time
import ./journey { Leg, Party, Receipt }
import ./money { Money }
import ./policy { ByDate, Policy }
import ./worlds { Cents, Few, Span, World }

pub type EarlyDay = Int where -1 <= it <= 3

// It's for a meal if it has no nights.
pub data Bill { cents: Cents, day: EarlyDay, nights: Few? }

// `patience` is how long the party waited, from its booked departure, if the leg was canceled.
pub data Outlay { bills: List<Bill>, patience: (Span, Few) }

pub data DatedWorld {
  world: World,
  clock: ByDate,
  allowances: [(Span, Cents, Few); 2],  // These take the place of the world's.
  lacks_allowance: Few?,  // 1 leaves out the one for meals, and 2 the one for lodging.
  out: Outlay,
  back: Outlay,
}

pub fn DatedWorld.policy(self) -> Policy {
  var world = @world
  for at, allowance in @allowances {
    world.allowances[at] = if @lacks_allowance == at + 1 { none } else { allowance }
  }

  Policy { ..world.policy(), by_date: @clock }
}

// The leg keeps its receipts for transport, and the bills replace the others.
fn Outlay.added_to(self, leg: Leg, name: Str) -> Leg {
  var receipts = leg.receipts.filter(receipt => receipt.expense is :transport)
  for at, bill in @bills {
    receipts.push(Receipt {
      id: "{name} bill {at}",
      expense: if bill.nights is none { :meals } else { :lodging },
      amount: Money.units(bill.cents),
      date: time.Date.from_day_number(bill.day),
      nights: bill.nights,
    })
  }

  gave_up = leg.booked[0].departs + 1s * (@patience.0.seconds * @patience.1)
  Leg { ..leg, receipts, waited_until: if leg.traveled is :canceled { gave_up } else { none } }
}

pub fn DatedWorld.party(self) -> Party {
  party = @world.party()
  var outward = @out.added_to(party.outward, "out")

  // A party that waits on after its return has sailed is refused, so this one stops then.
  if party.return_leg is some(back) and back.traveled is :sailed(ships) {
    outward.waited_until = outward.waited_until.map(gave_up => min(gave_up, ships[0].departs))
  }

  Party { ..party, outward, return_leg: party.return_leg.map(leg => @back.added_to(leg, "back")) }
}
