// Refunds of the fare. Every one goes through `refund_part`, which keeps them from overlapping.
part proofs/refunds

import ./delay
import ./item {
  FarePart, Item, Kind, follow_excuses, has_kind, on_fare, paid_before, paid_for, paid_in_all,
  refunded, worth_of,
}
import ./journey { Crossing, CrossingNumber, Crossings, Leg, Name, Part, Sailing, Traveled }
import ./money { Amount, Share, everything, nearest, nothing, percent }
import ./policy { NotInPolicy, Policy }

// No part of any crossing's fare is refunded for more than was paid, and a crossing that wasn't
// booked isn't refunded at all.
pub spec fn is_within_fares(items: [Item], leg: Leg) -> Bool {
  every number: Int, part: Part {
    refunded(items, number, part) <= cents_paid(leg.booked, number, part)
  }
}

pub spec fn is_whole_fare(items: [Item], leg: Leg) -> Bool {
  every number: Int, part: Part {
    refunded(items, number, part) == cents_paid(leg.booked, number, part)
  }
}

// The leg was canceled, or was pointless and not sailed, and that isn't excused.
pub spec fn is_owed_in_full(leg: Leg, is_pointless: Bool, excused: [Kind]) -> Bool {
  (leg.traveled is :canceled and not excused.has(:canceled))
    or (leg.traveled is not :sailed(_) and is_pointless and not excused.has(:pointless_return))
}

pub spec fn whole_fare(booked: [Crossing]) -> Int {
  booked.sum(
    crossing => crossing.passage_fare.units
      + (crossing.cabin?.fare.units else 0)
      + (crossing.vehicle_fare?.units else 0)
  )
}

spec fn cents_paid(booked: [Crossing], number: Int, part: Part) -> Int {
  if number < 1 or number > booked.size { return 0 }
  crossing = booked[number - 1]
  match part {
    :passage => crossing.passage_fare.units
    :cabin => if crossing.cabin is some(cabin) { cabin.fare.units } else { 0 }
    :vehicle => if crossing.vehicle_fare is some(fare) { fare.units } else { 0 }
  }
}

// Each kind of refund is worth what's due out of the fare that the kinds before it left.
pub spec fn has_refunds_due(
  items: [Item],
  policy: Policy,
  leg: Leg,
  minutes_late: Size?,
  is_pointless: Bool,
) -> Bool {
  every number: Int, part: Part {
    is_part_due(on_fare(items, number, part), policy, leg, minutes_late, is_pointless, number, part)
  }
}

spec fn is_part_due(
  refunds: [Item],
  policy: Policy,
  leg: Leg,
  minutes_late: Size?,
  is_pointless: Bool,
  number: Int,
  part: Part,
) -> Bool {
  opaque
  if number < 1 or number > leg.booked.size { return refunds.size == 0 }
  every kind: Kind {
    left = cents_paid(leg.booked, number, part) - paid_before(refunds, kind)
    share = share_due(policy, leg, minutes_late, is_pointless, number, part, kind)
    worth_of(refunds, kind) == nearest(left, share.part, share.whole)
  }
}

// The share that one kind of compensation earns of one part of a crossing's fare.
spec fn share_due(
  policy: Policy,
  leg: Leg,
  minutes_late: Size?,
  is_pointless: Bool,
  number: Int,
  part: Part,
  kind: Kind,
) -> Share {
  opaque
  crossing = leg.booked.get(number - 1) else return nothing
  ships = ships_for(leg.traveled, number)
  match kind {
    :pointless_return if is_pointless and leg.traveled is not :sailed(_) => everything
    _ if leg.traveled is :unused => nothing
    :canceled if ships.size == 0 => everything
    :cabin if part is :cabin => cabin_share(policy, crossing, ships)
    :vehicle
      if part is :vehicle and (ships.size == 0 or any ship in ships { not ship.carried_vehicle }) =>
        everything
    :delay => Share {
      part: policy.best_percent(booked_minutes(leg.booked), minutes_late else 0),
      whole: 100,
    }
    else => nothing
  }
}

spec fn ships_for(traveled: Traveled, number: Int) -> [Sailing] {
  :sailed(sailings) = traveled else return []
  sailings.filter(sailing => any replaced in sailing.replaces { replaced == number })
}

spec fn booked_minutes(booked: Crossings) -> Int {
  (booked[booked.size - 1].arrives.micros() - booked[0].departs.micros()).floor_div(60_000_000)
}

spec fn cabin_share(policy: Policy, crossing: Crossing, ships: [Sailing]) -> Share {
  opaque
  booked = policy.listed_value(crossing.cabin?.grade)
  given = value_given(policy, ships)
  if given < booked { Share { part: booked - given, whole: booked } } else { nothing }
}

// Unless the leg was unused, its refunds take the grade of each booked cabin, and of the cabins on
// the ships that replaced that crossing.
pub spec fn needs(leg: Leg, entry: NotInPolicy) -> Bool {
  entry is :cabin_grade(grade) and leg.traveled is not :unused and any at, crossing in leg.booked {
    compares(crossing, ships_for(leg.traveled, at + 1), grade)
  }
}

spec fn compares(crossing: Crossing, ships: [Sailing], grade: Name) -> Bool {
  crossing.cabin is some(cabin)
    and (cabin.grade == grade or any ship in ships { ship.cabin_grade == grade })
}

// A reason to refund a share of one part of a fare.
data Ground { kind: Kind, share: Share }

spec fn refunds_only(items: [Item], about: FarePart) -> Bool {
  every item in items { item.about is :fare(fare) and fare == about }
}

spec fn is_in_order(grounds: [Ground]) -> Bool {
  every later in 0..grounds.size {
    every earlier in 0..later { Int(grounds[earlier].kind) < Int(grounds[later].kind) }
  }
}

spec fn share_in(grounds: [Ground], kind: Kind) -> Share {
  if grounds.first_where(ground => ground.kind == kind) is some(ground) {
    ground.share
  } else {
    nothing
  }
}

spec fn takes_all(grounds: [Ground], excused: [Kind]) -> Bool {
  any ground in grounds { ground.share == everything and not excused.has(ground.kind) }
}

// Each ground gets its share of what the ones before it left. An excused one takes nothing, so it
// can't use up a fare that a later one would refund.
fn refund_part(about: FarePart, paid: Amount, grounds: [Ground], excused: [Kind]) -> List<Item> {
  proved require is_in_order(grounds)

  claim every kind: Kind {
    share = share_in(grounds, kind)
    worth_of(result, kind)
      == nearest(paid.units - paid_before(result, kind), share.part, share.whole)
  }

  claim follow_excuses(result, excused)
  claim refunded(result, about.crossing, about.part) <= paid.units
  claim if takes_all(grounds, excused) {
    refunded(result, about.crossing, about.part) == paid.units
  }

  claim refunds_only(result, about), paid_in_all(result) <= paid.units
  claim every item in result {
    any ground in grounds { ground.kind == item.kind and ground.share.part > 0 }
  }

  var items = List<Item>(), left = paid
  for at, ground in grounds {
    invariant if takes_all(grounds[..at], excused) { left == 0 }
    invariant refunded(items, about.crossing, about.part) == paid.units - left.units
    invariant every item in items {
      every later in grounds[at..] { Int(item.kind) < Int(later.kind) }
    }

    invariant every item in items {
      any earlier in grounds[..at] { earlier.kind == item.kind }
    }

    invariant paid_in_all(items) == paid.units - left.units
    invariant every earlier in grounds[..at] {
      worth_of(items, earlier.kind) == nearest(
        paid.units - paid_before(items, earlier.kind),
        earlier.share.part,
        earlier.share.whole,
      )
    }

    prove paid_before(items, ground.kind) == paid.units - left.units
    prove worth_of(items, ground.kind) == 0
    worth = ground.share.of(left)
    if worth == 0 { continue }
    refund = Item(ground.kind, :fare(about), worth, excused)
    left -= refund.amount
    items.push(refund)
  }

  items
}

// Returns the ships that the party took in place of a booked crossing.
fn replacements(leg: Leg, number: CrossingNumber) -> List<Sailing> {
  claim identical(result, ships_for(leg.traveled, number))

  :sailed(sailings) = leg.traveled else return []
  sailings.filter(sailing => sailing.replaces.has(number))
}

// Where several ships replaced one, the cabin is judged on the longest, since a short hop needs
// none. Of equally long ones, the worst cabin counts.
fn cabin_lost(policy: Policy, crossing: Crossing, sailings: [Sailing]) -> Share {
  claim if succeeds { result == cabin_share(policy, crossing, sailings) }
  claim if succeeds {
    every grade: Name {
      if compares(crossing, sailings, grade) { policy.cabin_values.has(grade) }
    }
  }

  claim if fails NotInPolicy(entry) {
    entry is :cabin_grade(grade) and compares(crossing, sailings, grade) and policy.lacks(entry)
  }

  cabin = crossing.cabin else return nothing
  booked = policy.cabin_value(cabin.grade)
  var given = 0, longest = 0s
  for at, sailing in sailings {
    invariant is_longest_and_worst(policy, sailings[..at], longest.micros(), given)
    invariant if at == 0 {
      given == 0 and longest == 0s
    } else {
      any ship in sailings[..at] {
        length_of(ship) == longest.micros() and policy.listed_value(ship.cabin_grade) == given
      }
    }

    value = if sailing.cabin_grade is some(grade) { policy.cabin_value(grade) } else { 0 }
    length = sailing.arrives - sailing.departs
    if length > longest or (length == longest and value < given) {
      given = value
      longest = length
    }
  }

  prove given == value_given(policy, sailings)
  if given < booked { Share { part: booked - given, whole: booked } } else { nothing }
}

// The value of the cabin on the ship that it's judged on, or 0 if there was no ship.
spec fn value_given(policy: Policy, sailings: [Sailing]) -> Int {
  claim result >= 0

  judged = sailings.first_where(sailing => {
    is_longest_and_worst(
      policy,
      sailings,
      length_of(sailing),
      policy.listed_value(sailing.cabin_grade),
    )
  })

  if judged is some(sailing) { policy.listed_value(sailing.cabin_grade) } else { 0 }
}

spec fn is_longest_and_worst(policy: Policy, sailings: [Sailing], length: Int, value: Int) -> Bool {
  every other in sailings {
    length_of(other) < length
      or (length_of(other) == length and policy.listed_value(other.cabin_grade) >= value)
  }
}

spec fn length_of(sailing: Sailing) -> Int { sailing.arrives.micros() - sailing.departs.micros() }

fn all_if(condition: Bool) -> Share {
  if condition { everything } else { nothing }
}

// The grounds for refunding one part of a crossing's fare, in the order that they take their
// shares.
fn grounds_for(
  policy: Policy,
  leg: Leg,
  about: FarePart,
  delay_share: Share,
  is_pointless: Bool,
) -> List<Ground> {
  proved require about.crossing <= leg.booked.size

  pointless = Ground {
    kind: :pointless_return,
    share: all_if(is_pointless and leg.traveled is not :sailed(_)),
  }

  if leg.traveled is :unused { return [pointless] }

  sailings = replacements(leg, about.crossing)
  canceled = Ground { kind: :canceled, share: all_if(sailings.is_empty()) }
  var grounds: List<Ground> = [canceled, pointless]
  match about.part {
    :passage => {}
    :cabin => {
      share = cabin_lost(policy, leg.booked[about.crossing - 1], sailings)
      grounds.push(Ground { kind: :cabin, share })
    }
    :vehicle => {
      is_lost = sailings.is_empty() or sailings.any(sailing => not sailing.carried_vehicle)
      grounds.push(Ground { kind: :vehicle, share: all_if(is_lost) })
    }
  }

  grounds + [Ground { kind: :delay, share: delay_share }]
}

pub fn refund_leg(
  policy: Policy,
  leg: Leg,
  minutes_late: Size?,
  is_pointless: Bool,
  excused: [Kind],
) -> List<Item> {
  claim if succeeds {
    is_within_fares(result, leg) and follow_excuses(result, excused)
  }

  claim if succeeds {
    has_refunds_due(result, policy, leg, minutes_late, is_pointless)
  }

  claim if succeeds {
    every item in result { item.about is :fare(_) }
  }

  claim if succeeds {
    every entry: NotInPolicy { not (needs(leg, entry) and policy.lacks(entry)) }
  }

  claim if fails NotInPolicy(entry) { needs(leg, entry) and policy.lacks(entry) }
  claim if succeeds { paid_in_all(result) <= whole_fare(leg.booked) }
  claim if succeeds and is_owed_in_full(leg, is_pointless, excused) { is_whole_fare(result, leg) }
  claim if succeeds and has_kind(result, :pointless_return) {
    is_pointless and leg.traveled is not :sailed(_)
  }

  trip_minutes = delay.whole_minutes(leg.first_crossing().departs, leg.last_crossing().arrives)
  delay_share = percent(policy.delay_percent(trip_minutes, minutes_late else 0))

  spec in_full = is_owed_in_full(leg, is_pointless, excused)
  var items = List<Item>()
  for at, crossing in leg.booked {
    invariant paid_in_all(items) <= whole_fare(leg.booked[..at])

    prove whole_fare(leg.booked[..at + 1])
      == whole_fare(leg.booked[..at]) + first_parts(crossing, 3)
    for done, part in Part.all {
      invariant paid_in_all(items) <= whole_fare(leg.booked[..at]) + first_parts(crossing, done)
      invariant has_settled(items, leg, at, done, in_full)
      invariant every earlier in 0..(if done > Int(Part.cabin) { at + 1 } else { at }) {
        every grade: Name {
          if leg.traveled is not :unused
              and compares(leg.booked[earlier], ships_for(leg.traveled, earlier + 1), grade) {
            policy.cabin_values.has(grade)
          }
        }
      }

      invariant if has_kind(items, :pointless_return) {
        is_pointless and leg.traveled is not :sailed(_)
      }

      invariant every number: Int, each_part: Part {
        refunds = on_fare(items, number, each_part)
        if number <= at or (number == at + 1 and Int(each_part) < done) {
          is_part_due(refunds, policy, leg, minutes_late, is_pointless, number, each_part)
        } else {
          refunds.size == 0
        }
      }

      about = FarePart { crossing: at + 1, part }
      grounds = grounds_for(policy, leg, about, delay_share, is_pointless)
      prove is_in_order(grounds)
      prove every kind: Kind {
        share_in(grounds, kind)
          == share_due(policy, leg, minutes_late, is_pointless, about.crossing, part, kind)
      } by {
        cases kind
      }

      added = refund_part(about, crossing.fare(part), grounds, excused)
      prove is_part_due(added, policy, leg, minutes_late, is_pointless, at + 1, part)
      prove if has_kind(added, :pointless_return) {
        is_pointless and leg.traveled is not :sailed(_)
      }

      prove every number: Int, each_part: Part {
        identical(
          on_fare(items + added, number, each_part),
          if number == at + 1 and each_part == part {
            added
          } else {
            on_fare(items, number, each_part)
          },
        )
      } by {
        on_fare_after(items, added, about, number, each_part)
      }

      items += added
    }
  }

  items
}

// The items cover the first `crossings` crossings and the first `parts` parts of the next one.
spec fn has_settled(items: [Item], leg: Leg, crossings: Int, parts: Int, in_full: Bool) -> Bool {
  every number: Int, part: Part {
    is_done = number <= crossings or (number == crossings + 1 and Int(part) < parts)
    most = if is_done { cents_paid(leg.booked, number, part) } else { 0 }
    refunded(items, number, part) <= most and (not in_full or refunded(items, number, part) == most)
  }
}

proof fn on_fare_after(items: [Item], added: [Item], about: FarePart, number: Int, part: Part) {
  require refunds_only(added, about)

  claim identical(
    on_fare(items + added, number, part),
    if number == about.crossing and part == about.part {
      on_fare(items, number, part) + added
    } else {
      on_fare(items, number, part)
    },
  )
}

// The cents paid for the first few parts of a crossing's fare.
spec fn first_parts(crossing: Crossing, parts: Int) -> Int {
  (if parts > 0 { crossing.passage_fare.units } else { 0 })
    + (if parts > 1 { crossing.cabin?.fare.units else 0 } else { 0 })
    + (if parts > 2 { crossing.vehicle_fare?.units else 0 } else { 0 })
}
