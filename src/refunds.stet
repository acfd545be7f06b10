// Refunds of the fare. Every one goes through `refund_part`, which keeps them from overlapping.
part rules/refunds, proofs/refunds

import ./delay
import ./facts { Case, Facts }
import ./item {
  FarePart, Item, Kind, follow_excuses, has_kind, on_fare, paid_before, paid_for, paid_in_all,
  refunded, worth_of,
}
import ./journey {
  Crossing, CrossingNumber, Crossings, Leg, Name, Part, Sailing, Traveled, Travelers, has_ports_of,
}
import ./money { Amount, Share, everything, nearest, nothing, percent }
import ./policy { NotInPolicy, Policy }

// A reason to refund a share of one part of a fare, or `least` if that's more.
data Ground { kind: Kind, share: Share, least: Amount = 0 }

// Each ground is paid out of what the ones before it left, even if its `least` is more than that.
// An excused one takes nothing, so it can't use up a fare that a later one would refund.
fn refund_part(about: FarePart, paid: Amount, grounds: [Ground], excused: [Kind]) -> List<Item> {
  proved require is_in_order(grounds)

  claim every kind: Kind {
    left = paid.units - paid_before(result, kind)
    worth_of(result, kind) == worth_due(left, share_in(grounds, kind), least_in(grounds, kind))
  }

  claim follow_excuses(result, excused)
  claim refunded(result, about.crossing, about.part) <= paid.units
  claim if takes_all(grounds, excused) {
    refunded(result, about.crossing, about.part) == paid.units
  }

  claim refunds_only(result, about), paid_in_all(result) <= paid.units
  claim every item in result {
    any ground in grounds {
      ground.kind == item.kind and (ground.share.part > 0 or ground.least > 0)
    }
  }

  var items = List<Item>(), left = paid
  for at, ground in grounds {
    invariant if takes_all(grounds[..at], excused) { left == 0 }
    invariant refunded(items, about.crossing, about.part) == paid.units - left.units
    invariant every item in items {
      every later in grounds[at..] { Int(item.kind) < Int(later.kind) }
    }

    invariant every item in items {
      any earlier in grounds[..at] { earlier.kind == item.kind }
    }

    invariant paid_in_all(items) == paid.units - left.units
    invariant every earlier in grounds[..at] {
      worth_of(items, earlier.kind) == worth_due(
        paid.units - paid_before(items, earlier.kind),
        earlier.share,
        earlier.least.units,
      )
    }

    prove paid_before(items, ground.kind) == paid.units - left.units
    prove worth_of(items, ground.kind) == 0
    worth = max(ground.share.of(left), min(ground.least, left))
    if worth == 0 { continue }
    refund = Item(ground.kind, :fare(about), worth, excused)
    left -= refund.amount
    items.push(refund)
  }

  prove every kind: Kind { paid_before(items, kind) <= paid_in_all(items) }
  prove every kind: Kind {
    if every ground in grounds { ground.kind != kind } { worth_of(items, kind) == 0 }
  }

  prove every kind: Kind {
    worth_of(items, kind) == worth_due(
      paid.units - paid_before(items, kind),
      share_in(grounds, kind),
      least_in(grounds, kind),
    )
  } by {
    if grounds.first_where(ground => ground.kind == kind) is some(ground) {
      prove share_in(grounds, kind) == ground.share
    }
  }

  items
}

// Returns the ships that the party took in place of a booked crossing.
fn replacements(leg: Leg, number: CrossingNumber) -> List<Sailing> {
  claim identical(result, ships_for(leg.traveled, number))

  :sailed(sailings) = leg.traveled else return []
  sailings.filter(sailing => sailing.replaces.has(number))
}

// Where several ships replaced one, the cabin is judged on the longest, since a short hop needs
// none. Of equally long ones, the worst cabin counts.
fn cabin_lost(policy: Policy, crossing: Crossing, sailings: [Sailing]) -> Share {
  claim if succeeds { result == cabin_share(policy, crossing, sailings) }
  claim if succeeds {
    every grade: Name {
      if compares(crossing, sailings, grade) { policy.cabin_values.has(grade) }
    }
  }

  claim if fails NotInPolicy(entry) {
    entry is :cabin_grade(grade) and compares(crossing, sailings, grade) and policy.lacks(entry)
  }

  cabin = crossing.cabin else return nothing
  booked = policy.cabin_value(cabin.grade)
  var given = 0, longest = 0s
  for at, sailing in sailings {
    invariant is_longest_and_worst(policy, sailings[..at], longest.micros(), given)
    invariant if at == 0 {
      given == 0 and longest == 0s
    } else {
      any ship in sailings[..at] {
        length_of(ship) == longest.micros() and policy.listed_value(ship.grade_aboard()) == given
      }
    }

    value = if sailing.grade_aboard() is some(grade) { policy.cabin_value(grade) } else { 0 }
    length = sailing.arrives - sailing.departs
    if length > longest or (length == longest and value < given) {
      given = value
      longest = length
    }
  }

  prove given == value_given(policy, sailings)
  if given < booked { Share { part: booked - given, whole: booked } } else { nothing }
}

fn all_if(condition: Bool) -> Share {
  if condition { everything } else { nothing }
}

// A least refund that's too large to work out is more than any fare, so the fare stands in for it.
fn least_for_delay(policy: Policy, travelers: Travelers, fare: Amount) -> Amount {
  money.times(policy.min_delay_refund, travelers) catch _ { fare }
}

// The grounds for refunding one part of a crossing's fare, in the order that they take their
// shares.
fn grounds_for(facts: Facts, about: FarePart, delay_share: Share) -> List<Ground> {
  proved require about.crossing <= facts.case.leg.booked.size

  Case { policy, leg, travelers, .. } = facts.case
  pointless = Ground {
    kind: :pointless_return,
    share: all_if(facts.is_pointless() and leg.traveled is not :sailed(_)),
  }

  if leg.traveled is :unused { return [pointless] }

  sailings = replacements(leg, about.crossing)
  canceled = Ground { kind: :canceled, share: all_if(sailings.is_empty()) }
  var grounds: List<Ground> = [canceled, pointless]
  var delayed = Ground { kind: :delay, share: delay_share }
  crossing = leg.booked[about.crossing - 1]
  match about.part {
    :passage => if delay_share.part > 0 {
      delayed.least = least_for_delay(policy, travelers, crossing.passage_fare)
    }
    :cabin => {
      share = cabin_lost(policy, crossing, sailings)
      grounds.push(Ground { kind: :cabin, share })
    }
    :vehicle => {
      is_left_behind = sailings.is_empty() or sailings.any(sailing => not sailing.has_vehicle())
      grounds.push(Ground { kind: :vehicle, share: all_if(is_left_behind) })
    }
  }

  grounds + [delayed]
}

pub fn refund_leg(facts: Facts) -> List<Item> {
  spec case = facts.case
  claim if succeeds {
    is_within_fares(result, case.leg) and follow_excuses(result, facts.excused)
  }

  claim if succeeds { has_refunds_due(result, case) }
  claim if succeeds {
    every item in result { item.about is :fare(_) }
  }

  claim if succeeds {
    every entry: NotInPolicy { not (needs(case.leg, entry) and case.policy.lacks(entry)) }
  }

  claim if fails NotInPolicy(entry) { needs(case.leg, entry) and case.policy.lacks(entry) }
  claim if succeeds { paid_in_all(result) <= whole_fare(case.leg.booked) }
  claim if succeeds and is_owed_in_full(case) { is_whole_fare(result, case.leg) }
  claim if succeeds and has_kind(result, :pointless_return) {
    case.is_pointless() and case.leg.traveled is not :sailed(_)
  }

  claim if succeeds and has_kind(result, :delay) { earns_a_percentage(case) }

  Case { policy, leg, .. } = facts.case
  trip_minutes = delay.whole_minutes(leg.first_crossing().departs, leg.last_crossing().arrives)
  delay_share = percent(policy.delay_percent(trip_minutes, facts.minutes_late else 0))

  spec in_full = is_owed_in_full(case)
  var items = List<Item>()
  for at, crossing in leg.booked {
    invariant paid_in_all(items) <= whole_fare(leg.booked[..at])

    prove whole_fare(leg.booked[..at + 1])
      == whole_fare(leg.booked[..at]) + first_parts(crossing, 3)
    for done, part in Part.all {
      invariant paid_in_all(items) <= whole_fare(leg.booked[..at]) + first_parts(crossing, done)
      invariant has_settled(items, leg, at, done, in_full)
      invariant every earlier in 0..(if done > Int(Part.cabin) { at + 1 } else { at }) {
        every grade: Name {
          if leg.traveled is not :unused
              and compares(leg.booked[earlier], ships_for(leg.traveled, earlier + 1), grade) {
            policy.cabin_values.has(grade)
          }
        }
      }

      invariant if has_kind(items, :pointless_return) {
        case.is_pointless() and leg.traveled is not :sailed(_)
      }

      invariant if has_kind(items, :delay) { delay_share.part > 0 }
      invariant every number: Int, each_part: Part {
        refunds = on_fare(items, number, each_part)
        if number <= at or (number == at + 1 and Int(each_part) < done) {
          is_part_due(refunds, case, number, each_part)
        } else {
          refunds.size == 0
        }
      }

      about = FarePart { crossing: at + 1, part }
      grounds = grounds_for(facts, about, delay_share)
      prove every kind: Kind {
        share_in(grounds, kind) == share_due(case, about.crossing, part, kind)
      }

      prove every kind: Kind {
        paid = crossing.fare(part).units
        min(least_in(grounds, kind), paid) == min(least_due(case, part, kind), paid)
      }

      added = refund_part(about, crossing.fare(part), grounds, facts.excused)
      prove is_part_due(added, case, at + 1, part)
      prove if has_kind(added, :pointless_return) {
        case.is_pointless() and leg.traveled is not :sailed(_)
      }

      prove if has_kind(added, :delay) { delay_share.part > 0 }
      prove every number: Int, each_part: Part {
        identical(
          on_fare(items + added, number, each_part),
          if number == at + 1 and each_part == part {
            added
          } else {
            on_fare(items, number, each_part)
          },
        )
      } by {
        on_fare_after(items, added, about, number, each_part)
      }

      items += added
    }
  }

  items
}
