// Compares awards under `by_date` with a slow, plain model, which calls none of the library. Every
// generated time is a whole number of half minutes, so the model looks at each of those in turn.
import json
import time
import ./compensation { Award, assess }
import ./dated_worlds { DatedWorld }
import ./item { Cut, Item }
import ./journey { Expense, Leg, Party, Receipt }
import ./policy { Policy }
import ./worlds { Port, World }

// A leg's wait in seconds. It has none unless it ends after it starts.
data Waiting { leg: Leg, start: Int, end: Int }

fn km_along(port: Str) -> Int { (Port.from_name(port) else panic("it's a world's port")).km }

fn waiting(leg: Leg, outward: Waiting?) -> Waiting {
  var start = leg.booked[0].departs.seconds()
  var end = leg.waited_until?.seconds() else start
  if leg.traveled is :sailed(ships) {
    (landing, promise) = (ships[ships.size - 1], leg.booked[leg.booked.size - 1])
    end = landing.arrives.seconds()
      + 120 * (km_along(landing.to_port) - km_along(promise.to_port)).abs()
  }

  if outward is some(first) and first.start < first.end { start = max(start, first.end) }
  Waiting { leg, start, end }
}

fn Waiting.is_ashore(self, second: Int) -> Bool {
  if not (@start <= second < @end) { return false }
  moment = Moment.from_seconds(second)
  :sailed(ships) = @leg.traveled else return true
  for number in 1..@leg.booked.size {
    is_stop = @leg.booked[number - 1].arrives <= moment < @leg.booked[number].departs
    if is_stop and ships.all(ship => not ship.replaces.has(number) or ship.arrives <= moment) {
      return false
    }
  }

  ships.any(ship => moment < ship.arrives)
    and not ships.any(ship => ship.departs <= moment < ship.arrives)
}

fn Waiting.is_offered(self, policy: Policy, expense: Expense) -> Bool {
  if expense is :lodging { return policy.lodging is not none }
  meals = policy.meals else return false
  match @leg.traveled {
    :sailed(_) =>
      (@end - @leg.booked[@leg.booked.size - 1].arrives.seconds()) / 60 >= meals.min_delay_minutes
    :canceled => true
    :unused => false
  }
}

fn Waiting.covers(self, policy: Policy, expense: Expense, day: Int) -> Bool {
  clock = policy.by_date else panic("the policy goes by date")
  midnight = 86_400 * day - 60 * clock.utc_offset_minutes
  var half_minutes = 0
  if expense is :meals {
    for second in midnight..midnight + 86_400 by 30 { half_minutes += Int(@start <= second < @end) }
  } else {
    for second in midnight + 79_200..midnight + 115_200 by 30 {
      half_minutes += Int(@is_ashore(second))
    }
  }

  @is_offered(policy, expense)
    and half_minutes >= if expense is :meals { 1 } else { 2 * clock.night_minutes }
}

// The receipt's cents for each of its dates.
fn by_day(receipt: Receipt) -> Map<Int, Int> {
  first = (receipt.date else panic("it's dated")).day_number()
  nights = receipt.nights else 1
  var shares = List.filled(nights, receipt.amount.units / nights)
  for odd_cent in 0..receipt.amount.units - shares.sum() { shares[odd_cent] += 1 }
  Map.of_pairs(List.filled_by(nights, night => (first + night, shares[night])))
}

// Each receipt of this expense, in order, with the cents that are repaid and why they're cut.
fn model(policy: Policy, party: Party, expense: Expense) -> List<(Text, Int, Cut?)> {
  var waits: List<Waiting> = [waiting(party.outward, none)]
  if party.return_leg is some(back) { waits.push(waiting(back, waits[0])) }
  allowance = if expense is :meals { policy.meals } else { policy.lodging }
  daily = (allowance?.per_traveler_per_day.units else 0) * party.travelers

  var lines = List<(Text, Int, Cut?)>(), left = Map<Int, Int>()
  for wait in waits {
    receipts = wait.leg.receipts.filter(receipt => receipt.expense == expense)
    claimed = Set.of(receipts.flat_map(receipt => by_day(receipt).keys())).keys()
    covered = claimed.filter(day => wait.covers(policy, expense, day))
    is_excused = wait.leg.causes.size > 0
      and wait.leg.causes.all(cause => policy.causes[cause].any(kind => kind.name == expense.name))
    for receipt in receipts {
      var cents = 0
      for day, share in by_day(receipt) {
        is_early = covered.count(other => other <= day) <= (allowance?.max_days else 0)
        if is_excused or not covered.has(day) or not is_early { continue }
        paid = min(share, left.get(day) else daily)
        left[day] = (left.get(day) else daily) - paid
        cents += paid
      }

      cut: Cut? = match cents {
        _ if is_excused => :excused
        _ if cents == receipt.amount.units => none
        _ if not wait.is_offered(policy, expense) => :not_covered
        _ if by_day(receipt).keys().any(day => not covered.has(day)) => :outside_wait
        else => :over_limit
      }

      lines.push((receipt.id, cents, cut))
    }
  }

  lines
}

fn items_of(award: Award) -> List<Item> { award.outward.items + (award.return_leg?.items else []) }

fn lines_of(award: Award, expense: Expense) -> List<(Text, Int, Cut?)> {
  items_of(award).filter_map(line => {
    :receipt(id) = line.about else return none
    if line.kind.name == expense.name { (Text(id), line.amount.units, line.cut) } else { none }
  })
}

fn undated_items(award: Award) -> List<Item> {
  items_of(award).filter(line => line.kind is not :meals | :lodging)
}

// The journey, and a round trip whose legs were both canceled, where they often share a date.
fn variants(dated: DatedWorld) -> List<DatedWorld> {
  var stuck = dated
  stuck.world.out.fate = :canceled
  stuck.world.back = stuck.world.out
  stuck.back.bills += dated.out.bills
  [dated, stuck]
}

test "meals and lodging match the model, and by_date changes no other item" (
  generated: DatedWorld,
) {
  for dated in variants(generated) {
    (policy, party) = (dated.policy(), dated.party())
    award = assess(policy, party)
    expect lines_of(award, :meals) == model(policy, party, :meals)
    expect lines_of(award, :lodging) == model(policy, party, :lodging)
    expect undated_items(award) == undated_items(assess(Policy { ..policy, by_date: none }, party))
  }
}

fn receipts_of(party: Party) -> List<Receipt> {
  party.outward.receipts + (party.return_leg?.receipts else [])
}

// This asks about the harm to the line, and doesn't use the model's amounts.
test "the receipts for any run of dates get no more than that many allowances" (
  generated: DatedWorld,
) {
  for dated in variants(generated) {
    party = dated.party()
    award = assess(dated.policy(), party)
    for expense in [Expense.meals, :lodging] {
      repaid = Map.of(lines_of(award, expense), line => (line.0, line.1))
      receipts = receipts_of(party).filter(receipt => receipt.expense == expense)
      daily = dated.allowances[Int(expense)].1 * party.travelers
      for first in -1..=5 {
        for last in first..=5 {
          inside = receipts.filter(receipt => by_day(receipt).all((day, _) => first <= day <= last))
          expect inside.sum(receipt => repaid[receipt.id]) <= daily * (last - first + 1)
        }
      }
    }
  }
}

test "a cause never raises the total, though it leaves an allowance to the return" (
  generated: DatedWorld,
) {
  for dated in variants(generated) {
    world = World { ..dated.world, storm_excuses: [], strike_excuses: [] }
    blameless = DatedWorld { ..dated, world }
    expect assess(dated.policy(), dated.party()).total
      <= assess(blameless.policy(), blameless.party()).total
  }
}

fn without_dates(leg: Leg) -> Leg {
  receipts = leg.receipts.map(receipt => Receipt { ..receipt, date: none, nights: none })
  Leg { ..leg, receipts, waited_until: none }
}

test "a policy without by_date ignores date, nights and waited_until" (dated: DatedWorld) {
  (policy, party) = (Policy { ..dated.policy(), by_date: none }, dated.party())
  outward = without_dates(party.outward)
  expect assess(policy, party)
    == assess(policy, Party { ..party, outward, return_leg: party.return_leg.map(without_dates) })
}

type Offsets = List<time.Offset> where it.size > 0

test "writing a journey's times with other offsets changes no award" (
  dated: DatedWorld,
  offsets: Offsets,
) {
  var pieces = List<Text>(), times = 0
  for piece in json.encode(dated.party()).split('"') {
    if time.parse(piece) is some(moment) {
      pieces.push(time.Timestamp.of(moment).format_with_offset(offsets[times % offsets.size]))
      times += 1
    } else {
      pieces.push(piece)
    }
  }

  expect times >= 2
  rewritten = json.decode_strict<Party>(pieces.join("\""))
  for policy in [dated.policy(), dated.world.policy()] {
    expect assess(policy, rewritten) == assess(policy, dated.party())
  }
}
