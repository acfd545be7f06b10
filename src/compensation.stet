// Works out what a ferry line owes a party after changing its journey. Start with `assess`.
part rules/compensation

import json { Json }
import ./dated { Used }
import ./delay
import ./facts { Case, Facts, outward_case, return_case }
import ./item {
  Item, follow_excuses, has_kind, on_driving, on_receipts, paid_in_all, refunds_no_fare, stay_apart,
  times_listed,
}
import ./journey { Name, Party, id_key }
import ./missing_dates { Undated }
import ./money { Amount, TooLarge, fits }
import ./pointless { Verdict }
import ./policy { NotInPolicy, Policy }
import ./receipts
import ./refunds
import ./roads
import ./vehicles

pub data LegAward is Json {
  minutes_late: Size?,  // This is none if the party didn't get there.
  items: List<Item>,
}

pub data Award {
  reference: Name,
  outward: LegAward,
  return_verdict: Verdict?,  // This and `return_leg` are none for a one-way journey.
  return_leg: LegAward?,
  total: Amount,  // The sum of both legs' items.
  vouchers_accepted: Amount,
  payable: Amount,  // The total less the vouchers, and never below 0.
}

pub Award is Json { return_leg as "return" }

// Fails if the policy lacks something that the journey needs, if the party lacks a date that the
// policy needs, or if an amount overflows.
pub fn assess(policy: Policy, party: Party) -> Award {
  claim if succeeds { result.reference == party.reference }

  // There's no award if the tables lack something that it takes, and no such error unless they do.
  claim if succeeds {
    every entry: NotInPolicy { not is_missing(policy, party, entry) }
  }

  claim if fails NotInPolicy(entry) { is_missing(policy, party, entry) }

  // The same goes for a date or a time that the policy goes by, and that the party lacks.
  claim if succeeds {
    every gap: Undated { not missing_dates.is_lacking(policy, party, gap) }
  }

  claim if fails Undated(gap) { missing_dates.is_lacking(policy, party, gap) }

  // The only other error is for figures that don't fit in 64 bits. Any other party gets its award.
  claim if figures_fit(policy, party) { succeeds or fails NotInPolicy(_) or fails Undated(_) }

  // No part of a fare is refunded twice.
  claim if succeeds { refunds.is_within_fares(result.outward.items, party.outward) }
  claim if succeeds and result.return_leg is some(award) {
    party.return_leg is some(back) and refunds.is_within_fares(award.items, back)
  }

  // A cabin or vehicle is never refunded because a ship didn't say whether it was provided.
  claim if succeeds {
    refunds.rest_on_no_omission(result.outward.items, party.outward)
  }

  claim if succeeds and result.return_leg is some(award) and party.return_leg is some(back) {
    refunds.rest_on_no_omission(award.items, back)
  }

  // Each refund of a fare is worth what the policy says, whatever the causes.
  claim if succeeds {
    refunds.has_refunds_due(result.outward.items, outward_case(policy, party))
  }

  claim if succeeds and result.return_leg is some(award) and party.return_leg is some(back) {
    refunds.has_refunds_due(award.items, return_case(policy, party, back))
  }

  // A delay that earns no percentage gets no item, whatever the least refund is.
  claim if succeeds and has_kind(result.outward.items, :delay) {
    refunds.earns_a_percentage(outward_case(policy, party))
  }

  claim if succeeds and result.return_leg is some(award) and has_kind(award.items, :delay) {
    party.return_leg is some(back) and refunds.earns_a_percentage(return_case(policy, party, back))
  }

  // Extra driving is worth what the policy says.
  claim if succeeds {
    has_driving_due(result.outward.items, outward_case(policy, party))
  }

  claim if succeeds and result.return_leg is some(award) and party.return_leg is some(back) {
    has_driving_due(award.items, return_case(policy, party, back))
  }

  // Nobody is paid for driving abroad in a vehicle that never left home.
  claim if succeeds and result.return_leg is some(award) and party.return_leg is some(back) {
    if vehicles.never_crosses(party.outward, back) { on_driving(award.items).size == 0 }
  }

  // Each receipt is listed once, and repaid as far as the policy's limit reaches.
  claim if succeeds {
    receipts.are_repaid(on_receipts(result.outward.items), outward_case(policy, party))
  }

  claim if succeeds and result.return_leg is some(award) and party.return_leg is some(back) {
    receipts.are_repaid(on_receipts(award.items), return_case(policy, party, back))
  }

  // No receipt is repaid twice, even on different legs or in another spelling, or beyond the most
  // that the policy allows.
  claim if succeeds {
    every id: Name {
      on_return = if result.return_leg is some(award) { times_listed(award.items, id) } else { 0 }
      times_listed(result.outward.items, id) + on_return <= 1
    }
  }

  claim if succeeds {
    receipts.keep_to_allowances(on_receipts(result.outward.items), policy, party.travelers)
  }

  claim if succeeds and result.return_leg is some(award) {
    receipts.keep_to_allowances(on_receipts(award.items), policy, party.travelers)
  }

  // A canceled leg, and a pointless return that wasn't sailed, are refunded in full unless excused.
  claim if succeeds
      and party.outward.traveled is :canceled
      and not policy.excuses(party.outward.causes, :canceled) {
    refunds.is_whole_fare(result.outward.items, party.outward)
  }

  claim if succeeds and result.return_leg is some(award) and party.return_leg is some(back) {
    is_canceled = back.traveled is :canceled and not policy.excuses(back.causes, :canceled)
    is_pointless = result.return_verdict is some(verdict)
      and verdict is not :still_useful
      and back.traveled is not :sailed(_)
      and not policy.excuses(party.outward.causes, :pointless_return)
    if is_canceled or is_pointless { refunds.is_whole_fare(award.items, back) }
  }

  // A return, and nothing else, gets a verdict, and it's the one that the outward leg calls for.
  claim if succeeds {
    match party.return_leg {
      some(back) => result.return_verdict
        == pointless.verdict_due(policy, party.outward, back, result.outward.minutes_late)
      none => result.return_verdict is none
    }
  }

  // A party is told that it missed its return exactly when it got there after that was due to
  // leave.
  claim if succeeds and party.return_leg is some(back) {
    (result.return_verdict is some(:return_missed))
      == delay.arrives_after(policy, party.outward, back.booked[0].departs)
  }

  // One that the line never got there isn't told that the return was still useful.
  claim if succeeds and party.outward.traveled is :canceled {
    result.return_verdict is not some(:still_useful)
  }

  // Only a return is refunded as pointless, and only if it wasn't sailed and its verdict says so.
  claim if succeeds { not has_kind(result.outward.items, :pointless_return) }
  claim if succeeds
      and result.return_leg is some(award)
      and has_kind(award.items, :pointless_return) {
    party.return_leg is some(back)
      and back.traveled is not :sailed(_)
      and result.return_verdict is some(verdict)
      and verdict is not :still_useful
  }

  // An outward leg that was on time, or that the party chose not to take, spoils nothing.
  claim if succeeds and result.return_verdict is some(verdict) and verdict is not :still_useful {
    promised = party.outward.booked[party.outward.booked.size - 1].arrives
    party.outward.traveled is :canceled or delay.arrives_after(policy, party.outward, promised)
  }

  // An item is excused if the policy says so for its kind, and otherwise it isn't.
  claim if succeeds {
    every item in result.outward.items {
      item.follows_excuse(policy.excuses(party.outward.causes, item.kind))
    }
  }

  claim if succeeds and result.return_leg is some(award) and party.return_leg is some(back) {
    every item in award.items {
      causes = if item.kind is :pointless_return { party.outward.causes } else { back.causes }
      item.follows_excuse(policy.excuses(causes, item.kind))
    }
  }

  // Each leg's delay is the whole minutes from its booked arrival.
  claim if succeeds {
    delay.is_delay(result.outward.minutes_late, policy, party.outward)
  }

  claim if succeeds and party.return_leg is some(back) {
    result.return_leg is some(award) and delay.is_delay(award.minutes_late, policy, back)
  }

  // The proofs that compare two awards start from this summary.
  claim if succeeds { are_due(result.outward.items, outward_case(policy, party)) }
  claim if succeeds and result.return_leg is some(award) and party.return_leg is some(back) {
    are_due(award.items, return_case(policy, party, back))
  }

  // The party is paid its items, less the vouchers that it accepted.
  claim if succeeds {
    awarded = result.outward.cents()
      + if result.return_leg is some(award) { award.cents() } else { 0 }
    accepted =
      party.vouchers.sum(voucher => if voucher.accepted { voucher.amount.units } else { 0 })
    result.total.units == awarded
      and result.vouchers_accepted.units == accepted
      and result.payable.units == max(awarded - accepted, 0)
  }

  prove every id: Name { party.times_claimed(id) <= 1 } by { journey.claimed_once(party, id) }
  missing_dates.check(policy, party)
  out = Facts.of_outward(policy, party)
  var used = Used()
  proof dated.starts_ready(used, policy, party)
  outward = assess_leg(out, edit used)

  var return_verdict: Verdict? = none, return_leg: LegAward? = none
  if party.return_leg is some(back) {
    home = Facts.of_return(out, back)
    proof roads.stays_undriven(policy, party.outward, back)
    proof dated.carries_over(used, policy, party, back)
    return_leg = assess_leg(home, edit used)
    return_verdict = home.verdict
  }

  total = money.add(total_of(outward), if return_leg is some(leg) { total_of(leg) } else { 0 })
  vouchers_accepted =
    money.total(party.vouchers.filter(voucher => voucher.accepted).map(voucher => voucher.amount))
  Award {
    reference: party.reference,
    outward,
    return_verdict,
    return_leg,
    total,
    vouchers_accepted,
    payable: max(total - vouchers_accepted, 0),
  }
}

fn assess_leg(facts: Facts, edit used: Used) -> LegAward {
  spec case = facts.case
  proved require dated.is_ready(used, case)

  claim if succeeds { dated.is_up_to_date(used, case) }
  claim if succeeds { refunds.is_within_fares(result.items, case.leg) }
  claim if succeeds { refunds.has_refunds_due(result.items, case) }
  claim if succeeds { has_driving_due(result.items, case) }
  claim if succeeds { receipts.are_repaid(on_receipts(result.items), case) }
  claim if succeeds {
    receipts.keep_to_allowances(on_receipts(result.items), case.policy, case.travelers)
  }

  claim if succeeds {
    every id: Name { times_listed(result.items, id) == case.leg.times_claimed(id) }
  }

  claim if succeeds {
    every entry: NotInPolicy { not (items_need(case, entry) and case.policy.lacks(entry)) }
  }

  claim if fails NotInPolicy(entry) { items_need(case, entry) and case.policy.lacks(entry) }
  claim if succeeds { result.cents() <= costs(case) }
  claim if fails TooLarge(_) { not (fits(costs(case)) and fits(km_in_all(case))) }
  claim if succeeds { follow_excuses(result.items, case.excused()) }
  claim if succeeds { result.minutes_late == facts.minutes_late }
  claim if succeeds and has_kind(result.items, :pointless_return) {
    case.is_pointless() and case.leg.traveled is not :sailed(_)
  }

  claim if succeeds and has_kind(result.items, :delay) { refunds.earns_a_percentage(case) }
  claim if succeeds and refunds.is_owed_in_full(case) {
    refunds.is_whole_fare(result.items, case.leg)
  }

  fares = refunds.refund_leg(facts)
  driving = pay_driving(facts)
  expenses = receipts.repay_leg(facts, edit used)
  proof stay_apart(fares, driving, expenses)
  LegAward { minutes_late: facts.minutes_late, items: fares + driving + expenses }
}

fn pay_driving(facts: Facts) -> List<Item> {
  spec case = facts.case
  claim if succeeds {
    refunds_no_fare(result) and follow_excuses(result, facts.excused)
  }

  claim if succeeds {
    has_driving_due(result, case) and every item in result { item.about is :extra_km(_) }
  }

  claim if succeeds { paid_in_all(result) <= driving_due(case) }
  claim if fails TooLarge(_) { not (fits(driving_due(case)) and fits(km_in_all(case))) }

  Case { policy, leg, .. } = facts.case
  km = roads.extra_km(policy, leg, facts.vehicle_left_behind)
  worth = money.at_rate(policy.driving_per_km, km)
  if worth == 0 { [] } else { [Item(:driving, :extra_km(km), worth, facts.excused)] }
}

spec fn LegAward.cents(self) -> Int { @items.sum(item => item.amount.units) }

fn total_of(award: LegAward) -> Amount {
  claim if succeeds { result.units == award.cents() }

  money.total(award.items.map(item => item.amount))
}

// Why `assess_all` gave no awards.
pub data Refusal { reference: Name, reason: Reason }

pub type Reason = listed_twice | not_in_policy(NotInPolicy) | too_large | undated(Undated)

pub Refusal is Shown {
  fn text(self) -> Text {
    match @reason {
      :listed_twice => "party {@reference}: it's listed twice"
      :not_in_policy(missing) => "party {@reference}: {missing}"
      :too_large => "party {@reference}: {TooLarge {}}"
      :undated(gap) => "party {@reference}: {gap}"
    }
  }
}

// Returns an award for each party, in order. A booking that's listed twice would be refunded twice,
// so that's refused.
pub fn assess_all(policy: Policy, parties: [Party]) -> List<Award> {
  claim if succeeds { result.size == parties.size }
  claim if succeeds {
    every at, party in parties {
      assess(policy, party) returns award
        and identical(result[at], award)
        and not is_repeat(parties, at)
    }
  }

  // A refusal names a party that has the fault it gives, so a list of good parties is accepted.
  claim if fails Refusal(refusal) {
    any at, party in parties {
      party.reference == refusal.reference and match refusal.reason {
        :listed_twice => is_repeat(parties, at)
        :not_in_policy(missing) =>
          assess(policy, party) fails NotInPolicy(entry) and entry == missing
        :too_large => assess(policy, party) fails TooLarge(_)
        :undated(gap) => assess(policy, party) fails Undated(lacking) and lacking == gap
      }
    }
  }

  var awards = List<Award>(), seen = Set<Text>()
  for done, party in parties {
    invariant awards.size == done
    invariant every key: Text {
      seen.has(key) == any earlier in parties[..done] { id_key(earlier.reference) == key }
    }

    invariant every at in 0..done {
      assess(policy, parties[at]) returns award
        and identical(awards[at], award)
        and not is_repeat(parties, at)
    }

    awards.push(assess_next(policy, party, edit seen))
  }

  awards
}

// Returns each party's refusal, in order, or none for a party that has no fault. `assess_all` stops
// at the first of these.
pub fn refusals(policy: Policy, parties: [Party]) -> List<Refusal?> {
  claim result.size == parties.size
  claim every at, party in parties {
    is_fault_of(result[at], policy, party, is_repeat(parties, at))
  }

  var found = List<Refusal?>(), seen = Set<Text>()
  for done, party in parties {
    invariant found.size == done
    invariant every key: Text {
      seen.has(key) == any earlier in parties[..done] { id_key(earlier.reference) == key }
    }

    invariant every at in 0..done {
      is_fault_of(found[at], policy, parties[at], is_repeat(parties, at))
    }

    _ = assess_next(policy, party, edit seen) catch refusal {
      found.push(refusal)
      continue
    }

    found.push(none)
  }

  found
}

// `seen` has the keys of the earlier references. This party's is added even if it's refused.
fn assess_next(policy: Policy, party: Party, edit seen: Set<Text>) -> Award {
  reference = party.reference
  key = id_key(reference)
  if seen.has(key) { fail Refusal { reference, reason: :listed_twice } }
  seen.add(key)

  assess(policy, party) catch e {
    fail match e {
      NotInPolicy(missing) => Refusal { reference, reason: :not_in_policy(missing) }
      TooLarge(_) => Refusal { reference, reason: :too_large }
      Undated(gap) => Refusal { reference, reason: :undated(gap) }
    }
  }
}

spec fn is_repeat(parties: [Party], at: Int) -> Bool {
  0 <= at < parties.size
    and any earlier in parties[..at] { id_key(earlier.reference) == id_key(parties[at].reference) }
}

// A party is refused as a repeat if it's one, or else for what `assess` says of it.
spec fn is_fault_of(found: Refusal?, policy: Policy, party: Party, is_repeated: Bool) -> Bool {
  refusal = found else return not is_repeated and assess(policy, party) succeeds
  refusal.reference == party.reference
    and (refusal.reason is :listed_twice) == is_repeated
    and match refusal.reason {
      :listed_twice => true
      :not_in_policy(missing) => assess(policy, party) fails NotInPolicy(entry) and entry == missing
      :too_large => assess(policy, party) fails TooLarge(_)
      :undated(gap) => assess(policy, party) fails Undated(lacking) and lacking == gap
    }
}
