// Refuses a party that lacks a date or a time which a policy with `by_date` goes by.
import ./journey { Leg, Name, Party, Receipt }
import ./policy { Policy }

// A receipt that has no `date`, or a canceled leg that has no `waited_until`.
pub type Undated = receipt(Name) | outward_leg | return_leg

pub Undated is Shown {
  fn text(self) -> Text {
    match self {
      :receipt(id) => "receipt {id} has no date"
      :outward_leg => "the outward leg has no waited_until"
      :return_leg => "the return leg has no waited_until"
    }
  }
}

// Fails even where no amount would change, as for a receipt that's excused.
pub fn check(policy: Policy, party: Party) fails Undated {
  claim if succeeds {
    every gap: Undated { not is_lacking(policy, party, gap) }
  }

  claim if fails Undated(gap) { is_lacking(policy, party, gap) }

  if policy.by_date is none { return }
  check_leg(party.outward, :outward_leg)
  if party.return_leg is some(back) { check_leg(back, :return_leg) }
}

fn needs_date(receipt: Receipt) -> Bool { receipt.expense is not :transport }

fn check_leg(leg: Leg, take if_endless: Undated) fails Undated {
  if leg.receipts.first_where(each => needs_date(each) and each.date is none) is some(receipt) {
    fail Undated.receipt(receipt.id)
  }

  if leg.traveled is :canceled and leg.waited_until is none and leg.receipts.any(needs_date) {
    fail if_endless
  }
}

// The policy goes by this date or time, and the party doesn't give it.
pub spec fn is_lacking(policy: Policy, party: Party, gap: Undated) -> Bool {
  policy.by_date is not none and match gap {
    :receipt(id) =>
      lacks_date(party.outward, id) or (party.return_leg is some(back) and lacks_date(back, id))
    :outward_leg => lacks_end(party.outward)
    :return_leg => party.return_leg is some(back) and lacks_end(back)
  }
}

spec fn lacks_date(leg: Leg, id: Name) -> Bool {
  any receipt in leg.receipts {
    receipt.id == id and receipt.expense is :meals | :lodging and receipt.date is none
  }
}

spec fn lacks_end(leg: Leg) -> Bool {
  leg.traveled is :canceled
    and leg.waited_until is none
    and any receipt in leg.receipts { receipt.expense is :meals | :lodging }
}
