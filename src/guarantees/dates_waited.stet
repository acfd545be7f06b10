// Proves that an award by date never does the line the harm that `by_date` is there to stop.
// Nothing here runs.
import ../compensation { Award, assess }
import ../dated { goes_by_date, outward_account, return_account }
import ../item { Item, on_expense, on_receipts }
import ../journey { Expense, Party }
import ../policy { Policy }
import ../receipts

pub proof fn no_date_gets_two_allowances(policy: Policy, party: Party, expense: Expense) {
  require goes_by_date(policy, expense)

  claim if assess(policy, party) returns award {
    dated.keep_to_each_date(policy, party, expense, out_of(award), home_of(award))
  }

  if assess(policy, party) returns award {
    is_settled(policy, party, expense)
    dated.share_each_date(policy, party, expense, out_of(award), home_of(award))
  }
}

pub proof fn only_covered_dates_are_repaid(policy: Policy, party: Party, expense: Expense) {
  require goes_by_date(policy, expense)

  claim if assess(policy, party) returns award {
    outward_account(policy, party, expense).keeps_to_the_wait(out_of(award))
  }

  claim if assess(policy, party) returns award and party.return_leg is some(back) {
    return_account(policy, party, back, expense).keeps_to_the_wait(home_of(award))
  }

  if assess(policy, party) returns award {
    is_settled(policy, party, expense)
    dated.pays_only_covered(outward_account(policy, party, expense), out_of(award))

    // The return is repaid by the same rule, from what the outward leg left.
    if party.return_leg is some(back) {
      dated.pays_only_covered(return_account(policy, party, back, expense), home_of(award))
    }
  }
}

spec fn out_of(award: Award) -> [Item] { on_receipts(award.outward.items) }

spec fn home_of(award: Award) -> [Item] {
  if award.return_leg is some(leg) { on_receipts(leg.items) } else { [] }
}

proof fn is_settled(policy: Policy, party: Party, expense: Expense) {
  require goes_by_date(policy, expense)

  spec outward = outward_account(policy, party, expense)
  claim if assess(policy, party) returns award {
    outward.is_settled_by(on_expense(out_of(award), expense))
  }

  claim if assess(policy, party) returns award and party.return_leg is some(back) {
    return_account(policy, party, back, expense).is_settled_by(on_expense(home_of(award), expense))
  }

  // Both follow from what `assess` claims of each leg's receipts.
  if assess(policy, party) returns award {
    receipts.settled_by_date(out_of(award), outward)
    if party.return_leg is some(back) {
      receipts.settled_by_date(home_of(award), return_account(policy, party, back, expense))
    }
  }
}
