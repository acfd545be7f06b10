// Proves that the line pays nothing for what it provided as it was booked. Nothing here runs.
import ./compensation { assess }
import ./journey { Party }
import ./policy { Policy }
import ./refunds

pub proof fn no_sailed_crossing_is_canceled(policy: Policy, party: Party) {
  claim if assess(policy, party) returns award {
    refunds.cancel_nothing_sailed(award.outward.items, party.outward)
  }

  claim if assess(policy, party) returns award
      and award.return_leg is some(leg)
      and party.return_leg is some(back) {
    refunds.cancel_nothing_sailed(leg.items, back)
  }
}
