// Proves that the line pays nothing for what it provided as it was booked. Nothing here runs.
import ../compensation { LegAward, assess }
import ../facts { outward_case, return_case }
import ../journey { Party }
import ../policy { NotInPolicy, Policy }
import ../refunds
import ../roads
import ../vehicles

pub proof fn no_sailed_crossing_is_canceled(policy: Policy, party: Party) {
  claim if assess(policy, party) returns award {
    refunds.cancel_nothing_sailed(award.outward.items, party.outward)
  }

  claim if assess(policy, party) returns award
      and award.return_leg is some(leg)
      and party.return_leg is some(back) {
    refunds.cancel_nothing_sailed(leg.items, back)
  }

  if assess(policy, party) returns award {
    refunds.due_cancels_nothing_sailed(award.outward.items, outward_case(policy, party))

    // The return follows in the same way.
    if award.return_leg is some(leg) and party.return_leg is some(back) {
      refunds.due_cancels_nothing_sailed(leg.items, return_case(policy, party, back))
    }
  }
}

// A journey that was sailed as booked earns no refund and no driving, and needs no road.
pub proof fn nothing_is_owed(policy: Policy, party: Party) {
  require party.outward.ran_as_booked()
  require if party.return_leg is some(back) { back.ran_as_booked() }

  claim if assess(policy, party) returns award {
    has_only_receipts(award.outward) and if award.return_leg is some(leg) { has_only_receipts(leg) }
  }

  claim if assess(policy, party) fails NotInPolicy(entry) { entry is not :road(_, _) }

  roads.keeps_booked_roads(policy, party.outward, vehicle_left_behind: false)
  if party.return_leg is some(back) {
    roads.keeps_booked_roads(policy, back, vehicles.ends_left_behind(party.outward))
  }

  if assess(policy, party) returns award {
    refunds.none_due_as_booked(award.outward.items, outward_case(policy, party))
    if award.return_leg is some(leg) and party.return_leg is some(back) {
      refunds.none_due_as_booked(leg.items, return_case(policy, party, back))
    }
  }
}

spec fn has_only_receipts(leg: LegAward) -> Bool {
  every item in leg.items { item.about is :receipt(_) or item.worth == 0 }
}
