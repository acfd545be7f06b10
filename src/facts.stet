// What's known of one leg before any of its items is worked out.
part rules/facts, proofs/facts

import ./delay
import ./item { Kind }
import ./journey { Leg, Party, Travelers }
import ./pointless { Verdict }
import ./policy { NotInPolicy, Policy }
import ./roads
import ./vehicles
import ./waits { Period }

// One leg, with everything else in the input that its award depends on.
pub data Case {
  policy: read Policy,
  leg: read Leg,
  earlier: read Leg?,  // The outward leg, if this is the return.
  travelers: Travelers,
}

// A case, and what follows from it. The code works each field out once, and rules/facts.stet says
// what it has to be.
pub type Facts {
  pub readonly case: Case,
  pub readonly excused: List<Kind>,
  pub readonly minutes_late: Size?,
  pub readonly wait: Period?,
  pub readonly verdict: Verdict?,          // This is none for the outward leg.
  pub readonly vehicle_left_behind: Bool,  // By the outward leg, if this is the return.
}
  claim every kind: Kind { @excused.has(kind) == @case.excuses(kind) }
  claim @minutes_late == @case.minutes_late(),
    delay.is_delay(@minutes_late, @case.policy, @case.leg)
  claim @wait == @case.wait()
  claim @verdict == @case.verdict()
  claim @vehicle_left_behind == @case.vehicle_left_behind()

pub fn Facts.of_outward(policy: Policy, party: Party) -> Facts {
  claim if succeeds { identical(result.case, outward_case(policy, party)) }
  claim if succeeds {
    every cause in party.outward.causes { policy.causes.has(cause) }
  }

  claim if fails NotInPolicy(entry) { needs(party.outward, entry) and policy.lacks(entry) }

  Facts {
    case: Case { policy, leg: party.outward, earlier: none, travelers: party.travelers },
    excused: policy.excused_kinds(party.outward.causes),
    minutes_late: delay.minutes_late(policy, party.outward),
    wait: waits.wait_of(policy, party.outward, none),
    verdict: none,
    vehicle_left_behind: false,
  }
}

// The return was booked to leave after the outward leg arrives, as in every Party.
pub fn Facts.of_return(outward: Facts, back: Leg) -> Facts {
  proved require outward.case.earlier is none
  require outward.case.leg.last_crossing().arrives <= back.first_crossing().departs

  claim if succeeds {
    identical(result.case, Case { ..outward.case, leg: back, earlier: outward.case.leg })
  }

  claim if succeeds {
    every cause in back.causes { outward.case.policy.causes.has(cause) }
  }

  claim if fails NotInPolicy(entry) { needs(back, entry) and outward.case.policy.lacks(entry) }

  Case { policy, leg: earlier, travelers, .. } = outward.case
  Facts {
    case: Case { policy, leg: back, earlier, travelers },
    excused: excused_on_return(outward.excused, policy.excused_kinds(back.causes)),
    minutes_late: delay.minutes_late(policy, back),
    wait: waits.wait_of(policy, back, outward.wait),
    verdict: pointless.judge(policy, earlier, back, outward.minutes_late),
    vehicle_left_behind: vehicles.is_left_behind_after(earlier),
  }
}

// It's the outward leg that makes a return pointless, so only its causes can excuse that.
fn excused_on_return(by_outward: [Kind], by_return: [Kind]) -> List<Kind> {
  Kind.all.filter(kind => if kind is :pointless_return {
    by_outward.has(kind)
  } else {
    by_return.has(kind)
  })
}

pub fn Facts.is_pointless(self) -> Bool { @verdict is some(verdict) and verdict.is_pointless() }
