// What the claims say follows from a leg's case.
part of facts

pub spec fn outward_case(policy: Policy, party: Party) -> Case {
  Case { policy, leg: party.outward, earlier: none, travelers: party.travelers }
}

pub spec fn return_case(policy: Policy, party: Party, back: Leg) -> Case {
  Case { policy, leg: back, earlier: party.outward, travelers: party.travelers }
}

// Only the outward leg's causes can excuse a pointless return.
pub spec fn Case.excuses(self, kind: Kind) -> Bool {
  blamed = if kind is :pointless_return and @earlier is some(outward) { outward } else { @leg }
  @policy.excuses(blamed.causes, kind)
}

pub spec fn Case.minutes_late(self) -> Size? { delay.minutes_due(@policy, @leg) }

pub spec fn Case.wait(self) -> Period? { waits.wait_after(@policy, @leg, @earlier) }

pub spec fn Case.verdict(self) -> Verdict? {
  outward = try @earlier
  pointless.verdict_due(@policy, outward, @leg, delay.minutes_due(@policy, outward))
}

pub spec fn Case.is_pointless(self) -> Bool {
  @verdict() is some(verdict) and verdict is not :still_useful
}

pub spec fn Case.is_stranded(self) -> Bool {
  @earlier is some(outward) and roads.ends_stranded(outward)
}

// The entries of the policy that a leg's facts take.
pub spec fn needs(leg: Leg, entry: NotInPolicy) -> Bool {
  (entry is :cause(cause) and leg.causes.has(cause)) or delay.needs(leg, entry)
}
