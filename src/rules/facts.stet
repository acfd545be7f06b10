// What the claims say follows from a leg's case.
part of facts

pub spec fn outward_case(policy: Policy, party: Party) -> Case {
  Case { policy, leg: party.outward, earlier: none, travelers: party.travelers }
}

pub spec fn return_case(policy: Policy, party: Party, back: Leg) -> Case {
  Case { policy, leg: back, earlier: party.outward, travelers: party.travelers }
}

// Only the outward leg's causes can excuse a pointless return.
pub spec fn Case.excuses(self, kind: Kind) -> Bool {
  blamed = if kind is :pointless_return and @earlier is some(outward) { outward } else { @leg }
  @policy.excuses(blamed.causes, kind)
}

pub spec fn Case.excused(self) -> [Kind] { Kind.all.filter(kind => @excuses(kind)) }

pub spec fn Case.minutes_late(self) -> Size? { delay.minutes_due(@policy, @leg) }

pub spec fn Case.wait(self) -> Period? { waits.wait_after(@policy, @leg, @earlier) }

pub spec fn Case.verdict(self) -> Verdict? {
  outward = try @earlier
  pointless.verdict_due(@policy, outward, @leg, delay.minutes_due(@policy, outward))
}

pub spec fn Case.is_pointless(self) -> Bool {
  @verdict() is some(verdict) and verdict is not :still_useful
}

pub spec fn Case.vehicle_left_behind(self) -> Bool {
  @earlier is some(outward) and vehicles.ends_left_behind(outward)
}

pub spec fn Case.is_on_foot(self) -> Bool { roads.needs_transport(@leg, @vehicle_left_behind()) }

// This is the other case, with no causes on either leg.
pub spec fn Case.is_blameless(self, other: Case) -> Bool {
  identical(self, Case { ..other, leg: @leg, earlier: @earlier })
    and @leg.is_blameless(other.leg)
    and journey.are_blameless(@earlier, other.earlier)
}

// The two cases differ only in their policies' least refund, and this one's is no smaller.
pub spec fn Case.raises_least_of(self, other: Case) -> Bool {
  identical(self, Case { ..other, policy: @policy }) and @policy.raises_least_of(other.policy)
}

// The entries of the policy that a leg's facts take.
pub spec fn needs(leg: Leg, entry: NotInPolicy) -> Bool {
  (entry is :cause(cause) and leg.causes.has(cause)) or delay.needs(leg, entry)
}
