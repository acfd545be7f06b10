// Decides whether what happened on the way out left any point in the way back.
import ./delay
import ./journey { Leg }
import ./policy { NotInPolicy, Policy }

pub type Verdict =
  | still_useful
  | outward_canceled  // The line never got the party there.
  | return_missed     // The party got there after its return was due to leave.
  | stay_lost         // The delay took too much of the stay.

pub fn Verdict.is_pointless(self) -> Bool { self is not :still_useful }

// `minutes_late` is the outward leg's delay. The stay is the one that was booked.
pub fn judge(policy: Policy, outward: Leg, back: Leg, minutes_late: Size?) -> Verdict {
  require outward.last_crossing().arrives <= back.first_crossing().departs  // As in every Party.

  claim if succeeds { result == verdict_due(policy, outward, back, minutes_late) }
  claim if fails NotInPolicy(entry) { delay.needs(outward, entry) and policy.lacks(entry) }

  if outward.traveled is :canceled { return :outward_canceled }

  // A party that chose not to set out has lost nothing by the line.
  late = minutes_late else return :still_useful
  departure = back.first_crossing().departs
  if delay.is_still_traveling(policy, outward, departure) { return :return_missed }

  rule = policy.pointless_return
  stay = delay.whole_minutes(outward.last_crossing().arrives, departure)
  if late >= rule.min_delay_minutes and late * 100 >= stay * rule.stay_lost_percent {
    return :stay_lost
  }

  :still_useful
}

// Says what `judge` returns, by the stay that's left after the delay.
pub spec fn verdict_due(policy: Policy, outward: Leg, back: Leg, minutes_late: Size?) -> Verdict {
  rule = policy.pointless_return
  promised = outward.booked[outward.booked.size - 1].arrives
  stay = (back.booked[0].departs.micros() - promised.micros()) / 60_000_000
  match minutes_late {
    _ if outward.traveled is :canceled => :outward_canceled
    some(_) if delay.arrives_after(policy, outward, back.booked[0].departs) => :return_missed
    some(late)
      if late >= rule.min_delay_minutes
        and 100 * (stay - late) <= (100 - rule.stay_lost_percent) * stay => :stay_lost
    else => :still_useful
  }
}
