// Decides whether what happened on the way out left any point in the way back.
import ./delay
import ./journey { Leg }
import ./policy { PointlessReturn }

pub type Verdict =
  | still_useful
  | outward_canceled  // The line never got the party there.
  | return_missed     // The party got there after its return was due to leave.
  | stay_lost         // The delay took too much of the stay.

pub fn Verdict.is_pointless(self) -> Bool { self is not :still_useful }

// `minutes_late` is the outward leg's delay. The stay is the one that was booked.
pub fn judge(rule: PointlessReturn, outward: Leg, back: Leg, minutes_late: Size?) -> Verdict {
  require outward.last_crossing().arrives <= back.first_crossing().departs  // As in every Party.

  claim result == verdict_due(rule, outward, back, minutes_late)

  // A ship that was on time, or that the party chose not to take, spoils nothing.
  claim if result.is_pointless() { outward.traveled is :canceled or (minutes_late else 0) > 0 }

  // A party that couldn't be there for its return never has it called useful.
  claim if outward.traveled is :canceled { result.is_pointless() }
  claim if minutes_late is some(late) {
    promised = outward.booked[outward.booked.size - 1].arrives
    if promised.micros() + late * 60_000_000 > back.booked[0].departs.micros() {
      result.is_pointless()
    }
  }

  if outward.traveled is :canceled { return :outward_canceled }

  // A party that chose not to set out has lost nothing by the line.
  late = minutes_late else return :still_useful
  stay = delay.whole_minutes(outward.last_crossing().arrives, back.first_crossing().departs)
  if late > stay { return :return_missed }
  if late >= rule.min_delay_minutes and late * 100 >= stay * rule.stay_lost_percent {
    return :stay_lost
  }

  :still_useful
}

// Says what `judge` returns, by the stay that's left after the delay.
pub spec fn verdict_due(
  rule: PointlessReturn,
  outward: Leg,
  back: Leg,
  minutes_late: Size?,
) -> Verdict {
  promised = outward.booked[outward.booked.size - 1].arrives
  stay = (back.booked[0].departs.micros() - promised.micros()) / 60_000_000
  match minutes_late {
    _ if outward.traveled is :canceled => :outward_canceled
    some(late) if stay - late < 0 => :return_missed
    some(late)
      if late >= rule.min_delay_minutes
        and 100 * (stay - late) <= (100 - rule.stay_lost_percent) * stay => :stay_lost
    else => :still_useful
  }
}
