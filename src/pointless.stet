// Decides whether what happened on the way out left any point in the way back.
import ./delay
import ./journey { Leg }
import ./policy { PointlessReturn }

pub type Verdict =
  | still_useful
  | outward_canceled  // The line never got the party there.
  | return_missed     // The party got there after its return was due to leave.
  | stay_lost         // The delay took too much of the stay.

pub fn Verdict.is_pointless(self) -> Bool { self is not :still_useful }

// `minutes_late` is the outward leg's delay. The stay is the one that was booked.
pub fn judge(rule: PointlessReturn, outward: Leg, back: Leg, minutes_late: Size?) -> Verdict {
  if outward.traveled is :canceled { return :outward_canceled }

  // A party that chose not to set out has lost nothing by the line.
  late = minutes_late else return :still_useful
  stay = delay.whole_minutes(outward.last_crossing().arrives, back.first_crossing().departs)
  if late > stay { return :return_missed }
  if late >= rule.min_delay_minutes and late * 100 >= stay * rule.stay_lost_percent {
    return :stay_lost
  }

  :still_useful
}
