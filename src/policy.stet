// The line's compensation tables.
part rules/policy

import json { Json }
import ./item { Kind }
import ./journey { Expense, Name, Travelers }
import ./money { Amount, Percent, Rate }

pub data Policy is Json {
  delay_bands: List<DelayBand>,
  pointless_return: PointlessReturn,

  // Every cause that a leg may name, with the kinds of compensation that it excuses, if any.
  causes: Map<Text, List<Kind>> = Map(),

  // What each grade of cabin is worth, compared with the others. Only the ratios matter.
  cabin_values: Map<Text, Positive> = Map(),

  // By the port at one end and then the other. One entry serves both ways, unless both are listed.
  roads: Map<Text, Map<Text, Road>> = Map(),
  driving_per_km: Rate = 0,

  // An expense that has no allowance is never repaid.
  meals: Allowance? = none,
  lodging: Allowance? = none,
  transport: Allowance? = none,

  // With this, meals and lodging are repaid for the dates that the party waited.
  by_date: ByDate? = none,

  // For each traveler, the least that a delay which earns a percentage refunds of a passage fare.
  min_delay_refund: Amount = 0,
}

pub type Positive = Int where it >= 1

// A delay of this much, on a leg that was booked to take no longer than this, earns this refund.
pub data DelayBand is Json {
  trips_up_to_minutes: Size? = none,
  min_delay_minutes: Positive,
  percent: Percent,
}

// A delay spoils the trip if it's at least this long, and takes at least this much of the stay.
pub data PointlessReturn is Json { min_delay_minutes: Positive, stay_lost_percent: Percent }

// From this delay on, receipts are repaid up to an amount for each day of delay that has begun.
// Under `by_date`, the days of meals and lodging are the dates waited, and lodging needs no delay.
pub data Allowance is Json {
  min_delay_minutes: Positive,
  per_traveler_per_day: Amount,
  max_days: Positive,
}

pub type UtcOffset = Int where -840 <= it <= 840
pub type NightMinutes = Int where 1 <= it <= 600

pub data ByDate is Json {
  utc_offset_minutes: UtcOffset,  // The line's clock, which has no summer time.
  night_minutes: NightMinutes,    // How much of a night the party has to wait ashore for lodging.
}

pub data Road is Json { km: u32, minutes: u32 }

// Something that an award depends on, and that the tables don't have.
pub type NotInPolicy = road(from_port: Name, to_port: Name) | cabin_grade(Name) | cause(Name)

pub NotInPolicy is Shown {
  fn text(self) -> Text {
    match self {
      :road(from_port, to_port) => "the policy has no road between {from_port} and {to_port}"
      :cabin_grade(grade) => "the policy has no value for the cabin grade {grade}"
      :cause(cause) => "the policy doesn't list the cause {cause}"
    }
  }
}

pub fn Policy.road(self, from_port: Name, to_port: Name) -> Road fails NotInPolicy {
  if from_port == to_port { return Road { km: 0, minutes: 0 } }
  if @roads.get(from_port) is some(onward) and onward.get(to_port) is some(road) { return road }
  if @roads.get(to_port) is some(back) and back.get(from_port) is some(road) { return road }
  fail NotInPolicy.road(from_port, to_port)
}

pub fn Policy.cabin_value(self, grade: Name) -> Positive fails NotInPolicy {
  @cabin_values.get(grade) else fail NotInPolicy.cabin_grade(grade)
}

pub fn Policy.allowance(self, expense: Expense) -> Allowance? {
  match expense {
    :meals => @meals
    :lodging => @lodging
    :transport => @transport
  }
}

// A kind is excused only if every cause excuses it, so a storm doesn't cover for a breakdown on the
// same leg. With no cause, nothing is excused.
pub fn Policy.excused_kinds(self, causes: [Name]) -> List<Kind> fails NotInPolicy {
  claim succeeds == every cause in causes { @causes.has(cause) }
  claim if fails NotInPolicy(entry) {
    entry is :cause(cause) and causes.has(cause) and @lacks(entry)
  }

  claim if succeeds {
    every kind: Kind { result.has(kind) == @excuses(causes, kind) }
  }

  if causes.is_empty() { return [] }

  var kinds: List<Kind> = copy Kind.all
  for at, cause in causes {
    invariant every kind: Kind {
      kinds.has(kind) == every earlier in causes[..at] { @lists(earlier, kind) }
    }

    listed = @causes.get(cause) else fail NotInPolicy.cause(cause)
    kinds.retain(kind => listed.has(kind))
  }

  kinds
}

fn DelayBand.applies(self, trip_minutes: Int, minutes_late: Size) -> Bool {
  if @trips_up_to_minutes is some(longest) and trip_minutes > longest { return false }
  minutes_late >= @min_delay_minutes
}

// The best band counts, so the order of the table doesn't matter.
pub fn Policy.delay_percent(self, trip_minutes: Int, minutes_late: Size) -> Percent {
  claim result == @best_percent(trip_minutes, minutes_late)

  var best: Percent = 0
  for band in @delay_bands {
    if band.applies(trip_minutes, minutes_late) { best = max(best, band.percent) }
  }

  best
}
