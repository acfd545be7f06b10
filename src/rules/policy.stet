// What the claims say of the line's tables.
part of policy

pub spec fn Policy.lacks(self, entry: NotInPolicy) -> Bool {
  match entry {
    :road(from_port, to_port) => @listed_road(from_port, to_port) is none
    :cabin_grade(grade) => not @cabin_values.has(grade)
    :cause(cause) => not @causes.has(cause)
  }
}

pub spec fn Policy.listed_road(self, from_port: Name, to_port: Name) -> Road? {
  if from_port == to_port { return Road { km: 0, minutes: 0 } }
  there = @roads.get(from_port)?.get(to_port)
  back = @roads.get(to_port)?.get(from_port)
  there else back
}

// This is 0 for no cabin, and for a grade that the policy lacks.
pub spec fn Policy.listed_value(self, grade: Name?) -> Int {
  if grade is some(name) { @cabin_values.get(name) else 0 } else { 0 }
}

pub spec fn Policy.listed_allowance(self, expense: Expense) -> Allowance? {
  match expense {
    :meals => @meals
    :lodging => @lodging
    :transport => @transport
  }
}

// The allowance for the longest delay, in cents.
pub spec fn most_allowed(policy: Policy, expense: Expense, travelers: Travelers) -> Int {
  claim result >= 0

  allowance = policy.listed_allowance(expense) else return 0
  allowance.per_traveler_per_day.units * travelers * allowance.max_days
}

pub spec fn Policy.excuses(self, causes: [Name], kind: Kind) -> Bool {
  causes.size > 0 and every cause in causes { @lists(cause, kind) }
}

spec fn Policy.lists(self, cause: Name, kind: Kind) -> Bool {
  @causes.get(cause) is some(kinds) and kinds.has(kind)
}

pub spec fn Policy.best_percent(self, trip_minutes: Int, minutes_late: Int) -> Int {
  opaque

  claim 0 <= result <= 100

  reached = @delay_bands.filter(
    band => minutes_late >= band.min_delay_minutes
      and trip_minutes <= (band.trips_up_to_minutes else trip_minutes)
  )
  reached.map(band => Int(band.percent)).max() else 0
}

// The two policies differ only in their least refund, and this one's is no smaller.
pub spec fn Policy.raises_least_of(self, other: Policy) -> Bool {
  identical(self, Policy { ..other, min_delay_refund: @min_delay_refund })
    and @min_delay_refund >= other.min_delay_refund
}
