// When a party waited, and which dates and nights that covers on the line's clock.
part rules/waits, proofs/waits

import ./delay { Instant, end_of_time, minute }
import ./journey { Crossing, Leg, Sailing }
import ./policy { ByDate, NotInPolicy, Policy }

const hour = 60 * minute

// A date's `day_number`. A stay that begins on the calendar's last date runs 30 nights past it.
pub const first_day = -719_528
pub const last_day = 2_932_896 + 30
pub type Day = Int where first_day <= it <= last_day

// The time from `start` up to, but not including, `end`.
pub data Period { start: Instant, end: Instant } where start <= end

// Returns the leg's wait, or none if it has none. For a return, `earlier` is the outward leg's.
pub fn wait_of(policy: Policy, leg: Leg, earlier: Period?) -> Period? {
  claim if succeeds { result == wait_due(policy, leg, earlier) }
  claim if fails NotInPolicy(entry) { delay.needs(leg, entry) and policy.lacks(entry) }

  end = match leg.traveled {
    :sailed(_) => try delay.arrival(policy, leg)
    :canceled => (try leg.waited_until).micros()
    :unused => return none
  }

  departs = leg.first_crossing().departs.micros()
  start = if earlier is some(outward) { max(departs, outward.end) } else { departs }
  if start < end { Period { start, end } } else { none }
}

fn midnight(clock: ByDate, day: Day) -> Int { day * 24 * hour - clock.utc_offset_minutes * minute }

pub fn Period.touches(self, clock: ByDate, day: Day) -> Bool {
  claim result == has_date(self, clock, day)

  @start < midnight(clock, day) + 24 * hour and midnight(clock, day) < @end
}

// The dates among these whose nights are covered.
pub fn Period.nights_among(self, days: [Day], leg: Leg, clock: ByDate) -> List<Day> {
  claim result == days.filter(day => has_night(self, leg, clock, day))

  ashore = @ashore(leg)
  prove every day: Day {
    fills_night(ashore, clock, day) == has_night(self, leg, clock, day)
  }

  days.filter(day => covers_night(ashore, clock, day))
}

// The parts of the wait that the party spent ashore, in order of time.
fn Period.ashore(self, leg: Leg) -> List<Period> {
  claim are_in_order(result)
  claim every time: Int { is_during(result, time) == is_ashore(self, leg, time) }

  :sailed(sailings) = leg.traveled else return @without([])
  var breaks = List<Period>()
  for at in 1..leg.booked.size {
    invariant every time: Int {
      is_during(breaks, time)
        == any each in 1..at { is_stop_after(leg.booked, sailings, each, time) }
    }

    breaks.push(stop_after(leg.booked, sailings, at))
  }

  breaks += sailings.map(sailing => between(sailing.departs, sailing.arrives))
  breaks.push(Period { start: sailings[sailings.size - 1].arrives.micros(), end: end_of_time })
  @without(breaks)
}

// What's left of the stop that was booked after this crossing, once the ships that replaced it have
// landed.
fn stop_after(booked: [Crossing], sailings: [Sailing], number: Int) -> Period {
  proved require 1 <= number < booked.size, booked[number - 1].arrives <= booked[number].departs

  claim every time: Int {
    result.has(time) == is_stop_after(booked, sailings, number, time)
  }

  var start = booked[number - 1].arrives
  for sailing in sailings {
    if sailing.replaces.has(number) { start = max(start, sailing.arrives) }
  }

  end = booked[number].departs
  between(min(start, end), end)
}

fn between(start: Moment, end: Moment) -> Period {
  require start <= end

  Period { start: start.micros(), end: end.micros() }
}

// The breaks may overlap, as when a late ship sails during a booked stop.
fn Period.without(self, breaks: [Period]) -> List<Period> {
  claim are_in_order(result)
  claim every time: Int {
    is_during(result, time) == (@has(time) and not is_during(breaks, time))
  }

  sorted = breaks.sorted_by(each => each.start)
  var parts = List<Period>(), start = @start
  for done, next in sorted {
    invariant are_in_order(parts) and start >= @start
    invariant every part in parts { part.end <= start }
    invariant every each in sorted[..done] { each.end <= start }
    invariant every time: Int {
      is_during(parts, time) == (@has(time) and time < start and not is_during(sorted, time))
    }

    end = min(next.start, @end)
    if start < end { parts.push(Period { start, end }) }
    start = max(start, next.end)
  }

  if start < @end { parts.push(Period { start, end: @end }) }
  parts
}

// Whether the party was ashore for enough of the night that begins on this date.
fn covers_night(ashore: [Period], clock: ByDate, day: Day) -> Bool {
  proved require are_in_order(ashore)

  claim result == fills_night(ashore, clock, day)

  (dusk, dawn) = (midnight(clock, day) + 22 * hour, midnight(clock, day) + 32 * hour)
  time_between(ashore, dusk, dawn) >= clock.night_minutes * minute
}

fn time_between(periods: [Period], start: Instant, end: Instant) -> Int {
  proved require are_in_order(periods), start <= end

  claim result == time_in(periods, start, end)

  first = periods.partition_point(period => period.end <= start)
  var total = 0
  for at in first..periods.size {
    // The periods don't overlap, so their times add up.
    invariant total == time_in(periods[..at], start, end)

    if periods[at].start >= end {
      proof same_in(periods, periods[..at], start, end)
      break
    }

    proof one_more_period(periods, at, start, end)
    total += min(periods[at].end, end) - max(periods[at].start, start)
  }

  total
}
