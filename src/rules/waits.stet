// What the claims of waits.stet say: the wait, and the dates and nights that it covers. Times are
// in microseconds.
part of waits

// For a return, `earlier` is the outward leg.
pub spec fn wait_after(policy: Policy, leg: Leg, earlier: Leg?) -> Period? {
  wait_due(
    policy,
    leg,
    if earlier is some(outward) { wait_due(policy, outward, none) } else { none },
  )
}

pub spec fn wait_due(policy: Policy, leg: Leg, earlier: Period?) -> Period? {
  opaque
  end = try stopped_waiting(policy, leg)
  start = max(leg.booked[0].departs.micros(), earlier?.end else -end_of_time)
  if end <= start { none } else { Period { start, end } }
}

spec fn stopped_waiting(policy: Policy, leg: Leg) -> Int? {
  if leg.traveled is :canceled {
    leg.waited_until?.micros()
  } else {
    delay.arrival_due(policy, leg)
  }
}

// The date on the line's clock at this time.
spec fn date_at(clock: ByDate, time: Int) -> Int {
  (time + clock.utc_offset_minutes * 60_000_000).floor_div(86_400_000_000)
}

pub spec fn has_date(wait: Period, clock: ByDate, day: Int) -> Bool {
  opaque
  date_at(clock, wait.start) <= day <= date_at(clock, wait.end - 1)
}

// The party was ashore for `night_minutes` of the date's night, counting each microsecond.
pub spec fn has_night(wait: Period, leg: Leg, clock: ByDate, day: Int) -> Bool {
  opaque
  night_of(clock, day).count(time => is_ashore(wait, leg, time)) >= clock.night_minutes * 60_000_000
}

// The ten hours from 22:00.
pub spec fn night_of(clock: ByDate, day: Int) -> [Int] {
  dusk = (day * 1440 + 22 * 60 - clock.utc_offset_minutes) * 60_000_000
  range_list(dusk, dusk + 600 * 60_000_000)
}

pub spec fn is_ashore(wait: Period, leg: Leg, time: Int) -> Bool {
  opaque
  wait.has(time) and not is_booked_stop(leg, time) and not is_aboard_or_landed(leg, time)
}

// A canceled leg never reaches its stops.
spec fn is_booked_stop(leg: Leg, time: Int) -> Bool {
  :sailed(sailings) = leg.traveled else return false
  any number in 1..leg.booked.size { is_stop_after(leg.booked, sailings, number, time) }
}

// The time is in the stop that was booked after this crossing, and each ship that replaced it has
// landed.
spec fn is_stop_after(booked: [Crossing], ships: [Sailing], number: Int, time: Int) -> Bool {
  (some(crossing), some(next)) = (booked.get(number - 1), booked.get(number)) else return false
  crossing.arrives.micros() <= time < next.departs.micros() and every ship in ships {
    not ship.replaces.has(number) or ship.arrives.micros() <= time
  }
}

spec fn is_aboard_or_landed(leg: Leg, time: Int) -> Bool {
  :sailed(sailings) = leg.traveled else return false
  time >= sailings[sailings.size - 1].arrives.micros()
    or any sailing in sailings { sailing.departs.micros() <= time < sailing.arrives.micros() }
}

pub spec fn Period.has(self, time: Int) -> Bool { @start <= time < @end }

spec fn is_during(periods: [Period], time: Int) -> Bool {
  any period in periods { period.has(time) }
}

spec fn are_in_order(periods: [Period]) -> Bool {
  every later in 0..periods.size {
    every earlier in 0..later { periods[earlier].end <= periods[later].start }
  }
}
