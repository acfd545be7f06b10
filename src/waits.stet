// When a party waited, and which dates and nights that covers on the line's clock.
import ./journey { Leg }
import ./policy { ByDate, NotInPolicy, Policy }

const minute = 60_000_000
const hour = 60 * minute
const end_of_time = 1 << 60

// Microseconds since 1970 began. A long road can end beyond the last Moment.
pub type Instant = Int where -end_of_time <= it <= end_of_time

// A date's `day_number`. A stay that begins on the calendar's last date runs 30 nights past it.
pub const first_day = -719_528
pub const last_day = 2_932_896 + 30
pub type Day = Int where first_day <= it <= last_day

// The time from `start` up to, but not including, `end`.
pub data Period { start: Instant, end: Instant } where start <= end

// Returns the leg's wait, or none if it has none. For a return, `earlier` is the outward leg's.
pub fn wait_of(policy: Policy, leg: Leg, earlier: Period?) -> Period? {
  end = match leg.traveled {
    :sailed(sailings) => {
      landing = sailings[sailings.size - 1]
      onward = policy.road(landing.to_port, leg.last_crossing().to_port)
      landing.arrives.micros() + Int(onward.minutes) * minute
    }
    :canceled => (try leg.waited_until).micros()
    :unused => return none
  }

  departs = leg.first_crossing().departs.micros()
  start = if earlier is some(outward) { max(departs, outward.end) } else { departs }
  if start < end { Period { start, end } } else { none }
}

fn midnight(clock: ByDate, day: Day) -> Int { day * 24 * hour - clock.utc_offset_minutes * minute }

pub fn Period.touches(self, clock: ByDate, day: Day) -> Bool {
  @start < midnight(clock, day) + 24 * hour and midnight(clock, day) < @end
}

// The parts of the wait that the party spent ashore, in order of time.
pub fn Period.ashore(self, leg: Leg) -> List<Period> {
  var breaks = List<Period>()
  for at in 1..leg.booked.size {
    breaks.push(between(leg.booked[at - 1].arrives, leg.booked[at].departs))
  }

  if leg.traveled is :sailed(sailings) {
    breaks += sailings.map(sailing => between(sailing.departs, sailing.arrives))
    breaks.push(Period { start: sailings[sailings.size - 1].arrives.micros(), end: end_of_time })
  }

  @without(breaks)
}

fn between(start: Moment, end: Moment) -> Period {
  require start <= end

  Period { start: start.micros(), end: end.micros() }
}

// The breaks may overlap, as when a late ship sails during a booked stop.
fn Period.without(self, take breaks: List<Period>) -> List<Period> {
  breaks.sort_by(each => each.start)
  var parts = List<Period>(), start = @start
  for next in breaks {
    end = min(next.start, @end)
    if start < end { parts.push(Period { start, end }) }
    start = max(start, next.end)
  }

  if start < @end { parts.push(Period { start, end: @end }) }
  parts
}

// Whether the party was ashore for enough of the night that begins on this date.
pub fn covers_night(ashore: [Period], clock: ByDate, day: Day) -> Bool {
  (dusk, dawn) = (midnight(clock, day) + 22 * hour, midnight(clock, day) + 32 * hour)
  var waited = 0
  for at in ashore.partition_point(part => part.end <= dusk)..ashore.size {
    if ashore[at].start >= dawn { break }
    waited += min(ashore[at].end, dawn) - max(ashore[at].start, dusk)
  }

  waited >= clock.night_minutes * minute
}
