// Works out when a party reached its final destination, and how late that was.
import ./journey { Leg }
import ./policy { NotInPolicy, Policy }

pub const minute = 60_000_000
pub const end_of_time = 1 << 60

// Microseconds since 1970 began. A long road can end beyond the last Moment.
pub type Instant = Int where -end_of_time <= it <= end_of_time

// Rounds down, so the result is negative if `end` is at all before `start`.
pub fn whole_minutes(start: Moment, end: Moment) -> Int { (end - start).micros().floor_div(minute) }

// Returns when the party reached its booked destination, or none if it never did. A party that was
// landed at another port arrives once it has covered the road to the booked one.
pub fn arrival(policy: Policy, leg: Leg) -> Instant? {
  claim if succeeds { result == arrival_due(policy, leg) }
  claim if fails NotInPolicy(entry) { needs(leg, entry) and policy.lacks(entry) }

  :sailed(sailings) = leg.traveled else return none
  landing = sailings[sailings.size - 1]
  onward = policy.road(landing.to_port, leg.last_crossing().to_port)
  landing.arrives.micros() + Int(onward.minutes) * minute
}

// Returns the delay against the booked arrival, or none if the party never arrived.
pub fn minutes_late(policy: Policy, leg: Leg) -> Size? {
  claim if succeeds {
    result == minutes_due(policy, leg) and is_delay(result, policy, leg)
  }

  claim if succeeds {
    every entry: NotInPolicy { not (needs(leg, entry) and policy.lacks(entry)) }
  }

  claim if fails NotInPolicy(entry) { needs(leg, entry) and policy.lacks(entry) }

  arrived = try arrival(policy, leg)
  max(arrived - leg.last_crossing().arrives.micros(), 0) / minute
}

// Whether the party was still on its way at this moment. Unlike the delay, this isn't rounded.
pub fn is_still_traveling(policy: Policy, leg: Leg, moment: Moment) -> Bool {
  arrival(policy, leg) is some(arrived) and moment.micros() < arrived
}

// The arrival takes the road from the last landing to the booked destination.
pub spec fn needs(leg: Leg, entry: NotInPolicy) -> Bool {
  leg.traveled is :sailed(sailings)
    and entry is :road(from_port, to_port)
    and from_port == sailings[sailings.size - 1].to_port
    and to_port == leg.booked[leg.booked.size - 1].to_port
}

// When the party reached its booked destination, in microseconds. It's none if the leg wasn't
// sailed, or the policy lacks the road.
pub spec fn arrival_due(policy: Policy, leg: Leg) -> Int? {
  :sailed(sailings) = leg.traveled else return none
  landing = sailings[sailings.size - 1]
  road = try policy.listed_road(landing.to_port, leg.booked[leg.booked.size - 1].to_port)
  landing.arrives.micros() + road.minutes * 60_000_000
}

// This is negative if the party was early.
spec fn micros_late(policy: Policy, leg: Leg) -> Int? {
  (try arrival_due(policy, leg)) - leg.booked[leg.booked.size - 1].arrives.micros()
}

// What `minutes_late` returns.
pub spec fn minutes_due(policy: Policy, leg: Leg) -> Size? {
  opaque
  max(try micros_late(policy, leg), 0) / 60_000_000
}

// Says the same without dividing.
pub spec fn is_delay(measured: Size?, policy: Policy, leg: Leg) -> Bool {
  if leg.traveled is not :sailed(_) { return measured is none }
  (some(minutes), some(late)) = (measured, micros_late(policy, leg)) else return false
  minutes * 60_000_000 <= max(late, 0) < (minutes + 1) * 60_000_000
}

// The party reached its booked destination after this moment, by however little.
pub spec fn arrives_after(policy: Policy, leg: Leg, moment: Moment) -> Bool {
  arrival_due(policy, leg) is some(arrived) and arrived > moment.micros()
}

// The party reached its booked destination at least this many minutes after it was promised to.
pub spec fn is_at_least(policy: Policy, leg: Leg, minutes: Int) -> Bool {
  micros_late(policy, leg) is some(late) and late >= minutes * 60_000_000
}
