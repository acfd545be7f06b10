// Measures how late a party reached its final destination.
import ./journey { Leg }
import ./policy { NotInPolicy, Policy }

// Rounds down, so the result is negative if `end` is at all before `start`.
pub fn whole_minutes(start: Moment, end: Moment) -> Int {
  (end - start).micros().floor_div(60_000_000)
}

// Returns the delay against the booked arrival, or none if the party never arrived. A party that
// was landed at another port arrives once it has covered the road to the booked one.
pub fn minutes_late(policy: Policy, leg: Leg) -> Size? {
  claim if succeeds { is_delay(result, policy, leg) }
  claim if succeeds {
    every entry: NotInPolicy { not (needs(leg, entry) and policy.lacks(entry)) }
  }

  claim if fails NotInPolicy(entry) { needs(leg, entry) and policy.lacks(entry) }

  :sailed(sailings) = leg.traveled else return none
  landing = sailings[sailings.size - 1]
  promise = leg.last_crossing()
  onward = policy.road(landing.to_port, promise.to_port)
  max(whole_minutes(promise.arrives, landing.arrives) + onward.minutes, 0)
}

// Whether the party was still on its way at this moment. Unlike the delay, this isn't rounded.
pub fn is_still_traveling(policy: Policy, leg: Leg, moment: Moment) -> Bool {
  :sailed(sailings) = leg.traveled else return false
  landing = sailings[sailings.size - 1]
  onward = policy.road(landing.to_port, leg.last_crossing().to_port)
  moment - landing.arrives < 1m * onward.minutes
}

// The delay takes the road from the last landing to the booked destination.
pub spec fn needs(leg: Leg, entry: NotInPolicy) -> Bool {
  leg.traveled is :sailed(sailings)
    and entry is :road(from_port, to_port)
    and from_port == sailings[sailings.size - 1].to_port
    and to_port == leg.booked[leg.booked.size - 1].to_port
}

// Says what `minutes_late` returns, in microseconds and without dividing.
pub spec fn is_delay(measured: Size?, policy: Policy, leg: Leg) -> Bool {
  :sailed(sailings) = leg.traveled else return measured is none
  minutes = measured else return false
  landing = sailings[sailings.size - 1]
  promise = leg.booked[leg.booked.size - 1]
  road = policy.listed_road(landing.to_port, promise.to_port) else return false
  late = landing.arrives.micros() + road.minutes * 60_000_000 - promise.arrives.micros()
  minutes * 60_000_000 <= max(late, 0) < (minutes + 1) * 60_000_000
}

// The party reached its booked destination after this moment, by however little.
pub spec fn arrives_after(policy: Policy, leg: Leg, moment: Moment) -> Bool {
  :sailed(sailings) = leg.traveled else return false
  landing = sailings[sailings.size - 1]
  destination = leg.booked[leg.booked.size - 1].to_port
  road = policy.listed_road(landing.to_port, destination) else return false
  landing.arrives.micros() + road.minutes * 60_000_000 > moment.micros()
}

// The party reached its booked destination at least this many minutes after it was promised to.
pub spec fn is_at_least(policy: Policy, leg: Leg, minutes: Int) -> Bool {
  :sailed(sailings) = leg.traveled else return false
  landing = sailings[sailings.size - 1]
  promise = leg.booked[leg.booked.size - 1]
  road = policy.listed_road(landing.to_port, promise.to_port) else return false
  landing.arrives.micros() - promise.arrives.micros() >= (minutes - road.minutes) * 60_000_000
}
