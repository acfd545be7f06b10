// A policy, and short ways to write a journey, for the other tests.
import json
import time
import ./journey { Cabin, Crossing, Leg, Party, Replaced, Sailing }
import ./policy { ByDate, Policy }

const policy_json: [u8] = embed "../examples/policy.json"

pub fn sample_policy() -> Policy { json.decode_strict<Policy>(policy_json) }

pub fn at(timestamp: Str) -> Moment { time.parse(timestamp) else panic("a test's time is valid") }

// The line's clock is an hour ahead of UTC.
pub fn dated_policy() -> Policy {
  Policy { ..sample_policy(), by_date: ByDate { utc_offset_minutes: 60, night_minutes: 240 } }
}

// A date in March 2027.
pub fn on(day: Int) -> time.Date {
  time.Date.of(2027, 3, day) else panic("a test's date is valid")
}

// A time on the clock of `dated_policy`.
pub fn march(day: Int, since_midnight: Duration) -> Moment {
  on(day).start_of_day() + since_midnight - 1h
}

// Takes two hours.
pub fn dover_calais() -> Crossing {
  Crossing {
    from_port: "Dover",
    to_port: "Calais",
    departs: at("2027-03-01T08:00:00Z"),
    arrives: at("2027-03-01T11:00:00+01:00"),
    passage_fare: 100,
  }
}

// From Dover to Calais, at another time.
pub fn crossing_at(departs: Moment, length: Duration = 90m) -> Crossing {
  Crossing { ..dover_calais(), departs, arrives: departs + length }
}

pub fn with_cabin(crossing: Crossing) -> Crossing {
  Crossing { ..crossing, cabin: Cabin { grade: "outside", fare: 90 } }
}

pub fn with_car(crossing: Crossing) -> Crossing { Crossing { ..crossing, vehicle_fare: 60 } }

// Leaves ten hours after `dover_calais` arrives.
pub fn calais_dover() -> Crossing {
  Crossing {
    from_port: "Calais",
    to_port: "Dover",
    departs: at("2027-03-01T21:00:00+01:00"),
    arrives: at("2027-03-01T22:00:00Z"),
    passage_fare: 80,
  }
}

// Connects with `dover_calais`, for a trip of 22 hours.
pub fn calais_rosslare() -> Crossing {
  Crossing {
    from_port: "Calais",
    to_port: "Rosslare",
    departs: at("2027-03-01T14:00:00+01:00"),
    arrives: at("2027-03-02T06:00:00Z"),
    passage_fare: 200,
  }
}

// The booked crossing, sailed as promised but for the delay.
pub fn sailing_of(
  crossing: Crossing,
  late: Duration = 0s,
  take replaces: Replaced = [1],
) -> Sailing {
  Sailing {
    replaces,
    from_port: crossing.from_port,
    to_port: crossing.to_port,
    departs: crossing.departs + late,
    arrives: crossing.arrives + late,
    cabin_grade: some(crossing.cabin?.grade),
    carried_vehicle: crossing.vehicle_fare is not none,
  }
}

// A ship from Dover to Calais, whatever was booked.
pub fn ship_at(departs: Moment, length: Duration, take replaces: Replaced = [1]) -> Sailing {
  sailing_of(crossing_at(departs, length), replaces: replaces)
}

pub fn sailed(crossing: Crossing, sailing: Sailing) -> Leg {
  Leg { booked: [crossing], traveled: :sailed([sailing]) }
}

pub fn delayed(crossing: Crossing, late: Duration) -> Leg {
  sailed(crossing, sailing_of(crossing, late))
}

pub fn one_way(outward: Leg) -> Party { Party { reference: "A1", travelers: 2, outward } }

pub fn round_trip(outward: Leg, return_leg: Leg) -> Party {
  Party { ..one_way(outward), return_leg }
}
