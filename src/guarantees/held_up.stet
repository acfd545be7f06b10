// Proves that a booked stop never costs a party its hotel while it's waiting for its ship. Nothing
// here runs.
import ../journey { Leg }
import ../policy { ByDate }
import ../waits { Period, has_night, is_ashore, night_of }

// No booked stop counts against a hotel while the party is held up.
pub proof fn being_held_up_counts(wait: Period, leg: Leg, clock: ByDate, day: Int) {
  claim every time: Int {
    not is_held_up(wait, leg, time) or is_ashore(wait, leg, time)
  }

  claim has_night(wait, leg, clock, day)
    or night_of(clock, day).count(time => is_held_up(wait, leg, time))
      < clock.night_minutes * 60_000_000
}

// The party is ashore and waiting for a ship: on a canceled leg, or in
// place of the latest crossing that was due to leave.
spec fn is_held_up(wait: Period, leg: Leg, time: Int) -> Bool {
  if not wait.has(time) { return false }
  :sailed(ships) = leg.traveled else return leg.traveled is :canceled
  (every ship in ships { not (ship.departs.micros() <= time < ship.arrives.micros()) })
    and any ship in ships {
      time < ship.departs.micros()
        and any number in ship.replaces { is_latest_due(leg, number, time) }
    }
}

spec fn is_latest_due(leg: Leg, number: Int, time: Int) -> Bool {
  leg.booked.get(number - 1) is some(crossing)
    and crossing.departs.micros() <= time
    and not (leg.booked.get(number) is some(next) and next.departs.micros() <= time)
}
