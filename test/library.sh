#!/bin/sh
# Adds the library to another project, and calls it from there. It runs in an empty folder.
set -e

project=$(cd "$(dirname "$0")/.." && pwd)
stet new user tool empty > /dev/null
cd user
stet add "$project" ferry/crossing_award

cat > src/main.stet <<'END'
import json
import ferry/crossing_award {
  ByDate, Crossing, Leg, NotInPolicy, Party, Policy, Receipt, TooLarge, Undated,
}

const policy_json = `
  {"delay_bands": [], "pointless_return": {"min_delay_minutes": 90, "stay_lost_percent": 50}}
  `

fn main() {
  tables = json.decode_strict<Policy>(policy_json)
  crossing = Crossing {
    from_port: "Dover",
    to_port: "Calais",
    departs: Moment.from_seconds(0),
    arrives: Moment.from_seconds(7200),
    passage_fare: 99.5,
  }

  outward = Leg { booked: [crossing], traveled: :canceled }
  party = Party { reference: "A1", travelers: 2, outward }
  for award in crossing_award.assess_all(tables, [party]) { Console.print("{award.payable}") }

  foggy = Party { ..party, outward: Leg { ..outward, causes: ["fog"] } }
  _ = crossing_award.assess(tables, foggy) catch e {
    match e {
      NotInPolicy(missing) => Console.print("{missing}")
      TooLarge(_) => Console.print("too large")
      Undated(_) => Console.print("undated")
    }
  }

  dated = Policy { ..tables, by_date: ByDate { utc_offset_minutes: 60, night_minutes: 240 } }
  meal = Receipt { id: "R1", expense: :meals, amount: 9 }
  fed = Party { ..party, outward: Leg { ..outward, receipts: [meal] } }
  _ = crossing_award.assess(dated, fed) catch Undated(gap) { Console.print("{gap}") }
}
END

cat > expected <<'END'
99.50
the policy doesn't list the cause fog
receipt R1 has no date
END
stet run src/main.stet > out
diff expected out

# A sailing that's built in code can't earn a refund by leaving a field out.
cat > src/main.stet <<'END'
import json
import ferry/crossing_award { Cabin, Crossing, Leg, Party, Policy, Sailing }

const policy_json = `
  {"delay_bands": [], "pointless_return": {"min_delay_minutes": 90, "stay_lost_percent": 50},
   "cabin_values": {"inside": 100}}
  `

fn main() {
  (departs, arrives) = (Moment.from_seconds(0), Moment.from_seconds(7200))
  crossing = Crossing {
    from_port: "Dover",
    to_port: "Calais",
    departs,
    arrives,
    passage_fare: 100,
    cabin: Cabin { grade: "inside", fare: 50 },
    vehicle_fare: 80,
  }

  var ship = Sailing { replaces: [1], from_port: "Dover", to_port: "Calais", departs, arrives }
  for field in Env.args() {
    if field == "cabin_grade" { ship.cabin_grade = some(none) } else { ship.carried_vehicle = false }
  }

  outward = Leg { booked: [crossing], traveled: :sailed([ship]) }
  party = Party { reference: "A1", travelers: 2, outward }
  Console.print("{crossing_award.assess(json.decode_strict<Policy>(policy_json), party).payable}")
}
END

test "$(stet run src/main.stet -- cabin_grade carried_vehicle)" = 130.00
for only_field in cabin_grade carried_vehicle; do
  if stet run src/main.stet -- $only_field > out 2> err; then
    echo "a sailing with only $only_field was awarded $(cat out)"
    exit 1
  fi
  grep -F "doesn't meet its type's" err
done
