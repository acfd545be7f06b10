#!/bin/sh
# Adds the library to another project, and calls it from there. It runs in an empty folder.
set -e

project=$(cd "$(dirname "$0")/.." && pwd)
stet new user tool empty > /dev/null
cd user
stet add "$project" ferry/crossing_award

cat > src/main.stet <<'END'
import json
import ferry/crossing_award { Crossing, Leg, NotInPolicy, Party, Policy, TooLarge }

const policy_json = `
  {"delay_bands": [], "pointless_return": {"min_delay_minutes": 90, "stay_lost_percent": 50}}
  `

fn main() {
  tables = json.decode_strict<Policy>(policy_json)
  crossing = Crossing {
    from_port: "Dover",
    to_port: "Calais",
    departs: Moment.from_seconds(0),
    arrives: Moment.from_seconds(7200),
    passage_fare: 99.5,
  }

  outward = Leg { booked: [crossing], traveled: :canceled }
  party = Party { reference: "A1", travelers: 2, outward }
  for award in crossing_award.assess_all(tables, [party]) { Console.print("{award.payable}") }

  foggy = Party { ..party, outward: Leg { ..outward, causes: ["fog"] } }
  _ = crossing_award.assess(tables, foggy) catch e {
    match e {
      NotInPolicy(missing) => Console.print("{missing}")
      TooLarge(_) => Console.print("too large")
    }
  }
}
END

cat > expected <<'END'
99.50
the policy doesn't list the cause fog
END
stet run src/main.stet > out
diff expected out
