// These tests run the real main on a simulated machine.
import server/scenarios { CommandResult, run_command }
import ./entries { leg_json, party_json, round_trip_json }
import ./journey { Cabin, Crossing, Leg, Receipt, Sailing, Voucher }
import ./samples {
  calais_dover, dated_policy, dover_calais, one_way, round_trip, sailed, sailing_of,
}

const policy_json: [u8] = embed "../examples/policy.json"
const parties_json: [u8] = embed "../examples/parties.json"
const statements: [u8] = embed "../examples/statements.txt"

const booked_json = `
  [{"from_port": "Dover", "to_port": "Calais", "passage_fare": 100,
    "departs": "2027-03-01T08:00:00Z", "arrives": "2027-03-01T11:00:00+01:00"}]
  `

// It lands an hour late at Dunkirk, which is 40 minutes from Calais.
const sailed_json = `
  {"sailed": [{"replaces": [1], "from_port": "Dover", "to_port": "Dunkirk",
    "departs": "2027-03-01T09:00:00Z", "arrives": "2027-03-01T12:00:00+01:00"}]}
  `

fn diverted_leg(more: Str = "") -> Text { leg_json(booked_json, sailed_json, more) }

fn canceled_leg(more: Str = "") -> Text { leg_json(booked_json, `"canceled"`, more) }

// A party with one leg, which has `more` fields.
fn diverted(reference: Str, more: Str = "") -> Text { party_json(reference, diverted_leg(more)) }

fn canceled(reference: Str, more: Str = "") -> Text { party_json(reference, canceled_leg(more)) }

fn text_of(example: [u8]) -> Text { example.utf8() else panic("the examples are text") }

fn with_tool(scene: fn()) { with_policy(policy_json, scene) }

// The command finds these tables in the file `policy`.
fn with_policy(tables: [u8], scene: fn()) {
  scenarios.run(main, autostart: false, files: [("policy", tables)], scene)
}

fn refused(message: Str) -> CommandResult {
  CommandResult { exit_code: 1, stderr: "crossing-award: {message}\n" }
}

test "each party's award is printed as JSON" with scenarios {
  award = `[{"reference":"A1","outward":{"minutes_late":100,"items":[`
    + `{"kind":"delay","about":{"fare":{"crossing":1,"part":"passage"}},"worth":25.00,"amount":25.00}]},`
    + `"total":25.00,"vouchers_accepted":0.00,"payable":25.00}]`
  with_tool(() => {
    expect run_command("--json policy -", input: "[{diverted("A1")}]")
      == CommandResult { stdout: json.pretty(award) + "\n" }
    expect run_command("--json policy -", input: "[]") == CommandResult { stdout: "[]\n" }
  })
}

test "the JSON of a round trip has its cuts, its verdict and its vouchers" with scenarios {
  crossing = Crossing { ..dover_calais(), vehicle_fare: 80 }
  outward = Leg {
    ..sailed(crossing, Sailing { ..sailing_of(crossing, 290m), to_port: "Dunkirk" }),
    causes: ["storm"],
    receipts: [Receipt { id: "M1", expense: :meals, amount: 45.5 }],
  }

  party = Party {
    ..round_trip(outward, Leg { booked: [calais_dover()], traveled: :unused }),
    vouchers: [
      Voucher { id: "V1", amount: 150, accepted: true },
      Voucher { id: "V2", amount: 20, accepted: false },
    ],
  }

  award = `
    [{"reference": "A1",
      "outward": {"minutes_late": 330, "items": [
        {"kind": "delay", "about": {"fare": {"crossing": 1, "part": "passage"}},
         "worth": 50.00, "amount": 0.00, "cut": "excused"},
        {"kind": "delay", "about": {"fare": {"crossing": 1, "part": "vehicle"}},
         "worth": 40.00, "amount": 0.00, "cut": "excused"},
        {"kind": "driving", "about": {"extra_km": 45}, "worth": 13.50, "amount": 13.50},
        {"kind": "meals", "about": {"receipt": "M1"},
         "worth": 45.50, "amount": 40.00, "cut": "over_limit"}]},
      "return_verdict": "stay_lost",
      "return": {"items": [
        {"kind": "pointless_return", "about": {"fare": {"crossing": 1, "part": "passage"}},
         "worth": 80.00, "amount": 80.00}]},
      "total": 133.50, "vouchers_accepted": 150.00, "payable": 0.00}]
    `
  with_tool(() => {
    expect run_command("--json policy -", input: json.encode([party]))
      == CommandResult { stdout: json.pretty(award) + "\n" }
  })
}

test "the example's statements" with scenarios {
  with_tool(() => {
    expect run_command("policy -", input: text_of(parties_json))
      == CommandResult { stdout: text_of(statements) }
  })
}

const dated_policy_json: [u8] = embed "../examples/by_date/policy.json"
const dated_parties_json: [u8] = embed "../examples/by_date/parties.json"
const dated_statements: [u8] = embed "../examples/by_date/statements.txt"

test "the example by date" with scenarios {
  with_policy(dated_policy_json, () => {
    input = text_of(dated_parties_json)
    expect run_command("policy -", input: input)
      == CommandResult { stdout: text_of(dated_statements) }
    expect run_command("--json policy -", input: input).stdout.contains(`"cut": "outside_wait"`)
  })
}

test "a reference can't forge a row of a statement" with scenarios {
  forged = diverted("A1\n  Payable 999.00")
  with_tool(() => {
    expect not run_command("policy -", input: "[{forged}]").stdout.contains("\n  Payable 999")
  })
}

test "one bad party is named, and no award is printed" with scenarios {
  lost = diverted("B2").replace("Dunkirk", "Ostend")
  with_tool(() => {
    expect run_command("policy -", input: "[{diverted("A1")}, {lost}]")
      == refused("party B2: the policy has no road between Ostend and Calais")
    expect run_command("policy -", input: "[{diverted("A1")}, {diverted("A1")}]")
      == refused("party A1: it's listed twice")
  })
}

test "a cause or a grade that the policy lacks is named" with scenarios {
  foggy = diverted("A1", `"causes": ["fog"], `)
  slung = diverted("A1")
    .replace(`"passage_fare"`, `"cabin": {"grade": "hammock", "fare": 5}, "passage_fare"`)
    .replace(`"replaces"`, `"cabin_grade": null, "replaces"`)
  with_tool(() => {
    expect run_command("policy -", input: "[{foggy}]")
      == refused("party A1: the policy doesn't list the cause fog")
    expect run_command("policy -", input: "[{slung}]")
      == refused("party A1: the policy has no value for the cabin grade hammock")
  })
}

test "the grade of a canceled cabin has to be in the policy too" with scenarios {
  crossing = Crossing { ..dover_calais(), cabin: Cabin { grade: "hammock", fare: 30 } }
  party = one_way(Leg { booked: [crossing], traveled: :canceled })
  with_tool(() => {
    expect run_command("policy -", input: json.encode([party]))
      == refused("party A1: the policy has no value for the cabin grade hammock")
  })
}

test "a misspelled field is refused" with scenarios {
  misspelled = party_json("A1", diverted_leg(), `"retrun": null, `)
  with_tool(() => {
    expect run_command("policy -", input: "[{misspelled}]")
      == refused(`parties: "[0]": line 1: retrun isn't allowed here. Did you mean return?`)
  })
}

test "a file that can't be read exits with 2" with scenarios {
  with_tool(() => {
    expect run_command("policy x")
      == CommandResult { exit_code: 2, stderr: "crossing-award: \"x\": no such file or folder\n" }
  })
}

test "damaged input is refused or assessed, and never panics" (position: u16, new_byte: u8?) {
  var input = copy parties_json
  index = Int(position) % input.size
  if new_byte is some(byte) { input[index] = byte } else { input.truncate(index) }
  parties = json.decode_strict<List<Party>>(input) catch _ { return }
  tables = json.decode_strict<Policy>(policy_json)
  awards = compensation.assess_all(tables, parties) catch _ { return }
  expect awards.all(award => statement.write(award).contains("Payable"))
}

type Damage = latin_1 | stray_tail | cut_short | overlong | surrogate

fn Damage.bytes(self) -> List<u8> {
  match self {
    :latin_1 => [0xf8]
    :stray_tail => [0x80]
    :cut_short => [0xe2, 0x82]
    :overlong => [0xc0, 0x8a]
    :surrogate => [0xed, 0xa0, 0x80]
  }
}

// Only the first of these ends a line, as in a syntax error's count.
table Letter      | spelled: Str {
  line_feed       | "\n"
  carriage_return | "\r"
  line_separator  | "\u{2028}"
  accent          | "ø"
}

test "bytes that aren't UTF-8 are refused with the line of the first, wherever they are" (
  is_policy: Bool,
  position: u16,
  letters: List<Letter>,
  damage: Damage,
  is_last: Bool,
) with scenarios {
  example = if is_policy { policy_json } else { parties_json }
  at = Int(position) % (example.size + 1)
  before = concat([example[..at], letters.map(letter => letter.spelled).join("")])
  after: List<u8> = if is_last { [] } else { concat([example[at..], damage.bytes()]) }
  (arguments, what) = if is_policy { ("bad -", "policy") } else { ("policy bad", "parties") }
  files = [("policy", policy_json), ("bad", concat([before, damage.bytes(), after])[..])]
  scenarios.run(main, autostart: false, files: files, () => {
    line = before.split('\n').count()
    expect run_command(arguments, input: "[]")
      == refused("{what}: must be JSON in UTF-8, but has a bad byte at line {line}")
  })
}

// A party of two whose one crossing was booked with a cabin for 50 and a car for 80, and ran on
// time.
fn with_cabin_and_car(provided: Str) -> Text {
  booked = `"cabin": {"grade": "inside", "fare": 50}, "vehicle_fare": 80, "passage_fare"`
  diverted("A1")
    .replace(`"passage_fare"`, booked)
    .replace(`"replaces"`, provided + `"replaces"`)
    .replace("Dunkirk", "Calais")
    .replace("T09:00", "T08:00")
    .replace("T12:00", "T11:00")
}

const no_cabin_grade = "has a sailing with no cabin_grade, though a cabin was booked"
const no_carried_vehicle = "has a sailing with no carried_vehicle, though a vehicle was booked"

test "a sailing that leaves out a booked cabin or vehicle is refused" with scenarios {
  (provided, reason) = each(
    ("", no_cabin_grade),
    (`"carried_vehicle": true, `, no_cabin_grade),
    (`"cabin_grade": "inside", `, no_carried_vehicle),
  )

  with_tool(() => {
    expect run_command("policy -", input: "[{with_cabin_and_car(provided)}]")
      == refused(`parties: "[0].outward": ` + reason)
  })
}

test "a null cabin_grade says that the party had no cabin" with scenarios {
  no_cabin = with_cabin_and_car(`"cabin_grade": null, "carried_vehicle": true, `)
  on_foot = with_cabin_and_car("")
    .replace("A1", "A2")
    .replace(`"vehicle_fare": 80, `, "")
    .replace(`"cabin": {"grade": "inside", "fare": 50}, `, "")
  printed = """
    Party A1
      Outward: on time
        Lesser or no cabin: crossing 1, cabin fare       50.00
      Total                                              50.00
      Less vouchers accepted                              0.00
      Payable                                            50.00

    Party A2
      Outward: on time
      Total                                               0.00
      Less vouchers accepted                              0.00
      Payable                                             0.00

    """
  with_tool(() => {
    expect run_command("policy -", input: "[{no_cabin}, {on_foot}]")
      == CommandResult { stdout: printed }
  })
}

test "a booking that's entered again in another spelling is refused" with scenarios {
  parties = [canceled("DC-2207"), canceled("B2"), canceled("dc-2207 ")].join(", ")
  with_tool(() => {
    expect run_command("policy -", input: "[{parties}]")
      == refused("party dc-2207 : it's listed twice")
  })
}

test "a space inside keeps ids apart, and two parties may use one receipt id" with scenarios {
  first = `{"id": "r 1", "expense": "meals", "amount": 9}`
  second = `{"id": "R1", "expense": "meals", "amount": 6}`
  parties = [
    canceled("ab 1", `"receipts": [` + "{first}, {second}], "),
    canceled("AB1", `"receipts": [` + "{second}], "),
  ].join(", ")
  printed = """
    Party ab 1
      Outward: not completed
        Canceled: crossing 1, passage fare              100.00
        Meals: receipt r 1                                9.00
        Meals: receipt R1                                 6.00
      Total                                             115.00
      Less vouchers accepted                              0.00
      Payable                                           115.00

    Party AB1
      Outward: not completed
        Canceled: crossing 1, passage fare              100.00
        Meals: receipt R1                                 6.00
      Total                                             106.00
      Less vouchers accepted                              0.00
      Payable                                           106.00

    """
  with_tool(() => {
    expect run_command("policy -", input: "[{parties}]") == CommandResult { stdout: printed }
  })
}

fn blaming(reference: Str, causes: [Text]) -> Text {
  canceled(reference, `"causes": ` + "{json.encode(causes)}, ")
}

test "every refused party is named, in order, with the first of its faults" with scenarios {
  parties = [
    blaming("A1", ["fog", "ice"]),
    canceled("B2"),
    blaming("C3", ["ice"]),
    canceled("a1"),
    blaming("A1", ["ice"]),
    blaming("D\n4", ["fog"]),
  ].join(", ")
  stderr = """
    crossing-award: party A1: the policy doesn't list the cause fog
    crossing-award: party C3: the policy doesn't list the cause ice
    crossing-award: party a1: it's listed twice
    crossing-award: party A1: it's listed twice
    crossing-award: party D\\x0a4: the policy doesn't list the cause fog

    """
  with_tool(() => {
    expect run_command(each("policy -", "--json policy -"), input: "[{parties}]")
      == CommandResult { exit_code: 1, stderr }
  })
}

test "input that can't be read as parties stops at its first fault" with scenarios {
  parties = [blaming("B2", ["fog"]), with_cabin_and_car(""), with_cabin_and_car("")].join(", ")
  with_tool(() => {
    expect run_command("policy -", input: "[{parties}]")
      == refused(`parties: "[1].outward": ` + no_cabin_grade)
  })
}

type Booking = a | b | c

table Slip | field: Str            | reason: Str? {
  no_slip  | ""                    | none
  fog      | `"causes": ["fog"], ` | "the policy doesn't list the cause fog"
  ice      | `"causes": ["ice"], ` | "the policy doesn't list the cause ice"
}

type Batch = List<(Booking, Bool, Slip)> where it.size <= 6

test "the parties that are refused are named, and no other" (batch: Batch) with scenarios {
  var parties = List<Text>(), stderr = ""
  for at, (booking, is_retyped, slip) in batch {
    reference = if is_retyped { " {booking.name.upper_ascii()}" } else { Text(booking.name) }
    parties.push(canceled(reference, slip.field))
    is_repeat = batch[..at].any(earlier => earlier.0 == booking)
    reason = (if is_repeat { some("it's listed twice") } else { slip.reason }) else continue
    stderr.add("crossing-award: party {reference}: {reason}\n")
  }

  with_tool(() => {
    run = run_command("policy -", input: "[{parties.join(", ")}]")
    if stderr.is_empty() {
      expect run.exit_code == 0 and run.stderr == "" and run.stdout.count("Payable") == batch.size
    } else {
      expect run == CommandResult { exit_code: 1, stderr }
    }
  })
}

test "parties that lack a date are listed with the others that are refused" with scenarios {
  meal = `"receipts": [{"id": "R1", "expense": "meals", "amount": 9}], `
  dated_meal = meal.replace(": 9", `: 9, "date": "2027-03-01"`)
  parties = [
    canceled("A1", meal),
    blaming("B2", ["fog"]),
    canceled("C3", dated_meal),
    canceled("D4", dated_meal + `"waited_until": "2027-03-01T11:00:00Z", `),
    round_trip_json("E5", canceled_leg(), canceled_leg(dated_meal).replace("03-01", "03-05")),
  ].join(", ")
  stderr = """
    crossing-award: party A1: receipt R1 has no date
    crossing-award: party B2: the policy doesn't list the cause fog
    crossing-award: party C3: the outward leg has no waited_until
    crossing-award: party E5: the return leg has no waited_until

    """
  with_policy(json.encode(dated_policy()), () => {
    expect run_command("policy -", input: "[{parties}]") == CommandResult { exit_code: 1, stderr }
  })
}

test "an outward wait that outlasts the return's sailing is a fault in reading" with scenarios {
  outward = canceled_leg(`"waited_until": "2027-03-03T10:00:00+01:00", `)
  party = round_trip_json("A1", outward, diverted_leg().replace("03-01", "03-03"))
  tables = each(text_of(policy_json), json.encode(dated_policy()))
  with_policy(tables, () => {
    expect run_command("policy -", input: "[{party}]").exit_code == 0
    expect run_command("policy -", input: "[{party.replace("10:00:00+", "10:00:01+")}]")
      == refused(`parties: "[0]": the outward leg's waited_until is after the return sailed`)
  })
}

fn policy_with_least(amount: Str) -> Text {
  text_of(policy_json).replace(`"causes"`, `"min_delay_refund": ` + amount + `, "causes"`)
}

test "a least refund is the delay's worth, on a statement and in the JSON" with scenarios {
  outward = diverted_leg(`"causes": ["storm"], `)
  back = diverted_leg().replace("03-01", "03-08")
  vouchers = `"vouchers": [{"id": "V1", "amount": 4, "accepted": true}], `
  party = round_trip_json("A1", outward, back, vouchers).replace(": 100", ": 24")
  printed = """
    Party A1
      Outward: 100 minutes late
        Delay: crossing 1, passage fare                   0.00  of 10.00, excused by the cause
      Return: 100 minutes late
        Delay: crossing 1, passage fare                  10.00
      Total                                              10.00
      Less vouchers accepted                              4.00
      Payable                                             6.00

    """
  with_policy(policy_with_least("5"), () => {
    expect run_command("policy -", input: "[{party}]") == CommandResult { stdout: printed }
    expect run_command("--json policy -", input: "[{party}]").stdout.count(`"worth": 10.00`) == 2
  })
}

test "a min_delay_refund that isn't an amount is refused" with scenarios {
  tables = policy_with_least(each("-1", "5.001", "true"))
  with_policy(tables, () => {
    run = run_command("policy -", input: "[{diverted("A1")}]")
    expect run.exit_code == 1 and run.stdout == "" and run.stderr.contains("min_delay_refund")
  })
}

// Both crossings were sailed, and the second ship is half an hour late.
const connection_json = `
  {"booked": [
    {"from_port": "Dover", "to_port": "Calais", "passage_fare": 100,
     "departs": "2027-03-01T08:00:00Z", "arrives": "2027-03-01T09:30:00Z"},
    {"from_port": "Calais", "to_port": "Rosslare", "passage_fare": 70,
     "cabin": {"grade": "inside", "fare": 50}, "vehicle_fare": 80,
     "departs": "2027-03-01T12:00:00Z", "arrives": "2027-03-02T12:00:00Z"}],
   "traveled": {"sailed": [
    {"replaces": [1], "from_port": "Dover", "to_port": "Calais",
     "departs": "2027-03-01T08:00:00Z", "arrives": "2027-03-01T09:30:00Z"},
    {"replaces": [2], "from_port": "Calais", "to_port": "Rosslare",
     "cabin_grade": "inside", "carried_vehicle": true,
     "departs": "2027-03-01T12:30:00Z", "arrives": "2027-03-02T12:30:00Z"}]}}
  `

const wrong_replaces = "has a sailing whose replaces leaves out the crossing between its ports"

test "a slip in replaces is refused, and doesn't refund a crossing that was sailed" with scenarios {
  slipped = connection_json.replace("[2]", "[1]")
  trip = round_trip_json("B2", canceled_leg(), slipped.replace("2027", "2028"))
  with_tool(() => {
    expect run_command("policy -", input: "[{party_json("B2", slipped)}]")
      == refused(`parties: "[0].outward": ` + wrong_replaces)
    expect run_command("policy -", input: "[{diverted("A1")}, {trip}]")
      == refused(`parties: "[1].return": ` + wrong_replaces)
    expect run_command("--json policy -", input: "[{party_json("B2", connection_json)}]").stdout
      .contains(`"total": 0.00`)
  })
}
