// A leg that can't have happened is refused as it's read.
import ./compensation { Refusal, assess, assess_all }
import ./entries { leg_json, party_json, round_trip_json }
import ./samples { dover_calais, march, one_way, sailing_of, sample_policy }
import ./worlds { Few, World, is_sound }

const booked_json = `
  [{"from_port": "A", "to_port": "B", "passage_fare": 10,
    "departs": "2027-03-01T08:00:00Z", "arrives": "2027-03-01T09:00:00Z"},
   {"from_port": "B", "to_port": "C", "passage_fare": 20,
    "departs": "2027-03-01T10:00:00Z", "arrives": "2027-03-01T11:00:00Z"}]
  `

const sailed_json = `
  {"sailed": [
    {"replaces": [1], "from_port": "A", "to_port": "B",
     "departs": "2027-03-01T12:00:00Z", "arrives": "2027-03-01T13:00:00Z"},
    {"replaces": [2], "from_port": "B", "to_port": "C",
     "departs": "2027-03-01T14:00:00Z", "arrives": "2027-03-01T15:00:00Z"}]}
  `

fn sailed_leg(more: Str = "") -> Text { leg_json(booked_json, sailed_json, more) }

fn refusal(right: Str, wrong: Str) -> Text {
  _ = json.decode_strict<Leg>(sailed_leg().replace(right, wrong)) catch e { return "{e}" }
  "accepted"
}

expect json.decode_strict<Leg>(sailed_leg()).booked.size == 2
expect refusal("T09:00:00Z", "T09:00:00+01:00").contains("must arrive after it departs")
expect refusal("T15:00", "T13:30").contains("must arrive after it departs")
expect refusal("T10:00", "T08:30").contains("must be in order of time")
expect refusal("T14:00", "T12:30").contains("must be in order of time")
expect refusal("T09:00:00Z", "T09:00:00").contains("booked[0].arrives")
expect refusal("[2]", "[3]").contains("replaces a crossing that wasn't booked")
expect refusal("[2]", "[0]").contains("replaces[0]")
expect refusal("[2]", "[]").contains("must name a booked crossing")
expect refusal(": 10", ": -10").contains("can't be negative")
expect refusal(": 10", ": 10.001").contains("passage_fare")
expect refusal(`"A"`, `" "`).contains("can't be blank")

fn receipt_refusal(fields: Str) -> Text {
  refusal(`"traveled"`, `"receipts": [{"id": "r1", "amount": 9, ` + fields + `}], "traveled"`)
}

test "a receipt's date has to exist" {
  dated = `"date": "2028-02-29", "expense": ` + json.quote(each(Expense.all).name)
  expect receipt_refusal(dated) == "accepted"
  wrong = each("2027-02-29", "2027-3-1", "2027-03-01T00:00:00Z", "")
  expect receipt_refusal(dated.replace("2028-02-29", wrong)).contains("receipts[0].date")
}

test "only lodging has nights, and it has from 1 to 31" {
  expect receipt_refusal(`"expense": "lodging", "nights": ` + each("1", "31")) == "accepted"
  expect receipt_refusal(`"expense": "lodging", "nights": ` + each("0", "32")).contains("nights")
  expect receipt_refusal(`"nights": 1, "expense": ` + each(`"meals"`, `"transport"`))
    .contains("has nights, though it isn't for lodging")
}

test "only a canceled leg has waited_until" {
  waited = `"waited_until": "2027-03-01T12:00:00Z", `
  canceled = leg_json(booked_json, `"canceled"`, waited)
  expect json.decode_strict<Leg>(canceled).waited_until is not none

  other = leg_json(booked_json, each(sailed_json, `"unused"`), waited)
  expect json.decode_strict<Leg>(other) fails json.Error(e)
    and "{e}".contains("has waited_until, though it wasn't canceled")
}

fn with_return(back: Str) -> Text { round_trip_json("X", sailed_leg(), back) }

test "a return can't leave before the outward leg arrives, as booked or as traveled" {
  next_day = sailed_leg().replace("03-01", "03-02")
  expect json.decode_strict<Party>(with_return(next_day)).return_leg is not none

  too_early = next_day.replace(each("03-02T08", "03-02T12"), "03-01T10")
  expect json.decode_strict<Party>(with_return(too_early)) fails json.Error { .. }
}

// The outward leg was canceled. The return was booked for 08:00 on the next day.
fn waited_json(waited_until: Str, back: Str) -> Text {
  outward = leg_json(booked_json, `"canceled"`, `"waited_until": ` + "{json.quote(waited_until)}, ")
  round_trip_json("X", outward, back.replace("03-01", "03-02"))
}

test "a party can wait to go out until the first ship of its return really leaves" {
  in_time = each("2027-03-02T09:00:00Z", "2027-03-02T12:00:00Z", "2027-03-02T13:00:00+01:00")
  expect json.decode_strict<Party>(waited_json(in_time, sailed_leg())) succeeds

  too_late = each("2027-03-02T12:00:00.001Z", "2027-03-02T11:00:01-01:00", "9999-03-02T12:00:00Z")
  expect json.decode_strict<Party>(waited_json(too_late, sailed_leg())) fails json.Error(e)
    and "{e}".contains("waited_until is after the return sailed")
}

test "a return that sailed early ends the outward wait early" {
  early = sailed_leg().replace("T12:00", "T06:00")
  expect json.decode_strict<Party>(waited_json("2027-03-02T07:00:00Z", early)) fails json.Error(e)
    and "{e}".contains("waited_until is after the return sailed")
}

test "a return that wasn't sailed sets no limit to the outward wait" {
  back = leg_json(booked_json, each(`"canceled"`, `"unused"`))
  expect json.decode_strict<Party>(waited_json("2027-03-09T08:00:00Z", back)) succeeds
}

test "a receipt can't be listed twice, even on different legs" {
  spent = `"receipts": [{"id": "r1", "expense": "meals", "amount": 9}], `
  again = spent.replace("r1", each("r1", "r1 ", `\tR1`))
  back = sailed_leg(again).replace("03-01", "03-02")
  trip = round_trip_json("X", sailed_leg(spent), back)
  _ = json.decode_strict<Party>(trip) catch e {
    expect "{e}".contains("lists a receipt twice")
    return
  }

  panic("the receipt was accepted twice")
}

fn party_with(vouchers: Str) -> Party {
  json.decode_strict<Party>(party_json("X", sailed_leg(), `"vouchers": ` + "[{vouchers}], "))
}

test "a voucher can't be listed twice" {
  voucher = `{"id": "v1", "amount": 9, "accepted": true}`
  expect party_with("{voucher}, {voucher.replace("v1", "v2")}").vouchers.size == 2
  again = voucher.replace("v1", each("v1", "V1"))
  expect party_with("{voucher}, {again}") fails json.Error(e)
    and "{e}".contains("lists a voucher twice")
}

test "carried_vehicle can't be null" {
  expect refusal("[2]", `[2], "carried_vehicle": null`).contains("carried_vehicle")
}

test "a direct ship on the return has to account for all that was booked, even for free" {
  (extra, field) = each(
    (`"vehicle_fare": 80`, "carried_vehicle"),
    (`"vehicle_fare": 0`, "carried_vehicle"),
    (`"cabin": {"grade": "inside", "fare": 0}`, "cabin_grade"),
  )

  back = sailed_leg().replace("03-01", "03-02").replace(": 20", ": 20, {extra}")
  direct = back.replace("[2]", `[2], "cabin_grade": null, "carried_vehicle": true`)
  expect json.decode_strict<Party>(with_return(direct)) succeeds
  expect json.decode_strict<Party>(with_return(direct.replace("[1]", "[1, 2]"))) fails json.Error(e)
    and e.path == "return"
    and "{e}".contains(field)
}

type Field = cabin_grade | carried_vehicle

test "a ship may leave a field out only where it wasn't booked, and it then means no" (
  world: World,
) {
  var said_no = world
  (title, field) = (each("outward", "return"), each(Field.all))
  edit way = if title == "outward" { said_no.out } else { said_no.back else return }
  drawn = copy way
  :sailed(ships) = edit way.fate else return
  at = each(0..3) % ships.size
  replaced = drawn.numbers(ships[at]).map(number => drawn.tickets[number - 1])
  was_booked = match field {
    :cabin_grade => {
      ships[at].grade = none
      replaced.any(ticket => ticket.cabin is not none)
    }
    :carried_vehicle => {
      ships[at].has_car = false
      replaced.any(ticket => ticket.car is not none)
    }
  }

  var entered = json.parse(json.encode(said_no.party())).tree()
  expect entered.remove_at([title, "traveled", "sailed", "{at}", field.name]) is not none
  if was_booked {
    expect json.decode_strict<Party>(entered.json()) fails json.Error(e)
      and e.path == title
      and "{e}".contains(field.name)
  } else {
    expect assess(world.policy(), json.decode_strict<Party>(entered.json()))
      == assess(world.policy(), said_no.party())
  }
}

type End = here | there
type Ends = List<(End, End)> where 1 <= it.size <= 3
type Entered = List<(End, End, Few, Few?)> where 1 <= it.size <= 3

fn hop(at: Int, start: End, end: End) -> Crossing {
  departs = march(1, 2h * at)
  Crossing {
    from_port: start.name,
    to_port: end.name,
    departs,
    arrives: departs + 1h,
    passage_fare: 9,
  }
}

test "a leg is refused exactly when a ship has the ports of a crossing that nothing replaces" (
  tickets: Ends,
  entered: Entered,
  days_late: Few?,
) {
  booked = List.filled_by(tickets.size, at => hop(at, tickets[at].0, tickets[at].1))
  var ships = List<Sailing>()
  for at, (start, end, first, second) in entered {
    ships.push(Sailing {
      ..sailing_of(hop(at, start, end), 24h * (days_late else 0)),
      replaces: [some(first), second].filter_map(
        number => number.map(it => CrossingNumber(min(it, booked.size)))
      ),
    })
  }

  leg = leg_json(json.encode(booked), `{"sailed": ` + json.encode(ships) + "}")
  if is_sound(booked, ships) {
    expect json.decode_strict<Leg>(leg) succeeds
  } else {
    expect json.decode_strict<Leg>(leg) fails json.Error(e) and "{e}".contains("replaces")
  }
}

// Pieces of an id that could be typed for each other.
table Slip       | one: Str | other: Str {
  first_letter   | "a"      | "A"
  last_letter    | "z"      | "Z"
  below_letters  | "`"      | "@"
  above_letters  | "\{"     | "["
  accent         | "é"      | "É"
  space          | " "      | ""
  tab            | "\t"     | ""
  space_or_tab   | " "      | "\t"
  line_break     | "\n"     | ""
  no_break_space | "\u{a0}" | ""
}

type Slips = List<(Slip, Bool)> where it.size <= 2

fn spelled(slips: Slips, is_retyped: Bool) -> Text {
  slips
    .map(((slip, is_made)) => if is_made and is_retyped { slip.other } else { slip.one })
    .join("")
}

// The owner's rule, a byte at a time. It doesn't use `id_key`.
fn model_id(id: Str) -> List<u8> {
  var bytes = copy id.bytes
  while bytes.first() is some(' ' | '\t') { _ = bytes.remove(0) }
  while bytes.last() is some(' ' | '\t') { _ = bytes.pop() }
  bytes.map(byte => if byte is 'a'..='z' { byte - 32 } else { byte })
}

test "two ids are refused as a repeat exactly when they're the same, and are kept as entered" (
  before: Slips,
  after: Slips,
) {
  first: Name = "{spelled(before, false)}7{spelled(after, false)}"
  second: Name = "{spelled(before, true)}7{spelled(after, true)}"
  leg = Leg { booked: [dover_calais()], traveled: :canceled }
  parties = [first, second].map(reference => Party { ..one_way(leg), reference })

  receipts = ["#1", "#2"].map(id => Receipt { id, expense: :meals, amount: 9 })
  vouchers = ["#1", "#2"].map(id => Voucher { id, amount: 9, accepted: true })
  party = each(one_way(Leg { ..leg, receipts }), Party { ..one_way(leg), vouchers })
  entered =
    json.encode(party).replace(`"#1"`, json.quote(first)).replace(`"#2"`, json.quote(second))

  if model_id(first) == model_id(second) {
    expect assess_all(sample_policy(), parties) fails Refusal(refusal)
      and refusal == Refusal { reference: second, reason: :listed_twice }
    expect json.decode_strict<Party>(entered) fails json.Error(e) and "{e}".contains("twice")
  } else {
    expect assess_all(sample_policy(), parties).map(award => award.reference) == [first, second]
    expect json.encode(json.decode_strict<Party>(entered)) == entered
  }
}
