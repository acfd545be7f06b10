// Compares whole awards with a slow, plain model of the rules, which calls none of the library.
import ./compensation { LegAward, assess }
import ./item { Cut, Kind }
import ./journey { Expense, Leg, Party, Sailing }
import ./pointless { Verdict }
import ./policy { NotInPolicy, Policy, Road }
import ./samples { sailing_of }
import ./worlds { Entry, Hop, Port, Ship, Start, Way, World }

// An item, in cents.
data Line { worth: Int, amount: Int, cut: Cut? }

// A leg's items, by kind and subject.
type Lines = Map<Text, Line>

fn line_for(worth: Int, is_waived: Bool) -> Line {
  if is_waived {
    Line { worth, amount: 0, cut: :excused }
  } else {
    Line { worth, amount: worth, cut: none }
  }
}

fn rounded(cents: Int, part: Int, whole: Int) -> Int { (2 * cents * part + whole) / (2 * whole) }

fn km_between(a: Port, b: Port) -> Int { (a.km - b.km).abs() }

fn wait_of(hop: Hop) -> Int { hop.wait?.seconds else 0 }

fn ships_of(way: Way) -> List<Ship> {
  if way.fate is :sailed(ships) { ships } else { [] }
}

fn is_excused(world: World, way: Way, kind: Kind) -> Bool {
  way.causes.size > 0
    and (not way.causes.has(:storm) or world.storm_excuses.has(kind))
    and (not way.causes.has(:strike) or world.strike_excuses.has(kind))
}

fn seconds_late(way: Way, start: Start) -> Int? {
  ships = ships_of(way)
  last = try ships.last()
  road_seconds = 120 * km_between(last.hop.end, way.tickets[way.tickets.size - 1].hop.end)
  arrived = start.traveled + ships.sum(ship => ship.hop.seconds()) + road_seconds
  max(arrived - start.booked - way.tickets.sum(ticket => ticket.hop.seconds()), 0)
}

fn model_delay(way: Way, start: Start) -> Int? { (try seconds_late(way, start)) / 60 }

fn model_verdict(world: World, back: Way) -> Verdict {
  if world.out.fate is :canceled { return :outward_canceled }
  seconds = seconds_late(world.out, Start { booked: 0, traveled: 0 }) else return :still_useful
  if seconds > wait_of(back.tickets[0].hop) { return :return_missed }
  (late, stay) = (seconds / 60, wait_of(back.tickets[0].hop) / 60)
  is_spoiled = late >= world.spoiling_delay.minutes()
    and 100 * (stay - late) <= (100 - world.spoiling_percent) * stay
  if is_spoiled { :stay_lost } else { :still_useful }
}

fn was_to_carry(way: Way, ship: Ship) -> Bool {
  way.numbers(ship).any(number => way.tickets[number - 1].car is not none)
}

fn carried(way: Way, ship: Ship) -> Bool { was_to_carry(way, ship) and ship.has_car }

fn is_left_behind_after(way: Way, ship: Ship, was_left_behind: Bool) -> Bool {
  if was_to_carry(way, ship) { not ship.has_car } else { was_left_behind }
}

// Whether the way back begins with the car left behind.
fn World.leaves_car_behind(self) -> Bool {
  var is_left_behind = false
  for ship in ships_of(@out) {
    is_left_behind = is_left_behind_after(@out, ship, is_left_behind)
  }

  is_left_behind
}

type Stretch = (Port, Port, Bool)

// Each road, and whether the party had its car there, as booked and then as traveled.
fn model_roads(way: Way, car_left_behind: Bool) -> (List<Stretch>, List<Stretch>) {
  (tickets, ships) = (way.tickets, ships_of(way))
  var booked = List<Stretch>(), traveled = List<Stretch>()
  for at in 1..tickets.size {
    booked.push((tickets[at - 1].hop.end, tickets[at].hop.start, tickets[at - 1].car is not none))
  }

  var port = tickets[0].hop.start
  var by_car = tickets[0].car is not none
    and (not car_left_behind or (ships.size > 0 and carried(way, ships[0])))
  var passed = List<Int>(), is_left_behind = car_left_behind
  for ship in ships {
    numbers = way.numbers(ship).map(number => Int(number)).sorted()
    ticket = tickets[numbers[0] - 1]
    is_waiting =
      ticket.car is not none and not passed.has(numbers[0]) and (ship.has_car or not is_left_behind)
    var parked: Port? = if is_waiting { ticket.hop.start } else { none }
    if ticket.car is none and ship.has_car and ship.hop.start != ticket.hop.start {
      with_car = numbers.map(number => tickets[number - 1]).filter(each => each.car is not none)
      parked = with_car.first()?.hop.start
    }

    if parked is some(place) and not by_car {
      traveled.push((port, place, false))
      traveled.push((place, ship.hop.start, true))
    } else {
      traveled.push((port, ship.hop.start, by_car))
    }

    port = ship.hop.end
    by_car = carried(way, ship)
    is_left_behind = is_left_behind_after(way, ship, is_left_behind)
    passed = numbers
  }

  if ships.size > 0 {
    traveled.push((port, tickets[tickets.size - 1].hop.end, by_car))
  }

  (booked, traveled)
}

fn driven(roads: [Stretch]) -> Int {
  roads.sum(((a, b, by_car)) => if by_car { km_between(a, b) } else { 0 })
}

fn model_fares(world: World, way: Way, late: Int?, is_pointless: Bool, edit lines: Lines) {
  trip = (way.tickets.sum(ticket => ticket.hop.seconds()) - wait_of(way.tickets[0].hop)) / 60
  percent = world.bands
      .filter(
        ((longest, delay, _)) => trip <= (longest?.minutes() else trip)
          and (late else 0) >= delay.minutes()
      )
      .map(band => Int(band.2))
      .max()
    else 0

  for at, ticket in way.tickets {
    ships = ships_of(way).filter(ship => way.numbers(ship).has(at + 1))
    main_ship = ships.min_by(ship => (-ship.hop.length.seconds, ship.grade?.value else 0))
    (value, cabin_fare) = if ticket.cabin is some((grade, cents)) {
      (grade.value, Int(cents))
    } else {
      (1, 0)
    }

    given = if main_ship is some(ship) { ship.grade?.value else 0 } else { 0 }
    is_line_at_fault = way.fate is not :unused

    for (part, fare) in [
      ("passage", Int(ticket.fare)),
      ("cabin", cabin_fare),
      ("vehicle", Int(ticket.car else 0)),
    ] {
      var left = fare
      for kind in [Kind.canceled, :pointless_return, :cabin, :vehicle, :delay] {
        cents = match kind {
          :canceled if is_line_at_fault and ships.size == 0 => left
          :pointless_return if is_pointless and late is none => left
          :cabin if is_line_at_fault and part == "cabin" =>
            rounded(left, max(value - given, 0), value)
          :vehicle
            if is_line_at_fault
              and part == "vehicle"
              and (ships.size == 0 or not ships.all(ship => ship.has_car)) => left
          :delay if part == "passage" and percent > 0 => {
            least = (world.least_refund else 0) * world.travelers
            min(max(rounded(left, percent, 100), least), left)
          }
          :delay => rounded(left, percent, 100)
          else => 0
        }

        if cents == 0 { continue }
        blamed = if kind is :pointless_return { world.out } else { way }
        line = line_for(cents, is_excused(world, blamed, kind))
        lines["{kind} {at + 1} {part}"] = line
        left -= line.amount
      }
    }
  }
}

fn model_leg(
  world: World,
  way: Way,
  start: Start,
  name: Str,
  is_pointless: Bool,
  car_left_behind: Bool,
) -> Lines {
  var lines = Lines()
  late = model_delay(way, start)
  model_fares(world, way, late, is_pointless, edit lines)

  (booked, traveled) = model_roads(way, car_left_behind)
  km = max(driven(traveled) - driven(booked), 0)
  mileage = rounded(world.km_rate, km, 100)
  if mileage > 0 {
    lines["driving {km}"] = line_for(mileage, is_excused(world, way, :driving))
  }

  must_walk = traveled.any(road => {
    road.0 != road.1
      and not road.2
      and traveled.count(it => it == road) > booked.count(it => it == road)
  })

  ship_left_car = ships_of(way).any(ship => {
    not ship.has_car and way.numbers(ship).any(number => way.tickets[number - 1].car is not none)
  })

  for at, (expense, cents) in way.spent {
    var limit: Int? = none
    if world.allowances[Int(expense)] is some((delay, daily, max_days)) {
      days = match late {
        none => if way.fate is :canceled { Int(max_days) } else { 0 }
        some(minutes) if minutes >= delay.minutes() => min((minutes + 1439) / 1440, max_days)
        some(_) => if expense == Expense.transport and (must_walk or ship_left_car) { 1 } else { 0 }
      }

      if days > 0 { limit = daily * world.travelers * days }
    }

    before = way.spent[..at].sum(((other, spent)) => if other == expense { Int(spent) } else { 0 })
    room = max((limit else 0) - before, 0)
    kind = Kind.from_name(expense.name) else panic("each expense is a kind")
    line = line_for(cents, is_excused(world, way, kind))
    lines["{expense} {name}{at}"] = if line.amount <= room {
      line
    } else {
      Line { ..line, amount: room, cut: if limit is none { :not_covered } else { :over_limit } }
    }
  }

  lines
}

fn lines_of(award: LegAward) -> Lines {
  var lines = Lines()
  for line in award.items {
    about = match line.about {
      :fare(fare) => "{fare.crossing} {fare.part}"
      :extra_km(km) => "{km}"
      :receipt(id) => id
    }

    key = "{line.kind} {about}"
    if lines.has(key) { panic("{key} is listed twice") }
    lines[key] = Line { worth: line.worth.units, amount: line.amount.units, cut: line.cut }
  }

  lines
}

test "an award matches the model" (world: World) {
  award = assess(world.policy(), world.party())
  start = Start { booked: 0, traveled: 0 }
  outward = model_leg(world, world.out, start, "out", is_pointless: false, car_left_behind: false)
  expect award.outward.minutes_late == model_delay(world.out, start)
  expect lines_of(award.outward) == outward

  var total = outward.values().sum(line => line.amount)
  if world.back is some(way) {
    verdict = model_verdict(world, way)
    is_pointless = verdict is not :still_useful
    back =
      model_leg(world, way, world.return_start(), "back", is_pointless, world.leaves_car_behind())
    expect award.return_verdict == verdict
    expect award.return_leg?.minutes_late == model_delay(way, world.return_start())
    expect award.return_leg.map(lines_of) == back
    total += back.values().sum(line => line.amount)
  } else {
    expect award.return_verdict is none and award.return_leg is none
  }

  accepted = world.vouchers.sum(((cents, is_accepted)) => if is_accepted { Int(cents) } else { 0 })
  expect award.total.units == total
  expect award.payable.units == max(total - accepted, 0)
}

// This asks about the harm, and doesn't use the model's amounts.
test "a cause never lowers what it doesn't excuse, and never raises the total" (world: World) {
  blameless = World { ..world, storm_excuses: [], strike_excuses: [] }
  full = assess(blameless.policy(), blameless.party())
  award = assess(world.policy(), world.party())
  expect award.total <= full.total

  var legs: List<(Way, LegAward, LegAward)> = [(world.out, full.outward, award.outward)]
  if (world.back, full.return_leg, award.return_leg) is (some(way), some(before), some(after)) {
    legs.push((way, before, after))
  }

  for (way, before, after) in legs {
    for line in before.items {
      if is_excused(
        world,
        if line.kind is :pointless_return { world.out } else { way },
        line.kind,
      ) {
        continue
      }

      expect after.items.any(
        kept => kept.kind == line.kind and kept.about == line.about and kept.amount >= line.amount
      )
    }
  }
}

// The entries of the tables that a leg's award takes.
fn model_needs(way: Way, car_left_behind: Bool) -> List<Entry> {
  var needs = way.causes.map(cause => Entry.cause(cause))
  if way.fate is :unused { return needs }

  for at, ticket in way.tickets {
    (booked, _) = ticket.cabin else continue
    needs.push(:grade(booked))
    for ship in ships_of(way) {
      if way.numbers(ship).has(at + 1) and ship.grade is some(given) { needs.push(:grade(given)) }
    }
  }

  last = ships_of(way).last() else return needs
  needs.push(:road(last.hop.end, way.tickets[way.tickets.size - 1].hop.end))

  (booked, traveled) = model_roads(way, car_left_behind)
  changed = (booked + traveled).filter(
    road => road.2
      and road.0 != road.1
      and traveled.count(it => it == road) != booked.count(it => it == road)
  )
  if changed.any(road => traveled.count(it => it == road) > booked.count(it => it == road)) {
    needs += changed.map(road => Entry.road(road.0, road.1))
  }

  needs
}

fn is_among(entry: Entry, gaps: [Entry]) -> Bool {
  :road(a, b) = entry else return gaps.has(entry)
  a != b and (gaps.has(entry) or gaps.has(:road(b, a)))
}

fn error_for(entry: Entry) -> NotInPolicy {
  match entry {
    :road(a, b) => :road(a.name, b.name)
    :grade(grade) => :cabin_grade(grade.name)
    :cause(cause) => :cause(cause.name)
  }
}

type Gaps = List<Entry> where 1 <= it.size <= 3

test "tables with gaps give an error that names one the award takes, or else the same award" (
  world: World,
  gaps: Gaps,
) {
  needs = model_needs(world.out, false)
    + (world.back.map(way => model_needs(way, world.leaves_car_behind())) else [])
  errors = needs.filter(entry => is_among(entry, gaps)).map(error_for)
  tables = world.policy_without(gaps)
  if errors.is_empty() {
    expect assess(tables, world.party()) == assess(world.policy(), world.party())
  } else {
    expect assess(tables, world.party()) fails NotInPolicy(error) and errors.has(error)
  }
}

// This asks about the harm, and doesn't use the model's list of what an award takes.
test "an award is never a guess: it's the same whatever fills the tables' gap" (
  world: World,
  gap: Entry,
  figure: u8,
) {
  var tables = world.policy_without([gap])
  award = assess(tables, world.party()) catch NotInPolicy(_) { return }
  match gap {
    :road(a, b) => tables.roads.get_or_insert(a.name, Map())[b.name] = Road {
      km: figure,
      minutes: figure,
    }
    :grade(grade) => tables.cabin_values[grade.name] = Int(figure) + 1
    :cause(cause) => tables.causes[cause.name] = copy Kind.all
  }

  expect assess(tables, world.party()) == award
}

// `says_carried` is for the ships of crossings that have no vehicle fare.
fn as_booked(leg: Leg, says_carried: [Bool?; 3]) -> Leg {
  sailings = List.filled_by(leg.booked.size, at => Sailing {
    ..sailing_of(leg.booked[at], replaces: [at + 1]),
    carried_vehicle: if leg.booked[at].vehicle_fare is none { says_carried[at] } else { true },
  })

  Leg { ..leg, traveled: :sailed(sailings) }
}

// This asks about the harm to the line.
test "a journey that ran as booked earns nothing, and takes no road from the tables" (
  world: World,
  says_carried: [Bool?; 3],
) {
  party = world.party()
  punctual = Party {
    ..party,
    outward: as_booked(party.outward, says_carried),
    return_leg: party.return_leg.map(leg => as_booked(leg, says_carried)),
  }

  award = assess(Policy { ..world.policy(), roads: Map() }, punctual)
  expect award.total == 0 and award.outward.minutes_late == 0
  expect award.return_verdict is none | some(:still_useful)
}

fn saying_carried(way: Way, has_car: Bool) -> Way {
  :sailed(ships) = way.fate else return way
  said = ships.map(ship => if was_to_carry(way, ship) { ship } else { Ship { ..ship, has_car } })
  Way { ..way, fate: :sailed(said) }
}

// This asks about the harm, and doesn't use the model's roads.
test "carried_vehicle changes no award where the ship replaces no crossing with a vehicle" (
  world: World,
) {
  has_car = each(true, false)
  said = World {
    ..world,
    out: saying_carried(world.out, has_car),
    back: world.back.map(way => saying_carried(way, has_car)),
  }

  expect assess(world.policy(), said.party()) == assess(world.policy(), world.party())
}
