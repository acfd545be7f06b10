// Small generated policies and journeys, in plain seconds and cents. They draw on few ports, grades
// and causes, so that those often match.
import ./item { Kind }
import ./journey {
  Cabin, Crossing, CrossingNumber, Expense, Leg, Party, Receipt, Sailing, Traveled, Voucher,
}
import ./money { Money, Percent, Rate }
import ./policy { Allowance, DelayBand, PointlessReturn, Policy, Road }

pub type Cents = Int where 0 <= it <= 20_000
pub type FewCents = Int where 0 <= it <= 5000
pub type Few = Int where 1 <= it <= 3
pub type Cause = storm | strike

// The ports lie along one road, at these distances.
pub table Port | km: Int {
  north        | 0
  middle       | 45
  south        | 170
}

pub table Grade | value: Int {
  suite         | 7
  inside        | 3
  seat          | 1
}

pub table Span | seconds: Int {
  moment       | 30
  hour         | 3600
  hours        | 7200
  night        | 36_000
  day          | 86_400
}

// `wait` is the time since the arrival before it.
pub data Hop { start: Port, end: Port, wait: Span?, length: Span }
pub data Ticket { hop: Hop, fare: Cents, cabin: (Grade, Cents)?, car: Cents? }
pub data Ship { hop: Hop, first: Few, last: Few, grade: Grade?, has_car: Bool }

pub type Tickets = List<Ticket> where 1 <= it.size <= 3
pub type Ships = List<Ship> where 1 <= it.size <= 3
pub type Fate = sailed(Ships) | canceled | unused

pub data Way { tickets: Tickets, fate: Fate, causes: List<Cause>, spent: List<(Expense, Cents)> }

pub fn sailed_way(tickets: Tickets, ships: Ships) -> Way {
  Way { tickets, fate: :sailed(ships), causes: [], spent: [] }
}

pub data World {
  bands: List<(Span?, Span, Percent)>,
  least_refund: FewCents?,
  spoiling_delay: Span,
  spoiling_percent: Percent,
  storm_excuses: List<Kind>,
  strike_excuses: List<Kind>,
  km_rate: Cents,  // In hundredths of a cent.
  allowances: [(Span, Cents, Few)?; 3],
  travelers: Few,
  out: Way,
  back: Way?,
  vouchers: List<(Cents, Bool)>,
}

pub fn Span.minutes(self) -> Int { @seconds.ceil_div(60) }

pub fn Hop.seconds(self) -> Int { (@wait?.seconds else 0) + @length.seconds }

fn Ship.drawn_numbers(self, ticket_count: Int) -> List<CrossingNumber> {
  var numbers: List<CrossingNumber> = [min(@first, ticket_count)]
  numbers.push_unique(min(@last, ticket_count))
  numbers
}

// The numbers of the crossings that the ship replaced. Where those that were drawn would be refused
// as a slip, it also replaces the crossing whose ports it has.
pub fn Way.numbers(self, ship: Ship) -> List<CrossingNumber> {
  var numbers = ship.drawn_numbers(@tickets.size)
  :sailed(ships) = @fate else return numbers
  var alike = List<CrossingNumber>()
  for at, ticket in @tickets {
    if ticket.hop.start == ship.hop.start and ticket.hop.end == ship.hop.end { alike.push(at + 1) }
  }

  if alike.any(number => numbers.has(number)) { return numbers }
  drawn = ships.flat_map(each => each.drawn_numbers(@tickets.size))
  if alike.first_where(number => not drawn.has(number)) is some(number) { numbers.push(number) }
  numbers
}

// The owner's rule for `replaces`, a crossing at a time.
pub fn is_sound(booked: [Crossing], ships: [Sailing]) -> Bool {
  for at, crossing in booked {
    if ships.any(ship => ship.replaces.has(at + 1)) { continue }
    ports = (crossing.from_port, crossing.to_port)
    for ship in ships.filter(ship => (ship.from_port, ship.to_port) == ports) {
      replaced = ship.replaces.map(number => booked[number - 1])
      if replaced.all(other => (other.from_port, other.to_port) != ports) { return false }
    }
  }

  true
}

// When a way's first wait begins, in seconds, as booked and as traveled.
pub data Start { booked: Int, traveled: Int }

pub fn World.return_start(self) -> Start {
  booked = @out.tickets.sum(ticket => ticket.hop.seconds())
  :sailed(ships) = @out.fate else return Start { booked, traveled: booked }
  Start { booked, traveled: max(booked, ships.sum(ship => ship.hop.seconds())) }
}

pub fn World.policy(self) -> Policy {
  allowances = @allowances.map(row => row.map(((delay, cents, max_days)) => Allowance {
    min_delay_minutes: delay.minutes(),
    per_traveler_per_day: Money.units(cents),
    max_days,
  }))

  Policy {
    delay_bands: @bands.map(((trip, delay, percent)) => DelayBand {
      trips_up_to_minutes: trip.map(span => Size(span.minutes())),
      min_delay_minutes: delay.minutes(),
      percent,
    }),
    pointless_return: PointlessReturn {
      min_delay_minutes: @spoiling_delay.minutes(),
      stay_lost_percent: @spoiling_percent,
    },
    causes: Map.of_pairs([("storm", @storm_excuses), ("strike", @strike_excuses)]),
    cabin_values: Map.of_pairs([("suite", 7), ("inside", 3), ("seat", 1)]),
    roads: Map.of_pairs([
      ("north", Map.of_pairs([("middle", road(45)), ("south", road(170))])),
      ("south", Map.of_pairs([("middle", road(125))])),
    ]),
    driving_per_km: Rate.units(@km_rate),
    meals: allowances[0],
    lodging: allowances[1],
    transport: allowances[2],
    min_delay_refund: Money.units(@least_refund else 0),
  }
}

// An entry of the tables. Each pair of ports has one road.
pub type Entry = road(Port, Port) | grade(Grade) | cause(Cause)

pub fn World.policy_without(self, entries: [Entry]) -> Policy {
  var tables = @policy()
  for entry in entries {
    match entry {
      :road(a, b) => {
        if edit tables.roads.get(a.name) is some(onward) { _ = onward.swap_remove(b.name) }
        if edit tables.roads.get(b.name) is some(back) { _ = back.swap_remove(a.name) }
      }
      :grade(grade) => _ = tables.cabin_values.swap_remove(grade.name)
      :cause(cause) => _ = tables.causes.swap_remove(cause.name)
    }
  }

  tables
}

// A kilometer takes two minutes.
fn road(km: u32) -> Road { Road { km, minutes: 2 * km } }

fn Way.leg(self, start: Start, name: Str) -> Leg {
  var booked = List<Crossing>(), clock = start.booked
  for ticket in @tickets {
    clock += ticket.hop.seconds()
    booked.push(Crossing {
      from_port: ticket.hop.start.name,
      to_port: ticket.hop.end.name,
      departs: Moment.from_seconds(clock - ticket.hop.length.seconds),
      arrives: Moment.from_seconds(clock),
      passage_fare: Money.units(ticket.fare),
      cabin: ticket.cabin.map(((grade, cents)) => Cabin {
        grade: grade.name,
        fare: Money.units(cents),
      }),
      vehicle_fare: ticket.car.map(cents => Money.units(cents)),
    })
  }

  var receipts = List<Receipt>()
  for at, (expense, cents) in @spent {
    receipts.push(Receipt { id: "{name}{at}", expense, amount: Money.units(cents) })
  }

  Leg {
    booked,
    traveled: @traveled(start.traveled),
    causes: @causes.map(cause => Text(cause.name)),
    receipts,
  }
}

fn Way.traveled(self, start: Int) -> Traveled {
  :sailed(ships) = @fate else return if @fate is :canceled { :canceled } else { :unused }
  var sailings = List<Sailing>(), clock = start
  for ship in ships {
    clock += ship.hop.seconds()
    sailings.push(Sailing {
      replaces: @numbers(ship),
      from_port: ship.hop.start.name,
      to_port: ship.hop.end.name,
      departs: Moment.from_seconds(clock - ship.hop.length.seconds),
      arrives: Moment.from_seconds(clock),
      cabin_grade: some(ship.grade?.name),
      carried_vehicle: ship.has_car,
    })
  }

  :sailed(sailings)
}

pub fn World.party(self) -> Party {
  var vouchers = List<Voucher>()
  for at, (cents, accepted) in @vouchers {
    vouchers.push(Voucher { id: "v{at}", amount: Money.units(cents), accepted })
  }

  Party {
    reference: "A1",
    travelers: @travelers,
    outward: @out.leg(Start { booked: 0, traveled: 0 }, "out"),
    return_leg: @back.map(way => way.leg(@return_start(), "back")),
    vouchers,
  }
}
