import ./journey { Crossing, Sailing }
import ./policy { NotInPolicy }
import ./samples { at, calais_rosslare, delayed, dover_calais, sailed, sailing_of, sample_policy }

fn late_by(late: Duration) -> Size? { minutes_late(sample_policy(), delayed(dover_calais(), late)) }

test "only whole minutes count, and an early ship isn't late" {
  expect late_by(0s) == 0
  expect late_by(59s) == 0
  expect late_by(60s) == 1
  expect late_by(1h - 1us) == 59
  expect late_by(-90m) == 0
}

test "one instant gives one delay, in whatever zone it's written" {
  arrives =
    at(each("2027-03-01T11:30:00Z", "2027-03-01T17:15:00+05:45", "2027-03-02T01:30:00+14:00"))
  leg = sailed(dover_calais(), Sailing { ..sailing_of(dover_calais()), arrives })
  expect minutes_late(sample_policy(), leg) == 90
}

test "the hour that the clocks skip isn't a delay" {
  crossing = Crossing { ..dover_calais(), arrives: at("2027-03-28T01:50:00+01:00") }
  sailing = Sailing { ..sailing_of(crossing), arrives: at("2027-03-28T03:10:00+02:00") }
  expect minutes_late(sample_policy(), sailed(crossing, sailing)) == 20
}

test "the road from another port is part of the delay" {
  landing = Sailing { ..sailing_of(dover_calais(), each(-10m, 15m)), to_port: "Dunkirk" }
  expected = if landing.arrives < dover_calais().arrives { 30 } else { 55 }
  expect minutes_late(sample_policy(), sailed(dover_calais(), landing)) == expected
}

test "a road that the policy lacks is an error" {
  leg = sailed(dover_calais(), Sailing { ..sailing_of(dover_calais()), to_port: "Ostend" })
  expect minutes_late(sample_policy(), leg) fails NotInPolicy.road("Ostend", "Calais")
}

test "only the last arrival of a connection counts" {
  first = dover_calais()
  second = calais_rosslare()
  sailings: List<Sailing> = [sailing_of(first, 2h), sailing_of(second, 5m, replaces: [2])]
  leg = Leg { booked: [first, second], traveled: :sailed(sailings) }
  expect minutes_late(sample_policy(), leg) == 5
}

test "a party that never arrived has no delay" {
  leg = Leg { booked: [dover_calais()], traveled: each(:canceled, :unused) }
  expect minutes_late(sample_policy(), leg) is none
}
