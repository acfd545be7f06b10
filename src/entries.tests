// Builds input as a clerk enters it, for the tests of reading, which need JSON that no value would
// give. Each part is JSON already, and `more` is any other fields, each followed by a comma.
import json

pub fn leg_json(booked: Str, traveled: Str, more: Str = "") -> Text {
  "\{\"booked\": {booked}, {more}\"traveled\": {traveled}}"
}

pub fn party_json(reference: Str, outward: Str, more: Str = "") -> Text {
  "\{\"reference\": {json.quote(reference)}, \"travelers\": 2, {more}\"outward\": {outward}}"
}

pub fn round_trip_json(reference: Str, outward: Str, back: Str, more: Str = "") -> Text {
  party_json(reference, outward, "{more}\"return\": {back}, ")
}
