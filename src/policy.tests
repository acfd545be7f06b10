fn read_by_date(offset: Int, night: Int) -> ByDate {
  json.decode_strict<ByDate>("\{\"utc_offset_minutes\": {offset}, \"night_minutes\": {night}}")
}

test "by_date keeps to its ranges, and needs both fields" {
  expect read_by_date(each(-840, 840), each(1, 600)) succeeds
  expect read_by_date(each(-841, 841), 240) fails json.Error { path: "utc_offset_minutes", .. }
  expect read_by_date(60, each(0, 601)) fails json.Error { path: "night_minutes", .. }

  half = each(`{"night_minutes": 240}`, `{"utc_offset_minutes": 60}`)
  expect json.decode_strict<ByDate>(half) fails json.Error { .. }
}
