// Lemmas about how much of a stretch of time some periods take up.
part of waits

spec fn time_in(periods: [Period], start: Int, end: Int) -> Int {
  opaque

  claim 0 <= result <= max(end - start, 0)

  range_list(start, end).count(time => is_during(periods, time))
}

proof fn same_in(periods: [Period], others: [Period], start: Int, end: Int) {
  require every time in start..end { is_during(periods, time) == is_during(others, time) }
  claim time_in(periods, start, end) == time_in(others, start, end)
}

proof fn one_more_period(periods: [Period], at: Int, start: Int, end: Int) {
  require are_in_order(periods), 0 <= at < periods.size, start <= end
  decreases end - start
  claim time_in(periods[..at + 1], start, end)
    == time_in(periods[..at], start, end)
      + max(min(periods[at].end, end) - max(periods[at].start, start), 0)

  if start < end { one_more_period(periods, at, start, end - 1) }
}

spec fn fills_night(periods: [Period], clock: ByDate, day: Int) -> Bool {
  opaque
  night_of(clock, day).count(time => is_during(periods, time)) >= clock.night_minutes * minute
}
