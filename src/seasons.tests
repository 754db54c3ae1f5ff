fn month(text: Str) -> Month {
  month_of((time.YearMonth.parse(text) else panic("it's a month")).first_day().start_of_day())
}

fn latest_season(used: Set<Month>) -> Month? {
  var known = Set<Month>()
  learn(edit known, used)
  known.keys().max()
}

fn season(used: Str) -> Month? { latest_season(Set.of(used.words().map(text => month(text)))) }

expect season("") is none
expect season("2026-12") is none
expect season("2025-12 2026-12") == month("2026-12")
expect season("2026-12 2025-12 2027-03") == month("2026-12")
expect season("2025-12 2027-01") == month("2027-01")
expect season("2025-04 2026-03") == month("2026-03")
expect season("2025-04 2026-02") is none
expect season("2025-04 2026-06") is none
expect season("2024-12 2026-12") is none
expect season("0000-01 0000-12") == month("0000-12")
expect "{time.date(end_of_next(month("2026-12")))}" == "2028-02-01"

test "steady use isn't a season, but a club that rests each summer has one" {
  all = List.filled_by(24, offset => Month(month("2025-01") + offset))
  expect latest_season(Set.of(all)) is none
  expect latest_season(Set.of(all.filter(used => used % 12 != 7))) is none
  expect latest_season(Set.of(all.filter(used => used % 12 is not 6 | 7))) == month("2026-12")
}

test "use on any day, and again a year later, spares it a year on again" (
  start: u16,
  first_drift: i8,
  second_drift: i8,
) {
  first = Moment.epoch() + 24h * Int(start)
  second = first + 24h * (365 + Int(first_drift) % 28)
  third = second + 24h * (365 + Int(second_drift) % 28)
  found = latest_season(Set.of([month_of(first), month_of(second)]))
  expect found is some(latest) and end_of_next(latest) > third
}
