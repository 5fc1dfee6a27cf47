fn last_day(written: Str, passed: Str) -> Text {
  [number, unit] = written.words().list() else panic("two words")
  interval = parse(number, unit) else panic("an interval")
  "{interval.last_good_day(Date.parse(passed) else panic("a day"))}"
}

test "a pass's own day is the first of its interval" {
  expect last_day("1 day", "2026-12-31") == "2026-12-31"
  expect last_day("7 days", "2026-12-01") == "2026-12-07"
  expect last_day("2 weeks", "2026-12-25") == "2027-01-07"
  expect last_day("2 days", "2024-02-28") == "2024-02-29"
  expect last_day("1 day", "0000-01-01") == "0000-01-01"
}

test "an interval of months ends the day before the same date" {
  expect last_day("1 month", "2026-01-28") == "2026-02-27"
  expect last_day("1 month", "2026-03-01") == "2026-03-31"
  expect last_day("1 month", "2026-02-28") == "2026-03-27"
  expect last_day("2 months", "2026-01-31") == "2026-03-30"
  expect last_day("4 years", "2024-02-29") == "2028-02-28"
  expect last_day("999 years", "2026-12-01") == "3025-11-30"
}

test "an interval of months ends with the month if that has no such date" {
  expect last_day("1 month", "2026-01-{each(29, 30, 31)}") == "2026-02-28"
  expect last_day("1 month", "2024-01-30") == "2024-02-29"
  expect last_day("1 month", "2026-03-31") == "2026-04-30"
  expect last_day("1 year", "2024-02-29") == "2025-02-28"
}

test "a pass may last until the calendar ends" {
  expect last_day(each("1 day", "2 weeks", "1 month", "999 years"), "9999-12-31") == "9999-12-31"
}

test "an interval's unit may have an s, and is kept as it's written" {
  (unit, count, ending) = (each(Unit.all), each(1, 10, 999), each("", "s"))
  expect parse("{count}", "{unit.name}{ending}")
    == Interval { count, unit, written: "{count} {unit.name}{ending}" }
}

test "an interval's number is 1 to 999, in plain digits" {
  number = each("", "0", "07", "1000", "+7", "-7", "1.5", "1_0", "7x", "٧", "99999999999999999999")
  expect parse(number, "days") is none
}

test "an interval's unit is only ever a day, a week, a month or a year" {
  expect parse("7", each("", "s", "dayss", "Days", "hours", "daily", "d")) is none
}
