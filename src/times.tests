import random
import tzdata
import ./tests/helpers/calendars { random_calendar }
import ./tests/helpers/records { moment }

fn in_new_york(written: Str) -> When? {
  parse(written, tzdata.load("America/New_York") else panic("the zone is built in"))
}

fn is_in_order(first: Str, second: Str) -> Bool {
  earlier = in_new_york(first) else panic("not a time")
  earlier.is_before(in_new_york(second) else panic("not a time"))
}

fn is_vague(first: Str, second: Str) -> Bool {
  not is_in_order(first, second) and not is_in_order(second, first)
}

test "neighboring days, minutes and seconds are in order" {
  expect is_in_order("2026-12-31", "2027-01-01")
  expect is_in_order("2027-01-01T23:59:59", "2027-01-02")
  expect is_in_order("2027-01-01", "2027-01-02T00:00:00")
  expect is_in_order("2027-01-01T10:00", "2027-01-01T10:01")
  expect is_in_order("2027-01-01T10:00:00", "2027-01-01T10:00:01")
  expect is_in_order("2027-01-01..2027-01-03T08:00", "2027-01-03T08:01")
}

test "times that are equal or overlap are too vague to put in order" {
  expect is_vague("2027-01-01T10:00:00", "2027-01-01T10:00:00")
  expect is_vague("2027-01-01", "2027-01-01T00:00:00")
  expect is_vague("2027-01-01", "2027-01-01T23:59:59")
  expect is_vague("2027-01-01T10:00", "2027-01-01T10:00:59")
  expect is_vague("2027-01-01..2027-01-03", "2027-01-03T23:59")
}

test "the hour in which the clocks change can't be put in order" {
  expect is_vague("2026-11-01T01:10", "2026-11-01T01:50")
  expect is_in_order("2026-11-01T00:59", "2026-11-01T01:00")
  expect is_in_order("2026-11-01T01:59", "2026-11-01T02:00")
  expect is_vague("2026-03-08T02:30", "2026-03-08T03:15")
}

test "a time is on the ride's clocks" {
  expect in_new_york("2027-01-01T10:00")?.earliest == time.parse("2027-01-01T15:00:00Z")
}

test "one end of a range may include the other" {
  expect in_new_york("2027-01-05T15:00..2027-01-05")?.latest == in_new_york("2027-01-05")?.latest
  expect in_new_york("2027-01-05T15:00:30..2027-01-05T15:00") is not none
  expect in_new_york("2027-01-05..2027-01-05T15:00") is not none
}

test "a time's day is the one that's written first" {
  written = each("2027-01-05", "2027-01-05T23:59:59", "2027-01-05..2027-01-07T08:00")
  expect in_new_york(written)?.day == time.Date.of(2027, 1, 5)
}

test "only a real day, minute or second, or a range of two, is a time" {
  written = each(
    "",
    "yesterday",
    "2027-02-29",
    "2027-1-5",
    "2027-01-05T",
    "2027-01-05T10",
    "2027-01-05T24:00",
    "2027-01-05T10:00Z",
    "2027-01-05T10:00:00.5",
    "2027-01-05..",
    "..2027-01-05",
    "2027-01-05..2027-01-04",
    "2027-01-01..2027-01-02..2027-01-03",
  )
  expect in_new_york(written) is none
}

test "a day lasts through an hour that's repeated at its end" {
  clocks = tzdata.load("America/Santiago") else panic("the zone is built in")
  expect parse("2020-04-04", clocks)?.latest == time.parse("2020-04-05T03:59:59.999Z")
}

test "random times around a change of the clocks mean just what the model says" {
  var rng = random.new(1)
  for _ in 0..1000 {
    calendar = random_calendar(edit rng)
    clocks = tzdata.load(calendar.zone) else panic("the zone is built in")
    for step in 0..12 {
      span = calendar.random_span(edit rng, step)
      when = parse(span.written, clocks) else panic("{span.written} isn't a time")
      expect (when.earliest.ms(), when.latest.ms()) == (span.first * 1000, span.last * 1000 + 999)
    }
  }
}

test "a day whose last hour is skipped ends when the next one begins" {
  clocks = tzdata.load("America/Nuuk") else panic("the zone is built in")
  expect parse("2026-03-28", clocks)?.latest == time.parse("2026-03-29T00:59:59.999Z")
  expect parse("2026-03-29", clocks)?.earliest == time.parse("2026-03-29T01:00:00Z")
}

// Calls `check` with each change of the clocks from 2005 to 2030, in every zone.
fn for_each_change(check: fn(Zone, Moment)) {
  from = moment("2005-01-01T00:00:00Z")
  until = moment("2031-01-01T00:00:00Z")
  for name in tzdata.names() {
    clocks = tzdata.load(name) else panic("the zone is built in")
    var after = from
    while clocks.next_change(after) is some(change) and change < until {
      check(clocks, change)
      after = change
    }
  }
}

test "in every zone, a time lasts from when the clocks first show it until they last do" {
  set_time_limit(120s)
  for_each_change((clocks, change) => {
    for instant in [change - 1h, change - 1ms, change, change + 1h] {
      for pattern in ["%F", "%FT%H:%M", "%FT%H:%M:%S"] {
        written = clocks.format(pattern, instant)
        when = parse(written, clocks) else panic("{written} isn't a time")
        expect when.earliest <= instant <= when.latest
        expect clocks.format(pattern, when.earliest) == written
        expect clocks.format(pattern, when.latest) == written
        expect clocks.format(pattern, when.earliest - 1ms) != written
        expect clocks.format(pattern, when.latest + 1ms) != written
      }
    }
  })
}

test "a backward range isn't a time, even in an hour that the clocks skip" {
  expect in_new_york("2026-03-08T02:50..2026-03-08T{each("01:55", "02:10")}") is none
}

// Whether the clocks show `from` and later `to`, at quarters of an hour close to `change`.
fn shows_in_order(clocks: Zone, change: Moment, from: LocalTime, to: LocalTime) -> Bool {
  shown = List.filled_by(33, n => clocks.to_local(change + 15m * (n - 16)))
  shown.find(from) is some(at) and shown[at..].has(to)
}

test "a range may run backward only if the clocks did" {
  name = each("America/New_York", "America/Santiago", "America/Nuuk", "Australia/Lord_Howe")
  clocks = tzdata.load(name) else panic("the zone is built in")
  after = moment("2026-{each("01", "07")}-01T00:00:00Z")
  change = clocks.next_change(after) else panic("the zone has summer time")
  walls = List.filled_by(20, n => clocks.to_local(change - 2h).plus(15m * n) else panic("a time"))
  for at, later in walls {
    for earlier in walls[..at] {
      expect parse("{earlier}..{later}", clocks) is not none
      expect (parse("{later}..{earlier}", clocks) is not none)
        == shows_in_order(clocks, change, later, earlier)
    }
  }
}
