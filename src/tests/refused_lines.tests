// A line of the history that can't be read, or whose time is in the future or before 1900, is left
// out and blocks the ride.
import random
import tzdata
import server/scenarios { CommandResult, run_command, write_file }
import ./helpers/command { at_test_time, brake_and_gate, run_on }
import ./helpers/histories { plan_text, problems_in, ride_of }
import ./helpers/records { numbered, read_texts }

// One of each form that a record can have, without its time. They may name defect `D`.
const event_forms: List<Text> = [
  "pass stop",
  "fail stop",
  "defect E on pad",
  "defect E on pad depends-on D",
  "repair R touches pad",
  "repair R touches seat, pad",
  "repair R touches pad fixes D",
]

// The record is on line 3, and has to be left out.
fn problems_refusing(record: Str) -> List<Text> {
  ride = ride_of(["2027-01-01 defect D on pad", record])
  expect ride.defects.size == 1 and ride.repairs.is_empty()
  expect ride.tests[0].passes.is_empty() and ride.tests[0].failures.is_empty()
  numbered(ride.problems)
}

// Expects a ride whose one test has passed to be blocked, with this as its first problem.
fn expect_problem(components: Str, event: Str, problem: Str) {
  write_file("a", "ride R\nzone UTC\n{components}\ntest t covers bar\nend\n")
  write_file("b", "ride R\n2026-12-01 pass t\n{event}\nend\n")
  outcome = run_command("a b")
  expect outcome.exit_code == 1 and outcome.stdout.starts_with("BLOCKED")
  expect outcome.stdout.contains("may be wrong):\n  {problem}\n")
}

test "a record needs a time that has come, and a kind" {
  expect problems_in(["2027-01-06T21:00 pass stop", "2027-01-06 pass stop"]).is_empty()
  expect problems_in(["2027-01-06T21:01 pass stop"]) == ["2: 2027-01-06T21:01 is in the future"]
  expect problems_in(["repair R touches pad"])
    == ["2: `repair` isn't a time, such as 2027-01-05 or 2027-01-05T14:30"]
  expect problems_in(["2027-01-01 failed stop"])
    == ["2: expected `defect`, `repair`, `pass` or `fail`, but found `failed`"]
}

test "a word that's left over is a problem, in every kind of record in the history" {
  event = each(event_forms)
  expect problems_in(["2027-01-01 defect D on pad", "2027-01-02 {event}"]).is_empty()
  expect problems_refusing("2027-01-02 {event} seat")
    == ["3: expected the end of the record, but found `seat`"]
}

test "a time that's in the future or can't be read is a problem, in every kind of record" {
  event = each(event_forms)
  for future in ["2027-01-06T21:00:01", "2027-01-07", "2062-12-02..2062-12-03", "9999-12-31"] {
    expect problems_refusing("{future} {event}") == ["3: {future} is in the future"]
  }

  expect problems_refusing("2027-13-01 {event}")
    == ["3: `2027-13-01` isn't a time, such as 2027-01-05 or 2027-01-05T14:30"]
}

test "a time that begins before 1900 is a problem, whenever it ends" {
  event = each(event_forms)
  for early in ["0000-01-01", "0202-12-01T10:00", "1899-12-31T23:59:59", "1899-12-31..2099-01-01"] {
    expect problems_refusing("{early} {event}") == ["3: {early} is before 1900"]
  }
}

test "in any zone, a record is too old just if its first written year is before 1900" (seed: u64) {
  var rng = random.new(seed)
  zones = tzdata.names()
  ride_text = plan_text.replace("Asia/Tokyo", zones[rng.below(zones.size)])
  for year in [rng.below(1900), 1899, 1900, 1900 + rng.below(127)] {
    start = ["01-01", "01-01T00:00", "12-31", "12-31T23:59:59"][rng.below(4)]
    written = "{year.zero_pad(4)}-{start}{["", "..2027-01-02"][rng.below(2)]}"
    text = "ride R\n1900-01-01 defect D on pad\n{written} {event_forms[rng.below(event_forms.size)]}\nend"
    messages = read_texts(ride_text, text).problems.map(each => each.message)
    expect messages == if year < 1900 { ["{written} is before 1900"] } else { [] }
  }
}

test "a forgotten comma or a mistyped year can't hide a repair or a failure" with scenarios {
  at_test_time(() => {
    parts = "component gate\ncomponent bar"
    expect_problem(
      parts,
      "2026-12-02 repair R touches gate bar",
      "b:3: expected the end of the record, but found `bar`",
    )
    expect_problem(
      "{parts}\ncomponent pad in gate bar",
      "2026-12-02 repair R touches pad",
      "a:5: expected the end of the record, but found `bar`",
    )
    expect_problem(parts, "2062-12-02 fail t", "b:3: 2062-12-02 is in the future")
  })
}

test "a pass can't clear the ride if its range ends in the future" with scenarios {
  at_test_time(() => {
    expect_problem(
      "component bar",
      "2027-01-02 repair R touches bar\n2027-01-05..2027-02-20 pass t",
      "b:4: 2027-01-05..2027-02-20 ends in the future",
    )
  })
}

test "an impossible year can't hide a failure" with scenarios {
  stdout = """
    BLOCKED: X may not reopen.

    Problems in the records (until they're mended, the lists below may be wrong):
      h:3: 0027-01-05 is before 1900

    Tests that count:
      stop, passed 2026-12-01T10:00

    Defects closed: 0 of 0

    """
  events = ["2026-12-01T10:00 pass stop", "0027-01-05 fail stop"]
  at_test_time(() => {
    expect run_on(brake_and_gate, events) == CommandResult { exit_code: 1, stdout }
  })
}

test "a record from before 1900 is left out, and reported each time" with scenarios {
  stdout = """
    BLOCKED: X may not reopen.

    Problems in the records (until they're mended, the lists below may be wrong):
      h:3: 1899-12-31T23:59:59 is before 1900
      h:4: 1899-12-31..2026-12-05 is before 1900
      h:5: 1026-12-02 is before 1900
      h:6: 1026-12-02 is before 1900

    Tests that count:
      stop, passed 2026-12-01T10:00

    Defects closed: 0 of 0

    """
  events = [
    "1900-01-01T00:00 fail stop",
    "1899-12-31T23:59:59 pass stop",
    "1899-12-31..2026-12-05 repair R1 touches brake",
    "1026-12-02 defect D1 on brake",
    "1026-12-02 defect D1 on brake",
    "2026-12-01T10:00 pass stop",
  ]
  at_test_time(() => {
    expect run_on(brake_and_gate, events, "Asia/Tokyo") == CommandResult { exit_code: 1, stdout }
  })
}
