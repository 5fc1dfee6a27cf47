// A name in the history that has no record blocks the ride. A test's is only reported once.
import random
import server/scenarios { CommandResult, run_command, write_file }
import ./helpers/command { at_test_time, brake_and_gate, run_on, write_records }
import ./helpers/histories { plan_text, problems_in }
import ./helpers/records { read_texts }

test "a name with no record is a problem" {
  expect problems_in([
    "2027-01-01 fail stpo",
    "2027-01-01 defect D-1 on pda depends-on D-9",
    "2027-01-02 repair R-1 touches pda fixes D-8",
  ])
    == [
      "2: there's no record of test `stpo`",
      "3: there's no record of defect `D-9`",
      "3: there's no record of component `pda`",
      "4: there's no record of component `pda`",
      "4: there's no record of defect `D-8`",
    ]
}

test "each test with no record is reported once, with the number of its results" (seed: u64) {
  var rng = random.new(seed)
  results = ["2027-01-02 pass NAME", "2027-01-01 fail NAME", "2027-01-01..2099-01-01 fail NAME"]
  refused = [
    "2099-01-01 fail NAME",
    "1899-01-01 fail NAME",
    "2027-01-01..2099-01-01 pass NAME",
    "2027-01-01 pass NAME twice",
  ]
  names = ["stop", "Stop", "walk", "pad"]
  var records = List<Text>(), unknown = List<(Int, Str)>()
  for line in 2..2 + rng.below(30) {
    name = names[rng.below(names.size)]
    is_refused = rng.below(3) == 0
    form = if is_refused {
      refused[rng.below(refused.size)]
    } else {
      results[rng.below(results.size)]
    }

    records.push(form.replace("NAME", name))
    if not is_refused and name != "stop" { unknown.push((line, name)) }
  }

  var expected = List<Text>()
  for at, (line, name) in unknown {
    if unknown[..at].any(above => above.1 == name) { continue }
    count = unknown.count(other => other.1 == name)
    number = if count >= 2 { " ({count} results)" } else { "" }
    expected.push("{line}: there's no record of test `{name}`{number}")
  }

  expect problems_in(records).filter(each => each.contains("no record")) == expected
}

test "a result that's below `end` is still one of its test's results" {
  ride = read_texts(plan_text, "ride R\n2027-01-01 pass walk\nend\n2027-01-02 pass walk")
  expect ride.problems.map(each => each.message)
    == ["there's no record of test `walk` (2 results)", "this is after `end`"]
}

test "one mistyped test doesn't bury the report in its results" with scenarios {
  stdout = """
    BLOCKED: X may not reopen.

    Problems in the records (until they're mended, the lists below may be wrong):
      r:6: expected an interval, such as `every 7 days`
      h:3: there's no record of test `walk` (3 results)

    Tests that count:
      stop, passed 2026-12-01T10:00

    Defects closed: 0 of 0

    """
  plan: List<Text> = [
    "component brake",
    "component gate",
    "test stop covers brake",
    "test walk covers gate every 7 dys",
  ]
  events = [
    "2026-12-01T10:00 pass stop",
    "2026-12-03 pass walk",
    "2026-12-01 fail walk",
    "2026-12-02 pass walk",
  ]
  at_test_time(() => {
    expect run_on(plan, events) == CommandResult { exit_code: 1, stdout }
  })
}

test "a test with no record is reported once, but a component each time" with scenarios {
  stdout = """
    BLOCKED: X may not reopen.

    Problems in the records (until they're mended, the lists below may be wrong):
      h:2: 2098-12-01 is in the future
      h:3: there's no record of test `old` (2 results)
      h:4: there's no record of component `gaet`
      h:5: there's no record of test `stpo`
      h:7: there's no record of component `gaet`

    Tests that count:
      stop, passed 2026-12-01T10:00

    Defects closed: 0 of 0

    """
  events = [
    "2098-12-01 pass old",
    "2026-11-01 pass old",
    "2026-11-02 repair R1 touches gaet",
    "2026-11-03 fail stpo",
    "2026-11-01 pass old",
    "2026-11-04 repair R2 touches gaet",
    "2026-12-01T10:00 pass stop",
  ]
  at_test_time(() => {
    expect run_on(brake_and_gate, events) == CommandResult { exit_code: 1, stdout }
  })
}

test "a defect stays open if no test covers it, or its dependency has no record" with scenarios {
  stdout = """
    BLOCKED: X may not reopen.

    Problems in the records (until they're mended, the lists below may be wrong):
      h:3: there's no record of defect `D9`

    Open defects:
      D1 on brake, found 2026-12-01
        - no test covers its component
      D2 on pad, found 2026-12-02
        - it depends on a defect that has no record

    Tests that count:
      wear, passed 2026-12-04

    Defects closed: 0 of 2

    """
  plan: List<Text> = ["component brake", "component pad in brake", "test wear covers pad"]
  events = [
    "2026-12-01 defect D1 on brake",
    "2026-12-02 defect D2 on pad depends-on D9",
    "2026-12-03 repair R1 touches pad fixes D1, D2",
    "2026-12-04 pass wear",
  ]
  at_test_time(() => {
    expect run_on(plan, events) == CommandResult { exit_code: 1, stdout }
  })
}

test "the ride file's problems are listed before the history's" with scenarios {
  stdout = """
    BLOCKED: X may not reopen.

    Problems in the records (until they're mended, the lists below may be wrong):
      r:4: components are inside each other in a circle: car, train
      r:6: there's no record of component `bell`
      h: it doesn't finish with `end`, so records may be missing
      h: it's the history of `Y`, and not of `X`

    Tests that count:
      stop, passed 2026-12-01T10:00

    Defects closed: 0 of 0

    """
  plan: List<Text> = [
    "component brake",
    "component car in train",
    "component train in car",
    "test stop covers brake, bell",
  ]
  at_test_time(() => {
    write_records(plan, [])
    write_file("h", "ride Y\n2026-12-01T10:00 pass stop\n")
    expect run_command("r h") == CommandResult { exit_code: 1, stdout }
  })
}
