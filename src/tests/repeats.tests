// A defect or a repair that's pasted in again is skipped. Any other reuse of a name is refused.
import server/scenarios { CommandResult, run_command }
import ../rides { Ride }
import ./helpers/command { at_test_time, brake_and_gate, run_on, write_records }
import ./helpers/histories { problems_in, ride_of }

// These are on lines 2 to 5.
const originals: List<Text> = [
  "2027-01-01 defect A on pad",
  "2027-01-01 defect B on pad",
  `2027-01-01 defect C on pad depends-on A, B "worn"`,
  "2027-01-02 repair R touches pad, seat fixes A, B",
]

fn ride_adding(records: [Text]) -> Ride { ride_of(originals + records) }

fn problems_adding(records: [Text]) -> List<Text> { problems_in(originals + records) }

test "a repeat is skipped, and the first line keeps its note or lack of one" {
  ride = ride_adding([
    each(
      "2027-01-01 defect A on pad",
      `2027-01-01 defect A on pad "cracked"`,
      "2027-01-01 defect C on pad depends-on A, B",
      `2027-01-01  defect C on pad depends-on B,A "worn out"`,
      "2027-01-02 repair R touches pad, seat fixes A, B",
      "2027-01-02\trepair R touches pad ,seat fixes B, A",
      `2027-01-02 repair R touches pad, seat, pad fixes A, B, A "new pad"`,
    ),
  ])
  expect ride == Ride { ..ride_adding([]), repeats_skipped: 1 }
}

test "a name can't be used twice" {
  expect problems_in(["2027-01-01 defect D on pad", "2027-01-02 defect D on seat"])
    == ["3: there's already a defect called `D`"]
  expect problems_in(["2027-01-01 repair R touches pad", "2027-01-02 repair R touches seat"])
    == ["3: there's already a repair called `R`"]
}

test "a defect with another time, component or dependency is no repeat" {
  record = each(
    "2027-01-03 defect C on pad depends-on A, B",
    "2026-12-31 defect C on pad depends-on A, B",
    "2027-01-01T08:00 defect C on pad depends-on A, B",
    "2027-01-01 defect C on seat depends-on A, B",
    "2027-01-01 defect C on pad depends-on A, B, C",
    "2027-01-01 defect C on pad depends-on A, Z",
    "2027-01-01 defect C on pad",
  )
  expect problems_adding([record]) == ["6: there's already a defect called `C`"]
}

test "a repair with another time, other fixes, or other or reordered components is no repeat" {
  record = each(
    "2027-01-04 repair R touches pad, seat fixes A, B",
    "2026-12-31 repair R touches pad, seat fixes A, B",
    "2027-01-02..2099-01-01 repair R touches pad, seat fixes A, B",
    "2027-01-02 repair R touches seat, pad fixes A, B",
    "2027-01-02 repair R touches pad fixes A, B",
    "2027-01-02 repair R touches pad, seat, train fixes A, B",
    "2027-01-02 repair R touches pad, seat fixes A, B, C",
    "2027-01-02 repair R touches pad, seat fixes A",
  )
  expect problems_adding([record]) == ["6: there's already a repair called `R`"]
}

test "a repeated record's problem is reported once, on its first line" {
  record = each(
    "2027-01-03 defect D on pda",
    "2027-01-03 defect D on pad depends-on D",
    "2027-01-03 repair S touches pad fixes Z",
    "2027-01-03 repair S touches seat fixes C",
    "2026-12-31 repair S touches pad fixes C",
  )
  expect problems_adding([record]).size == 1
  expect problems_adding([record, record]) == problems_adding([record])
}

test "a record that's refused for its name is reported once, and its repeats are counted" {
  (defect, repair) = ("2027-01-03 defect A on seat", "2027-01-03 repair R touches seat")
  records: List<Text> = [defect, repair, defect, repair, "2027-01-03 defect B on seat", repair]
  expect problems_adding(records) == [
    "6: there's already a defect called `A`",
    "7: there's already a repair called `R`",
    "10: there's already a defect called `B`",
  ]
  expect ride_adding(records).repeats_skipped == 3
}

test "a repair is no repeat of a defect" {
  repair = "2027-01-01 repair A touches pad"
  ride = ride_adding([repair, "2027-01-01 defect A on seat", "2027-01-01 repair A touches seat"])
  expect ride.repairs.map(each => each.name) == ["R", "A"]
  expect ride.problems.map(each => each.line_number else 0) == [7, 8]
  expect ride.repeats_skipped == 0
}

test "a line that can't be read or is in the future is a problem each time" {
  record = each(
    "2027-01-01 defect A on pad seat",
    `2027-01-01 defect A on pad "cracked`,
    "2027-01-07 defect D on pad",
    "2027-01-07 repair S touches pad",
  )
  ride = ride_adding([record, record])
  expect ride.problems.map(each => each.line_number else 0) == [6, 7]
  expect ride.repeats_skipped == 0
}

test "a history that's pasted in twice still clears the ride" with scenarios {
  stdout = """
    CLEARED: X may reopen.

    Tests that count:
      stop, passed 2026-12-01T10:00

    Defects closed: 1 of 1
    Repeated lines skipped: 2

    """
  events = [
    "2026-12-01T08:00 defect D1 on brake",
    "2026-12-01T09:00 repair R1 touches brake fixes D1",
    "2026-12-01T10:00 pass stop",
    "2026-12-01T08:00 defect D1 on brake",
    "2026-12-01T09:00 repair R1 touches brake fixes D1",
    "2026-12-01T10:00 pass stop",
  ]
  at_test_time(() => {
    expect run_on(brake_and_gate, events) == CommandResult { exit_code: 0, stdout }
  })
}

test "a repeated record is listed once, with its first note, and each repeat is counted"
    with scenarios {
  stdout = """
    BLOCKED: X may not reopen.

    Open defects:
      D1 on brake, found 2026-12-02T08:00: "squeals"
        - it needs a pass that counts, from stop

    Tests still needed:
      stop, whose pass (2026-12-01T10:00) doesn't count
        - repair R1 to brake (2026-12-02T09:00) came after that pass

    Defects closed: 0 of 1
    Repeated lines skipped: 3

    """
  events = [
    "2026-12-01T10:00 pass stop",
    `2026-12-02T08:00 defect D1 on brake "squeals"`,
    "2026-12-02T09:00 repair R1 touches brake, gate fixes D1",
    `2026-12-02T08:00 defect D1 on brake "squeals when cold"`,
    `2026-12-02T09:00  repair R1  touches brake,gate fixes D1 "new pads"`,
    "2026-12-02T08:00 defect D1 on brake",
  ]
  at_test_time(() => {
    expect run_on(brake_and_gate, events) == CommandResult { exit_code: 1, stdout }
  })
}

test "a name that's used again with other components blocks the ride" with scenarios {
  stdout = """
    BLOCKED: X may not reopen.

    Problems in the records (until they're mended, the lists below may be wrong):
      h:5: there's already a defect called `W1`
      h:6: there's already a repair called `W1`

    Tests that count:
      stop, passed 2026-12-01T10:00

    Defects closed: 1 of 1

    """
  events = [
    "2026-12-01T08:00 defect W1 on brake",
    "2026-12-01T09:00 repair W1 touches brake fixes W1",
    "2026-12-01T10:00 pass stop",
    "2026-12-01T08:00 defect W1 on gate",
    "2026-12-01T09:00 repair W1 touches brake, gate fixes W1",
    "2026-12-01T10:00 pass stop",
  ]
  at_test_time(() => {
    expect run_on(brake_and_gate, events) == CommandResult { exit_code: 1, stdout }
  })
}

test "a line that uses a name again can't hide work or a defect from the gate" with scenarios {
  sound = """
    2026-12-01T08:00 defect D1 on brake
    2026-12-01T09:00 repair R1 touches brake fixes D1
    2026-12-01T10:00 pass stop
    """
  again = each(
    "2026-12-02T09:00 repair R1 touches brake fixes D1",
    "2026-12-01T09:00..2099-01-01 repair R1 touches brake fixes D1",
    "2026-12-01T09:00 repair R1 touches brake fixes D1, D2",
    "2026-12-02T08:00 defect D1 on brake",
    "2026-12-01T08:00 defect D1 on brake depends-on D2",
  )
  at_test_time(() => {
    expect run_on(brake_and_gate, [sound]).exit_code == 0
    outcome = run_on(brake_and_gate, [sound, again])
    expect outcome.exit_code == 1 and outcome.stdout.contains("h:5: there's already a ")
    expect not outcome.stdout.contains("Repeated")
  })
}

test "a repeat's problem is reported once, but a time in the future each time" with scenarios {
  stdout = """
    BLOCKED: X may not reopen.

    Problems in the records (until they're mended, the lists below may be wrong):
      h:2: there's no record of component `gaet`
      h:3: 2098-12-01T09:00 is in the future
      h:6: 2098-12-01T09:00 is in the future

    Tests that count:
      stop, passed 2026-12-01T10:00

    Defects closed: 0 of 0
    Repeated lines skipped: 1

    """
  events = [
    "2026-12-01T09:00 repair R1 touches gaet",
    "2098-12-01T09:00 repair R2 touches gate",
    "2026-12-01T10:00 pass stop",
    "2026-12-01T09:00 repair R1 touches gaet",
    "2098-12-01T09:00 repair R2 touches gate",
  ]
  at_test_time(() => {
    expect run_on(brake_and_gate, events) == CommandResult { exit_code: 1, stdout }
  })
}

test "an unfinished repair that's repeated is listed once" with scenarios {
  stdout = """
    BLOCKED: X may not reopen.

    Repairs not finished:
      R1 to gate (2027-01-05..2099-02-01): "new latch"

    Tests that count:
      stop, passed 2027-01-05T10:00

    Defects closed: 0 of 0
    Repeated lines skipped: 1

    """
  events = [
    "2027-01-05T10:00 pass stop",
    `2027-01-05..2099-02-01 repair R1 touches gate "new latch"`,
    `2027-01-05..2099-02-01 repair R1 touches gate "latch on order"`,
  ]
  at_test_time(() => {
    expect run_on(brake_and_gate, events) == CommandResult { exit_code: 1, stdout }
  })
}

test "a record that's repeated in the ride file blocks the ride" with scenarios {
  stdout = """
    BLOCKED: X may not reopen.

    Problems in the records (until they're mended, the lists below may be wrong):
      r:5: there's already a component called `gate`

    Tests that count:
      stop, passed 2026-12-01T10:00

    Defects closed: 0 of 0

    """
  plan: List<Text> = [
    "component brake",
    "component gate",
    "component gate",
    "test stop covers brake",
  ]
  events = ["2026-12-01T10:00 pass stop"]
  at_test_time(() => {
    expect run_on(plan, events) == CommandResult { exit_code: 1, stdout }
  })
}

test "repeats are counted with `--on`" with scenarios {
  stdout = """
    CLEARED: X may reopen on 2099-01-01.
    This holds through 2101-11-30, unless the records change.

    Tests that count:
      stop, passed 2026-12-01T10:00, good through 2101-11-30

    Defects closed: 0 of 0
    Repeated lines skipped: 1

    """
  plan: List<Text> = ["component brake", "component gate", "test stop covers brake every 75 years"]
  events = [
    "2026-12-01T09:00 repair R1 touches brake",
    "2026-12-01T10:00 pass stop",
    "2026-12-01T09:00 repair R1 touches brake",
  ]
  at_test_time(() => {
    write_records(plan, events)
    expect run_command("r h --on 2099-01-01") == CommandResult { exit_code: 0, stdout }
  })
}

test "a refused line's repeats are skipped, with their defects in any order" with scenarios {
  stdout = """
    BLOCKED: X may not reopen.

    Problems in the records (until they're mended, the lists below may be wrong):
      h:6: there's already a repair called `R1`
      h:8: there's already a defect called `D1`

    Tests that count:
      stop, passed 2026-12-01T10:00

    Defects closed: 2 of 2
    Repeated lines skipped: 3

    """
  plan: List<Text> = ["component brake", "component gate", "test stop covers brake"]
  events = [
    "2026-12-01T08:00 defect D1 on brake",
    "2026-12-01T08:00 defect D2 on brake",
    "2026-12-01T09:00 repair R1 touches brake, gate fixes D1, D2",
    "2026-12-01T09:00 repair R1 touches brake, gate fixes D2, D1",
    "2026-12-01T09:00 repair R1 touches gate, brake fixes D1, D2",
    "2026-12-01T09:00 repair R1 touches gate, brake fixes D2, D1",
    "2026-12-01T08:00:00 defect D1 on brake",
    `2026-12-01T08:00:00 defect D1 on brake "again"`,
    "2026-12-01T10:00 pass stop",
  ]
  at_test_time(() => {
    expect run_on(plan, events) == CommandResult { exit_code: 1, stdout }
  })
}
