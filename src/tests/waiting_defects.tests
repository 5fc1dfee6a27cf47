// An open defect that only waits for the tests still needed is named after them, and has no entry.
import server/scenarios { CommandResult }
import ./helpers/command { at_test_time, run_on }

const coaster: List<Text> = [
  "component train",
  "component wheel in train",
  "component bar in train",
  "test loaded covers train",
  "test restraints covers bar",
]

test "old defects that only wait for tests are named, ten to a line" with scenarios {
  stdout = """
    BLOCKED: X may not reopen.

    Open defects:
      D13 on bar, found 2026-12-01T06:00: "loose"
        - it needs a pass that counts, from loaded or restraints

    Tests still needed:
      loaded, whose pass (2026-11-20T09:00) doesn't count
        - repair R13 to bar (2026-12-01T07:00) came after that pass
      restraints, whose pass (2026-11-20T09:30) doesn't count
        - repair R13 to bar (2026-12-01T07:00) came after that pass

    Open defects that only wait for those tests:
      D1, D2, D3, D4, D5, D6, D7, D8, D9, D10
      D11, D12

    Defects closed: 0 of 13

    """
  var events = List<Text>()
  for n in 1..=12 {
    events.push("2026-11-{n.zero_pad(2)}T06:00 defect D{n} on wheel")
    events.push("2026-11-{n.zero_pad(2)}T07:00 repair R{n} touches wheel fixes D{n}")
  }

  events += [
    "2026-11-20T09:00 pass loaded",
    "2026-11-20T09:30 pass restraints",
    `2026-12-01T06:00 defect D13 on bar "loose"`,
    "2026-12-01T07:00 repair R13 touches bar fixes D13",
  ]
  at_test_time(() => {
    expect run_on(coaster, events) == CommandResult { exit_code: 1, stdout }
  })
}

test "a defect whose retest failed keeps its entry, as does one that needs it" with scenarios {
  stdout = """
    BLOCKED: X may not reopen.

    Open defects:
      D2 on bar, found 2026-12-01T06:00
        - it needs a pass after the failure of restraints (2026-12-01T09:30)
      D3 on wheel, found 2026-12-01T06:10
        - it depends on D2, which is open

    Tests still needed:
      restraints, whose pass (2026-11-01T09:30) doesn't count
        - a failure (2026-12-01T09:30) came after that pass
        - repair R2 to bar (2026-12-01T07:00) came after that pass

    Open defects that only wait for those tests:
      D1, D4

    Tests that count:
      loaded, passed 2026-12-01T09:00

    Defects closed: 0 of 4

    """
  events = [
    "2026-11-01T06:00 defect D1 on bar",
    "2026-11-01T07:00 repair R1 touches bar fixes D1",
    "2026-11-01T09:00 pass loaded",
    "2026-11-01T09:30 pass restraints",
    "2026-12-01T06:00 defect D2 on bar",
    "2026-12-01T06:10 defect D3 on wheel depends-on D2",
    "2026-12-01T06:20 defect D4 on wheel depends-on D1",
    "2026-12-01T07:00 repair R2 touches bar, wheel fixes D2, D3, D4",
    "2026-12-01T09:00 pass loaded",
    "2026-12-01T09:30 fail restraints",
  ]
  at_test_time(() => {
    expect run_on(coaster, events) == CommandResult { exit_code: 1, stdout }
  })
}

test "defects in a circle keep their entries" with scenarios {
  stdout = """
    BLOCKED: X may not reopen.

    Problems in the records (until they're mended, the lists below may be wrong):
      h:2: defects depend on each other in a circle: D1, D2

    Open defects:
      D1 on wheel, found 2026-11-01T06:00
        - it needs a pass that counts, from loaded
        - it depends on D2, which is open
      D2 on wheel, found 2026-11-01T06:10
        - it needs a pass that counts, from loaded
        - it depends on D1, which is open

    Tests still needed:
      loaded, whose pass (2026-11-01T09:00) doesn't count
        - a failure (2026-11-02T09:00) came after that pass

    Open defects that only wait for those tests:
      D3

    Tests that count:
      restraints, passed 2026-11-01T09:30

    Defects closed: 0 of 3

    """
  events = [
    "2026-11-01T06:00 defect D1 on wheel depends-on D2",
    "2026-11-01T06:10 defect D2 on wheel depends-on D1",
    "2026-11-01T06:20 defect D3 on wheel",
    "2026-11-01T07:00 repair R1 touches wheel fixes D1, D2, D3",
    "2026-11-01T09:00 pass loaded",
    "2026-11-01T09:30 pass restraints",
    "2026-11-02T09:00 fail loaded",
  ]
  at_test_time(() => {
    expect run_on(coaster, events) == CommandResult { exit_code: 1, stdout }
  })
}
