// A fix has to touch its defect and can't be dated before it. Every repair has to be finished, and
// undermines the passes that may be earlier.
import server/scenarios { CommandResult }
import ./helpers/command { at_test_time, brake_and_gate, run_on }
import ./helpers/histories { problems_in }

test "a fix has to touch the defect's component, or something inside or around it" {
  defect = "2027-01-01 defect D on brakes"
  touched = each("pad", "brakes", "train", "seat, pad")
  expect problems_in([defect, "2027-01-02 repair R touches {touched} fixes D"]).is_empty()
  expect problems_in([defect, "2027-01-02 repair R touches seat fixes D"])
    == ["3: R fixes D, but doesn't touch its component `brakes`"]
}

test "a repair has one problem for each defect that it's dated before or doesn't touch" {
  expect problems_in([
    "2027-01-02 repair R touches pad fixes A, B, C, D, E, A",
    "2027-01-03T00:00:00 defect A on pad",
    "2027-01-02T23:59:59 defect B on pad",
    "2027-01-03 defect C on seat",
    "2027-01-03 defect D on brakes",
    "2027-01-03 defect E on pda",
  ])
    == [
      "2: R fixes A, but is dated before it was found",
      "2: R fixes C, but doesn't touch its component `seat`",
      "2: R fixes D, but is dated before it was found",
      "2: R fixes E, but is dated before it was found",
      "7: there's no record of component `pda`",
    ]
}

test "a fix that's dated before its defect was found blocks the ride" with scenarios {
  stdout = """
    BLOCKED: X may not reopen.

    Problems in the records (until they're mended, the lists below may be wrong):
      h:5: R2 fixes D1, but is dated before it was found

    Tests that count:
      stop, passed 2026-12-01T10:00

    Defects closed: 1 of 1

    """
  events = [
    "2026-12-01T08:00 defect D1 on brake",
    "2026-12-01T09:00 repair R1 touches brake fixes D1",
    "2026-12-01T10:00 pass stop",
    "2026-01-04T09:00 repair R2 touches brake fixes D1",
  ]
  at_test_time(() => {
    expect run_on(brake_and_gate, events) == CommandResult { exit_code: 1, stdout }
  })
}

test "neither a fix that's too close to tell nor finished work on an untested gate blocks the ride"
    with scenarios {
  stdout = """
    CLEARED: X may reopen.

    Tests that count:
      stop, passed 2026-12-02T10:00

    Defects closed: 1 of 1

    """
  events = [
    "2026-12-01T08:00 defect D1 on brake",
    "2026-12-01 repair R1 touches brake fixes D1",
    "2026-12-02T09:00 repair R2 touches brake fixes D1",
    "2026-12-02T10:00 pass stop",
    "2026-12-03..2026-12-04 repair R3 touches gate",
  ]
  at_test_time(() => {
    expect run_on(brake_and_gate, events) == CommandResult { exit_code: 0, stdout }
  })
}

test "a repair that isn't finished blocks the ride, though no test covers it" with scenarios {
  stdout = """
    BLOCKED: X may not reopen.

    Repairs not finished:
      R1 to gate (2027-01-05..2099-02-01)

    Tests that count:
      stop, passed 2027-01-05T10:00

    Defects closed: 0 of 0

    """
  events = ["2027-01-05T10:00 pass stop", "2027-01-05..2099-02-01 repair R1 touches gate"]
  at_test_time(() => {
    expect run_on(brake_and_gate, events) == CommandResult { exit_code: 1, stdout }
  })
}

test "unfinished repairs are listed as they were written, and undermine tests" with scenarios {
  stdout = """
    BLOCKED: X may not reopen.

    Repairs not finished:
      R2 to fence, gate (2027-01-05..2099-02-01): "new latch"
      R1 to gate, brake (2027-01-04..2099-01-01)

    Open defects:
      D1 on brake, found 2027-01-03
        - it needs a pass that counts, from stop

    Tests still needed:
      stop, whose pass (2027-01-02T10:00) doesn't count
        - repair R1 to brake (2027-01-04..2099-01-01) came after that pass

    Defects closed: 0 of 1

    """
  events = [
    "2027-01-02T10:00 pass stop",
    "2027-01-03 defect D1 on brake",
    `2027-01-05..2099-02-01 repair R2 touches fence, gate "new latch"`,
    "2027-01-04..2099-01-01 repair R1 touches gate, brake fixes D1",
  ]
  at_test_time(() => {
    expect run_on(brake_and_gate, events) == CommandResult { exit_code: 1, stdout }
  })
}

test "an assembly that only shares a part undermines a test, but can't fix a defect"
    with scenarios {
  stdout = """
    BLOCKED: X may not reopen.

    Problems in the records (until they're mended, the lists below may be wrong):
      h:5: R1 fixes D1, but doesn't touch its component `brake`

    Open defects:
      D1 on brake, found 2026-12-02
        - it hasn't been repaired
        - it needs a pass after a repair, from stop

    Tests still needed:
      stop, whose pass (2026-12-01T10:00) doesn't count
        - repair R1 to controls (2026-12-03) came after that pass

    Tests that count:
      wear, passed 2026-12-01T10:30

    Defects closed: 0 of 1

    """
  plan: List<Text> = [
    "component brake",
    "component controls",
    "component sensor in brake, controls",
    "component pad in brake",
    "test stop covers brake",
    "test wear covers pad",
  ]
  events = [
    "2026-12-01T10:00 pass stop",
    "2026-12-01T10:30 pass wear",
    "2026-12-02 defect D1 on brake",
    "2026-12-03 repair R1 touches controls fixes D1",
  ]
  at_test_time(() => {
    expect run_on(plan, events) == CommandResult { exit_code: 1, stdout }
  })
}

test "a repair in the hour that the clocks repeat undermines a pass in that hour" with scenarios {
  stdout = """
    BLOCKED: X may not reopen.

    Tests still needed:
      stop, whose pass (2026-11-01T01:50) doesn't count
        - repair R1 to brake (2026-11-01T01:10) can't be put in order with that pass

    Defects closed: 0 of 0

    """
  plan: List<Text> = ["component brake", "component gate", "test stop covers brake"]
  events = ["2026-11-01T01:10 repair R1 touches brake", "2026-11-01T01:50 pass stop"]
  at_test_time(() => {
    expect run_on(plan, events, "America/New_York") == CommandResult { exit_code: 1, stdout }
  })
}
