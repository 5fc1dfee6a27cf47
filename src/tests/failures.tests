// Which of a test's failures the report names, if several may be after a pass.
import server/scenarios { CommandResult }
import ./helpers/command { at_test_time, brake_and_gate, run_on }

test "a vague failure doesn't hide a certain one" with scenarios {
  stdout = """
    BLOCKED: X may not reopen.

    Tests still needed:
      stop, whose pass (2026-12-01T10:00) doesn't count
        - a failure (2026-12-01T15:00) came after that pass

    Defects closed: 0 of 0

    """
  events = ["2026-12-01T10:00 pass stop", "2026-12-01 fail stop", "2026-12-01T15:00 fail stop"]
  at_test_time(() => {
    expect run_on(brake_and_gate, events) == CommandResult { exit_code: 1, stdout }
  })
}

test "of the failures that may be latest, the first certain one is named, or else a vague one"
    with scenarios {
  stdout = """
    BLOCKED: X may not reopen.

    Tests still needed:
      stop, whose pass (2026-12-01T10:00) doesn't count
        - a failure (2026-12-02..2026-12-05) came after that pass
      latch, whose pass (2026-12-01T10:00) doesn't count
        - a failure (2026-11-30..2026-12-02) can't be put in order with that pass

    Defects closed: 0 of 0

    """
  plan: List<Text> = [
    "component brake",
    "component gate",
    "test stop covers brake",
    "test latch covers gate",
  ]
  events = [
    "2026-12-01T10:00 pass stop",
    "2026-11-30..2026-12-09 fail stop",
    "2026-12-04T09:00 fail stop",
    "2026-12-02..2026-12-05 fail stop",
    "2026-12-05 fail stop",
    "2026-12-01T10:00 pass latch",
    "2026-12-01 fail latch",
    "2026-11-30..2026-12-02 fail latch",
  ]
  at_test_time(() => {
    expect run_on(plan, events) == CommandResult { exit_code: 1, stdout }
  })
}

test "a defect names its test's last failure, while the test names a certain one" with scenarios {
  stdout = """
    BLOCKED: X may not reopen.

    Open defects:
      D1 on brake, found 2026-12-01T08:00
        - it needs a pass after the failure of hold (2026-11-30..2026-12-05)

    Tests still needed:
      hold, whose pass (2026-11-30T10:00) doesn't count
        - a failure (2026-12-02T09:00) came after that pass
        - repair R1 to brake (2026-12-01T09:00) came after that pass

    Tests that count:
      stop, passed 2026-12-01T10:00

    Defects closed: 0 of 1

    """
  plan: List<Text> = ["component brake", "test stop covers brake", "test hold covers brake"]
  events = [
    "2026-12-01T08:00 defect D1 on brake",
    "2026-12-01T09:00 repair R1 touches brake fixes D1",
    "2026-12-01T10:00 pass stop",
    "2026-11-30T10:00 pass hold",
    "2026-12-02T09:00 fail hold",
    "2026-11-30..2026-12-05 fail hold",
  ]
  at_test_time(() => {
    expect run_on(plan, events) == CommandResult { exit_code: 1, stdout }
  })
}
