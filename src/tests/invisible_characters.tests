// A problem shows the characters that can't be seen by their codes.
import server/scenarios { CommandResult }
import ./helpers/command { at_test_time, brake_and_gate, run_on }

test "a problem in the history shows invisible and control characters by their codes"
    with scenarios {
  stdout = """
    BLOCKED: X may not reopen.

    Problems in the records (until they're mended, the lists below may be wrong):
      h:3: there's no record of test `stop<U+00A0>`
      h:4: `<U+FEFF>2026-12-03` isn't a time, such as 2027-01-05 or 2027-01-05T14:30
      h:5: the line has a control character, <U+200F>

    Tests that count:
      stop, passed 2026-12-01T10:00

    Defects closed: 0 of 0

    """
  events = [
    "2026-12-01T10:00 pass stop",
    "2026-12-02 fail stop\u{a0}",
    "\u{feff}2026-12-03 pass stop",
    "2026-12-04 pass stop \"ok\u{200f} \u{7}\"",
  ]
  at_test_time(() => {
    expect run_on(brake_and_gate, events) == CommandResult { exit_code: 1, stdout }
  })
}

test "a problem in the ride file shows invisible characters, but notes and visible letters are kept"
    with scenarios {
  stdout = """
    BLOCKED: X may not reopen.

    Problems in the records (until they're mended, the lists below may be wrong):
      r:6: there's no record of component `<U+200B>brake<U+200B>`
      h:4: there's no record of test `arrêt`

    Open defects:
      D1 on gate, found 2026-12-02: "gap of 3\u{a0}mm"
        - it hasn't been repaired
        - no test covers its component

    Tests that count:
      stop, passed 2026-12-01T10:00

    Defects closed: 0 of 1

    """
  plan: List<Text> = [
    "component brake",
    "component gate",
    "test stop covers brake",
    "component pad in \u{200b}brake\u{200b}",
  ]
  events = [
    "2026-12-01T10:00 pass stop",
    "2026-12-02 defect D1 on gate \"gap of 3\u{a0}mm\"",
    "2026-12-03 pass arrêt",
  ]
  at_test_time(() => {
    expect run_on(plan, events) == CommandResult { exit_code: 1, stdout }
  })
}
