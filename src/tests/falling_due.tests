// A pass runs out if its test has an interval, and `--on` asks what's needed on a later day.
import server/scenarios { CommandResult, move_clock, run_command }
import ./helpers/command { at_test_time, daily_stop, run_on, write_records }
import ./helpers/records { moment }

// The earliest of the last good days is 2099-02-28.
fn write_long_intervals() {
  plan: List<Text> = [
    "component brake",
    "component track",
    "component gate",
    "test stop covers brake every 900 months",
    "test survey covers track every 75 years",
    "test latch covers gate",
  ]
  events = ["2026-12-15T09:00 pass stop", "2024-02-29T00:30 pass survey", "2019-06-01 pass latch"]
  write_records(plan, events, "Pacific/Auckland")
}

test "a pass that has run out blocks the ride, and opens no defect" with scenarios {
  stdout = """
    BLOCKED: X may not reopen.

    Tests still needed:
      stop, whose pass (2019-06-01T23:30) doesn't count
        - it's due every 1 day, and that pass is only good through 2019-06-01

    Tests that count:
      survey, passed 2019-06-01T10:00

    Defects closed: 1 of 1

    """
  plan: List<Text> = [
    "component brake",
    "component track",
    `test stop covers brake every 1 day "before opening"`,
    "test survey covers track",
  ]
  events = [
    "2019-06-01T06:00 defect D1 on brake",
    "2019-06-01T07:00 repair R1 touches brake fixes D1",
    "2019-06-01T23:30 pass stop",
    "2019-06-01T10:00 pass survey",
  ]
  at_test_time(() => {
    expect run_on(plan, events, "America/Los_Angeles") == CommandResult { exit_code: 1, stdout }
  })
}

test "a pass's age is the last of the reasons that it doesn't count" with scenarios {
  stdout = """
    BLOCKED: X may not reopen.

    Tests still needed:
      loaded, whose pass (2026-10-25..2026-10-28) doesn't count
        - a failure (2026-10-30T09:00) came after that pass
        - repair R2 to wheel (2026-10-31T09:00) came after that pass: "new tyre"
        - it's due every 2 weeks, and that pass is only good through 2026-11-07
      walk, whose pass (2026-01-30T09:00) doesn't count
        - it's due every 1 month, and that pass is only good through 2026-02-28
      latch, whose pass (2026-03-01T09:00) doesn't count
        - it's due every 1 months, and that pass is only good through 2026-03-31
      posts
        - it has no recorded result

    Open defects that only wait for those tests:
      D1

    Defects closed: 0 of 1

    """
  plan: List<Text> = [
    "component train",
    "component wheel in train",
    "component track",
    "component gate",
    "component fence",
    "test loaded covers train every 2 weeks",
    "test walk covers track every 1 month",
    "test latch covers gate every 1 months",
    "test posts covers fence every 7 days",
  ]
  events = [
    "2026-10-20T06:00 defect D1 on wheel",
    "2026-10-20T07:00 repair R1 touches wheel fixes D1",
    "2026-10-25..2026-10-28 pass loaded",
    "2026-10-30T09:00 fail loaded",
    `2026-10-31T09:00 repair R2 touches wheel "new tyre"`,
    "2026-01-02 pass walk",
    "2026-01-30T09:00 pass walk",
    "2026-03-01T09:00 pass latch",
  ]
  at_test_time(() => {
    expect run_on(plan, events, "America/New_York") == CommandResult { exit_code: 1, stdout }
  })
}

test "an interval that can't be read blocks the ride" with scenarios {
  stdout = """
    BLOCKED: X may not reopen.

    Problems in the records (until they're mended, the lists below may be wrong):
      r:5: expected an interval, such as `every 7 days`
      r:6: expected an interval, such as `every 7 days`
      r:7: expected an interval, such as `every 7 days`
      r:8: expected an interval, such as `every 7 days`
      r:9: expected an interval, such as `every 7 days`

    Tests that count:
      stop, passed 2026-12-01T09:00, good through 3025-11-30

    Defects closed: 0 of 0

    """
  plan: List<Text> = [
    "component brake",
    "test stop covers brake every 999 years",
    "test a covers brake every 0 days",
    "test b covers brake every 1000 days",
    "test c covers brake every 4 hours",
    "test d covers brake every week",
    "test e covers brake every",
  ]
  events = ["2026-12-01T09:00 pass stop"]
  at_test_time(() => {
    expect run_on(plan, events) == CommandResult { exit_code: 1, stdout }
  })
}

test "a daily pass is good for one day on the ride's clocks" with scenarios {
  at_test_time(() => {
    // It's 01:00 on the 7th in Auckland.
    expect run_on(daily_stop, ["2027-01-06T23:59 pass stop"], "Pacific/Auckland").exit_code == 1
    expect run_on(daily_stop, ["2027-01-07T00:00 pass stop"], "Pacific/Auckland").exit_code == 0
  })
}

test "a pass goes by its written day where the clocks skip midnight" with scenarios {
  // In Havana, 00:10 on 8 March 2026 never came, and may mean 23:10 on the 7th.
  plan: List<Text> = ["component brake", "test stop covers brake every 305 days"]
  passes: List<Text> = ["2026-03-07T23:45 pass stop", "2026-03-08T00:10 pass stop"]
  setback = "2026-03-07T23:30 {each("fail stop", "repair R1 touches brake")}"
  at_test_time(() => {
    cleared_run = run_on(plan, passes, "America/Havana")
    expect cleared_run.exit_code == 0
    expect cleared_run.stdout.contains("stop, passed 2026-03-08T00:10, good through 2027-01-06\n")

    blocked_run = run_on(plan, passes + [setback], "America/Havana")
    expect blocked_run.exit_code == 1
    expect blocked_run.stdout.contains("that pass is only good through 2027-01-05\n")
  })
}

test "a clearance holds through the earliest of its last good days" with scenarios {
  stdout = """
    CLEARED: X may reopen.
    This holds through 2099-02-28, unless the records change.

    Tests that count:
      stop, passed 2026-12-15T09:00, good through 2101-12-14
      survey, passed 2024-02-29T00:30, good through 2099-02-28
      latch, passed 2019-06-01

    Defects closed: 0 of 0

    """
  at_test_time(() => {
    write_long_intervals()
    expect run_command("r h") == CommandResult { exit_code: 0, stdout }
  })
}

test "a clearance holds until the ride's clocks end its last day, and no longer" with scenarios {
  at_test_time(() => {
    write_long_intervals()
    first = run_command("r h")
    move_clock(moment("2099-02-28T23:59:00+13:00") - Clock.now())
    expect run_command("r h") == first

    move_clock(1m)
    late = run_command("r h")
    expect late.exit_code == 1 and not late.stdout.contains("This holds")
  })
}

test "`--on` clears the ride on its last good day" with scenarios {
  stdout = """
    CLEARED: X may reopen on 2099-02-28.
    This holds through 2099-02-28, unless the records change.

    Tests that count:
      stop, passed 2026-12-15T09:00, good through 2101-12-14
      survey, passed 2024-02-29T00:30, good through 2099-02-28
      latch, passed 2019-06-01

    Defects closed: 0 of 0

    """
  at_test_time(() => {
    write_long_intervals()
    expect run_command("--on 2099-02-28 r h") == CommandResult { exit_code: 0, stdout }
  })
}

test "`--on` says what's needed on the day after a last good day" with scenarios {
  stdout = """
    BLOCKED: X may not reopen on 2099-03-01.

    Tests still needed:
      survey, whose pass (2024-02-29T00:30) doesn't count
        - it's due every 75 years, and that pass is only good through 2099-02-28

    Tests that count:
      stop, passed 2026-12-15T09:00, good through 2101-12-14
      latch, passed 2019-06-01

    Defects closed: 0 of 0

    """
  at_test_time(() => {
    write_long_intervals()
    expect run_command("r h --on 2099-03-01") == CommandResult { exit_code: 1, stdout }
  })
}

test "`--on` doesn't take planned work for done work" with scenarios {
  stdout = """
    BLOCKED: X may not reopen on 2099-01-01.

    Problems in the records (until they're mended, the lists below may be wrong):
      h:3: 2098-12-01T09:00 is in the future

    Repairs not finished:
      R1 to gate (2027-01-05..2098-01-01)

    Tests still needed:
      stop, whose pass (2026-12-01T09:00) doesn't count
        - it's due every 1 year, and that pass is only good through 2027-11-30

    Defects closed: 0 of 0

    """
  plan: List<Text> = ["component brake", "component gate", "test stop covers brake every 1 year"]
  events = [
    "2026-12-01T09:00 pass stop",
    "2098-12-01T09:00 pass stop",
    "2027-01-05..2098-01-01 repair R1 touches gate",
  ]
  at_test_time(() => {
    write_records(plan, events)
    expect run_command("r h --on 2099-01-01") == CommandResult { exit_code: 1, stdout }
  })
}

test "of the passes that count, the one that's good for longest is shown" with scenarios {
  stdout = """
    CLEARED: X may reopen.
    This holds through 2120-03-07, unless the records change.

    Tests that count:
      stop, passed 2020-03-08T00:10, good through 2120-03-07

    Defects closed: 0 of 0

    """
  plan: List<Text> = ["component brake", "test stop covers brake every 100 years"]
  events = ["2020-03-07T23:45 pass stop", "2020-03-08T00:10 pass stop"]
  at_test_time(() => {
    expect run_on(plan, events, "America/Havana") == CommandResult { exit_code: 0, stdout }
  })
}
