// The example, the command line and the exit codes. Each rule's own tests are in src/tests.
import server/scenarios { CommandResult, move_clock, run_command, start_command, write_file }
import ./tests/helpers/command { at_test_time, daily_stop, write_records }
import ./tests/helpers/records { read_texts }

const ride_file: [u8] = embed "../example/thunder-run.ride"
const history_file: [u8] = embed "../example/thunder-run.history"
const comet_ride: [u8] = embed "../example/comet.ride"
const comet_history: [u8] = embed "../example/comet.history"
const readme: [u8] = embed "../README.md"

// The example's history, with the two passes that it still needs.
fn retested() -> Text {
  passes = "2026-12-03T10:00 pass brake-stop\n2026-12-03T10:30 pass emergency-stop\n"
  history_file.utf8_lossy().replace("\nend\n", "\n{passes}end\n")
}

// The example's files are called `ride` and `history`, and the history above is `retested`.
fn with_example(scene: fn()) {
  at_test_time(files: [("ride", ride_file), ("history", history_file)], () => {
    write_file("retested", retested())
    scene()
  })
}

test "the example is blocked" with scenarios {
  stdout = """
    BLOCKED: Thunder Run may not reopen.

    Open defects:
      D-2 on speed-sensor, found 2026-12-02T15:35: "reads low"
        - it needs a pass that counts, from brake-stop or emergency-stop

    Tests still needed:
      brake-stop, whose pass (2026-12-02T15:00) doesn't count
        - repair R-2 to speed-sensor (2026-12-03T08:00) came after that pass: "recalibrated"
      emergency-stop, whose pass (2026-12-03) doesn't count
        - repair R-2 to speed-sensor (2026-12-03T08:00) can't be put in order with that pass: "recalibrated"

    Tests that count:
      loaded-run, passed 2026-12-02T14:00
      restraint-check, passed 2026-12-02T14:30

    Defects closed: 1 of 2

    """
  with_example(() => {
    expect run_command("ride history") == CommandResult { exit_code: 1, stdout }
  })
}

test "the example is cleared once its needed tests have passed" with scenarios {
  with_example(() => {
    outcome = run_command("ride retested")
    expect outcome.exit_code == 0 and outcome.stderr == ""
    expect outcome.stdout.starts_with("CLEARED: Thunder Run may reopen.\n")
  })
}

test "README.md shows each example's files, and what its commands print for years" with scenarios {
  files: List<(Str, [u8])> = [
    ("example/thunder-run.ride", ride_file),
    ("example/thunder-run.history", history_file),
    ("example/comet.ride", comet_ride),
    ("example/comet.history", comet_history),
  ]
  page = readme.utf8_lossy()
  for (_, contents) in files {
    expect page.contains("```text\n{contents.utf8_lossy()}```\n")
  }

  commands = page.lines().filter_map(line => line.strip_prefix("    tmp/main "))
  expect commands.size == 3
  years = each(0, 1, 15)
  at_test_time(files: files, () => {
    move_clock(24h * 366 * years)
    for arguments in commands {
      expect page.contains("{arguments}\n\n```text\n{run_command(arguments).stdout}```\n")
    }
  })
}

test "a file that can't be read blocks the ride" with scenarios {
  with_example(() => {
    stdout = "BLOCKED: the records can't be read.\n\n  \"lost\": no such file or folder\n"
    expect run_command("ride lost") == CommandResult { exit_code: 1, stdout }
    expect run_command("lost retested") == CommandResult { exit_code: 1, stdout }
  })
}

test "files that are empty, binary or mixed up block the ride" with scenarios {
  with_example(() => {
    write_file("empty", "")
    write_file("binary", [0xff, 0xfe, 0])
    for arguments in ["empty empty", "ride empty", "ride binary", "retested ride", "ride ride"] {
      outcome = run_command(arguments)
      expect outcome.exit_code == 1 and outcome.stdout.starts_with("BLOCKED")
    }
  })
}

test "a file that's cut short anywhere blocks the ride" {
  ride = ride_file.utf8_lossy().trim_end()
  events = retested().trim_end()
  expect judge(read_texts(ride, events)).is_cleared
  for size in 0..ride.size {
    expect not judge(read_texts(ride[..size], events)).is_cleared
  }

  for size in 0..events.size {
    expect not judge(read_texts(ride, events[..size])).is_cleared
  }
}

test "the command line needs both files" with scenarios {
  with_example(() => {
    outcome = run_command("ride")
    expect outcome.exit_code == 2 and outcome.stdout == ""
    expect run_command("--help").stdout.contains("usage")
  })
}

test "`--help` after the files' names is a wrong command line" with scenarios {
  with_example(() => {
    outcome = run_command("ride history --help")
    expect outcome.exit_code == 2 and outcome.stdout == "" and outcome.stderr.contains("--help")
  })
}

test "help is only given if it's asked for alone" with scenarios {
  help = each("--help", "-h")
  with_example(() => {
    alone = run_command(help)
    expect alone.exit_code == 0 and alone.stdout.starts_with("usage: ") and alone.stderr == ""

    for others in ["ride", "ride retested", "ride history x", "--help", "-h", "-x", "-", "--"] {
      words: List<Text> = others.words().map(word => "{word}")
      for at in 0..=words.size {
        outcome = run_command((words[..at] + ["{help}"] + words[at..]).join(" "))
        expect outcome.exit_code == 2 and outcome.stdout == "" and outcome.stderr.contains("--help")
      }
    }
  })
}

test "a clearance that can't be printed doesn't exit with 0" with scenarios {
  with_example(() => {
    process = start_command("ride retested")
    process.close_output()
    expect process.wait_for_exit(1m) == 3
  })
}

fn expect_on_refused(arguments: Str) {
  outcome = run_command(arguments)
  expect outcome.exit_code == 2 and outcome.stdout == "" and outcome.stderr.contains("--on")
}

test "`--on` may be today on the ride's clocks, but no earlier" with scenarios {
  at_test_time(() => {
    write_records(daily_stop, ["2026-12-01T09:00 pass stop"])
    expect_on_refused("r h --on 2026-12-01")
    expect_on_refused("r h --on 2027-01-05")
    expect run_command("r h --on 2027-01-06").stdout
      .starts_with("BLOCKED: X may not reopen on 2027-01-06.\n")

    write_records(daily_stop, ["2027-01-06 pass stop"], "Pacific/Auckland")
    expect_on_refused("r h --on 2027-01-06")

    // It's now the 7th in UTC.
    move_clock(13h)
    write_records(daily_stop, ["2027-01-06 pass stop"], "America/Los_Angeles")
    expect run_command("r --on 2027-01-06 h").exit_code == 0
  })
}

test "`--on` takes one real day" with scenarios {
  with_example(() => {
    for value in [
      "",
      "2027-02-29",
      "2027-1-9",
      "20270109",
      "2027-01-09T08:00",
      "2027-01-09..2027-01-10",
      "tomorrow",
      "9 January",
      "--help",
      "2027-01-09 --on 2027-01-09",
    ] {
      expect_on_refused("ride retested --on {value}".trim())
      expect_on_refused("--on {value} ride retested")
    }

    expect run_command("--help").stdout.contains("--on DAY")
  })
}

test "`--on` leaves the report on a file that can't be read as it is" with scenarios {
  day = each("2027-01-09", "2020-01-01")
  with_example(() => {
    for files in ["lost history", "ride lost"] {
      expect run_command("{files} --on {day}") == run_command(files)
    }
  })
}

test "a file that can't be read is reported ahead of an `--on` that's past" with scenarios {
  stdout = "BLOCKED: the records can't be read.\n\n  \"lost\": no such file or folder\n"
  at_test_time(() => {
    write_records(["component brake", "component gate", "test stop covers brake"], [])
    expect run_command("r lost --on 2020-01-01") == CommandResult { exit_code: 1, stdout }
  })
}
