// ride-gate [--on DAY] RIDE HISTORY
//
// Reads the two files, prints the verdict, and exits with 0 only if the ride is cleared.
import cli
import io
import tasks
import time { Date }
import zone { Zone }
import ./formats { records_in }
import ./joining { read_ride }
import ./matching { is_read_from, results_leave_the_plan_alone }
import ./plans { read_plan }
import ./reports { FileNames }
import ./rides { Ride }
import ./verdicts { judge, may_reopen }

// Decides from a ride's records whether it may reopen. Exits with 0 if it's cleared, and with 1 if
// it's blocked.
data Options {
  ride: cli.File,     // the ride's components and required tests
  history: cli.File,  // its dated defects, repairs and test results
  on: Date?,          // ask what's needed to open on this day (YYYY-MM-DD), today or later
}

Options is cli.Cli { ride as "RIDE", history as "HISTORY", on as "--on DAY" }

const cleared: u8 = 0
const blocked: u8 = 1
const report_lost: u8 = 3

fn load(options: Options) -> Ride {
  claim if succeeds and result.problems.size == 0 {
    any io.read_text(ride_path, _) returned ride_text {
      ride_path == options.ride.path() and any io.read_text(history_path, _) returned history_text {
        history_path == options.history.path()
          and any Clock.now() returned now {
            any clocks: Zone { is_read_from(result, ride_text, history_text, clocks, now) }
          }
      }
    }
  }

  ride_from(io.read_text(options.ride.path()), io.read_text(options.history.path()), Clock.now())
}

fn ride_from(ride_text: Str, history_text: Str, now: Moment) -> Ride {
  claim if result.problems.size == 0 {
    any clocks: Zone { is_read_from(result, ride_text, history_text, clocks, now) }
  }

  plan = read_plan(ride_text)
  ride = read_ride(plan, history_text, now)
  prove if ride.problems.size == 0 {
    is_read_from(ride, ride_text, history_text, plan.clocks, now)
  } by {
    results_leave_the_plan_alone(
      records_in(ride_text),
      plan.clocks,
      plan.components,
      plan.tests.values(),
      ride.tests,
    )
  }

  ride
}

fn announce(ride: Ride, on: Date?, files: FileNames) -> u8 {
  spec is_cleared = may_reopen(ride, on else ride.today)
  claim if result == 0 { is_cleared }
  claim if result == 1 { not is_cleared }
  claim before io.write_stdout(printed) { printed.starts_with("CLEARED") == is_cleared }

  claim before io.write_stdout(printed) { printed == reports.report(ride, judge(ride, on), files) }
  claim io.write_stdout called

  verdict = judge(ride, on)
  finish(reports.report(ride, verdict, files), if verdict.is_cleared { cleared } else { blocked })
}

fn finish(report: Str, exit_code: u8) -> u8 {
  io.write_stdout(report) catch e {
    return io.report(report_lost, "ride-gate: the report couldn't be written: {e}")
  }

  exit_code
}

fn main() -> u8 {
  // Given more than one argument, only a clearance of the files that they name exits with 0.
  claim tasks.Exit.quit never called
  claim before load(named) {
    any cli.read<Options>(_, _, _, _, _) returned options { named == options }
  }

  claim if result == 0 {
    (not load called and any Env.args() returned args { args.size <= 1 })
      or any load(named) returned ride {
        may_reopen(ride, ride.today) and may_reopen(ride, named.on else ride.today)
      }
  }

  claim after cli.read<Options>(_, _, _, _, _) returned _ { load called }

  options = cli.read<Options>("ride-gate", reject_repeats: true, prints_help: false) catch e {
    // The help exits with 0, which a script that named its files would take for a clearance.
    if e.reason is :help and Env.args().size > 1 {
      return cli.report(
        cli.invalid("ride-gate", "--help and -h can't be used with other arguments")
      )
    }

    // If its day is left out, `--on` takes a file's name for it.
    if e.reason is :too_few | :too_many and Env.args().any(arg => arg == "--on") {
      return cli.report(cli.invalid("ride-gate", "expected a day after --on, and two files' names"))
    }

    return cli.report(e)
  }

  ride = load(options) catch e { return finish(reports.unreadable("{e}"), blocked) }
  if options.on is some(day) and day < ride.today {
    return cli.report(
      cli.invalid(
        "ride-gate",
        "--on can't be before today, which is {ride.today} on the ride's clocks",
      )
    )
  }

  announce(ride, options.on, FileNames {
    ride: options.ride.text(),
    history: options.history.text(),
  })
}
