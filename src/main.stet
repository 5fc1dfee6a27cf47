// ride-gate RIDE HISTORY
//
// Reads the two files, prints the verdict, and exits with 0 only if the ride is cleared.
import cli
import io
import tasks
import zone { Zone }
import ./formats { records_in }
import ./history { read_ride }
import ./matching { is_read_from, results_leave_the_plan_alone }
import ./plans { read_plan }
import ./reports { FileNames }
import ./rides { Ride }
import ./verdicts { judge, may_reopen }

// Decides from a ride's records whether it may reopen. Exits with 0 if it's cleared, and with 1 if
// it's blocked.
data Options {
  ride: cli.File,     // the ride's components and required tests
  history: cli.File,  // its dated defects, repairs and test results
}

Options is cli.Cli { ride as "RIDE", history as "HISTORY" }

const cleared: u8 = 0
const blocked: u8 = 1
const report_lost: u8 = 3

fn load(options: Options) -> Ride {
  claim if succeeds and result.problems.size == 0 {
    any io.read_text(ride_path, _) returned ride_text {
      ride_path == options.ride.path() and any io.read_text(history_path, _) returned history_text {
        history_path == options.history.path()
          and any Clock.now() returned now {
            any clocks: Zone { is_read_from(result, ride_text, history_text, clocks, now) }
          }
      }
    }
  }

  ride_from(io.read_text(options.ride.path()), io.read_text(options.history.path()), Clock.now())
}

fn ride_from(ride_text: Str, history_text: Str, now: Moment) -> Ride {
  claim if result.problems.size == 0 {
    any clocks: Zone { is_read_from(result, ride_text, history_text, clocks, now) }
  }

  plan = read_plan(ride_text)
  ride = read_ride(plan, history_text, now)
  prove if ride.problems.size == 0 {
    is_read_from(ride, ride_text, history_text, plan.clocks, now)
  } by {
    results_leave_the_plan_alone(
      records_in(ride_text),
      plan.clocks,
      plan.components,
      plan.tests.values(),
      ride.tests,
    )
  }

  ride
}

fn announce(ride: Ride, files: FileNames) -> u8 {
  claim if result == 0 { may_reopen(ride, ride.today) }
  claim if result == 1 { not may_reopen(ride, ride.today) }
  claim before io.write_stdout(printed) {
    printed.starts_with("CLEARED") == may_reopen(ride, ride.today)
  }

  claim before io.write_stdout(printed) { printed == reports.report(ride, judge(ride), files) }
  claim io.write_stdout called

  verdict = judge(ride)
  finish(reports.report(ride, verdict, files), if verdict.is_cleared { cleared } else { blocked })
}

fn finish(report: Str, exit_code: u8) -> u8 {
  io.write_stdout(report) catch e {
    return io.report(report_lost, "ride-gate: the report couldn't be written: {e}")
  }

  exit_code
}

fn main() -> u8 {
  // Given more than one argument, only a clearance of the files that they name exits with 0.
  claim tasks.Exit.quit never called
  claim before load(named) {
    any cli.read<Options>(_, _, _, _, _) returned options { named == options }
  }

  claim if result == 0 {
    (not load called and any Env.args() returned args { args.size <= 1 })
      or any load(_) returned ride { may_reopen(ride, ride.today) }
  }

  claim after cli.read<Options>(_, _, _, _, _) returned _ { load called }

  options = cli.read<Options>("ride-gate", prints_help: false) catch e {
    // The help exits with 0, which a script that named its files would take for a clearance.
    if e.reason is :help and Env.args().size > 1 {
      return cli.report(
        cli.invalid("ride-gate", "--help and -h can't be used with other arguments")
      )
    }

    return cli.report(e)
  }

  ride = load(options) catch e { return finish(reports.unreadable("{e}"), blocked) }
  announce(ride, FileNames { ride: options.ride.text(), history: options.history.text() })
}
