// ride-gate RIDE HISTORY
//
// Reads the two files, prints the verdict, and exits with 0 only if the ride is cleared.
import cli
import io
import ./history { read_ride }
import ./plans { read_plan }
import ./reports { FileNames }
import ./rides { Ride }
import ./verdicts { judge, may_reopen }

// Decides from a ride's records whether it may reopen. Exits with 0 if it's cleared, and with 1 if
// it's blocked.
data Options {
  ride: cli.File,     // the ride's components and required tests
  history: cli.File,  // its dated defects, repairs and test results
}

Options is cli.Cli { ride as "RIDE", history as "HISTORY" }

const cleared: u8 = 0
const blocked: u8 = 1
const report_lost: u8 = 3

fn load(options: Options) -> Ride {
  plan = read_plan(io.read_text(options.ride.path()))
  read_ride(plan, io.read_text(options.history.path()), Clock.now())
}

fn announce(ride: Ride, files: FileNames) -> u8 {
  claim if result == 0 { may_reopen(ride) }

  verdict = judge(ride)
  finish(reports.report(ride, verdict, files), if verdict.is_cleared { cleared } else { blocked })
}

fn finish(report: Str, exit_code: u8) -> u8 {
  io.write_stdout(report) catch e {
    return io.report(report_lost, "ride-gate: the report couldn't be written: {e}")
  }

  exit_code
}

fn main() -> u8 {
  options = cli.read<Options>("ride-gate") catch e { return cli.report(e) }
  ride = load(options) catch e { return finish(reports.unreadable("{e}"), blocked) }
  announce(ride, FileNames { ride: options.ride.text(), history: options.history.text() })
}
