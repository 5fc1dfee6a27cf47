// Runs the real command on a simulated machine. A test that uses this needs `with scenarios`.
import server/scenarios { CommandResult, move_clock, run_command, write_file }
import ../../main
import ./records { file_of, test_time }

// The records of a ride file that suits most tests. No test covers the gate or the fence.
pub const brake_and_gate: List<Text> = [
  "component brake",
  "component gate",
  "component fence",
  "test stop covers brake",
]

pub const daily_stop: List<Text> = ["component brake", "test stop covers brake every 1 day"]

// Runs `scene` with the machine's clock at `test_time`, and with these files on its disk.
pub fn at_test_time(files: [(Str, [u8])] = [], scene: fn()) {
  scenarios.run(main.main, autostart: false, files: files, () => {
    move_clock(test_time - Clock.now())
    scene()
  })
}

// Writes the files of ride X. `plan` begins on line 3 of `r`, and `events` on line 2 of `h`.
pub fn write_records(plan: [Text], events: [Str], zone_name: Str = "UTC") {
  write_file("r", file_of("X", ["zone {zone_name}"] + plan))
  write_file("h", file_of("X", events))
}

pub fn run_on(plan: [Text], events: [Str], zone_name: Str = "UTC") -> CommandResult {
  write_records(plan, events, zone_name)
  run_command("r h")
}
