// Reads a ride from the texts of its two files, for the tests that don't need the whole command.
import time
import ../../joining { read_ride }
import ../../plans { read_plan }
import ../../rides { Problem, Ride }

pub fn moment(written: Str) -> Moment { time.parse(written) else panic("{written} isn't a moment") }

// The time on the machine's clock, unless a test gives another.
pub const test_time = moment("2027-01-06T12:00:00Z")

// The text of either file. Its records begin on line 2.
pub fn file_of(ride_name: Str, records: [Str]) -> Text {
  "ride {ride_name}\n{records.join("\n")}\nend\n"
}

pub fn read_texts(ride_text: Str, history_text: Str, now: Moment = test_time) -> Ride {
  read_ride(read_plan(ride_text), history_text, now)
}

// Each problem as `LINE: MESSAGE`, with 0 for the line of one that's about a whole file.
pub fn numbered(problems: [Problem]) -> List<Text> {
  problems.map(problem => "{problem.line_number else 0}: {problem.message}")
}
