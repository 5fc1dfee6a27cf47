// Reads one record of the history file, which is a defect, a repair or a test's result.
part proofs/events

import zone { Zone }
import ./formats {
  are_same_names, dependencies_in, fixed_in, has_nothing_after_note, is_defect, is_repair,
  is_result, touched_in, words_in,
}
import ./lines { Line, Mistake, Record }
import ./matching { is_dated }
import ./times { When }

const first_year = 1900

// These three are records as they were written, with their names not yet looked up.
pub data DefectLine {
  line_number: Int,
  when: When,
  component: Text,
  depends_on: List<Text>,
  note: Text,
}

pub data RepairLine {
  line_number: Int,
  when: When,
  touches: List<Text>,
  fixes: List<Text>,
  note: Text,
}

pub data ResultLine { line_number: Int, when: When, test: Text, has_passed: Bool }

pub type Event =
  | defect(name: Text, line: DefectLine)
  | repair(name: Text, line: RepairLine)
  | result(line: ResultLine)

// Fails with a Mistake if the line can't be read, or if its time can't be right.
pub fn read_event(record: Record, clocks: Zone, now: Moment) -> Event {
  claim if succeeds { says_event(record.content, result, clocks, now) }

  var line = Line.parse(record.content)
  when = read_time(line.word("a time"), clocks, now)
  if line.accept("defect") { return read_defect(edit line, record.line_number, when) }
  if line.accept("repair") { return read_repair(edit line, record.line_number, when) }
  if line.accept("pass") { return read_pass(edit line, record.line_number, when, now) }
  if line.accept("fail") { return read_failure(edit line, record.line_number, when) }
  fail line.expected("`defect`, `repair`, `pass` or `fail`")
}

fn read_time(written: Str, clocks: Zone, now: Moment) -> When {
  claim if succeeds { is_dated(result, written, clocks, now) }

  when = times.parse(written, clocks) else fail Mistake {
    message: "`{written}` isn't a time, such as 2027-01-05 or 2027-01-05T14:30",
  }

  // A mistyped year on a pass would otherwise put it after every repair to come.
  if when.earliest > now { fail Mistake { message: "{written} is in the future" } }

  // And one on a failure or a repair would put it before every pass.
  if when.day.year < first_year { fail Mistake { message: "{written} is before {first_year}" } }
  when
}

// Each of these four reads what follows its record's keyword.
fn read_defect(edit line: Line, line_number: Int, take when: When) -> Event {
  name = line.word("the defect's name")
  line.keyword("on")
  component = line.word("a component")
  depends_on = line.list_after("depends-on", "a defect")
  line.finish()
  :defect(name, DefectLine { line_number, when, component, depends_on, note: line.note })
}

fn read_repair(edit line: Line, line_number: Int, take when: When) -> Event {
  name = line.word("the repair's name")
  line.keyword("touches")
  touches = line.list("a component")
  fixes = line.list_after("fixes", "a defect")
  line.finish()
  :repair(name, RepairLine { line_number, when, touches, fixes, note: line.note })
}

fn read_pass(edit line: Line, line_number: Int, take when: When, now: Moment) -> Event {
  test = line.word("a test")
  line.finish()

  // A repair may still be going on, but a test that isn't over can't have passed.
  if when.ends_in_future(now) {
    fail Mistake { message: "{when.written} ends in the future" }
  }

  :result(ResultLine { line_number, when, test, has_passed: true })
}

fn read_failure(edit line: Line, line_number: Int, take when: When) -> Event {
  test = line.word("a test")
  line.finish()
  :result(ResultLine { line_number, when, test, has_passed: false })
}
