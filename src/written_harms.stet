// What must never happen to someone who wrote a record down. These claims are about the words on
// the files' lines. They use neither the rules' definitions nor the grammar of lists, so they don't
// share a mistake in those, or a word that `is_read_from` overlooks.
part proofs/written_harms

import time { Date }
import zone { Zone }
import ./defects { has_closed }
import ./formats {
  assemblies_in, covered_in, dependencies_in, fixed_in, list_at, records_in, touched_in, words_in,
}
import ./intervals { Interval }
import ./matching {
  are_named, is_read_from, is_read_on, matches_history, matches_ride_file, says_component,
  says_defect, says_repair, says_result, says_test,
}
import ./rides { Defect, Ride }
import ./standings { disturbs }
import ./times { When }
import ./verdicts { may_reopen }

// One run of the gate, with the ride that it read from the two texts.
pub data Run {
  ride_text: Text,
  history_text: Text,
  clocks: Zone,
  now: Moment,
  on: Date?,
  ride: Ride,
}

pub spec fn Run.is_cleared(self) -> Bool {
  is_read_from(@ride, @ride_text, @history_text, @clocks, @now)
    and may_reopen(@ride, @on else @ride.today)
}

spec fn word(record: [u8], at: Int) -> [u8] {
  words = words_in(record)
  if 0 <= at < words.size { words[at] } else { [] }
}

// Whether `name` is any of the record's words from `from` on, commas apart.
spec fn mentions(record: [u8], from: Int, name: [u8]) -> Bool {
  name != "," and any at in from..words_in(record).size { word(record, at) == name }
}

// Whether `name` is anywhere between `touches` and `fixes`.
spec fn touches(record: [u8], name: [u8]) -> Bool {
  name != "," and any at in 4..words_in(record).size {
    word(record, at) == name and every before in 4..=at { word(record, before) != "fixes" }
  }
}

// The number, if the record's last three words are `every`, a number and its unit.
spec fn interval_count(record: [u8]) -> Int? {
  size = words_in(record).size
  if word(record, size - 3) == "every" { word(record, size - 2).parse_digits(10) } else { none }
}

// Whether `name` is anywhere between `covers` and any interval.
spec fn covers(record: [u8], name: [u8]) -> Bool {
  end = words_in(record).size - if interval_count(record) is none { 0 } else { 3 }
  name != "," and any at in 3..end { word(record, at) == name }
}

// Whether `name` is anywhere after the word `fixes`, unless that's a component's name.
spec fn fixes(record: [u8], name: [u8]) -> Bool {
  any at in 5..words_in(record).size {
    word(record, at) == "fixes" and word(record, at - 1) != "," and mentions(record, at + 1, name)
  }
}

// Whether `part` is `whole`, or up to `depth` component lines lead from it to `whole`.
spec fn Run.is_inside(self, part: [u8], whole: [u8], depth: Int) -> Bool {
  decreases depth

  part == whole
    or depth > 0 and any record in records_in(@ride_text) {
      word(record, 0) == "component"
        and word(record, 1) == part
        and any at in 3..words_in(record).size {
          word(record, at) != "," and @is_inside(word(record, at), whole, depth - 1)
        }
    }
}

spec fn Run.is_certainly_before(self, first: [u8], second: [u8]) -> Bool {
  any earlier: When {
    earlier.written == word(first, 0) and is_read_on(earlier, @clocks) and any later: When {
      later.written == word(second, 0)
        and is_read_on(later, @clocks)
        and earlier.latest < later.earliest <= @now
    }
  }
}

spec fn Run.has_pass_after(self, event: [u8], test: [u8]) -> Bool {
  any pass in records_in(@history_text) {
    word(pass, 1) == "pass" and word(pass, 2) == test and @is_certainly_before(event, pass)
  }
}

// A `fail` line blocks the ride until a line says that the test passed after it.
pub proof fn no_failure_is_overlooked(run: Run, failure: [u8]) {
  require records_in(run.history_text).has(failure), word(failure, 1) == "fail"
  claim if run.is_cleared() { run.has_pass_after(failure, word(failure, 2)) }
}

// If a `repair` line names a component that shares `part` with one that a `test` line names, it
// blocks the ride until a line says that the test passed after it.
pub proof fn no_repair_is_overlooked(
  run: Run,
  repair: [u8],
  touched: [u8],
  test: [u8],
  covered: [u8],
  part: [u8],
  depth: Int,
) {
  require records_in(run.history_text).has(repair),
    word(repair, 1) == "repair",
    touches(repair, touched)
  require records_in(run.ride_text).has(test), word(test, 0) == "test", covers(test, covered)
  require run.is_inside(part, touched, depth), run.is_inside(part, covered, depth)
  claim if run.is_cleared() { run.has_pass_after(repair, word(test, 1)) }

  if run.is_cleared()
      and range_list(0, run.ride.repairs.size)
          .first_where(at => says_repair(repair, run.ride, at, run.clocks, run.now))
        is some(at)
      and run.ride.tests.first_where(each => says_test(test, run.ride.components, each))
        is some(required) {
    touched_is_listed(repair, touched)
    covered_is_listed(test, required.interval, covered)
    (components, worked_on) = (run.ride.components, run.ride.repairs[at].touches)
    if worked_on.first_where(each => components.list[each].name == touched) is some(a)
        and required.covers.first_where(each => components.list[each].name == covered) is some(b) {
      inside_is_within(run, part, a, depth)
      inside_is_within(run, part, b, depth)
      prove components.overlaps(a, required.covers)
      prove disturbs(run.ride, run.ride.repairs[at], required)
      prove any pass in required.passes { run.ride.repairs[at].when.latest < pass.earliest }
      later_passes_are_written(run, repair, run.ride.repairs[at].when)
    }
  }
}

spec fn Run.is_tested_repair(self, repair: [u8], defect: [u8]) -> Bool {
  word(repair, 1) == "repair"
    and (any at in 6..words_in(repair).size { word(repair, at) == word(defect, 2) })
    and @is_certainly_before(defect, repair)
    and any test in records_in(@ride_text) {
      word(test, 0) == "test" and @has_pass_after(repair, word(test, 1))
    }
}

// A `defect` line blocks the ride until a later `repair` line names it, and a test passes after
// that.
pub proof fn no_defect_is_overlooked(run: Run, defect: [u8]) {
  require records_in(run.history_text).has(defect), word(defect, 1) == "defect"
  claim if run.is_cleared() {
    any repair in records_in(run.history_text) { run.is_tested_repair(repair, defect) }
  }

  ride = run.ride
  if run.is_cleared()
      and ride.defects.find_where(each => says_defect(defect, ride, each, run.clocks, run.now))
        is some(at) {
    closed_defect_has_fix(ride, at)
    if range_list(0, ride.repairs.size)
          .first_where(each => is_tested_fix(ride, ride.defects[at], each))
        is some(fix) {
      tested_fix_is_written(run, defect, ride.defects[at], fix)
    }
  }
}

// A `repair` line that's dated before a defect that it fixes has a wrong date, and may really be
// later than any pass. So it blocks the ride, whatever else is written.
pub proof fn no_misdated_fix_is_overlooked(run: Run, repair: [u8], defect: [u8]) {
  require records_in(run.history_text).has(defect), word(defect, 1) == "defect"
  require records_in(run.history_text).has(repair), word(repair, 1) == "repair"
  require fixes(repair, word(defect, 2))
  claim if run.is_cleared() { not run.is_certainly_before(repair, defect) }

  if run.is_cleared() {
    record_is_kept_as_its_kind(run, repair)
    record_is_kept_as_its_kind(run, defect)
  }

  ride = run.ride
  if run.is_cleared()
      and range_list(0, ride.repairs.size)
          .first_where(at => says_repair(repair, ride, at, run.clocks, run.now))
        is some(at)
      and ride.defects.first_where(each => says_defect(defect, ride, each, run.clocks, run.now))
        is some(found) {
    fixed_is_listed(repair, found.name)
    prove found.when.earliest <= ride.repairs[at].when.latest
    word_has_one_time(ride.repairs[at].when, run.clocks)
    word_has_one_time(found.when, run.clocks)
  }
}

// A line of any kind that's dated before 1900 has a wrong year, and may really be later than any
// pass. So it blocks the ride too.
pub proof fn no_impossible_year_is_overlooked(run: Run, record: [u8]) {
  require records_in(run.history_text).has(record)
  claim if run.is_cleared() {
    Date.parse(word(record, 0).first_items(10)) is some(day) and day.year >= 1900
  }

  if run.is_cleared() { kept_record_is_dated(run, record) }
}

// Whether `day` comes before `count` of these units have gone by since `passed`.
spec fn is_within_interval(passed: Date, day: Date, count: Int, unit: [u8]) -> Bool {
  if unit == "day" or unit == "days" { return time.days_between(passed, day) < count }
  if unit == "week" or unit == "weeks" { return time.days_between(passed, day) < 7 * count }
  due_month = passed.year * 12
    + passed.month
    + if unit == "month" or unit == "months" { count } else { 12 * count }
  month = day.year * 12 + day.month
  month < due_month or month == due_month and day.day < passed.day
}

spec fn is_recent_pass(pass: [u8], test: [u8], day: Date) -> Bool {
  word(pass, 1) == "pass"
    and word(pass, 2) == word(test, 1)
    and Date.parse(word(pass, 0).first_items(10)) is some(passed)
    and interval_count(test) is some(count)
    and is_within_interval(passed, day, count, word(test, words_in(test).size - 1))
}

// A `test` line with an interval blocks the ride unless a `pass` line's date is recent enough, for
// the day asked about or else for the one that the ride's clocks show.
pub proof fn no_interval_is_overlooked(run: Run, test: [u8]) {
  require records_in(run.ride_text).has(test),
    word(test, 0) == "test",
    interval_count(test) is not none

  spec day = run.on else run.clocks.to_local(run.now).date
  claim if run.is_cleared() {
    any pass in records_in(run.history_text) { is_recent_pass(pass, test, day) }
  }

  if run.is_cleared()
      and run.ride.tests.first_where(each => says_test(test, run.ride.components, each))
        is some(required)
      and required.passes.first_where(each => standings.counts(run.ride, required, each, day))
        is some(when) {
    interval_is_given(test, required.interval)
    prove any pass in records_in(run.history_text) {
      says_result(pass, true, required, when, run.clocks, run.now)
    }
  }
}

// Nobody rides while a `repair` line says that the work is going on, whatever it touches.
pub proof fn no_work_is_going_on(run: Run, repair: [u8]) {
  require records_in(run.history_text).has(repair), word(repair, 1) == "repair"
  claim if run.is_cleared() {
    any when: When {
      when.written == word(repair, 0)
        and is_read_on(when, run.clocks)
        and when.end_earliest <= run.now
    }
  }
}
