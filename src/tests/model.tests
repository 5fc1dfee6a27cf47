// Compares the whole path from the files' text to the verdict with a slow model of SPEC.md, on
// small random rides. Unlike the proofs, it shows that sound files are accepted and their times
// are read rightly, and that the report names nothing extra.
import random { Rng }
import time { Date }
import ./helpers/calendars { Calendar, Span, is_before, random_calendar }
import ./helpers/records { file_of, read_texts }
import ../reports
import ../rides { Ride }
import ./slips { slips_of }
import ../verdicts { judge }

// Records are named by their numbers.
data Fault { when: Span, part: Int, needs: List<Int> }
data Work { when: Span, parts: List<Int>, fixes: List<Int> }
data Outcome { when: Span, test: Int, has_passed: Bool }

data Period { count: Int, unit: Text }

data World {
  calendar: Calendar,
  parents: List<List<Int>>,
  coverage: List<List<Int>>,
  faults: List<Fault>,
  works: List<Work>,
  outcomes: List<Outcome>,
  periods: Map<Int, Period> = Map(),  // for the tests that have an interval
  read_at: Int? = none,               // if it's later than it has to be
  days_ahead: Int? = none,            // for `--on`
  pasted: List<Text> = [],            // copies of the history's records
}

const part_count = 5
const file_names = reports.FileNames { ride: "ride", history: "history" }

fn numbers(count: Int) -> List<Int> { List.filled_by(count, n => n) }

fn World.is_inside(self, part: Int, wholes: [Int]) -> Bool {
  wholes.has(part) or @parents[part].any(parent => @is_inside(parent, wholes))
}

fn World.reaches(self, touched: Int, test: Int) -> Bool {
  numbers(part_count).any(part => @is_inside(part, [touched]) and @is_inside(part, @coverage[test]))
}

fn World.undermines(self, work: Work, outcome: Outcome) -> Bool {
  not is_before(work.when, outcome.when) and work.parts.any(part => @reaches(part, outcome.test))
}

fn World.is_intact(self, outcome: Outcome) -> Bool {
  outcome.has_passed
    and not @works.any(work => @undermines(work, outcome))
    and @outcomes.all(
      other => other.test != outcome.test or other.has_passed or is_before(other.when, outcome.when)
    )
}

fn days_after(date: Date, days: Int) -> Date { date.plus_days(days) else panic("a day") }

fn World.last_good_day(self, pass: Outcome) -> Date? {
  period = try @periods.get(pass.test)
  from = Date.parse(pass.when.written[..10]) else panic("a time begins with a day")
  if period.unit.starts_with("day") { return days_after(from, period.count - 1) }
  if period.unit.starts_with("week") { return days_after(from, 7 * period.count - 1) }

  months = from.month - 1 + period.count * if period.unit.starts_with("year") { 12 } else { 1 }
  dates = numbers(32).filter_map(day => Date.of(from.year + months / 12, months % 12 + 1, day))
  same = dates.first_where(date => date.day == from.day) else return dates[dates.size - 1]
  days_after(same, -1)
}

// The day that the passes have to be good through.
fn World.day(self) -> Date { days_after(@calendar.day_at(@now()), @days_ahead else 0) }

fn World.has_run_out(self, pass: Outcome) -> Bool {
  @last_good_day(pass) is some(last) and last < @day()
}

fn World.counts(self, outcome: Outcome) -> Bool {
  @is_intact(outcome) and not @has_run_out(outcome)
}

fn World.good_through(self, test: Int) -> Date? {
  @outcomes
    .filter(outcome => outcome.test == test and @counts(outcome))
    .filter_map(outcome => @last_good_day(outcome))
    .max()
}

fn World.is_closed(self, number: Int, asked_by: [Int]) -> Bool {
  if asked_by.has(number) { return false }
  fault = @faults[number]
  fixes = @works.filter(work => work.fixes.has(number))
  covering = @outcomes.filter(outcome => @is_inside(fault.part, @coverage[outcome.test]))
  fixes.any(fix => is_before(fault.when, fix.when))
    and covering.any(outcome => {
      @is_intact(outcome)
        and fixes.all(fix => is_before(fix.when, outcome.when))
        and covering.all(other => other.has_passed or is_before(other.when, outcome.when))
    })
    and fault.needs.all(other => @is_closed(other, asked_by + [number]))
}

fn World.only_waits(self, number: Int, asked_by: [Int]) -> Bool {
  if asked_by.has(number) or @is_closed(number, []) { return false }
  fault = @faults[number]
  fixes = @works.filter(work => work.fixes.has(number))
  tests = numbers(@coverage.size).filter(test => @is_inside(fault.part, @coverage[test]))
  later = @outcomes.filter(
    outcome => outcome.has_passed and fixes.all(fix => is_before(fix.when, outcome.when))
  )
  fixes.any(fix => is_before(fault.when, fix.when))
    and not tests.is_empty()
    and tests.all(test => later.any(outcome => outcome.test == test))
    and fault.needs.all(other => @is_closed(other, []) or @only_waits(other, asked_by + [number]))
}

fn some_of(edit rng: Rng, choices: [Int], one_in: Int) -> List<Int> {
  choices.filter(_ => rng.below(one_in) == 0)
}

fn some_parts(edit rng: Rng) -> List<Int> {
  [rng.below(part_count)] + some_of(edit rng, numbers(part_count), 6)
}

fn random_world(edit rng: Rng) -> World {
  calendar = random_calendar(edit rng)
  parents = List.filled_by(part_count, part => some_of(edit rng, numbers(part), 3))
  coverage = List.filled_by(1 + rng.below(3), _ => some_parts(edit rng))
  fault_count = rng.below(4)
  faults = List.filled_by(fault_count, _ => Fault {
    when: calendar.random_span(edit rng, 1),
    part: rng.below(part_count),
    needs: some_of(edit rng, numbers(fault_count), 6),
  })

  works = List.filled_by(rng.below(4), _ => {
    fixes = some_of(edit rng, numbers(fault_count), 2)
    parts = some_parts(edit rng) + fixes.map(number => faults[number].part)
    Work { when: calendar.random_span(edit rng, 5), parts, fixes }
  })

  outcomes = List.filled_by(rng.below(9), _ => {
    has_passed = rng.below(5) > 0
    Outcome { when: calendar.random_span(edit rng, 8), test: rng.below(coverage.size), has_passed }
  })

  World { calendar, parents, coverage, faults, works, outcomes }
}

// Most of its tests have intervals, and it's often judged close to the end of one.
fn random_aging_world(edit rng: Rng) -> World {
  var world = random_world(edit rng)
  for test in numbers(world.coverage.size) {
    if rng.below(4) == 0 { continue }
    unit = "{["day", "week", "month", "year"][rng.below(4)]}{["", "s"][rng.below(2)]}"
    world.periods[test] = Period { count: [1, 1, 2, 11, 999][rng.below(5)], unit }
  }

  world.read_at = world.now() + rng.below(2) * rng.below(48) * 3600
  last =
    rng.choice(world.outcomes.filter_map(outcome => world.last_good_day(outcome))) else world.day()
  days = max(time.days_between(world.day(), last) + rng.below(3) - 1, 0)
  match rng.below(3) {
    0 => world.days_ahead = days
    1 if days > 0 => world.read_at = world.calendar.noon_of(days_after(world.day(), days))
    else => {}
  }

  world
}

fn listed(names: [Int]) -> Text { names.map(name => "{name}").join(", ") }

fn clause(keyword: Str, names: [Int]) -> Text {
  if names.is_empty() { "" } else { " {keyword} {listed(names)}" }
}

fn shuffled_file(edit rng: Rng, take records: List<Text>) -> Text {
  rng.shuffle(edit records)
  var text = "ride R\n"
  for record in records {
    // None of this layout changes what the file says.
    above = ["", "", "\n", " # 2019-01-01 fail 0\n"][rng.below(4)]
    comma = [", ", ",", " , ", "\t,"][rng.below(4)]
    note = if record.contains("touches") or record.contains(" on ") { "" } else { `"2, # 3"` }
    ending = ["\n", "\r\n", " \n", " {note}\n"][rng.below(4)]
    text.add("{above}{record.replace(", ", comma)}{ending}")
  }

  text + "end\n"
}

fn World.ride_records(self) -> List<Text> {
  var records: List<Text> = ["zone {@calendar.zone}"]
  for n, parents in @parents { records.push("component {n}{clause("in", parents)}") }
  for n, parts in @coverage {
    interval = @periods.get(n).map(period => " every {period.count} {period.unit}") else ""
    records.push("test {n}{clause("covers", parts)}{interval}")
  }

  records
}

fn World.history_records(self) -> List<Text> {
  var records = @outcomes.map(outcome => {
    "{outcome.when.written} {if outcome.has_passed { "pass" } else { "fail" }} {outcome.test}"
  })

  for n, fault in @faults {
    needs = clause("depends-on", fault.needs)
    records.push("{fault.when.written} defect {n} on {fault.part}{needs}")
  }

  for n, work in @works {
    clauses = clause("touches", work.parts) + clause("fixes", work.fixes)
    records.push("{work.when.written} repair {n}{clauses}")
  }

  records + @pasted
}

data Files { ride: Text, history: Text }

fn Files.read_at(self, second: Int) -> Ride {
  read_texts(@ride, @history, Moment.from_seconds(second))
}

// Each record is on the line of its position plus 2.
fn plain_files(ride_records: [Text], history_records: [Text]) -> Files {
  Files { ride: file_of("R", ride_records), history: file_of("R", history_records) }
}

fn World.shuffled_files(self, edit rng: Rng) -> Files {
  ride = shuffled_file(edit rng, @ride_records())
  Files { ride, history: shuffled_file(edit rng, @history_records()) }
}

fn as_number(name: Str) -> Int { name.to_int() else panic("records are named by numbers") }

fn as_numbers(names: [Text]) -> List<Int> { names.map(name => as_number(name)).sorted() }

// An entry of the report, whose heading begins with the number of a test or a defect.
data Entry { number: Int, heading: Text, reasons: List<Text> = [] }

fn entries_under(report: Str, title: Str) -> List<Entry> {
  (_, some(rest)) = report.cut_text("\n{title}:\n") else return []
  var entries = List<Entry>()
  for line in rest.cut_text("\n\n").0.lines() {
    if line.strip_prefix("    - ") is some(reason) {
      entries[entries.size - 1].reasons.push(reason)
    } else {
      heading = line.trim()
      number = heading.cut(' ').0.trim_suffix(",").to_int() else panic("named by a number")
      entries.push(Entry { number, heading })
    }
  }

  entries
}

// The line that each repair which undermines `pass` should have, under that test.
fn World.repairs_against(self, pass: Outcome) -> List<Text> {
  var reasons = List<Text>()
  for number, work in @works {
    if not @undermines(work, pass) { continue }
    parts = Set.of(work.parts).keys().filter(part => @reaches(part, pass.test))
    order = if is_before(pass.when, work.when) {
      "came after"
    } else {
      "can't be put in order with"
    }

    reasons.push("repair {number} to {listed(parts)} ({work.when.written}) {order} that pass")
  }

  reasons
}

// Any of these would be right as the line that says which failure outweighs `pass`. There are only
// several on a tie, which goes by the order of the shuffled file.
fn World.failures_against(self, pass: Outcome) -> List<Text> {
  failures = @outcomes
    .filter(outcome => outcome.test == pass.test and not outcome.has_passed)
    .map(outcome => outcome.when)
    .filter(when => not is_before(when, pass.when))
  certain = failures.filter(when => is_before(pass.when, when))
  (candidates, order) = if certain.is_empty() {
    (failures, "can't be put in order with")
  } else {
    (certain, "came after")
  }

  candidates
    .filter(when => candidates.all(other => other.last <= when.last))
    .map(when => "a failure ({when.written}) {order} that pass")
}

fn World.expect_tests_reported(self, report: Str, needed: [Int]) {
  entries = entries_under(report, "Tests still needed")
  expect entries.map(entry => entry.number).sorted() == needed
  for entry in entries {
    outcomes = @outcomes.filter(outcome => outcome.test == entry.number)
    passes = outcomes.filter(outcome => outcome.has_passed)
    repairs = entry.reasons.filter(reason => reason.starts_with("repair "))
    if passes.is_empty() {
      expect entry.heading == "{entry.number}" and repairs.is_empty()
      continue
    }

    shown = passes.first_where(pass => {
      entry.heading == "{entry.number}, whose pass ({pass.when.written}) doesn't count"
    }) else panic("`{entry.heading}` doesn't show a pass of its test")

    expect passes.all(pass => pass.when.first <= shown.when.first)
    expect repairs.sorted() == @repairs_against(shown).sorted()

    var others = entry.reasons.filter(reason => not repairs.has(reason))
    if @has_run_out(shown) and @last_good_day(shown) is some(last) {
      period = @periods[shown.test]
      age = "it's due every {period.count} {period.unit}, and that pass is only good through {last}"
      expect entry.reasons.last() == age
      _ = others.pop()
    }

    failures = @failures_against(shown)
    expect others.size == min(failures.size, 1)
    for reason in others { expect failures.has(reason) }
  }

  counting = entries_under(report, "Tests that count")
  expect (counting.map(entry => entry.number) + needed).sorted() == numbers(@coverage.size)
  expect counting.all(entry => {
    last = @good_through(entry.number)
    good_through = last.map(day => ", good through {day}") else ""
    @outcomes.any(outcome => {
      @counts(outcome)
        and @last_good_day(outcome) == last
        and entry.heading == "{outcome.test}, passed {outcome.when.written}{good_through}"
    })
  })
}

// Any of these would be right as the line that says which test an open defect needs.
fn World.test_advice(self, number: Int, test_order: [Int]) -> List<Text> {
  fault = @faults[number]
  tests = test_order.filter(test => @is_inside(fault.part, @coverage[test]))
  if tests.is_empty() { return ["no test covers its component"] }

  choices = tests.map(test => "{test}").join(" or ")
  if not @works.any(work => work.fixes.has(number) and is_before(fault.when, work.when)) {
    return ["it needs a pass after a repair, from {choices}"]
  }

  outcomes = @outcomes.filter(outcome => tests.has(outcome.test))
  passes = outcomes.filter(outcome => @is_intact(outcome))
  if passes.is_empty() { return ["it needs a pass that counts, from {choices}"] }
  outcomes
    .filter(
      outcome => not outcome.has_passed
        and not passes.any(pass => is_before(outcome.when, pass.when))
    )
    .map(outcome => "it needs a pass after the failure of {outcome.test} ({outcome.when.written})")
}

fn World.expect_defects_reported(self, report: Str, open: [Int], test_order: [Int]) {
  oldest_first = open.sorted_by(number => @faults[number].when.first)
  waiting = oldest_first.filter(number => @only_waits(number, []))
  rows = entries_under(report, "Open defects that only wait for those tests")
  expect rows.map(row => row.heading).join("\n") == listed(waiting)

  entries = entries_under(report, "Open defects")
  expect entries.map(entry => entry.number)
    == oldest_first.filter(number => not waiting.has(number))
  for entry in entries {
    fault = @faults[entry.number]
    expect entry.heading == "{entry.number} on {fault.part}, found {fault.when.written}"
    expect not entry.reasons.is_empty()
    expect entry.reasons.filter(reason => reason.starts_with("it depends on"))
      == fault.needs
        .filter(other => open.has(other))
        .map(other => "it depends on {other}, which is open")

    advice = entry.reasons.filter(
      reason => reason.starts_with("it needs") or reason.starts_with("no test")
    )
    allowed = @test_advice(entry.number, test_order)
    expect advice.size == min(allowed.size, 1)
    for line in advice { expect allowed.has(line) }
  }

  repeats = @pasted.count(record => record.contains(" defect ") or record.contains(" repair "))
  skipped = if repeats == 0 { "" } else { "Repeated lines skipped: {repeats}\n" }
  expect report.ends_with(
    "\nDefects closed: {@faults.size - open.size} of {@faults.size}\n{skipped}"
  )
}

fn World.spans(self) -> List<Span> {
  @faults.map(each => each.when) + @works.map(each => each.when) + @outcomes.map(each => each.when)
}

fn World.passes(self) -> List<Span> {
  @outcomes.filter(outcome => outcome.has_passed).map(outcome => outcome.when)
}

// By default, the first second in which no record is in the future, and nor is the end of a pass's
// range.
fn World.now(self) -> Int {
  if @read_at is some(second) { return second }
  (@spans().map(span => span.first) + @passes().map(span => span.end_first)).max() else 0
}

fn World.misdated_fixes(self) -> List<Text> {
  var messages = List<Text>()
  for number, work in @works {
    for fixed in work.fixes {
      if is_before(work.when, @faults[fixed].when) {
        messages.push("{number} fixes {fixed}, but is dated before it was found")
      }
    }
  }

  messages
}

// The heading that each repair should have if it isn't finished by `now`.
fn World.unfinished(self, now: Int) -> List<Text> {
  numbers(@works.size)
    .filter(number => @works[number].when.first <= now < @works[number].when.end_first)
    .map(number => {
      work = @works[number]
      "{number} to {listed(Set.of(work.parts).keys())} ({work.when.written})"
    })
}

fn unfinished_in(report: Str) -> List<Text> {
  entries_under(report, "Repairs not finished").map(entry => entry.heading).sorted()
}

// All that the report should say before its first blank line.
fn World.headline(self, is_cleared: Bool) -> Text {
  on = if @days_ahead is none { "" } else { " on {@day()}" }
  if not is_cleared { return "BLOCKED: R may not reopen{on}." }
  last = numbers(@coverage.size).filter_map(test => @good_through(test)).min()
  holds_through = last.map(day => "\nThis holds through {day}, unless the records change.") else ""
  "CLEARED: R may reopen{on}.{holds_through}"
}

// Returns whether the ride was cleared.
fn compare(world: World, edit rng: Rng) -> Bool {
  ride = world.shuffled_files(edit rng).read_at(world.now())
  verdict = judge(ride, world.days_ahead.map(_ => world.day()))
  misdated = world.misdated_fixes()
  messages = ride.problems.map(problem => problem.message)
  expect messages.filter(each => not each.starts_with("defects depend on each other")).sorted()
    == misdated.sorted()

  needed = numbers(world.coverage.size).filter(test => {
    not world.outcomes.any(outcome => outcome.test == test and world.counts(outcome))
  })

  open = numbers(world.faults.size).filter(number => not world.is_closed(number, []))
  expect as_numbers(verdict.needed_tests.map(at => ride.tests[at].name)) == needed
  expect as_numbers(verdict.open_defects.map(at => ride.defects[at].name)) == open
  unfinished = world.unfinished(world.now())
  expect verdict.is_cleared
    == (needed.is_empty() and open.is_empty() and misdated.is_empty() and unfinished.is_empty())

  text = reports.report(ride, verdict, file_names)
  expect text.cut_text("\n\n").0 == world.headline(verdict.is_cleared)
  expect unfinished_in(text) == unfinished
  world.expect_tests_reported(text, needed)
  world.expect_defects_reported(text, open, ride.tests.map(test => as_number(test.name)))
  verdict.is_cleared
}

test "a random ride gets the model's verdict" (seed: u64) {
  var rng = random.new(seed)
  _ = compare(random_world(edit rng), edit rng)
}

test "3,000 fixed rides get the model's verdict, with enough defects that close or only wait" {
  set_time_limit(120s)
  var rng = random.new(1), cleared_of_defects = 0, waiting = 0
  for _ in 0..3000 {
    world = random_world(edit rng)
    if compare(world, edit rng) and not world.faults.is_empty() { cleared_of_defects += 1 }
    waiting += numbers(world.faults.size).count(number => world.only_waits(number, []))
  }

  expect cleared_of_defects >= 50
  expect waiting >= 100
}

test "a random ride whose tests fall due gets the model's verdict" (seed: u64) {
  var rng = random.new(seed)
  _ = compare(random_aging_world(edit rng), edit rng)
}

test "3,000 fixed rides get the model's verdict, with enough on a last good day or the next" {
  set_time_limit(120s)
  var rng = random.new(1), cleared_on_last_day = 0, just_run_out = 0
  for _ in 0..3000 {
    world = random_aging_world(edit rng)
    intact = world.outcomes.filter(outcome => world.is_intact(outcome))
    last_days = intact.filter_map(outcome => world.last_good_day(outcome))
    if compare(world, edit rng) and last_days.has(world.day()) { cleared_on_last_day += 1 }
    if last_days.has(days_after(world.day(), -1)) { just_run_out += 1 }
  }

  expect cleared_on_last_day >= 30
  expect just_run_out >= 100
}

test "a random ride with many failures around a pass gets the model's verdict" (seed: u64) {
  var rng = random.new(seed)
  var world = random_world(edit rng)
  world.outcomes = List.filled_by(2 + rng.below(12), at => Outcome {
    when: world.calendar.random_span(edit rng, 8),
    test: 0,
    has_passed: at == 0,
  })

  _ = compare(world, edit rng)
}

test "whenever it's read, a ride is refused for just the times that haven't come" (seed: u64) {
  var rng = random.new(seed)
  world = random_world(edit rng)
  files = world.shuffled_files(edit rng)
  for edge in world.spans() {
    for now in [edge.first - 1, edge.first, edge.end_first - 1, edge.end_first] {
      not_begun = world.spans().filter(span => now < span.first)
      not_ended = world.passes().filter(span => span.first <= now < span.end_first)
      expected = not_begun.map(span => "{span.written} is in the future")
        + not_ended.map(span => "{span.written} ends in the future")

      ride = files.read_at(now)
      messages = ride.problems.map(each => each.message)
      expect messages.filter(each => each.ends_with("future")).sorted() == expected.sorted()
    }
  }
}

test "a repair is unfinished from when it begins until the end of its range does" (seed: u64) {
  var rng = random.new(seed)
  world = random_world(edit rng)
  files = world.shuffled_files(edit rng)
  for edge in world.works.map(work => work.when) {
    for now in [edge.first - 1, edge.first, edge.end_first - 1, edge.end_first] {
      ride = files.read_at(now)
      text = reports.report(ride, judge(ride), file_names)
      expect unfinished_in(text) == world.unfinished(now)
      expect world.unfinished(now).is_empty() or text.starts_with("BLOCKED")
    }
  }
}

test "a fix is refused just if it touches nothing inside or around its defect" (seed: u64) {
  var rng = random.new(seed)
  var world = random_world(edit rng)
  when = world.spans().first() else return
  parts = numbers(part_count)
  world.faults = parts.map(part => Fault { when, part, needs: [] })
  world.works = List.filled_by(3, _ => Work { when, parts: some_parts(edit rng), fixes: parts })

  var expected = List<Text>()
  for number, work in world.works {
    for part in parts {
      if world.is_inside(part, work.parts) { continue }
      if work.parts.any(touched => world.is_inside(touched, [part])) { continue }
      expected.push("{number} fixes {part}, but doesn't touch its component `{part}`")
    }
  }

  ride = world.shuffled_files(edit rng).read_at(world.now())
  expect ride.problems.map(each => each.message).sorted() == expected
}

test "a slip in a random ride blocks it, and is reported with its line" (seed: u64) {
  var rng = random.new(seed)
  world = random_world(edit rng)
  var files = [world.ride_records(), world.history_records()]
  file = if files[1].is_empty() { 0 } else { rng.below(2) }
  at = rng.below(files[file].size)
  slips = slips_of(files[file][at], "0")
  files[file][at] = slips[rng.below(slips.size)]

  ride = plain_files(files[0], files[1]).read_at(world.now())
  expect not judge(ride).is_cleared
  expect ride.problems.any(problem => {
    Int(problem.source) == file
      and problem.line_number == at + 2
      and not problem.message.contains("circle")
  })
}

test "a random ride gets the model's verdict with records pasted in again" (seed: u64) {
  var rng = random.new(seed)
  var world = random_aging_world(edit rng)
  records = world.history_records()
  world.pasted = (records + records).filter(_ => rng.below(3) == 0)
  _ = compare(world, edit rng)
}

fn World.read_with(self, records: [Text]) -> Ride {
  plain_files(@ride_records(), records).read_at(@now())
}

test "a copy of any record, on any line, keeps the verdict, even if there's a slip" (seed: u64) {
  var rng = random.new(seed)
  world = random_world(edit rng)
  var records = world.history_records()
  if records.is_empty() { return }
  if rng.below(3) == 0 {
    at = rng.below(records.size)
    slips = slips_of(records[at], "0")
    records[at] = slips[rng.below(slips.size)]
  }

  is_cleared = judge(world.read_with(records)).is_cleared
  for record in records {
    at = rng.below(records.size + 1)
    expect judge(world.read_with(records[..at] + [record] + records[at..])).is_cleared == is_cleared
  }
}

// A defect or a repair, drawn from so few that many are the same, or nearly so.
data Event { kind: Text, name: Int, day: Text, parts: List<Int>, defects: List<Int> }

fn random_event(edit rng: Rng) -> Event {
  lists: List<List<Int>> = [[0, 1], [1, 0], [0], []]
  is_defect = rng.below(2) == 0
  Event {
    kind: if is_defect { "defect" } else { "repair" },
    name: rng.below(2),
    day: ["1969-01-01", "1969-01-02"][rng.below(2)],
    parts: if is_defect { [rng.below(2)] } else { lists[rng.below(3)] },
    defects: lists[rng.below(4)],
  }
}

fn Event.line(self, note: Int) -> Text {
  (parts, defects) = if @kind == "defect" { ("on", "depends-on") } else { ("touches", "fixes") }
  "{@day} {@kind} {@name}{clause(parts, @parts)}{clause(defects, @defects)} \"{note}\""
}

fn Event.shares_name(self, other: Event) -> Bool { @kind == other.kind and @name == other.name }

fn Event.repeats(self, other: Event) -> Bool {
  @shares_name(other)
    and @parts == other.parts
    and @day == other.day
    and Set.of(@defects) == Set.of(other.defects)
}

test "just the repeats are skipped, and each other line with a taken name is refused" (seed: u64) {
  var rng = random.new(seed)
  world = random_world(edit rng)
  events = List.filled_by(rng.below(40), _ => random_event(edit rng))
  var repeats = 0, refused = List<Int>()
  for at, event in events {
    if events[..at].any(above => event.repeats(above)) {
      repeats += 1
    } else if events[..at].any(above => event.shares_name(above)) {
      refused.push(at + 2)
    }
  }

  ride = world.read_with(events.map(event => event.line(rng.below(3))))
  expect ride.repeats_skipped == repeats
  expect ride.problems
      .filter(each => each.message.contains("already"))
      .filter_map(each => each.line_number)
    == refused
}
