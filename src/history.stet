// Reads the history file's records, and decides which are kept, skipped and refused.
part proofs/history

import zone { Zone }
import ./formats {
  are_same_names, dependencies_in, fixed_in, has_nothing_after_note, is_defect, is_repair,
  is_result, touched_in, words_in,
}
import ./lines { Line, Mistake, Record }
import ./matching { is_dated, is_read_on }
import ./names { name_taken }
import ./rides { Problem, Source }
import ./times { When }

const source = Source.history_file
const first_year = 1900

// These three are records as they were written, with their names not yet looked up.
pub data DefectLine {
  line_number: Int,
  when: When,
  component: Text,
  depends_on: List<Text>,
  note: Text,
}

pub data RepairLine {
  line_number: Int,
  when: When,
  touches: List<Text>,
  fixes: List<Text>,
  note: Text,
}

pub data ResultLine { line_number: Int, when: When, test: Text, has_passed: Bool }

// What a defect or a repair says, apart from its name and its note. A repeat has to match in all of
// this. Skipping a line with another time or other defects could hide a later repair, or a link to
// an open defect.
pub data Gist { when: When, components: List<Text>, defects: List<Text> }

fn DefectLine.gist(self) -> Gist {
  Gist { when: @when, components: [@component], defects: @depends_on.sorted() }
}

fn RepairLine.gist(self) -> Gist {
  Gist { when: @when, components: @touches, defects: @fixes.sorted() }
}

// These two compare sizes first, so that many short lines don't each pay for one long one.
fn DefectLine.repeats(self, first: DefectLine) -> Bool {
  claim if result {
    @when == first.when
      and @component == first.component
      and are_same_names(@depends_on, first.depends_on)
  }

  @depends_on.size == first.depends_on.size and @gist() == first.gist()
}

fn RepairLine.repeats(self, first: RepairLine) -> Bool {
  claim if result {
    @when == first.when and @touches == first.touches and are_same_names(@fixes, first.fixes)
  }

  @touches.size == first.touches.size
    and @fixes.size == first.fixes.size
    and @gist() == first.gist()
}

pub data History {
  defects: Map<Text, DefectLine> = Map(),
  repairs: Map<Text, RepairLine> = Map(),
  results: List<ResultLine> = [],
  repeats_skipped: Int = 0,
  // The records that used a name again, which are only kept to know their repeats.
  refused_defects: Set<(Text, Gist)> = Set(),
  refused_repairs: Set<(Text, Gist)> = Set(),
}

pub fn history_of(
  records: [Record],
  clocks: Zone,
  now: Moment,
  edit problems: List<Problem>,
) -> History {
  spec contents = records.map(record => record.content)
  claim problems.size >= old problems.size
  claim if problems.size == 0 { result.matches(contents, clocks, now) }
  claim if problems.size == 0 {
    result.named_lines() == contents.count(record => is_defect_or_repair(record))
  }

  var history = History {}
  for at, record in records {
    invariant if problems.size == 0 { history.has_refused_none() }
    invariant if problems.size == 0 { history.matches(contents[..at], clocks, now) }
    invariant if problems.size == 0 {
      history.named_lines() == contents[..at].count(each => is_defect_or_repair(each))
    }

    history.add(record, clocks, now) catch mistake {
      problems.push(source.problem(record.line_number, mistake.message))
    }
  }

  history
}

fn History.add(edit self, record: Record, clocks: Zone, now: Moment) {
  claim if succeeds and (old self).has_refused_none() {
    @has_refused_none()
      and (@extends(old self, record.content, clocks, now)
        or @skips(old self, record.content, clocks, now))
  }

  claim if succeeds {
    @named_lines() == (old self).named_lines() + Int(is_defect_or_repair(record.content))
  }

  var line = Line.parse(record.content)
  written = line.word("a time")
  when = times.parse(written, clocks) else fail Mistake {
    message: "`{written}` isn't a time, such as 2027-01-05 or 2027-01-05T14:30",
  }

  // A mistyped year on a pass would otherwise put it after every repair to come.
  if when.earliest > now { fail Mistake { message: "{written} is in the future" } }

  // And one on a failure or a repair would put it before every pass.
  if when.day.year < first_year { fail Mistake { message: "{written} is before {first_year}" } }
  prove is_read_on(when, clocks)

  if line.accept("defect") {
    name = line.word("the defect's name")
    line.keyword("on")
    component = line.word("a component")
    depends_on = line.list_after("depends-on", "a defect")
    line.finish()
    defect = DefectLine {
      line_number: record.line_number,
      when,
      component,
      depends_on,
      note: line.note,
    }

    // A line may repeat the first of its name, or one that was refused, for which `add` is false.
    if @defects.get(name) is some(first)
        and (defect.repeats(first) or not @refused_defects.add((name, defect.gist()))) {
      prove if @has_refused_none() { says_defect_line(record.content, name, first, clocks, now) }
      @repeats_skipped += 1
    } else if @defects.has(name) {
      fail name_taken("defect", name)
    } else {
      @defects[name] = defect
    }
  } else if line.accept("repair") {
    name = line.word("the repair's name")
    line.keyword("touches")
    touches = line.list("a component")
    fixes = line.list_after("fixes", "a defect")
    line.finish()
    repair = RepairLine { line_number: record.line_number, when, touches, fixes, note: line.note }
    if @repairs.get(name) is some(first)
        and (repair.repeats(first) or not @refused_repairs.add((name, repair.gist()))) {
      prove if @has_refused_none() { says_repair_line(record.content, name, first, clocks, now) }
      @repeats_skipped += 1
    } else if @repairs.has(name) {
      fail name_taken("repair", name)
    } else {
      @repairs[name] = repair
    }
  } else {
    has_passed = line.accept("pass")
    if not has_passed and not line.accept("fail") {
      fail line.expected("`defect`, `repair`, `pass` or `fail`")
    }

    test = line.word("a test")
    line.finish()

    // A repair may still be going on, but a test that isn't over can't have passed.
    if has_passed and when.ends_in_future(now) {
      fail Mistake { message: "{written} ends in the future" }
    }

    @results.push(ResultLine { line_number: record.line_number, when, test, has_passed })
  }
}
