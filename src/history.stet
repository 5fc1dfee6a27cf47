// Collects the history file's records, and decides which are kept, skipped and refused.
part proofs/history

import zone { Zone }
import ./events {
  DefectLine, Event, RepairLine, ResultLine, read_event, says_defect_line, says_event,
  says_repair_line, says_result_line,
}
import ./formats { are_same_names, has_nothing_after_note, is_defect, is_repair, words_in }
import ./lines { Record }
import ./names { name_taken }
import ./rides { Problem, Source }
import ./times { When }

const source = Source.history_file

pub data History {
  defects: Map<Text, DefectLine> = Map(),
  repairs: Map<Text, RepairLine> = Map(),
  results: List<ResultLine> = [],
  repeats_skipped: Int = 0,
  refused: Set<Gist> = Set(),  // the lines that used a name again, to know their repeats
}

pub fn history_of(
  records: [Record],
  clocks: Zone,
  now: Moment,
  edit problems: List<Problem>,
) -> History {
  spec contents = records.map(record => record.content)
  claim problems.size >= old problems.size
  claim if problems.size == 0 { result.matches(contents, clocks, now) }
  claim if problems.size == 0 {
    result.named_lines() == contents.count(record => is_defect_or_repair(record))
  }

  var history = History {}
  for at, record in records {
    invariant if problems.size == 0 { history.has_refused_none() }
    invariant if problems.size == 0 { history.matches(contents[..at], clocks, now) }
    invariant if problems.size == 0 {
      history.named_lines() == contents[..at].count(each => is_defect_or_repair(each))
    }

    history.add(record, clocks, now) catch mistake {
      problems.push(source.problem(record.line_number, mistake.message))
    }
  }

  history
}

fn History.add(edit self, record: Record, clocks: Zone, now: Moment) {
  claim if succeeds and (old self).has_refused_none() {
    @has_refused_none()
      and (@extends(old self, record.content, clocks, now)
        or @skips(old self, record.content, clocks, now))
  }

  claim if succeeds {
    @named_lines() == (old self).named_lines() + Int(is_defect_or_repair(record.content))
  }

  event = read_event(record, clocks, now)
  match @fate_of(event) {
    :keep => @keep(event)
    :skip => {
      proof if @has_refused_none() { @original_says_as_much(record.content, event, clocks, now) }
      @repeats_skipped += 1
    }
    :refuse(gist) => {
      mistake = name_taken(gist.kind.name, gist.name)
      @refused.add(gist)
      fail mistake
    }
  }
}

type Fate = keep | skip | refuse(Gist)

fn History.fate_of(self, event: Event) -> Fate {
  claim (result is :keep) == not @has_name_of(event)
  claim if result is :skip and @has_refused_none() { @has_original_of(event) }

  match event {
    :defect(name, defect) => @fate_by_name(name, defect, @defects)
    :repair(name, repair) => @fate_by_name(name, repair, @repairs)
    :result(_) => :keep
  }
}

// The first line with a name is kept. A later one is skipped if it repeats that line, or one that
// was refused. Any other is refused.
fn History.fate_by_name<T: Repeatable>(self, name: Str, line: T, kept: Map<Text, T>) -> Fate {
  first = kept.get(name) else return :keep
  gist = line.gist(name)

  // Sizes are compared first, so that many short lines don't each pay for one long one.
  repeats_first = line.list_size() == first.list_size() and gist == first.gist(name)
  if repeats_first or @refused.has(gist) { :skip } else { :refuse(gist) }
}

fn History.keep(edit self, take event: Event) {
  match take event {
    :defect(name, defect) => @defects[name] = defect
    :repair(name, repair) => @repairs[name] = repair
    :result(outcome) => @results.push(outcome)
  }
}

// All that a defect or a repair says, apart from its note. A repeat has to match in all of this.
// Skipping a line with another time or other defects could hide a later repair, or a link to an
// open defect.
pub data Gist { kind: Kind, name: Text, when: When, components: List<Text>, defects: List<Text> }
pub type Kind = defect | repair

trait Repeatable {
  gist(self, name: Str) -> Gist
  list_size(self) -> Int  // the number of names in its lists
}

DefectLine is Repeatable {
  fn gist(self, name: Str) -> Gist {
    Gist {
      kind: :defect,
      name,
      when: @when,
      components: [@component],
      defects: @depends_on.sorted(),
    }
  }

  fn list_size(self) -> Int { @depends_on.size }
}

RepairLine is Repeatable {
  fn gist(self, name: Str) -> Gist {
    Gist { kind: :repair, name, when: @when, components: @touches, defects: @fixes.sorted() }
  }

  fn list_size(self) -> Int { @touches.size + @fixes.size }
}
