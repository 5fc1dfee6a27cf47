// Lemmas that lead from the words on a line to the ride that was read.
part of written_harms

// A list's words are its names, with a comma between each two.
proof fn list_has_every_word(words: [[u8]], from: Int) {
  require from >= 0

  spec names = list_at(words, from)
  claim every i, name in names { from + 2 * i < words.size and words[from + 2 * i] == name }
  claim every at in from..min(from + 2 * names.size - 1, words.size) {
    words[at] == "," or names.has(words[at])
  }

  decreases words.size - from

  if from + 1 < words.size and words[from + 1] == "," { list_has_every_word(words, from + 2) }
}

proof fn touched_is_listed(record: [u8], name: [u8]) {
  require formats.is_repair(words_in(record)), touches(record, name)
  claim touched_in(words_in(record)).has(name)

  list_has_every_word(words_in(record), 4)
}

proof fn list_has_commas(words: [[u8]], from: Int) {
  require from >= 0
  claim every at in from + 1..from + 2 * list_at(words, from).size - 1 {
    at < words.size and (words[at] == "," or words[at - 1] == ",")
  }

  decreases words.size - from

  if from + 1 < words.size and words[from + 1] == "," { list_has_commas(words, from + 2) }
}

proof fn fixed_is_listed(record: [u8], name: [u8]) {
  spec words = words_in(record)

  require formats.is_repair(words), fixes(record, name)

  claim fixed_in(words).has(name)

  list_has_commas(words, 4)
  list_has_every_word(words, 4 + 2 * touched_in(words).size)
}

proof fn word_has_one_time(when: When, clocks: Zone) {
  require is_read_on(when, clocks)
  claim every other: When {
    if other.written == when.written and is_read_on(other, clocks) { other == when }
  }
}

proof fn record_is_kept_as_its_kind(run: Run, record: [u8]) {
  require matching.keeps_event(run.ride, record, run.clocks, run.now)
  claim if word(record, 1) == "repair" {
    any at in 0..run.ride.repairs.size { says_repair(record, run.ride, at, run.clocks, run.now) }
  }

  claim if word(record, 1) == "defect" {
    any defect in run.ride.defects { says_defect(record, run.ride, defect, run.clocks, run.now) }
  }
}

proof fn kept_record_is_dated(run: Run, record: [u8]) {
  require matching.keeps_event(run.ride, record, run.clocks, run.now)
  claim any when: When {
    matching.is_dated(when, word(record, 0), run.clocks, run.now)
  }
}

proof fn covered_is_listed(record: [u8], interval: Interval?, name: [u8]) {
  require formats.gives_interval(words_in(record), interval)
  require formats.is_test(words_in(record)), covers(record, name)
  claim covered_in(words_in(record)).has(name)

  list_has_every_word(words_in(record), 3)
}

proof fn interval_is_given(record: [u8], interval: Interval?) {
  require formats.is_test(words_in(record)), formats.gives_interval(words_in(record), interval)
  require interval_count(record) is not none
  claim interval is not none

  list_has_commas(words_in(record), 3)
}

proof fn inside_is_within(run: Run, part: [u8], whole: Int, depth: Int) {
  spec components = run.ride.components

  require matches_ride_file(records_in(run.ride_text), run.clocks, components, run.ride.tests)
  require 0 <= whole < components.list.size, run.is_inside(part, components.list[whole].name, depth)

  claim any at, component in components.list {
    component.name == part and components.is_within(at, whole)
  }

  decreases depth

  if part != components.list[whole].name {
    prove every record in records_in(run.ride_text) {
      every i in 3..words_in(record).size {
        if word(record, 0) == "component"
            and word(record, 1) == part
            and word(record, i) != ","
            and run.is_inside(word(record, i), components.list[whole].name, depth - 1) {
          any at, component in components.list {
            component.name == part and components.is_within(at, whole)
          }
        }
      }
    } by {
      inside_is_within(run, word(record, i), whole, depth - 1)
      list_has_every_word(words_in(record), 3)
      prove any component in components.list { says_component(record, components, component) }
      prove assemblies_in(words_in(record)).has(word(record, i))
    }
  }
}

proof fn later_passes_are_written(run: Run, event: [u8], when: When) {
  require matches_history(records_in(run.history_text), run.ride, run.clocks, run.now)
  require when.written == word(event, 0), is_read_on(when, run.clocks)
  claim every test in run.ride.tests {
    every pass in test.passes {
      if when.latest < pass.earliest { run.has_pass_after(event, test.name) }
    }
  }
}

proof fn fix_is_written(record: [u8], name: [u8]) {
  spec words = words_in(record)

  require formats.is_repair(words), fixed_in(words).has(name)

  claim any at in 6..words.size { word(record, at) == name }

  from = 4 + 2 * touched_in(words).size
  list_has_every_word(words, from)
}

proof fn closed_defect_has_fix(ride: Ride, at: Int) {
  require 0 <= at < ride.defects.size, has_closed(ride, at)
  claim any fix in 0..ride.repairs.size { is_tested_fix(ride, ride.defects[at], fix) }
}

spec fn is_tested_fix(ride: Ride, defect: Defect, fix: Int) -> Bool {
  repair = ride.repairs.get(fix) else return false
  defect.fixes.has(fix) and defect.when.latest < repair.when.earliest and any test in ride.tests {
    any pass in test.passes { repair.when.latest < pass.earliest }
  }
}

proof fn tested_fix_is_written(run: Run, record: [u8], defect: Defect, fix: Int) {
  require run.is_cleared(), run.ride.defects.has(defect), is_tested_fix(run.ride, defect, fix)
  require says_defect(record, run.ride, defect, run.clocks, run.now)
  claim any repair in records_in(run.history_text) { run.is_tested_repair(repair, record) }

  prove every repair in records_in(run.history_text) {
    if says_repair(repair, run.ride, fix, run.clocks, run.now) {
      run.is_tested_repair(repair, record)
    }
  } by {
    fix_is_written(repair, defect.name)
    later_passes_are_written(run, repair, run.ride.repairs[fix].when)
    prove run.is_certainly_before(record, repair)
    prove any test in run.ride.tests { run.has_pass_after(repair, test.name) }
  }
}
