// What holds between reading the history's records and looking up their names.
part of history

spec fn says_defect_line(
  record: [u8],
  name: Str,
  defect: DefectLine,
  clocks: Zone,
  now: Moment,
) -> Bool {
  words = words_in(record)
  is_defect(words)
    and is_dated(defect.when, words[0], clocks, now)
    and words[2] == name
    and words[4] == defect.component
    and are_same_names(defect.depends_on, dependencies_in(words))
}

spec fn says_repair_line(
  record: [u8],
  name: Str,
  repair: RepairLine,
  clocks: Zone,
  now: Moment,
) -> Bool {
  words = words_in(record)
  is_repair(words)
    and is_dated(repair.when, words[0], clocks, now)
    and words[2] == name
    and are_same_names(repair.touches, touched_in(words))
    and are_same_names(repair.fixes, fixed_in(words))
}

spec fn says_result_line(record: [u8], outcome: ResultLine, clocks: Zone, now: Moment) -> Bool {
  words = words_in(record)
  is_result(words, outcome.has_passed)
    and is_dated(outcome.when, words[0], clocks, now)
    and words[2] == outcome.test
    and if outcome.has_passed { outcome.when.end_earliest <= now }
}

spec fn History.keeps(self, record: [u8], clocks: Zone, now: Moment) -> Bool {
  has_nothing_after_note(record)
    and ((any name, defect in @defects { says_defect_line(record, name, defect, clocks, now) })
      or (any name, repair in @repairs { says_repair_line(record, name, repair, clocks, now) })
      or any outcome in @results { says_result_line(record, outcome, clocks, now) })
}

spec fn History.matches(self, records: [[u8]], clocks: Zone, now: Moment) -> Bool {
  (every record in records { @keeps(record, clocks, now) })
    and (every name, defect in @defects {
      any record in records { says_defect_line(record, name, defect, clocks, now) }
    })
    and (every name, repair in @repairs {
      any record in records { says_repair_line(record, name, repair, clocks, now) }
    })
    and every outcome in @results {
      any record in records { says_result_line(record, outcome, clocks, now) }
    }
}

// Whether the history is `before` with this one record added.
spec fn History.extends(self, before: History, record: [u8], clocks: Zone, now: Moment) -> Bool {
  (defects, repairs) = (@defects.entry_list(), @repairs.entry_list())
  has_nothing_after_note(record)
    and if is_defect(words_in(record)) {
      defects.last() is some(added)
        and says_defect_line(record, added.key, added.value, clocks, now)
        and defects == before.defects.entry_list() + [added]
        and identical(self, History { ..before, defects: @defects })
    } else if is_repair(words_in(record)) {
      repairs.last() is some(added)
        and says_repair_line(record, added.key, added.value, clocks, now)
        and repairs == before.repairs.entry_list() + [added]
        and identical(self, History { ..before, repairs: @repairs })
    } else {
      @results.last() is some(added)
        and says_result_line(record, added, clocks, now)
        and @results == before.results + [added]
        and identical(self, History { ..before, results: @results })
    }
}

// Whether `before` already had all that this record says, so that it was only counted.
spec fn History.skips(self, before: History, record: [u8], clocks: Zone, now: Moment) -> Bool {
  before.keeps(record, clocks, now)
    and identical(self, History { ..before, repeats_skipped: @repeats_skipped })
}

spec fn History.has_refused_none(self) -> Bool {
  @refused_defects.size == 0 and @refused_repairs.size == 0
}

spec fn is_defect_or_repair(record: [u8]) -> Bool {
  is_defect(words_in(record)) or is_repair(words_in(record))
}

// How many defect and repair lines have been kept or skipped.
spec fn History.named_lines(self) -> Int { @defects.size + @repairs.size + @repeats_skipped }

spec fn has_result(results: [ResultLine], test: Test, has_passed: Bool, when: When) -> Bool {
  any outcome in results {
    outcome.test == test.name and outcome.has_passed == has_passed and outcome.when == when
  }
}

spec fn keep_results(tests: [Test], results: [ResultLine]) -> Bool {
  every outcome in results {
    any test in tests {
      test.name == outcome.test
        and if outcome.has_passed {
          test.passes.has(outcome.when)
        } else {
          test.failures.has(outcome.when)
        }
    }
  }
}

spec fn have_only_results(tests: [Test], results: [ResultLine]) -> Bool {
  every test in tests {
    (every pass in test.passes { has_result(results, test, true, pass) })
      and every failure in test.failures { has_result(results, test, false, failure) }
  }
}

spec fn first_lines_of_unknown_tests(plan: Plan, results: [ResultLine]) -> [Int?] {
  last = results.last() else return []
  above = results[..results.size - 1]
  is_new = not plan.tests.has(last.test) and every outcome in above { outcome.test != last.test }
  first_lines_of_unknown_tests(plan, above) + if is_new { [some(last.line_number)] } else { [] }
}

spec fn History.has_repairs(self, repairs: [Repair], components: Components) -> Bool {
  repairs.size == @repairs.size and every at, repair in repairs {
    repair.name == @repairs.key_at(at)
      and repair.when == @repairs.value_at(at).when
      and are_named(components, repair.touches, @repairs.value_at(at).touches)
  }
}

// Whether `defect`, which is one of `defects`, has all that its line says.
spec fn is_looked_up(
  defect: Defect,
  written: DefectLine,
  defects: [Defect],
  components: Components,
) -> Bool {
  defect.when == written.when
    and defect.component is some(part)
    and components.list.get(part) is some(component)
    and component.name == written.component
    and are_defects_named(defects, defect.depends_on, written.depends_on)
    and not defect.has_missing_dependency
}

// The same, with the defects that it depends on given by their positions in the history.
spec fn History.is_found(
  self,
  defect: Defect,
  written: DefectLine,
  components: Components,
) -> Bool {
  defect.when == written.when
    and defect.component is some(part)
    and components.list.get(part) is some(component)
    and component.name == written.component
    and @are_at(written.depends_on, defect.depends_on)
    and not defect.has_missing_dependency
}

spec fn History.are_at(self, names: [Text], positions: [Size]) -> Bool {
  positions.size == names.size
    and every i, at in positions { at < @defects.size and @defects.key_at(at) == names[i] }
}

// The defects may be in any order.
spec fn History.has_defects(self, defects: [Defect], components: Components) -> Bool {
  defects.all_distinct(defect => defect.name)
    and (every name, _ in @defects {
      any defect in defects { defect.name == name }
    })
    and every defect in defects {
      @defects.get(defect.name) is some(written)
        and is_looked_up(defect, written, defects, components)
    }
}

spec fn History.are_fixed_by(self, defects: [Defect], repair_at: Int, names: [Text]) -> Bool {
  (every name in names { @defects.has(name) })
    and every defect in defects { defect.fixes.has(repair_at) == names.has(defect.name) }
}

spec fn History.has_fixes(self, defects: [Defect]) -> Bool {
  every at in 0..@repairs.size { @are_fixed_by(defects, at, @repairs.value_at(at).fixes) }
}

spec fn differ_only_in_fixes(these: [Defect], those: [Defect]) -> Bool {
  these.size == those.size
    and every at, defect in these { defect == Defect { ..those[at], fixes: defect.fixes } }
}

proof fn fixes_keep_defects(
  history: History,
  unfixed: [Defect],
  fixed: [Defect],
  components: Components,
) {
  require history.has_defects(unfixed, components), differ_only_in_fixes(fixed, unfixed)
  claim history.has_defects(fixed, components)
}

proof fn lookups_keep_records(
  records: [[u8]],
  history: History,
  ride: Ride,
  clocks: Zone,
  now: Moment,
) {
  require history.matches(records, clocks, now)
  require keep_results(ride.tests, history.results), have_only_results(ride.tests, history.results)
  require history.has_repairs(ride.repairs, ride.components)
  require history.has_defects(ride.defects, ride.components), history.has_fixes(ride.defects)
  claim matches_history(records, ride, clocks, now)

  prove every record in records {
    every defect in ride.defects {
      if history.defects.get(defect.name) is some(written)
          and says_defect_line(record, defect.name, written, clocks, now) {
        says_defect(record, ride, defect, clocks, now)
      }
    }
  }

  prove every record in records {
    every at in 0..ride.repairs.size {
      if says_repair_line(
        record,
        history.repairs.key_at(at),
        history.repairs.value_at(at),
        clocks,
        now,
      ) {
        says_repair(record, ride, at, clocks, now)
      }
    }
  }
}
