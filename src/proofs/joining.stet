// What holds between a history and the ride whose names were looked up in it.
part of joining

spec fn has_result(results: [ResultLine], test: Test, has_passed: Bool, when: When) -> Bool {
  any outcome in results {
    outcome.test == test.name and outcome.has_passed == has_passed and outcome.when == when
  }
}

spec fn keep_results(tests: [Test], results: [ResultLine]) -> Bool {
  every outcome in results {
    any test in tests {
      test.name == outcome.test
        and if outcome.has_passed {
          test.passes.has(outcome.when)
        } else {
          test.failures.has(outcome.when)
        }
    }
  }
}

spec fn have_only_results(tests: [Test], results: [ResultLine]) -> Bool {
  every test in tests {
    (every pass in test.passes { has_result(results, test, true, pass) })
      and every failure in test.failures { has_result(results, test, false, failure) }
  }
}

spec fn first_lines_of_unknown_tests(plan: Plan, results: [ResultLine]) -> [Int?] {
  last = results.last() else return []
  above = results[..results.size - 1]
  is_new = not plan.tests.has(last.test) and every outcome in above { outcome.test != last.test }
  first_lines_of_unknown_tests(plan, above) + if is_new { [some(last.line_number)] } else { [] }
}

spec fn has_repairs(history: History, repairs: [Repair], components: Components) -> Bool {
  repairs.size == history.repairs.size and every at, repair in repairs {
    repair.name == history.repairs.key_at(at)
      and repair.when == history.repairs.value_at(at).when
      and are_named(components, repair.touches, history.repairs.value_at(at).touches)
  }
}

// Whether `defect`, which is one of `defects`, has all that its line says.
spec fn is_looked_up(
  defect: Defect,
  written: DefectLine,
  defects: [Defect],
  components: Components,
) -> Bool {
  defect.when == written.when
    and defect.component is some(part)
    and components.list.get(part) is some(component)
    and component.name == written.component
    and are_defects_named(defects, defect.depends_on, written.depends_on)
    and not defect.has_missing_dependency
}

// The same, with the defects that it depends on given by their positions in the history.
spec fn is_found(
  history: History,
  defect: Defect,
  written: DefectLine,
  components: Components,
) -> Bool {
  defect.when == written.when
    and defect.component is some(part)
    and components.list.get(part) is some(component)
    and component.name == written.component
    and are_at(history, written.depends_on, defect.depends_on)
    and not defect.has_missing_dependency
}

spec fn are_at(history: History, names: [Text], positions: [Size]) -> Bool {
  positions.size == names.size and every i, at in positions {
    at < history.defects.size and history.defects.key_at(at) == names[i]
  }
}

// The defects may be in any order.
spec fn has_defects(history: History, defects: [Defect], components: Components) -> Bool {
  defects.all_distinct(defect => defect.name)
    and (every name, _ in history.defects {
      any defect in defects { defect.name == name }
    })
    and every defect in defects {
      history.defects.get(defect.name) is some(written)
        and is_looked_up(defect, written, defects, components)
    }
}

spec fn are_fixed_by(history: History, defects: [Defect], repair_at: Int, names: [Text]) -> Bool {
  (every name in names { history.defects.has(name) })
    and every defect in defects { defect.fixes.has(repair_at) == names.has(defect.name) }
}

spec fn has_fixes(history: History, defects: [Defect]) -> Bool {
  every at in 0..history.repairs.size {
    are_fixed_by(history, defects, at, history.repairs.value_at(at).fixes)
  }
}

spec fn differ_only_in_fixes(these: [Defect], those: [Defect]) -> Bool {
  these.size == those.size
    and every at, defect in these { defect == Defect { ..those[at], fixes: defect.fixes } }
}

proof fn fixes_keep_defects(
  history: History,
  unfixed: [Defect],
  fixed: [Defect],
  components: Components,
) {
  require has_defects(history, unfixed, components), differ_only_in_fixes(fixed, unfixed)
  claim has_defects(history, fixed, components)
}

proof fn lookups_keep_records(
  records: [[u8]],
  history: History,
  ride: Ride,
  clocks: Zone,
  now: Moment,
) {
  require history.matches(records, clocks, now)
  require keep_results(ride.tests, history.results), have_only_results(ride.tests, history.results)
  require has_repairs(history, ride.repairs, ride.components)
  require has_defects(history, ride.defects, ride.components), has_fixes(history, ride.defects)
  claim matches_history(records, ride, clocks, now)

  prove every record in records {
    every defect in ride.defects {
      if history.defects.get(defect.name) is some(written)
          and says_defect_line(record, defect.name, written, clocks, now) {
        says_defect(record, ride, defect, clocks, now)
      }
    }
  }

  prove every record in records {
    every at in 0..ride.repairs.size {
      if says_repair_line(
        record,
        history.repairs.key_at(at),
        history.repairs.value_at(at),
        clocks,
        now,
      ) {
        says_repair(record, ride, at, clocks, now)
      }
    }
  }
}
