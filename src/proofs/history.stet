// What holds between reading the history's records and looking up their names.
part of history

spec fn says_defect_line(
  record: [u8],
  name: Str,
  defect: DefectLine,
  clocks: Zone,
  now: Moment,
) -> Bool {
  words = words_in(record)
  is_defect(words)
    and is_dated(defect.when, words[0], clocks, now)
    and words[2] == name
    and words[4] == defect.component
    and are_same_names(defect.depends_on, dependencies_in(words))
}

spec fn says_repair_line(
  record: [u8],
  name: Str,
  repair: RepairLine,
  clocks: Zone,
  now: Moment,
) -> Bool {
  words = words_in(record)
  is_repair(words)
    and is_dated(repair.when, words[0], clocks, now)
    and words[2] == name
    and are_same_names(repair.touches, touched_in(words))
    and are_same_names(repair.fixes, fixed_in(words))
}

spec fn says_result_line(record: [u8], run: ResultLine, clocks: Zone, now: Moment) -> Bool {
  words = words_in(record)
  is_result(words, run.has_passed)
    and is_dated(run.when, words[0], clocks, now)
    and words[2] == run.test
}

spec fn History.keeps(self, record: [u8], clocks: Zone, now: Moment) -> Bool {
  has_nothing_after_note(record)
    and ((any name, defect in @defects { says_defect_line(record, name, defect, clocks, now) })
      or (any name, repair in @repairs { says_repair_line(record, name, repair, clocks, now) })
      or any run in @results { says_result_line(record, run, clocks, now) })
}

spec fn History.matches(self, records: [[u8]], clocks: Zone, now: Moment) -> Bool {
  (every record in records { @keeps(record, clocks, now) })
    and (every name, defect in @defects {
      any record in records { says_defect_line(record, name, defect, clocks, now) }
    })
    and (every name, repair in @repairs {
      any record in records { says_repair_line(record, name, repair, clocks, now) }
    })
    and every run in @results {
      any record in records { says_result_line(record, run, clocks, now) }
    }
}

// Whether the history is `before` with this one record added.
spec fn History.extends(self, before: History, record: [u8], clocks: Zone, now: Moment) -> Bool {
  (defects, repairs) = (@defects.entry_list(), @repairs.entry_list())
  has_nothing_after_note(record)
    and if is_defect(words_in(record)) {
      defects.last() is some(added)
        and says_defect_line(record, added.key, added.value, clocks, now)
        and defects == before.defects.entry_list() + [added]
        and identical(self, History { ..before, defects: @defects })
    } else if is_repair(words_in(record)) {
      repairs.last() is some(added)
        and says_repair_line(record, added.key, added.value, clocks, now)
        and repairs == before.repairs.entry_list() + [added]
        and identical(self, History { ..before, repairs: @repairs })
    } else {
      @results.last() is some(added)
        and says_result_line(record, added, clocks, now)
        and @results == before.results + [added]
        and identical(self, History { ..before, results: @results })
    }
}
