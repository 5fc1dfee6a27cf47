// What it means for a history to hold just what its lines say.
part of history

spec fn History.keeps(self, record: [u8], clocks: Zone, now: Moment) -> Bool {
  has_nothing_after_note(record)
    and ((any name, defect in @defects { says_defect_line(record, name, defect, clocks, now) })
      or (any name, repair in @repairs { says_repair_line(record, name, repair, clocks, now) })
      or any outcome in @results { says_result_line(record, outcome, clocks, now) })
}

pub spec fn History.matches(self, records: [[u8]], clocks: Zone, now: Moment) -> Bool {
  (every record in records { @keeps(record, clocks, now) })
    and (every name, defect in @defects {
      any record in records { says_defect_line(record, name, defect, clocks, now) }
    })
    and (every name, repair in @repairs {
      any record in records { says_repair_line(record, name, repair, clocks, now) }
    })
    and every outcome in @results {
      any record in records { says_result_line(record, outcome, clocks, now) }
    }
}

// Whether the history is `before` with this one record added.
spec fn History.extends(self, before: History, record: [u8], clocks: Zone, now: Moment) -> Bool {
  (defects, repairs) = (@defects.entry_list(), @repairs.entry_list())
  has_nothing_after_note(record)
    and if is_defect(words_in(record)) {
      defects.last() is some(added)
        and says_defect_line(record, added.key, added.value, clocks, now)
        and defects == before.defects.entry_list() + [added]
        and identical(self, History { ..before, defects: @defects })
    } else if is_repair(words_in(record)) {
      repairs.last() is some(added)
        and says_repair_line(record, added.key, added.value, clocks, now)
        and repairs == before.repairs.entry_list() + [added]
        and identical(self, History { ..before, repairs: @repairs })
    } else {
      @results.last() is some(added)
        and says_result_line(record, added, clocks, now)
        and @results == before.results + [added]
        and identical(self, History { ..before, results: @results })
    }
}

// Whether `before` already had all that this record says, so that it was only counted.
spec fn History.skips(self, before: History, record: [u8], clocks: Zone, now: Moment) -> Bool {
  before.keeps(record, clocks, now)
    and identical(self, History { ..before, repeats_skipped: @repeats_skipped })
}

spec fn History.has_name_of(self, event: Event) -> Bool {
  match event {
    :defect(name, _) => @defects.has(name)
    :repair(name, _) => @repairs.has(name)
    :result(_) => false
  }
}

// Whether a kept line has the event's name, time, components and defects.
spec fn History.has_original_of(self, event: Event) -> Bool {
  match event {
    :defect(name, defect) => @defects.get(name) is some(first)
      and defect.when == first.when
      and defect.component == first.component
      and are_same_names(defect.depends_on, first.depends_on)
    :repair(name, repair) => @repairs.get(name) is some(first)
      and repair.when == first.when
      and repair.touches == first.touches
      and are_same_names(repair.fixes, first.fixes)
    :result(_) => false
  }
}

proof fn History.original_says_as_much(
  self,
  record: [u8],
  event: Event,
  clocks: Zone,
  now: Moment,
) {
  require says_event(record, event, clocks, now), @has_original_of(event)
  claim @keeps(record, clocks, now)
}

spec fn History.has_refused_none(self) -> Bool { @refused.size == 0 }

pub spec fn is_defect_or_repair(record: [u8]) -> Bool {
  is_defect(words_in(record)) or is_repair(words_in(record))
}

// How many defect and repair lines have been kept or skipped.
pub spec fn History.named_lines(self) -> Int { @defects.size + @repairs.size + @repeats_skipped }
