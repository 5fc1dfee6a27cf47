// What it means for an event to hold just what its line says.
part of events

pub spec fn says_defect_line(
  record: [u8],
  name: Str,
  defect: DefectLine,
  clocks: Zone,
  now: Moment,
) -> Bool {
  words = words_in(record)
  is_defect(words)
    and is_dated(defect.when, words[0], clocks, now)
    and words[2] == name
    and words[4] == defect.component
    and are_same_names(defect.depends_on, dependencies_in(words))
}

pub spec fn says_repair_line(
  record: [u8],
  name: Str,
  repair: RepairLine,
  clocks: Zone,
  now: Moment,
) -> Bool {
  words = words_in(record)
  is_repair(words)
    and is_dated(repair.when, words[0], clocks, now)
    and words[2] == name
    and are_same_names(repair.touches, touched_in(words))
    and are_same_names(repair.fixes, fixed_in(words))
}

pub spec fn says_result_line(record: [u8], outcome: ResultLine, clocks: Zone, now: Moment) -> Bool {
  words = words_in(record)
  is_result(words, outcome.has_passed)
    and is_dated(outcome.when, words[0], clocks, now)
    and words[2] == outcome.test
    and if outcome.has_passed { outcome.when.end_earliest <= now }
}

pub spec fn says_event(record: [u8], event: Event, clocks: Zone, now: Moment) -> Bool {
  has_nothing_after_note(record) and match event {
    :defect(name, defect) => says_defect_line(record, name, defect, clocks, now)
    :repair(name, repair) => says_repair_line(record, name, repair, clocks, now)
    :result(outcome) => says_result_line(record, outcome, clocks, now)
  }
}
