// What it means for a ride to hold just what its files say: no record is lost, none loses a part,
// and none is made up. These definitions are only for claims.
import tzdata
import zone { Zone }
import ./components { Component, Components }
import ./formats {
  assemblies_in, covered_in, dependencies_in, fixed_in, is_defect, is_repair, is_result,
  is_whole_file, records_in, touched_in, has_nothing_after_note, is_component, is_test, is_zone,
  gives_interval, words_in,
}
import ./rides { Defect, Repair, Ride, Test }
import ./times { When }

// Whether the components at these positions are just the ones with these names.
pub spec fn are_named(components: Components, positions: [Size], names: [[u8]]) -> Bool {
  (every at in positions {
    at < components.list.size and names.has(components.list[at].name)
  })
    and every name in names {
      any at in positions { components.list[at].name == name }
    }
}

pub spec fn says_zone(record: [u8], clocks: Zone) -> Bool {
  words = words_in(record)
  is_zone(words) and any name: Text { name == words[1] and is_zone_called(clocks, name) }
}

pub spec fn is_zone_called(clocks: Zone, name: Str) -> Bool {
  opaque

  tzdata.load(name) is some(loaded) and identical(loaded, clocks)
}

pub spec fn says_component(record: [u8], components: Components, component: Component) -> Bool {
  words = words_in(record)
  is_component(words)
    and words[1] == component.name
    and are_named(components, component.assemblies, assemblies_in(words))
}

pub spec fn says_test(record: [u8], components: Components, test: Test) -> Bool {
  words = words_in(record)
  is_test(words)
    and words[1] == test.name
    and are_named(components, test.covers, covered_in(words))
    and gives_interval(words, test.interval)
}

pub spec fn matches_ride_file(
  records: [[u8]],
  clocks: Zone,
  components: Components,
  tests: [Test],
) -> Bool {
  (every record in records {
    has_nothing_after_note(record)
      and (says_zone(record, clocks)
        or (any component in components.list { says_component(record, components, component) })
        or any test in tests { says_test(record, components, test) })
  })
    and (any record in records { says_zone(record, clocks) })
    and (every component in components.list {
      any record in records { says_component(record, components, component) }
    })
    and (every test in tests {
      any record in records { says_test(record, components, test) }
    })
    and components.list.all_distinct(component => component.name)
    and tests.all_distinct(test => test.name)
}

// Whether `when` is what `word` means on the ride's clocks, and began between 1900 and `now`.
pub spec fn is_dated(when: When, word: [u8], clocks: Zone, now: Moment) -> Bool {
  when.written == word
    and is_read_on(when, clocks)
    and when.day.year >= 1900
    and when.earliest <= now
}

pub spec fn is_read_on(when: When, clocks: Zone) -> Bool {
  opaque

  times.parse(when.written, clocks) == when
}

pub spec fn are_defects_named(defects: [Defect], positions: [Size], names: [[u8]]) -> Bool {
  (every at in positions { at < defects.size and names.has(defects[at].name) })
    and every name in names {
      any at in positions { defects[at].name == name }
    }
}

pub spec fn says_defect(
  record: [u8],
  ride: Ride,
  defect: Defect,
  clocks: Zone,
  now: Moment,
) -> Bool {
  words = words_in(record)
  is_defect(words)
    and is_dated(defect.when, words[0], clocks, now)
    and words[2] == defect.name
    and defect.component is some(part)
    and ride.components.list.get(part) is some(component)
    and component.name == words[4]
    and are_defects_named(ride.defects, defect.depends_on, dependencies_in(words))
    and not defect.has_missing_dependency
}

// A repair is given by its position, since that's how the defects that it fixes know it.
pub spec fn says_repair(record: [u8], ride: Ride, at: Int, clocks: Zone, now: Moment) -> Bool {
  words = words_in(record)
  repair = ride.repairs.get(at) else return false
  is_repair(words)
    and is_dated(repair.when, words[0], clocks, now)
    and words[2] == repair.name
    and are_named(ride.components, repair.touches, touched_in(words))
    and (every defect in ride.defects { defect.fixes.has(at) == fixed_in(words).has(defect.name) })
    and every name in fixed_in(words) {
      any defect in ride.defects { defect.name == name }
    }
}

pub spec fn says_result(
  record: [u8],
  has_passed: Bool,
  test: Test,
  when: When,
  clocks: Zone,
  now: Moment,
) -> Bool {
  words = words_in(record)
  is_result(words, has_passed)
    and is_dated(when, words[0], clocks, now)
    and words[2] == test.name
    and if has_passed { when.end_earliest <= now }
}

pub spec fn keeps_event(ride: Ride, record: [u8], clocks: Zone, now: Moment) -> Bool {
  has_nothing_after_note(record)
    and ((any defect in ride.defects { says_defect(record, ride, defect, clocks, now) })
      or (any at in 0..ride.repairs.size { says_repair(record, ride, at, clocks, now) })
      or any test in ride.tests {
        (any pass in test.passes { says_result(record, true, test, pass, clocks, now) })
          or any failure in test.failures { says_result(record, false, test, failure, clocks, now) }
      })
}

pub spec fn matches_history(records: [[u8]], ride: Ride, clocks: Zone, now: Moment) -> Bool {
  (every record in records { keeps_event(ride, record, clocks, now) })
    and (every defect in ride.defects {
      any record in records { says_defect(record, ride, defect, clocks, now) }
    })
    and (every at in 0..ride.repairs.size {
      any record in records { says_repair(record, ride, at, clocks, now) }
    })
    and (every test in ride.tests {
      (every pass in test.passes {
        any record in records { says_result(record, true, test, pass, clocks, now) }
      })
        and every failure in test.failures {
          any record in records { says_result(record, false, test, failure, clocks, now) }
        }
    })
    and ride.defects.all_distinct(defect => defect.name)
    and ride.repairs.all_distinct(repair => repair.name)
}

// Whether each fix may have been made once its defect had been found.
pub spec fn are_fixes_in_time(defects: [Defect], repairs: [Repair]) -> Bool {
  every defect in defects {
    every at, repair in repairs {
      if defect.fixes.has(at) { defect.when.earliest <= repair.when.latest }
    }
  }
}

// Whether these are the same tests, apart from their results.
pub spec fn are_same_tests(these: [Test], those: [Test]) -> Bool {
  these.size == those.size and every at, test in these {
    test.name == those[at].name
      and test.covers == those[at].covers
      and test.interval == those[at].interval
  }
}

// Whether the ride holds just what these two files say, when they're read at `now`.
pub spec fn is_read_from(
  ride: Ride,
  ride_text: Str,
  history_text: Str,
  clocks: Zone,
  now: Moment,
) -> Bool {
  ride.name is some(name)
    and ride.read_at == now
    and ride.today == clocks.to_local(now).date
    and is_whole_file(ride_text, name)
    and is_whole_file(history_text, name)
    and matches_ride_file(records_in(ride_text), clocks, ride.components, ride.tests)
    and matches_history(records_in(history_text), ride, clocks, now)
    and are_fixes_in_time(ride.defects, ride.repairs)
}

pub proof fn results_leave_the_plan_alone(
  records: [[u8]],
  clocks: Zone,
  components: Components,
  planned: [Test],
  tests: [Test],
) {
  require matches_ride_file(records, clocks, components, planned), are_same_tests(tests, planned)
  claim matches_ride_file(records, clocks, components, tests)
}
