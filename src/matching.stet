// What it means for a ride to hold just what its files say: no record is lost, none loses a part,
// and none is made up. These definitions are only for claims.
import tzdata
import zone { Zone }
import ./components { Component, Components }
import ./formats {
  assemblies_in, covered_in, has_nothing_after_note, is_component, is_test, is_zone, words_in,
}
import ./rides { Test }
import ./times { When }

// Whether the components at these positions are just the ones with these names.
pub spec fn are_named(components: Components, positions: [Size], names: [[u8]]) -> Bool {
  (every at in positions {
    at < components.list.size and names.has(components.list[at].name)
  })
    and every name in names {
      any at in positions { components.list[at].name == name }
    }
}

pub spec fn says_zone(record: [u8], clocks: Zone) -> Bool {
  words = words_in(record)
  is_zone(words) and any name: Text { name == words[1] and is_zone_called(clocks, name) }
}

pub spec fn is_zone_called(clocks: Zone, name: Str) -> Bool {
  opaque

  tzdata.load(name) is some(loaded) and identical(loaded, clocks)
}

pub spec fn says_component(record: [u8], components: Components, component: Component) -> Bool {
  words = words_in(record)
  is_component(words)
    and words[1] == component.name
    and are_named(components, component.assemblies, assemblies_in(words))
}

pub spec fn says_test(record: [u8], components: Components, test: Test) -> Bool {
  words = words_in(record)
  is_test(words) and words[1] == test.name and are_named(components, test.covers, covered_in(words))
}

pub spec fn matches_ride_file(
  records: [[u8]],
  clocks: Zone,
  components: Components,
  tests: [Test],
) -> Bool {
  (every record in records {
    has_nothing_after_note(record)
      and (says_zone(record, clocks)
        or (any component in components.list { says_component(record, components, component) })
        or any test in tests { says_test(record, components, test) })
  })
    and (any record in records { says_zone(record, clocks) })
    and (every component in components.list {
      any record in records { says_component(record, components, component) }
    })
    and (every test in tests {
      any record in records { says_test(record, components, test) }
    })
    and components.list.all_distinct(component => component.name)
    and tests.all_distinct(test => test.name)
}

// Whether `when` is what `word` means on the ride's clocks, and isn't in the future.
pub spec fn is_dated(when: When, word: [u8], clocks: Zone, now: Moment) -> Bool {
  when.written == word and is_read_on(when, clocks) and when.earliest <= now
}

pub spec fn is_read_on(when: When, clocks: Zone) -> Bool {
  opaque

  times.parse(when.written, clocks) == when
}
