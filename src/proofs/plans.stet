// What holds between reading the ride file's records and looking up their names.
part of plans

spec fn says_component_line(record: [u8], name: Str, declared: ComponentLine) -> Bool {
  words = words_in(record)
  is_component(words)
    and words[1] == name
    and are_same_names(declared.assemblies, assemblies_in(words))
}

spec fn says_test_line(record: [u8], name: Str, declared: TestLine) -> Bool {
  words = words_in(record)
  is_test(words)
    and words[1] == name
    and are_same_names(declared.covers, covered_in(words))
    and gives_interval(words, declared.interval)
}

spec fn is_looked_up(test: Test, declared: TestLine, components: Components) -> Bool {
  are_named(components, test.covers, declared.covers) and test.interval == declared.interval
}

spec fn Draft.keeps(self, record: [u8]) -> Bool {
  has_nothing_after_note(record)
    and (@clocks is some(clocks) and says_zone(record, clocks)
      or (any name, declared in @components { says_component_line(record, name, declared) })
      or any name, declared in @tests { says_test_line(record, name, declared) })
}

spec fn Draft.matches(self, records: [[u8]]) -> Bool {
  (every record in records { @keeps(record) })
    and (if @clocks is some(clocks) {
      any record in records { says_zone(record, clocks) }
    })
    and (every name, declared in @components {
      any record in records { says_component_line(record, name, declared) }
    })
    and every name, declared in @tests {
      any record in records { says_test_line(record, name, declared) }
    }
}

// Whether the draft is `before` with this one record added.
spec fn Draft.extends(self, before: Draft, record: [u8]) -> Bool {
  (components, tests) = (@components.entry_list(), @tests.entry_list())
  has_nothing_after_note(record)
    and if is_zone(words_in(record)) {
      before.clocks is none
        and @clocks is some(clocks)
        and says_zone(record, clocks)
        and identical(self, Draft { ..before, clocks: @clocks })
    } else if is_component(words_in(record)) {
      components.last() is some(added)
        and says_component_line(record, added.key, added.value)
        and components == before.components.entry_list() + [added]
        and identical(self, Draft { ..before, components: @components })
    } else {
      tests.last() is some(added)
        and says_test_line(record, added.key, added.value)
        and tests == before.tests.entry_list() + [added]
        and identical(self, Draft { ..before, tests: @tests })
    }
}

proof fn lookups_keep_records(
  records: [[u8]],
  draft: Draft,
  components: Components,
  tests: Map<Text, Test>,
) {
  require draft.matches(records)
  require components.list.all_distinct(component => component.name)
  require every name, each in draft.components {
    any component in components.list {
      component.name == name and are_named(components, component.assemblies, each.assemblies)
    }
  }

  require every component in components.list { draft.components.has(component.name) }
  require tests.keys() == draft.tests.keys(), every name, test in tests { test.name == name }
  require every name, each in draft.tests {
    tests.get(name) is some(test) and is_looked_up(test, each, components)
  }

  claim if draft.clocks is some(clocks) {
    matches_ride_file(records, clocks, components, tests.values())
  }

  prove every component in components.list {
    draft.components.get(component.name) is some(each)
      and are_named(components, component.assemblies, each.assemblies)
  }

  prove every component in components.list {
    any record in records { says_component(record, components, component) }
  }

  prove every name, test in tests {
    draft.tests.get(name) is some(each) and is_looked_up(test, each, components)
  }

  prove every test in tests.values() {
    any record in records { says_test(record, components, test) }
  }

  prove every record in records {
    every name, each in draft.components {
      if says_component_line(record, name, each) {
        any component in components.list { says_component(record, components, component) }
      }
    }
  }

  prove every record in records {
    every name, each in draft.tests {
      if says_test_line(record, name, each) {
        any test in tests.values() { says_test(record, components, test) }
      }
    }
  }
}
