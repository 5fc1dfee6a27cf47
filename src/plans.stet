// Reads the ride file, which has the ride's time zone, its components and its required tests.
part proofs/plans

import tzdata
import zone { Zone }
import ./components { Component, Components }
import ./formats {
  are_same_names, assemblies_in, covered_in, has_nothing_after_note, is_component, is_test,
  gives_interval, is_whole_file, is_zone, spells, records_in, words_in,
}
import ./intervals { Interval }
import ./lines { Line, Mistake, Record }
import ./matching {
  are_named, is_zone_called, matches_ride_file, says_component, says_test, says_zone,
}
import ./names { Referrer, name_taken }
import ./ordering
import ./rides { Problem, Source, Test }

const source = Source.ride_file

pub data Plan {
  name: Text?,
  clocks: Zone,
  components: Components,
  component_positions: Map<Text, Size>,
  tests: Map<Text, Test>,  // which have no results yet
  problems: List<Problem>,
}

pub fn Plan.position_of(self, component: Str) -> Size? { @component_positions.get(component) }

// These two are records as they were written, with their names not yet looked up.
data ComponentLine { line_number: Int, assemblies: List<Text> }
data TestLine { line_number: Int, covers: List<Text>, interval: Interval? }

data Draft {
  clocks: Zone? = none,
  components: Map<Text, ComponentLine> = Map(),
  tests: Map<Text, TestLine> = Map(),
}

// Whether the maps lead to the right records, and the tests have no results yet.
pub spec fn Plan.is_ready(self) -> Bool {
  (every name, at in @component_positions {
    at < @components.list.size and @components.list[at].name == name
  })
    and every name, test in @tests {
      test.name == name and test.passes.size == 0 and test.failures.size == 0
    }
}

pub fn read_plan(text: Str) -> Plan {
  claim result.is_ready()
  claim if result.problems.size == 0 {
    result.name is some(name)
      and is_whole_file(text, name)
      and matches_ride_file(
        records_in(text),
        result.clocks,
        result.components,
        result.tests.values(),
      )
  }

  var problems = List<Problem>()
  file = lines.read_file(text, source, edit problems)
  draft = draft_of(file.records, edit problems)
  if draft.clocks is none {
    problems.push(source.problem(none, "it has no time zone, such as `zone UTC`"))
  }

  if draft.tests.is_empty() {
    problems.push(source.problem(none, "it has no required tests"))
  }

  components = nest(draft.components, edit problems)
  component_positions = positions_of(components)
  tests = required_tests(draft.tests, components, component_positions, edit problems)

  proof if problems.size == 0 {
    lookups_keep_records(records_in(text), draft, components, tests)
  }

  // With no zone the ride is blocked. UTC only serves to report on the rest of its records.
  clocks = draft.clocks else Zone.new_utc()
  Plan { name: file.ride_name, clocks, components, component_positions, tests, problems }
}

fn draft_of(records: [Record], edit problems: List<Problem>) -> Draft {
  spec contents = records.map(record => record.content)
  claim problems.size >= old problems.size
  claim if problems.size == 0 { result.matches(contents) }

  var draft = Draft {}
  for at, record in records {
    invariant if problems.size == 0 { draft.matches(contents[..at]) }

    draft.add(record) catch mistake {
      problems.push(source.problem(record.line_number, mistake.message))
    }
  }

  draft
}

fn Draft.add(edit self, record: Record) {
  claim if succeeds { @extends(old self, record.content) }

  var line = Line.parse(record.content)
  if line.accept("zone") {
    name = line.word("a time zone")
    line.finish()
    if @clocks is not none { fail Mistake { message: "the ride already has a time zone" } }
    @clocks = tzdata.load(name)
      else fail Mistake { message: "`{name}` isn't a time zone, such as Europe/London or UTC" }
    prove @clocks is some(clocks) and is_zone_called(clocks, name)
  } else if line.accept("component") {
    name = line.word("the component's name")
    assemblies = line.list_after("in", "an assembly")
    line.finish()
    component = ComponentLine { line_number: record.line_number, assemblies }
    add_new(edit @components, "component", name, component)
  } else if line.accept("test") {
    name = line.word("the test's name")
    line.keyword("covers")
    covers = line.list("a component")
    interval: Interval? = if line.accept("every") {
      read_interval(line.words[line.at..])
    } else {
      line.finish()
      none
    }

    test = TestLine { line_number: record.line_number, covers, interval }
    add_new(edit @tests, "test", name, test)
  } else {
    fail line.expected("`zone`, `component` or `test`")
  }
}

// `words` is all that follows `every`.
fn read_interval(words: [Str]) -> Interval {
  claim if succeeds { words.size == 2 and spells(words[0], words[1], result) }

  if words is [number, unit] and intervals.parse(number, unit) is some(interval) { return interval }
  fail Mistake { message: "expected an interval, such as `every 7 days`" }
}

fn add_new<T>(edit records: Map<Text, T>, kind: Str, name: Str, take record: T) {
  if records.has(name) { fail name_taken(kind, name) }
  records[name] = record
}

// Puts each assembly before what's inside it.
fn nest(declared: Map<Text, ComponentLine>, edit problems: List<Problem>) -> Components {
  claim problems.size >= old problems.size
  claim result.list.all_distinct(component => component.name)
  claim if problems.size == 0 {
    every name, each in declared {
      any component in result.list {
        component.name == name and are_named(result, component.assemblies, each.assemblies)
      }
    }
  }

  claim every component in result.list { declared.has(component.name) }

  assemblies = declared.map((_, each) => {
    referrer = Referrer { source, line_number: each.line_number }
    referrer.find_all("component", each.assemblies, name => declared.position(name), edit problems)
  })

  spec is_sound = problems.size == 0
  prove if is_sound {
    every at, found in assemblies {
      found.size == declared.value_at(at).assemblies.size
        and every i, name in declared.value_at(at).assemblies {
          found[i] < declared.size and declared.key_at(found[i]) == name
        }
    }
  }

  nesting = ordering.of(assemblies)
  spec known = problems.size
  for done, circle in nesting.circles {
    invariant problems.size == known + done

    names = circle.map(at => "{declared.key_at(at)}").join(", ")
    line_number = declared.value_at(circle[0]).line_number
    problems.push(
      source.problem(line_number, "components are inside each other in a circle: {names}")
    )
  }

  var list = List<Component>()
  for position, at in nesting.order {
    invariant list.size == position
    invariant every done, component in list {
      component.name == declared.key_at(nesting.order[done])
    }

    invariant if problems.size == 0 {
      every done, component in list {
        component.assemblies == assemblies[nesting.order[done]].map(each => nesting.positions[each])
      }
    }

    // The filter only drops the links that close a circle, which was reported above.
    around = assemblies[at].map(each => nesting.positions[each]).filter(each => each < position)
    list.push(Component { name: declared.key_at(at), assemblies: around })
  }

  components = Components { list }
  prove if problems.size == 0 {
    every at in 0..declared.size {
      components.list[nesting.positions[at]].name == declared.key_at(at)
        and are_named(
          components,
          components.list[nesting.positions[at]].assemblies,
          declared.value_at(at).assemblies,
        )
    }
  }

  components
}

fn positions_of(components: Components) -> Map<Text, Size> {
  claim every name, at in result {
    at < components.list.size and components.list[at].name == name
  }

  var positions = Map<Text, Size>()
  for at, component in components.list { positions[component.name] = at }
  positions
}

fn required_tests(
  declared: Map<Text, TestLine>,
  components: Components,
  positions: Map<Text, Size>,
  edit problems: List<Problem>,
) -> Map<Text, Test> {
  proved require every name, at in positions {
    at < components.list.size and components.list[at].name == name
  }

  claim problems.size >= old problems.size
  claim result.keys() == declared.keys()
  claim every name, test in result {
    test.name == name and test.passes.size == 0 and test.failures.size == 0
  }

  claim if problems.size == 0 {
    every name, each in declared {
      result.get(name) is some(test) and is_looked_up(test, each, components)
    }
  }

  var tests = Map<Text, Test>()
  for name, each in declared {
    referrer = Referrer { source, line_number: each.line_number }
    covers = referrer.find_all("component", each.covers, part => positions.get(part), edit problems)
    tests[name] = Test { name, covers, interval: each.interval, passes: [], failures: [] }
  }

  tests
}
