// Reads the ride file, which has the ride's time zone, its components and its required tests.
import tzdata
import zone { Zone }
import ./components { Component, Components }
import ./lines { Line, Mistake, Record }
import ./ordering
import ./rides { Problem, Test }

pub data Plan {
  name: Text?,
  clocks: Zone,
  components: Components,
  component_positions: Map<Text, Size>,
  tests: Map<Text, Test>,  // which have no results yet
  problems: List<Problem>,
}

// A component and the assemblies that it's in, or a test and the components that it covers.
data Declaration { line: Int, components: List<Text> }

data Draft {
  clocks: Zone? = none,
  components: Map<Text, Declaration> = Map(),
  tests: Map<Text, Declaration> = Map(),
}

pub fn read_plan(text: Str) -> Plan {
  var draft = Draft {}, problems = List<Problem>()
  file = lines.read_file(text, :ride_file, edit problems)
  for record in file.records {
    draft.add(record) catch mistake { problems.push(problem(record.number, mistake.message)) }
  }

  if draft.clocks is none {
    problems.push(problem(none, "it has no time zone, such as `zone UTC`"))
  }

  if draft.tests.is_empty() { problems.push(problem(none, "it has no required tests")) }

  components = nest(draft.components, edit problems)
  var component_positions = Map<Text, Size>()
  for at, component in components.list { component_positions[component.name] = at }

  var tests = Map<Text, Test>()
  for test_name, declared in draft.tests {
    covers = look_up(declared, each => component_positions.get(each), edit problems)
    tests[test_name] = Test { name: test_name, covers, passes: [], failures: [] }
  }

  // With no zone the ride is blocked. UTC only serves to report on the rest of its records.
  clocks = draft.clocks else Zone.new_utc()
  Plan { name: file.ride_name, clocks, components, component_positions, tests, problems }
}

fn Draft.add(edit self, record: Record) {
  var line = Line.parse(record)
  if line.accept("zone") {
    name = line.word("a time zone")
    line.finish()
    if @clocks is not none { fail Mistake { message: "the ride already has a time zone" } }
    @clocks = tzdata.load(name)
      else fail Mistake { message: "`{name}` isn't a time zone, such as Europe/London or UTC" }
  } else if line.accept("component") {
    name = line.word("the component's name")
    assemblies = line.list_after("in", "an assembly")
    line.finish()
    add_new(edit @components, "component", name, Declaration {
      line: line.number,
      components: assemblies,
    })
  } else if line.accept("test") {
    name = line.word("the test's name")
    line.keyword("covers")
    covered = line.list("a component")
    line.finish()
    add_new(edit @tests, "test", name, Declaration { line: line.number, components: covered })
  } else {
    fail line.expected("`zone`, `component` or `test`")
  }
}

pub fn add_new<T>(edit records: Map<Text, T>, kind: Str, name: Str, take record: T) {
  if records.has(name) {
    fail Mistake { message: "there's already a {kind} called `{name}`" }
  }

  records[name] = record
}

// Puts each assembly before what's inside it.
fn nest(declared: Map<Text, Declaration>, edit problems: List<Problem>) -> Components {
  assemblies =
    declared.map((_, each) => look_up(each, name => declared.position(name), edit problems))
  nesting = ordering.of(assemblies)
  for circle in nesting.circles {
    names = circle.map(at => "{declared.key_at(at)}").join(", ")
    line = declared.value_at(circle[0]).line
    problems.push(problem(line, "components are inside each other in a circle: {names}"))
  }

  var list = List<Component>()
  for position, at in nesting.order {
    // The filter only drops the links that close a circle, which was reported above.
    around = assemblies[at].map(each => nesting.positions[each]).filter(each => each < position)
    list.push(Component { name: declared.key_at(at), assemblies: around })
  }

  Components { list }
}

fn look_up(
  declared: Declaration,
  find: fn(Str) -> Int?,
  edit problems: List<Problem>,
) -> List<Size> {
  var found = List<Size>()
  for name in declared.components {
    if find(name) is some(at) {
      found.push(at)
    } else {
      problems.push(problem(declared.line, "there's no record of component `{name}`"))
    }
  }

  found
}

fn problem(line: Int?, message: Str) -> Problem { Problem { source: :ride_file, line, message } }
