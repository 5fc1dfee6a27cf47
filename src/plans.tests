import ./tests/helpers/records { file_of, numbered }

fn problems_in(records: [Text]) -> List<Text> {
  numbered(read_plan(file_of("R", records)).problems)
}

// The added records begin on line 5.
fn problems_adding(records: Str) -> List<Text> {
  problems_in(["zone UTC", "component brakes", "test stop covers brakes", records])
}

test "records may name components that come later" {
  plan = read_plan("""
    ride R
    test stop covers brakes
    component pad in brakes
    component brakes in train
    component train
    zone Europe/London
    end
    """)
  expect plan.problems.is_empty() and plan.clocks.name() == "Europe/London"
  expect plan.components.list.map(each => "{each.name}{each.assemblies}")
    == ["train[]", "brakes[0]", "pad[1]"]
  expect plan.tests["stop"].covers == [1]
}

test "a ride needs one time zone and a test" {
  expect problems_in([])
    == ["0: it has no time zone, such as `zone UTC`", "0: it has no required tests"]
  expect problems_adding("zone UTC") == ["5: the ride already has a time zone"]
  expect problems_in(["zone Mars"]).has("2: `Mars` isn't a time zone, such as Europe/London or UTC")
}

test "a name has to have exactly one record" {
  expect problems_adding(each("component pad in Brakes", "test hold covers brakes, Brakes"))
    == ["5: there's no record of component `Brakes`"]
  expect problems_adding("component brakes") == ["5: there's already a component called `brakes`"]
  expect problems_adding("test stop covers brakes") == ["5: there's already a test called `stop`"]
}

test "a test has to cover something" {
  expect problems_adding("test hold") == ["5: expected `covers`, but the record ends"]
  expect problems_adding("test hold covers") == ["5: expected a component, but the record ends"]
}

test "components can't be inside themselves" {
  expect problems_adding("component a in a")
    == ["5: components are inside each other in a circle: a"]
  expect problems_adding("component a in b\ncomponent c in a\ncomponent b in brakes, a")
    == ["5: components are inside each other in a circle: a, b"]
}

test "a word that's left over is a problem, in every kind of record in the ride file" {
  record = each(
    "zone UTC",
    "component pad",
    "component pad in brakes",
    "component pad in brakes, brakes",
    "test hold covers brakes",
  )
  expect problems_adding("{record} brakes")
    == ["5: expected the end of the record, but found `brakes`"]
}

test "a record of no known kind is a problem" {
  expect problems_adding("tests hold covers brakes")
    == ["5: expected `zone`, `component` or `test`, but found `tests`"]
}

test "anything but an interval after `every` is a problem" {
  rest =
    each("", "7", "days", "0 days", "4 hours", "7, days", "7 days brakes", "7 days every 1 day")
  expect problems_adding("test hold covers brakes every {rest}")
    == ["5: expected an interval, such as `every 7 days`"]
}

test "a component may be called `every`, and has no interval of its own" {
  plan = read_plan("""
    ride R
    zone UTC
    component every
    test a covers every
    test b covers every, every every 2  week "every 9 days"
    end
    """)
  expect plan.problems.is_empty()
  expect plan.tests.values().map(each => each.interval?.written else "never") == ["never", "2 week"]
  expect problems_adding("component pad in brakes every 7 days")
    == ["5: expected the end of the record, but found `every`"]
}
