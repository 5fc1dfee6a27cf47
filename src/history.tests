import random
import ./tests/helpers/histories { plan_text, problems_in, ride_of }
import ./tests/helpers/records { read_texts }

test "records are joined by name, in whatever order they're written" {
  ride = ride_of([
    "2027-01-04 pass stop",
    `2027-01-03 repair R-1 touches pad, seat fixes D-2, D-1 "new pad"`,
    "2027-01-01 defect D-2 on brakes depends-on D-1",
    "2027-01-02 defect D-1 on pad",
    "2027-01-01 fail stop",
  ])
  expect ride.problems.is_empty()
  expect ride.defects.map(each => "{each.name} {each.fixes} {each.depends_on}")
    == ["D-1 [0] []", "D-2 [0] [0]"]
  expect ride.repairs[0].touches.map(at => ride.components.list[at].name) == ["pad", "seat"]
  expect ride.repairs[0].note == "new pad"
  expect ride.tests[0].passes.map(each => each.written) == ["2027-01-04"]
  expect ride.tests[0].failures.map(each => each.written) == ["2027-01-01"]
}

test "a name with no record is a problem" {
  expect problems_in([
    "2027-01-01 fail stpo",
    "2027-01-01 defect D-1 on pda depends-on D-9",
    "2027-01-02 repair R-1 touches pda fixes D-8",
  ])
    == [
      "2: there's no record of test `stpo`",
      "3: there's no record of defect `D-9`",
      "3: there's no record of component `pda`",
      "4: there's no record of component `pda`",
      "4: there's no record of defect `D-8`",
    ]
}

test "a fix has to touch the defect's component, or something inside or around it" {
  defect = "2027-01-01 defect D on brakes"
  touched = each("pad", "brakes", "train", "seat, pad")
  expect problems_in([defect, "2027-01-02 repair R touches {touched} fixes D"]).is_empty()
  expect problems_in([defect, "2027-01-02 repair R touches seat fixes D"])
    == ["3: R fixes D, but doesn't touch its component `brakes`"]
}

test "a repair has one problem for each defect that it's dated before or doesn't touch" {
  expect problems_in([
    "2027-01-02 repair R touches pad fixes A, B, C, D, E, A",
    "2027-01-03T00:00:00 defect A on pad",
    "2027-01-02T23:59:59 defect B on pad",
    "2027-01-03 defect C on seat",
    "2027-01-03 defect D on brakes",
    "2027-01-03 defect E on pda",
  ])
    == [
      "2: R fixes A, but is dated before it was found",
      "2: R fixes C, but doesn't touch its component `seat`",
      "2: R fixes D, but is dated before it was found",
      "2: R fixes E, but is dated before it was found",
      "7: there's no record of component `pda`",
    ]
}

test "a circle of defects is named" {
  expect problems_in([
    "2027-01-01 defect A on pad depends-on B",
    "2027-01-01 defect B on pad depends-on C",
    "2027-01-01 defect C on pad depends-on B",
  ]) == ["3: defects depend on each other in a circle: B, C"]
}

test "another ride's history is a problem" {
  expect read_texts(plan_text, "ride S\n2027-01-01 pass stop\nend").problems
      .map(each => each.message)
    == ["it's the history of `S`, and not of `R`"]
}

test "each test with no record is reported once, with the number of its results" (seed: u64) {
  var rng = random.new(seed)
  results = ["2027-01-02 pass NAME", "2027-01-01 fail NAME", "2027-01-01..2099-01-01 fail NAME"]
  refused = [
    "2099-01-01 fail NAME",
    "1899-01-01 fail NAME",
    "2027-01-01..2099-01-01 pass NAME",
    "2027-01-01 pass NAME twice",
  ]
  names = ["stop", "Stop", "walk", "pad"]
  var records = List<Text>(), unknown = List<(Int, Str)>()
  for line in 2..2 + rng.below(30) {
    name = names[rng.below(names.size)]
    is_refused = rng.below(3) == 0
    form = if is_refused {
      refused[rng.below(refused.size)]
    } else {
      results[rng.below(results.size)]
    }

    records.push(form.replace("NAME", name))
    if not is_refused and name != "stop" { unknown.push((line, name)) }
  }

  var expected = List<Text>()
  for at, (line, name) in unknown {
    if unknown[..at].any(above => above.1 == name) { continue }
    count = unknown.count(other => other.1 == name)
    number = if count >= 2 { " ({count} results)" } else { "" }
    expected.push("{line}: there's no record of test `{name}`{number}")
  }

  expect problems_in(records).filter(each => each.contains("no record")) == expected
}

test "a result that's below `end` is still one of its test's results" {
  ride = read_texts(plan_text, "ride R\n2027-01-01 pass walk\nend\n2027-01-02 pass walk")
  expect ride.problems.map(each => each.message)
    == ["there's no record of test `walk` (2 results)", "this is after `end`"]
}
