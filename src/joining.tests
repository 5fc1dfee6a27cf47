import ./tests/helpers/histories { plan_text, problems_in, ride_of }
import ./tests/helpers/records { read_texts }

test "records are joined by name, in whatever order they're written" {
  ride = ride_of([
    "2027-01-04 pass stop",
    `2027-01-03 repair R-1 touches pad, seat fixes D-2, D-1 "new pad"`,
    "2027-01-01 defect D-2 on brakes depends-on D-1",
    "2027-01-02 defect D-1 on pad",
    "2027-01-01 fail stop",
  ])
  expect ride.problems.is_empty()
  expect ride.defects.map(each => "{each.name} {each.fixes} {each.depends_on}")
    == ["D-1 [0] []", "D-2 [0] [0]"]
  expect ride.repairs[0].touches.map(at => ride.components.list[at].name) == ["pad", "seat"]
  expect ride.repairs[0].note == "new pad"
  expect ride.tests[0].passes.map(each => each.written) == ["2027-01-04"]
  expect ride.tests[0].failures.map(each => each.written) == ["2027-01-01"]
}

test "a circle of defects is named" {
  expect problems_in([
    "2027-01-01 defect A on pad depends-on B",
    "2027-01-01 defect B on pad depends-on C",
    "2027-01-01 defect C on pad depends-on B",
  ]) == ["3: defects depend on each other in a circle: B, C"]
}

test "another ride's history is a problem" {
  expect read_texts(plan_text, "ride S\n2027-01-01 pass stop\nend").problems
      .map(each => each.message)
    == ["it's the history of `S`, and not of `R`"]
}
