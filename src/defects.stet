// Decides whether each defect has closed, and if not, what it's waiting for.
import ./lists { positions_where }
import ./rides { Defect, Ride, Test }
import ./standings { Standing, intact_pass_decides, is_intact, describes, has_intact_pass }
import ./times { When }

pub data Finding {
  is_repaired: Bool,
  covering: List<Size>,  // the tests that cover the defect's component
  retest: Retest,
  waiting_for: List<Size>,  // the defects that it depends on and that haven't closed
  is_closed: Bool,
  only_waits_for_tests: Bool,  // it's open, but passing the tests still needed will close it
}

pub type Retest =
  | passed
  | needed
  | outweighed(test: Size, failure: When)  // a covering test passed, but this may be later

pub spec fn was_repaired(ride: Ride, defect: Defect) -> Bool {
  any at, repair in ride.repairs {
    defect.fixes.has(at) and defect.when.latest < repair.when.earliest
  }
}

pub spec fn covers(ride: Ride, test: Test, defect: Defect) -> Bool {
  defect.component is some(part) and ride.components.is_within_any(part, test.covers)
}

pub spec fn follows_every_fix(ride: Ride, defect: Defect, pass: When) -> Bool {
  every at, repair in ride.repairs {
    if defect.fixes.has(at) { repair.when.latest < pass.earliest }
  }
}

pub spec fn follows_every_failure(ride: Ride, defect: Defect, pass: When) -> Bool {
  every test in ride.tests {
    if covers(ride, test, defect) {
      every failure in test.failures { failure.latest < pass.earliest }
    }
  }
}

pub spec fn was_retested(ride: Ride, defect: Defect) -> Bool {
  any test in ride.tests {
    covers(ride, test, defect) and any pass in test.passes {
      is_intact(ride, test, pass)
        and follows_every_fix(ride, defect, pass)
        and follows_every_failure(ride, defect, pass)
    }
  }
}

pub spec fn has_closed(ride: Ride, at: Int) -> Bool {
  decreases at

  defect = ride.defects.get(at) else return false
  was_repaired(ride, defect)
    and was_retested(ride, defect)
    and not defect.has_missing_dependency
    and every other in defect.depends_on { other < at and has_closed(ride, other) }
}

// Whether some test covers the defect, and each that does has passed since all of its fixes. Those
// passes needn't be intact.
pub spec fn was_fully_tested(ride: Ride, defect: Defect) -> Bool {
  (any test in ride.tests { covers(ride, test, defect) }) and every test in ride.tests {
    if covers(ride, test, defect) {
      any pass in test.passes { follows_every_fix(ride, defect, pass) }
    }
  }
}

pub spec fn only_waits(ride: Ride, at: Int) -> Bool {
  decreases at

  defect = ride.defects.get(at) else return false
  not has_closed(ride, at)
    and was_repaired(ride, defect)
    and was_fully_tested(ride, defect)
    and not defect.has_missing_dependency
    and every other in defect.depends_on {
      other < at and (has_closed(ride, other) or only_waits(ride, other))
    }
}

pub spec fn are_standings_of(standings: [Standing], ride: Ride) -> Bool {
  standings.size == ride.tests.size
    and every at, test in ride.tests { describes(standings[at], ride, test) }
}

// Returns a finding for each of the ride's defects, given the standing of each of its tests.
pub fn findings_of(ride: Ride, standings: [Standing]) -> List<Finding> {
  proved require are_standings_of(standings, ride)
  claim result.size == ride.defects.size
  claim every at, finding in result { finding.is_closed == has_closed(ride, at) }
  claim every at, finding in result { finding.only_waits_for_tests == only_waits(ride, at) }

  coverage = ride.tests.map(test => ride.components.within(test.covers))
  var findings = List<Finding>()
  for at, defect in ride.defects {
    invariant findings.size == at
    invariant every done, finding in findings { finding.is_closed == has_closed(ride, done) }
    invariant every done, finding in findings {
      finding.only_waits_for_tests == only_waits(ride, done)
    }

    is_repaired = defect.fixes.any(fix => defect.when.is_before(ride.repairs[fix].when))
    covering = covering_tests(coverage, defect)
    retest = retest_of(ride, standings, defect, covering)
    waiting_for = defect.depends_on.filter(other => other >= at or not findings[other].is_closed)
    is_closed = is_repaired
      and retest is :passed
      and not defect.has_missing_dependency
      and waiting_for.is_empty()
    only_waits_for_tests = not is_closed
      and is_repaired
      and have_all_passed_since_fixes(ride, standings, defect, covering)
      and not defect.has_missing_dependency
      and waiting_for.all(other => other < at and findings[other].only_waits_for_tests)
    findings.push(Finding {
      is_repaired,
      covering,
      retest,
      waiting_for,
      is_closed,
      only_waits_for_tests,
    })
  }

  findings
}

// `coverage` has, for each test, a flag for each component.
fn covering_tests(coverage: [List<Bool>], defect: Defect) -> List<Size> {
  claim every at in result { at < coverage.size }
  claim every at, flags in coverage {
    result.has(at) == (defect.component is some(part) and flags.get(part) == true)
  }

  part = defect.component else return []
  positions_where(coverage, is_covered => is_covered[part])
}

fn retest_of(ride: Ride, standings: [Standing], defect: Defect, covering: [Size]) -> Retest {
  proved require are_standings_of(standings, ride)
  proved require every at in covering { at < ride.tests.size }
  proved require every at, test in ride.tests { covering.has(at) == covers(ride, test, defect) }
  claim (result is :passed) == was_retested(ride, defect)

  pass = best_intact_pass(ride, standings, covering) else return :needed
  if not defect.fixes.all(fix => ride.repairs[fix].when.is_before(pass)) { return :needed }

  for test in covering {
    if standings[test].failure_against(pass) is some(failure) { return :outweighed(test, failure) }
  }

  :passed
}

fn have_all_passed_since_fixes(
  ride: Ride,
  standings: [Standing],
  defect: Defect,
  covering: [Size],
) -> Bool {
  proved require are_standings_of(standings, ride)
  proved require every at in covering { at < ride.tests.size }
  proved require every at, test in ride.tests { covering.has(at) == covers(ride, test, defect) }
  claim result == (defect.fixes.size > 0 and was_fully_tested(ride, defect))

  last_fix = defect.fixes.max_by(fix => ride.repairs[fix].when.latest) else return false
  not covering.is_empty() and covering.all(test => {
    standings[test].pass is some(pass) and ride.repairs[last_fix].when.is_before(pass)
  })
}

// Of the intact passes of these tests, returns the one that's after all that the others are.
fn best_intact_pass(ride: Ride, standings: [Standing], tests: [Size]) -> When? {
  proved require are_standings_of(standings, ride)
  proved require every at in tests { at < ride.tests.size }
  claim if result is some(best) {
    any at in tests {
      ride.tests[at].passes.has(best) and is_intact(ride, ride.tests[at], best)
    }
  }

  claim every at in tests {
    every pass in ride.tests[at].passes {
      if is_intact(ride, ride.tests[at], pass) {
        result is some(best) and pass.earliest <= best.earliest
      }
    }
  }

  prove every at in tests {
    (standings[at].intact_pass() is not none) == has_intact_pass(ride, ride.tests[at])
  } by {
    intact_pass_decides(standings[at], ride, ride.tests[at])
  }

  tests.filter_map(at => standings[at].intact_pass()).max_by(pass => pass.earliest)
}
