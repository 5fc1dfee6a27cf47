// Lemmas about a ride whose tests have been run again, or have grown older.
part of harms

proof fn passes_stay_intact(ride: Ride, retested: Ride) {
  require only_adds_passes(retested, ride)
  claim every at, test in ride.tests {
    every pass in test.passes {
      if is_intact(ride, test, pass) { is_intact(retested, retested.tests[at], pass) }
    }
  }
}

spec fn latest_of(passes: [When]) -> When? {
  claim (result is none) == (passes.size == 0)
  claim if result is some(latest) {
    passes.has(latest) and every pass in passes { pass.earliest <= latest.earliest }
  }

  last = passes.last() else return none
  other = latest_of(passes[..passes.size - 1]) else return last
  if other.earliest <= last.earliest { last } else { other }
}

// The latest pass of any covering test is after the fixes, and after each of those tests' failures.
proof fn latest_pass_retests(ride: Ride, defect: Defect) {
  require every test in ride.tests { has_intact_pass(ride, test) }
  require was_fully_tested(ride, defect)
  claim was_retested(ride, defect)

  passes = ride.tests.filter(test => covers(ride, test, defect)).flat_map(test => test.passes)
  if latest_of(passes) is some(latest) {
    prove every test in ride.tests {
      if covers(ride, test, defect) {
        every pass in test.passes { pass.earliest <= latest.earliest }
      }
    }

    // Some covering pass follows the fixes, and each covering test has one that's intact.
    prove defects.follows_every_fix(ride, defect, latest)
    prove defects.follows_every_failure(ride, defect, latest)
    prove any test in ride.tests {
      covers(ride, test, defect) and test.passes.has(latest) and is_intact(ride, test, latest)
    }
  }
}

proof fn closes_when_all_have_passed(ride: Ride, retested: Ride, at: Int) {
  require only_adds_passes(retested, ride), 0 <= at < ride.defects.size
  require every test in retested.tests { has_intact_pass(retested, test) }
  claim if has_closed(ride, at) or only_waits(ride, at) { has_closed(retested, at) }
  decreases at

  defect = ride.defects[at]
  if has_closed(ride, at) {
    passes_stay_intact(ride, retested)
    prove was_retested(retested, defect)
  } else if only_waits(ride, at) {
    latest_pass_retests(retested, defect)
  }

  prove every other in defect.depends_on {
    if other < at and (has_closed(ride, other) or only_waits(ride, other)) {
      has_closed(retested, other)
    }
  } by {
    closes_when_all_have_passed(ride, retested, other)
  }
}

proof fn defect_fares_alike(ride: Ride, aged: Ride, at: Int) {
  require differ_only_in_age(ride, aged), 0 <= at < ride.defects.size
  claim has_closed(aged, at) == has_closed(ride, at)
    and only_waits(aged, at) == only_waits(ride, at)
  decreases at

  defect = ride.defects[at]
  tests_carry_over(ride, aged, defect)
  tests_carry_over(aged, ride, defect)
  prove every other in defect.depends_on {
    if other < at {
      has_closed(aged, other) == has_closed(ride, other)
        and only_waits(aged, other) == only_waits(ride, other)
    }
  } by {
    defect_fares_alike(ride, aged, other)
  }
}

proof fn tests_carry_over(ride: Ride, aged: Ride, defect: Defect) {
  require differ_only_in_age(ride, aged)
  claim if was_retested(ride, defect) { was_retested(aged, defect) }
  claim if was_fully_tested(ride, defect) { was_fully_tested(aged, defect) }
}
