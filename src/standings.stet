// Decides which of a required test's passes are intact, and which count on a given day.
import time { Date }
import ./lists { positions_where }
import ./rides { Repair, Ride, Test }
import ./times { When }

pub data Standing {
  pass: When?,                // the pass whose earliest possible time is the latest
  last_failure: When?,        // the failure that may be the latest
  undermined_by: List<Size>,  // repairs that aren't certainly before `pass`
}

// Whether the repair touched anything that the test covers, be it a part inside a covered assembly,
// or an assembly around a covered part.
pub spec fn disturbs(ride: Ride, repair: Repair, test: Test) -> Bool {
  any touched in repair.touches { ride.components.overlaps(touched, test.covers) }
}

pub spec fn undermines(ride: Ride, repair: Repair, test: Test, pass: When) -> Bool {
  disturbs(ride, repair, test) and repair.when.latest >= pass.earliest
}

// Whether no repair or failure has discounted the pass.
pub spec fn is_intact(ride: Ride, test: Test, pass: When) -> Bool {
  (every repair in ride.repairs { not undermines(ride, repair, test, pass) })
    and every failure in test.failures { failure.latest < pass.earliest }
}

pub spec fn has_intact_pass(ride: Ride, test: Test) -> Bool {
  any pass in test.passes { is_intact(ride, test, pass) }
}

pub spec fn counts(ride: Ride, test: Test, pass: When, day: Date) -> Bool {
  is_intact(ride, test, pass)
    and if test.interval is some(interval) { interval.lasts(pass.day, day) }
}

pub spec fn is_satisfied(ride: Ride, test: Test, day: Date) -> Bool {
  any pass in test.passes { counts(ride, test, pass, day) }
}

// Whether `standing` has the test's best pass, its last failure, and exactly the repairs that
// undermine that pass.
pub spec fn describes(standing: Standing, ride: Ride, test: Test) -> Bool {
  is_best_pass(standing.pass, test)
    and is_last_failure(standing.last_failure, test)
    and (every at in standing.undermined_by { at < ride.repairs.size })
    and every at, repair in ride.repairs {
      standing.undermined_by.has(at)
        == (standing.pass is some(pass) and undermines(ride, repair, test, pass))
    }
}

pub spec fn is_best_pass(best: When?, test: Test) -> Bool {
  pass = best else return test.passes.size == 0
  test.passes.has(pass) and every other in test.passes { other.earliest <= pass.earliest }
}

pub spec fn is_last_failure(last: When?, test: Test) -> Bool {
  failure = last else return test.failures.size == 0
  test.failures.has(failure) and every other in test.failures { other.latest <= failure.latest }
}

pub fn standing_of(ride: Ride, test: Test) -> Standing {
  claim describes(result, ride, test)

  pass: When? = test.passes.max_by(each => each.earliest)
  Standing {
    pass,
    last_failure: test.failures.max_by(each => each.latest),
    undermined_by: if pass is some(best) { undermining_repairs(ride, test, best) } else { [] },
  }
}

fn undermining_repairs(ride: Ride, test: Test, pass: When) -> List<Size> {
  claim every at in result { at < ride.repairs.size }
  claim every at, repair in ride.repairs { result.has(at) == undermines(ride, repair, test, pass) }

  is_exposed = ride.components.overlapping(test.covers)
  positions_where(ride.repairs, repair => {
    not repair.when.is_before(pass) and repair.touches.any(part => is_exposed[part])
  })
}

// Returns the test's last failure, unless that was certainly before `pass`.
pub fn Standing.failure_against(self, pass: When) -> read When? {
  failure = try @last_failure
  if failure.is_before(pass) { none } else { failure }
}

pub fn Standing.intact_pass(self) -> read When? {
  pass = try @pass
  if @undermined_by.is_empty() and @failure_against(pass) is none { pass } else { none }
}

pub proof fn intact_pass_decides(standing: Standing, ride: Ride, test: Test) {
  require describes(standing, ride, test)
  claim (standing.intact_pass() is not none) == has_intact_pass(ride, test)
  claim if standing.intact_pass() is some(pass) { is_intact(ride, test, pass) }

  // If any pass is intact then the best one is, since it's after all that the others are after.
  prove if standing.pass is some(best) and has_intact_pass(ride, test) {
    is_intact(ride, test, best)
  }

  prove if standing.undermined_by.size > 0 { standing.undermined_by.has(standing.undermined_by[0]) }
}

// Of the test's passes that count on `day`, returns the one that's good for longest.
pub fn counting_pass(ride: Ride, test: Test, standing: Standing, day: Date) -> When? {
  proved require describes(standing, ride, test)
  claim (result is not none) == is_satisfied(ride, test, day)
  claim if result is some(pass) {
    test.passes.has(pass) and every other: Date {
      counts(ride, test, pass, other) == is_satisfied(ride, test, other)
    }
  }

  proof intact_pass_decides(standing, ride, test)
  latest = try standing.intact_pass()
  interval = test.interval else return latest
  pass = latest_dated(ride, test, latest)
  if day <= interval.last_good_day(pass.day) { pass } else { none }
}

// Returns the intact pass with the latest day. That's `latest`, unless the clocks skipped midnight:
// a time just after that may mean one on the day before.
fn latest_dated(ride: Ride, test: Test, latest: When) -> When {
  proved require test.passes.has(latest), is_intact(ride, test, latest)
  claim test.passes.has(result) and is_intact(ride, test, result)
  claim every pass in test.passes {
    if is_intact(ride, test, pass) { pass.day <= result.day }
  }

  later = test.passes.filter(pass => pass.day > latest.day and is_pass_intact(ride, test, pass))
  later.max_by(pass => pass.day) else latest
}

fn is_pass_intact(ride: Ride, test: Test, pass: When) -> Bool {
  claim result == is_intact(ride, test, pass)

  test.failures.all(failure => failure.is_before(pass))
    and undermining_repairs(ride, test, pass).is_empty()
}
