// The gate itself: may the ride reopen?
import time { Date }
import ./defects { Finding, findings_of, has_closed, only_waits }
import ./lists { positions_where }
import ./rides { Repair, Ride }
import ./standings { is_satisfied, standing_of }
import ./statuses { Status, explains, status_of }

pub data Verdict {
  on: Date?,  // the day that was asked about, if any
  is_cleared: Bool,
  holds_through: Date?,  // none if the ride is blocked, or no test has an interval
  unfinished_repairs: List<Size>,
  needed_tests: List<Size>,
  counting_tests: List<Size>,
  open_defects: List<Size>,
  statuses: List<Status>,   // one for each test
  findings: List<Finding>,  // one for each defect
}

pub spec fn is_finished(ride: Ride, repair: Repair) -> Bool {
  repair.when.end_earliest <= ride.read_at
}

// A ride with no required tests is taken to be one whose records are missing.
pub spec fn may_reopen(ride: Ride, day: Date) -> Bool {
  ride.problems.size == 0
    and ride.tests.size > 0
    and (every repair in ride.repairs { is_finished(ride, repair) })
    and (every test in ride.tests { is_satisfied(ride, test, day) })
    and every at in 0..ride.defects.size { has_closed(ride, at) }
}

// Only the passes' age goes by the day that's asked about.
pub fn judge(ride: Ride, on: Date? = none) -> Verdict {
  claim result.on == on
  claim result.is_cleared == may_reopen(ride, on else ride.today)
  claim (result.holds_through is not none)
    == (result.is_cleared and any test in ride.tests { test.interval is not none })
  claim if result.is_cleared {
    every other: Date {
      may_reopen(ride, other) == if result.holds_through is some(last) { other <= last }
    }
  }

  claim every at, repair in ride.repairs {
    result.unfinished_repairs.has(at) == not is_finished(ride, repair)
  }

  claim every at, test in ride.tests {
    result.needed_tests.has(at) == not is_satisfied(ride, test, on else ride.today)
  }

  claim every at in 0..ride.defects.size { result.open_defects.has(at) == not has_closed(ride, at) }
  claim result.findings.size == ride.defects.size
  claim every at, finding in result.findings {
    finding.only_waits_for_tests == only_waits(ride, at)
  }

  claim result.statuses.size == ride.tests.size
  claim every at, status in result.statuses {
    explains(status, ride, ride.tests[at])
      and result.needed_tests.has(at) == (status is not :counts(_, _))
  }

  standings = ride.tests.map(test => standing_of(ride, test))
  statuses = List.filled_by(ride.tests.size, at => {
    status_of(ride, ride.tests[at], standings[at], on else ride.today)
  })

  findings = findings_of(ride, standings)
  unfinished_repairs =
    positions_where(ride.repairs, repair => repair.when.ends_in_future(ride.read_at))
  needed_tests = positions_where(statuses, status => status is not :counts(_, _))
  counting_tests = positions_where(statuses, status => status is :counts(_, _))
  open_defects = positions_where(findings, finding => not finding.is_closed)
  is_cleared = ride.problems.is_empty()
    and not ride.tests.is_empty()
    and unfinished_repairs.is_empty()
    and needed_tests.is_empty()
    and open_defects.is_empty()
  Verdict {
    on,
    is_cleared,
    holds_through: if is_cleared { earliest_last_day(statuses) } else { none },
    unfinished_repairs,
    needed_tests,
    counting_tests,
    open_defects,
    statuses,
    findings,
  }
}

fn earliest_last_day(statuses: [Status]) -> Date? {
  statuses.filter_map(status => if status is :counts(_, last) { last } else { none }).min()
}
