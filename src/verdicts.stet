// The gate itself: may the ride reopen?
import ./defects { Finding, are_standings_of, findings_of, has_closed, only_waits }
import ./rides { Repair, Ride }
import ./standings { Standing, intact_pass_decides, has_intact_pass, standing_of }

pub data Verdict {
  is_cleared: Bool,
  unfinished_repairs: List<Size>,
  needed_tests: List<Size>,
  open_defects: List<Size>,
  standings: List<Standing>,  // one for each test
  findings: List<Finding>,    // one for each defect
}

pub spec fn is_finished(ride: Ride, repair: Repair) -> Bool {
  repair.when.end_earliest <= ride.read_at
}

// A ride with no required tests is taken to be one whose records are missing.
pub spec fn may_reopen(ride: Ride) -> Bool {
  ride.problems.size == 0
    and ride.tests.size > 0
    and (every repair in ride.repairs { is_finished(ride, repair) })
    and (every test in ride.tests { has_intact_pass(ride, test) })
    and every at in 0..ride.defects.size { has_closed(ride, at) }
}

pub fn judge(ride: Ride) -> Verdict {
  claim result.is_cleared == may_reopen(ride)
  claim every at, repair in ride.repairs {
    result.unfinished_repairs.has(at) == not is_finished(ride, repair)
  }

  claim every at, test in ride.tests {
    result.needed_tests.has(at) == not has_intact_pass(ride, test)
  }

  claim every at in 0..ride.defects.size { result.open_defects.has(at) == not has_closed(ride, at) }
  claim result.findings.size == ride.defects.size
  claim every at, finding in result.findings {
    finding.only_waits_for_tests == only_waits(ride, at)
  }

  claim are_standings_of(result.standings, ride)

  standings = ride.tests.map(test => standing_of(ride, test))
  prove every at, test in ride.tests {
    (standings[at].intact_pass() is not none) == has_intact_pass(ride, test)
  } by {
    intact_pass_decides(standings[at], ride, test)
  }

  findings = findings_of(ride, standings)
  unfinished_repairs =
    positions_where(ride.repairs, repair => repair.when.ends_in_future(ride.read_at))
  needed_tests = positions_where(standings, standing => standing.intact_pass() is none)
  open_defects = positions_where(findings, finding => not finding.is_closed)
  is_cleared = ride.problems.is_empty()
    and not ride.tests.is_empty()
    and unfinished_repairs.is_empty()
    and needed_tests.is_empty()
    and open_defects.is_empty()
  Verdict { is_cleared, unfinished_repairs, needed_tests, open_defects, standings, findings }
}

fn positions_where<T>(items: [T], is_wanted: fn(T) -> Bool) -> List<Size> {
  claim every at, item in items { result.has(at) == is_wanted(item) }
  claim result.is_empty() == not items.any(is_wanted)

  var positions = List<Size>()
  for at, item in items {
    if is_wanted(item) { positions.push(at) }
  }

  positions
}
