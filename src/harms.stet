// What must never happen to the people on the ride. These claims use none of the rules' own
// definitions, apart from what's inside what, so they don't share a mistake in those.
part proofs/harms

import time { Date }
import ./defects { covers, has_closed, only_waits, was_retested, was_fully_tested }
import ./rides { Defect, Ride }
import ./standings { is_intact, has_intact_pass }
import ./times { When, could_be }
import ./verdicts { judge }

spec fn might_be_no_earlier(event: When, pass: When) -> Bool {
  any happened: Moment {
    any passed: Moment {
      could_be(event, happened) and could_be(pass, passed) and passed <= happened
    }
  }
}

// Nobody rides on a part that was worked on, or that failed, after a test of it last passed.
pub proof fn no_part_is_left_untested(ride: Ride, test_at: Size, on: Date?) {
  require test_at < ride.tests.size

  spec test = ride.tests[test_at]
  claim if judge(ride, on).is_cleared {
    any pass in test.passes {
      (every failure in test.failures { not might_be_no_earlier(failure, pass) })
        and every repair in ride.repairs {
          every part in 0..ride.components.list.size {
            if ride.components.is_within_any(part, repair.touches)
                and ride.components.is_within_any(part, test.covers) {
              not might_be_no_earlier(repair.when, pass)
            }
          }
        }
    }
  }
}

// Nobody rides on a defect that wasn't repaired, or whose repair wasn't tested.
pub proof fn no_defect_is_left(ride: Ride, defect_at: Size, on: Date?) {
  require defect_at < ride.defects.size

  spec defect = ride.defects[defect_at]
  claim if judge(ride, on).is_cleared {
    defect.component is some(part) and any fix in defect.fixes {
      not might_be_no_earlier(defect.when, ride.repairs[fix].when) and any test in ride.tests {
        ride.components.is_within_any(part, test.covers)
          and any pass in test.passes { not might_be_no_earlier(ride.repairs[fix].when, pass) }
      }
    }
  }
}

// Defects can't vouch for each other in a circle. In `chain`, each depends on the next.
pub proof fn no_circle_is_cleared(ride: Ride, chain: [Size], on: Date?) {
  require chain.size >= 2, every at in chain { at < ride.defects.size }
  require every i in 1..chain.size { ride.defects[chain[i - 1]].depends_on.has(chain[i]) }
  claim if judge(ride, on).is_cleared { chain[chain.size - 1] < chain[0] }
  claim if chain[chain.size - 1] == chain[0] { not judge(ride, on).is_cleared }
  decreases chain.size

  if chain.size > 2 { no_circle_is_cleared(ride, chain[..chain.size - 1], on) }
}

// Whether `retested` is `ride` with nothing new but passes.
spec fn only_adds_passes(retested: Ride, ride: Ride) -> Bool {
  retested.components == ride.components
    and retested.repairs == ride.repairs
    and retested.defects == ride.defects
    and retested.tests.size == ride.tests.size
    and every at, test in ride.tests {
      retested.tests[at].covers == test.covers
        and retested.tests[at].failures == test.failures
        and every pass in test.passes { retested.tests[at].passes.has(pass) }
    }
}

// A defect that gets no entry hides no work: passing the tests still needed is enough to close it.
pub proof fn no_work_is_hidden(ride: Ride, retested: Ride, defect_at: Size, on: Date?) {
  require defect_at < ride.defects.size, only_adds_passes(retested, ride)
  claim if judge(ride, on).findings[defect_at].only_waits_for_tests
      and not judge(ride, on).needed_tests.any(at => judge(retested, on).needed_tests.has(at)) {
    not judge(retested, on).open_defects.has(defect_at)
  }

  passes_stay_intact(ride, retested)
  if retested.tests.all(test => has_intact_pass(retested, test)) {
    closes_when_all_have_passed(ride, retested, defect_at)
  }
}

// Whether the rides have the same records, whenever they were read and whatever their intervals.
spec fn differ_only_in_age(one: Ride, other: Ride) -> Bool {
  one.components == other.components
    and one.repairs == other.repairs
    and one.defects == other.defects
    and one.tests.size == other.tests.size
    and every at, test in one.tests {
      other.tests[at].covers == test.covers
        and other.tests[at].passes == test.passes
        and other.tests[at].failures == test.failures
    }
}

// No morning, interval or `--on` opens a defect, or changes whether it gets an entry.
pub proof fn age_opens_no_defect(ride: Ride, on: Date?, aged: Ride, aged_on: Date?, at: Size) {
  require at < ride.defects.size, differ_only_in_age(ride, aged)
  claim judge(aged, aged_on).open_defects.has(at) == judge(ride, on).open_defects.has(at)
  claim judge(aged, aged_on).findings[at].only_waits_for_tests
    == judge(ride, on).findings[at].only_waits_for_tests

  defect_fares_alike(ride, aged, at)
}

// Asking about a later day is no way around a blocked verdict.
pub proof fn looking_ahead_clears_nothing(ride: Ride, day: Date) {
  require ride.today <= day
  claim if judge(ride, day).is_cleared { judge(ride).is_cleared }
}

// A clearance on the wall can be trusted through the day that it states, and no longer. `later` is
// the same ride, read again.
pub proof fn clearance_holds_as_stated(ride: Ride, on: Date?, later: Ride, later_on: Date?) {
  require later.read_at >= ride.read_at
  require later == Ride { ..ride, read_at: later.read_at, today: later.today }
  claim if judge(ride, on).is_cleared {
    judge(later, later_on).is_cleared
      == if judge(ride, on).holds_through is some(last) { (later_on else later.today) <= last }
  }

  prove every at in 0..ride.defects.size { has_closed(later, at) == has_closed(ride, at) } by {
    defect_fares_alike(ride, later, at)
  }

  prove every test in ride.tests {
    standings.is_satisfied(later, test, later_on else later.today)
      == standings.is_satisfied(ride, test, later_on else later.today)
  }
}
