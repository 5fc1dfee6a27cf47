// Decides whether a required test is still needed on a given day, and if so, why.
import time { Date }
import ./intervals { Interval }
import ./rides { Ride, Test }
import ./standings {
  Standing, counting_pass, describes, is_best_pass, is_last_failure, is_satisfied, undermines,
}
import ./times { When }

pub type Status =
  | counts(pass: When, last_good_day: Date?)  // which is none if the test has no interval
  | no_result
  | never_passed(last_failure: When)
  | discounted(Discounted)

// A needed test's latest pass, and all that keeps it from counting.
pub data Discounted {
  pass: When,
  failure: When?,
  repairs: List<Size>,  // those that undermine it, oldest first
  expiry: Expiry?,
}

pub data Expiry { interval: Interval, last_good_day: Date }

// Whether the status has the test's latest pass, exactly the repairs that undermine it, and the
// right failure. A test that counts needs none of those.
pub spec fn explains(status: Status, ride: Ride, test: Test) -> Bool {
  match status {
    :counts(_, _) => true
    :no_result => test.passes.size == 0 and test.failures.size == 0
    :never_passed(failure) => test.passes.size == 0 and is_last_failure(failure, test)
    :discounted(why) => is_best_pass(why.pass, test)
      and are_undermining(why.repairs, ride, test, why.pass)
      and is_latest_certain(why.failure, test, why.pass)
  }
}

pub spec fn are_undermining(found: [Size], ride: Ride, test: Test, pass: When) -> Bool {
  (every at in found { at < ride.repairs.size })
    and every at, repair in ride.repairs { found.has(at) == undermines(ride, repair, test, pass) }
}

// Whether, if any failures are certainly after the pass, `found` is the one that may be latest.
pub spec fn is_latest_certain(found: When?, test: Test, pass: When) -> Bool {
  every failure in test.failures {
    if pass.latest < failure.earliest {
      found is some(named)
        and test.failures.has(named)
        and pass.latest < named.earliest
        and failure.latest <= named.latest
    }
  }
}

pub fn status_of(ride: Ride, test: Test, standing: Standing, day: Date) -> Status {
  proved require describes(standing, ride, test)
  claim (result is :counts(_, _)) == is_satisfied(ride, test, day)
  claim if result is :counts(_, last_good_day) {
    (last_good_day is none) == (test.interval is none) and every other: Date {
      is_satisfied(ride, test, other) == if last_good_day is some(last) { other <= last }
    }
  }

  claim explains(result, ride, test)

  if counting_pass(ride, test, standing, day) is some(pass) {
    return :counts(pass, test.last_good_day(pass))
  }

  pass = standing.pass else {
    return if standing.last_failure is some(failure) { :never_passed(failure) } else { :no_result }
  }

  :discounted(Discounted {
    pass,
    failure: outweighing_failure(test, pass),
    repairs: standing.undermined_by.sorted_by(at => ride.repairs[at].when.earliest),
    expiry: expiry_of(test, pass, day),
  })
}

// A failure that's certainly after the pass goes ahead of a vague one, even if that may be later.
fn outweighing_failure(test: Test, pass: When) -> When? {
  claim is_latest_certain(result, test, pass)

  test.failures
    .filter(failure => not failure.is_before(pass))
    .max_by(failure => (pass.is_before(failure), failure.latest))
}

// Returns none unless the pass has run out by `day`.
fn expiry_of(test: Test, pass: When, day: Date) -> Expiry? {
  interval = try test.interval
  last_good_day = interval.last_good_day(pass.day)
  if last_good_day < day { Expiry { interval, last_good_day } } else { none }
}
