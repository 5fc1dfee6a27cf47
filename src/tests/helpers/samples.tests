// A small ride for the tests of the rules, whose times are hours from the start of 1970. It's
// read at hour 24.
import time
import ../../components { Component, Components }
import ../../intervals { Count, Interval }
import ../../rides { Defect, Repair, Ride, Test }
import ../../times { When }

pub const train = 0
pub const brakes = 1
pub const pad = 2
pub const seat = 3

pub fn between(first_hour: Int, last_hour: Int) -> When {
  When {
    earliest: Moment.from_seconds(first_hour * 3600),
    latest: Moment.from_seconds(last_hour * 3600),
    end_earliest: Moment.from_seconds(last_hour * 3600),
    day: time.date(Moment.from_seconds(first_hour * 3600)),
    written: "{first_hour}..{last_hour}",
  }
}

pub fn hour(n: Int) -> When { between(n, n) }

pub fn repair_of(touched: Size, when: When) -> Repair {
  Repair { name: "repair", when, touches: [touched] }
}

pub fn test_of(covered: Size, passes: [When], failures: [When] = []) -> Test {
  Test { name: "test", covers: [covered], passes, failures }
}

pub fn every_days(count: Count, take required: Test) -> Test {
  Test { ..required, interval: Interval { count, unit: :day, written: "{count} days" } }
}

pub fn defect_on(component: Size, when: When, fixes: [Size], depends_on: [Size] = []) -> Defect {
  Defect { name: "defect", when, component, fixes, depends_on }
}

pub fn ride_with(tests: [Test], repairs: [Repair], defects: [Defect] = []) -> Ride {
  list: List<Component> = [
    Component { name: "train", assemblies: [] },
    Component { name: "brakes", assemblies: [train] },
    Component { name: "pad", assemblies: [brakes] },
    Component { name: "seat", assemblies: [train] },
  ]
  Ride {
    name: "sample",
    read_at: hour(24).earliest,
    today: hour(24).day,
    components: Components { list },
    tests,
    repairs,
    defects,
  }
}
