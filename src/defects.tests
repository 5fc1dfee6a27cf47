import ./tests/helpers/samples {
  between, brakes, defect_on, hour, pad, repair_of, ride_with, seat, test_of, train,
}
import ./standings { standing_of }

fn findings(ride: Ride) -> List<Finding> {
  findings_of(ride, ride.tests.map(test => standing_of(ride, test)))
}

// The finding on a defect in the pad, which was found at hour 1 and repaired at hour 2.
fn repaired_pad(tests: [Test]) -> Finding {
  findings(ride_with(tests, [repair_of(pad, hour(2))], [defect_on(pad, hour(1), [0])]))[0]
}

// Which of these are closed, if repair 0 is at hour 2 and the whole train passes at hour 3.
fn closed(defects: [Defect]) -> List<Bool> {
  ride = ride_with([test_of(train, [hour(3)])], [repair_of(pad, hour(2))], defects)
  findings(ride).map(finding => finding.is_closed)
}

test "a repair and then a covering pass close a defect" {
  expect repaired_pad([test_of(each(pad, brakes, train), [hour(3)])]).is_closed
}

test "a pass only closes a defect if it's certainly after the repair" {
  found = repaired_pad([test_of(pad, [each(hour(1), hour(2), between(2, 3))])])
  expect not found.is_closed and found.retest is :needed
}

test "a test of something else, or of only a part of the assembly, doesn't close a defect" {
  ride = ride_with(
    [test_of(each(seat, pad), [hour(3)])],
    [repair_of(pad, hour(2))],
    [defect_on(brakes, hour(1), [0])],
  )
  expect not findings(ride)[0].is_closed and findings(ride)[0].covering.is_empty()
}

test "a defect needs a repair from after it was found" {
  expect closed([defect_on(pad, hour(1), [])]) == [false]
  expect closed([defect_on(pad, each(hour(2), hour(9), between(0, 2)), [0])]) == [false]
}

test "a later repair opens a defect again" {
  repairs = [repair_of(pad, hour(2)), repair_of(seat, hour(4))]
  ride = ride_with([test_of(train, [hour(3)])], repairs, [defect_on(pad, hour(1), [0])])
  expect not findings(ride)[0].is_closed
}

test "a newer failure of another covering test keeps a defect open" {
  found = repaired_pad([test_of(pad, [hour(3)]), test_of(brakes, [], [hour(4)])])
  expect not found.is_closed and found.retest == :outweighed(1, hour(4))
  expect repaired_pad([test_of(pad, [hour(5)]), test_of(brakes, [], [hour(4)])]).is_closed
  expect repaired_pad([test_of(pad, [hour(3)]), test_of(seat, [], [hour(4)])]).is_closed
}

test "a defect waits for those that it depends on, however indirectly" {
  rest = [defect_on(pad, hour(1), [0], [0]), defect_on(pad, hour(1), [0], [1])]
  expect closed([defect_on(pad, hour(1), [0])] + rest) == [true, true, true]
  expect closed([defect_on(pad, hour(1), [])] + rest) == [false, false, false]
}

test "a circular or missing dependency keeps a defect open" {
  expect closed([defect_on(pad, hour(1), [0], [0])]) == [false]
  expect closed([defect_on(pad, hour(1), [0], [1]), defect_on(pad, hour(1), [0], [0])])
    == [false, false]
  expect closed([Defect { ..defect_on(pad, hour(1), [0]), has_missing_dependency: true }])
    == [false]
}

// Which of these only wait for tests, if repairs 0 and 1 are at hours 2 and 6, and the brakes
// passed at hour 3.
fn waiting(defects: [Defect]) -> List<Bool> {
  repairs = [repair_of(pad, hour(2)), repair_of(pad, hour(6))]
  ride = ride_with([test_of(brakes, [hour(3)])], repairs, defects)
  findings(ride).map(finding => finding.only_waits_for_tests)
}

test "a defect only waits for tests if it was repaired, and tested after all of its fixes" {
  expect waiting([defect_on(pad, hour(1), [0])]) == [true]
  expect waiting([defect_on(pad, hour(1), [])]) == [false]
  expect waiting([defect_on(pad, hour(2), [0])]) == [false]
  expect waiting([defect_on(pad, hour(1), [1, 0])]) == [false]
  expect waiting([defect_on(seat, hour(1), [0])]) == [false]
}

test "a defect only waits for tests if it's open, and each covering test passed after its fixes" {
  failed = test_of(pad, [hour(3)], [hour(5)])
  expect repaired_pad([failed, test_of(train, [hour(4), hour(1)])]).only_waits_for_tests
  expect repaired_pad([failed, test_of(seat, [])]).only_waits_for_tests
  expect not repaired_pad([failed, test_of(train, [])]).only_waits_for_tests
  expect not repaired_pad([failed, test_of(train, [between(2, 4)])]).only_waits_for_tests
  expect not repaired_pad([test_of(pad, [hour(3)])]).only_waits_for_tests
}

test "a defect that depends on more than tests doesn't only wait for them" {
  rest = [defect_on(pad, hour(1), [0], [0]), defect_on(pad, hour(1), [0], [1])]
  expect waiting([defect_on(pad, hour(1), [0])] + rest) == [true, true, true]
  expect waiting([defect_on(pad, hour(1), [])] + rest) == [false, false, false]
  expect waiting([defect_on(pad, hour(1), [0], [each(0, 1)])] + rest) == [false, false, false]
  expect waiting([Defect { ..defect_on(pad, hour(1), [0]), has_missing_dependency: true }])
    == [false]
}
