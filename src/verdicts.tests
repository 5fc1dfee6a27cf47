import ./rides { Problem }
import ./tests/helpers/samples {
  brakes, defect_on, every_days, hour, pad, repair_of, ride_with, seat, test_of,
}

fn sound_ride() -> Ride {
  ride_with([test_of(brakes, [hour(3)])], [repair_of(pad, hour(2))], [defect_on(pad, hour(1), [0])])
}

test "a ride whose tests count and whose defects have closed is cleared" {
  expect judge(sound_ride()).is_cleared
}

test "a blocked verdict has each needed test and each open defect" {
  var ride = sound_ride()
  ride.tests += [test_of(seat, []), test_of(seat, [hour(1)], [hour(2)])]
  ride.defects += [defect_on(pad, hour(4), []), defect_on(seat, hour(4), [])]
  verdict = judge(ride)
  expect not verdict.is_cleared
    and verdict.needed_tests == [1, 2]
    and verdict.open_defects == [1, 2]
}

test "a problem in the records blocks the ride, and so does having no tests" {
  problem = Problem { source: :history_file, line_number: 1, message: "unreadable" }
  expect not judge(Ride { ..sound_ride(), problems: [problem] }).is_cleared
  expect not judge(ride_with([], [])).is_cleared
}

test "a test is needed again after its pass's last good day, but its defect stays closed" {
  var ride = sound_ride()
  ride.tests[0] = every_days(2, ride.tests[0])
  expect judge(ride).is_cleared

  ride.tests[0] = every_days(1, ride.tests[0])
  verdict = judge(ride)
  expect not verdict.is_cleared and verdict.needed_tests == [0] and verdict.open_defects.is_empty()
}
