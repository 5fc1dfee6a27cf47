import ./rides { Repair }
import ./standings { standing_of }
import ./tests/helpers/samples {
  between, brakes, every_days, hour, pad, repair_of, ride_with, seat, test_of,
}

// The test's status on the day of hour `n`.
fn status_at(n: Int, required: Test, repairs: [Repair] = []) -> Status {
  ride = ride_with([required], repairs)
  status_of(ride, required, standing_of(ride, required), hour(n).day)
}

test "a test that counts has its pass, and a last good day if it has an interval" {
  required = test_of(brakes, [hour(2)])
  expect status_at(47, required) == :counts(hour(2), none)
  expect status_at(47, every_days(2, required)) == :counts(hour(2), hour(47).day)
}

test "a test that has never passed has its last failure, if any" {
  expect status_at(9, test_of(brakes, [])) == :no_result
  expect status_at(9, test_of(brakes, [], [hour(3), hour(1)])) == :never_passed(hour(3))
}

test "a discounted pass has its failure, its repairs oldest first, and its age" {
  required = every_days(1, test_of(brakes, [hour(2)], [between(0, 9), hour(3), hour(1)]))
  repairs = [repair_of(pad, hour(5)), repair_of(seat, hour(4)), repair_of(brakes, hour(4))]
  :discounted(why) = status_at(24, required, repairs) else panic("the pass is discounted")
  expect why.pass == hour(2) and why.failure == hour(3)
  expect why.repairs == [2, 0]
  expect why.expiry?.last_good_day == hour(2).day
}
