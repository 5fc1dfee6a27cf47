import ./tests/helpers/samples {
  between, brakes, every_days, hour, pad, repair_of, ride_with, seat, test_of, train,
}

fn standing(required: Test, repairs: [Repair] = []) -> Standing {
  standing_of(ride_with([required], repairs), required)
}

test "a test that has never passed doesn't count" {
  expect standing(test_of(brakes, [])).intact_pass() is none
}

test "a later repair to a covered part, or inside or around it, undermines a pass" {
  repairs = [repair_of(pad, hour(1)), repair_of(each(train, brakes, pad), hour(3))]
  found = standing(test_of(brakes, [hour(2)]), repairs)
  expect found.intact_pass() is none and found.undermined_by == [1]
}

test "a repair elsewhere leaves a pass alone" {
  expect standing(test_of(brakes, [hour(2)]), [repair_of(seat, hour(3))]).intact_pass() == hour(2)
}

test "a repair that may have been later undermines a pass" {
  repair = repair_of(pad, each(hour(2), between(1, 2), between(0, 9)))
  expect standing(test_of(brakes, [hour(2)]), [repair]).undermined_by == [0]
}

test "a failure outweighs a pass unless it was certainly earlier" {
  failures = [each(hour(2), hour(3), between(0, 2)), hour(1)]
  expect standing(test_of(brakes, [hour(2)], failures)).intact_pass() is none
}

test "a new pass counts, wherever it's listed and whatever vaguer ones there are" {
  required = test_of(brakes, [between(0, 9), hour(5), hour(1)], [hour(2)])
  expect standing(required, [repair_of(pad, hour(4))]).intact_pass() == hour(5)
}

// The pass that counts on the day of hour `n`.
fn counting_at(n: Int, required: Test, repairs: [Repair] = []) -> When? {
  counting_pass(ride_with([required], repairs), required, standing(required, repairs), hour(n).day)
}

test "a pass only runs out if its test has an interval" {
  required = test_of(brakes, [hour(2)])
  expect counting_at(1_000_000, required) == hour(2)
  expect counting_at(47, every_days(2, required)) == hour(2)
  expect counting_at(48, every_days(2, required)) is none
}

test "a range's age is counted from its first day" {
  expect counting_at(24, every_days(1, test_of(brakes, [between(23, 24)]))) is none
}

test "a pass that's in date still has to be intact" {
  expect counting_at(5, every_days(9, test_of(brakes, [hour(2)], [hour(3)]))) is none
  expect counting_at(5, every_days(9, test_of(brakes, [hour(2)])), [repair_of(pad, hour(3))])
    is none
}
