// How often a test falls due, and so how long a pass of it is good for.
import time { Date }
import ./formats { spells }

pub type Count = Int where 1 <= it <= 999
pub type Unit = day | week | month | year

pub data Interval {
  count: Count,
  unit: Unit,
  written: Text,  // as the user wrote it, for the report
}

// Whether a pass that's dated `passed` hasn't run out by `day`.
pub spec fn Interval.lasts(self, passed: Date, day: Date) -> Bool {
  days = day.day_number() - passed.day_number()
  months = (day.year - passed.year) * 12 + day.month - passed.month
  whole_months = if day.day < passed.day { months - 1 } else { months }
  match @unit {
    :day => days < @count
    :week => days < 7 * @count
    :month => whole_months < @count
    :year => whole_months < 12 * @count
  }
}

pub fn Interval.last_good_day(self, passed: Date) -> Date {
  claim every day: Date { (day <= result) == @lasts(passed, day) }

  due = match @unit {
    :day => passed.plus_days(@count)
    :week => passed.plus_days(7 * @count)
    :month => same_date_after(passed, @count)
    :year => same_date_after(passed, 12 * @count)
  }

  // A pass that isn't due before the calendar ends is good on every day that can be written.
  due?.plus_days(-1) else Date { year: 9999, month: 12, day: 31 }
}

// If that month has no such date, this is the first day of the next one.
fn same_date_after(date: Date, months: Int) -> Date? {
  later = try date.plus_months(months)
  if later.day == date.day { later } else { later.plus_days(1) }
}

// Reads the two words of an interval, such as `7` and `days`.
pub fn parse(number: Str, unit_name: Str) -> Interval? {
  claim if result is some(interval) { spells(number, unit_name, interval) }

  if number.starts_with("0") { return none }
  count = try Count.of(try number.parse_digits(10))
  unit = try Unit.from_name(unit_name.trim_suffix("s"))
  Interval { count, unit, written: "{number} {unit_name}" }
}
