// When something happened. A written time stands for every instant that it could mean, so two
// records are only in order if no reading of them says otherwise.
import time
import zone { LocalTime, Zone }

pub data When {
  earliest: Moment,
  latest: Moment,
  end_earliest: Moment,  // the earliest that the end of a range may mean, or else `earliest`
  day: time.Date,        // the day that's written, or the first of a range
  written: Text,         // as the user wrote it, for the report
} where earliest <= latest

pub spec fn could_be(when: When, instant: Moment) -> Bool {
  when.earliest <= instant <= when.latest
}

// Returns false both for a time that's later and for one that's too vague to put in order.
pub fn When.is_before(self, other: When) -> Bool {
  claim result == every mine: Moment {
    every theirs: Moment {
      if could_be(self, mine) and could_be(other, theirs) { mine < theirs }
    }
  }

  @latest < other.earliest
}

// Whether all of the day, minute or second that ends a range is still to come. Today's date isn't.
pub fn When.ends_in_future(self, now: Moment) -> Bool { @end_earliest > now }

// Reads a day, a minute or a second on the ride's clocks, or a range of two of those.
pub fn parse(written: Str, clocks: Zone) -> When? {
  claim if result is some(when) {
    when.written == written and time.Date.parse(written.bytes.first_items(10)) == when.day
  }

  (from, to) = written.cut_text("..")
  (earliest, _) = try bounds(from, clocks)
  (end_earliest, latest) = try bounds(to else from, clocks)
  if latest < earliest { return none }

  // The two readings of a skipped time can put the instants in order when the words aren't. Written
  // times sort as text does, and an end such as a whole day may include the start.
  is_backward = to is some(end) and end < from.first_bytes(end.size)
  if is_backward and clocks.offset_at(latest).seconds >= clocks.offset_at(earliest).seconds {
    return none
  }

  day = try time.Date.parse(written.bytes.first_items("YYYY-MM-DD".size))
  When { earliest, latest, end_earliest, day, written }
}

// Returns the first and last instants of a day, a minute or a second.
fn bounds(written: Str, clocks: Zone) -> (Moment, Moment)? {
  (day, time_of_day) = written.cut('T')
  date = try time.Date.parse(day)
  clock = time_of_day else return (clocks.start_of_day(date), try end_of_day(date, clocks))

  to_the_end = if clock.size == "HH:MM".size {
    ":59.999"
  } else if clock.size == "HH:MM:SS".size {
    ".999"
  } else {
    return none
  }

  (first, _) = try readings(date, clock, clocks)
  (_, last) = try readings(date, "{clock}{to_the_end}", clocks)
  (first, last)
}

// This isn't always just before the next day starts, since the clocks may go back over midnight.
fn end_of_day(date: time.Date, clocks: Zone) -> Moment? {
  last = time.TimeOfDay { hour: 23, minute: 59, second: 59, ms: 999 }
  match clocks.to_moment(LocalTime { date, time: last }) {
    :unique(instant) | :ambiguous(_, instant) => instant
    :skipped(_, _) => clocks.start_of_day(try date.plus_days(1)) - 1ms
  }
}

// Returns the earlier and the later instant that a local time may mean. They differ only in the
// hour when the clocks change.
fn readings(date: time.Date, clock: Str, clocks: Zone) -> (Moment, Moment)? {
  match clocks.to_moment(LocalTime { date, time: try time.TimeOfDay.parse(clock) }) {
    :unique(instant) => (instant, instant)
    :ambiguous(earlier, later) | :skipped(earlier, later) => (earlier, later)
  }
}
