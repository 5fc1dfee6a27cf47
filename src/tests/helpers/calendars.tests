// Random times for the model, close to midnight or to a change of the clocks. It works out what
// they mean from the offsets below, and not from the program's time zone data.
import random { Rng }
import time

// The first and last seconds since 1970 that a written time may mean. `end_first` is the first that
// the end of a range may mean by itself.
pub data Span { first: Int, last: Int, end_first: Int, written: Text }

pub fn is_before(a: Span, b: Span) -> Bool { a.last < b.first }

const minute = 60
const hour = 60 * minute
const day = 24 * hour

// Each zone's offset from UTC in minutes, before and after a change.
table Clocks                | zone: Str             | change: Str            | before: Int | after: Int {
  utc                       | "UTC"                 | "2020-02-29T00:00:00Z" | 0           | 0
  fixed                     | "Asia/Kolkata"        | "2019-12-31T18:30:00Z" | 330         | 330
  skipping                  | "America/New_York"    | "2020-03-08T07:00:00Z" | -300        | -240
  repeating                 | "Europe/London"       | "2020-10-25T01:00:00Z" | 60          | 0
  repeating_half_an_hour    | "Australia/Lord_Howe" | "2020-04-04T15:00:00Z" | 660         | 630
  repeating_before_midnight | "America/Santiago"    | "2020-04-05T03:00:00Z" | -180        | -240
  repeating_after_midnight  | "America/Havana"      | "2020-11-01T05:00:00Z" | -240        | -300
}

// A time is written as the first `size` bytes of one such as 2020-01-01T00:00:00.
table Precision | seconds: Int | size: Int {
  to_the_second | 1            | 19
  to_the_minute | minute       | 16
  to_the_day    | day          | 10
}

// A ride's records are a few steps apart, from `start` on. That's a local time, in seconds.
pub type Calendar {
  pub readonly zone: Text,
  clocks: Clocks,
  start: Int,
  step: Int,
  usual: Precision,
}

pub fn random_calendar(edit rng: Rng) -> Calendar {
  clocks = Clocks.all[rng.below(Clocks.all.size)]
  usual = Precision.all[rng.below(Precision.all.size)]
  step = if usual is :to_the_day {
    day
  } else {
    [usual.seconds, 20 * minute, 8 * hour][rng.below(3)]
  }

  edge = clocks.changes_at() + minute * if rng.below(2) == 0 { clocks.before } else { clocks.after }
  Calendar { zone: clocks.zone, clocks, start: edge - rng.below(14) * step, step, usual }
}

// Times tend to be near `usual_step`, so that events are in the usual order and some rides are
// cleared.
pub fn Calendar.random_span(self, edit rng: Rng, usual_step: Int) -> Span {
  steps = if rng.below(8) == 0 { 1 + rng.below(12) } else { usual_step + rng.below(4) }
  from = @span_at(edit rng, steps)
  if rng.below(6) > 0 { return from }
  to = @span_at(edit rng, steps + rng.below(3))
  Span { ..to, first: from.first, written: "{from.written}..{to.written}" }
}

fn Calendar.span_at(self, edit rng: Rng, steps: Int) -> Span {
  precision = if rng.below(8) == 0 { Precision.all[rng.below(Precision.all.size)] } else { @usual }
  begins = (@start + steps * @step) / precision.seconds * precision.seconds
  first = @clocks.readings(begins).0
  Span {
    first,
    last: @clocks.readings(begins + precision.seconds - 1).1,
    end_first: first,
    written: time.format(Moment.from_seconds(begins))[..precision.size],
  }
}

// The day that the clocks show at this second.
pub fn Calendar.day_at(self, second: Int) -> time.Date {
  offset = if second < @clocks.changes_at() { @clocks.before } else { @clocks.after }
  time.date(Moment.from_seconds(second + offset * minute))
}

// The offsets above only hold for some months, but no later change moves noon to another day.
pub fn Calendar.noon_of(self, date: time.Date) -> Int {
  date.start_of_day().seconds() + 12 * hour - @clocks.after * minute
}

fn Clocks.changes_at(self) -> Int { (time.parse(@change) else panic("a time")).seconds() }

// The earlier and the later second that a local time may mean.
fn Clocks.readings(self, local: Int) -> (Int, Int) {
  (by_old, by_new) = (local - @before * minute, local - @after * minute)
  change = @changes_at()
  if by_old < change and by_new < change { return (by_old, by_old) }
  if by_old >= change and by_new >= change { return (by_new, by_new) }
  (min(by_old, by_new), max(by_old, by_new))
}
