// Reads histories of one small ride, for the tests of what's kept and what's a problem.
import ../../rides { Ride }
import ./records { file_of, numbered, read_texts }

pub const plan_text = """
  ride R
  zone Asia/Tokyo
  component train
  component brakes in train
  component pad in brakes
  component seat in train
  test stop covers brakes
  end
  """

// The records begin on line 2, and are read at 21:00 on 6 January in Tokyo.
pub fn ride_of(records: [Text]) -> Ride { read_texts(plan_text, file_of("R", records)) }

pub fn problems_in(records: [Text]) -> List<Text> { numbered(ride_of(records).problems) }

// One of each form that a record can have, without its time. They may name defect `D`.
pub const event_forms: List<Text> = [
  "pass stop",
  "fail stop",
  "defect E on pad",
  "defect E on pad depends-on D",
  "repair R touches pad",
  "repair R touches seat, pad",
  "repair R touches pad fixes D",
]

// The record is on line 3, and has to be left out.
pub fn problems_refusing(record: Str) -> List<Text> {
  ride = ride_of(["2027-01-01 defect D on pad", record])
  expect ride.defects.size == 1 and ride.repairs.is_empty()
  expect ride.tests[0].passes.is_empty() and ride.tests[0].failures.is_empty()
  numbered(ride.problems)
}
