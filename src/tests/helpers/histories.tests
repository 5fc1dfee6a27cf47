// Reads histories of one small ride, for the tests of what's kept and what's a problem.
import ../../rides { Ride }
import ./records { file_of, numbered, read_texts }

pub const plan_text = """
  ride R
  zone Asia/Tokyo
  component train
  component brakes in train
  component pad in brakes
  component seat in train
  test stop covers brakes
  end
  """

// The records begin on line 2, and are read at 21:00 on 6 January in Tokyo.
pub fn ride_of(records: [Text]) -> Ride { read_texts(plan_text, file_of("R", records)) }

pub fn problems_in(records: [Text]) -> List<Text> { numbered(ride_of(records).problems) }
