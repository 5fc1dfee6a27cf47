// In both files, a record is known by its name, and each name has to have exactly one record.
// Below, `kind` is the keyword of a record, such as `component`.
import ./lines { Mistake }
import ./rides { Problem, Source }

pub fn name_taken(kind: Str, name: Str) -> Mistake {
  Mistake { message: "there's already a {kind} called `{name}`" }
}

pub fn no_record(kind: Str, name: Str) -> Text { "there's no record of {kind} `{name}`" }

// A line that refers to other records by their names. It gets a problem for each that has none.
pub data Referrer { source: Source, line_number: Int }

pub fn Referrer.find(
  self,
  kind: Str,
  name: Str,
  position_of: fn(Str) -> Int?,
  edit problems: List<Problem>,
) -> Size? {
  if position_of(name) is some(at) { return at }
  problems.push(@source.problem(@line_number, no_record(kind, name)))
  none
}

// Returns the positions of the names that have a record.
pub fn Referrer.find_all(
  self,
  kind: Str,
  names: [Text],
  position_of: fn(Str) -> Int?,
  edit problems: List<Problem>,
) -> List<Size> {
  claim problems.size >= old problems.size
  claim if problems.size == 0 {
    result.size == names.size and every at, name in names { position_of(name) == result[at] }
  }

  names.filter_map(name => @find(kind, name, position_of, edit problems))
}
