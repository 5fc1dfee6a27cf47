// A slip of the pen in any record has to block the ride, and be reported with its line.
import ./helpers/records { read_texts }
import ../reports { FileNames, report }
import ../rides { Ride, Source }
import ../verdicts { judge }

// Every way to drop a word or a comma from a record, to add one or to mistype one. `name` has to be
// a name that's on record, which is the likeliest word to be accepted by mistake.
pub fn slips_of(record: Str, name: Str) -> List<Text> {
  words: List<Text> = record.cut('"').0.replace(",", " ,").words().map(word => "{word}")
  var slips = List<List<Text>>()
  for at in 0..=words.size {
    for added in [name, ",", "#", "fixes", "in", "end"] {
      // A line that begins with # is a comment.
      if at > 0 or added != "#" { slips.push(words[..at] + ["{added}"] + words[at..]) }
    }
  }

  for at, word in words {
    slips.push(words[..at] + words[at + 1..])

    // A mistyped name of the record's own only renames it.
    is_own_name = at > 0 and words[at - 1] is "component" | "test" | "defect" | "repair"
    if not is_own_name { slips.push(words[..at] + ["{word}x"] + words[at + 1..]) }
  }

  slips.map(slip => slip.join(" "))
}

// These have every form of record, and clear the ride.
const ride_lines: List<Text> = [
  "ride R",
  "zone Europe/London",
  "component a",
  "component b",
  "component c in a",
  "component d in a, b, c",
  "test s covers a",
  "test t covers b, c, d",
  "test u covers a, b every 2 months",
  "end",
]

const history_lines: List<Text> = [
  "ride R",
  "2026-12-01 fail s",
  "2026-12-01 defect D on a",
  "2026-12-01T08:00 defect E on c depends-on D",
  "2026-12-01T08:00:30 defect F on d depends-on D, E",
  "2026-12-02 repair P touches b",
  "2026-12-02 repair Q touches a fixes D",
  "2026-12-02..2026-12-03 repair R touches b, c, d fixes E, F",
  "2026-12-04 pass s",
  "2026-12-04 pass t",
  "2026-12-04 pass u",
  "end",
]

fn lines_of(source: Source) -> List<Text> {
  if source is :ride_file { ride_lines } else { history_lines }
}

// The ride, with these lines in place of one of its files.
fn ride_with(source: Source, lines: [Text]) -> Ride {
  match source {
    :ride_file => read_texts(lines.join("\n"), history_lines.join("\n"))
    :history_file => read_texts(ride_lines.join("\n"), lines.join("\n"))
  }
}

fn is_refused_at(source: Source, lines: [Text], number: Int) -> Bool {
  ride = ride_with(source, lines)
  not judge(ride).is_cleared
    and ride.problems.any(problem => problem.source == source and problem.line_number == number)
}

test "the ride with every form of record is cleared if it has no slip" {
  expect judge(ride_with(:ride_file, ride_lines)).is_cleared
}

test "a word that's dropped, added or mistyped is reported with its line" {
  source = each(Source.all)
  lines = lines_of(source)
  at = each(1..lines.size - 1)
  for slip in slips_of(lines[at], "a") {
    expect is_refused_at(source, lines[..at] + [slip] + lines[at + 1..], at + 1)
  }
}

test "two lines that run together block the ride" {
  source = each(Source.all)
  lines = lines_of(source)
  at = each(1..lines.size)
  joined = lines[..at - 1] + ["{lines[at - 1]}{each("", " ", ", ")}{lines[at]}"] + lines[at + 1..]
  expect not judge(ride_with(source, joined)).is_cleared
}

test "a record that's before `ride` or after `end` blocks the ride" {
  source = each(Source.all)
  lines = lines_of(source)
  at = each(1..lines.size - 1)
  others = lines[..at] + lines[at + 1..]
  expect is_refused_at(source, [lines[at]] + others, 2)
  expect is_refused_at(source, others + [lines[at]], lines.size)
}

test "wherever an invisible character is pasted, each problem that quotes it shows its code" {
  (invisible, code) = each(("\u{a0}", "<U+00A0>"), ("\u{200b}", "<U+200B>"))
  source = each(Source.all)
  text = lines_of(source).join("\n")
  for at in 0..=text.size {
    ride = ride_with(source, ["{text[..at]}{invisible}{text[at..]}"])
    printed = report(ride, judge(ride), FileNames { ride: "ride", history: "history" })

    // In a repair's own name, which no other record uses, it only renames the repair.
    is_renaming = text[..at].cut_last(' ').0.ends_with(" repair")
    expect ride.problems.is_empty() == is_renaming
    for problem in ride.problems {
      expect printed.contains(": {problem.message.replace(invisible, code)}\n")
    }
  }
}
