// What the two files say, as README.md describes them. These definitions are only for claims. They
// share no code with the readers, so that a slip in a reader can't change them.
import ./intervals { Interval }

// The lines that aren't blank or comments, without the space around them.
pub spec fn contents_of(lines: [[u8]]) -> [[u8]] {
  lines.map(line => line.trim()).filter(content => content.size > 0 and content[0] != '#')
}

spec fn lines_in(text: Str) -> [Str] { text.trim_prefix("\u{feff}").lines() }

pub spec fn is_printable(line: Str) -> Bool {
  every c in line.chars { c == '\t' or not c.is_unsafe_to_print() }
}

// Whether the file begins with `ride NAME` and finishes with `end`, and has no control character
// that could hide a line.
pub spec fn is_whole_file(text: Str, name: [u8]) -> Bool {
  opaque

  contents = contents_of(lines_in(text))
  contents.size >= 2
    and names_ride(contents[0], name)
    and contents[contents.size - 1] == "end"
    and every line in lines_in(text) { is_printable(line) }
}

pub spec fn names_ride(content: [u8], name: [u8]) -> Bool {
  words = content.word_list()
  words.size > 0 and words[0] == "ride" and name == words[1..].join(" ")
}

// The lines between the first and the last.
pub spec fn records_in(text: Str) -> [[u8]] {
  opaque

  contents = contents_of(lines_in(text))
  if contents.size < 2 { [] } else { contents[1..contents.size - 1] }
}

// All that's before the note. Each comma is a word of its own.
pub spec fn words_in(content: [u8]) -> [[u8]] {
  opaque

  words_of_pieces(content.cut('"').0.parts(','))
}

pub spec fn words_of_pieces(pieces: [[u8]]) -> [[u8]] {
  last = pieces.last() else return []
  if pieces.size == 1 { return last.word_list() }
  words_of_pieces(pieces[..pieces.size - 1]) + [","] + last.word_list()
}

// Whether the line has no quotes, or just one pair at its end.
pub spec fn has_nothing_after_note(content: [u8]) -> Bool {
  opaque

  quoted = content.cut('"').1 else return true
  quoted.cut('"').1 is some(after) and after.size == 0
}

// The names in the list that begins at `at`, which has commas between them.
pub spec fn list_at(words: [[u8]], at: Int) -> [[u8]] {
  decreases words.size - at

  if not 0 <= at < words.size { return [] }
  [words[at]]
    + if at + 1 < words.size and words[at + 1] == "," { list_at(words, at + 2) } else { [] }
}

// The list after `keyword`, if that's at `at`. With its keyword and commas, it takes two words for
// each name.
pub spec fn clause(words: [[u8]], at: Int, keyword: [u8]) -> [[u8]] {
  if 0 <= at < words.size and words[at] == keyword { list_at(words, at + 1) } else { [] }
}

// A name that's repeated in a list means no more than it does once.
pub spec fn are_same_names(these: [[u8]], those: [[u8]]) -> Bool {
  (every name in these { those.has(name) }) and every name in those { these.has(name) }
}

// `zone NAME`
pub spec fn is_zone(words: [[u8]]) -> Bool { words.size == 2 and words[0] == "zone" }

// `component NAME [in ASSEMBLY…]`
pub spec fn assemblies_in(words: [[u8]]) -> [[u8]] { clause(words, 2, "in") }

pub spec fn is_component(words: [[u8]]) -> Bool {
  words.size == 2 + 2 * assemblies_in(words).size and words[0] == "component"
}

// `test NAME covers COMPONENT… [every NUMBER UNIT]`
pub spec fn covered_in(words: [[u8]]) -> [[u8]] { clause(words, 2, "covers") }

pub spec fn is_test(words: [[u8]]) -> Bool {
  covered_in(words).size > 0
    and (words.size == 2 + 2 * covered_in(words).size or has_interval(words))
    and words[0] == "test"
}

pub spec fn has_interval(words: [[u8]]) -> Bool {
  words.size == 5 + 2 * covered_in(words).size and words[words.size - 3] == "every"
}

pub spec fn gives_interval(words: [[u8]], interval: Interval?) -> Bool {
  given = interval else return not has_interval(words)
  has_interval(words) and spells(words[words.size - 2], words[words.size - 1], given)
}

pub spec fn spells(number: [u8], unit: [u8], interval: Interval) -> Bool {
  number.parse_digits(10) == interval.count
    and not number.starts_with("0")
    and match interval.unit {
      :day => unit == "day" or unit == "days"
      :week => unit == "week" or unit == "weeks"
      :month => unit == "month" or unit == "months"
      :year => unit == "year" or unit == "years"
    }
}

// `TIME defect NAME on COMPONENT [depends-on DEFECT…]`
pub spec fn dependencies_in(words: [[u8]]) -> [[u8]] { clause(words, 5, "depends-on") }

pub spec fn is_defect(words: [[u8]]) -> Bool {
  words.size == 5 + 2 * dependencies_in(words).size and words[1] == "defect" and words[3] == "on"
}

// `TIME repair NAME touches COMPONENT… [fixes DEFECT…]`
pub spec fn touched_in(words: [[u8]]) -> [[u8]] { clause(words, 3, "touches") }

pub spec fn fixed_in(words: [[u8]]) -> [[u8]] {
  clause(words, 3 + 2 * touched_in(words).size, "fixes")
}

pub spec fn is_repair(words: [[u8]]) -> Bool {
  touched_in(words).size > 0
    and words.size == 3 + 2 * touched_in(words).size + 2 * fixed_in(words).size
    and words[1] == "repair"
}

// `TIME pass TEST` or `TIME fail TEST`
pub spec fn is_result(words: [[u8]], has_passed: Bool) -> Bool {
  words.size == 3 and if has_passed { words[1] == "pass" } else { words[1] == "fail" }
}
