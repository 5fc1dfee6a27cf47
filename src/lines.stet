// The layout that both files share: `ride NAME`, then a record on each line, and then `end`.
import ./characters { code_of }
import ./formats {
  are_same_names, clause, contents_of, is_printable, is_whole_file, names_ride, records_in,
  has_nothing_after_note, list_at, words_in, words_of_pieces,
}
import ./rides { Problem, Source }

pub data Mistake { message: Text }

pub data File { ride_name: Text?, records: List<Record> }
pub data Record { line_number: Int, content: Str }

// What a record says, which is read a word at a time.
pub type Line { pub readonly note: Str, pub readonly words: List<Str>, pub readonly at: Size = 0 }
  claim @at <= @words.size

// Returns the ride's name and the lines that hold records. A line that's out of place becomes a
// problem, and the rest are still read, so that one run reports them all.
pub fn read_file(text: Str, source: Source, edit problems: List<Problem>) -> File {
  claim problems.size >= old problems.size
  claim if problems.size == 0 {
    result.ride_name is some(name)
      and is_whole_file(text, name)
      and result.records.map(record => record.content) == records_in(text)
  }

  var ride_name: Text? = none, records = List<Record>(), is_first = true, has_ended = false
  raw_lines = text.trim_prefix("\u{feff}").lines()
  for index, raw in raw_lines {
    spec contents = contents_of(raw_lines[..index])

    invariant if problems.size == 0 { is_first == (contents.size == 0) }
    invariant if is_first { ride_name is none and records.size == 0 and not has_ended }
    invariant if problems.size == 0 and ride_name is some(name) {
      contents.size == 1 + records.size + Int(has_ended)
        and names_ride(contents[0], name)
        and (every at, record in records { record.content == contents[at + 1] })
        and if has_ended { contents[contents.size - 1] == "end" }
    }

    invariant if problems.size == 0 {
      every line in raw_lines[..index] { is_printable(line) }
    }

    line_number = index + 1
    {
      content = content_of(raw) else continue
      was_first = replace(edit is_first, false)
      if has_ended {
        problems.push(source.problem(line_number, "this is after `end`"))
      }

      if content == "end" {
        has_ended = true
      } else if content.words().first() == "ride" {
        if not was_first {
          fail Mistake { message: "`ride` can only be the first record" }
        }

        name = content.words().list()[1..].join(" ")
        if not name.is_empty() { ride_name = name }
      } else {
        records.push(Record { line_number, content })
      }
    } catch mistake {
      problems.push(source.problem(line_number, mistake.message))
    }
  }

  if ride_name is none {
    problems.push(source.problem(none, "it doesn't begin with `ride NAME`"))
  }

  if not has_ended {
    message = "it doesn't finish with `end`, so records may be missing"
    problems.push(source.problem(none, message))
  }

  File { ride_name, records }
}

// Returns none for a blank line or a comment. Only a whole line can be a comment, or a name such as
// #2 would silently drop the rest of a repair.
fn content_of(raw: Str) -> Str? {
  claim succeeds == is_printable(raw)
  claim if succeeds {
    contents_of([raw]) == if result is some(content) { [content] } else { [] }
  }

  // An editor may show a stray CR as a line break, and what follows as a record of its own.
  for c in raw.chars {
    invariant is_printable(raw) == is_printable(_rest)

    if c != '\t' and c.is_unsafe_to_print() {
      fail Mistake { message: "the line has a control character, {code_of(c)}" }
    }
  }

  content = raw.trim()
  if content.is_empty() or content.starts_with("#") { none } else { content }
}

pub fn Line.parse(content: Str) -> Line {
  claim succeeds == has_nothing_after_note(content)
  claim if succeeds { result.words == words_in(content) and result.at == 0 }

  (unquoted, quoted) = content.cut('"')
  (note, after) = (quoted else "\"").cut('"')
  if after != "" {
    fail Mistake { message: "a note goes last, inside one pair of quotes" }
  }

  var words = List<Str>()
  pieces = unquoted.split(',').list()
  for index, piece in pieces {
    invariant words == words_of_pieces(pieces[..index])

    if index > 0 { words.push(",") }
    spec before = words
    for word in piece.words() { words.push(word) }
    prove words == before + piece.word_list()
  }

  Line { note, words }
}

// Moves past `keyword` if it comes next.
pub fn Line.accept(edit self, keyword: Str) -> Bool {
  if @words.get(@at) != keyword { return false }
  @at += 1
  true
}

pub fn Line.keyword(edit self, keyword: Str) {
  if not @accept(keyword) { fail @expected("`{keyword}`") }
}

// `what` describes the word, for the message if there's none.
pub fn Line.word(edit self, what: Str) -> Str {
  word = @words.get(@at) else fail @expected(what)
  if word == "," { fail @expected(what) }
  @at += 1
  word
}

// Reads one or more words with commas between them, and leaves out any that are repeated.
pub fn Line.list(edit self, what: Str) -> List<Text> {
  spec listed = list_at(old @words, old @at)
  claim @words == old @words
  claim if succeeds {
    are_same_names(result, listed) and @at == old @at + 2 * listed.size - 1 and listed.size > 0
  }

  var names = Set<Text>.of([@word(what)])
  spec var done: [[u8]] = [listed[0]]
  while @accept(",") {
    invariant @words == old @words and @at == old @at + 2 * done.size - 1
    invariant listed == done + clause(@words, @at, ",") and done.size > 0
    invariant are_same_names(names.keys(), done)

    name = @word(what)
    spec done = done + [name]
    names.add(name)
  }

  names.keys()
}

// Reads a list if `keyword` comes next.
pub fn Line.list_after(edit self, keyword: Str, what: Str) -> List<Text> {
  spec listed = clause(old @words, old @at, keyword)
  claim @words == old @words
  claim if succeeds {
    are_same_names(result, listed) and @at == old @at + 2 * listed.size
  }

  if @accept(keyword) { @list(what) } else { [] }
}

pub fn Line.finish(self) {
  if @at < @words.size { fail @expected("the end of the record") }
}

pub fn Line.expected(self, what: Str) -> Mistake {
  found = @words.get(@at) else return Mistake { message: "expected {what}, but the record ends" }
  Mistake { message: "expected {what}, but found `{found}`" }
}
