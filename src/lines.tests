import ./tests/helpers/records { numbered }

// Reads a file whose records are `has A, B "note"`, and returns those and then any problems.
fn outcome(text: Str) -> Text {
  var problems = List<Problem>(), records = List<Text>()
  file = read_file(text, :ride_file, edit problems)
  for each in file.records {
    {
      var line = Line.parse(each.content)
      line.keyword("has")
      names = line.list("a name")
      line.finish()
      records.push("{names.join("+")}({line.note})")
    } catch mistake {
      problems.push(Problem {
        source: :ride_file,
        line_number: each.line_number,
        message: mistake.message,
      })
    }
  }

  "{file.ride_name else "?"}: {(records + numbered(problems)).join("; ")}"
}

fn record(line: Str) -> Text { outcome("ride R\n{line}\nend\n").trim_prefix("R: ") }

test "comments, blank lines, CR LF and a byte-order mark are ignored" {
  expect outcome("\u{feff}# A comment\r\n ride  Big Dipper\r\n\r\n\thas a\r\nend\r\n# More")
    == "Big Dipper: a()"
}

test "a record has words, lists and a note" {
  expect record(`has a,b , #2, a "worn, # 3"`) == "a+b+#2(worn, # 3)"
}

test "nothing on a line is silently dropped" {
  expect record("has a b") == "2: expected the end of the record, but found `b`"
  expect record("has a # b") == "2: expected the end of the record, but found `#`"
  expect record("has a,") == "2: expected a name, but the record ends"
  expect record("has a,,b") == "2: expected a name, but found `,`"
  expect record("had a") == "2: expected `has`, but found `had`"
  expect record(each(`has a "note", b`, `has a "note`, `has a "x" has b "y"`))
    == "2: a note goes last, inside one pair of quotes"
  expect record("# comment\rhas a") == "2: the line has a control character, <U+000D>"
}

test "a line's first control character is named, and a tab isn't one" {
  (first, code) =
    each(("\u{0}", "0000"), ("\u{1b}", "001B"), ("\u{85}", "0085"), ("\u{202e}", "202E"))
  expect record("has\ta\u{a0}{first}b{each("", "\u{7}", "\u{2028}")}")
    == "2: the line has a control character, <U+{code}>"
}

test "a file has to begin with its ride and finish with end" {
  expect outcome("ride R\nhas a\n")
    == "R: a(); 0: it doesn't finish with `end`, so records may be missing"
  expect outcome(each("end", "ride\nend")) == "?: 0: it doesn't begin with `ride NAME`"
  expect outcome("ride R\nend\nhas a\n") == "R: a(); 3: this is after `end`"
  expect record("ride Other") == "2: `ride` can only be the first record"
}
