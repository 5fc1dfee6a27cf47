// Shows characters that can't be seen, so that a problem says what to mend.

pub fn code_of(c: Char) -> Text { "<U+{Int(c).hex(4).upper_ascii()}>" }

pub fn show_invisible(text: Str) -> Text {
  var shown = ""
  for c in text.chars {
    if is_invisible(c) { shown.add(code_of(c)) } else { shown.push_char(c) }
  }

  shown
}

// These look like a space or like nothing at all, but are read as part of a word.
fn is_invisible(c: Char) -> Bool {
  Int(c) is 0xa0 | 0xad | 0x2000..=0x200d | 0x202f | 0x2060 | 0x3000 | 0xfeff
}
