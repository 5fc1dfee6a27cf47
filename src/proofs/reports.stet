// Lemmas about one text that's inside another.
part of reports

proof fn found_in_middle(before: [u8], middle: [u8], after: [u8], part: [u8]) {
  require middle.contains(part)
  claim (before + middle + after).contains(part)

  prove every at in 0..=middle.size {
    if appears_at(middle, part, at) { appears_at(before + middle + after, part, before.size + at) }
  }
}

proof fn found_in_join(texts: [[u8]], at: Int, part: [u8]) {
  require 0 <= at < texts.size, texts[at].contains(part)
  claim texts.join("").contains(part)
  decreases texts.size

  if texts.size > 1 {
    (earlier, last) = (texts[..texts.size - 1], texts[texts.size - 1])
    if at < earlier.size {
      found_in_join(earlier, at, part)
      found_in_middle([], earlier.join(""), last, part)
    } else {
      found_in_middle(earlier.join(""), last, [], part)
    }
  }
}

proof fn found_in_itself(text: [u8]) {
  claim text.contains(text)

  prove appears_at(text, text, 0)
}

proof fn start_is_found_too(text: [u8], part: [u8], start: [u8]) {
  require text.contains(part), part.starts_with(start)
  claim text.contains(start)

  prove every at in 0..=text.size {
    if appears_at(text, part, at) { appears_at(text, start, at) }
  }
}
