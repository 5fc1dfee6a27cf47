// Lemmas about one text that's inside another.
part of reports

proof fn start_is_found_too(text: [u8], part: [u8], start: [u8]) {
  require text.contains(part), part.starts_with(start)
  claim text.contains(start)
}
