// Lemmas for the claims on the log file.
part of logbook

proof fn add_line(text: [u8], entries: [Entry], line: [u8], entry: Entry) {
  require has_lines(text, entries), says(line, entry), not line.has('\n')
  claim has_lines(text + line + ['\n'], entries + [entry])

  if text.size > 0 { parts_join(text[..text.size - 1], '\n', []) }
}

proof fn join_lines(text: [u8], entries: [Entry], more_text: [u8], more: [Entry]) {
  require has_lines(text, entries), has_lines(more_text, more)
  claim has_lines(text + more_text, entries + more)

  if text.size > 0 { parts_join(text[..text.size - 1], '\n', []) }
}

proof fn first_line(text: [u8], entries: [Entry]) {
  claim if has_lines(text, entries) and text.size > 0 {
    entries.size > 0
      and text.cut('\n').1 is some(rest)
      and says(text.cut('\n').0, entries[0])
      and has_lines(rest, entries[1..])
  }
}
