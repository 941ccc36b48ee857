// The log file, which has a JSON record on each line. It's all that's saved: each run rebuilds the
// accounts from it, so the log and the balances can't disagree.
import json
import ./ledger { Entry, Ledger }
import ./records { Record }

pub data Damaged { line: Int, problem: Text }

pub type Logbook { pub readonly records: List<Record>, pub ledger: Ledger }

pub fn Logbook.read(contents: [u8]) -> Logbook {
  var book = Logbook { records: [], ledger: Ledger.new() }, rest = contents
  while not rest.is_empty() {
    line = book.records.size + 1
    (text, some(after)) = rest.cut('\n') else fail Damaged { line, problem: "the line has no end" }
    record = json.decode_saved<Record>(text) catch e { fail Damaged { line, problem: "{e}" } }
    entry = record.to_entry() else fail Damaged { line, problem: "the fields don't fit the reason" }
    if not book.ledger.restore(entry) {
      fail Damaged { line, problem: "it contradicts the lines before it" }
    }

    book.records.push(record)
    rest = after
  }

  book
}

// Returns a student's records, in the order in which they were decided.
pub fn Logbook.about(self, student: Str) -> List<Record> {
  claim every record in result { record.student == student }
  claim every record in @records { record.student != student or result.has(record) }

  @records.filter(record => record.student == student)
}

// Returns the log with a line added for each entry.
pub fn extended(contents: [u8], entries: [Entry]) -> List<u8> {
  // What's in the log stays there.
  claim result.starts_with(contents)
  claim has_lines(result[contents.size..], entries)

  var lines = ""
  for index, entry in entries {
    invariant has_lines(lines, entries[..index])

    record = Record.of(entry)
    line = json.encode(record)
    prove not line.has('\n')
    prove says(line, entry)
    proof add_line(lines, entries[..index], line, entry)
    lines.add("{line}\n")
  }

  contents + lines.bytes
}

// Whether the text has a whole line for each entry, in order, and nothing else.
pub spec fn has_lines(text: [u8], entries: [Entry]) -> Bool {
  lines = text.parts('\n')
  lines.size == entries.size + 1
    and lines[entries.size].is_empty()
    and every i, entry in entries { says(lines[i], entry) }
}

spec fn says(line: [u8], entry: Entry) -> Bool {
  is_utf8(json.unmarked(line)) and any record: Record {
    json.means_as_saved(json.unmarked(line), record) and record.to_entry() == entry
  }
}

proof fn add_line(text: [u8], entries: [Entry], line: [u8], entry: Entry) {
  require has_lines(text, entries), says(line, entry), not line.has('\n')
  claim has_lines(text + line + ['\n'], entries + [entry])

  parts_join(text + line, '\n', [])
  if text.size > 0 {
    prove text[text.size - 1] == '\n'
    parts_join(text[..text.size - 1], '\n', [])
    parts_join(text[..text.size - 1], '\n', line)
  }
}
