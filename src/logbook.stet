// The log file, which has a JSON record on each line. It's all that's saved: each run rebuilds the
// accounts from it, so the log and the balances can't disagree.
import json
import ./ledger { Entry, Ledger }
import ./records { Record }

pub data Damaged { line: Int, problem: Text }

pub type Logbook { pub readonly records: List<Record>, pub ledger: Ledger }

pub fn Logbook.read(contents: [u8]) -> Logbook {
  var book = Logbook { records: [], ledger: Ledger.new() }, rest = contents
  while not rest.is_empty() {
    line = book.records.size + 1
    (text, some(after)) = rest.cut('\n') else fail Damaged { line, problem: "the line has no end" }
    record = json.decode_saved<Record>(text) catch e { fail Damaged { line, problem: "{e}" } }
    entry = record.to_entry() else fail Damaged { line, problem: "the fields don't fit the reason" }
    if not book.ledger.restore(entry) {
      fail Damaged { line, problem: "it contradicts the lines before it" }
    }

    book.records.push(record)
    rest = after
  }

  book
}

// Returns a student's records, in the order in which they were decided.
pub fn Logbook.about(self, student: Str) -> List<Record> {
  claim every record in result { record.student == student }
  claim every record in @records { record.student != student or result.has(record) }

  @records.filter(record => record.student == student)
}

// Returns the log with a line added for each entry.
pub fn extended(contents: [u8], entries: [Entry]) -> List<u8> {
  // What's in the log stays there.
  claim result.starts_with(contents)

  var lines = ""
  for entry in entries { lines.add("{json.encode(Record.of(entry))}\n") }
  contents + lines.bytes
}
