// The log file, which has a JSON record on each line. It's all that's saved: each run rebuilds the
// accounts from it, so the log and the balances can't disagree.
part proofs/logbook

import json
import ./events { Minute }
import ./ledger { Entry, Ledger }
import ./names
import ./records { Record }
import ./rules

pub data Damaged { line: Int, problem: Text }

pub data TooEarly { latest: Minute }

pub type Logbook { pub readonly records: List<Record>, pub ledger: Ledger }

pub fn Logbook.read(contents: [u8]) -> Logbook {
  claim if succeeds {
    has_lines(contents, result.ledger.log) and has_entries(result.records, result.ledger.log)
  }

  // What a ledger wrote is never taken for damage, and gives that ledger's log back.
  claim every writer: Ledger {
    if has_lines(contents, writer.log) { succeeds and result.ledger.log == writer.log }
  }

  var book = Logbook { records: [], ledger: Ledger.new() }, rest = contents
  while not rest.is_empty() {
    invariant rest.size <= contents.size
      and contents == contents[..contents.size - rest.size] + rest
    invariant has_lines(contents[..contents.size - rest.size], book.ledger.log)
    invariant has_entries(book.records, book.ledger.log)
    invariant every writer: Ledger {
      if has_lines(contents, writer.log) {
        book.records.size <= writer.log.size
          and book.ledger.log == writer.log[..book.records.size]
          and has_lines(rest, writer.log[book.records.size..])
      }
    }

    proof cut_is(rest, '\n')
    prove every writer: Ledger {
      if has_lines(contents, writer.log) {
        book.records.size < writer.log.size
          and rest.cut('\n').1 is some(tail)
          and says(rest.cut('\n').0, writer.log[book.records.size])
          and has_lines(tail, writer.log[book.records.size + 1..])
          and rules.can_follow(book.ledger.log, writer.log[book.records.size])
      }
    } by {
      first_line(rest, writer.log[book.records.size..])
      ledger.each_entry_followed(writer, book.records.size)
    }

    line = book.records.size + 1
    (text, some(after)) = rest.cut('\n') else fail Damaged { line, problem: "the line has no end" }
    record = json.decode_saved<Record>(text) catch e { fail Damaged { line, problem: "{e}" } }
    entry = record.to_entry() else fail Damaged { line, problem: "the fields don't fit the reason" }
    proof add_line(contents[..contents.size - rest.size], book.ledger.log, text, entry)
    if not book.ledger.restore(entry) {
      fail Damaged { line, problem: "it contradicts the lines before it" }
    }

    book.records.push(record)
    rest = after
  }

  book
}

// Balances for an earlier time would count what hadn't happened yet.
pub fn Logbook.check_time(self, now: Minute) {
  // After a late batch, the log's latest decision needn't be its last.
  claim succeeds == every record in @records { record.at <= now }

  if @records.map(record => record.at).max() is some(latest) and now < latest {
    fail TooEarly { latest }
  }
}

// Returns a student's records, in the order in which they were decided.
pub fn Logbook.about(self, student: Str) -> List<Record> {
  claim every record in result { names.key(record.student) == names.key(student) }
  claim every record in @records {
    names.key(record.student) != names.key(student) or result.has(record)
  }

  wanted = names.key(student)
  @records.filter(record => names.key(record.student) == wanted)
}

// Returns the log with a line added for each entry.
pub fn extended(contents: [u8], entries: [Entry]) -> List<u8> {
  // What's in the log stays there.
  claim result.starts_with(contents)
  claim has_lines(result[contents.size..], entries)
  claim every writer: Ledger {
    if has_lines(contents, writer.log) { has_lines(result, writer.log + entries) }
  }

  var lines = ""
  for index, entry in entries {
    record = Record.of(entry)
    line = json.encode(record)
    prove not line.has('\n')
    prove says(line, entry)
    proof add_line(lines, entries[..index], line, entry)
    lines.add("{line}\n")
  }

  prove every writer: Ledger {
    if has_lines(contents, writer.log) { has_lines(contents + lines.bytes, writer.log + entries) }
  } by {
    join_lines(contents, writer.log, lines, entries)
  }

  contents + lines.bytes
}

// Whether the text has a whole line for each entry, in order, and nothing else.
pub spec fn has_lines(text: [u8], entries: [Entry]) -> Bool {
  lines = text.parts('\n')
  lines.size == entries.size + 1
    and lines[entries.size].is_empty()
    and every i, entry in entries { says(lines[i], entry) }
}

pub spec fn has_entries(records: [Record], entries: [Entry]) -> Bool {
  records.size == entries.size and every i, record in records { record.to_entry() == entries[i] }
}

spec fn says(line: [u8], entry: Entry) -> Bool {
  is_utf8(json.unmarked(line)) and any record: Record {
    json.means_as_saved(json.unmarked(line), record) and record.to_entry() == entry
  }
}
