// A row with a blank time comes with a new minute in each run, so the ledger can't tell that it has
// seen it. A correction would then count again, or undo what was done since it was refused.
part proofs/reruns

import ./batch { BatchRow }
import ./events { Action, Booking, Cancellation, Event, Revocation }
import ./ledger { Entry }
import ./logbook { Logbook }
import ./names
import ./records { Record }
import ./rules

pub data Plan {
  // The rows to decide.
  rows: List<Event>,

  // The indexes of those that stand for a correction with a blank time that the log has.
  reruns: List<Size> = [],

  // The same corrections, as their batches have them.
  logged: Set<BatchRow> = Set(),
}

// A correction with a blank time that the log has becomes the row that was logged, which the ledger
// treats like any other that's run again. `spelled` has the rows of `read` as the log spells them.
pub fn plan(read: [BatchRow], take spelled: List<Event>, book: Logbook) -> Plan {
  proved require logbook.has_entries(book.records, book.ledger.log)
  proved require read.size == spelled.size

  spec given = old spelled
  spec log = book.ledger.log
  claim is_planned(result.rows, read, given, log)
  claim every it: BatchRow {
    result.logged.has(it) == any i, row in read { row == it and is_rerun(row, given[i], log) }
  }

  if not read.any(row => row.has_blank_time) { return Plan { rows: spelled } }

  places = find_corrections(book)
  var reruns = List<Size>(), logged = Set<BatchRow>()
  for index, edit row in spelled {
    invariant every i in 0..index { spelled[i] == stands_for(read[i], given[i], log) }
    invariant every it: BatchRow {
      logged.has(it) == any i in 0..index { read[i] == it and is_rerun(read[i], given[i], log) }
    }

    prove row == given[index]
    if not read[index].has_blank_time { continue }
    place = places.get(identity(row)) else continue
    row = row_of(book.records[place])
    reruns.push(index)
    logged.add(read[index])
  }

  Plan { rows: spelled, reruns, logged }
}

// Returns the reruns that added nothing, given the entries that the run added.
pub fn Plan.skipped_reruns(self, added: [Entry]) -> List<Event> {
  if @reruns.is_empty() { return [] }
  decided = Set.of(added.filter_map(entry => entry.row()))
  @reruns.filter(index => not decided.has(@rows[index])).map(index => @rows[index])
}

// Where the log has each correction's first success, or else its first refusal.
fn find_corrections(book: Logbook) -> Map<Event, Size> {
  proved require logbook.has_entries(book.records, book.ledger.log)
  claim every row: Event {
    result.get(identity_of(row)) == rules.place_of(book.ledger.log, row)
  }

  log = book.records
  var places = Map<Event, Size>()
  for index, record in log {
    invariant every row: Event {
      places.get(identity_of(row)) == rules.place_of(book.ledger.log[..index], row)
    }

    proof one_more_entry(book.ledger.log, index)
    prove (record.note is none) == (rules.correction_in(book.ledger.log[index]) is none)
    if record.note is none { continue }
    edit place = places.get_or_insert(identity(row_of(record)), index)
    if log[place].decision is :refused and record.decision is not :refused { place = index }
  }

  places
}

fn row_of(correction: Record) -> Event {
  entry = correction.to_entry() else panic("the log was checked as it was read")
  entry.row() else panic("a correction isn't a write-off")
}

// Corrections that differ only in their times, or in how a note is spelled, come out equal.
fn identity(take row: Event) -> Event {
  claim result == identity_of(old row)

  match edit row.action {
    :award(it, note) => (it.at, note) = (0, names.key(note))
    :refund(it, note) => (it.at, note) = (0, names.key(note))
    :revoke(it, note) => (it.at, note) = (0, names.key(note))
    :cancel(_) | :book(_) | :expire(_) => {}
  }

  row
}

// Whether each planned row stands for its row in `read`. `spelled` has those as the log spells
// them.
pub spec fn is_planned(planned: [Event], read: [BatchRow], spelled: [Event], log: [Entry]) -> Bool {
  planned.size == read.size == spelled.size
    and every i, row in planned { row == stands_for(read[i], spelled[i], log) }
}

// The rule that README.md and NOTES.md give.
pub spec fn stands_for(row: BatchRow, spelled: Event, log: [Entry]) -> Event {
  if row.has_blank_time { rules.as_logged(log, spelled) else spelled } else { spelled }
}

pub spec fn is_rerun(row: BatchRow, spelled: Event, log: [Entry]) -> Bool {
  row.has_blank_time and rules.as_logged(log, spelled) is not none
}
