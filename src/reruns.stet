// A row with a blank time comes with a new minute in each run, so the ledger can't tell that it has
// seen it. A correction would then count again, once its makeup or lesson had moved on.
import ./batch { Rows }
import ./events { Action, Event }
import ./names
import ./records { Record }
import ./rules

// Returns the rows as the log spells them, less each correction with a blank time that has already
// succeeded.
pub fn rows_to_decide(rows: Rows, log: [Record]) -> List<Event> {
  claim result == without_reruns(
    rows.in_time_order(),
    names.respelled(rows.in_time_order(), log),
    rows.typed,
    log,
  )

  // Batches that give every time lose no row.
  claim if rows.blank.is_empty() {
    result == names.respelled(events.in_time_order(rows.typed), log)
  }

  // A new name is spelled as in its earliest row, whichever batch was named first.
  sorted = rows.in_time_order()
  spelled = names.respelled(sorted, log)
  prove every row in sorted { rows.typed.has(row) or rows.blank.has(row) }
  if rows.blank.is_empty() { return spelled }

  // A row that gives its time is always judged, even beside a blank one that says the same.
  var only_blank = Set.of(rows.blank)
  for index, row in rows.typed {
    invariant every it: Event {
      only_blank.has(it) == (rows.blank.has(it) and not rows.typed[..index].has(it))
    }

    _ = only_blank.swap_remove(row)
  }

  prove every row in sorted { only_blank.has(row) == not rows.typed.has(row) }
  made = corrections_made(log)
  spec every_row = spelled
  var kept = List<Event>()
  for index, row in take spelled {
    invariant kept == without_reruns(sorted[..index], every_row[..index], rows.typed, log)

    is_rerun = only_blank.has(sorted[index]) and made.has(undated(row))
    prove is_rerun == (not rows.typed.has(sorted[index]) and was_made(log, row))
    if not is_rerun { kept.push(row) }
  }

  kept
}

// The corrections that have succeeded, without their times.
fn corrections_made(log: [Record]) -> Set<Event> {
  claim every row: Event { result.has(undated(row)) == was_made(log, row) }

  var made = Set<Event>()
  for index, record in log {
    invariant every row: Event { made.has(undated(row)) == was_made(log[..index], row) }

    entry = record.to_entry() else panic("the log was checked as it was read")
    action: Action = match entry.decision {
      :awarded(it, note) => :award(it, note)
      :refunded(it, note, _) => :refund(it, note)
      :revoked(it, note) => :revoke(it, note)
      else => continue
    }

    made.add(undated(Event { student: entry.student, action }))
  }

  made
}

// Corrections that differ only in their times come out equal.
fn undated(take row: Event) -> Event {
  match edit row.action {
    :award(it, _) => it.at = 0
    :refund(it, _) => it.at = 0
    :revoke(it, _) => it.at = 0
    :cancel(_) | :book(_) | :expire(_) => {}
  }

  row
}

pub spec fn was_made(log: [Record], row: Event) -> Bool {
  any record in log { record.to_entry() is some(entry) and rules.makes(entry, row) }
}

// The rule in NOTES.md's words. `spelled` has the rows of `read`, as the log spells them.
pub spec fn without_reruns(
  read: [Event],
  spelled: [Event],
  typed: [Event],
  log: [Record],
) -> [Event] {
  claim every row in result {
    any i in 0..read.size {
      i < spelled.size and spelled[i] == row and (typed.has(read[i]) or not was_made(log, row))
    }
  }

  claim if read.size == spelled.size {
    every i, row in spelled {
      if typed.has(read[i]) or not was_made(log, row) { result.has(row) }
    }
  }

  claim if read.size == spelled.size and (every row in read { typed.has(row) }) {
    result == spelled
  }

  if read.is_empty() or read.size != spelled.size { return [] }
  last = read.size - 1
  before = without_reruns(read[..last], spelled[..last], typed, log)
  if typed.has(read[last]) or not was_made(log, spelled[last]) {
    before + [spelled[last]]
  } else {
    before
  }
}
