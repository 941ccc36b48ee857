// A row with a blank time comes with a new minute in each run, so the ledger can't tell that it has
// seen it. A correction would then count again, once its makeup or lesson had moved on.
import ./batch { Rows }
import ./events { Action, Event }
import ./names
import ./records { Record }

// Returns the rows as the log spells them, less each correction with a blank time that has already
// succeeded.
pub fn rows_to_decide(rows: Rows, log: [Record]) -> List<Event> {
  // A new name is spelled as in its earliest row, whichever batch was named first.
  sorted = events.in_time_order(rows.typed + rows.blank)
  spelled = names.respelled(sorted, log)
  if rows.blank.is_empty() { return spelled }

  // A row that gives its time is always judged, even beside a blank one that says the same.
  var only_blank = Set.of(rows.blank)
  for row in rows.typed { _ = only_blank.swap_remove(row) }

  made = corrections_made(log)
  var kept = List<Event>()
  for index, row in take spelled {
    is_rerun = only_blank.has(sorted[index]) and made.has(undated(row))
    if not is_rerun { kept.push(row) }
  }

  kept
}

// The corrections that have succeeded, without their times.
fn corrections_made(log: [Record]) -> Set<Event> {
  var made = Set<Event>()
  for record in log {
    entry = record.to_entry() else panic("the log was checked as it was read")
    action: Action = match entry.decision {
      :awarded(it, note) => :award(it, note)
      :refunded(it, note, _) => :refund(it, note)
      :revoked(it, note) => :revoke(it, note)
      else => continue
    }

    made.add(undated(Event { student: entry.student, action }))
  }

  made
}

// Corrections that differ only in their times come out equal.
fn undated(take row: Event) -> Event {
  match edit row.action {
    :award(it, _) => it.at = 0
    :refund(it, _) => it.at = 0
    :revoke(it, _) => it.at = 0
    :cancel(_) | :book(_) | :expire(_) => {}
  }

  row
}
