// Lemmas for the proofs about repeated runs.
part of main

spec fn names_in(entry: Entry) -> names.Names {
  match entry.decision {
    :granted(it) | :not_granted(it, _) | :awarded(it, _) | :not_awarded(it, _) => names.Names {
      student: entry.student,
      lesson: it.lesson,
    }
    :spent(it, _, _)
      | :not_spent(it, _)
      | :refunded(it, _, _)
      | :not_refunded(it, _) => names.Names { student: entry.student, lesson: it.lesson }
    :revoked(it, _) | :not_revoked(it, _, _) => names.Names {
      student: entry.student,
      lesson: it.lesson,
    }
    :expired(_, _) => names.Names { student: entry.student, lesson: none }
  }
}

proof fn records_have_their_names(records: [Record], log: [Entry]) {
  require logbook.has_entries(records, log)
  claim names.in_log(records) == log.map(entry => names_in(entry))
}

proof fn a_run_logs_its_rows_names(log: [Entry], rows: [Event]) {
  spec after = rules.log_after(log, rows)
  claim log.is_prefix_of(after)
  claim every entry in after[log.size..] {
    any row in rows { names.in_row(row) == names_in(entry) }
  }

  if rows.last() is some(last) { a_run_logs_its_rows_names(log, rows[..rows.size - 1]) }
}

proof fn rows_are_spelled_as_before(
  was: Logbook,
  then: Logbook,
  rows: [Event],
  first: [Event],
  second: [Event],
  decided: [Event],
) {
  require logbook.has_entries(was.records, was.ledger.log),
    logbook.has_entries(then.records, then.ledger.log)
  require names.is_respelled(first, rows, was.records),
    names.is_respelled(second, rows, then.records)
  require every row in decided { first.has(row) }
  require then.ledger.log == rules.log_after(was.ledger.log, decided)
  claim second == first

  records_have_their_names(was.records, was.ledger.log)
  a_run_logs_its_rows_names(was.ledger.log, decided)
  more = then.ledger.log[was.ledger.log.size..].map(entry => names_in(entry))
  prove names.in_log(then.records) == names.in_log(was.records) + more
  prove every row in decided { names.in_rows(first).has(names.in_row(row)) }
  names.logging_keeps_spellings(names.in_rows(rows), names.in_log(was.records), more)
  prove every i in 0..rows.size { names.in_row(second[i]) == names.in_row(first[i]) }
}

proof fn a_run_decides_its_rows(log: [Entry], rows: [Event], row: Event) {
  spec after = rules.log_after(log, rows)
  claim log.is_prefix_of(after)
  claim if rules.is_decided(after[log.size..], row) { rows.has(row) }

  if rows.size > 0 { a_run_decides_its_rows(log, rows[..rows.size - 1], row) }
}
