// Lemmas for the promises about reruns. In them, `read` is a run's rows in time order, `spelled` is
// those as the log spells them, `planned` has their reruns replaced too, and `decided` is that in
// time order again.
part of evening

// The names that the entry's record has.
spec fn names_in(entry: Entry) -> names.Names {
  match entry.decision {
    :granted(it) | :not_granted(it, _) | :awarded(it, _) | :not_awarded(it, _) => names.Names {
      student: entry.student,
      lesson: it.lesson,
    }
    :spent(it, _, _)
      | :not_spent(it, _)
      | :refunded(it, _, _)
      | :not_refunded(it, _) => names.Names { student: entry.student, lesson: it.lesson }
    :revoked(it, _) | :not_revoked(it, _, _) => names.Names {
      student: entry.student,
      lesson: it.lesson,
    }
    :expired(_, _) => names.Names { student: entry.student, lesson: none }
  }
}

// Respelling looks at a log's records, and the rules at its entries, but their names are the same.
proof fn records_have_their_names(records: [Record], log: [Entry]) {
  require logbook.has_entries(records, log)
  claim names.in_log(records) == log.map(entry => names_in(entry))
}

// A run only adds to the log, and each new entry has the names of one of its rows.
proof fn a_run_logs_its_rows_names(log: [Entry], rows: [Event]) {
  spec after = rules.log_after(log, rows)
  claim log.is_prefix_of(after)
  claim every entry in after[log.size..] {
    any row in rows { names.in_row(row) == names_in(entry) }
  }

  if rows.last() is some(last) { a_run_logs_its_rows_names(log, rows[..rows.size - 1]) }
}

// Once a run has taken the log from `was` to `then`, its rows are still spelled as they were.
proof fn rows_are_spelled_as_before(
  was: Logbook,
  then: Logbook,
  rows: [Event],
  first: [Event],
  second: [Event],
  decided: [Event],
) {
  require logbook.has_entries(was.records, was.ledger.log),
    logbook.has_entries(then.records, then.ledger.log)
  require names.is_respelled(first, rows, was.records),
    names.is_respelled(second, rows, then.records)
  require every row in decided { names.in_rows(first).has(names.in_row(row)) }
  require then.ledger.log == rules.log_after(was.ledger.log, decided)
  claim second == first

  records_have_their_names(was.records, was.ledger.log)
  a_run_logs_its_rows_names(was.ledger.log, decided)
  more = then.ledger.log[was.ledger.log.size..].map(entry => names_in(entry))
  prove names.in_log(then.records) == names.in_log(was.records) + more
  names.logging_keeps_spellings(names.in_rows(rows), names.in_log(was.records), more)
  prove every i in 0..rows.size { names.in_row(second[i]) == names.in_row(first[i]) }
}

// A run decides no row that it wasn't given.
proof fn a_run_decides_its_rows(log: [Entry], rows: [Event], row: Event) {
  spec after = rules.log_after(log, rows)
  claim log.is_prefix_of(after)
  claim if rules.is_decided(after[log.size..], row) { rows.has(row) }

  if rows.size > 0 { a_run_decides_its_rows(log, rows[..rows.size - 1], row) }
}

// No credit expires by its row's time. That was checked as the row was read, or for a blank award,
// against `--now` if it's new, and otherwise when it was logged.
proof fn planned_rows_expire_later(
  planned: [Event],
  read: [BatchRow],
  spelled: [Event],
  log: [Entry],
) {
  require reruns.is_planned(planned, read, spelled, log)
  require every i, row in read { names.is_same_row(spelled[i], row.event) }
  require every row in read { row.has_blank_time or rules.expires_later(row.event) }
  require every row in read {
    if row.has_blank_time { row.event.action is not :cancel(_) }
  }

  require every i, row in read {
    if row.problem_if_new() is not none { rules.as_logged(log, spelled[i]) is not none }
  }

  require awards_expire_later(log) or every row in read { not row.has_blank_time }
  claim every row in planned { rules.expires_later(row) }
}

// A rerun takes its minute and note from the log, but not its names.
proof fn planned_rows_keep_their_names(
  planned: [Event],
  read: [BatchRow],
  spelled: [Event],
  log: [Entry],
) {
  require reruns.is_planned(planned, read, spelled, log)
  claim every row in planned { names.in_rows(spelled).has(names.in_row(row)) }
}

// A blank correction that's new in the first run is a rerun in the second, and stands for a row
// that the first one decided. Every other row is planned as it was before.
proof fn a_second_plan_has_no_new_row(
  first: [Event],
  second: [Event],
  read: [BatchRow],
  spelled: [Event],
  log: [Entry],
  decided: [Event],
) {
  require reruns.is_planned(first, read, spelled, log)
  require reruns.is_planned(second, read, spelled, rules.log_after(log, decided))
  require every row in decided { first.has(row) }
  claim every row in second { first.has(row) }

  prove every i, row in second { row == first[i] or decided.has(row) } by {
    a_run_decides_its_rows(log, decided, row)
  }
}

// If the log has made the correction, its place is that of a success. Otherwise it's that of the
// first refusal, which lies within any earlier log, `first`, that has the correction.
proof fn where_it_is_logged(first: [Entry], log: [Entry], row: Event) {
  require first.is_prefix_of(log)
  claim if log.any(entry => rules.makes(entry, row)) {
    rules.place_of(log, row) is some(place)
      and not rules.refuses(log[place].decision)
      and if rules.as_logged(log, row) == row { rules.decides(log[place], row) }
  } else if first.any(entry => rules.is_about(entry, row)) {
    rules.place_of(log, row) is some(place) and place < first.size
  }
}

// Looking up the row that the log gave for a correction finds that row again.
proof fn a_logged_row_stands_for_itself(log: [Entry], row: Event) {
  claim if rules.as_logged(log, row) is some(it) { rules.as_logged(log, it) == it }

  if rules.as_logged(log, row) is some(it) {
    prove every entry in log { rules.is_about(entry, it) == rules.is_about(entry, row) }
  }
}

// A blank row is only ever decided with the minute and note that the log has for it, if any.
proof fn a_decided_row_is_typed_or_as_logged(run: Run, row: Event) {
  require run.happened()
  claim if rules.is_decided(run.added(), row) {
    run.has_typed_time(row) or (rules.as_logged(run.old_log(), row) else row) == row
  }

  if rules.is_decided(run.added(), row) {
    read = batch.in_time_order(all_rows(run.batches))
    spelled = names.respelled(read.map(it => it.event), run.book.records)
    planned = plan_rows(run.batches, run.book).rows
    a_run_decides_its_rows(run.old_log(), events.in_time_order(planned), row)
    prove planned.has(row)
    if planned.find(row) is some(index) {
      prove run.rows().has(read[index])
      a_logged_row_stands_for_itself(run.old_log(), spelled[index])
    }
  }
}
