// Lemmas for the proofs about repeated runs.
part of evening

spec fn names_in(entry: Entry) -> names.Names {
  match entry.decision {
    :granted(it) | :not_granted(it, _) | :awarded(it, _) | :not_awarded(it, _) => names.Names {
      student: entry.student,
      lesson: it.lesson,
    }
    :spent(it, _, _)
      | :not_spent(it, _)
      | :refunded(it, _, _)
      | :not_refunded(it, _) => names.Names { student: entry.student, lesson: it.lesson }
    :revoked(it, _) | :not_revoked(it, _, _) => names.Names {
      student: entry.student,
      lesson: it.lesson,
    }
    :expired(_, _) => names.Names { student: entry.student, lesson: none }
  }
}

proof fn records_have_their_names(records: [Record], log: [Entry]) {
  require logbook.has_entries(records, log)
  claim names.in_log(records) == log.map(entry => names_in(entry))
}

proof fn a_run_logs_its_rows_names(log: [Entry], rows: [Event]) {
  spec after = rules.log_after(log, rows)
  claim log.is_prefix_of(after)
  claim every entry in after[log.size..] {
    any row in rows { names.in_row(row) == names_in(entry) }
  }

  if rows.last() is some(last) { a_run_logs_its_rows_names(log, rows[..rows.size - 1]) }
}

proof fn rows_are_spelled_as_before(
  was: Logbook,
  then: Logbook,
  rows: [Event],
  first: [Event],
  second: [Event],
  decided: [Event],
) {
  require logbook.has_entries(was.records, was.ledger.log),
    logbook.has_entries(then.records, then.ledger.log)
  require names.is_respelled(first, rows, was.records),
    names.is_respelled(second, rows, then.records)
  require every row in decided { names.in_rows(first).has(names.in_row(row)) }
  require then.ledger.log == rules.log_after(was.ledger.log, decided)
  claim second == first

  records_have_their_names(was.records, was.ledger.log)
  a_run_logs_its_rows_names(was.ledger.log, decided)
  more = then.ledger.log[was.ledger.log.size..].map(entry => names_in(entry))
  prove names.in_log(then.records) == names.in_log(was.records) + more
  names.logging_keeps_spellings(names.in_rows(rows), names.in_log(was.records), more)
  prove every i in 0..rows.size { names.in_row(second[i]) == names.in_row(first[i]) }
}

proof fn a_run_decides_its_rows(log: [Entry], rows: [Event], row: Event) {
  spec after = rules.log_after(log, rows)
  claim log.is_prefix_of(after)
  claim if rules.is_decided(after[log.size..], row) { rows.has(row) }

  if rows.size > 0 { a_run_decides_its_rows(log, rows[..rows.size - 1], row) }
}

proof fn planned_rows_expire_later(
  planned: [Event],
  read: [BatchRow],
  spelled: [Event],
  log: [Entry],
) {
  require reruns.is_planned(planned, read, spelled, log)
  require every i, row in read { names.is_same_row(spelled[i], row.event) }
  require every row in read { row.has_blank_time or rules.expires_later(row.event) }
  require every row in read {
    if row.has_blank_time { row.event.action is not :cancel(_) }
  }

  require every i, row in read {
    if row.problem_if_new() is not none { rules.as_logged(log, spelled[i]) is not none }
  }

  require awards_expire_later(log) or every row in read { not row.has_blank_time }
  claim every row in planned { rules.expires_later(row) }
}

proof fn planned_rows_keep_their_names(
  planned: [Event],
  read: [BatchRow],
  spelled: [Event],
  log: [Entry],
) {
  require reruns.is_planned(planned, read, spelled, log)
  claim every row in planned { names.in_rows(spelled).has(names.in_row(row)) }
}

proof fn a_second_plan_has_no_new_row(
  first: [Event],
  second: [Event],
  read: [BatchRow],
  spelled: [Event],
  log: [Entry],
  decided: [Event],
) {
  require reruns.is_planned(first, read, spelled, log)
  require reruns.is_planned(second, read, spelled, rules.log_after(log, decided))
  require every row in decided { first.has(row) }
  claim every row in second { first.has(row) }

  prove every i, row in second { row == first[i] or decided.has(row) } by {
    a_run_decides_its_rows(log, decided, row)
  }
}

proof fn where_it_is_logged(first: [Entry], log: [Entry], row: Event) {
  require first.is_prefix_of(log)
  claim if log.any(entry => rules.makes(entry, row)) {
    rules.place_of(log, row) is some(place)
      and not rules.refuses(log[place].decision)
      and if rules.as_logged(log, row) == row { rules.decides(log[place], row) }
  } else if first.any(entry => rules.is_about(entry, row)) {
    rules.place_of(log, row) is some(place) and place < first.size
  }
}

proof fn a_logged_row_stands_for_itself(log: [Entry], row: Event) {
  claim if rules.as_logged(log, row) is some(it) { rules.as_logged(log, it) == it }

  if rules.as_logged(log, row) is some(it) {
    prove every entry in log { rules.is_about(entry, it) == rules.is_about(entry, row) }
  }
}

proof fn a_decided_row_is_typed_or_as_logged(
  contents: [u8],
  batches: [Batch],
  now: Minute,
  row: Event,
) {
  claim if decide_rows(contents, batches, now) returns (_, summary) {
    if Logbook.read(contents) returns was and rules.is_decided(summary.outcome.entries, row) {
      has_typed_time(all_rows(batches), row)
        or (rules.as_logged(was.ledger.log, row) else row) == row
    }
  }

  if decide_rows(contents, batches, now) returns (_, summary) {
    if Logbook.read(contents) returns was and rules.is_decided(summary.outcome.entries, row) {
      read = batch.in_time_order(all_rows(batches))
      spelled = names.respelled(read.map(it => it.event), was.records)
      planned = plan_rows(batches, was).rows
      a_run_decides_its_rows(was.ledger.log, events.in_time_order(planned), row)
      prove planned.has(row)
      if planned.find(row) is some(index) {
        prove all_rows(batches).has(read[index])
        a_logged_row_stands_for_itself(was.ledger.log, spelled[index])
      }
    }
  }
}
