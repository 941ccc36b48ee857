// What the office can count on when it runs a batch again.
part of evening

// A run that's repeated at once, as after a crash, adds nothing, even by its `expire` rows. The
// rows are as the batches spell them, and the second run starts from the bytes that the first one
// saved.
pub proof fn a_repeated_run_adds_nothing(contents: [u8], batches: [Batch], now: Minute) {
  require every row in all_rows(batches) { batch.is_checked(row, now) }

  // A blank award takes its minute from the log, where only an edit can put that after its expiry.
  claim if Logbook.read(contents) returns was
      and (awards_expire_later(was.ledger.log)
        or every row in all_rows(batches) { not row.has_blank_time }) {
    if decide_rows(contents, batches, now) returns (saved, _) {
      if decide_rows(saved, batches, now) returns (again, summary) {
        again == saved and summary.outcome.entries.is_empty()
      }
    }
  }

  if decide_rows(contents, batches, now) returns (saved, _) {
    if decide_rows(saved, batches, now) returns (_, _) {
      if Logbook.read(contents) returns was {
        if Logbook.read(saved) returns then {
          read = batch.in_time_order(all_rows(batches))
          sorted = read.map(row => row.event)
          first = names.respelled(sorted, was.records)
          second = names.respelled(sorted, then.records)
          planned = plan_rows(batches, was).rows
          planned_again = plan_rows(batches, then).rows
          decided = events.in_time_order(planned)
          if awards_expire_later(was.ledger.log)
              or every row in all_rows(batches) { not row.has_blank_time } {
            prove every row in read { all_rows(batches).has(row) }
            planned_rows_expire_later(planned, read, first, was.ledger.log)
            planned_rows_keep_their_names(planned, read, first, was.ledger.log)
            prove every row in decided { planned.has(row) }
            prove then.ledger.log == rules.log_after(was.ledger.log, decided)
            rows_are_spelled_as_before(was, then, sorted, first, second, decided)
            a_second_plan_has_no_new_row(
              planned, planned_again, read, first, was.ledger.log, decided,
            )
            promises.a_second_run_adds_nothing(
              was.ledger.log,
              planned,
              events.in_time_order(planned_again),
            )
          }
        }
      }
    }
  }
}

spec fn awards_expire_later(log: [Entry]) -> Bool {
  every entry in log {
    if entry.decision is :awarded(it, _) | :not_awarded(it, _) { it.at < it.expires }
  }
}

// Whether the office has typed a time for the correction, and so asked for it afresh.
spec fn has_typed_time(rows: [BatchRow], correction: Event) -> Bool {
  any row in rows {
    not row.has_blank_time and names.is_same_row(correction, row.event)
  }
}

// Once a correction has succeeded, no later run decides it again, whatever its `--now`, unless the
// office has typed a time for it.
pub proof fn a_blank_correction_counts_once(
  contents: [u8],
  batches: [Batch],
  now: Minute,
  correction: Event,
) {
  claim if decide_rows(contents, batches, now) returns (_, summary) {
    if Logbook.read(contents) returns was {
      if was.ledger.log.any(entry => rules.makes(entry, correction))
          and rules.is_decided(summary.outcome.entries, correction) {
        has_typed_time(all_rows(batches), correction)
      }
    }
  }

  if decide_rows(contents, batches, now) returns (_, _) {
    if Logbook.read(contents) returns was {
      a_decided_row_is_typed_or_as_logged(contents, batches, now, correction)
      decided = events.in_time_order(plan_rows(batches, was).rows)
      where_it_is_logged(was.ledger.log, was.ledger.log, correction)
      if rules.place_of(was.ledger.log, correction) is some(place) {
        promises.no_run_repeats_a_success(
          was.ledger.log,
          decided,
          was.ledger.log[place],
          correction,
        )
      }
    }
  }
}

// Running a blank correction again never reverses a credit or booking that's dated at or after its
// first run. That run left the log `first`, which has the correction, and nothing after its
// `--now`.
pub proof fn a_rerun_reverses_nothing_newer(
  contents: [u8],
  batches: [Batch],
  now: Minute,
  first: [Entry],
  first_now: Minute,
  correction: Event,
  index: Int,
) {
  require first.any(entry => rules.is_about(entry, correction))
  require every entry in first { promises.time_of(entry) <= first_now }
  require not has_typed_time(all_rows(batches), correction)
  claim if decide_rows(contents, batches, now) returns (_, summary) {
    if Logbook.read(contents) returns was and first.is_prefix_of(was.ledger.log) {
      added = summary.outcome.entries
      if added.get(index) is some(entry) and rules.decides(entry, correction) {
        every earlier in was.ledger.log + added[..index] {
          if promises.reverses(entry, earlier) { promises.time_of(earlier) < first_now }
        }
      }
    }
  }

  if decide_rows(contents, batches, now) returns (_, summary) {
    if Logbook.read(contents) returns was and first.is_prefix_of(was.ledger.log) {
      added = summary.outcome.entries
      if added.get(index) is some(entry) and rules.decides(entry, correction) {
        a_blank_correction_counts_once(contents, batches, now, correction)
        a_decided_row_is_typed_or_as_logged(contents, batches, now, correction)
        prove rules.is_decided(added, correction)
        where_it_is_logged(first, was.ledger.log, correction)
        prove not was.ledger.log.any(it => rules.makes(it, correction))
        prove promises.time_of(entry) <= first_now
        whole = was.ledger.log + added
        prove rules.holdings_in(whole, entry.student) is not none
        promises.only_the_past_is_reversed(whole, was.ledger.log.size + index)
        prove whole[..was.ledger.log.size + index] == was.ledger.log + added[..index]
      }
    }
  }
}
