// What the office can count on when it runs a batch again.
part of evening

// What a run was given, the logbook that it read, and what it came to.
pub data Run {
  contents: List<u8>,
  batches: List<Batch>,
  now: Minute,
  book: Logbook,
  saved: List<u8>,
  summary: Summary,
}

// Whether the program does just that, and so doesn't refuse the run.
pub spec fn Run.happened(self) -> Bool {
  // Only `returns _` rules out a panic, which the proofs need.
  decide_rows(@contents, @batches, @now) returns _
    and decide_rows(@contents, @batches, @now) returns (saved, summary)
    and (saved, summary) == (@saved, @summary)
    and Logbook.read(@contents) returns _
    and Logbook.read(@contents) returns book
    and identical(book, @book)
}

pub spec fn Run.old_log(self) -> [Entry] { @book.ledger.log }

pub spec fn Run.added(self) -> [Entry] { @summary.outcome.entries }

pub spec fn Run.rows(self) -> [BatchRow] { @batches.flat_map(it => it.rows) }

// Whether the office has typed a time for the correction, and so asked for it afresh.
pub spec fn Run.has_typed_time(self, correction: Event) -> Bool {
  any row in @rows() {
    not row.has_blank_time and names.is_same_row(correction, row.event)
  }
}

// A blank award takes its minute from the log, where only an edit can put that after its expiry.
pub spec fn Run.can_trust_logged_awards(self) -> Bool {
  awards_expire_later(@old_log()) or every row in @rows() { not row.has_blank_time }
}

pub spec fn awards_expire_later(log: [Entry]) -> Bool {
  every entry in log {
    if entry.decision is :awarded(it, _) | :not_awarded(it, _) { it.at < it.expires }
  }
}

// A run that's repeated at once, as after a crash, adds nothing, even by its `expire` rows. The
// rows are as the batches spell them, and the second run starts from the bytes that the first one
// saved.
pub proof fn a_repeated_run_adds_nothing(first: Run, second: Run) {
  require first.happened(), second.happened()
  require (second.contents, second.batches, second.now) == (first.saved, first.batches, first.now)
  require every row in first.rows() { batch.is_checked(row, first.now) }
  require first.can_trust_logged_awards()
  claim second.saved == first.saved and second.added().is_empty()

  read = batch.in_time_order(all_rows(first.batches))
  sorted = read.map(row => row.event)
  spelled = names.respelled(sorted, first.book.records)
  spelled_again = names.respelled(sorted, second.book.records)
  planned = plan_rows(first.batches, first.book).rows
  planned_again = plan_rows(first.batches, second.book).rows
  decided = events.in_time_order(planned)

  prove every row in read { first.rows().has(row) }
  planned_rows_expire_later(planned, read, spelled, first.old_log())
  planned_rows_keep_their_names(planned, read, spelled, first.old_log())
  prove every row in decided { planned.has(row) }
  prove second.old_log() == rules.log_after(first.old_log(), decided)
  rows_are_spelled_as_before(first.book, second.book, sorted, spelled, spelled_again, decided)
  a_second_plan_has_no_new_row(planned, planned_again, read, spelled, first.old_log(), decided)
  promises.a_second_run_adds_nothing(first.old_log(), planned, events.in_time_order(planned_again))
}

// Once a correction has succeeded, no later run decides it again, whatever its `--now`, unless the
// office has typed a time for it.
pub proof fn a_blank_correction_counts_once(run: Run, correction: Event) {
  require run.happened(), not run.has_typed_time(correction)
  claim if run.old_log().any(entry => rules.makes(entry, correction)) {
    not rules.is_decided(run.added(), correction)
  }

  log = run.old_log()
  a_decided_row_is_typed_or_as_logged(run, correction)
  where_it_is_logged(log, log, correction)
  if rules.place_of(log, correction) is some(place) {
    decided = events.in_time_order(plan_rows(run.batches, run.book).rows)
    promises.no_run_repeats_a_success(log, decided, log[place], correction)
  }
}

// Running a blank correction again never reverses a credit or booking that's dated at or after its
// first run. That run left `first_log`, which has the correction, and nothing after its `--now`.
pub proof fn a_rerun_reverses_nothing_newer(
  first_log: [Entry],
  first_now: Minute,
  rerun: Run,
  correction: Event,
  index: Int,
) {
  require first_log.any(entry => rules.is_about(entry, correction))
  require every entry in first_log { promises.time_of(entry) <= first_now }
  require rerun.happened(), not rerun.has_typed_time(correction)
  require first_log.is_prefix_of(rerun.old_log())
  require 0 <= index < rerun.added().size, rules.decides(rerun.added()[index], correction)

  spec decision = rerun.added()[index]
  claim every earlier in rerun.old_log() + rerun.added()[..index] {
    if promises.reverses(decision, earlier) { promises.time_of(earlier) < first_now }
  }

  (log, added) = (rerun.old_log(), rerun.added())
  a_blank_correction_counts_once(rerun, correction)
  a_decided_row_is_typed_or_as_logged(rerun, correction)
  prove rules.is_decided(added, correction)
  where_it_is_logged(first_log, log, correction)
  prove not log.any(it => rules.makes(it, correction))
  prove promises.time_of(decision) <= first_now
  whole = log + added
  prove rules.holdings_in(whole, decision.student) is not none
  promises.only_the_past_is_reversed(whole, log.size + index)
  prove whole[..log.size + index] == log + added[..index]
}
