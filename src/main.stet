part proofs/main

import cli
import io
import system
import ./batch { BatchRow }
import ./events { Event, Minute }
import ./intake { BadBatches, Batch, all_rows, read_batches }
import ./ledger { Entry, Ledger, Outcome }
import ./logbook { Logbook }
import ./names
import ./promises
import ./records { Record }
import ./report
import ./reruns
import ./rules

// Only `run` changes a file.
claim never uses files except [files.read, run]

// Keeps a music school's makeup credits.
data Options {
  log: cli.File?,  // the log of decisions, which is makeups.jsonl unless you name another
  command: Command,
}

type Command =
  | run(batches: FileNames, AsOf)  // decide the rows of these CSV files, and print the balances
  | balances(AsOf)                 // print every student's balance
  | search(student: Text)          // print every decision about a student, with its reason

type FileNames = List<cli.File> where it.size > 0

data AsOf {
  now: Minute,  // the current time, in whole minutes
}

Options is cli.Cli { log as "--log FILE", command as "COMMAND" }
AsOf is cli.Cli { now as "--now MINUTE" }

// Each message is a line for the user.
type Failure =
  | not_found(message: Text)
  | bad_input(message: Text)
  | bad_log(message: Text)
  | output_lost(message: Text)

data Summary {
  outcome: Outcome = Outcome {},

  // The blank corrections to name. They're only some of the skipped rows, which the outcome counts.
  skipped_reruns: List<Event> = [],
  balances: Text = "",
}

fn open_logbook(log: Path, contents: [u8]) -> Logbook {
  Logbook.read(contents) catch e {
    fail Failure.bad_log("{log}:{e.line}: damaged log: {e.problem}")
  }
}

// Balances for an earlier time would count what hadn't happened yet.
fn check_time(book: Logbook, now: Minute) {
  // After a late batch, the log's latest decision needn't be its last.
  claim succeeds == every record in book.records { record.at <= now }

  if book.records.map(record => record.at).max() is some(latest) and now < latest {
    fail Failure.bad_input("--now is earlier than the log, which goes up to minute {latest}")
  }
}

// Returns the log's new contents, and what to tell the office once they're saved.
fn decide_rows(log: Path, contents: [u8], batches: [Batch], now: Minute) -> (List<u8>, Summary) {
  claim succeeds
    == (Logbook.read(contents) returns was
      and every record in was.records { record.at <= now }
      and every it in batches { it.problem is none }
      and every row in all_rows(batches) {
        row.problem_if_new() is none or reruns.plan(all_rows(batches), was).logged.has(row)
      })

  // The log then has the old decisions, followed by just those that the rules give these rows. It's
  // a ledger's log, so the next command can read it, and the balances are that ledger's.
  claim if succeeds and Logbook.read(contents) returns was {
    (saved, summary) = result
    planned = reruns.plan(all_rows(batches), was).rows
    expected = rules.log_after(was.ledger.log, events.in_time_order(planned))
    saved.starts_with(contents)
      and logbook.has_lines(saved, expected)
      and was.ledger.log + summary.outcome.entries == expected
      and any school: Ledger {
        school.log == expected and summary.balances == report.balances(school.standings(now))
      }
  }

  claim if succeeds and result.1.outcome.entries.is_empty() { result.0 == contents }

  var book = open_logbook(log, contents)
  plan = reruns.plan(all_rows(batches), book)
  intake.check_against_log(batches, plan.logged)
  check_time(book, now)

  outcome = book.ledger.process(plan.rows)
  skipped_reruns = plan.skipped_reruns(outcome.entries)
  balances = report.balances(book.ledger.standings(now))
  saved = logbook.extended(contents, outcome.entries)
  (saved, Summary { outcome, skipped_reruns, balances })
}

// A run that's repeated at once, as after a crash, adds nothing, even by its `expire` rows. The
// rows are as the batches spell them, and the second run starts from the bytes that the first one
// saved.
pub proof fn a_repeated_run_adds_nothing(log: Path, contents: [u8], batches: [Batch], now: Minute) {
  require every row in all_rows(batches) { batch.is_checked(row, now) }

  // A blank award takes its minute from the log, where only an edit can put that after its expiry.
  claim if Logbook.read(contents) returns was
      and (awards_expire_later(was.ledger.log)
        or every row in all_rows(batches) { not row.has_blank_time }) {
    if decide_rows(log, contents, batches, now) returns (saved, _) {
      if decide_rows(log, saved, batches, now) returns (again, summary) {
        again == saved and summary.outcome.entries.is_empty()
      }
    }
  }

  if decide_rows(log, contents, batches, now) returns (saved, _) {
    if decide_rows(log, saved, batches, now) returns (_, _) {
      if Logbook.read(contents) returns was {
        if Logbook.read(saved) returns then {
          read = batch.in_time_order(all_rows(batches))
          sorted = read.map(row => row.event)
          first = names.respelled(sorted, was.records)
          second = names.respelled(sorted, then.records)
          planned = reruns.plan(all_rows(batches), was).rows
          planned_again = reruns.plan(all_rows(batches), then).rows
          decided = events.in_time_order(planned)
          if awards_expire_later(was.ledger.log)
              or every row in all_rows(batches) { not row.has_blank_time } {
            prove every row in read { all_rows(batches).has(row) }
            planned_rows_expire_later(planned, read, first, was.ledger.log)
            planned_rows_keep_their_names(planned, read, first, was.ledger.log)
            prove every row in decided { planned.has(row) }
            prove then.ledger.log == rules.log_after(was.ledger.log, decided)
            rows_are_spelled_as_before(was, then, sorted, first, second, decided)
            a_second_plan_has_no_new_row(
              planned, planned_again, read, first, was.ledger.log, decided,
            )
            promises.a_second_run_adds_nothing(
              was.ledger.log,
              planned,
              events.in_time_order(planned_again),
            )
          }
        }
      }
    }
  }
}

spec fn awards_expire_later(log: [Entry]) -> Bool {
  every entry in log {
    if entry.decision is :awarded(it, _) | :not_awarded(it, _) { it.at < it.expires }
  }
}

// Whether the office has typed a time for the correction, and so asked for it afresh.
spec fn has_typed_time(rows: [BatchRow], correction: Event) -> Bool {
  any row in rows {
    not row.has_blank_time and names.is_same_row(correction, row.event)
  }
}

// Once a correction has succeeded, no later run decides it again, whatever its `--now`, unless the
// office has typed a time for it.
pub proof fn a_blank_correction_counts_once(
  log: Path,
  contents: [u8],
  batches: [Batch],
  now: Minute,
  correction: Event,
) {
  claim if decide_rows(log, contents, batches, now) returns (_, summary) {
    if Logbook.read(contents) returns was {
      if was.ledger.log.any(entry => rules.makes(entry, correction))
          and rules.is_decided(summary.outcome.entries, correction) {
        has_typed_time(all_rows(batches), correction)
      }
    }
  }

  if decide_rows(log, contents, batches, now) returns (_, _) {
    if Logbook.read(contents) returns was {
      a_decided_row_is_typed_or_as_logged(log, contents, batches, now, correction)
      decided = events.in_time_order(reruns.plan(all_rows(batches), was).rows)
      where_it_is_logged(was.ledger.log, was.ledger.log, correction)
      if rules.place_of(was.ledger.log, correction) is some(place) {
        promises.no_run_repeats_a_success(
          was.ledger.log,
          decided,
          was.ledger.log[place],
          correction,
        )
      }
    }
  }
}

// Running a blank correction again never reverses a credit or booking that's dated at or after its
// first run. That run left the log `first`, which has the correction, and nothing after its
// `--now`.
pub proof fn a_rerun_reverses_nothing_newer(
  log: Path,
  contents: [u8],
  batches: [Batch],
  now: Minute,
  first: [Entry],
  first_now: Minute,
  correction: Event,
  index: Int,
) {
  require first.any(entry => rules.is_about(entry, correction))
  require every entry in first { promises.time_of(entry) <= first_now }
  require not has_typed_time(all_rows(batches), correction)
  claim if decide_rows(log, contents, batches, now) returns (_, summary) {
    if Logbook.read(contents) returns was and first.is_prefix_of(was.ledger.log) {
      added = summary.outcome.entries
      if added.get(index) is some(entry) and rules.decides(entry, correction) {
        every earlier in was.ledger.log + added[..index] {
          if promises.reverses(entry, earlier) { promises.time_of(earlier) < first_now }
        }
      }
    }
  }

  if decide_rows(log, contents, batches, now) returns (_, summary) {
    if Logbook.read(contents) returns was and first.is_prefix_of(was.ledger.log) {
      added = summary.outcome.entries
      if added.get(index) is some(entry) and rules.decides(entry, correction) {
        a_blank_correction_counts_once(log, contents, batches, now, correction)
        a_decided_row_is_typed_or_as_logged(log, contents, batches, now, correction)
        prove rules.is_decided(added, correction)
        where_it_is_logged(first, was.ledger.log, correction)
        prove not was.ledger.log.any(it => rules.makes(it, correction))
        prove promises.time_of(entry) <= first_now
        whole = was.ledger.log + added
        prove rules.holdings_in(whole, entry.student) is not none
        promises.only_the_past_is_reversed(whole, was.ledger.log.size + index)
        prove whole[..was.ledger.log.size + index] == was.ledger.log + added[..index]
      }
    }
  }
}

fn run(log: Path, files: [cli.File], now: Minute) {
  // All the rows that were read are decided in one save, and nothing is announced before it.
  claim never uses files except [files.read, io.update]
  claim io.update.calls.size <= 1
  claim before decide_rows(_, _, given, at) {
    last read_batches returned all and given == all and at == now
  }

  claim before Record.announce(_) { io.update returned _ }
  claim before tell(_) { io.update returned _ }
  claim before print(_) { io.update returned _ }
  claim if succeeds { io.update returned _ }

  batches = read_batches(files, now)
  var summary = Summary {}, is_new_log = false

  // The log is replaced in one step while other runs wait, so a run is saved whole or not at all.
  io.update(log, saved => {
    (contents, decided) = decide_rows(log, saved else [], batches, now)
    (summary, is_new_log) = (decided, saved is none)
    contents
  }) catch io.Error(e) {
    fail Failure.bad_log("couldn't update the log: {e.unquoted()}")
  }

  Summary { outcome, skipped_reruns, balances } = summary
  if is_new_log { tell("started a new log in {log}") }
  for entry in outcome.entries { Record.of(entry).announce() }
  for row in skipped_reruns { tell(report.skipped(row)) }
  if outcome.repeats > 0 {
    tell("skipped {outcome.repeats.with_noun("row", "rows")} that the log already has")
  }

  print(balances)
}

// A run replaces the log in one step, so reading needs no lock.
fn read_logbook(log: Path) -> Logbook {
  contents = io.read(log) catch e {
    fail Failure.bad_log("couldn't read the log: {e.unquoted()}")
  }

  open_logbook(log, contents)
}

fn show_balances(log: Path, now: Minute) {
  book = read_logbook(log)
  check_time(book, now)
  print(report.balances(book.ledger.standings(now)))
}

fn search(log: Path, student: Str) {
  found = read_logbook(log).about(student)
  if found.is_empty() {
    fail Failure.not_found("the log has nothing about {student}")
  }

  print(report.history(found))
}

fn print(text: Str) {
  io.write_stdout(text) catch e { fail Failure.output_lost("output was lost: {e.unquoted()}") }
}

fn tell(message: Str) { Log.line("makeups: {system.unquoted_line(message)}") }

fn stop(exit_code: u8, messages: [Text]) -> u8 {
  for message in messages { tell(message) }
  exit_code
}

fn main() -> u8 {
  options = cli.read<Options>("makeups") catch e { return cli.report(e) }
  log: Path = if options.log is some(file) { file.path() } else { "makeups.jsonl" }
  {
    match options.command {
      :run(files, as_of) => run(log, files, as_of.now)
      :balances(as_of) => show_balances(log, as_of.now)
      :search(student) => search(log, student)
    }
  } catch failure {
    return match failure {
      Failure(:not_found(message)) => stop(1, [message])
      Failure(:bad_input(message)) => stop(2, [message])
      BadBatches(it) => stop(2, it.problems.map(problem => problem.message()))
      Failure(:bad_log(message) | :output_lost(message)) => stop(3, [message])
    }
  }

  0
}
