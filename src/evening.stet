// What a run makes of its batches and the log. This touches no file, so claims can call it.
part rerun_promises, proofs/rerun_promises

import ./batch { BatchRow }
import ./events { Event, Minute }
import ./intake { Batch, all_rows }
import ./ledger { Entry, Ledger, Outcome }
import ./logbook { Logbook }
import ./names
import ./promises
import ./records { Record }
import ./report
import ./reruns { Plan }
import ./rules

pub data Summary {
  outcome: Outcome = Outcome {},

  // The blank corrections to name. They're only some of the skipped rows, which the outcome counts.
  skipped_reruns: List<Event> = [],
  balances: Text = "",
}

// Returns the log's new contents, and what to tell the office once they're saved.
pub fn decide_rows(contents: [u8], batches: [Batch], now: Minute) -> (List<u8>, Summary) {
  claim succeeds
    == (Logbook.read(contents) returns was
      and every record in was.records { record.at <= now }
      and every it in batches { it.problem is none }
      and every row in all_rows(batches) {
        row.problem_if_new() is none or plan_rows(batches, was).logged.has(row)
      })

  // The log then has the old decisions, followed by just those that the rules give these rows. It's
  // a ledger's log, so the next command can read it, and the balances are that ledger's.
  claim if succeeds and Logbook.read(contents) returns was {
    (saved, summary) = result
    planned = plan_rows(batches, was).rows
    expected = rules.log_after(was.ledger.log, events.in_time_order(planned))
    saved.starts_with(contents)
      and logbook.has_lines(saved, expected)
      and was.ledger.log + summary.outcome.entries == expected
      and any school: Ledger {
        school.log == expected and summary.balances == report.balances(school.standings(now))
      }
  }

  claim if succeeds and result.1.outcome.entries.is_empty() { result.0 == contents }

  var book = Logbook.read(contents)
  plan = plan_rows(batches, book)
  intake.check_against_log(batches, plan.logged)
  book.check_time(now)

  outcome = book.ledger.process(plan.rows)
  skipped_reruns = plan.skipped_reruns(outcome.entries)
  balances = report.balances(book.ledger.standings(now))
  saved = logbook.extended(contents, outcome.entries)
  (saved, Summary { outcome, skipped_reruns, balances })
}

// Spells the rows' names as the log does, and then gives each rerun its logged minute.
fn plan_rows(batches: [Batch], book: Logbook) -> Plan {
  proved require logbook.has_entries(book.records, book.ledger.log)

  spec read = batch.in_time_order(all_rows(batches))
  spec meant = names.respelled(read.map(row => row.event), book.records)
  claim reruns.is_planned(result.rows, read, meant, book.ledger.log)
  claim every i, row in read {
    result.logged.has(row) == reruns.is_rerun(row, meant[i], book.ledger.log)
  }

  // A new name is spelled as in its earliest row, whichever batch was named first.
  sorted = batch.in_time_order(all_rows(batches))
  spelled = names.respelled(sorted.map(row => row.event), book.records)
  proof names.equal_rows_stay_equal(spelled, sorted.map(row => row.event), book.records)
  reruns.plan(sorted, spelled, book)
}
