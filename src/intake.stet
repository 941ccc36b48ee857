// Reads a run's batches, and finds the problems that stop it. One bad batch stops them all, since a
// cancellation that's left out could cost its student a makeup in another batch.
//
// The first problem in each batch is reported. That usually happens before the log is opened, so it
// doesn't matter what state the log is in. But if any row is bad only when it's new, it takes the
// log to tell which problem is first, so all the batches wait for `check_against_log`.
import cli
import cores
import io
import ./batch { BadRow, BatchRow }
import ./events { Minute }

pub type Problem = unreadable(message: Text) | bad_row(file: Text, BadRow)

pub data BadBatches { problems: List<Problem> }

// A file's rows, as far as the first problem that reading it found.
pub data Batch { file: Text, rows: List<BatchRow> = [], problem: Problem? = none }

// Reads the files at the same time. Fails if they have problems, unless the log is needed.
pub fn read_batches(files: [cli.File], now: Minute) -> List<Batch> {
  batches = cores.map(files, file => read_batch(file, now))
  needs_log = batches.any(it => it.rows.any(row => row.problem_if_new() is not none))
  if not needs_log { stop_for(batches.filter_map(it => it.problem)) }
  batches
}

// `logged` has the rows that aren't new, since the log has their corrections.
pub fn check_against_log(batches: [Batch], logged: Set<BatchRow>) {
  claim succeeds == every it in batches {
    it.problem is none and every row in it.rows { row.problem_if_new() is none or logged.has(row) }
  }

  stop_for(batches.filter_map(it => it.first_problem(logged)))
}

fn Batch.first_problem(self, logged: Set<BatchRow>) -> Problem? {
  for row in @rows {
    if row.problem_if_new() is some(bad) and not logged.has(row) { return :bad_row(@file, bad) }
  }

  @problem
}

fn stop_for(take problems: List<Problem>) {
  if not problems.is_empty() { fail BadBatches { problems } }
}

pub fn Problem.message(self) -> Text {
  match self {
    :unreadable(message) => message
    :bad_row(file, bad) => "{file}:{bad.line}: {bad.problem}"
  }
}

fn read_batch(file: cli.File, now: Minute) -> Batch {
  name = file.text()
  text = io.read_text(file.path()) catch e {
    return Batch { file: name, problem: :unreadable("{e.unquoted()}") }
  }

  (rows, bad_row) = batch.read(text, now)
  Batch { file: name, rows, problem: bad_row.map(bad => Problem.bad_row(name, bad)) }
}

pub fn all_rows(batches: [Batch]) -> List<BatchRow> {
  claim every row: BatchRow {
    result.has(row) == any it in batches { it.rows.has(row) }
  }

  batches.flat_map(it => it.rows)
}
