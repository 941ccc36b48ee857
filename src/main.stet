import cli
import io
import system
import ./evening { Summary, decide_rows }
import ./events { Minute }
import ./intake { BadBatches, read_batches }
import ./logbook { Damaged, Logbook, TooEarly }
import ./records { Record }
import ./report

// Only `run` changes a file.
claim never uses files except [files.read, run]

// Keeps a music school's makeup credits.
data Options {
  log: cli.File?,  // the log of decisions, which is makeups.jsonl unless you name another
  command: Command,
}

type Command =
  | run(batches: FileNames, AsOf)  // decide the rows of these CSV files, and print the balances
  | balances(AsOf)                 // print every student's balance
  | search(student: Text)          // print every decision about a student, with its reason

type FileNames = List<cli.File> where it.size > 0

data AsOf {
  now: Minute,  // the current time, in whole minutes
}

Options is cli.Cli { log as "--log FILE", command as "COMMAND" }
AsOf is cli.Cli { now as "--now MINUTE" }

// Each message is a line for the user.
type Failure = not_found(message: Text) | bad_log(message: Text) | output_lost(message: Text)

fn run(log: Path, files: [cli.File], now: Minute) {
  // All the rows that were read are decided in one save, and nothing is announced before it.
  claim never uses files except [files.read, io.update]
  claim io.update.calls.size <= 1
  claim before decide_rows(_, given, at) {
    last read_batches returned all and given == all and at == now
  }

  claim before Record.announce(_) { io.update returned _ }
  claim before tell(_) { io.update returned _ }
  claim before print(_) { io.update returned _ }
  claim if succeeds { io.update returned _ }

  batches = read_batches(files, now)
  var summary = Summary {}, is_new_log = false

  // The log is replaced in one step while other runs wait, so a run is saved whole or not at all.
  io.update(log, saved => {
    (contents, decided) = decide_rows(saved else [], batches, now)
    (summary, is_new_log) = (decided, saved is none)
    contents
  }) catch io.Error(e) {
    fail Failure.bad_log("couldn't update the log: {e.unquoted()}")
  }

  Summary { outcome, skipped_reruns, balances } = summary
  if is_new_log { tell("started a new log in {log}") }
  for entry in outcome.entries { Record.of(entry).announce() }
  for row in skipped_reruns { tell(report.skipped(row)) }
  if outcome.repeats > 0 {
    tell("skipped {outcome.repeats.with_noun("row", "rows")} that the log already has")
  }

  print(balances)
}

// A run replaces the log in one step, so reading needs no lock.
fn read_logbook(log: Path) -> Logbook {
  contents = io.read(log) catch e {
    fail Failure.bad_log("couldn't read the log: {e.unquoted()}")
  }

  Logbook.read(contents)
}

fn show_balances(log: Path, now: Minute) {
  book = read_logbook(log)
  book.check_time(now)
  print(report.balances(book.ledger.standings(now)))
}

fn search(log: Path, student: Str) {
  found = read_logbook(log).about(student)
  if found.is_empty() {
    fail Failure.not_found("the log has nothing about {student}")
  }

  print(report.history(found))
}

fn print(text: Str) {
  io.write_stdout(text) catch e { fail Failure.output_lost("output was lost: {e.unquoted()}") }
}

fn tell(message: Str) { Log.line("makeups: {system.unquoted_line(message)}") }

fn stop(exit_code: u8, messages: [Text]) -> u8 {
  for message in messages { tell(message) }
  exit_code
}

fn main() -> u8 {
  options = cli.read<Options>("makeups") catch e { return cli.report(e) }
  log: Path = if options.log is some(file) { file.path() } else { "makeups.jsonl" }
  {
    match options.command {
      :run(files, as_of) => run(log, files, as_of.now)
      :balances(as_of) => show_balances(log, as_of.now)
      :search(student) => search(log, student)
    }
  } catch failure {
    return match failure {
      Failure(:not_found(message)) => stop(1, [message])
      TooEarly(it) =>
        stop(2, ["--now is earlier than the log, which goes up to minute {it.latest}"])
      BadBatches(it) => stop(2, it.problems.map(problem => problem.message()))
      Damaged(it) => stop(3, ["{log}:{it.line}: damaged log: {it.problem}"])
      Failure(:bad_log(message) | :output_lost(message)) => stop(3, [message])
    }
  }

  0
}
