import cli
import cores
import io
import system
import ./batch
import ./events { Event, Minute }
import ./ledger { Ledger }
import ./records { Record }
import ./report

// Keeps a music school's makeup credits.
data Options { command: Command }

type Command =
  | run(batches: Batches, AsOf)  // decide the rows of these CSV files, and print the balances

type Batches = List<cli.File> where it.size > 0

data AsOf {
  now: Minute,  // the current time, in whole minutes
}

Options is cli.Cli { command as "COMMAND" }
AsOf is cli.Cli { now as "--now MINUTE" }

// Each message is a line for the user.
type Failure = bad_input(messages: List<Text>) | output_lost(message: Text)

type BatchResult = rows(List<Event>) | problem(Text)

fn read_batch(file: cli.File, now: Minute) -> BatchResult {
  text = io.read_text(file.path()) catch e { return :problem("{e.unquoted()}") }
  :rows(batch.parse(text, now) catch e { return :problem("{file.text()}:{e.line}: {e.problem}") })
}

// Reads the batches at the same time. One bad batch stops them all, since a cancellation that's
// left out could cost its student a makeup in another batch.
fn read_batches(files: [cli.File], now: Minute) -> List<Event> {
  var rows = List<Event>(), problems = List<Text>()
  for result in take cores.map(files, file => read_batch(file, now)) {
    match take result {
      :rows(more) => rows.append(more)
      :problem(problem) => problems.push(problem)
    }
  }

  if not problems.is_empty() { fail Failure.bad_input(problems) }
  rows
}

fn run(files: [cli.File], now: Minute) {
  rows = read_batches(files, now)
  var school = Ledger.new()
  for entry in school.process(rows).entries { Record.of(entry).announce() }
  print(report.balances(school.standings(now)))
}

fn print(text: Str) {
  io.write_stdout(text) catch e { fail Failure.output_lost("output was lost: {e.unquoted()}") }
}

fn tell(message: Str) { Log.line("makeups: {system.unquoted_line(message)}") }

fn main() -> u8 {
  options = cli.read<Options>("makeups") catch e { return cli.report(e) }
  {
    match options.command {
      :run(batches, as_of) => run(batches, as_of.now)
    }
  } catch failure {
    match failure {
      :bad_input(messages) => {
        for message in messages { tell(message) }
        return 2
      }
      :output_lost(message) => {
        tell(message)
        return 3
      }
    }
  }

  0
}
