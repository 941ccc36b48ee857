// Reads a teacher's batch, which is CSV.
import csv
import unicode
import ./events { Action, Booking, Cancellation, Event, Minute, Revocation }
import ./names
import ./rules

const columns = ["event", "student", "lesson", "at", "starts", "expires"]
const early_expiry = "expires must be later than at"
const stray_quote = "a cell has a line break; look for a stray quote"

// What the `event` column may say.
type Kind = cancel | makeup | expire | award | refund | revoke

pub data BadRow { line: Int, problem: Text }

// If the row left its time blank, the event has the run's.
pub data BatchRow { line: Int, event: Event, has_blank_time: Bool }

pub fn in_time_order(take rows: List<BatchRow>) -> List<BatchRow> {
  claim is_permutation(result, old rows)
  claim events.is_in_order(result.map(row => row.event))

  rows.sort_by(row => row.event.order())
  rows
}

// A row as the file has it, before its cells are understood.
data RawRow { line: Int, header: [Text], cells: [Text] }

// Returns the rows above the first that's malformed or is later than `now`, and that one's problem.
pub fn read(text: Str, now: Minute) -> (List<BatchRow>, BadRow?) {
  claim every row in result.0 { is_checked(row, now) }

  var rows = List<BatchRow>()
  read_rows(text, now, edit rows) catch e {
    bad = match e {
      BadRow(it) => it
      csv.ParseError(it) => BadRow { line: it.line, problem: "{it.kind.message()}" }
    }

    return (rows, bad)
  }

  (rows, none)
}

pub spec fn is_checked(row: BatchRow, now: Minute) -> Bool {
  if row.has_blank_time {
    row.event.action.at() == now and row.event.action is not :cancel(_) | :book(_)
  } else {
    row.event.action.at() <= now and rules.expires_later(row.event)
  }
}

fn read_rows(text: Str, now: Minute, edit rows: List<BatchRow>) {
  // A named reader would refuse a short blank row, and two extra columns with the same name.
  var reader = csv.reader(text, ',')
  header = read_header(edit reader)
  while next_row(edit reader) {
    row = RawRow { line: reader.line, header, cells: reader.row }

    // CSV takes all that's between two quotes for one cell, even other students' rows.
    if row.cells.any(cell => cell.has('\n') or cell.has('\r')) { fail bad_row(row, stray_quote) }
    if row.cells.size != header.size {
      fail bad_row(row, "a row has a different number of cells than the header")
    }

    event = Event { student: visible_text(row, "student"), action: action(row, now) }

    // A mistyped time in the future would write off credits that are still good.
    if event.action.at() > now { fail bad_row(row, "at is later than --now") }
    rows.push(BatchRow { line: row.line, event, has_blank_time: is_for_now(row) })
  }
}

fn read_header(edit reader: csv.Reader) -> List<Text> {
  if not next_row(edit reader) { fail BadRow { line: 1, problem: "there's no header" } }
  header = reader.row.map(heading => heading.trim().lower_ascii())
  for column in columns {
    match header.count(heading => heading == column) {
      0 => fail BadRow { line: reader.line, problem: "the header has no column called {column}" }
      1 => {}
      else => fail BadRow { line: reader.line, problem: "two columns have the same name" }
    }
  }

  // A line that begins in an earlier heading goes on to name one of our columns, so it's only the
  // rest of the header. But a line that begins in the last of them, or after it, may be a row.
  last_column = header.find_last_where(heading => columns.has(heading)) else panic("each was found")
  if has_hidden_row(reader.row[last_column..]) {
    fail BadRow { line: reader.line, problem: stray_quote }
  }

  header
}

// Whether a line break in these headings is followed by a row, and not by the rest of a heading.
fn has_hidden_row(headings: [Text]) -> Bool {
  text = headings.join(",")
  (_, some(later_lines)) = text.cut('\n') else return false
  later_lines.split('\n').any(line => looks_like_a_row(line))
}

fn looks_like_a_row(line: Str) -> Bool {
  cells = line.split(',').map(cell => unicode.trim(cell))
  cells.size >= columns.size and cells.any(cell => Kind.from_name(cell) is not none)
}

// Moves to the next row that isn't blank, or returns false. Spreadsheets save blank ones.
fn next_row(edit reader: csv.Reader) -> Bool {
  while reader.next() {
    if not reader.row.all(cell => cell.is_blank()) { return true }
  }

  false
}

// Only the office's rows may leave their time blank. A student's notice is never guessed.
fn is_for_now(row: RawRow) -> Bool {
  cell(row, "at").is_empty()
    and Kind.from_name(cell(row, "event")) is some(:award | :refund | :revoke | :expire)
}

fn action(row: RawRow, now: Minute) -> Action {
  // A row has the time that was typed, and only the office's can do without one.
  claim if succeeds {
    if cell(row, "at").is_empty() {
      result.at() == now and result is not :cancel(_) | :book(_)
    } else {
      cell(row, "at").to_int() == result.at()
    }
  }

  at = if is_for_now(row) { now } else { minute(row, "at") }
  unknown = "event must be cancel, makeup or expire, or else award, refund or revoke"
  kind = Kind.from_name(cell(row, "event")) else fail bad_row(row, unknown)
  match kind {
    :cancel => :cancel(cancellation(row, at))
    :award => :award(cancellation(row, at), note(row))
    :makeup => :book(booking(row, at))
    :refund => :refund(booking(row, at), note(row))
    :revoke => {
      check_empty(row, ["expires"])
      lesson = visible_text(row, "lesson")
      :revoke(Revocation { lesson, at, starts: minute(row, "starts") }, note(row))
    }
    :expire => {
      check_empty(row, ["lesson", "starts", "expires"])
      :expire(at)
    }
  }
}

fn cancellation(row: RawRow, at: Minute) -> Cancellation {
  lesson = visible_text(row, "lesson")
  (starts, expires) = (minute(row, "starts"), minute(row, "expires"))

  // A blank award's time isn't known yet, so `problem_if_new` checks its expiry.
  if expires <= at and not is_for_now(row) { fail bad_row(row, early_expiry) }
  Cancellation { lesson, at, starts, expires }
}

// What's wrong with the row unless the log has it. A new blank award is made at `--now`, so it has
// to expire after that. One that the log has keeps its logged minute, and was checked at the time.
pub fn BatchRow.problem_if_new(self) -> BadRow? {
  has_expired = @has_blank_time and @event.action is :award(it, _) and it.expires <= it.at
  if has_expired { BadRow { line: @line, problem: early_expiry } } else { none }
}

fn booking(row: RawRow, at: Minute) -> Booking {
  check_empty(row, ["expires"])
  lesson = visible_text(row, "lesson")
  starts: Minute? = if cell(row, "starts").is_empty() { none } else { minute(row, "starts") }
  Booking { lesson, at, starts }
}

// Only a correction needs this column, so the header may have any number of them until one comes.
fn note(row: RawRow) -> Text {
  match row.header.count(heading => heading == "note") {
    0 => fail bad_row(row, "a correction needs a column called note")
    1 => visible_text(row, "note")
    else => fail bad_row(row, "a correction needs just one column called note")
  }
}

fn cell(row: RawRow, column: Str) -> Str {
  index =
    row.header.find_where(heading => heading == column) else panic("the header has every column")
  unicode.trim(row.cells[index])
}

// Reads a name or a note.
fn visible_text(row: RawRow, column: Str) -> Text {
  text = cell(row, column)
  if names.key(text).is_empty() { fail bad_row(row, "{column} is empty") }
  if text.chars.any(char => char.is_unsafe_to_print()) {
    fail bad_row(row, "{column} has a control character")
  }

  text
}

fn minute(row: RawRow, column: Str) -> Minute {
  if cell(row, column).to_int() is some(number) and Minute.of(number) is some(time) { return time }
  fail bad_row(row, "{column} must be a whole number of minutes, from 0 up")
}

// A value that would be ignored means that the teacher expects something that won't happen.
fn check_empty(row: RawRow, unused: [Str]) {
  for column in unused {
    if not cell(row, column).is_empty() {
      fail bad_row(row, "{column} must be empty when the event is {cell(row, "event")}")
    }
  }
}

fn bad_row(row: RawRow, problem: Str) -> BadRow { BadRow { line: row.line, problem } }
