// Reads a teacher's batch, which is CSV.
import csv
import unicode
import ./events { Action, Booking, Cancellation, Event, Minute }

const columns = ["event", "student", "lesson", "at", "starts", "expires"]

pub data BadRow { line: Int, problem: Text }

// Fails at the first row that's malformed or is later than `now`.
pub fn parse(text: Str, now: Minute) -> List<Event> {
  read_rows(text, now) catch csv.ParseError(e) {
    fail BadRow { line: e.line, problem: "{e.kind.message()}" }
  }
}

fn read_rows(text: Str, now: Minute) -> List<Event> {
  var reader = csv.named_reader(text, ','), rows = List<Event>()
  reader.rename_columns(name => name.trim().lower_ascii())
  for column in columns {
    if not reader.names.has(column) {
      fail BadRow { line: 1, problem: "the header has no column called {column}" }
    }
  }

  while reader.next() {
    if reader.row.all(cell => cell.is_blank()) { continue }  // Spreadsheets save such rows.
    event = Event { student: name(reader, "student"), action: action(reader) }

    // A mistyped time in the future would write off credits that are still good.
    if event.action.at() > now { fail bad_row(reader, "at is later than --now") }
    rows.push(event)
  }

  rows
}

fn action(row: csv.Reader) -> Action {
  at = minute(row, "at")
  match cell(row, "event") {
    "cancel" => {
      lesson = name(row, "lesson")
      (starts, expires) = (minute(row, "starts"), minute(row, "expires"))
      if expires <= at { fail bad_row(row, "expires must be later than at") }
      :cancel(Cancellation { lesson, at, starts, expires })
    }
    "makeup" => {
      check_empty(row, ["starts", "expires"])
      :book(Booking { lesson: name(row, "lesson"), at })
    }
    "expire" => {
      check_empty(row, ["lesson", "starts", "expires"])
      :expire(at)
    }
    else => fail bad_row(row, "event must be cancel, makeup or expire")
  }
}

fn cell(row: csv.Reader, column: Str) -> Str {
  unicode.trim(row.get(column) else panic("the header has every column"))
}

fn name(row: csv.Reader, column: Str) -> Text {
  text = cell(row, column)
  if text.is_empty() { fail bad_row(row, "{column} is empty") }
  if text.chars.any(char => char.is_unsafe_to_print()) {
    fail bad_row(row, "{column} has a control character")
  }

  text
}

fn minute(row: csv.Reader, column: Str) -> Minute {
  if cell(row, column).to_int() is some(number) and Minute.of(number) is some(time) { return time }
  fail bad_row(row, "{column} must be a whole number of minutes, from 0 up")
}

// A value that would be ignored means that the teacher expects something that won't happen.
fn check_empty(row: csv.Reader, unused: [Str]) {
  for column in unused {
    if not cell(row, column).is_empty() {
      fail bad_row(row, "{column} must be empty when the event is {cell(row, "event")}")
    }
  }
}

fn bad_row(row: csv.Reader, problem: Str) -> BadRow { BadRow { line: row.line, problem } }
