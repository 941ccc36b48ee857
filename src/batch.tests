import ./samples { batch_of, event_of, header, last_tick, noted }

// Fails if the batch has a bad row.
fn parse(text: Str, now: Minute) -> List<BatchRow> {
  (rows, problem) = read(text, now)
  if problem is some(bad) { fail bad }
  rows
}

// Reads a batch whose rows all give their times.
fn parse_typed(text: Str, now: Minute) -> List<Event> {
  rows = parse(text, now)
  expect not rows.any(row => row.has_blank_time)
  rows.map(row => row.event)
}

test "each kind of row is read" {
  expect parse_typed("{header}cancel,ann,a,1,2,3\nmakeup,bo,m,4,,\nexpire,cy,,5,,\n", 5) == [
    Event {
      student: "ann",
      action: :cancel(Cancellation { lesson: "a", at: 1, starts: 2, expires: 3 }),
    },
    Event { student: "bo", action: :book(Booking { lesson: "m", at: 4 }) },
    Event { student: "cy", action: :expire(5) },
  ]

  expect parse_typed(header, 0) == []
}

test "every good row is read, in order and even if it's repeated" (drawn: List<samples.Row>) {
  rows = drawn.map(event_of)
  expect parse_typed(batch_of(rows + rows.reversed()), last_tick) == rows + rows.reversed()
}

test "the largest times are read" {
  last = Int.max_value()
  cancellation = Cancellation { lesson: "a", at: last - 1, starts: last, expires: last }
  rows: List<Event> = [
    Event { student: "ann", action: :cancel(cancellation) },
    Event { student: "ann", action: :expire(last) },
  ]
  expect parse_typed(batch_of(rows), last) == rows
}

test "a spreadsheet's file is read" {
  text = "\u{feff}Note,At, Student ,Event,Lesson,Starts,Expires\r\n"
    + "ill, 4 ,\"Ngô, Bảo\u{a0}\",makeup,m,,\r\n,,,,,,\r\n"
  expect parse_typed(text, 4)
    == [Event { student: "Ngô, Bảo", action: :book(Booking { lesson: "m", at: 4 }) }]
}

test "a blank row is ignored, wherever it is and however many cells it has" {
  blank = each("", "  ", "\t", ",", ",,,,,", " ,,,,,,,")
  expect parse_typed("{blank}\n{header}{blank}\nexpire,cy,,5,,\n{blank}", 5)
    == [Event { student: "cy", action: :expire(5) }]
  expect parse("{header}{blank}\nexpire,cy,,6,,", 5) fails BadRow { line: 3, .. }
}

test "extra columns are ignored even if they share a name, but ours can't be repeated" {
  expect parse_typed("note,Note,,,{header}a,b,c,d,expire,cy,,5,,", 5)
    == [Event { student: "cy", action: :expire(5) }]
  expect parse("{each("at", " AT")},{header}4,expire,cy,,5,,", 5) fails BadRow {
    line: 1,
    problem: "two columns have the same name",
  }
}

test "a header that lacks a column is refused" {
  column = each("event", "student", "lesson", "at", "starts", "expires")
  expect parse(header.replace(column, "other"), 9) fails BadRow { line: 1, problem }
    and problem == "the header has no column called {column}"
}

test "a file without the header isn't taken for an empty batch" {
  expect parse(each("", "cancel,ann,a,1,2,3\n"), 9) fails BadRow { line: 1, .. }
}

test "a bad row is reported with its line" {
  (row, problem) = each(
    ("skip,ann,a,1,,", "event must be cancel, makeup or expire, or else award, refund or revoke"),
    ("makeup, ,m,1,,", "student is empty"),
    ("makeup,ann,,1,,", "lesson is empty"),
    ("makeup,\u{200b},m,1,,", "student is empty"),
    ("makeup,ann,\u{feff} \u{ad},1,,", "lesson is empty"),
    ("makeup,\"a\tn\",m,1,,", "student has a control character"),
    ("cancel,ann,,1,2000,3", "lesson is empty"),
    ("cancel,ann,\u{1b}[2J,1,2000,3", "lesson has a control character"),
    ("makeup,ann,\u{202e}m,1,,", "lesson has a control character"),
    ("makeup,ann\u{200e},m,1,,", "student has a control character"),
    ("makeup,\u{200f}ann,m,1,,", "student has a control character"),
    ("makeup,ann,m,1.5,,", "at must be a whole number of minutes, from 0 up"),
    ("makeup,ann,m,-1,,", "at must be a whole number of minutes, from 0 up"),
    ("makeup,ann,m,9223372036854775808,,", "at must be a whole number of minutes, from 0 up"),
    ("makeup,ann,m,1,,7", "expires must be empty when the event is makeup"),
    ("makeup,ann,m,1,-1,", "starts must be a whole number of minutes, from 0 up"),
    ("makeup,ann,m,1,7,7", "expires must be empty when the event is makeup"),
    ("cancel,ann,a,1,2000,", "expires must be a whole number of minutes, from 0 up"),
    ("cancel,ann,a,1,,3", "starts must be a whole number of minutes, from 0 up"),
    ("cancel,ann,a,3,2000,3", "expires must be later than at"),
    ("expire,ann,a,1,,", "lesson must be empty when the event is expire"),
    ("expire,ann,,1,7,", "starts must be empty when the event is expire"),
    ("expire,ann,,1,,7", "expires must be empty when the event is expire"),
    ("expire,ann,,10,,", "at is later than --now"),
  )

  expect parse("{header}expire,ann,,1,,\n{row}\n", 9) fails BadRow { line: 3, problem: found }
    and found == problem
}

test "a row that's cut short is refused" {
  expect parse("{header}cancel,ann,a,1,2", 9) fails BadRow { line: 2, .. }
}

test "a row with a cell too many is refused, since a number may have been split" {
  expect parse("{header}cancel,ann,a,1,2000,9,000", 9) fails BadRow {
    line: 2,
    problem: "a row has a different number of cells than the header",
  }
}

test "damaged input is read or refused, and never panics" (position: u16, new_byte: u8?) {
  var input = copy "{header}cancel,\"ann\",a,1,2,3\nmakeup,bo,m,4,,\nexpire,cy,,5,,\n".bytes
  index = Int(position) % input.size
  if new_byte is some(byte) { input[index] = byte } else { input.truncate(index) }
  rows = parse(input.utf8_lossy(), 5) catch _ { return }
  expect rows.all(row => row.event.action.at() <= 5 and not row.event.student.is_empty())
}

const corrections: List<Text> = ["award,ann,a,1,2,3", "refund,ann,m,1,,", "revoke,ann,a,1,2,"]

test "a note is trimmed, and other rows ignore it" {
  cancellation = Cancellation { lesson: "a", at: 1, starts: 2, expires: 3 }
  expect parse_typed("{noted}award,ann,a,1,2,3,\" ill, so\u{a0}\"\ncancel,ann,a,1,2,3,\u{1b}", 9)
    == [
      Event { student: "ann", action: :award(cancellation, "ill, so") },
      Event { student: "ann", action: :cancel(cancellation) },
    ]
}

test "a correction needs one note that can be read" {
  (headings, cells, problem) = each(
    ("", "", "a correction needs a column called note"),
    (",note, Note", ",ill,ill", "a correction needs just one column called note"),
    (",note", ",", "note is empty"),
    (",note", ", \u{200b}", "note is empty"),
    (",note", ",\"very\till\"", "note has a control character"),
  )

  row = corrections[each(0..corrections.size)]
  expect parse("{header.trim()}{headings}\nexpire,ann,,1,,{cells}\n{row}{cells}", 9) fails BadRow {
    problem: found,
    ..,
  } and found == problem
}

test "a correction's other cells are checked too" {
  (row, problem) = each(
    ("award,ann,,1,2,3", "lesson is empty"),
    ("award,ann,a,1,,3", "starts must be a whole number of minutes, from 0 up"),
    ("award,ann,a,3,2,3", "expires must be later than at"),
    ("award,ann,a,10,2,30", "at is later than --now"),
    ("refund,ann,,1,,", "lesson is empty"),
    ("refund,ann,m,1,,7", "expires must be empty when the event is refund"),
    ("revoke,ann,,1,2,", "lesson is empty"),
    ("revoke,ann,a,1,,", "starts must be a whole number of minutes, from 0 up"),
    ("revoke,ann,a,1,2,3", "expires must be empty when the event is revoke"),
  )

  expect parse("{noted}{row},ill", 9) fails BadRow { line: 2, problem: found } and found == problem
}

test "the office's rows may leave the time blank, which stands for now" {
  blank = each("", "  ", "\t", "\u{a0}")
  now = each(0, 7, Int.max_value() - 1)
  rows = "{noted}award,ann,a,AT,2,{now + 1},ill\nrefund,ann,m,AT,,,ill\n"
    + "revoke,ann,a,AT,2,,ill\nexpire,ann,,AT,,,\n"
  expect parse(rows.replace("AT", blank), now)
    == parse(rows.replace("AT", "{now}"), now).map(row => BatchRow { ..row, has_blank_time: true })
}

test "no other row may leave the time blank" {
  blank = each("", "  ")
  row = each("cancel,ann,a,{blank},2000,9000", "makeup,ann,m,{blank},,", "skip,ann,a,{blank},,")
  expect parse("{noted}{row},ill", 9) fails BadRow {
    line: 2,
    problem: "at must be a whole number of minutes, from 0 up",
  }
}

test "a row with a blank time is checked like any other" {
  (row, problem) = each(
    ("award,ann,a,,,10,ill", "starts must be a whole number of minutes, from 0 up"),
    ("refund,ann,m,,,,", "note is empty"),
    ("expire,,,,,,", "student is empty"),
    ("expire,ann,,,9,,", "starts must be empty when the event is expire"),
    ("expire,ann,,now,,,", "at must be a whole number of minutes, from 0 up"),
  )

  expect parse("{noted}{row}", 9) fails BadRow { line: 2, problem: found } and found == problem
}

// What a teacher might type in a column that's ignored.
table Remark | cell: Str     | has_stray_quote: Bool {
  nothing    | ""            | false
  plain      | "ill"         | false
  quoted     | "\"ill, so\"" | false
  ditto      | "\""          | true
  opened     | "\"ill"       | true
  closed     | "ill\""       | true
}

test "each line is read as a row of its own, or else the batch is refused" (
  heading: Remark,
  drawn: List<(samples.Row, Remark)>,
  is_first_column: Bool,
  has_cr: Bool,
) {
  // A long batch seldom has its stray quotes in pairs, so each of its beginnings is tried too.
  for size in 0..=drawn.size {
    rows = drawn[..size].map(((row, _)) => event_of(row))
    remarks = [heading] + drawn[..size].map(((_, remark)) => remark)
    var text = ""
    for index, line in batch_of(rows).lines() {
      cell = remarks[index].cell
      text.add(if is_first_column { "{cell},{line}" } else { "{line},{cell}" })
      text.add(if has_cr { "\r\n" } else { "\n" })
    }

    if remarks.any(remark => remark.has_stray_quote) {
      expect parse(text, last_tick) fails BadRow { .. }
    } else {
      expect parse_typed(text, last_tick) == rows
    }
  }
}

test "a line break in any cell is reported at the line where its row begins" {
  var cells: List<Text> = ["award", "ann", "a", "1", "2", "3", "ill", "ignored"]
  index = each(0..cells.size)
  line_break = each("\n", "\r\n", "\r")
  cells[index] = "\"{cells[index]}{line_break}{each("", "more")}\""
  expect parse("{noted.trim()},other\n\n{cells.join(",")}\n", 9) fails BadRow { line: 3, problem }
    and problem == "a cell has a line break; look for a stray quote"
}

test "a blank row is ignored even if it has a line break" {
  expect parse_typed("{header},\" \n\",,,,\nexpire,cy,,5,,", 5)
    == [Event { student: "cy", action: :expire(5) }]
}

test "a heading may be wrapped" {
  (first, last) = each(("\"kind of\nmakeup\"", "b"), ("a", "\"kind of\nmakeup\""))
  expect parse_typed("{first},{header.trim()},{last}\n,expire,cy,,5,,,", 5)
    == [Event { student: "cy", action: :expire(5) }]
  expect parse_typed("{header.trim()},\"room\nnumber\",a,b,c,d,e\n", 5) == []
}

test "a stray quote in the header can't swallow a row" {
  text = each(
    "{header.trim()},\"\ncancel,ann,a,1,2,3,\"\ncancel,bo,b,1,2,3,\n",
    "teacher,{header.trim()},\"\n\",cancel,ann,a,1,2,3,\n",
  )

  expect parse(text, 9) fails BadRow { line: 1, problem }
    and problem == "a cell has a line break; look for a stray quote"
}

test "a line inside the header is only taken for a row if it names an event" {
  hiding = "{header.trim()},\"\nEVENT,ann,a,1,2,3,\"\n"
  event = each("cancel", "makeup", "expire", "award", "refund", "revoke")
  expect parse(hiding.replace("EVENT", event), 9) fails BadRow { line: 1, .. }
  expect parse(hiding.replace("EVENT", "cancle"), 9) == []
}
