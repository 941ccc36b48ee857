import ./events
import ./samples { Row, event_of, events_of }

// Logs that were saved in this form have to stay readable.
const saved = """
  \{"student":"ann","lesson":"a","at":0,"decision":"granted","reason":"enough_notice","starts":1440,"expires":4}
  \{"student":"ann","lesson":"b","at":0,"decision":"granted","reason":"enough_notice","starts":1440,"expires":3}
  \{"student":"ann","lesson":"c","at":1,"decision":"spent","reason":"earliest_expiry","credit":"b","credit_starts":1440}
  \{"student":"bo","lesson":"d","at":2,"decision":"refused","reason":"no_credit"}
  \{"student":"ann","lesson":"a","at":4,"decision":"expired","reason":"overdue","starts":1440}

  """

// The same, from when a lesson was known by its name alone.
const older =
  saved.replace(`,"credit_starts":1440`, "").replace(`"overdue","starts":1440`, `"overdue"`)

test "decisions are saved as JSON lines" {
  rows: List<Row> = [
    :cancel(:ann, :a, 0, 1440, 4),
    :cancel(:ann, :b, 0, 1440, 3),
    :book(:ann, :c, 1, none),
    :book(:bo, :d, 2, none),
    :expire(:ann, 4),
  ]

  var school = Ledger.new()
  expect extended([], school.process(rows.map(event_of)).entries).utf8() == saved
}

test "a makeup's line keeps its start, whether it's paid or refused" {
  rows: List<Row> = [:cancel(:ann, :a, 0, 1440, 4), :book(:ann, :b, 1, 0), :book(:ann, :b, 1, 1)]
  var school = Ledger.new()
  expect extended([], school.process(rows.map(event_of)).entries[1..]).utf8() == """
    \{"student":"ann","lesson":"b","at":1,"decision":"spent","reason":"earliest_expiry","starts":0,"credit":"a","credit_starts":1440}
    \{"student":"ann","lesson":"b","at":1,"decision":"refused","reason":"no_credit","starts":1}

    """
}

test "an older log gives the same accounts" {
  expect older != saved
    and Logbook.read(older).ledger.accounts == Logbook.read(saved).ledger.accounts
}

test "the ledger that's read from a log is the one that wrote it" (
  evenings: [List<Row>; 3],
  is_crowded: Bool,
) {
  var school = Ledger.new(), contents = List<u8>()
  for evening in [0, 1, 2, 0, 1] {
    contents = extended(contents, school.process(events_of(evenings[evening], is_crowded)).entries)
    restored = Logbook.read(contents).ledger
    expect restored.accounts == school.accounts and restored.decided == school.decided
  }
}

test "any name is read back as it was written" (student: Text, lesson: Text) {
  entry = Entry { student, decision: :not_spent(events.Booking { lesson, at: 0 }, :no_credit) }
  expect Logbook.read(extended([], [entry])).records == [Record.of(entry)]
}

test "a log that was edited into nonsense is refused at that line" {
  (before, after, bad_line) = each(
    (`"lesson":"b"`, `"lesson":"a"`, 2),  // a lesson is credited twice
    (`"credit":"b"`, `"credit":"z"`, 3),  // a credit that was never granted is spent
    (`"at":1,`, `"at":3,`, 3),            // a credit is spent at its expiry
    (`,"credit":"b"`, "", 3),
    (`"refused"`, `"granted"`, 4),
    (`"at":2,`, `"at":2,"note":1,`, 4),
    (`"at":2,`, `"at":2,"note":"ill",`, 4),
    (`"at":4,`, `"at":3,`, 5),                          // a credit is written off early
    (`"lesson":"a","at":4`, `"lesson":"b","at":4`, 5),  // a spent credit is written off
  )

  log = each(saved, older)
  expect Logbook.read(log.replace(before, after)) fails Damaged { line, .. } and line == bad_line
  expect Logbook.read(log.trim_suffix("\n")) fails Damaged { line: 5, .. }
}

test "a credit from a lesson with another start can't be spent or written off" {
  (field, bad_line) = each((`"credit_starts"`, 3), (`"overdue","starts"`, 5))
  expect Logbook.read(saved.replace("{field}:1440", "{field}:1441")) fails Damaged { line, .. }
    and line == bad_line
}

test "a row's refusal may come before its success, but not after it" {
  refusal = `{"student":"ann","lesson":"c","at":1,"decision":"refused","reason":"no_credit"}`
  expect Logbook.read("{refusal}\n{saved}").records.size == 6
  expect Logbook.read("{saved}{refusal}\n") fails Damaged { line: 6, .. }
}

test "a written-off credit can be spent once, by a line that says it was booked in time" {
  log = each(saved, older)
  spend = """
    \{"student":"ann","lesson":"d","at":3,"decision":"spent","reason":"booked_in_time","credit":"a","credit_starts":1440}

    """
  var school = Logbook.read(log).ledger
  expect extended([], school.process([event_of(:book(:ann, :d, 3, none))]).entries).utf8() == spend
  expect Logbook.read(log + spend).ledger.accounts == school.accounts

  expect Logbook.read(log + spend.replace("booked_in_time", "earliest_expiry")) fails Damaged {
    line: 6,
    ..,
  }

  expect Logbook.read(log + spend.replace(`"at":3`, `"at":4`)) fails Damaged { line: 6, .. }
  expect Logbook.read(log + spend + spend.replace(`"d"`, `"e"`)) fails Damaged { line: 7, .. }
  expect Logbook.read("{log}{spend}{log.lines()[4]}\n") fails Damaged { line: 7, .. }
}

test "a repeated line is refused" {
  log = each(saved, older)
  line = log.lines()[each(0..5)]
  expect Logbook.read("{log}{line}\n") fails Damaged { line: 6, .. }
}

const corrected = """
  \{"student":"ann","lesson":"a","at":0,"decision":"granted","reason":"awarded","starts":1439,"expires":4,"note":"agreed"}
  \{"student":"ann","lesson":"a","at":0,"decision":"refused","reason":"already_credited","starts":1439,"expires":4,"note":"mistake"}
  \{"student":"ann","lesson":"b","at":1,"decision":"refused","reason":"not_paid","starts":0,"note":"agreed"}
  \{"student":"ann","lesson":"b","at":1,"decision":"spent","reason":"earliest_expiry","starts":0,"credit":"a","credit_starts":1439}
  \{"student":"ann","lesson":"b","at":2,"decision":"refunded","reason":"called_off","starts":0,"credit":"a","credit_starts":1439,"note":"mistake"}
  \{"student":"ann","lesson":"a","at":3,"decision":"revoked","reason":"taken_back","starts":1439,"note":"agreed"}
  \{"student":"ann","lesson":"a","at":3,"decision":"refused","reason":"not_credited","starts":1439,"note":"mistake"}

  """

test "a correction's line has its row's fields and its note" {
  rows: List<Row> = [
    :award(:ann, :a, 0, 1439, 4, :agreed),
    :award(:ann, :a, 0, 1439, 4, :mistake),
    :refund(:ann, :b, 1, 0, :agreed),
    :book(:ann, :b, 1, 0),
    :refund(:ann, :b, 2, 0, :mistake),
    :revoke(:ann, :a, 3, 1439, :agreed),
    :revoke(:ann, :a, 3, 1439, :mistake),
  ]

  var school = Ledger.new()
  expect extended([], school.process(rows.map(event_of)).entries).utf8() == corrected
}

test "a correction's line can't be repeated" {
  lines = corrected.lines()
  expect Logbook.read("{corrected}{lines[each(0..lines.size)]}\n") fails Damaged { line, .. }
    and line == lines.size + 1
}

test "a correction that was edited into nonsense is refused at that line" {
  (before, after, bad_line) = each(
    (`,"note":"agreed"`, "", 1),
    (`"awarded"`, `"enough_notice"`, 1),
    (`"b","at":2`, `"b","at":1`, 5),  // a refund isn't later than its booking
    (`"b","at":2`, `"c","at":2`, 5),  // a makeup that was never paid is refunded
    (`1439,"note":"mistake"`, `1440,"note":"mistake"`, 5),  // another credit is returned
    (`,"credit_starts":1439,"note"`, `,"note"`, 5),
    (`"a","at":3`, `"a","at":1`, 6),  // a credit is revoked before its refund
    (`"a","at":3`, `"b","at":3`, 6),  // a lesson with no credit is revoked
    (`"taken_back","starts":1439`, `"taken_back"`, 6),
  )

  expect Logbook.read(corrected.replace(before, after)) fails Damaged { line, .. }
    and line == bad_line
}
