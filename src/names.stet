// Teachers' computers differ in how they write a name, in ways that nobody can see.
part proofs/names

import unicode
import ./events { Event }
import ./records { Record }

// Two names are the same if their keys are. A key leaves out invisible characters and the spaces
// around the name, and has just one way to write a space or an accent.
pub fn key(name: Str) -> Text {
  var visible = ""
  for char in name.chars {
    if unicode.is_default_ignorable(char) { continue }
    visible.push_char(if char.is_space() { ' ' } else { char })
  }

  unicode.nfc(visible.trim())
}

// The spellings of the school's students, or of one student's lessons.
type Spellings {
  logged: Set<Text> = Set(),
  first_by_key: Map<Text, Text> = Map(),

  // The names that it has been given.
  from_log: ProofOnly<List<Text>> = proof_only([]),
  from_rows: ProofOnly<List<Text>> = proof_only([]),
}
  claim every its_key, name in @first_by_key { key(name) == its_key }
  claim every name in @logged { @first_by_key.has(key(name)) }
  claim every name: Text { @logged.has(name) == @from_log.has(name) }
  claim every its_key: Text {
    @first_by_key.get(its_key) == first_with(its_key, @from_log + @from_rows)
  }

fn Spellings.add_logged(edit self, name: Str) {
  proved require @from_rows.is_empty()
  claim @from_log == old @from_log + [name] and @from_rows.is_empty()

  @from_log = proof_only(@from_log + [name])
  if @logged.has(name) { return }
  @logged.add(name)
  _ = @first_by_key.get_or_insert(key(name), name)
}

// An older log may spell one name in two ways. Each then keeps its own credits, so that its rows
// are still skipped if they're run again.
fn Spellings.choose(edit self, name: Str) -> Text {
  claim key(result) == key(name)
  claim @from_log == old @from_log and @from_rows == old @from_rows + [name]
  claim result == spelling(name, @from_log, @from_rows)

  proof first_of_joined(@from_log + @from_rows, [name])
  @from_rows = proof_only(@from_rows + [name])
  if @logged.has(name) { name } else { @first_by_key.get_or_insert(key(name), name) }
}

// Gives each student and lesson the spelling that it first has in the log, or else in these rows.
// After that, names can be compared exactly.
pub fn respelled(take rows: List<Event>, log: [Record]) -> List<Event> {
  spec given = old rows

  // No row is lost, given to someone else or changed in any other way.
  claim result.size == given.size and every i, row in given { is_same_row(result[i], row) }

  // Every name is spelled by the rule, so even a refused row is recognized when it comes again.
  claim in_rows(result) == respelling(in_rows(given), in_log(log))

  // No student gets a second account, whether their first is in the log or is opened by these rows.
  claim every row in result {
    is_logged(log, row.student)
      or every record in log { key_of(record.student) != key_of(row.student) }
  }

  claim every one in result {
    every other in result {
      if key_of(one.student) == key_of(other.student) {
        one.student == other.student or is_logged(log, one.student)
      }
    }
  }

  spec logged = in_log(log)
  spec written = in_rows(given)
  spec owned = with_students_respelled(written, logged)
  var students = Spellings {}, lessons = Map<Text, Spellings>()
  for index, record in log {
    invariant students.from_log == students_in(logged[..index]) and students.from_rows.is_empty()
    invariant every student: Text {
      was_given(lessons, student, lessons_in(logged[..index], student), [])
    }

    proof one_more(logged, index)
    students.add_logged(record.student)

    // A write-off only repeats its grant's lesson.
    if record.decision is :expired { continue }
    lessons.get_or_insert(record.student, Spellings {}).add_logged(record.lesson)
  }

  for index, edit row in rows {
    invariant students.from_log == students_in(logged)
      and students.from_rows == students_in(written[..index])
    invariant every student: Text {
      was_given(lessons, student, lessons_in(logged, student), lessons_in(owned[..index], student))
    }

    invariant every i in 0..index { in_row(rows[i]) == respelling(written, logged)[i] }

    proof one_more(written, index)
    proof one_more(owned, index)
    proof later_rows_are_ignored(written, logged, index)
    prove in_row(row) == written[index]
    row.student = students.choose(row.student)
    prove in_row(row) == owned[index]
    edit theirs = lessons.get_or_insert(row.student, Spellings {})
    prove theirs.from_log == lessons_in(logged, row.student)
      and theirs.from_rows == lessons_in(owned[..index], row.student)
    match edit row.action {
      :cancel(it) | :award(it, _) => it.lesson = theirs.choose(it.lesson)
      :book(it) | :refund(it, _) => it.lesson = theirs.choose(it.lesson)
      :revoke(it, _) => it.lesson = theirs.choose(it.lesson)
      :expire(_) => {}
    }

    prove theirs.from_rows == lessons_in(owned[..index + 1], row.student)
    prove in_row(row) == respelling(written, logged)[index]
  }

  proof no_second_account(rows, given, log)
  rows
}

// A row's or a record's names. An `expire` row has no lesson, and nor do its write-offs.
pub spec data Names { student: Text, lesson: Text? }

pub spec fn in_row(row: Event) -> Names {
  match row.action {
    :cancel(it) | :award(it, _) => Names { student: row.student, lesson: it.lesson }
    :book(it) | :refund(it, _) => Names { student: row.student, lesson: it.lesson }
    :revoke(it, _) => Names { student: row.student, lesson: it.lesson }
    :expire(_) => Names { student: row.student, lesson: none }
  }
}

pub spec fn in_rows(rows: [Event]) -> [Names] { rows.map(row => in_row(row)) }

pub spec fn in_log(log: [Record]) -> [Names] {
  log.map(it => Names {
    student: it.student,
    lesson: if it.decision is :expired { none } else { it.lesson },
  })
}

// The rule on spellings in NOTES.md's words. A lesson's name is matched among its student's alone.
pub spec fn respelling(written: [Names], logged: [Names]) -> [Names] {
  claim result.size == written.size

  owned = with_students_respelled(written, logged)
  owned.map(it => Names {
    student: it.student,
    lesson: if it.lesson is some(name) {
      spelling(name, lessons_in(logged, it.student), lessons_in(owned, it.student))
    } else {
      none
    },
  })
}

spec fn with_students_respelled(written: [Names], logged: [Names]) -> [Names] {
  written.map(it => Names {
    ..it,
    student: spelling(it.student, students_in(logged), students_in(written)),
  })
}

spec fn spelling(name: Text, logged: [Text], written: [Text]) -> Text {
  if logged.has(name) { name } else { first_with(key_of(name), logged + written) else name }
}

spec fn first_with(its_key: Text, names: [Text]) -> Text? {
  index = try names.find_where(name => key_of(name) == its_key)
  names[index]
}

// This is `key` wherever that returns, which a proof can't suppose of a call in a closure.
pub spec fn key_of(name: Text) -> Text {
  if name.size <= Size.max_items() and key(name) returns _ { key(name) } else { name }
}

spec fn students_in(names: [Names]) -> [Text] { names.map(it => it.student) }

spec fn lessons_in(names: [Names], student: Text) -> [Text] {
  names.flat_map(it => if it.student == student and it.lesson is some(name) { [name] } else { [] })
}

// What `respelled` claims.
pub spec fn is_respelled(spelled: [Event], rows: [Event], log: [Record]) -> Bool {
  spelled.size == rows.size
    and in_rows(spelled) == respelling(in_rows(rows), in_log(log))
    and every i, row in rows { is_same_row(spelled[i], row) }
}

spec fn is_logged(log: [Record], student: Text) -> Bool {
  any record in log { record.student == student }
}

pub spec fn is_same_row(one: Event, other: Event) -> Bool {
  key(one.student) == key(other.student) and match (one.action, other.action) {
    (:cancel(a), :cancel(b)) =>
      key(a.lesson) == key(b.lesson) and (a.at, a.starts, a.expires) == (b.at, b.starts, b.expires)
    (:book(a), :book(b)) => key(a.lesson) == key(b.lesson) and (a.at, a.starts) == (b.at, b.starts)
    (:expire(a), :expire(b)) => a == b
    (:award(a, x), :award(b, y)) => key(a.lesson) == key(b.lesson)
      and (a.at, a.starts, a.expires, x) == (b.at, b.starts, b.expires, y)
    (:refund(a, x), :refund(b, y)) =>
      key(a.lesson) == key(b.lesson) and (a.at, a.starts, x) == (b.at, b.starts, y)
    (:revoke(a, x), :revoke(b, y)) =>
      key(a.lesson) == key(b.lesson) and (a.at, a.starts, x) == (b.at, b.starts, y)
    else => false
  }
}
