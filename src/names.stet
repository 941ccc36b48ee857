// Teachers' computers differ in how they write a name, in ways that nobody can see.
import unicode
import ./events { Event }
import ./records { Record }

// Two names are the same if their keys are. A key leaves out invisible characters and the spaces
// around the name, and has just one way to write a space or an accent.
pub fn key(name: Str) -> Text {
  var visible = ""
  for char in name.chars {
    if unicode.is_default_ignorable(char) { continue }
    visible.push_char(if char.is_space() { ' ' } else { char })
  }

  unicode.nfc(visible.trim())
}

// The spellings of the school's students, or of one student's lessons.
type Spellings { logged: Set<Text> = Set(), first_by_key: Map<Text, Text> = Map() }
  claim every its_key, name in @first_by_key { key(name) == its_key }
  claim every name in @logged { @first_by_key.has(key(name)) }

fn Spellings.add_logged(edit self, name: Str) {
  if @logged.has(name) { return }
  @logged.add(name)
  _ = @first_by_key.get_or_insert(key(name), name)
}

// An older log may spell one name in two ways. Each then keeps its own credits, so that its rows
// are still skipped if they're run again.
fn Spellings.choose(edit self, name: Str) -> Text {
  claim key(result) == key(name)

  if @logged.has(name) { name } else { @first_by_key.get_or_insert(key(name), name) }
}

// Gives each student and lesson the spelling that it first has in the log, or else in these rows.
// After that, names can be compared exactly.
pub fn respelled(rows: [Event], log: [Record]) -> List<Event> {
  // No row is lost, given to someone else or changed in any other way.
  claim result.size == rows.size and every i, row in rows { is_same_row(result[i], row) }

  // No student gets a second account, whether their first is in the log or is opened by these rows.
  claim every row in result {
    is_logged(log, row.student) or every record in log { key(record.student) != key(row.student) }
  }

  claim every one in result {
    every other in result {
      if key(one.student) == key(other.student) {
        one.student == other.student or is_logged(log, one.student)
      }
    }
  }

  var students = Spellings {}, lessons = Map<Text, Spellings>()
  for index, record in log {
    invariant every name: Text { students.logged.has(name) == is_logged(log[..index], name) }
    invariant every _, name in students.first_by_key { students.logged.has(name) }

    students.add_logged(record.student)
    lessons.get_or_insert(record.student, Spellings {}).add_logged(record.lesson)
  }

  var respelled_rows = copy rows
  for index, edit row in respelled_rows {
    invariant every name: Text { students.logged.has(name) == is_logged(log, name) }
    invariant every name in students.logged {
      students.first_by_key.get(key(name)) is some(first) and students.logged.has(first)
    }

    invariant every done in respelled_rows[..index] {
      students.logged.has(done.student)
        or students.first_by_key.get(key(done.student)) == done.student
    }

    row.student = students.choose(row.student)
    edit theirs = lessons.get_or_insert(row.student, Spellings {})
    match edit row.action {
      :cancel(it) => it.lesson = theirs.choose(it.lesson)
      :book(it) => it.lesson = theirs.choose(it.lesson)
      :expire(_) => {}
    }
  }

  prove every record in log { students.logged.has(record.student) }
  prove every row in respelled_rows {
    every record in log {
      if key(record.student) == key(row.student) { students.logged.has(row.student) }
    }
  }

  respelled_rows
}

spec fn is_logged(log: [Record], student: Text) -> Bool {
  any record in log { record.student == student }
}

spec fn is_same_row(one: Event, other: Event) -> Bool {
  key(one.student) == key(other.student) and match (one.action, other.action) {
    (:cancel(a), :cancel(b)) =>
      key(a.lesson) == key(b.lesson) and (a.at, a.starts, a.expires) == (b.at, b.starts, b.expires)
    (:book(a), :book(b)) => key(a.lesson) == key(b.lesson) and (a.at, a.starts) == (b.at, b.starts)
    (:expire(a), :expire(b)) => a == b
    else => false
  }
}
