// Lemmas for the claims on names.
part of names

spec fn was_given(
  lessons: Map<Text, Spellings>,
  student: Text,
  logged: [Text],
  written: [Text],
) -> Bool {
  if lessons.get(student) is some(theirs) {
    theirs.from_log == logged and theirs.from_rows == written
  } else {
    logged.is_empty() and written.is_empty()
  }
}

proof fn first_of_joined(names: [Text], more: [Text]) {
  claim every its_key: Text {
    first_with(its_key, names + more) == (first_with(its_key, names) else first_with(its_key, more))
  }
}

proof fn one_more(names: [Names], index: Int) {
  require 0 <= index < names.size

  spec next = names[index]
  claim students_in(names[..index + 1]) == students_in(names[..index]) + [next.student]
  claim every student: Text {
    lessons_in(names[..index + 1], student)
      == lessons_in(names[..index], student)
        + if next.student == student and next.lesson is some(name) { [name] } else { [] }
  }
}

proof fn later_names_are_ignored(name: Text, logged: [Text], written: [Text], later: [Text]) {
  require written.has(name)
  claim spelling(name, logged, written + later) == spelling(name, logged, written)
}

proof fn later_rows_are_ignored(written: [Names], logged: [Names], index: Int) {
  require 0 <= index < written.size

  spec owned = with_students_respelled(written, logged)
  spec student = owned[index].student
  claim student
    == spelling(written[index].student, students_in(logged), students_in(written[..index + 1]))
  claim respelling(written, logged)[index] == Names {
    student,
    lesson: if written[index].lesson is some(name) {
      spelling(name, lessons_in(logged, student), lessons_in(owned[..index + 1], student))
    } else {
      none
    },
  }

  prove students_in(written)
    == students_in(written[..index + 1]) + students_in(written[index + 1..])
  prove owned == owned[..index + 1] + owned[index + 1..]
  if written[index].lesson is some(name) {
    later_names_are_ignored(
      name,
      lessons_in(logged, student),
      lessons_in(owned[..index + 1], student),
      lessons_in(owned[index + 1..], student),
    )
  }
}

// Whether the spelling is one of the log's, or else the only one that its name is given.
spec fn is_chosen(name: Text, logged: [Text], written: [Text]) -> Bool {
  logged.has(name)
    or (first_with(key_of(name), logged) is none and first_with(key_of(name), written) == name)
}

proof fn one_spelling(name: Text, logged: [Text], written: [Text]) {
  require written.has(name)
  claim is_chosen(spelling(name, logged, written), logged, written)
}

proof fn no_second_account(spelled: [Event], rows: [Event], log: [Record]) {
  require in_rows(spelled) == respelling(in_rows(rows), in_log(log))

  spec logged = students_in(in_log(log))
  spec written = students_in(in_rows(rows))
  claim every row in spelled {
    is_logged(log, row.student)
      or every record in log { key_of(record.student) != key_of(row.student) }
  }

  claim every one in spelled {
    every other in spelled {
      if key_of(one.student) == key_of(other.student) {
        one.student == other.student or is_logged(log, one.student)
      }
    }
  }

  prove every name: Text { logged.has(name) == is_logged(log, name) }
  prove every i, row in spelled { is_chosen(row.student, logged, written) } by {
    prove in_rows(spelled)[i].student == spelling(written[i], logged, written)
    one_spelling(written[i], logged, written)
  }
}

proof fn logging_keeps_a_spelling(name: Text, logged: [Text], more: [Text], written: [Text]) {
  require every it in more { is_chosen(it, logged, written) }
  claim spelling(name, logged + more, written) == spelling(name, logged, written)

  first_of_joined(logged, written)
  first_of_joined(logged, more)
  first_of_joined(logged + more, written)
  if first_with(key_of(name), more) is some(first) {
    prove more.has(first) and key_of(first) == key_of(name)
  }
}

// Once some of the respelled names are in the log, the same rows are still spelled as they were.
pub proof fn logging_keeps_spellings(written: [Names], logged: [Names], more: [Names]) {
  require every it in more { respelling(written, logged).has(it) }
  claim respelling(written, logged + more) == respelling(written, logged)

  logging_keeps_students(written, logged, more)
  prove every i in 0..written.size {
    respelling(written, logged + more)[i] == respelling(written, logged)[i]
  } by {
    if written[i].lesson is some(name) {
      logging_keeps_a_lesson(
        written,
        logged,
        more,
        with_students_respelled(written, logged)[i].student,
        name,
      )
    }
  }
}

proof fn logging_keeps_students(written: [Names], logged: [Names], more: [Names]) {
  require every it in more { respelling(written, logged).has(it) }
  claim with_students_respelled(written, logged + more) == with_students_respelled(written, logged)

  prove every i, it in respelling(written, logged) {
    is_chosen(it.student, students_in(logged), students_in(written))
  } by {
    one_spelling(students_in(written)[i], students_in(logged), students_in(written))
  }

  prove every it in written {
    spelling(it.student, students_in(logged + more), students_in(written))
      == spelling(it.student, students_in(logged), students_in(written))
  } by {
    logging_keeps_a_spelling(
      it.student,
      students_in(logged),
      students_in(more),
      students_in(written),
    )
  }
}

proof fn logging_keeps_a_lesson(
  written: [Names],
  logged: [Names],
  more: [Names],
  student: Text,
  name: Text,
) {
  require every it in more { respelling(written, logged).has(it) }

  spec owned = with_students_respelled(written, logged)
  spec (theirs_logged, theirs_written) = (lessons_in(logged, student), lessons_in(owned, student))
  claim spelling(name, lessons_in(logged + more, student), theirs_written)
    == spelling(name, theirs_logged, theirs_written)

  prove every i, it in respelling(written, logged) {
    if it.student == student and it.lesson is some(chosen) {
      is_chosen(chosen, theirs_logged, theirs_written)
    }
  } by {
    if owned[i].lesson is some(given) { one_spelling(given, theirs_logged, theirs_written) }
  }

  prove every chosen in lessons_in(more, student) { more.has(Names { student, lesson: chosen }) }
  logging_keeps_a_spelling(name, theirs_logged, lessons_in(more, student), theirs_written)
}

// A row that comes twice in a run is spelled the same way both times.
pub proof fn equal_rows_stay_equal(spelled: [Event], rows: [Event], log: [Record]) {
  require is_respelled(spelled, rows, log)
  claim every i in 0..rows.size {
    every j in 0..rows.size {
      if rows[i] == rows[j] { spelled[i] == spelled[j] }
    }
  } by {
    prove in_row(spelled[i]) == in_rows(spelled)[i] and in_row(spelled[j]) == in_rows(spelled)[j]
  }
}
