// Lemmas for the claims on names.
part of names

spec fn was_given(
  lessons: Map<Text, Spellings>,
  student: Text,
  logged: [Text],
  typed: [Text],
) -> Bool {
  if lessons.get(student) is some(theirs) {
    theirs.from_log == logged and theirs.from_rows == typed
  } else {
    logged.is_empty() and typed.is_empty()
  }
}

proof fn first_of_joined(names: [Text], more: [Text]) {
  claim every its_key: Text {
    first_with(its_key, names + more) == (first_with(its_key, names) else first_with(its_key, more))
  }
}

proof fn one_more(names: [Names], index: Int) {
  require 0 <= index < names.size

  spec next = names[index]
  claim students_in(names[..index + 1]) == students_in(names[..index]) + [next.student]
  claim every student: Text {
    lessons_in(names[..index + 1], student)
      == lessons_in(names[..index], student)
        + if next.student == student and next.lesson is some(name) { [name] } else { [] }
  }
}

proof fn later_names_are_ignored(name: Text, logged: [Text], typed: [Text], later: [Text]) {
  require typed.has(name)
  claim spelling(name, logged, typed + later) == spelling(name, logged, typed)

  prove logged + (typed + later) == (logged + typed) + later
  prove (logged + typed).has(name)
}

proof fn later_rows_are_ignored(typed: [Names], logged: [Names], index: Int) {
  require 0 <= index < typed.size

  spec owned = with_students_respelled(typed, logged)
  spec student = owned[index].student
  claim student
    == spelling(typed[index].student, students_in(logged), students_in(typed[..index + 1]))
  claim respelling(typed, logged)[index] == Names {
    student,
    lesson: if typed[index].lesson is some(name) {
      spelling(name, lessons_in(logged, student), lessons_in(owned[..index + 1], student))
    } else {
      none
    },
  }

  one_more(typed, index)
  one_more(owned, index)
  prove students_in(typed) == students_in(typed[..index + 1]) + students_in(typed[index + 1..])
  later_names_are_ignored(
    typed[index].student,
    students_in(logged),
    students_in(typed[..index + 1]),
    students_in(typed[index + 1..]),
  )
  prove owned == owned[..index + 1] + owned[index + 1..]
  prove lessons_in(owned, student)
    == lessons_in(owned[..index + 1], student) + lessons_in(owned[index + 1..], student)
  if typed[index].lesson is some(name) {
    later_names_are_ignored(
      name,
      lessons_in(logged, student),
      lessons_in(owned[..index + 1], student),
      lessons_in(owned[index + 1..], student),
    )
  }
}

// A spelling is one of the log's, or else the only one that its name is given.
proof fn one_spelling(name: Text, logged: [Text], typed: [Text]) {
  require typed.has(name)

  spec chosen = spelling(name, logged, typed)
  claim key_of(chosen) == key_of(name)
  claim logged.has(chosen)
    or (first_with(key_of(name), logged) is none and first_with(key_of(name), typed) == chosen)

  first_of_joined(logged, typed)
}

proof fn no_second_account(spelled: [Event], rows: [Event], log: [Record]) {
  require in_rows(spelled) == respelling(in_rows(rows), in_log(log))

  spec logged = students_in(in_log(log))
  spec typed = students_in(in_rows(rows))
  claim every row in spelled {
    is_logged(log, row.student)
      or every record in log { key_of(record.student) != key_of(row.student) }
  }

  claim every one in spelled {
    every other in spelled {
      if key_of(one.student) == key_of(other.student) {
        one.student == other.student or is_logged(log, one.student)
      }
    }
  }

  prove every name: Text { logged.has(name) == is_logged(log, name) }
  prove every i, row in spelled {
    logged.has(row.student)
      or (first_with(key_of(row.student), logged) is none
        and first_with(key_of(row.student), typed) == row.student)
  } by {
    prove in_rows(spelled)[i].student == spelling(typed[i], logged, typed)
    one_spelling(typed[i], logged, typed)
  }
}
