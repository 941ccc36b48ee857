// Lemmas for the promises.
part of promises

proof fn holdings_have_totals(log: [Entry], student: Text) {
  claim if holdings_in(log, student) is some(has) {
    has.credits.size == grant_count(log, student)
      and has.paid_makeups.size == spend_count(log, student)
  }

  if log.size > 0 { holdings_have_totals(log[..log.size - 1], student) }
}

proof fn holdings_count_entries(log: [Entry], student: Text, lesson: Lesson, makeup: Makeup) {
  claim if holdings_in(log, student) is some(has) {
    log.count(entry => grants(entry, student, lesson))
        == Int(map_get(has.credits, lesson) is not none)
      and log.count(entry => pays_for(entry, student, makeup)) == Int(has.paid_makeups.has(makeup))
  }

  if log.size > 0 {
    holdings_count_entries(log[..log.size - 1], student, lesson, makeup)
  }
}

proof fn holdings_count_uses(log: [Entry], student: Text, lesson: Lesson, first: Minute?) {
  require if first_credited(log, student, lesson.name) is some(starts) { first == starts }
  claim if holdings_in(log, student) is some(has) {
    state = map_get(has.credits, lesson)?.state
    log.count(entry => spends(entry, student, lesson, first)) == Int(state is some(:spent(_)))
      and log.count(entry => writes_off(entry, student, lesson, first))
        == log.count(entry => undoes_write_off(entry, student, lesson, first))
          + Int(state is some(:expired(_)))
  }

  if log.size > 0 {
    holdings_count_uses(log[..log.size - 1], student, lesson, first)
  }
}

proof fn holdings_keep_times(log: [Entry], entry: Entry) {
  claim if log.has(entry) and holdings_in(log, entry.student) is some(has) {
    match entry.decision {
      :granted(it) => map_get(has.credits, rules.lesson_of(it)) is some(credit)
        and credit.granted_at == it.at
        and credit.expires == it.expires
      :spent(it, name, _) => has.lesson_called(name) is some(lesson)
        and map_get(has.credits, lesson) is some(credit)
        and credit.state is not :live
        and credit.granted_at <= it.at < credit.expires
      :expired(name, at) => has.lesson_called(name) is some(lesson)
        and map_get(has.credits, lesson) is some(credit)
        and credit.state is not :live
        and at >= credit.expires
      else => true
    }
  }

  if log.size > 0 { holdings_keep_times(log[..log.size - 1], entry) }
}

spec fn overdue_count(has: Holdings, at: Int) -> Int {
  has.credits.count(it => it.value.state is :live and at >= it.value.expires)
}

proof fn write_offs_lower_the_count(had: Holdings, decisions: [Decision], at: Minute) {
  require every decision in decisions { decision is :expired(_, time) and time == at }
  claim if had.after_all(decisions) is some(has) {
    overdue_count(has, at) == overdue_count(had, at) - decisions.size
  }

  if decisions.size > 0 {
    write_offs_lower_the_count(had, decisions[..decisions.size - 1], at)
  }
}

proof fn none_becomes_overdue(had: Holdings, decisions: [Decision], at: Minute) {
  require overdue_count(had, at) == 0
  require every decision in decisions {
    if decision is :granted(it) { at < it.expires }
  }

  claim if had.after_all(decisions) is some(has) { overdue_count(has, at) == 0 }

  if decisions.size > 0 {
    none_becomes_overdue(had, decisions[..decisions.size - 1], at)
  }
}

proof fn deciding_settles(log: [Entry], row: Event) {
  claim is_settled(log + entries_for(log, row), row)

  if not is_decided(log, row) and holdings_in(log, row.student) is some(had) {
    decisions = had.decisions(row.action)
    rules.appending(log, row.student, decisions)
    if row.action is :expire(at) {
      write_offs_lower_the_count(had, decisions, at)
      prove decisions.size == overdue_count(had, at)
      if had.after_all(decisions) is some(has) {
        prove rules.write_offs(has.credits, at).is_empty()
      }
    }
  }
}

proof fn stays_settled(log: [Entry], row: Event, later: Event) {
  require is_settled(log, row), row.action.at() <= later.action.at(), expires_later(later)
  claim is_settled(log + entries_for(log, later), row)

  if not is_decided(log, later) and holdings_in(log, later.student) is some(had) {
    decisions = had.decisions(later.action)
    rules.appending(log, later.student, decisions)
    if row.action is :expire(at) and row.student == later.student {
      none_becomes_overdue(had, decisions, at)
    }
  }
}

proof fn a_run_settles(log: [Entry], rows: [Event]) {
  require every row in rows { expires_later(row) }
  require every j in 0..rows.size {
    every i in 0..j { rows[i].action.at() <= rows[j].action.at() }
  }

  claim every row in rows { is_settled(log_after(log, rows), row) }

  if rows.last() is some(last) {
    earlier = rows[..rows.size - 1]
    before = log_after(log, earlier)
    a_run_settles(log, earlier)
    deciding_settles(before, last)
    prove every row in earlier { is_settled(log_after(log, rows), row) } by {
      stays_settled(before, row, last)
    }
  }
}

proof fn settled_rows_add_nothing(log: [Entry], rows: [Event]) {
  require every row in rows { is_settled(log, row) }
  claim log_after(log, rows) == log

  if rows.size > 0 { settled_rows_add_nothing(log, rows[..rows.size - 1]) }
}
