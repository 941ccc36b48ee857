// Lemmas for the promises.
part of promises

proof fn holdings_have_totals(log: [Entry], student: Text) {
  claim if holdings_in(log, student) is some(has) {
    has.credits.size == grant_count(log, student)
      and has.payments.count(it => it.value is :paid(_, _)) == spend_count(log, student)
  }

  if log.size > 0 { holdings_have_totals(log[..log.size - 1], student) }
}

proof fn holdings_count_entries(log: [Entry], student: Text, lesson: Lesson, makeup: Makeup) {
  claim if holdings_in(log, student) is some(has) {
    log.count(entry => grants(entry, student, lesson)) == Int(has.credit_of(lesson) is not none)
      and log.count(entry => pays_for(entry, student, makeup))
        == Int(map_get(has.payments, makeup) is some(:paid(_, _)))
  }

  if log.size > 0 {
    holdings_count_entries(log[..log.size - 1], student, lesson, makeup)
  }
}

proof fn holdings_know_first(log: [Entry], student: Text, name: Text) {
  claim if holdings_in(log, student) is some(has) {
    rules.first_start(has.credits, name) == first_credited(log, student, name)
  }

  if log.size > 0 { holdings_know_first(log[..log.size - 1], student, name) }
}

proof fn holdings_count_uses(log: [Entry], student: Text, lesson: Lesson, first: Minute?) {
  require if first_credited(log, student, lesson.name) is some(starts) { first == starts }
  claim if holdings_in(log, student) is some(has) {
    state = has.credit_of(lesson)?.state
    log.count(entry => spends(entry, student, lesson, first)) == Int(state is some(:spent(_)))
      and log.count(entry => writes_off(entry, student, lesson, first))
        == log.count(entry => undoes_write_off(entry, student, lesson, first))
          + Int(state is some(:expired(_)))
  }

  if log.size > 0 {
    holdings_count_uses(log[..log.size - 1], student, lesson, first)
    holdings_know_first(log[..log.size - 1], student, lesson.name)
  }
}

// Whether the holdings still show that decision, with its times.
spec fn bears_out(has: Holdings, decision: Decision) -> Bool {
  match decision {
    :granted(it) => has.credit_of(rules.lesson_of(it)) is some(credit)
      and credit.granted_at == it.at
      and credit.expires == it.expires
    :spent(it, name, _) => has.is_paid(it)
      and has.lesson_called(name) is some(lesson)
      and has.credit_of(lesson) is some(credit)
      and credit.state is not :live
      and credit.granted_at <= it.at < credit.expires
    :expired(name, at) => has.lesson_called(name) is some(lesson)
      and has.credit_of(lesson) is some(credit)
      and credit.state is not :live
      and at >= credit.expires
    else => true
  }
}

proof fn decisions_stay_borne_out(had: Holdings, next: Decision, past: Decision) {
  claim if had.after(next) is some(has) {
    if past == next or bears_out(had, past) { bears_out(has, past) }
  }

  if had.after(next) is some(has) and past is :spent(_, name, _) | :expired(name, _) {
    prove if had.lesson_called(name) is some(lesson) { has.lesson_called(name) == lesson }
  }
}

proof fn holdings_keep_times(log: [Entry], entry: Entry) {
  claim if log.has(entry) and holdings_in(log, entry.student) is some(has) {
    bears_out(has, entry.decision)
  }

  if log.last() is some(last) and holdings_in(log[..log.size - 1], entry.student) is some(had) {
    holdings_keep_times(log[..log.size - 1], entry)
    decisions_stay_borne_out(had, last.decision, entry.decision)
  }
}

spec fn overdue_count(has: Holdings, at: Int) -> Int {
  has.credits.count(it => rules.lapses(it.value, at))
}

proof fn write_offs_lower_the_count(had: Holdings, decisions: [Decision], at: Minute) {
  require every decision in decisions { decision is :expired(_, time) and time == at }
  claim if had.after_all(decisions) is some(has) {
    overdue_count(has, at) == overdue_count(had, at) - decisions.size
  }

  if decisions.size > 0 {
    write_offs_lower_the_count(had, decisions[..decisions.size - 1], at)
  }
}

proof fn none_becomes_overdue(had: Holdings, decisions: [Decision], at: Minute) {
  require overdue_count(had, at) == 0
  require every decision in decisions {
    if decision is :granted(it) { at < it.expires }
  }

  claim if had.after_all(decisions) is some(has) { overdue_count(has, at) == 0 }

  if decisions.size > 0 {
    none_becomes_overdue(had, decisions[..decisions.size - 1], at)
  }
}

// Whether judging the row would refuse it.
spec fn is_barred(has: Holdings, action: Action) -> Bool {
  match action {
    :cancel(it) => has.is_credited(it) or it.starts < it.at + 1440
    :book(it) => has.is_paid(it)
      or every credit in has.credits { not rules.is_usable(credit.value, it.at) }
    :expire(_) => false
    :revoke(it, _) => not (has.credit_of(rules.lesson_in(it)) is some(credit)
      and credit.granted_at < it.at
      and rules.is_unspent(credit, it.at))
    :refund(it, _) =>
      not (map_get(has.payments, rules.makeup_of(it)) is some(:paid(at, _)) and at < it.at)
    :award(it, _) => has.is_credited(it)
  }
}

proof fn barred_rows_are_refused(has: Holdings, action: Action) {
  require action is not :expire(_)
  claim has.decisions(action).size == 1
  claim rules.refuses(has.decisions(action)[0]) == is_barred(has, action)

  if action is :book(it) { some_credit_is_unbeaten(has.credits, it.at) }
}

proof fn some_credit_is_unbeaten(credits: [MapEntry<CreditId, Credit>], at: Minute) {
  claim if any it in credits { rules.is_usable(it.value, at) } {
    any it in credits {
      rules.is_usable(it.value, at) and rules.is_unbeaten(it.value, credits, at)
    }
  }

  if credits.size > 0 { some_credit_is_unbeaten(credits[..credits.size - 1], at) }
}

proof fn stays_barred(had: Holdings, decisions: [Decision], action: Action) {
  require is_barred(had, action)
  require every decision in decisions {
    if decision is :granted(it) and action is :book(booking) { booking.at < it.at }
  }

  claim if had.after_all(decisions) is some(has) { is_barred(has, action) }

  if decisions.size > 0 { stays_barred(had, decisions[..decisions.size - 1], action) }
}

proof fn deciding_settles(log: [Entry], row: Event) {
  claim is_settled(log + entries_for(log, row), row)

  if not is_settled(log, row) and holdings_in(log, row.student) is some(had) {
    decisions = had.decisions(row.action)
    rules.appending(log, row.student, decisions)
    if row.action is :expire(at) {
      write_offs_lower_the_count(had, decisions, at)
      prove decisions.size == overdue_count(had, at)
      if had.after_all(decisions) is some(has) {
        prove rules.write_offs(has.credits, at).is_empty()
      }
    } else {
      barred_rows_are_refused(had, row.action)
    }
  }
}

proof fn stays_settled(log: [Entry], row: Event, later: Event) {
  require is_settled(log, row), may_precede(row, later), expires_later(later)
  claim is_settled(log + entries_for(log, later), row)

  if not is_settled(log, later) and holdings_in(log, later.student) is some(had) {
    decisions = had.decisions(later.action)
    rules.appending(log, later.student, decisions)
    if row.action is :expire(at) and row.student == later.student {
      none_becomes_overdue(had, decisions, at)
    } else if row.student == later.student {
      barred_rows_are_refused(had, row.action)
      stays_barred(had, decisions, row.action)
      prove is_decided(log + entries_for(log, later), row)
      if had.after_all(decisions) is some(has) { barred_rows_are_refused(has, row.action) }
    }
  }
}

proof fn a_run_settles(log: [Entry], rows: [Event]) {
  require every row in rows { expires_later(row) }
  require is_in_order(rows)
  claim every row in rows { is_settled(log_after(log, rows), row) }

  if rows.last() is some(last) {
    earlier = rows[..rows.size - 1]
    before = log_after(log, earlier)
    a_run_settles(log, earlier)
    deciding_settles(before, last)
    prove every row in earlier { is_settled(log_after(log, rows), row) } by {
      stays_settled(before, row, last)
    }
  }
}

proof fn a_run_bars(was: [Entry], rows: [Event], school: Ledger, row: Event) {
  require is_run(was, rows, school.log), rows.has(row), row.action is not :expire(_)
  claim holdings_in(school.log, row.student) is some(has) and is_barred(has, row.action)

  a_run_settles(was, rows)
  if holdings_in(school.log, row.student) is some(has) { barred_rows_are_refused(has, row.action) }
}

proof fn settled_rows_add_nothing(log: [Entry], rows: [Event]) {
  require every row in rows { is_settled(log, row) }
  claim log_after(log, rows) == log

  if rows.size > 0 { settled_rows_add_nothing(log, rows[..rows.size - 1]) }
}
