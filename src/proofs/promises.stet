// Lemmas for the promises.
part of promises

// What's true of any holdings that decisions have led to.
spec fn is_sound(has: Holdings) -> Bool {
  every id: CreditId {
    if map_get(has.credits, id) is some(credit) {
      id.since <= credit.granted_at
        and id.since <= has.revoked_at(id.lesson)
        and (credit.state is :revoked) == (id.since < has.revoked_at(id.lesson))
        and if credit.state is :spent(at) { credit.granted_at <= at and credit.returned_at <= at }
    }
  }
}

proof fn stays_sound(had: Holdings, decision: Decision) {
  require is_sound(had)
  claim if had.after(decision) is some(has) { is_sound(has) }
}

proof fn holdings_are_sound(log: [Entry], student: Text) {
  claim if holdings_in(log, student) is some(has) { is_sound(has) }

  if log.last() is some(last) and holdings_in(log[..log.size - 1], student) is some(had) {
    holdings_are_sound(log[..log.size - 1], student)
    stays_sound(had, last.decision)
  }
}

// What a decision does to one lesson's credit.
proof fn credit_after(had: Holdings, decision: Decision, lesson: Lesson) {
  require is_sound(had)
  claim if had.after(decision) is some(has) {
    was = had.credit_of(lesson)
    now = has.credit_of(lesson)
    match decision {
      :granted(it) | :awarded(it, _) if rules.lesson_of(it) == lesson => was is none
        and now == Credit { granted_at: it.at, expires: it.expires }
      :spent(it, name, _) if had.lesson_called(name) == lesson => was is some(credit)
        and now == Credit { ..credit, state: :spent(it.at) }
      :expired(name, at) if had.lesson_called(name) == lesson => was is some(credit)
        and now == Credit { ..credit, state: :expired(at) }
      :refunded(it, _, returned) if returned == lesson => was is some(credit)
        and now == Credit { ..credit, state: :live, returned_at: it.at }
      :revoked(it, _) if rules.lesson_in(it) == lesson => was is not none and now is none
      else => now == was
    }
  }
}

spec fn spent_count(has: Holdings) -> Int { has.credits.count(it => it.value.state is :spent(_)) }

spec fn revoked_count(has: Holdings) -> Int { has.credits.count(it => it.value.state is :revoked) }

proof fn totals_after(had: Holdings, decision: Decision) {
  claim if had.after(decision) is some(has) {
    has.credits.size == had.credits.size + Int(decision is :granted(_) | :awarded(_, _))
  }

  claim if had.after(decision) is some(has) {
    revoked_count(has) == revoked_count(had) + Int(decision is :revoked(_, _))
  }

  claim if had.after(decision) is some(has) {
    spent_count(has)
      == spent_count(had) + Int(decision is :spent(_, _, _)) - Int(decision is :refunded(_, _, _))
  }
}

proof fn holdings_have_totals(log: [Entry], student: Text) {
  claim if holdings_in(log, student) is some(has) {
    has.credits.size == grant_count(log, student)
      and revoked_count(has) == revoke_count(log, student)
      and spent_count(has) == spend_count(log, student) - refund_count(log, student)
  }

  if log.last() is some(last) and holdings_in(log[..log.size - 1], student) is some(had) {
    holdings_have_totals(log[..log.size - 1], student)
    totals_after(had, last.decision)
  }
}

proof fn holdings_count_entries(log: [Entry], student: Text, lesson: Lesson, makeup: Makeup) {
  claim if holdings_in(log, student) is some(has) {
    credits_held(log, student, lesson) == Int(has.credit_of(lesson) is not none)
      and credits_paid(log, student, makeup)
        == Int(map_get(has.payments, makeup) is some(:paid(_, _)))
  }

  if log.last() is some(last) and holdings_in(log[..log.size - 1], student) is some(had) {
    holdings_count_entries(log[..log.size - 1], student, lesson, makeup)
    holdings_are_sound(log[..log.size - 1], student)
    credit_after(had, last.decision, lesson)
  }
}

proof fn holdings_know_grant(log: [Entry], student: Text, lesson: Lesson) {
  claim if holdings_in(log, student) is some(has) {
    if held_grant(log, student, lesson) is some(it) {
      has.credit_of(lesson) is some(credit)
        and (credit.granted_at, credit.expires) == (it.at, it.expires)
    } else {
      has.credit_of(lesson) is none
    }
  }

  if log.last() is some(last) and holdings_in(log[..log.size - 1], student) is some(had) {
    holdings_know_grant(log[..log.size - 1], student, lesson)
    holdings_are_sound(log[..log.size - 1], student)
    credit_after(had, last.decision, lesson)
  }
}

proof fn holdings_know_corrections(log: [Entry], student: Text, lesson: Lesson, makeup: Makeup) {
  claim if holdings_in(log, student) is some(has) and has.revoked_at(lesson) > 0 {
    any entry in log {
      revokes(entry, student, lesson) and time_of(entry) == has.revoked_at(lesson)
    }
  }

  claim if holdings_in(log, student) is some(has)
      and map_get(has.payments, makeup) is some(:refunded(at)) {
    any entry in log { calls_off(entry, student, makeup) and time_of(entry) == at }
  }

  claim if holdings_in(log, student) is some(has)
      and has.credit_of(lesson) is some(credit)
      and credit.returned_at > 0 {
    any entry in log {
      gives_back(entry, student, lesson) and time_of(entry) == credit.returned_at
    }
  }

  if log.last() is some(last) and holdings_in(log[..log.size - 1], student) is some(had) {
    holdings_know_corrections(log[..log.size - 1], student, lesson, makeup)
    holdings_are_sound(log[..log.size - 1], student)
    credit_after(had, last.decision, lesson)
  }
}

proof fn holdings_know_first(log: [Entry], student: Text, name: Text) {
  claim if holdings_in(log, student) is some(has) {
    rules.first_start(has.credits, name) == first_credited(log, student, name)
  }

  if log.size > 0 { holdings_know_first(log[..log.size - 1], student, name) }
}

proof fn holdings_count_uses(log: [Entry], student: Text, lesson: Lesson, first: Minute?) {
  require if first_credited(log, student, lesson.name) is some(starts) { first == starts }
  claim if holdings_in(log, student) is some(has) {
    state = has.credit_of(lesson)?.state
    written_off_and_revoked = log.count(entry => writes_off(entry, student, lesson, first))
      - log.count(entry => undoes_write_off(entry, student, lesson, first))
      - Int(state is some(:expired(_)))
    makeups_paid(log, student, lesson, first) == Int(state is some(:spent(_)))
      and 0 <= written_off_and_revoked <= log.count(entry => revokes(entry, student, lesson))
  }

  if log.last() is some(last) and holdings_in(log[..log.size - 1], student) is some(had) {
    holdings_count_uses(log[..log.size - 1], student, lesson, first)
    holdings_know_first(log[..log.size - 1], student, lesson.name)
    holdings_are_sound(log[..log.size - 1], student)
    credit_after(had, last.decision, lesson)
  }
}

// Whether the holdings still show that decision, or a later one that replaced it.
spec fn bears_out(has: Holdings, decision: Decision) -> Bool {
  match decision {
    :granted(it) | :awarded(it, _) => it.at < has.revoked_at(rules.lesson_of(it))
      or has.credit_of(rules.lesson_of(it))?.granted_at == it.at
    :spent(it, _, _) => has.is_paid(it) and it.at <= last_payment(has, rules.makeup_of(it))
    :refunded(it, _, _) => it.at <= last_payment(has, rules.makeup_of(it))
    :revoked(it, _) => it.at <= has.revoked_at(rules.lesson_in(it))
    else => true
  }
}

// The minute in which the makeup was last paid for or refunded.
spec fn last_payment(has: Holdings, makeup: Makeup) -> Int {
  if map_get(has.payments, makeup) is some(:paid(at, _) | :refunded(at)) { at } else { 0 }
}

proof fn decisions_stay_borne_out(had: Holdings, next: Decision, past: Decision) {
  require is_sound(had)
  claim if had.after(next) is some(has) {
    if past == next or bears_out(had, past) { bears_out(has, past) }
  }
}

proof fn holdings_keep_times(log: [Entry], entry: Entry) {
  claim if log.has(entry) and holdings_in(log, entry.student) is some(has) {
    bears_out(has, entry.decision)
  }

  if log.last() is some(last) and holdings_in(log[..log.size - 1], entry.student) is some(had) {
    holdings_keep_times(log[..log.size - 1], entry)
    holdings_are_sound(log[..log.size - 1], entry.student)
    decisions_stay_borne_out(had, last.decision, entry.decision)
  }
}

// The minute in which the lesson's credit was last granted, spent, returned or revoked.
spec fn last_change(has: Holdings, lesson: Lesson) -> Int {
  credit = has.credit_of(lesson) else return has.revoked_at(lesson)
  if credit.state is :spent(at) { at } else { max(credit.granted_at, credit.returned_at) }
}

proof fn changes_go_forward(had: Holdings, entry: Entry, lesson: Lesson, first: Minute?) {
  require is_sound(had)
  require if rules.first_start(had.credits, lesson.name) is some(starts) { first == starts }
  claim if had.after(entry.decision) is some(has) {
    if changes_hands(entry, entry.student, lesson) or spends(entry, entry.student, lesson, first) {
      last_change(had, lesson) <= time_of(entry) and last_change(has, lesson) == time_of(entry)
    } else {
      last_change(has, lesson) == last_change(had, lesson)
    }
  }

  credit_after(had, entry.decision, lesson)
}

proof fn holdings_know_last_change(log: [Entry], entry: Entry, lesson: Lesson) {
  claim if log.has(entry) and holdings_in(log, entry.student) is some(has) {
    if changes_hands(entry, entry.student, lesson) { time_of(entry) <= last_change(has, lesson) }
  }

  if log.last() is some(last) and holdings_in(log[..log.size - 1], entry.student) is some(had) {
    holdings_know_last_change(log[..log.size - 1], entry, lesson)
    holdings_are_sound(log[..log.size - 1], entry.student)
    changes_go_forward(had, last, lesson, rules.first_start(had.credits, lesson.name))
  }
}

proof fn as_of_one_more(log: [Entry], minute: Int) {
  claim if log.last() is some(last) {
    as_of(log, minute)
      == as_of(log[..log.size - 1], minute) + if time_of(last) <= minute { [last] } else { [] }
  }
}

// Until a lesson's next change, its entries up to a minute count as they did. From its last change
// on, they count as the whole log does.
proof fn lessons_count_by_time(
  log: [Entry],
  student: Text,
  lesson: Lesson,
  first: Minute?,
  minute: Int,
) {
  require if first_credited(log, student, lesson.name) is some(starts) { first == starts }

  spec held = credits_held(as_of(log, minute), student, lesson)
  spec spent = makeups_paid(as_of(log, minute), student, lesson, first)
  claim if holdings_in(log, student) is some(has) {
    0 <= spent <= held <= 1
      and if last_change(has, lesson) <= minute {
        held == credits_held(log, student, lesson)
          and spent == makeups_paid(log, student, lesson, first)
      }
  }

  if log.last() is some(last) and holdings_in(log[..log.size - 1], student) is some(had) {
    before = log[..log.size - 1]
    lessons_count_by_time(before, student, lesson, first, minute)
    as_of_one_more(log, minute)
    holdings_count_entries(log, student, lesson, Makeup { name: "", starts: none })
    holdings_count_uses(log, student, lesson, first)
    holdings_know_first(before, student, lesson.name)
    holdings_are_sound(before, student)
    changes_go_forward(had, last, lesson, first)
  }
}

proof fn makeups_count_by_time(log: [Entry], student: Text, makeup: Makeup, minute: Int) {
  spec paid = credits_paid(as_of(log, minute), student, makeup)
  claim if holdings_in(log, student) is some(has) {
    0 <= paid <= 1
      and if last_payment(has, makeup) <= minute {
        paid == Int(map_get(has.payments, makeup) is some(:paid(_, _)))
      }
  }

  if log.size > 0 {
    makeups_count_by_time(log[..log.size - 1], student, makeup, minute)
    as_of_one_more(log, minute)
  }
}

spec fn overdue_count(has: Holdings, at: Int) -> Int {
  has.credits.count(it => rules.lapses(it.value, at))
}

proof fn write_offs_lower_the_count(had: Holdings, decisions: [Decision], at: Minute) {
  require every decision in decisions { decision is :expired(_, time) and time == at }
  claim if had.after_all(decisions) is some(has) {
    overdue_count(has, at) == overdue_count(had, at) - decisions.size
  }

  if decisions.size > 0 {
    write_offs_lower_the_count(had, decisions[..decisions.size - 1], at)
  }
}

proof fn none_becomes_overdue(had: Holdings, decisions: [Decision], at: Minute) {
  require overdue_count(had, at) == 0
  require every decision in decisions {
    match decision {
      :granted(it) | :awarded(it, _) => at < it.expires
      :refunded(it, _, _) => at < it.at
      else => true
    }
  }

  claim if had.after_all(decisions) is some(has) { overdue_count(has, at) == 0 }

  if decisions.size > 0 {
    none_becomes_overdue(had, decisions[..decisions.size - 1], at)
  }
}

// Whether judging the row would refuse it.
spec fn is_barred(has: Holdings, action: Action) -> Bool {
  match action {
    :cancel(it) => has.is_credited(it) or it.starts < it.at + 1440
    :book(it) => has.is_paid(it)
      or every credit in has.credits { not rules.is_usable(credit.value, it.at) }
    :expire(_) => false
    :revoke(it, _) => not (has.credit_of(rules.lesson_in(it)) is some(credit)
      and credit.granted_at < it.at
      and rules.is_unspent(credit, it.at))
    :refund(it, _) =>
      not (map_get(has.payments, rules.makeup_of(it)) is some(:paid(at, _)) and at < it.at)
    :award(it, _) => has.is_credited(it)
  }
}

proof fn barred_rows_are_refused(has: Holdings, action: Action) {
  require action is not :expire(_)
  claim has.decisions(action).size == 1
  claim rules.refuses(has.decisions(action)[0]) == is_barred(has, action)

  if action is :book(it) { some_credit_is_unbeaten(has.credits, it.at) }
}

proof fn some_credit_is_unbeaten(credits: [MapEntry<CreditId, Credit>], at: Minute) {
  claim if any it in credits { rules.is_usable(it.value, at) } {
    any it in credits {
      rules.is_usable(it.value, at) and rules.is_unbeaten(it.value, credits, at)
    }
  }

  if credits.size > 0 { some_credit_is_unbeaten(credits[..credits.size - 1], at) }
}

// Whether the decision comes too late to change what the row finds.
spec fn is_too_late(decision: Decision, action: Action) -> Bool {
  match (decision, action) {
    (:granted(it) | :awarded(it, _), :book(row)) => row.at < it.at
    (:granted(it) | :awarded(it, _), :revoke(row, _)) => row.at <= it.at
    (:spent(it, _, _), :refund(row, _)) => row.at <= it.at
    (:refunded(it, _, _), :book(row)) => row.at < it.at
    (:refunded(it, _, _), :revoke(row, _)) => row.at < it.at
    (:revoked(it, _), :cancel(row) | :award(row, _)) => row.at < it.at
    else => true
  }
}

proof fn one_decision_keeps_barred(had: Holdings, decision: Decision, action: Action) {
  require is_sound(had), is_barred(had, action), is_too_late(decision, action)
  claim if had.after(decision) is some(has) { is_barred(has, action) }
}

proof fn stays_barred(had: Holdings, decisions: [Decision], action: Action) {
  require is_sound(had), is_barred(had, action)
  require every decision in decisions { is_too_late(decision, action) }
  claim if had.after_all(decisions) is some(has) { is_sound(has) and is_barred(has, action) }

  if decisions.last() is some(last) {
    stays_barred(had, decisions[..decisions.size - 1], action)
    if had.after_all(decisions[..decisions.size - 1]) is some(before) {
      stays_sound(before, last)
      one_decision_keeps_barred(before, last, action)
    }
  }
}

proof fn deciding_bars(had: Holdings, action: Action) {
  require is_sound(had), action is not :expire(_)
  claim if had.after_all(had.decisions(action)) is some(has) { is_barred(has, action) }

  barred_rows_are_refused(had, action)
}

proof fn deciding_settles(log: [Entry], row: Event) {
  claim is_settled(log + entries_for(log, row), row)

  if not is_settled(log, row) and holdings_in(log, row.student) is some(had) {
    decisions = had.decisions(row.action)
    rules.appending(log, row.student, decisions)
    if row.action is :expire(at) {
      write_offs_lower_the_count(had, decisions, at)
      prove decisions.size == overdue_count(had, at)
      if had.after_all(decisions) is some(has) {
        prove rules.write_offs(has.credits, at).is_empty()
      }
    } else {
      holdings_are_sound(log, row.student)
      deciding_bars(had, row.action)
    }
  }
}

proof fn stays_settled(log: [Entry], row: Event, later: Event) {
  require is_settled(log, row), may_precede(row, later), expires_later(later)
  claim is_settled(log + entries_for(log, later), row)

  if not is_settled(log, later) and holdings_in(log, later.student) is some(had) {
    decisions = had.decisions(later.action)
    rules.appending(log, later.student, decisions)
    if row.action is :expire(at) and row.student == later.student {
      none_becomes_overdue(had, decisions, at)
    } else if row.student == later.student {
      barred_rows_are_refused(had, row.action)
      holdings_are_sound(log, row.student)
      stays_barred(had, decisions, row.action)
      prove is_decided(log + entries_for(log, later), row)
      if had.after_all(decisions) is some(has) { barred_rows_are_refused(has, row.action) }
    }
  }
}

proof fn a_run_settles(log: [Entry], rows: [Event]) {
  require every row in rows { expires_later(row) }
  require is_in_order(rows)
  claim every row in rows { is_settled(log_after(log, rows), row) }

  if rows.last() is some(last) {
    earlier = rows[..rows.size - 1]
    before = log_after(log, earlier)
    a_run_settles(log, earlier)
    deciding_settles(before, last)
    prove every row in earlier { is_settled(log_after(log, rows), row) } by {
      stays_settled(before, row, last)
    }
  }
}

proof fn a_run_bars(was: [Entry], rows: [Event], school: Ledger, row: Event) {
  require is_run(was, rows, school.log), rows.has(row), row.action is not :expire(_)
  claim holdings_in(school.log, row.student) is some(has) and is_barred(has, row.action)

  a_run_settles(was, rows)
  if holdings_in(school.log, row.student) is some(has) { barred_rows_are_refused(has, row.action) }
}

proof fn settled_rows_add_nothing(log: [Entry], rows: [Event]) {
  require every row in rows { is_settled(log, row) }
  claim log_after(log, rows) == log

  if rows.size > 0 { settled_rows_add_nothing(log, rows[..rows.size - 1]) }
}
