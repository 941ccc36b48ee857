// What a parent who reads the log can count on. These say what must never happen, without the
// rules' help, and hold for the log of every Ledger.
part proofs/promises

import ./account { Credit, CreditId, CreditName, Decision }
import ./events {
  Action, Booking, Cancellation, Event, Lesson, Makeup, Minute, in_time_order, is_in_order,
  may_precede,
}
import ./ledger { Entry, Ledger }
import ./rules {
  Holdings, entries_for, expires_later, holdings_in, is_decided, is_settled, log_after,
}

spec fn grants(entry: Entry, student: Text, lesson: Lesson) -> Bool {
  entry.student == student
    and entry.decision is :granted(it)
    and it.lesson == lesson.name
    and it.starts == lesson.starts
}

spec fn pays_for(entry: Entry, student: Text, makeup: Makeup) -> Bool {
  entry.student == student
    and entry.decision is :spent(it, _, _)
    and it.lesson == makeup.name
    and it.starts == makeup.starts
}

// The start of the first lesson with that name that earned the student a credit.
spec fn first_credited(log: [Entry], student: Text, name: Text) -> Minute? {
  last = try log.last()
  if first_credited(log[..log.size - 1], student, name) is some(starts) { return starts }
  if last.student == student and last.decision is :granted(it) and it.lesson == name {
    it.starts
  } else {
    none
  }
}

// An older line gives no start, and means the lesson that starts at `first`.
spec fn is_from(credit: CreditName, lesson: Lesson, first: Minute?) -> Bool {
  credit.lesson == lesson.name and (credit.starts else first) == lesson.starts
}

spec fn spends(entry: Entry, student: Text, lesson: Lesson, first: Minute?) -> Bool {
  entry.student == student
    and entry.decision is :spent(_, credit, _)
    and is_from(credit, lesson, first)
}

spec fn writes_off(entry: Entry, student: Text, lesson: Lesson, first: Minute?) -> Bool {
  entry.student == student
    and entry.decision is :expired(credit, _)
    and is_from(credit, lesson, first)
}

spec fn undoes_write_off(entry: Entry, student: Text, lesson: Lesson, first: Minute?) -> Bool {
  spends(entry, student, lesson, first) and entry.decision is :spent(_, _, :booked_in_time)
}

pub proof fn nothing_counts_twice(school: Ledger, student: Text, lesson: Lesson, makeup: Makeup) {
  spec first = first_credited(school.log, student, lesson.name)

  // No lesson earns two credits, and no makeup costs two.
  claim school.log.count(entry => grants(entry, student, lesson)) <= 1
  claim school.log.count(entry => pays_for(entry, student, makeup)) <= 1

  // A credit is spent or written off at most once, and only if it was granted. The one exception is
  // a spend which says that it undoes the write-off.
  spec spent = school.log.count(entry => spends(entry, student, lesson, first))
  spec written_off = school.log.count(entry => writes_off(entry, student, lesson, first))
  spec undone = school.log.count(entry => undoes_write_off(entry, student, lesson, first))
  claim undone <= written_off
  claim spent + written_off - undone <= school.log.count(entry => grants(entry, student, lesson))

  holdings_count_entries(school.log, student, lesson, makeup)
  holdings_count_uses(school.log, student, lesson, first)
}

pub proof fn expiry_is_kept(school: Ledger, grant: Entry, use: Entry) {
  require school.log.has(grant), school.log.has(use), grant.student == use.student

  // No credit is spent at or after its expiry, or written off before it.
  claim if grant.decision is :granted(it) {
    lesson = Lesson { name: it.lesson, starts: it.starts }
    first = first_credited(school.log, use.student, it.lesson)
    match use.decision {
      :spent(booking, credit, _) =>
        not is_from(credit, lesson, first) or it.at <= booking.at < it.expires
      :expired(credit, at) => not is_from(credit, lesson, first) or at >= it.expires
      else => true
    }
  }

  holdings_keep_times(school.log, grant)
  holdings_keep_times(school.log, use)
  if grant.decision is :granted(it) { holdings_know_first(school.log, use.student, it.lesson) }
}

// The table's grants and spends are those in the student's part of the log.
pub proof fn standings_count_the_log(school: Ledger, now: Minute) {
  claim every (student, standing) in school.standings(now) {
    standing.granted == grant_count(school.log, student)
      and standing.spent == spend_count(school.log, student)
  } by {
    holdings_have_totals(school.log, student)
  }
}

spec fn grant_count(log: [Entry], student: Text) -> Int {
  log.count(entry => entry.student == student and entry.decision is :granted(_))
}

spec fn spend_count(log: [Entry], student: Text) -> Int {
  log.count(entry => entry.student == student and entry.decision is :spent(_, _, _))
}

// Whether running the rows turns the log `was` into `now`.
spec fn is_run(was: [Entry], rows: [Event], now: [Entry]) -> Bool {
  is_in_order(rows) and now == log_after(was, rows) and every row in rows { expires_later(row) }
}

// Whatever the log held before, a cancellation that's run with enough notice has its one credit.
pub proof fn a_timely_cancellation_is_credited(
  was: [Entry],
  rows: [Event],
  school: Ledger,
  student: Text,
  it: Cancellation,
) {
  require is_run(was, rows, school.log)
  require rows.has(Event { student, action: :cancel(it) }), it.starts - it.at >= 1440

  spec log = school.log
  spec lesson = Lesson { name: it.lesson, starts: it.starts }
  claim log.count(entry => grants(entry, student, lesson)) == 1

  a_run_bars(was, rows, school, Event { student, action: :cancel(it) })
  holdings_count_entries(log, student, lesson, Makeup { name: "", starts: none })
}

// Whatever was refused or written off before, a booking that's run is only left unpaid if every
// credit that was good at its time has been spent.
pub proof fn no_good_credit_is_passed_over(
  was: [Entry],
  rows: [Event],
  school: Ledger,
  grant: Entry,
  booking: Booking,
) {
  require is_run(was, rows, school.log)
  require rows.has(Event { student: grant.student, action: :book(booking) })

  spec log = school.log
  spec student = grant.student
  spec makeup = Makeup { name: booking.lesson, starts: booking.starts }
  claim if log.has(grant) and grant.decision is :granted(it) and it.at <= booking.at < it.expires {
    lesson = Lesson { name: it.lesson, starts: it.starts }
    first = first_credited(log, student, it.lesson)
    log.count(entry => pays_for(entry, student, makeup)) == 1
      or log.count(entry => spends(entry, student, lesson, first)) == 1
  }

  a_run_bars(was, rows, school, Event { student, action: :book(booking) })
  holdings_keep_times(log, grant)
  if grant.decision is :granted(it) {
    holdings_count_entries(log, student, rules.lesson_of(it), makeup)
    holdings_count_uses(log, student, rules.lesson_of(it), first_credited(log, student, it.lesson))
  }
}

// Grants and spends stand: running their rows again adds nothing, however much later.
pub proof fn a_success_stands(school: Ledger, entry: Entry, row: Event) {
  require school.log.has(entry), rules.decides(entry, row)
  claim if entry.decision is :granted(_) | :spent(_, _, _) {
    entries_for(school.log, row).is_empty()
  }

  holdings_keep_times(school.log, entry)
}

// Deciding the same rows again adds nothing. main.stet extends this to the rows as they were read.
pub proof fn a_second_run_adds_nothing(log: [Entry], rows: [Event]) {
  require every row in rows { expires_later(row) }
  claim if in_time_order(rows) returns sorted {
    log_after(log_after(log, sorted), sorted) == log_after(log, sorted)
  }

  if in_time_order(rows) returns sorted {
    a_run_settles(log, sorted)
    settled_rows_add_nothing(log_after(log, sorted), sorted)
  }
}
