// What a parent who reads the log can count on. These say what must never happen, without the
// rules' help, and hold for the log of every Ledger.
part proofs/promises

import ./account { Credit, CreditId, CreditName, Decision }
import ./events {
  Action, Booking, Cancellation, Event, Lesson, Makeup, Minute, in_time_order, is_in_order,
  may_precede,
}
import ./ledger { Entry, Ledger }
import ./rules {
  Holdings, entries_for, expires_later, holdings_in, is_decided, is_settled, log_after,
}

pub spec fn time_of(entry: Entry) -> Int {
  match entry.decision {
    :granted(it) | :not_granted(it, _) | :awarded(it, _) | :not_awarded(it, _) => it.at
    :spent(it, _, _) | :not_spent(it, _) | :refunded(it, _, _) | :not_refunded(it, _) => it.at
    :revoked(it, _) | :not_revoked(it, _, _) => it.at
    :expired(_, at) => at
  }
}

spec fn grants(entry: Entry, student: Text, lesson: Lesson) -> Bool {
  entry.student == student
    and entry.decision is :granted(it) | :awarded(it, _)
    and it.lesson == lesson.name
    and it.starts == lesson.starts
}

spec fn revokes(entry: Entry, student: Text, lesson: Lesson) -> Bool {
  entry.student == student
    and entry.decision is :revoked(it, _)
    and it.lesson == lesson.name
    and it.starts == lesson.starts
}

// The lesson's latest grant, unless a revoke comes after it.
spec fn held_grant(log: [Entry], student: Text, lesson: Lesson) -> Cancellation? {
  last = try log.last()
  if revokes(last, student, lesson) { return none }
  if grants(last, student, lesson) and last.decision is :granted(it) | :awarded(it, _) { return it }
  held_grant(log[..log.size - 1], student, lesson)
}

spec fn pays_for(entry: Entry, student: Text, makeup: Makeup) -> Bool {
  entry.student == student
    and entry.decision is :spent(it, _, _)
    and it.lesson == makeup.name
    and it.starts == makeup.starts
}

spec fn calls_off(entry: Entry, student: Text, makeup: Makeup) -> Bool {
  entry.student == student
    and entry.decision is :refunded(it, _, _)
    and it.lesson == makeup.name
    and it.starts == makeup.starts
}

// The start of the first lesson with that name that earned the student a credit.
spec fn first_credited(log: [Entry], student: Text, name: Text) -> Minute? {
  last = try log.last()
  if first_credited(log[..log.size - 1], student, name) is some(starts) { return starts }
  if last.student == student
      and last.decision is :granted(it) | :awarded(it, _)
      and it.lesson == name {
    it.starts
  } else {
    none
  }
}

// An older line gives no start, and means the lesson that starts at `first`.
spec fn is_from(credit: CreditName, lesson: Lesson, first: Minute?) -> Bool {
  credit.lesson == lesson.name and (credit.starts else first) == lesson.starts
}

spec fn spends(entry: Entry, student: Text, lesson: Lesson, first: Minute?) -> Bool {
  entry.student == student
    and entry.decision is :spent(_, credit, _)
    and is_from(credit, lesson, first)
}

spec fn gives_back(entry: Entry, student: Text, lesson: Lesson) -> Bool {
  entry.student == student and entry.decision is :refunded(_, _, credit) and credit == lesson
}

spec fn writes_off(entry: Entry, student: Text, lesson: Lesson, first: Minute?) -> Bool {
  entry.student == student
    and entry.decision is :expired(credit, _)
    and is_from(credit, lesson, first)
}

spec fn undoes_write_off(entry: Entry, student: Text, lesson: Lesson, first: Minute?) -> Bool {
  spends(entry, student, lesson, first) and entry.decision is :spent(_, _, :booked_in_time)
}

// How many credits the lesson holds.
spec fn credits_held(log: [Entry], student: Text, lesson: Lesson) -> Int {
  log.count(entry => grants(entry, student, lesson))
    - log.count(entry => revokes(entry, student, lesson))
}

// How many credits the makeup costs.
spec fn credits_paid(log: [Entry], student: Text, makeup: Makeup) -> Int {
  log.count(entry => pays_for(entry, student, makeup))
    - log.count(entry => calls_off(entry, student, makeup))
}

// How many makeups the lesson's credit pays for.
spec fn makeups_paid(log: [Entry], student: Text, lesson: Lesson, first: Minute?) -> Int {
  log.count(entry => spends(entry, student, lesson, first))
    - log.count(entry => gives_back(entry, student, lesson))
}

pub proof fn nothing_counts_twice(school: Ledger, student: Text, lesson: Lesson, makeup: Makeup) {
  spec first = first_credited(school.log, student, lesson.name)

  // No lesson holds two credits, no makeup costs two, and only a credit that's held pays for one.
  spec spent = makeups_paid(school.log, student, lesson, first)
  claim 0 <= spent <= credits_held(school.log, student, lesson) <= 1
  claim 0 <= credits_paid(school.log, student, makeup) <= 1

  // Each grant's credit ends up spent or written off at most once. A write-off only stops counting
  // by a spend which says that it undoes it.
  spec written_off = school.log.count(entry => writes_off(entry, student, lesson, first))
  spec undone = school.log.count(entry => undoes_write_off(entry, student, lesson, first))
  claim undone <= written_off
  claim spent + written_off - undone <= school.log.count(entry => grants(entry, student, lesson))

  holdings_count_entries(school.log, student, lesson, makeup)
  holdings_count_uses(school.log, student, lesson, first)
}

// The entries that are dated up to that minute, in whatever order they were decided.
spec fn as_of(log: [Entry], minute: Int) -> [Entry] {
  log.filter(entry => time_of(entry) <= minute)
}

// However late its batches came, the log shows no minute at which something counted twice.
pub proof fn nothing_counts_twice_at_any_time(
  school: Ledger,
  student: Text,
  lesson: Lesson,
  makeup: Makeup,
  minute: Int,
) {
  spec log = as_of(school.log, minute)
  spec first = first_credited(school.log, student, lesson.name)
  claim 0 <= makeups_paid(log, student, lesson, first) <= credits_held(log, student, lesson) <= 1
  claim 0 <= credits_paid(log, student, makeup) <= 1

  lessons_count_by_time(school.log, student, lesson, first, minute)
  makeups_count_by_time(school.log, student, makeup, minute)
}

// Whether the entry gives the lesson a credit, takes that away or gives it back.
spec fn changes_hands(entry: Entry, student: Text, lesson: Lesson) -> Bool {
  grants(entry, student, lesson)
    or revokes(entry, student, lesson)
    or gives_back(entry, student, lesson)
}

// Once a correction is in the log, no row that's dated before it can change what it corrected.
pub proof fn no_earlier_row_undoes_a_correction(
  school: Ledger,
  correction: Entry,
  index: Int,
  lesson: Lesson,
  makeup: Makeup,
) {
  require 0 <= index < school.log.size, school.log[..index].has(correction)

  spec (before, next, student) = (school.log[..index], school.log[index], correction.student)
  spec first = first_credited(before, student, lesson.name)
  claim if changes_hands(correction, student, lesson) and time_of(next) < time_of(correction) {
    not changes_hands(next, student, lesson) and not spends(next, student, lesson, first)
  }

  // A batch can't have a credit that expires before it's granted, though an edited log can.
  claim if changes_hands(correction, student, lesson) and writes_off(next, student, lesson, first) {
    held_grant(before, student, lesson) is some(it)
      and (time_of(next) >= time_of(correction) or it.expires < it.at)
  }

  claim if calls_off(correction, student, makeup) and time_of(next) < time_of(correction) {
    not pays_for(next, student, makeup) and not calls_off(next, student, makeup)
  }

  ledger.each_entry_followed(school, index)
  holdings_know_first(before, student, lesson.name)
  holdings_know_grant(before, student, lesson)
  holdings_keep_times(before, correction)
  holdings_know_last_change(before, correction, lesson)

  holdings_are_sound(before, student)
  if next.student == student and holdings_in(before, student) is some(had) {
    // The lesson's last change isn't before the correction, and its next isn't before its last.
    changes_go_forward(had, next, lesson, first)
  }
}

// Whether the entry revokes the lesson that `earlier` credits, or refunds the makeup that it pays.
pub spec fn reverses(entry: Entry, earlier: Entry) -> Bool {
  match entry.decision {
    :revoked(it, _) => grants(earlier, entry.student, Lesson { name: it.lesson, starts: it.starts })
    :refunded(it, _, _) =>
      pays_for(earlier, entry.student, Makeup { name: it.lesson, starts: it.starts })
    else => false
  }
}

// A correction never reverses a credit or booking from its own minute or a later one.
pub proof fn only_the_past_is_reversed(log: [Entry], index: Int) {
  require 0 <= index < log.size, holdings_in(log, log[index].student) is not none

  spec entry = log[index]
  claim every earlier in log[..index] {
    if reverses(entry, earlier) { time_of(earlier) < time_of(entry) }
  } by {
    rules.prefix_is_sound(log, index + 1, entry.student)
    holdings_keep_times(log[..index], earlier)
    holdings_are_sound(log[..index], entry.student)
  }
}

// A credit is only spent or written off while its lesson holds it. It's never spent at or after the
// expiry that it was granted with, even after a refund, or written off before that.
pub proof fn expiry_is_kept(school: Ledger, index: Int, lesson: Lesson) {
  require 0 <= index < school.log.size

  spec use = school.log[index]
  spec grant = held_grant(school.log[..index], use.student, lesson)
  spec first = first_credited(school.log[..index], use.student, lesson.name)
  claim if spends(use, use.student, lesson, first) {
    grant is some(it) and it.at <= time_of(use) < it.expires
  }

  claim if writes_off(use, use.student, lesson, first) {
    grant is some(it) and time_of(use) >= it.expires
  }

  ledger.each_entry_followed(school, index)
  holdings_know_first(school.log[..index], use.student, lesson.name)
  holdings_know_grant(school.log[..index], use.student, lesson)
}

// The table's grants and spends are those in the student's part of the log that still stand.
pub proof fn standings_count_the_log(school: Ledger, now: Minute) {
  claim every (student, standing) in school.standings(now) {
    standing.granted == grant_count(school.log, student) - revoke_count(school.log, student)
      and standing.spent == spend_count(school.log, student) - refund_count(school.log, student)
  } by {
    holdings_have_totals(school.log, student)
  }
}

spec fn grant_count(log: [Entry], student: Text) -> Int {
  log.count(entry => entry.student == student and entry.decision is :granted(_) | :awarded(_, _))
}

spec fn revoke_count(log: [Entry], student: Text) -> Int {
  log.count(entry => entry.student == student and entry.decision is :revoked(_, _))
}

spec fn spend_count(log: [Entry], student: Text) -> Int {
  log.count(entry => entry.student == student and entry.decision is :spent(_, _, _))
}

spec fn refund_count(log: [Entry], student: Text) -> Int {
  log.count(entry => entry.student == student and entry.decision is :refunded(_, _, _))
}

// Whether running the rows turns the log `was` into `now`.
spec fn is_run(was: [Entry], rows: [Event], now: [Entry]) -> Bool {
  is_in_order(rows) and now == log_after(was, rows) and every row in rows { expires_later(row) }
}

// Whatever the log held before, an award or a timely cancellation that's run has its one credit,
// unless a revoke with a later time took that back.
pub proof fn a_timely_cancellation_is_credited(
  was: [Entry],
  rows: [Event],
  school: Ledger,
  row: Event,
  it: Cancellation,
) {
  require is_run(was, rows, school.log), rows.has(row)
  require (row.action == :cancel(it) and it.starts - it.at >= 1440)
    or (row.action is :award(awarded, _) and awarded == it)

  spec log = school.log
  spec lesson = Lesson { name: it.lesson, starts: it.starts }
  claim credits_held(log, row.student, lesson) == 1 or any entry in log {
    revokes(entry, row.student, lesson) and time_of(entry) > it.at
  }

  a_run_bars(was, rows, school, row)
  holdings_count_entries(log, row.student, lesson, Makeup { name: "", starts: none })
  holdings_know_corrections(log, row.student, lesson, Makeup { name: "", starts: none })
}

// Whatever was refused or written off before, a booking that's run is only left unpaid if every
// credit that's held and was good at its time has been spent. A refund with a later time may since
// have freed the makeup or the credit.
pub proof fn no_good_credit_is_passed_over(
  was: [Entry],
  rows: [Event],
  school: Ledger,
  student: Text,
  lesson: Lesson,
  booking: Booking,
) {
  require is_run(was, rows, school.log)
  require rows.has(Event { student, action: :book(booking) })

  spec log = school.log
  spec makeup = Makeup { name: booking.lesson, starts: booking.starts }
  spec first = first_credited(log, student, lesson.name)
  claim if held_grant(log, student, lesson) is some(it) and it.at <= booking.at < it.expires {
    credits_paid(log, student, makeup) == 1
      or makeups_paid(log, student, lesson, first) == 1
      or any entry in log {
        (calls_off(entry, student, makeup) or gives_back(entry, student, lesson))
          and time_of(entry) > booking.at
      }
  }

  a_run_bars(was, rows, school, Event { student, action: :book(booking) })
  holdings_know_grant(log, student, lesson)
  holdings_count_entries(log, student, lesson, makeup)
  holdings_count_uses(log, student, lesson, first)
  holdings_know_corrections(log, student, lesson, makeup)
}

// A row that succeeded is never decided again, however much later it's run and among whatever other
// rows, even if a correction has reversed it.
pub proof fn no_run_repeats_a_success(log: [Entry], rows: [Event], entry: Entry, row: Event) {
  spec after = log_after(log, rows)
  claim log.is_prefix_of(after)
  claim if log.has(entry) and rules.decides(entry, row) and not rules.refuses(entry.decision) {
    not is_decided(after[log.size..], row)
  }

  if rows.last() is some(last) {
    before = log_after(log, rows[..rows.size - 1])
    no_run_repeats_a_success(log, rows[..rows.size - 1], entry, row)
    holdings_keep_times(before, entry)
    holdings_are_sound(before, entry.student)
    if log.has(entry) and rules.decides(entry, row) and not rules.refuses(entry.decision) {
      prove not is_decided(entries_for(before, last), row)
    }
  }
}

// Deciding the same rows again, or some of them, adds nothing. rerun_promises.stet extends this to
// the rows as they were read.
pub proof fn a_second_run_adds_nothing(log: [Entry], rows: [Event], again: [Event]) {
  require every row in rows { expires_later(row) }
  require every row in again { rows.has(row) }
  claim if in_time_order(rows) returns sorted {
    log_after(log_after(log, sorted), again) == log_after(log, sorted)
  }

  if in_time_order(rows) returns sorted {
    a_run_settles(log, sorted)

    // Each row is now settled, so the log never moves on from where the first run left it.
    settled_rows_add_nothing(log_after(log, sorted), again)
  }
}
