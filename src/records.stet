// A decision as the log shows it: one flat record, with the student, the lesson and the reason.
import json { Json }
import logging
import ./account { CreditName, Decision }
import ./events { Booking, Cancellation, Lesson, Minute, Revocation }
import ./ledger { Entry }

pub type Verdict = granted | refused | spent | expired | refunded | revoked

pub table Reason   | verdict: Verdict {
  enough_notice    | :granted
  short_notice     | :refused
  already_credited | :refused
  earliest_expiry  | :spent
  no_credit        | :refused
  already_paid     | :refused
  overdue          | :expired
  booked_in_time   | :spent
  awarded          | :granted
  called_off       | :refunded
  not_paid         | :refused
  taken_back       | :revoked
  not_credited     | :refused
  credit_spent     | :refused
}

// `starts` is the start of `lesson`, and `credit_starts` is that of `credit`. An older log has
// neither on a write-off or a spend. Only a cancellation or an award has `expires`, only a spend
// or a refund has `credit`, and only a correction has `note`.
pub data Record {
  student: Text,
  lesson: Text,
  at: Minute,
  decision: Verdict,
  reason: Reason,
  starts: Minute? = none,
  expires: Minute? = none,
  credit: Text? = none,
  credit_starts: Minute? = none,
  note: Text? = none,
}

pub Record is Json { is_saved = true }

pub fn Record.of(entry: Entry) -> Record {
  // Nothing about a decision is lost in its record.
  claim result.to_entry() == entry

  reason: Reason = match entry.decision {
    :granted(_) => :enough_notice
    :not_granted(_, :short_notice) => :short_notice
    :not_granted(_, :already_credited) | :not_awarded(_, _) => :already_credited
    :spent(_, _, :earliest_expiry) => :earliest_expiry
    :spent(_, _, :booked_in_time) => :booked_in_time
    :not_spent(_, :no_credit) => :no_credit
    :not_spent(_, :already_paid) => :already_paid
    :expired(_, _) => :overdue
    :awarded(_, _) => :awarded
    :refunded(_, _, _) => :called_off
    :not_refunded(_, _) => :not_paid
    :revoked(_, _) => :taken_back
    :not_revoked(_, _, :not_credited) => :not_credited
    :not_revoked(_, _, :credit_spent) => :credit_spent
  }

  (lesson, at, starts): (Str, Minute, Minute?) = match entry.decision {
    :granted(it) | :not_granted(it, _) | :awarded(it, _) | :not_awarded(it, _) =>
      (it.lesson, it.at, it.starts)
    :spent(it, _, _) | :not_spent(it, _) | :refunded(it, _, _) | :not_refunded(it, _) =>
      (it.lesson, it.at, it.starts)
    :revoked(it, _) | :not_revoked(it, _, _) => (it.lesson, it.at, it.starts)
    :expired(credit, time) => (credit.lesson, time, credit.starts)
  }

  var record = Record {
    student: entry.student,
    lesson,
    at,
    decision: reason.verdict,
    reason,
    starts,
  }

  match entry.decision {
    :granted(it) | :not_granted(it, _) => record.expires = it.expires
    :awarded(it, note) | :not_awarded(it, note) =>
      (record.expires, record.note) = (it.expires, note)
    :spent(_, credit, _) => (record.credit, record.credit_starts) = (credit.lesson, credit.starts)
    :refunded(_, note, credit) =>
      (record.credit, record.credit_starts, record.note) = (credit.name, credit.starts, note)
    :not_refunded(_, note) | :revoked(_, note) | :not_revoked(_, note, _) => record.note = note
    :not_spent(_, _) | :expired(_, _) => {}
  }

  record
}

// Returns none if a field that the reason calls for is missing, or the decision doesn't match it.
pub fn Record.to_entry(self) -> Entry? {
  if @decision != @reason.verdict { return none }
  decision = try (if @note is some(note) { @correction(note) } else { @ordinary_decision() })
  Entry { student: @student, decision }
}

fn Record.ordinary_decision(self) -> Decision? {
  match @reason {
    :enough_notice => :granted(try @cancellation())
    :short_notice => :not_granted(try @cancellation(), :short_notice)
    :already_credited => :not_granted(try @cancellation(), :already_credited)
    :earliest_expiry => :spent(@booking(), try @spent_credit(), :earliest_expiry)
    :booked_in_time => :spent(@booking(), try @spent_credit(), :booked_in_time)
    :no_credit => :not_spent(@booking(), :no_credit)
    :already_paid => :not_spent(@booking(), :already_paid)
    :overdue => :expired(CreditName { lesson: @lesson, starts: @starts }, @at)
    else => none
  }
}

// The note is all that tells a refused award from a refused cancellation.
fn Record.correction(self, note: Text) -> Decision? {
  match @reason {
    :awarded => :awarded(try @cancellation(), note)
    :already_credited => :not_awarded(try @cancellation(), note)
    :called_off =>
      :refunded(@booking(), note, Lesson { name: try @credit, starts: try @credit_starts })
    :not_paid => :not_refunded(@booking(), note)
    :taken_back => :revoked(try @revocation(), note)
    :not_credited => :not_revoked(try @revocation(), note, :not_credited)
    :credit_spent => :not_revoked(try @revocation(), note, :credit_spent)
    else => none
  }
}

fn Record.booking(self) -> Booking { Booking { lesson: @lesson, at: @at, starts: @starts } }

fn Record.cancellation(self) -> Cancellation? {
  Cancellation { lesson: @lesson, at: @at, starts: try @starts, expires: try @expires }
}

fn Record.revocation(self) -> Revocation? {
  Revocation { lesson: @lesson, at: @at, starts: try @starts }
}

fn Record.spent_credit(self) -> CreditName? {
  CreditName { lesson: try @credit, starts: @credit_starts }
}

// Shows the decision on standard error.
pub fn Record.announce(self) {
  logging.log(
    if @decision is :refused { :warn } else { :info },
    "{@decision}",
    fields: [("student", "{@student}"), ("lesson", "{@lesson}"), ("reason", "{@reason.name}")],
    numbers: [("at", @at)],
  )
}
