// A decision as the log shows it: one flat record, with the student, the lesson and the reason.
import logging
import ./events { Minute }
import ./ledger { Entry }

pub type Verdict = granted | refused | spent | expired

pub table Reason   | verdict: Verdict {
  enough_notice    | :granted
  short_notice     | :refused
  already_credited | :refused
  earliest_expiry  | :spent
  no_credit        | :refused
  already_paid     | :refused
  overdue          | :expired
}

// Only a cancellation has `starts` and `expires`, and only a spend has `credit`.
pub data Record {
  student: Text,
  lesson: Text,
  at: Minute,
  decision: Verdict,
  reason: Reason,
  starts: Minute? = none,
  expires: Minute? = none,
  credit: Text? = none,
}

pub fn Record.of(entry: Entry) -> Record {
  reason: Reason = match entry.decision {
    :granted(_) => :enough_notice
    :not_granted(_, :short_notice) => :short_notice
    :not_granted(_, :already_credited) => :already_credited
    :spent(_, _) => :earliest_expiry
    :not_spent(_, :no_credit) => :no_credit
    :not_spent(_, :already_paid) => :already_paid
    :expired(_, _) => :overdue
  }

  (student, decision) = (entry.student, reason.verdict)
  match entry.decision {
    :granted(it) | :not_granted(it, _) => Record {
      student,
      lesson: it.lesson,
      at: it.at,
      decision,
      reason,
      starts: it.starts,
      expires: it.expires,
    }
    :spent(it, credit) => Record { student, lesson: it.lesson, at: it.at, decision, reason, credit }
    :not_spent(it, _) => Record { student, lesson: it.lesson, at: it.at, decision, reason }
    :expired(lesson, at) => Record { student, lesson, at, decision, reason }
  }
}

// Shows the decision on standard error.
pub fn Record.announce(self) {
  logging.log(
    if @decision is :refused { :warn } else { :info },
    "{@decision}",
    fields: [("student", "{@student}"), ("lesson", "{@lesson}"), ("reason", "{@reason.name}")],
    numbers: [("at", @at)],
  )
}
