// The tables and notices that the office reads.
import unicode
import ./account { CreditName, Decision, Standing, notice_minutes }
import ./events { Cancellation, Event }
import ./records { Record }

pub fn balances(standings: [(Text, Standing)]) -> Text {
  var rows: List<List<Text>> = [["student", "granted", "spent", "expired", "balance"]]
  for (student, it) in standings {
    rows.push([student, "{it.granted}", "{it.spent}", "{it.expired}", "{it.balance}"])
  }

  unicode.format_table(rows, [:left, :right, :right, :right, :right])
}

pub fn history(found: [Record]) -> Text {
  var rows: List<List<Text>> = [["at", "lesson", "decision", "reason"]]
  for record in found {
    entry = record.to_entry() else panic("records are checked as the log is read")
    var reason = explain(entry.decision)
    if record.note is some(note) { reason.add("; note: {note}") }
    rows.push(["{record.at}", record.lesson, record.decision.name, reason])
  }

  unicode.format_table(rows, [:right])
}

// Names a blank correction that added nothing, given the row that the log has for it.
pub fn skipped(logged: Event) -> Text {
  (kind, lesson) = match logged.action {
    :award(it, _) => ("award", it.lesson)
    :refund(it, _) => ("refund", it.lesson)
    :revoke(it, _) => ("revoke", it.lesson)
    :cancel(_) | :book(_) | :expire(_) => panic("only a correction is looked for in the log")
  }

  "skipped the {kind} for {logged.student}, {lesson}, which the log has from minute "
    + "{logged.action.at()}; to make it again, give another note or type its time"
}

// Gives the reason in words that the office can pass on to a parent.
fn explain(decision: Decision) -> Text {
  match decision {
    :granted(it) => "{notice(it)}; the credit expires at {it.expires}"
    :not_granted(it, :short_notice) =>
      "{notice(it)}; a credit needs {notice_minutes} minutes' notice"
    :not_granted(_, :already_credited) | :not_awarded(_, _) =>
      "this lesson has already earned a credit"
    :spent(_, credit, :earliest_expiry) =>
      "makeup paid by the credit from {source(credit)}, which was next to expire"
    :spent(_, credit, :booked_in_time) =>
      "makeup paid by the credit from {source(credit)}; booked in time, so its write-off is undone"
    :not_spent(_, :no_credit) => "no unexpired credit to pay for the makeup"
    :not_spent(_, :already_paid) => "this makeup is already paid for"
    :expired(credit, _) => if credit.starts is some(starts) {
      "the credit from the lesson at {starts} wasn't spent before its expiry"
    } else {
      "the credit wasn't spent before its expiry"
    }
    :awarded(it, _) => "awarded for the lesson at {it.starts}; the credit expires at {it.expires}"
    :refunded(_, _, credit) => "the credit from {credit.name} at {credit.starts} is returned"
    :not_refunded(_, _) => "no earlier payment to refund"
    :revoked(it, _) => "the credit from the lesson at {it.starts} is taken back"
    :not_revoked(_, _, :not_credited) => "no earlier credit to revoke"
    :not_revoked(_, _, :credit_spent) => "the credit is spent; refund its makeup first"
  }
}

fn source(credit: CreditName) -> Text {
  if credit.starts is some(starts) { "{credit.lesson} at {starts}" } else { credit.lesson }
}

fn notice(cancellation: Cancellation) -> Text {
  ahead = cancellation.starts - cancellation.at
  side = if ahead < 0 { "after" } else { "before" }
  unit = if ahead.abs() == 1 { "minute" } else { "minutes" }
  "cancelled {ahead.abs()} {unit} {side} the start at {cancellation.starts}"
}
