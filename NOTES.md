# Notes

## Open questions
- **How should the office correct a mistake?** Today it can't, except by editing or restoring the
  log. A credit keeps its first expiry, even one that was mistyped, or lost digits when a batch was
  cut short. A time far in the future that's run with a `--now` to match blocks every earlier
  `--now`. The alternative is a row that reverses a decision.

## What must always hold
1. Each of my lessons that I cancel at least 1440 minutes ahead earns exactly one credit, whatever
   it's called. No other lesson earns one.
2. My makeup is paid by the unspent credit that expires first of those that were good when I booked,
   even if it has since been written off. A tie goes to the older one.
3. None of my credits is spent at or after its expiry, or taken away before it.
4. My balance is my credits granted, minus those spent and those expired, and never below zero.
5. However often batches are run, no makeup costs me two credits, and no credit pays twice or counts
   as both spent and expired.
6. Every grant, refusal and spend is in the log with my name, the lesson and the reason, and stays
   there.
7. An evening's run is recorded whole or not at all, even in a crash or beside another run.

## Other rules
- Each cancellation gives its credit's expiry. From that minute no booking can spend the credit, and
  printed balances count it as expired.
- A credit is spent at booking, so the makeup may start after the expiry.
- Minutes count from the school's own origin, from 0 up. `--now` is given by hand.
- There's no list of students, and no check that the log is complete. README.md gives both limits.
- Names of students and lessons match whatever spaces are around them, whichever kind of space or
  form of an accent they use, and whatever invisible characters they hold. Every other difference
  counts, so `Ann` isn't `ann`. A name can't be blank or hold a control character.
- A name keeps the spelling that it first has in the log. If an older log spells one name in two
  ways, each keeps its own credits and makeups, any third spelling goes to the first, and a search
  finds both.
- A student's lesson is known by its name and start together, with whichever teacher. Only a match
  of both is refused as `already_credited`.
- A `makeup` row may fill `starts`, which its log line keeps. That only tells makeups apart:
  `already_paid` needs the same name and start. A blank start matches only a blank, and sorts first.
- A spend's log line gives its credit's lesson's start as `credit_starts`, and a write-off's as
  `starts`, and a search shows it. An older line has neither. It means the student's first credit
  with that name, and a search words it without a start.
- A refused cancellation or booking that's run again is judged again, at its own time and in its
  usual order. If it now succeeds, that's logged, and the refusal stays above it. Otherwise it's
  skipped, even if the reason has changed. A row with any other time is a new row.
- Nothing is judged again unless its row is run. Grants and spends stand, and their rows are
  skipped.
- An `expire` row writes off only overdue credits, and is never skipped. If it's run again after a
  late batch, it writes off that batch's credits that were overdue at its time.
- Within a minute, cancellations come first, then bookings, then `expire` rows. Rows of one kind go
  by student, lesson, start and expiry. Of two credits with the same expiry and age, the one that's
  first in the log is spent.
- A late batch's rows are judged by their own times. A booking chooses among all the unspent credits
  that were granted by its time and unexpired then, written off or not.
- Spending a written-off credit is logged as `spent`, with the reason `booked_in_time`, and a search
  says that its write-off is undone. It then counts as spent, and not as expired.
- One bad row stops the whole run, and nothing is saved. The first bad row of each batch is
  reported. A row is bad if it's later than `--now`, if its credit would expire no later than the
  cancellation arrived, or if it fills a column that its event doesn't use.
- Extra columns and blank rows in a batch are ignored. Any other row needs as many cells as the
  header, which has to name each of the six columns once.
- `--now` can't be earlier than the log's latest decision. It's never saved, and writes nothing off.
- Only `run` starts a missing log, and it says so. A damaged log stops every command, and is left as
  it is.
- Balances list every student who is in the log, even if only for a refusal.
