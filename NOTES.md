# Notes

## Open questions
- Should every line break in the header be refused? The ticket only refuses them below it, but a
  stray quote in the header can swallow a row too, against rule 11. So the header is refused just
  when it seems to hold a row, and any other wrapped heading is still accepted.

## What must always hold
1. Each of my lessons that I cancel at least 1440 minutes ahead earns exactly one credit, whatever
   it's called. No other lesson earns one. Awards and revokes are the only exceptions.
2. My makeup is paid by the unspent credit that expires first of those that were good when I booked,
   even if it has since been written off, but never by one that's revoked. A tie goes to the older.
3. None of my credits is spent at or after its expiry, or taken away before it, except by a revoke.
   A refund never lengthens my credit's life.
4. My balance is my credits granted, minus those spent and those expired, and never below zero.
5. However often batches are run, at any time my lesson holds at most one credit, my makeup costs at
   most one, and a credit pays for at most one makeup. Only a refund lets a credit pay again, and
   none counts as both spent and expired.
6. Every grant, refusal, spend and correction is in the log with my name, the lesson and the reason,
   and stays there.
7. An evening's run is recorded whole or not at all, even in a crash or beside another run.
8. A correction counts once, and no row dated before it undoes it, however batches are delayed or
   rerun.
9. My cancellation or booking is only ever judged at the time that my teacher typed.
10. Batches that give every time, and the logs that we already have, give the same answers as they
    did before a time could be blank, apart from cells with line breaks.
11. My row is never read as part of another.
12. Running a blank correction again never reverses a credit or booking of mine that's dated at or
    after its first run.

## Other rules
- Each cancellation or award gives its credit's expiry. From that minute no booking can spend the
  credit, and printed balances count it as expired.
- A credit is spent at booking, so the makeup may start after the expiry.
- Minutes count from the school's own origin, from 0 up. `--now` is given by hand.
- An `award`, `refund`, `revoke` or `expire` row may leave `at` blank, or fill it with spaces.
  Unless it's a correction that the log has, it's then checked, ordered, judged and logged as if it
  gave the run's `--now`. Any other row with a blank `at` is bad.
- The log has a blank correction if an earlier run logged a decision, at any minute, typed or not,
  for the same event, student, lesson, start, expiry and note, where notes match as names do. It's
  skipped if one of those is a success. Otherwise it's the row of the refusal that comes first in
  the log, run again with that minute and note.
- Each blank row that's skipped or refused again in that way has its own line on standard error,
  after the decisions and before the count of skipped rows, which includes it. Its minute is from
  the log as the run found it. A row that only repeats another in the same run isn't named.
- There's no list of students, and no check that the log is complete. README.md gives both limits.
- Names of students and lessons match whatever spaces are around them, whichever kind of space or
  form of an accent they use, and whatever invisible characters they hold. Every other difference
  counts, so `Ann` isn't `ann`. A name can't be blank or hold a control character, and a direction
  mark is one.
- A name keeps the spelling that it first has in the log. If an older log spells one name in two
  ways, each keeps its own credits and makeups, any third spelling goes to the first, and a search
  finds both.
- A student's lesson is known by its name and start together, with whichever teacher. Only a match
  of both is refused as `already_credited`.
- A `makeup` row may fill `starts`, which its log line keeps. That only tells makeups apart:
  `already_paid` needs the same name and start. A blank start matches only a blank, and sorts first.
- A spend's log line gives its credit's lesson's start as `credit_starts`, and a write-off's as
  `starts`, and a search shows it. An older line has neither. It means the student's first credit
  with that name, and a search words it without a start.
- A refused cancellation, booking or correction that's run again is judged again, at its own time
  and in its usual order. If it now succeeds, that's logged, and the refusal stays above it.
  Otherwise it's skipped, even if the reason has changed. A row that gives any other time is a new
  row, and so is a correction with any other note.
- Nothing is judged again unless its row is run. A row that succeeded is skipped, even if a
  correction has since reversed it.
- An `expire` row writes off only overdue credits, and is never skipped. If it's run again after a
  late batch, it writes off that batch's credits that were overdue at its time.
- Within a minute the order is `refund`, `revoke`, `cancel`, `award`, `makeup`, `expire`. Rows of
  one kind go by student, lesson, start, expiry and note. Of two credits with the same expiry and
  age, the one that was granted first in the log is spent.
- A late batch's rows are judged by their own times. A booking chooses among all the unspent credits
  that were granted by its time and unexpired then, written off or not, unless they're revoked.
- Spending a written-off credit is logged as `spent`, with the reason `booked_in_time`, and a search
  says that its write-off is undone. It then counts as spent, and not as expired.
- An `award` grants an ordinary credit whatever the notice, as `awarded`, or is refused as
  `already_credited`.
- A `refund` returns the credit that paid, with its old expiry and age, even if it's overdue. It's
  refused as `not_paid` unless the makeup stands paid by a booking from an earlier minute. A
  write-off that the booking undid stays undone, so an `expire` row can write the credit off again.
- A `revoke` takes back a lesson's credit, live or written off, which is then never spent or written
  off, even by a late batch. It's refused as `not_credited` unless the lesson holds a credit from an
  earlier minute, and else as `credit_spent` if that's spent.
- From a correction's minute on, a refunded makeup can be booked again, and a revoked lesson can
  earn a new credit, which has its own age and place in the log.
- To a booking, revoke or `expire` row dated before a refund, the makeup is still paid and its
  credit still spent. To a cancellation or award dated before a revoke, the lesson is still
  credited. A second refund or revoke that's dated before the first finds nothing to reverse.
- In balances, `granted` includes awards. It and `expired` leave out revoked credits, and `spent`
  leaves out refunded makeups.
- A correction's log line has its row's fields and `note`, and a successful refund's adds `credit`
  and `credit_starts`. A search ends each with `; note: ` and the note. No other line has a note.
- A correction is a bad row unless its batch has exactly one `note` column. A note is trimmed, and
  like a name, can't be blank or hold a control character. Notes are compared exactly, except when
  a blank correction is looked for in the log. Other rows ignore that column.
- One bad row stops the whole run, and nothing is saved. The first bad row of each batch is
  reported. A row is bad if it's later than `--now`, if its credit would expire no later than the
  row's own time, or if it fills a column that its event doesn't use.
- A blank award that the log has is never bad for its expiry. So once a batch has been read as far
  as a blank award whose expiry has come, an unreadable log is reported in place of any bad rows.
- Extra columns and blank rows in a batch are ignored. Any other row needs as many cells as the
  header, which has to name each of the six columns once.
- A line break is an LF or a CR. A row that has one in any cell is bad, unless the row is wholly
  blank, and that's reported before its other faults. A heading may have one. But the header is bad
  in the same way if a line that begins inside it, after the six columns, looks like a row: it has
  six or more cells, and one is an event's name.
- `--now` can't be earlier than the log's latest decision. It writes nothing off by itself, and is
  only saved as the time of a decision on a row with a blank `at`.
- Only `run` starts a missing log, and it says so. A damaged log stops every command, and is left as
  it is.
- Balances list every student who is in the log, even if only for a refusal.
