# Notes

## What must always hold
1. Each of my lessons that I cancel at least 1440 minutes ahead earns exactly one credit, whatever
   it's called. No other lesson earns one. Awards and revokes are the only exceptions.
2. My makeup is paid by the unspent credit that expires first of those that were good when I booked,
   even if it has since been written off, but never by one that's revoked. A tie goes to the older.
3. None of my credits is spent at or after its expiry, or taken away before it, except by a revoke.
   A refund never lengthens my credit's life.
4. My balance is my credits granted, minus those spent and those expired, and never below zero. No
   credit counts as both spent and expired.
5. However often batches are run, at any time my lesson holds at most one credit, my makeup costs at
   most one, and a credit pays for at most one makeup. Only a refund lets a credit pay again.
6. Every grant, refusal, spend and correction is in the log with my name, the lesson and the reason,
   and stays there.
7. An evening's run is recorded whole or not at all, even in a crash or beside another run.
8. However batches are delayed or rerun, a correction counts once, and no row dated before it undoes
   it. Running a blank one again never reverses a credit or booking of mine that's dated at or after
   its first run.
9. My cancellation or booking is only ever judged at the time that my teacher typed.
10. A log that an older version wrote still gives the same accounts.
11. My row is never read as part of another. README.md gives the one limit, which is in the header.

## Other rules
### Batches
- Extra columns and blank rows are ignored, and a cell of spaces is blank. Any other row needs as
  many cells as the header, which has to name each of the six columns once.
- A row is also bad if it fills a column that its event doesn't use, or if it's a correction and its
  batch doesn't have exactly one `note` column.
- A line break is an LF or a CR. It's reported before a row's other faults, and a wholly blank row
  may have one. The header is bad in the same way if a line that begins inside it, after the six
  columns, looks like a row: it has six or more cells, and one is an event's name.
- The first bad row of each batch is reported, whatever state the log is in. But once a batch has
  been read as far as a blank award whose expiry has come, an unreadable log is reported instead.

### Names and notes
- A name or a note is trimmed. It can't be blank or hold a control character, and a direction mark
  is one.
- Names of students and lessons match whichever kind of space or form of an accent they use, and
  whatever invisible characters they hold. Every other difference counts, so `Ann` isn't `ann`.
  Notes match in that way when a blank correction is looked for in the log, and otherwise exactly.
- A name keeps the spelling that it first has in the log. If an older log spells one name in two
  ways, each keeps its own credits and makeups, any third spelling goes to the first, and a search
  finds both.

### Decisions
- Rows of one minute and kind go by student, lesson, start, expiry and note, with a blank start
  first.
- A credit is spent at booking, so the makeup may start after the expiry.
- Of two credits with the same expiry and age, the one that was granted first in the log is spent. A
  refunded credit keeps its age and place, even if it's overdue, and a replacement has its own.
- A written-off credit that's spent counts as spent, and not as expired. The write-off stays undone
  after a refund, so an `expire` row can write the credit off again.
- From a correction's minute on, a refunded makeup can be booked again, and a revoked lesson can
  earn a new credit. A second refund or revoke that's dated before the first finds nothing to
  reverse.

### Running a row again
- Nothing is judged again unless its row is run. A row that gives any other time is a new row, and
  so is a correction with any other note.
- A row that succeeded is skipped, even if a correction has since reversed it. A refused one is
  judged again at its own time and in its usual order. If it now succeeds, that's logged below the
  refusal. Otherwise it's skipped, even if the reason has changed.
- An `expire` row is never skipped. If it's run again after a late batch, it writes off that batch's
  credits that were overdue at its time.
- The log has a blank correction if an earlier run logged a decision for the same event, student,
  lesson, start, expiry and note. If those are all refusals, the one that comes first in the log
  gives the row its minute and its note. Any other blank row is checked, ordered, judged and logged
  as if it gave the run's `--now`.
- The lines that name skipped blank corrections come after the decisions, and before the count of
  skipped rows, which includes them. Their minutes are from the log as the run found it. A row that
  only repeats another in the same run isn't named.

### The log
- A cancellation is refused as `short_notice`, or like an award, as `already_credited`. A booking is
  refused as `already_paid` or `no_credit`, and a refund as `not_paid`. A revoke is refused as
  `not_credited`, or if the lesson does hold an earlier credit, as `credit_spent`.
- An award is granted as `awarded`. A written-off credit is spent as `booked_in_time`, and a search
  says that its write-off is undone.
- A makeup's line keeps its `starts`. A spend or a refund names its credit's lesson in `credit` and
  `credit_starts`, and a write-off gives that start as `starts`. A search shows it. An older spend
  or write-off has no such start. It means the student's first credit with that name, and a search
  words it without one.
- A correction's line has its row's fields and `note`, and a search ends it with `; note: ` and the
  note. No other line has a note.
- `--now` writes nothing off by itself, and is only saved as the time of a decision on a blank row.
- Only `run` starts a missing log, and it says so. A damaged log stops every command, and is left as
  it is.
- Balances list every student who is in the log, even if only for a refusal.
