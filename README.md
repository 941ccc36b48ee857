# Lesson Makeup Credit Ledger

Grants a makeup credit for each music lesson that's cancelled at least 1440 minutes ahead, and pays
each makeup from the credit that expires first. Each evening it reads the teachers' batches at once,
decides their rows together in time order, adds the decisions to a log, and prints the balances.
The office corrects mistakes with rows of its own.

## Using it

    stet build    # writes tmp/main

A batch is a CSV file with these six columns, in any order. Times are whole minutes.

    cat > piano.csv <<END
    event,student,lesson,at,starts,expires
    cancel,ann,piano-1,100,1540,9000
    cancel,bo,piano-2,101,1540,9000
    makeup,ann,piano-extra,300,,
    END
    cat > cello.csv <<END
    event,student,lesson,at,starts,expires
    cancel,ann,cello-1,200,3000,5000
    expire,ann,,400,,
    END

| event | at | Other columns |
|-|-|-|
| `cancel` | when the cancellation arrived | `lesson`, when it `starts`, and when its credit `expires` |
| `makeup` | when the makeup was booked | `lesson` names the makeup, and `starts` may say when it starts |
| `expire` | when to write off the student's overdue credits, or blank for `--now` | none |

A student's lesson is known by its name and its start, so two lessons may share a name. A mistyped
start counts as another lesson, and can earn or cost another credit. So can a makeup whose start is
blank in one row and filled in another.

`--now` is the current minute. A batch is safe to run again, and its refused rows are then judged
again. So if a late batch brings the credit for a refused booking, run that booking's batch again. A
late booking can spend any unspent credit that was good at its time, even one that's written off.

    $ tmp/main run --now 500 piano.csv cello.csv
    student  granted  spent  expired  balance
    ann            2      1        0        1
    bo             0      0        0        0
    $ tmp/main balances --now 9000
    student  granted  spent  expired  balance
    ann            2      1        1        0
    bo             0      0        0        0
    $ tmp/main search bo
     at  lesson   decision  reason
    101  piano-2  refused   cancelled 1439 minutes before the start at 1540; a credit needs 1440 minutes' notice

A run also shows each decision on standard error. The log is makeups.jsonl, or the file that
`--log FILE` names. It has a JSON object for each decision, and the balances are rebuilt from it, so
it's the one file to back up.

The exit code is 1 if a search finds nothing, 2 for a bad batch or command line, and 3 if the log
can't be read or saved, or the output can't be written.

### Corrections
Any batch may have these rows too. Each says why in a `note` column, which other rows ignore.

| event | Columns | What it does | When it's refused |
|-|-|-|-|
| `award` | as `cancel` | grants the lesson a credit, whatever the notice | the lesson is already credited |
| `refund` | as `makeup` | calls off the makeup, and returns its credit with the old expiry | no booking from an earlier minute stands paid |
| `revoke` | `lesson` and `starts` | takes back the lesson's credit, even if it's written off | the lesson holds no credit from an earlier minute, or that's spent |

Leave a correction's `at` blank, and it's made at `--now`. Prefer that to back-dating it, since a
back-dated refund or revoke is refused if it comes before its booking or credit. An award's
`expires` then has to be later than `--now`, unless the log already has that award, made or refused.
A `cancel` or `makeup` row always needs its time.

Within a minute the order is refund, revoke, cancel, award, makeup, expire. So one minute can move a
makeup, or replace a credit. This settles Bo's dispute, and shortens one of Ann's credits:

    cat > office.csv <<END
    event,student,lesson,at,starts,expires,note
    award,bo,piano-2,,1540,9000,our phone was down
    revoke,ann,piano-1,,1540,,the expiry was mistyped
    award,ann,piano-1,,1540,8000,the expiry is 8000
    END

    $ tmp/main run --now 600 office.csv
    student  granted  spent  expired  balance
    ann            2      1        0        1
    bo             1      0        0        1

`granted` includes awards. It and `expired` leave out revoked credits, and `spent` leaves out
refunded makeups. A search shows each correction with its note.

A correction with a blank time is skipped if the log shows that it has succeeded, at any minute, so
a rerun doesn't make it twice. If the log has only refused it, it's judged again at the minute of
its first refusal. So it succeeds if a late batch brings an earlier booking or credit, but it can't
undo later work. A run names each blank correction that adds nothing because the log has it, with
the minute of its first success, or else its first refusal:

    makeups: skipped the award for bo, piano-2, which the log has from minute 600; to make it again, give another note or type its time

A blank `expire` row is judged anew at each `--now`, so the same file can write off overdue credits
every evening.

Corrections only work forward. To a row that's dated before a refund, the makeup is still paid and
its credit still spent, and to one that's dated before a revoke, the lesson is still credited. A
revoked credit is gone even for a late booking, and its replacement only pays from its own minute.

### Limits
- A blank correction can't be told from an earlier one in the same words, whether that was made or
  refused, and whether or not its time was typed. Notes that look alike count as the same. To make a
  correction afresh, give it another note or type its time.
- No cell below the header may have a line break, even in a column that's ignored. Two stray quotes,
  such as ditto marks, would make one cell of all that's between them, so they stop the run. A
  heading may be wrapped, unless it then seems to hold a row.
- A time far in the future can't be undone. Once a row with one is run, with a `--now` to match,
  every earlier `--now` is refused. Only restoring or editing the log mends that. With a blank
  time, a mistyped `--now` is enough, and an `expire` row then writes off credits as of that minute.
- There's no list of students. A mistyped name opens an account, and an `expire` row for an unknown
  name does nothing, with no warning.
- There's no check that the log is complete. One that has lost its last lines, or all of them, is
  taken as it is, so spent credits can come back.

## What's proved
src/rules.stet states the rules apart from the code, and src/promises.stet says what a log can never
show. A student is known only by name, so two with the same name share an account. Telling which
names and notes look alike is only tested.

Each row is judged by what the log holds when it's run, and earlier spends stand. So a late batch
can leave a student with less than if it had come on time, and no proof rules that out.

For a student's account, where a lesson or a makeup is known by its name and start:
- A cancellation earns a credit exactly when it's at least 1440 minutes ahead and its lesson isn't
  credited. An award is the same, but needs no notice. A lesson is credited while it holds a credit.
  To a row that's dated before its revoke, it's still credited.
- A makeup that isn't paid for spends the credit with the earliest expiry, of those that are
  unspent, unrevoked, granted by then and unexpired then, written off or not. A tie goes to the
  older one, and then to the first in the log. It's refused if there's none. A makeup that's already
  paid for costs nothing more.
- A refund succeeds exactly when the makeup stands paid by a booking from an earlier minute. It
  returns the credit that paid, with its expiry, age and place. To a booking, revoke or `expire` row
  that's dated before it, the makeup is still paid and the credit still spent.
- A revoke succeeds exactly when the lesson holds an unspent credit from an earlier minute. That
  credit never changes again.
- An `expire` row writes off, and names, exactly the overdue credits that aren't spent, written off
  or revoked.
- The balance is the number of unexpired credits that aren't spent, written off or revoked. It
  equals those granted, minus those spent and those expired, and is never below zero.

For names that look alike but were typed differently:
- A spelling that's already in the log is kept. Any other is changed to the first that looks like
  it, in the log or else in the run. Nothing else about the row changes, and the student never gets
  a second account.

For a row's time:
- A row is read with the number in its `at` cell, or `--now` if that's blank. A cancellation or a
  booking is never accepted with a blank time. Finding the cell, accepting the office's blank rows
  and telling them from typed ones are only tested.

For a run, once its rows have been read:
- A correction with a blank time that the log has takes the minute and note of its first success, or
  else of its first refusal. No other row changes, apart from its spelling, and none is left out.
  The points below are about the rows as they then are.
- A blank correction that has succeeded is never decided again. Running a blank refund or revoke
  again never reverses a booking or credit that's dated at or after its first run. Both suppose that
  the run doesn't also have that correction with a typed time.
- A blank award whose expiry has come stops the run if the log doesn't have it.
- The rows are decided in time order, with ties as NOTES.md gives them, each from its own student's
  account.
- Each cancellation, booking and correction ends up with a decision in the log, and no decision is
  made that no row asked for. One that succeeded before adds nothing, even if it has since been
  reversed. One that was refused is judged again. A second refusal isn't logged.
- Whatever was refused or written off before, the lesson of each award and timely cancellation holds
  exactly one credit, unless it has a revoke with a later time. A booking is left unpaid only if
  every unrevoked credit that was good at its time is spent, perhaps on a later booking, or a refund
  with a later time freed that credit or the makeup.
- A run that's repeated at once, with the same `--now`, adds nothing, even by its `expire` rows, and
  however its names were typed. With blank times, that supposes that no award in the log has been
  edited to expire by its own minute.
- The new log is the old one, followed by one line for each decision.
- No decision or balance is shown until the save has succeeded, and only `run` changes a file.

From one evening to the next:
- A log that the program wrote is never taken for damaged, and it gives back the same decisions,
  credits and paid makeups.
- In any log that's accepted, a lesson holds at most one credit, a makeup costs at most one, and a
  credit pays for at most one makeup. That's also true of the lines that are dated up to any minute,
  however late they were decided.
- A credit is only spent or written off while its lesson holds it. It's never spent at or after the
  expiry that it was granted with, or written off before that. None counts as both spent and written
  off.
- Once a correction has succeeded, no row that's dated before it grants, spends, returns, revokes or
  writes off that lesson's credit, or pays for or refunds the makeup that it refunded.
- The balances have each student in the log once. `granted` is their grants and awards less their
  revokes, and `spent` is their spends less their refunds.
- `--now` is refused as too early exactly when some decision in the log is later.
- Looking up a name finds every record with that name, and no others.

The proofs are about calls that return, so they don't rule out a panic or running out of memory.
They rely on what Stet's libraries claim.

## What's only tested
Apart from a row's time, the proofs start at parsed rows. They stop at the bytes to save and the
figures to print. So these are only tested:
- Reading the batches and the command line, and passing on what they say, such as the name to search
  for. Generated batches are read back, and run through the commands for two evenings.
- That no row is read as part of another. Generated batches have stray quotes in any line.
- That a new blank row gives the same log and balances as typing `--now`. Generated batches mix the
  two, and are rerun with a later `--now`.
- Which skipped corrections are named, which bad row of a batch is reported, and that a blank award
  that the log has never stops a run.
- Which names and notes look alike. Generated rows are typed in eight ways, and have to give the
  same balances and search, or the same log when blank corrections are rerun.
- That older logs, whose spends and write-offs give no start, still open, with the same accounts and
  wording.
- That each command hands the saved log to the proved code, and saves or prints just its answer.
- The names of a log line's fields and reasons. The proof only shows that a line reads back as the
  decision that it was written for.
- The tables, the messages and the exit codes.
- That those bytes reach the disk whole or not at all, under kills, power cuts, disk faults and
  other runs.
- Size: 202,000 rows for 2,000 students take about a second, and so do 180,000 corrections. Every
  command reads the whole log.

Several evenings of generated rows are also compared with a plain model, which shares no logic with
the program or its rules.

## What's checked as it runs
- A batch is refused if a row is later than `--now`, or its credit would expire no later than the
  row's own time. A blank award that the log has was checked when it was logged. The proofs about a
  repeated run, about the credits and makeups that a run leaves, and about write-offs after a
  correction rely on the second check.
- Each time the log is read, its lines are checked against those before them, so one that repeats a
  decision, spends a missing, spent, revoked or expired credit, or reverses what isn't there stops
  the command. Reading doesn't judge old decisions again, so an added grant or a deleted spend goes
  unnoticed.
