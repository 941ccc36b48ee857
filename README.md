# Lesson Makeup Credit Ledger

This program keeps track of a music school's makeup credits. A student who cancels a lesson at least
24 hours (1440 minutes) ahead earns a credit, which can pay for one makeup lesson until it expires.

Each evening, the office gives the program the files that the teachers have sent, which are called
batches. It grants or refuses each credit, pays for each makeup with the credit that expires first,
and prints every student's balance. It also keeps a log of its decisions and their reasons, which
the office can search when a parent disputes one.

## Running an evening's batches
Build the program once, by running `stet build` in this folder. That writes `tmp/main`.

A batch is a CSV file with a row for each thing that happened. Its times are whole minutes, counted
from 0 at any moment that the school chooses. These commands write two teachers' batches:

```sh
cat > piano.csv <<END
event,student,lesson,at,starts,expires
cancel,ann,piano-1,100,1540,9000
cancel,bo,piano-2,101,1540,9000
makeup,ann,piano-extra,300,,
END
cat > cello.csv <<END
event,student,lesson,at,starts,expires
cancel,ann,cello-1,200,3000,5000
expire,ann,,400,,
END
```

Name all of the evening's batches in one run, and give the current minute as `--now`. The program
decides their rows together, in time order. It shows each decision on standard error, and then
prints the balances:

```console
$ tmp/main run --now 500 piano.csv cello.csv
makeups: started a new log in makeups.jsonl
info: granted student="ann" lesson="piano-1" reason="enough_notice" at=100
warn: refused student="bo" lesson="piano-2" reason="short_notice" at=101
info: granted student="ann" lesson="cello-1" reason="enough_notice" at=200
info: spent student="ann" lesson="piano-extra" reason="earliest_expiry" at=300
student  granted  spent  expired  balance
ann            2      1        0        1
bo             0      0        0        0
```

Ann earned two credits, and her makeup spent the one that expires first. Bo earned none, and a
search says why. You can also ask for the balances at a later minute. They count a credit as expired
from the minute of its expiry, whether or not it has been written off.

```console
$ tmp/main search bo
 at  lesson   decision  reason
101  piano-2  refused   cancelled 1439 minutes before the start at 1540; a credit needs 1440 minutes' notice
$ tmp/main balances --now 9000
student  granted  spent  expired  balance
ann            2      1        1        0
bo             0      0        0        0
```

The log is makeups.jsonl, or the file that `--log FILE` names. It has a line of JSON for each
decision. The balances are rebuilt from it every time, so it's the one file to back up.

### What a batch holds
A batch has the six columns above, in any order. The `event` column says what kind of row it is.

| event | What `at` gives | What the other columns give |
|-|-|-|
| `cancel` | when the cancellation arrived | the `lesson`, when it `starts`, and when its credit `expires` |
| `makeup` | when the makeup was booked | a name for the makeup in `lesson`, and if you like, when it `starts` |
| `expire` | when to write off the student's overdue credits | nothing |

A student's lesson or makeup is known by its name and its start together, whichever teacher sends
it, so two may share a name. An `expire` row may leave `at` blank, which stands for `--now`, so the
same file can write off overdue credits every evening.

### Late batches
A batch is safe to run again. Its rows that succeeded are skipped, and those that were refused are
judged again. So if a late batch brings the credit for a refused booking, run that booking's batch
again. A late row is judged by its own time, so a late booking can spend any unspent credit that was
good when it was made, even one that has since been written off.

### When a command fails
One bad row stops the whole run, and nothing is saved. The message gives the file and the line, so
mend that and run all the batches again. A row can't be later than `--now`, and a credit has to
expire after its row's time. `--now` can't be earlier than the log's latest decision.

The exit code is 1 if a search finds nothing, and 2 for a bad batch or command line. It's 3 if the
log can't be read or saved, or the output can't be written.

## Correcting a mistake
The office corrects a mistake with one of these rows, in any batch. Each says why in a `note`
column, which other rows ignore and a search shows.

| event | Its columns | What it does | When it's refused |
|-|-|-|-|
| `award` | as for `cancel` | grants the lesson a credit, whatever the notice | the lesson is already credited |
| `refund` | as for `makeup` | calls off the makeup, and returns its credit with the old expiry | no booking from an earlier minute stands paid |
| `revoke` | `lesson` and `starts` | takes back the lesson's credit, even if it's written off | the lesson holds no credit from an earlier minute, or that's spent |

If you leave a correction's `at` blank, it's made at `--now`. We call that a blank correction. It's
usually better than typing an earlier time, since a refund or revoke is refused if it's dated before
its booking or credit. A blank award has to expire after `--now`, unless the log already has it.

Within a minute, the order is refund, revoke, cancel, award, makeup and expire. So one minute can
move a makeup, or replace a credit. This settles Bo's dispute, and shortens one of Ann's credits:

```sh
cat > office.csv <<END
event,student,lesson,at,starts,expires,note
award,bo,piano-2,,1540,9000,our phone was down
revoke,ann,piano-1,,1540,,the expiry was mistyped
award,ann,piano-1,,1540,8000,the expiry is 8000
END
```

```console
$ tmp/main run --now 600 office.csv
info: revoked student="ann" lesson="piano-1" reason="taken_back" at=600
info: granted student="ann" lesson="piano-1" reason="awarded" at=600
info: granted student="bo" lesson="piano-2" reason="awarded" at=600
student  granted  spent  expired  balance
ann            2      1        0        1
bo             1      0        0        1
```

In the balances, `granted` includes awards. It and `expired` leave out revoked credits, and `spent`
leaves out refunded makeups.

Corrections only work forward. To a row that's dated before a refund, the makeup is still paid and
its credit is still spent. To one that's dated before a revoke, the lesson is still credited. But a
revoked credit is gone even for a late booking, and its replacement only pays from its own minute.

A blank correction is safe to run again too. If it has already succeeded, at any minute, it's
skipped. If it has only been refused, it's judged again at the minute of its first refusal. So it
succeeds if a late batch brings an earlier booking or credit, but it can't undo later work. A run
names each blank correction that adds nothing because the log has it, with the minute of its first
success, or else of its first refusal.

## Limits
### In a batch
- There's no list of students, and a student is known only by name. Two students with one name share
  an account, and a mistyped name opens a new one. An `expire` row for an unknown name does nothing,
  with no warning.
- A mistyped start counts as another lesson, and can earn or cost another credit. So can a makeup
  whose start is blank in one row and filled in another.
- Two makeups with one name and minute, and no start, count as one.
- A batch that's cut short in its last cell may be accepted, so an expiry of 9000 could be read as
  900.
- No cell below the header may have a line break, even in a column that's ignored. Two stray quotes,
  such as ditto marks, would make one cell of all that's between them, so they stop the run.
- A heading may have a line break, unless it then seems to hold a row. So a stray quote in the
  header can still hide a line that doesn't look like a row, such as one with a misspelled event.
- Earlier spends stand, so a late batch can leave a student with less than if it had come on time.

### In corrections
- A blank refund or award comes after that day's bookings, so it needs a typed time to pay for one.
- A revoke that was refused because the credit was spent isn't mended by the refund alone. It needs
  a time at or after the refund's, or if it's blank, another note.
- A refused booking can't be called off, since there's nothing to refund. If you run it again, run
  its refund with it, or it may be paid for after all.
- A blank correction can't be told from an earlier one in the same words, whether that was made or
  refused, and whether or not its time was typed. Notes that look alike count as the same. To make a
  correction afresh, give it another note or type its time.

### In the log
- A time far in the future can't be undone. Once a row with one is run, with a `--now` to match,
  every earlier `--now` is refused. Only restoring or editing the log mends that. With a blank
  time, a mistyped `--now` is enough, and an `expire` row then writes off credits as of that minute.
- After restoring a backup, repeat each evening with its own `--now`. Running them all at once can
  give other balances.
- There's no check that the log is complete. One that has lost its last lines, or all of them, is
  taken as it is, so spent credits can come back.
- Every command stops at a line of the log that contradicts those before it, such as one that spends
  a missing credit. But old decisions aren't judged again, so an added grant or a deleted spend can
  go unnoticed.

## What's proved
Stet's prover has shown that these hold for all possible rows, once those have been read:

- A cancellation earns a credit exactly when it comes at least 1440 minutes ahead and its lesson
  isn't already credited.
- A makeup that isn't yet paid for spends the credit that expires first, of those that are free and
  good at its time, and is refused only if there's none. A tie goes to the older credit.
- No credit is spent at or after its expiry, or written off before it.
- A balance is the credits granted, minus those spent and those expired, and is never below zero.
- At any time, a lesson holds at most one credit, a makeup costs at most one, and a credit pays for
  at most one makeup.
- Awards, refunds and revokes succeed or are refused as the table above says. No row that's dated
  before a correction undoes it.
- A run decides its rows in time order, and every cancellation, booking and correction ends up with
  a decision in the log. Old lines are never changed, and nothing is logged that no row asked for.
- A cancellation, booking or correction that has succeeded never counts again. Running a blank
  refund or revoke again never reverses a booking or credit that's dated at or after its first run.
  Both suppose that the run doesn't also have that blank correction with a typed time.
- A run that's repeated at once, with the same `--now`, adds nothing. If it has blank times, that
  supposes that nobody has edited an award in the log to expire by its own minute.
- A log that the program wrote can always be read back, and gives the same accounts.
- No decision or balance is shown by a run until it has been saved, and only `run` changes a file.

The proofs don't rule out a crash or running out of memory, and they rely on Stet's own libraries.
Some also rely on the check, which every run makes, that a credit expires after its row's time.

For a programmer, `stet prove --list-claims` gives the exact claims, and there are more than these.
src/rules.stet states the rules apart from the code, src/promises.stet says what a log can never
show, and src/rerun_promises.stet says what running a batch again can never do.

## What's only tested
The proofs start from rows that have been read, and stop at the bytes to save and the figures to
print. The rest is only tested, on written examples and in many cases on generated ones too:

- Tests check how the batches and the command line are read, that no row is read as part of another,
  and which bad row is reported.
- They check which names and notes look alike, and which skipped corrections are named.
- They check that a new blank row gives the same result as typing `--now`.
- They check the tables, the messages, the exit codes and the wording of the log's lines, and that
  older logs still open with the same accounts.
- They check that each command hands the saved log to the proved code, and saves or prints just its
  answer.
- They check that a run is saved whole or not at all, under kills, power cuts, disk faults and other
  runs.
- They compare several evenings of generated rows with a plain model, which shares no logic with the
  program.
- They run a school of 2,000 students, whose 202,000 rows take about a second. Every command reads
  the whole log.

To repeat all of this, run `stet prove --thorough` and then `stet test --thorough --scripts`.
