# Lesson Makeup Credit Ledger

Grants a makeup credit for each music lesson that's cancelled at least 1440 minutes ahead, and pays
each makeup from the credit that expires first. Each evening it reads the teachers' batches at once,
decides their rows together in time order, adds the decisions to a log, and prints the balances.

## Using it

    stet build    # writes tmp/main

A batch is a CSV file with these six columns, in any order. Times are whole minutes.

    cat > piano.csv <<END
    event,student,lesson,at,starts,expires
    cancel,ann,piano-1,100,1540,9000
    cancel,bo,piano-2,101,1540,9000
    makeup,ann,piano-extra,300,,
    END
    cat > cello.csv <<END
    event,student,lesson,at,starts,expires
    cancel,ann,cello-1,200,3000,5000
    expire,ann,,400,,
    END

| event | at | Other columns |
|-|-|-|
| `cancel` | when the cancellation arrived | `lesson`, when it `starts`, and when its credit `expires` |
| `makeup` | when the makeup was booked | `lesson` names the makeup |
| `expire` | when to write off the student's overdue credits | none |

`--now` is the current minute. A batch is safe to run again.

    $ tmp/main run --now 500 piano.csv cello.csv
    student  granted  spent  expired  balance
    ann            2      1        0        1
    bo             0      0        0        0
    $ tmp/main balances --now 9000
    student  granted  spent  expired  balance
    ann            2      1        1        0
    bo             0      0        0        0
    $ tmp/main search bo
     at  lesson   decision  reason
    101  piano-2  refused   cancelled 1439 minutes before the start at 1540; a credit needs 1440 minutes' notice

A run also shows each decision on standard error. The log is makeups.jsonl, or the file that
`--log FILE` names. It has a JSON object for each decision, and the balances are rebuilt from it, so
it's the one file to back up.

The exit code is 1 if a search finds nothing, 2 for a bad batch or command line, and 3 if the log
can't be read or saved, or the output can't be written.

## What's proved
For a student's account:
- A cancellation earns a credit exactly when it's at least 1440 minutes ahead and its lesson hasn't
  earned one already.
- A makeup that isn't yet paid for spends the credit with the earliest expiry, and the older one in
  a tie, of those that are unused, granted by then and unexpired. It's refused if there's none. A
  makeup that's already paid for costs nothing more.
- No credit is spent at or after its expiry, written off before it, or used twice.
- The balance is the number of live credits. It equals those granted, minus those spent and those
  expired, and is never below zero.

Also, sorting the rows puts them in time order and loses none, and turning a decision into a log
record loses nothing.

## What's only tested
- Reading batches, taking each row to the right account, and skipping rows that were run before.
  Several evenings of generated rows are compared with a plain model.
- That every decision reaches the log, that the log rebuilds the same accounts, and what the three
  commands print.
- That a run is saved whole or not at all, under kills, power cuts, disk faults and other runs.
- Size: 202,000 rows for 2,000 students take about a second. Every command reads the whole log.

Each time the log is read, its lines are checked against those before them, so one that spends a
missing, used or expired credit stops the command. That can't catch every edit by hand.
