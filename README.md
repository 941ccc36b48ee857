# Lesson Makeup Credit Ledger

Grants a makeup credit for each music lesson that's cancelled at least 1440 minutes ahead, and pays
each makeup from the credit that expires first. Each evening it reads the teachers' batches at once,
decides their rows together in time order, adds the decisions to a log, and prints the balances.

## Using it

    stet build    # writes tmp/main

A batch is a CSV file with these six columns, in any order. Times are whole minutes.

    cat > piano.csv <<END
    event,student,lesson,at,starts,expires
    cancel,ann,piano-1,100,1540,9000
    cancel,bo,piano-2,101,1540,9000
    makeup,ann,piano-extra,300,,
    END
    cat > cello.csv <<END
    event,student,lesson,at,starts,expires
    cancel,ann,cello-1,200,3000,5000
    expire,ann,,400,,
    END

| event | at | Other columns |
|-|-|-|
| `cancel` | when the cancellation arrived | `lesson`, when it `starts`, and when its credit `expires` |
| `makeup` | when the makeup was booked | `lesson` names the makeup, and `starts` may say when it starts |
| `expire` | when to write off the student's overdue credits | none |

A student's lesson is known by its name and its start, so two lessons may share a name. A mistyped
start counts as another lesson, so it can earn or cost another credit. So does a makeup's start that's
blank in one row and filled in another.

`--now` is the current minute. A batch is safe to run again. Its refused rows are then judged again,
so after a late cancellation, run the batch with the refused booking again to have it paid.

    $ tmp/main run --now 500 piano.csv cello.csv
    student  granted  spent  expired  balance
    ann            2      1        0        1
    bo             0      0        0        0
    $ tmp/main balances --now 9000
    student  granted  spent  expired  balance
    ann            2      1        1        0
    bo             0      0        0        0
    $ tmp/main search bo
     at  lesson   decision  reason
    101  piano-2  refused   cancelled 1439 minutes before the start at 1540; a credit needs 1440 minutes' notice

A run also shows each decision on standard error. The log is makeups.jsonl, or the file that
`--log FILE` names. It has a JSON object for each decision, and the balances are rebuilt from it, so
it's the one file to back up.

The exit code is 1 if a search finds nothing, 2 for a bad batch or command line, and 3 if the log
can't be read or saved, or the output can't be written.

## What's proved
src/rules.stet states the rules apart from the code, and src/promises.stet says what a log can never
show.

For a student's account, where a lesson is known by its name and start, and a credit is unused until it's
spent or written off:
- A cancellation earns a credit exactly when it's at least 1440 minutes ahead and its lesson hasn't
  earned one already.
- A makeup that isn't yet paid for spends the credit with the earliest expiry, of those that are
  unused, granted by then and unexpired. A tie goes to the older one, and then to the first in the
  log. It's refused if there's none. A makeup that's already paid for costs nothing more.
- An `expire` row writes off, and names, exactly the unused credits that are overdue.
- The balance is the number of unused, unexpired credits. It equals those granted, minus those spent
  and those expired, and is never below zero.

For names that look alike but were typed differently:
- A student never gets a second account that way, and matching a row's names to the log changes only
  their spelling. Telling which names look alike is only tested.

For a run, once its rows have been read and their names matched:
- The rows are decided in time order, with ties as NOTES.md gives them, each from its own student's
  account.
- Each cancellation and booking ends up with exactly one decision in the log, and no decision is
  made that no row asked for. One that was run before changes nothing.
- A run that's repeated at once adds nothing, even by its `expire` rows.
- The new log is the old one, followed by one line for each decision.
- No decision or balance is shown until the save has succeeded, and only `run` changes a file.

From one evening to the next:
- A log that the program wrote is never taken for damaged, and it gives back the same decisions,
  credits and paid makeups.
- In any log that's accepted, no lesson earns two credits and no makeup costs two. No credit is used
  twice, spent at or after its expiry, or written off before it.
- The standings have each student in the log once, with as many grants and spends as the log has.
- The check of `--now` refuses it exactly when some decision in the log is later.
- Looking up a name finds all of that student's records, and nobody else's.

The proofs are about calls that return, so they don't rule out a panic or running out of memory.
They rely on what Stet's libraries claim.

## What's only tested
The proofs start at parsed rows, and stop at the bytes to save and the figures to print. So these
are only tested:
- Reading the batches and the command line, and passing on what they say, such as the name to search
  for. Generated batches are read back, and run through the commands for two evenings.
- Which names look alike, that a lesson keeps one spelling, and that a repeated run spells its names
  as before. Generated rows are typed in eight ways, and have to give the same balances and search.
- That each command hands the saved log to the proved code, and saves or prints just its answer.
- The names of a log line's fields and reasons. The proof only shows that a line reads back as the
  decision that it was written for.
- The tables, the messages and the exit codes.
- That those bytes reach the disk whole or not at all, under kills, power cuts, disk faults and
  other runs.
- Size: 202,000 rows for 2,000 students take about a second. Every command reads the whole log.

Several evenings of generated rows are also compared with a plain model, which shares no logic with
the program or its rules.

## What's checked as it runs
- A batch is refused if a row is later than `--now`, or its credit would expire no later than the
  cancellation arrived. The proof about a repeated run relies on the second check.
- Each time the log is read, its lines are checked against those before them, so one that repeats a
  row, or spends a missing, used or expired credit, stops the command. Old decisions aren't judged
  again, so an added grant or a deleted spend goes unnoticed, and so does a log that's emptied or
  cut off at the end of a line.
