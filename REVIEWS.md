# Reviews

## 2027-01-07, at b5d7626
Rows below have the columns `event,student,lesson,at,starts,expires,note`, and each case starts with
no log.

### Bug: rerunning a batch undoes the credit or makeup that the same batch made
With a blank `at`, a revoke or refund that was refused goes on to reverse its own replacement.

**A student loses a credit.** office.csv has README.md's own rows for replacing a credit:

    revoke,ann,piano-1,,1540,,the expiry was mistyped
    award,ann,piano-1,,1540,8000,the expiry is 8000

The teacher's piano.csv, with `cancel,ann,piano-1,100,1540,9000,`, comes a day late.

| Command | What it did | Ann's granted and balance |
|-|-|-|
| `run --now 600 office.csv` | refused the revoke, and made the award | 1, 1 |
| `run --now 700 office.csv piano.csv` | refused the cancellation as `already_credited`, revoked the award's credit, and skipped the award | 0, 0 |
| `run --now 800 office.csv piano.csv` | skipped all three rows | 0, 0 |

Ann should keep one credit, which expires at 8000, as she does if both rows type `600`. She cancelled
in time, and the office only meant to shorten her credit. README.md says that a batch is safe to run
again, and recommends blank times. NOTES.md's open question names this very harm, a rerun that
revokes a replacement credit, as against rule 8. NOTES.md does say that a refused blank row is new at
each `--now`, but no owner would want this result of it. Every run exits with 0, and the loss shows
only as an ordinary `info: revoked` line.

No batch has to be late. With the cancellation at 101, which is short notice, the same two files
give a balance of 1 at `--now 600`, and then 0 at `--now 601`.

**A student gets a makeup free.** One batch has:

    makeup,ann,m1,300,4000,,
    cancel,ann,p1,400,3000,9000,
    refund,ann,m1,,4000,,booked again
    makeup,ann,m1,600,4000,,

`run --now 600` refuses the first booking and the refund, and pays for the second booking: spent 1,
balance 0. Running it again should change nothing, and doesn't if the refund types `600`. But
`run --now 601` refunds the second booking and skips its row: spent 0, balance 1.

### For the owner to decide
Each was seen, and could hurt someone, but follows the written rules or could be wanted.

1. **A late batch can still cost a makeup or a credit,** since earlier spends stand. Should they be
   paid again in time order?
   - Credit A runs from 0 to 5000, and B from 250 to 9000. A booking at 300 takes A, so a late one
     at 200 is refused for good. Run together, both are paid.
   - A booking at 300 takes a credit that expires at 9000. A late cancellation at 50 then earns one
     that expires at 5000, and lapses. Run together, that one pays, and the other is left.
   - The office awards a credit at 600 for a missing batch. When that comes, its cancellation at 100
     is `already_credited`, and its booking at 200 is refused for good.
2. **A refused blank correction waits for as long as its file is run.** An award that's refused at
   600 as `already_credited` succeeds at 700, in the minute in which the office revokes that lesson's
   credit, so the revoke comes to nothing.
3. **A real second correction in the same words is skipped.** Refund `m` with the note `teacher ill`,
   book it again, and refund it with that note: the credit isn't returned. The run only says that it
   skipped a row, and not which. This is NOTES.md's open question.
4. **Ditto marks swallow a row.** If two `cancel` rows in a row have a lone `"` as their note, CSV
   reads the second as part of the first's note, which is ignored. The second student gets no
   credit, log line or warning. Should a line break in an ignored cell be refused?
5. **A batch that's cut short in its last cell is accepted.** An expiry of `9000` that's cut to `90`
   is granted. The whole batch is then refused as `already_credited`, and needs a revoke and an award.
6. **An invisible direction mark in a name stops the whole run,** as "a control character". U+200E
   and U+200F are common in Hebrew and Arabic text. NOTES.md says both that invisible characters
   don't count and that control characters are refused. Which are these?
7. **README.md's limits are as it says.**
   - A blank `expire` row with `--now 80000` for 800 writes off a good credit, and blocks every
     earlier `--now`.
   - `Ann` can't spend `ann`'s credit, and two students with one name would share an account.
   - A start that's off by one earns a second credit, and a makeup with and without a start costs two.
   - Deleting the log's last line brings a spent credit back.
   - A blank award that was made stops every run of its batch once its expiry has come.

### What else was tried, and found sound
- 420 evenings of random rows, with ties, late batches, blank times and reruns, against a separate
  model of NOTES.md's rules. All 210,000 log lines and every balance agreed.
- Times of 0 and 2^63 - 1. Names with accents, quotes, commas, odd spaces and a leading dash.
- Batches with a byte-order mark, CR LF, lone CRs, Latin-1, an open quote or two headers, and an
  empty one, a piped one and the log itself.
- A log that's cut short, doubled, a folder, a device, a batch or reached through a link.
- Twenty runs at once, runs killed at nine moments, and full or closed output.
- A million rows take 4 s, and 20,000 credits for one student under a second.

## 2027-01-07, second review, at 120048c
This one looked where the first didn't, and found no new bug. Rows have the same columns as above.

### The bug above is still open, and has another way in
Two people in the office refund one makeup, each in their own words. first.csv has:

    cancel,ann,p1,100,2000,9000,
    makeup,ann,m1,200,4000,,
    refund,ann,m1,,4000,,teacher ill
    refund,ann,m1,,4000,,parent rang

`run --now 600 first.csv` makes one refund and refuses the other. Ann books again in next.csv, with
`makeup,ann,m1,650,4000,,`. `run --now 700 first.csv next.csv` pays for that, and then refunds it:
spent 0, balance 1. It should be spent 1, balance 0, as it is if the refunds type `600`. So a rerun
can also undo a booking from another batch and a later evening.

### For the owner to decide
Each was seen, and could hurt someone, but follows the written rules or could be wanted.

1. **A blank correction comes after the day's bookings, so it can't pay for them.** README.md
   recommends blank times, and doesn't say when one has to be typed. No rerun mends any of these.
   - Ann moves her only makeup, and the teacher books the new one at 550. That evening a blank refund
     of the old one is run with it, at 600. The booking is refused, and she keeps the credit. If the
     refund types `550`, the booking is paid.
   - Bo's cancellation at 101 is short notice, so his booking at 300 is refused. A blank award at 600
     settles the dispute, but that booking stays refused.
   - A blank revoke and award shorten Ann's only credit at 600. A late booking at 550 is then
     refused, though she held a credit throughout.
2. **Half of a replacement can be skipped, which leaves no credit.** A lesson is awarded with the
   expiry 9000 and the note `snow`, and that's replaced by 8000. To go back, the office runs a blank
   revoke with a new note, and the first award again. The revoke is made and the award is skipped:
   balance 0. This is NOTES.md's open question, here at the student's cost.
3. **Restoring a backup and running the batches since can give other balances.** A makeup is booked
   at 200, refunded by a blank row at 600 and booked again at 650: spent 1. With the log from 300
   restored, one run of both batches at 800 refuses the second booking and then refunds: spent 0.
   Should README.md say to repeat each evening with its own `--now`?
4. **A note that only looks the same makes a blank correction again.** If a space in `teacher ill`
   becomes a no-break space, a rerun refunds the rebooked makeup. A search shows two notes that look
   alike. Should notes match as names do?
5. **A makeup that was called off can be charged later.** A booking at 300 has no credit, so its
   refund at 400 is refused too. A late batch brings the credit, and the booking's batch is run
   again, as README.md says. It's paid, and stays so unless the refund's batch is also run again.
6. **A search's advice can fail.** A revoke at 300 is refused with "refund its makeup first". After a
   blank refund at 500, running the revoke again only skips it, and the credit stays. It needs a
   later time, and nothing says so.
7. **A log with two spellings of one name still splits that student.** The first version wrote one
   with both forms of the accent in `José`. Today his booking in one form is refused while the other
   holds a credit, and one lesson earns a credit in each, against rule 1. A search shows them as one
   history. NOTES.md allows this. Should there be a way to join them?
8. **Two teachers' makeups with the same name and minute, and no start, cost one credit.** The second
   is skipped as a row "that the log already has", with no refusal to search for.

### What else was tried, and found sound
- Upgrades: 500 logs of seven evenings, written in turn by the builds of 6644f9c, e5c7eaf, d19dd9c
  and e5e32ac. Today's build opened each with the same balances and, apart from joining spellings,
  the same searches. Rerunning all their batches made nothing twice.
- Rule 10: 1,500 of those runs gave the same output and log, byte for byte, as e5e32ac's build.
- 3,500 reruns of rows from evenings that had come on time added nothing. They had typed rows, and
  blank corrections that had succeeded.
- A log that's replaced during a run, or has CR LF, a byte-order mark, a misspelled or repeated field
  or an escape code. It keeps its permissions, and a save that runs out of room leaves it whole. A
  hard link to it keeps the old contents.
- SIGINT, SIGTERM and SIGHUP at seven moments each, and standard error that's closed, full or slow.
- Odd numbers in `--now` and in cells, repeated options, and an error's line after a two-line cell.
- 5,000 batches with 32 file descriptors, twelve slow named pipes, 16,384 columns, and a name with
  200,000 accents. A year of `expire` rows for 3,000 students with 100 credits each takes 3 s.
