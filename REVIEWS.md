# Reviews

## 2027-01-07, at b5d7626
Rows below have the columns `event,student,lesson,at,starts,expires,note`, and each case starts with
no log.

### Bug: rerunning a batch undoes the credit or makeup that the same batch made
With a blank `at`, a revoke or refund that was refused goes on to reverse its own replacement.

**A student loses a credit.** office.csv has README.md's own rows for replacing a credit:

    revoke,ann,piano-1,,1540,,the expiry was mistyped
    award,ann,piano-1,,1540,8000,the expiry is 8000

The teacher's piano.csv, with `cancel,ann,piano-1,100,1540,9000,`, comes a day late.

| Command | What it did | Ann's granted and balance |
|-|-|-|
| `run --now 600 office.csv` | refused the revoke, and made the award | 1, 1 |
| `run --now 700 office.csv piano.csv` | refused the cancellation as `already_credited`, revoked the award's credit, and skipped the award | 0, 0 |
| `run --now 800 office.csv piano.csv` | skipped all three rows | 0, 0 |

Ann should keep one credit, which expires at 8000, as she does if both rows type `600`. She cancelled
in time, and the office only meant to shorten her credit. README.md says that a batch is safe to run
again, and recommends blank times. NOTES.md's open question names this very harm, a rerun that
revokes a replacement credit, as against rule 8. NOTES.md does say that a refused blank row is new at
each `--now`, but no owner would want this result of it. Every run exits with 0, and the loss shows
only as an ordinary `info: revoked` line.

No batch has to be late. With the cancellation at 101, which is short notice, the same two files
give a balance of 1 at `--now 600`, and then 0 at `--now 601`.

**A student gets a makeup free.** One batch has:

    makeup,ann,m1,300,4000,,
    cancel,ann,p1,400,3000,9000,
    refund,ann,m1,,4000,,booked again
    makeup,ann,m1,600,4000,,

`run --now 600` refuses the first booking and the refund, and pays for the second booking: spent 1,
balance 0. Running it again should change nothing, and doesn't if the refund types `600`. But
`run --now 601` refunds the second booking and skips its row: spent 0, balance 1.

### For the owner to decide
Each was seen, and could hurt someone, but follows the written rules or could be wanted.

1. **A late batch can still cost a makeup or a credit,** since earlier spends stand. Should they be
   paid again in time order?
   - Credit A runs from 0 to 5000, and B from 250 to 9000. A booking at 300 takes A, so a late one
     at 200 is refused for good. Run together, both are paid.
   - A booking at 300 takes a credit that expires at 9000. A late cancellation at 50 then earns one
     that expires at 5000, and lapses. Run together, that one pays, and the other is left.
   - The office awards a credit at 600 for a missing batch. When that comes, its cancellation at 100
     is `already_credited`, and its booking at 200 is refused for good.
2. **A refused blank correction waits for as long as its file is run.** An award that's refused at
   600 as `already_credited` succeeds at 700, in the minute in which the office revokes that lesson's
   credit, so the revoke comes to nothing.
3. **A real second correction in the same words is skipped.** Refund `m` with the note `teacher ill`,
   book it again, and refund it with that note: the credit isn't returned. The run only says that it
   skipped a row, and not which. This is NOTES.md's open question.
4. **Ditto marks swallow a row.** If two `cancel` rows in a row have a lone `"` as their note, CSV
   reads the second as part of the first's note, which is ignored. The second student gets no
   credit, log line or warning. Should a line break in an ignored cell be refused?
5. **A batch that's cut short in its last cell is accepted.** An expiry of `9000` that's cut to `90`
   is granted. The whole batch is then refused as `already_credited`, and needs a revoke and an award.
6. **An invisible direction mark in a name stops the whole run,** as "a control character". U+200E
   and U+200F are common in Hebrew and Arabic text. NOTES.md says both that invisible characters
   don't count and that control characters are refused. Which are these?
7. **README.md's limits are as it says.**
   - A blank `expire` row with `--now 80000` for 800 writes off a good credit, and blocks every
     earlier `--now`.
   - `Ann` can't spend `ann`'s credit, and two students with one name would share an account.
   - A start that's off by one earns a second credit, and a makeup with and without a start costs two.
   - Deleting the log's last line brings a spent credit back.
   - A blank award that was made stops every run of its batch once its expiry has come.

### What else was tried, and found sound
- 420 evenings of random rows, with ties, late batches, blank times and reruns, against a separate
  model of NOTES.md's rules. All 210,000 log lines and every balance agreed.
- Times of 0 and 2^63 - 1. Names with accents, quotes, commas, odd spaces and a leading dash.
- Batches with a byte-order mark, CR LF, lone CRs, Latin-1, an open quote or two headers, and an
  empty one, a piped one and the log itself.
- A log that's cut short, doubled, a folder, a device, a batch or reached through a link.
- Twenty runs at once, runs killed at nine moments, and full or closed output.
- A million rows take 4 s, and 20,000 credits for one student under a second.
