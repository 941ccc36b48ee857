#!/bin/sh
# Runs the built program on a large school: 20 teachers, 2,000 students and 202,000 rows.
set -eu

# Each student cancels 40 lessons in time and 20 too late, and books 40 makeups. The last ten
# bookings come after every credit has expired. A student's rows are spread over all the teachers.
awk 'BEGIN {
  for (t = 0; t < 20; t++) print "event,student,lesson,at,starts,expires" > (t ".csv")
  for (s = 0; s < 2000; s++) {
    for (n = 0; n < 100; n++) {
      file = ((s + n) % 20) ".csv"
      if (n < 60) print "cancel,s" s ",l" n "," n "," (n + (n < 40 ? 1440 : 1439)) "," (9000 - n) > file
      else print "makeup,s" s ",m" n "," (n < 90 ? n : 9000 + n) ",," > file
    }
    print "expire,s" s ",,9500,," > "0.csv"
  }
}'

# Eight runs race over the same batches, and each row has to be decided once.
runs=""
for n in 1 2 3 4 5 6 7 8; do
  "$PROGRAM" run --now 9500 ./*.csv > "out$n" 2> "err$n" &
  runs="$runs $!"
done
for run in $runs; do wait "$run"; done

for n in 1 2 3 4 5 6 7 8; do
  test "$(grep -cE '^s[0-9]+ +40 +30 +10 +0$' "out$n")" = 2000
done
test "$(wc -l < makeups.jsonl)" -eq 220000
test "$(cat err? | grep -c ' student=')" = 220000

"$PROGRAM" balances --now 9500 > balances
cmp balances out1

"$PROGRAM" search s1999 > found
test "$(wc -l < found)" -eq 111
grep -q 'm60 .*paid by the credit from l39 at 1479,' found

# A late batch has, for each student, a booking that was made in time and a second lesson called l0.
# When every batch is run again, that lesson's credit pays for the first of their refused bookings.
awk 'BEGIN {
  print "event,student,lesson,at,starts,expires"
  for (s = 0; s < 2000; s++) print "makeup,s" s ",m60,8995,9100,\ncancel,s" s ",l0,9000,20000,30000"
}' > late
"$PROGRAM" run --now 9500 late ./*.csv > out 2> err
test "$(grep -cE '^s[0-9]+ +41 +32 +9 +0$' out)" = 2000
test "$(grep -c booked_in_time makeups.jsonl)" = 2000
test "$(wc -l < makeups.jsonl)" -eq 226000

# The office calls off 30 of each student's makeups, and replaces the credits that paid for them.
# Running that again, with every other batch, adds nothing.
awk 'BEGIN {
  print "event,student,lesson,at,starts,expires,note"
  for (s = 0; s < 2000; s++) {
    for (n = 10; n < 40; n++) {
      print "refund,s" s ",m" (n + 50) ",9500,,,teacher ill"
      print "revoke,s" s ",l" n ",9500," (n + 1440) ",,too short"
      print "award,s" s ",l" n ",9500," (n + 1440) ",20000,longer"
    }
  }
}' > corrections
"$PROGRAM" run --now 9500 corrections > out 2> err
test "$(grep -cE '^s[0-9]+ +41 +2 +9 +30$' out)" = 2000
"$PROGRAM" run --now 9500 corrections late ./*.csv > again 2> err
cmp out again
test "$(wc -l < makeups.jsonl)" -eq 406000

# With blank times, the office swaps those credits for shorter ones, and writes off what's overdue.
# Run again once they have expired, each correction is skipped by name, and the `expire` rows catch
# up.
awk 'BEGIN {
  print "event,student,lesson,at,starts,expires,note" > "revokes"
  print "event,student,lesson,at,starts,expires,note" > "awards"
  for (s = 0; s < 2000; s++) {
    for (n = 10; n < 40; n++) {
      print "revoke,s" s ",l" n ",," (n + 1440) ",,too long" > "revokes"
      print "award,s" s ",l" n ",," (n + 1440) ",9700,shorter" > "awards"
    }
    print "expire,s" s ",,,,," > "revokes"
  }
}'
"$PROGRAM" run --now 9600 revokes awards > out 2> err
cmp out again
test "$(grep -c '"at":9600,' makeups.jsonl)" = 120000
"$PROGRAM" run --now 9700 revokes awards > out 2> err
test "$(grep -cE '^s[0-9]+ +41 +2 +39 +0$' out)" = 2000
grep -q 'skipped 120,000 rows' err
test "$(grep -c 'skipped the .* from minute 9600;' err)" = 120000
test "$(wc -l < makeups.jsonl)" -eq 586000

# A log that's named on the command line may be in another folder.
mkdir office
"$PROGRAM" --log office/log run --now 9500 0.csv > out 2> err
test "$(ls -A office)" = log
