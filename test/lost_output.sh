#!/bin/sh
# A command whose output is lost exits with 3, and a run is saved all the same.
set -eu

if ! [ -c /dev/full ]; then
  echo "there's no /dev/full" > "$SKIP_FILE"
  exit 0
fi

printf 'event,student,lesson,at,starts,expires\ncancel,ann,a,0,1440,9000\n' > piano.csv
for command in "run --now 1 piano.csv" "balances --now 1" "search ann"; do
  code=0
  "$PROGRAM" $command > /dev/full 2> err || code=$?
  test "$code" = 3
  grep -q '^makeups: output was lost: ' err
done
test "$(wc -l < makeups.jsonl)" -eq 1
