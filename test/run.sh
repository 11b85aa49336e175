#!/bin/sh
# Prints whole jobs with the built program and real children.
. "$(dirname "$0")/helpers.sh"

expect_count() {
  count=$(grep -c -- "$2" job/households.csv || true)
  [ "$count" = "$1" ] || { echo "$count rows have '$2', not $1"; exit 1; }
}

echo "A jam and some failed renderings, and then a reprint"
new_demo_job 1000
expect_exit 1 print "$demo_renderer --fail-percent 5" "$demo_printer --jam-after 700" \
  "$demo_printer"
grep -q 'the renderer of A[0-9]* exited with code 1' job/reprint.csv
grep -q 'the letter printer exited with code 1' job/reprint.csv
audit
expect_exit 1 print "$demo_renderer" "$demo_printer" "$demo_printer"
expect_count 1 ,uncertain,
expect_count 999 ,confirmed,
audit

echo "A printer that keeps jamming is started again, and each jam costs one piece"
new_demo_job 300
expect_exit 1 print "$demo_renderer" "$demo_printer --jam-after 100" "$demo_printer" \
  --restarts 1000
expect_count "$(grep -c 'paper jam' err)" ,uncertain,
expect_count 0 ,withheld,
grep -q 'starting the letter printer again (3 of 1000)' err
audit

echo "Renderers that are cut short by a pipeline, never stop writing, or are missing"
new_demo_job 3
expect_exit 1 print "$demo_renderer | head -c -2" "$demo_printer" "$demo_printer"
expect_count 3 "didn't end with"
expect_exit 1 print yes "$demo_printer" "$demo_printer"
expect_count 3 'wrote too much'
expect_exit 1 print no-such-renderer "$demo_printer" "$demo_printer"
expect_count 3 'exited with code 127'

echo "Pieces that are larger than a pipe, for printers that don't read them"
large='cut -d\" -f4 | { read a; head -c 3000000 /dev/zero; printf "\fend $a 1\n"; }'
expect_exit 1 print "$large" 'echo ready; sleep 60' "$demo_printer" --printer-timeout 1s
expect_count 1 ,uncertain,
expect_count 2 'the letter printer took too long'
expect_exit 1 print "$large" 'exec <&-; echo ready; sleep 1' "$demo_printer"
expect_count 2 ,uncertain,
expect_exit 1 print "$large" "$demo_printer" "$demo_printer"
expect_count 1 ,confirmed,
