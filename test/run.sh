#!/bin/sh
# Runs the built program, $PROGRAM, with real children. It starts in an empty folder.
set -eu
here=$(dirname "$0")
renderer='"$PROGRAM" demo-renderer'
printer='"$PROGRAM" demo-printer paper'

expect_exit() {
  expected=$1
  shift
  code=0
  "$@" > out 2> err || code=$?
  [ "$code" = "$expected" ] || { echo "$*: exit code $code, not $expected: $(cat err)"; exit 1; }
}

expect_count() {
  count=$(grep -c -- "$2" job/households.csv || true)
  [ "$count" = "$1" ] || { echo "$count rows have '$2', not $1"; exit 1; }
}

audit() { python3 "$here/audit.py" customers.csv job paper 500; }

new_job() {
  rm -rf job paper
  "$PROGRAM" demo-customers --households "$1" > customers.csv
  "$PROGRAM" new job customers.csv
}

# print RENDERER LETTER_PRINTER [OPTION...]
print() {
  render=$1 letter=$2
  shift 2
  "$PROGRAM" print job --renderer "$render" --letter "$letter" --flat "$printer" \
    --parcel "$printer" "$@"
}

echo "A jam and some failed renderings, and then a reprint"
new_job 1000
expect_exit 1 print "$renderer --fail-percent 5" "$printer --jam-after 700"
grep -q 'the renderer of A[0-9]* exited with code 1' job/reprint.csv
grep -q 'the letter printer exited with code 1' job/reprint.csv
audit
expect_exit 1 print "$renderer" "$printer"
expect_count 1 ,uncertain,
expect_count 999 ,confirmed,
audit

echo "A printer that keeps jamming is started again, and each jam costs one piece"
new_job 300
expect_exit 1 print "$renderer" "$printer --jam-after 100" --restarts 1000
expect_count "$(grep -c 'paper jam' err)" ,uncertain,
expect_count 0 ,withheld,
grep -q 'starting the letter printer again (3 of 1000)' err
audit

echo "Renderers that are cut short by a pipeline, never stop writing, or are missing"
new_job 3
expect_exit 1 print "$renderer | head -c -2" "$printer"
expect_count 3 "didn't end with"
expect_exit 1 print yes "$printer"
expect_count 3 'wrote too much'
expect_exit 1 print no-such-renderer "$printer"
expect_count 3 'exited with code 127'

echo "Pieces that are larger than a pipe, for printers that don't read them"
large='cut -d\" -f4 | { read a; head -c 3000000 /dev/zero; printf "\fend $a 1\n"; }'
expect_exit 1 print "$large" 'echo ready; sleep 60' --printer-timeout 1s
expect_count 1 ,uncertain,
expect_count 2 'the letter printer took too long'
expect_exit 1 print "$large" 'exec <&-; echo ready; sleep 1'
expect_count 2 ,uncertain,
expect_exit 1 print "$large" "$printer"
expect_count 1 ,confirmed,
