#!/bin/sh
# Signals and kills the built program while it prints, and checks the reports against the paper.
set -eu
here=$(dirname "$0")
printer='"$PROGRAM" demo-printer paper --sheet-time 5ms'

audit() { python3 "$here/audit.py" customers.csv job paper 500; }

# Returns once the run has confirmed another piece.
start_printing() {
  before=$(grep -c confirmed job/journal || true)
  "$PROGRAM" print job --renderer '"$PROGRAM" demo-renderer' \
    --letter "$printer" --flat "$printer" --parcel "$printer" > out 2> err &
  pid=$!
  until [ "$(grep -c confirmed job/journal || true)" -gt "$before" ]; do
    kill -0 "$pid"
    sleep 0.02
  done
}

expect_end() {
  code=0
  wait "$pid" || code=$?
  [ "$code" = "$1" ] || { echo "exit code $code, not $1: $(cat err)"; exit 1; }
}

"$PROGRAM" demo-customers --households 400 > customers.csv
"$PROGRAM" new job customers.csv

echo "SIGTERM leaves nothing uncertain"
start_printing
kill -TERM "$pid"
expect_end 143
grep -q 'the run was stopped' job/reprint.csv
if grep ,uncertain, job/households.csv; then exit 1; fi
audit

echo "SIGKILL takes the printers with it, and nothing is printed twice"
for _ in 1 2 3; do
  start_printing
  kill -KILL "$pid"
  expect_end 137
  "$PROGRAM" report job > out || [ $? = 1 ]
  sleep 0.3
  audit
done

start_printing
wait "$pid" || [ $? = 1 ]
[ "$(wc -l < job/reprint.csv)" = 1 ]
audit
