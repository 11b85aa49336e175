#!/bin/sh
# Signals and kills the built program while it prints, and checks the reports against the paper.
. "$(dirname "$0")/helpers.sh"
slow="$demo_printer --sheet-time 5ms"

# Returns once the run has confirmed another piece.
start_printing() {
  before=$(grep -c confirmed job/journal || true)
  "$PROGRAM" print job --renderer "$demo_renderer" \
    --letter "$slow" --flat "$slow" --parcel "$slow" > out 2> err &
  pid=$!
  until [ "$(grep -c confirmed job/journal || true)" -gt "$before" ]; do
    kill -0 "$pid"
    sleep 0.02
  done
}

expect_end() {
  code=0
  wait "$pid" || code=$?
  [ "$code" = "$1" ] || { echo "exit code $code, not $1: $(cat err)"; exit 1; }
}

new_demo_job 400

echo "SIGTERM leaves nothing uncertain"
start_printing
kill -TERM "$pid"
expect_end 143
grep -q 'the run was stopped' job/reprint.csv
if grep ,uncertain, job/households.csv; then exit 1; fi
audit

echo "SIGKILL takes the printers with it, and nothing is printed twice"
for _ in 1 2 3; do
  start_printing
  kill -KILL "$pid"
  expect_end 137
  mailroom report job > out || [ $? = 1 ]
  sleep 0.3
  audit
done

start_printing
wait "$pid" || [ $? = 1 ]
[ "$(wc -l < job/reprint.csv)" = 1 ]
audit

echo "A signal that comes while standard error is full still prevents a restart"
mkfifo pipe

# The printer fills the pipe but for that many pages, and a line waits until a whole page is free.
# So the signal comes during the line about the stop, or during the one about starting again.
cat > fills.py <<'END'
import fcntl, mmap, os, sys
os.write(2, b"\n" * (fcntl.fcntl(2, fcntl.F_GETPIPE_SZ) - int(sys.argv[1]) * mmap.PAGESIZE))
END
for room in 0 1; do
  rm -f starts filled
  new_demo_job 5
  "$PROGRAM" print job --renderer "$demo_renderer" --flat "$slow" --parcel "$slow" \
    --letter "echo >> starts; python3 fills.py $room; : > filled; exit 1" --restarts 1 \
    > out 2> pipe &
  pid=$!
  exec 3< pipe
  until [ -e filled ]; do
    kill -0 "$pid"
    sleep 0.02
  done
  sleep 0.5
  kill -TERM "$pid"
  grep . <&3 > err
  expect_end 143
  [ "$(wc -l < starts)" = 1 ]
done
