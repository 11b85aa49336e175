#!/bin/sh
# Tells a real printer to stop, and checks that it can still confirm what it has.
. "$(dirname "$0")/helpers.sh"

cat > late.sh <<'END'
trap 'sleep 0.5; echo "done $id $sheets"; exit' TERM
echo ready; echo ready
read -r word id tray sheets bytes; read -r sides
sleep 60 & wait
END

echo "A printer that times out with 70,000 bytes waiting for it"
new_job 3 3 3 3 3
check 1 print "$renderer 70000" 'sh late.sh' false --printer-timeout 2s <<END
           households      pages     sheets
confirmed           1          3          2
withheld            3          9          6
uncertain           1          3          2
total               5         15         10
Look for H2 in tray 1: the printer reported 0 of 2 sheets.
END
grep -q 'took too long' err

# stuck.sh CAUSE SEQUEL has all of H1, and has asked for H2. It confirms H1 1 s after it's told to
# stop, and then exits or stays.
cat > stuck.sh <<'END'
trap 'trap "" TERM; sleep 1; echo "done $id $sheets"; [ "$2" = exits ] || sleep 60; exit' TERM
printf 'ready\nready\n'
read -r word id tray sheets bytes
head -c "$bytes" > /dev/null
sleep 60 &
: > stuck
[ "$1" != paused ] || kill -STOP $$
wait
END

# try BYTES CAUSE SEQUEL
try() {
  new_job 3 3 3 3 3
  case $2 in signals) timeout=1m ;; *) timeout=4s ;; esac

  # The shell above the printer dies of the signal at once.
  "$PROGRAM" print job --renderer "$renderer $1" --letter "sh ../stuck.sh $2 $3; :" \
    --flat false --parcel false --printer-timeout $timeout > out 2> err &
  pid=$!
  timeout 30 sh -c 'until [ -e stuck ]; do sleep 0.02; done'
  began=$(date +%s)
  if [ "$2" = signals ]; then
    kill -TERM $pid
    timeout 30 sh -c 'until grep -q "Signal again" err; do sleep 0.02; done'
    kill -TERM $pid
  fi

  wait $pid 2> /dev/null || :
  [ $(($(date +%s) - began)) -lt 30 ] || echo "$*: it wasn't killed"
  statuses=$(cut -d, -f4 job/households.csv | tail -n +2 | paste -sd " ")
  [ "$statuses" = 'confirmed uncertain withheld withheld withheld' ] || echo "$*: $statuses"
}

echo "Whatever stops it, and whatever the size of the waiting piece"
for bytes in 1 60000 70000 3000000; do
  for cause in timeout paused signals; do
    for sequel in exits stays; do
      start_case try $bytes $cause $sequel
    done
  done
done

expect_cases_passed 24
