#!/bin/sh
# Checks that two copies of a printer never run at once, with the built program and real children.
. "$(dirname "$0")/helpers.sh"

echo "A new printer waits for all of the old one, and the reprint list gives the last stop"
cat > stubborn.sh <<'END'
exec 9> lock
flock -n 9 || : > overlapped
echo >> starts
trap '' TERM
setsid sleep 20 &
case $(wc -l < starts) in
  1) echo toner low; wait ;;
  2) kill -KILL $$ ;;
  *) exit 7 ;;
esac
END
new_job 3
check 1 print "$renderer" 'exec sh stubborn.sh' "$printer" --restarts 2 <<END
           households      pages     sheets
confirmed           0          0          0
withheld            1          3          2
uncertain           0          0          0
total               1          3          2
END
[ ! -e overlapped ]
[ "$(wc -l < starts)" = 3 ]
grep -q 'the letter printer exited with code 7$' job/reprint.csv

echo "A printer whose stet-exec is killed never prints beside a new one"
cat > twin.sh <<'END'
# The first copy takes a piece, kills the process above it, and works for 2 s more.
# A second copy prints only if the first is still at work.
if [ -e twin-lock ]; then
  flock -w 0.5 twin-lock true && exit 1
  exec sh "$TEST/children/printer.sh"
fi
exec 9> twin-lock; flock 9
echo ready
read -r word id tray sheets bytes; read -r sides
case $(tr '\0' ' ' < /proc/$PPID/cmdline) in stet-exec*) kill -KILL $PPID;; esac
sleep 2
exit 1
END
new_job 3 3 3
check 1 print "$renderer" 'exec sh twin.sh' "$printer" --restarts 1 <<END
           households      pages     sheets
confirmed           0          0          0
withheld            2          6          4
uncertain           1          3          2
total               3          9          6
Look for H1 in tray 1: the printer reported 0 of 2 sheets.
END

# The rest ends a printer in each way, with each kind of process at work below it. None of it may be
# left when the next copy starts or the run ends, and nothing else may be killed.
echo "However a printer ends, and whatever is at work below it"

# work.sh holds the lock for as long as it lives, and shares no pipe with mailroom.
cat > work.sh <<'END'
exec < /dev/null > /dev/null 2>&1 9> lock
trap '' TERM HUP
flock 9
: > working
if [ "$1" = forks ]; then
  for _ in $(seq 50); do (setsid sleep 30 &); sleep 0.02; done
fi
sleep 30
END

# letter.sh WORKER END
cat > letter.sh <<'END'
if [ -e working ]; then
  flock -n lock true || : > overlapped
  exec sh "$TEST/children/printer.sh"
fi

case $1 in
  pipeline) sleep 30 | sh ../work.sh stays & ;;
  daemon) (setsid sh ../work.sh stays &) ;;
  nested) sh -c 'setsid sh -c "setsid sh ../work.sh stays; :"; :' & ;;
  forking) sh ../work.sh forks & ;;
esac

until [ -e working ]; do sleep 0.02; done
case $2 in
  exits) exit 1 ;;
  killed) kill -KILL $$ ;;
  group-killed) kill -KILL 0 ;;
  parent-killed) kill -KILL $PPID ;;
  parent-killed-in-stop) trap 'kill -KILL $PPID' TERM; echo toner low ;;
  parent-killed-last) trap '(sleep 0.3; kill -KILL $PPID) > /dev/null & exit 0' TERM; echo jam ;;
esac
sleep 30 & wait
END

cat > linger.sh <<'END'
timeout 60 sh -c 'until grep -q "the letter printer" err; do sleep 0.05; done'
sleep 0.5
END

# try WORKER END RESTARTS
try() {
  new_job 1 13

  # Mailroom inherits a child from its shell, as it does after `2> >(tee log)`. That and the flat
  # printer are still there when the letter printer ends.
  sh -c '(sh ../linger.sh && : > spared) & exec "$@"' sh \
    "$PROGRAM" print job --renderer "$renderer" --letter "exec sh ../letter.sh $1 $2" \
    --flat "sh ../linger.sh && $printer" --parcel false --restarts "$3" > out 2> err \
    || [ $? = 1 ]

  [ ! -e overlapped ] || echo "$*: two copies ran at once"
  flock -n lock true || echo "$*: the printer outlasted the run"
  [ "$3" = 0 ] || grep -q '^H1,.*,confirmed,' job/households.csv || echo "$*: no restart"
  ! grep 'flat printer' err || echo "$*: the flat printer was stopped"
  timeout 10 sh -c 'until [ -e spared ]; do sleep 0.05; done' || echo "$*: a bystander was killed"
}

for worker in pipeline daemon nested forking; do
  for end in exits killed group-killed parent-killed parent-killed-in-stop parent-killed-last; do
    for restarts in 0 1; do
      start_case try $worker $end $restarts
    done
  done
  wait
done

expect_cases_passed 48
