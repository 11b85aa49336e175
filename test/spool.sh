#!/bin/sh
# Keeps a user's own things at JOB/spool, with the built program and a real disk.
set -eu

expect_exit() {
  expected=$1
  shift
  code=0
  "$PROGRAM" "$@" > out 2> err || code=$?
  [ "$code" = "$expected" ] || { echo "$*: exit code $code, not $expected: $(cat err)"; exit 1; }
}

snapshot() { find job/spool elsewhere -printf '%p %y %m %s %l\n' | sort; }

# Only print minds what's there, and it changes nothing.
expect_kept() {
  snapshot > before
  expect_exit 2 release job H1
  grep -q "isn't pulled" err
  expect_exit 1 report job
  cksum job/journal job/*.csv job/tickets.txt > sums
  expect_exit 2 print job --renderer ': > rendered' --letter false --flat false --parcel false
  grep -q job/spool err
  [ ! -s out ]
  [ ! -e rendered ]
  cksum job/journal job/*.csv job/tickets.txt | diff sums -
  snapshot | diff before -
  rm -r job/spool
}

printf 'account,name,household,address,zip\nA1,Ann,H1,1 Elm St,02101\n' > customers.csv
expect_exit 0 new job customers.csv
mkdir elsewhere
echo 'Keep this.' > elsewhere/0

echo "A folder with a file in it"
mkdir job/spool
echo 'Keep this.' > job/spool/notes.txt
expect_kept

echo "A file"
echo 'Keep this.' > job/spool
expect_kept

for target in ../elsewhere "$PWD/elsewhere" . nowhere; do
  echo "A link to $target"
  ln -s "$target" job/spool
  expect_kept
done
