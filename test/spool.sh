#!/bin/sh
# Keeps a user's own things at JOB/spool, with the built program and a real disk.
. "$(dirname "$0")/helpers.sh"

snapshot() { find job/spool elsewhere -printf '%p %y %m %s %l\n' | sort; }

# Only print minds what's there, and it changes nothing.
expect_kept() {
  snapshot > before
  expect_exit 2 mailroom release job H1
  grep -q "isn't pulled" err
  expect_exit 1 mailroom report job
  cksum job/journal job/*.csv job/tickets.txt > sums
  expect_exit 2 print ': > rendered' false false
  grep -q job/spool err
  [ ! -s out ]
  [ ! -e rendered ]
  cksum job/journal job/*.csv job/tickets.txt | diff sums -
  snapshot | diff before -
  rm -r job/spool
}

new_job 1
mkdir elsewhere
echo 'Keep this.' > elsewhere/0

echo "A folder with a file in it"
mkdir job/spool
echo 'Keep this.' > job/spool/notes.txt
expect_kept

echo "A file"
echo 'Keep this.' > job/spool
expect_kept

for target in ../elsewhere "$PWD/elsewhere" . nowhere; do
  echo "A link to $target"
  ln -s "$target" job/spool
  expect_kept
done
