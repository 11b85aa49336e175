#!/bin/sh
# Runs the built program, $PROGRAM, with real children. It starts in an empty folder.
set -eu

"$PROGRAM" demo-customers --households 200 > customers.csv
[ "$(cut -d, -f3 customers.csv | sort -u | wc -l)" = 201 ]

"$PROGRAM" new job customers.csv
"$PROGRAM" print job --renderer '"$PROGRAM" demo-renderer --fail-percent 5' \
  --letter false --flat false --parcel false || [ $? = 1 ]
grep -q 'exited with code 1' job/reprint.csv
