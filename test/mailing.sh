#!/bin/sh
# Follows six households from the printer to the door, with the built program and real children.
set -eu

# check CODE ARGUMENT... expects that exit code, and the output that's on its standard input.
check() {
  expected=$1
  shift
  code=0
  "$PROGRAM" "$@" < /dev/null > out 2> err || code=$?
  [ "$code" = "$expected" ] || { echo "$*: exit code $code, not $expected: $(cat err)"; exit 1; }
  diff - out
}

cat > customers.csv <<'END'
account,name,household,address,zip
A1,Customer 1,H1,1 Elm St,02101
A2,Customer 2,H2,2 Elm St,02102
A3,Customer 3,H3,3 Elm St,02103
A4,Customer 4,H4,4 Elm St,02104
A5,Customer 5,H5,5 Elm St,02105
A6,Customer 6,H6,6 Elm St,02106
END

cat > render.sh <<'END'
read -r row
account=${row#*\"account\":\"}
printf 'one\ftwo\fthree\fend %s 3\n' "${account%%\"*}"
END

cat > printer.sh <<'END'
echo ready
while read -r word id tray sheets bytes; do
  read -r sides
  [ "$id" = "$1" ] && exit 1
  echo "done $id $sheets"
  echo ready
done
END

check 0 new job customers.csv < /dev/null

check 1 print job --renderer 'sh render.sh' --letter 'sh printer.sh H6' \
  --flat 'sh printer.sh' --parcel 'sh printer.sh' --tray-sheets 4 <<END
           households      pages     sheets
confirmed           5         15         10
withheld            0          0          0
uncertain           1          3          2
total               6         18         12
Look for H6 in tray 3: the printer reported 0 of 2 sheets.
END

check 1 pull job H3 'moved away' <<END
           households      pages     sheets
confirmed           5         15         10
withheld            0          0          0
uncertain           1          3          2
total               6         18         12
Pulled: 1 household.
Look for H6 in tray 3: the printer reported 0 of 2 sheets.
Pull H3 from tray 2: moved away.
END

check 2 mail job 1 2 3 < /dev/null
grep -q 'tray 2' err

check 1 scrap job 3 <<END
           households      pages     sheets
confirmed           4         12          8
withheld            2          6          4
uncertain           0          0          0
total               6         18         12
Destroyed besides: 2 pieces, of 6 pages.
Pulled: 1 household.
Pull H3 from tray 2: moved away.
END

check 1 settle job H3 destroyed <<END
           households      pages     sheets
confirmed           3          9          6
withheld            3          9          6
uncertain           0          0          0
total               6         18         12
Destroyed besides: 3 pieces, of 9 pages.
Pulled: 1 household.
END

check 1 mail job 2 1 2 <<END
           households      pages     sheets
confirmed           3          9          6
withheld            3          9          6
uncertain           0          0          0
total               6         18         12
Destroyed besides: 3 pieces, of 9 pages.
Pulled: 1 household.
Mailed: 2 trays, 3 pieces.
END

check 0 print job --renderer 'sh render.sh' --letter 'sh printer.sh' \
  --flat 'sh printer.sh' --parcel 'sh printer.sh' --tray-sheets 4 <<END
           households      pages     sheets
confirmed           5         15         10
withheld            1          3          2
uncertain           0          0          0
total               6         18         12
Destroyed besides: 3 pieces, of 9 pages.
Pulled: 1 household.
Mailed: 2 trays, 3 pieces.
END
