#!/bin/sh
# Tells a real printer to stop, and checks that it can still confirm what it has.
set -eu

cat > render.sh <<'END'
read -r row
account=${row#*\"account\":\"}
head -c "$1" /dev/zero | tr '\0' x
printf '\f\f\fend %s 3\n' "${account%%\"*}"
END

cat > late.sh <<'END'
trap 'sleep 0.5; echo "done $id $sheets"; exit' TERM
echo ready; echo ready
read -r word id tray sheets bytes; read -r sides
sleep 60 & wait
END

echo account,name,household,address,zip > customers.csv
for n in 1 2 3 4 5; do echo "A$n,Customer $n,H$n,$n Elm St,0210$n" >> customers.csv; done

echo "A printer that times out with 70,000 bytes waiting for it"
"$PROGRAM" new job customers.csv
"$PROGRAM" print job --renderer 'sh render.sh 70000' --letter 'sh late.sh' --flat false \
  --parcel false --printer-timeout 2s > out 2> err || [ $? = 1 ]
grep -q 'took too long' err
diff - out <<END
           households      pages     sheets
confirmed           1          3          2
withheld            3          9          6
uncertain           1          3          2
total               5         15         10
Look for H2 in tray 1: the printer reported 0 of 2 sheets.
END
