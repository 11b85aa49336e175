#!/bin/sh
# Starts stopped printers again, with the built program and real children.
. "$(dirname "$0")/helpers.sh"

cat > balky.sh <<'END'
if [ ! -e hung ]; then : > hung; exec sleep 8; fi
if [ ! -e spoke ]; then : > spoke; echo toner low; exec sleep 8; fi
exec sh "$TEST/children/printer.sh"
END

echo "A restarted printer fills the same tray, until its restarts are used up"
new_job 3 3 3 3 3 3
check 1 print "$renderer" "$printer quits 2 1" "$printer" --tray-sheets 6 --restarts 1 <<END
           households      pages     sheets
confirmed           4         12          8
withheld            2          6          4
uncertain           0          0          0
total               6         18         12
END
diff - err <<END
mailroom: the letter printer exited with code 1
mailroom: starting the letter printer again (1 of 1)
mailroom: the letter printer exited with code 1
END

check 1 mailroom mail job 1 <<END
           households      pages     sheets
confirmed           4         12          8
withheld            2          6          4
uncertain           0          0          0
total               6         18         12
Mailed: 1 tray, 3 pieces.
END

cat > one-left <<END
           households      pages     sheets
confirmed           5         15         10
withheld            1          3          2
uncertain           0          0          0
total               6         18         12
Mailed: 1 tray, 3 pieces.
END
check 1 print "$renderer" "$printer quits 1 1" "$printer" < one-left
echo 'mailroom: the letter printer exited with code 1' | diff - err

check 1 print "$renderer" "$printer quits 0 0" "$printer" --restarts 3 < one-left
grep -q 'starting the letter printer again (3 of 3)' err

check 2 print "$renderer" "$printer" "$printer" --restarts -1 < /dev/null
grep -q -- --restarts err

echo "Each printer has its own count, whatever stops it"
new_job 3 13 3 13
cat > all-four <<END
           households      pages     sheets
confirmed           4         32         18
withheld            0          0          0
uncertain           0          0          0
total               4         32         18
END
check 0 print "$renderer" "$printer quits 1 0" 'exec sh balky.sh' --printer-timeout 2s \
  --restarts 2 < all-four
grep -q 'starting the letter printer again (1 of 2)' err
grep -q 'starting the flat printer again (2 of 2)' err

echo "The others carry on while the system refuses to start a printer"
# The letter printer takes away the shell, and the flat printer puts it back once it's done.
mkdir bin
ln -s /bin/sh bin/sh
cat > takes.sh <<END
PATH='$PATH'
if [ -e restored ]; then exec $printer; fi
until [ -e running ]; do sleep 0.02; done
rm bin/sh
END
cat > restores.sh <<END
PATH='$PATH'
: > running
until grep -q "couldn't be run" err; do sleep 0.02; done
$printer
: > restored
ln -s /bin/sh bin/sh
END
new_job 3 13 3 13
PATH=$PWD/bin "$PROGRAM" print job --renderer "$renderer" --letter 'sh takes.sh' \
  --flat 'sh restores.sh' --parcel "$printer" --restarts 100000 > out 2> err || tail -3 err
diff all-four out
