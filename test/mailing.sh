#!/bin/sh
# Follows households from the printer to the door, with the built program and real children.
. "$(dirname "$0")/helpers.sh"

echo "A jam, a pull and a scrapped tray"
new_job 3 3 3 3 3 3

check 1 print "$renderer" "$printer jams H6" "$printer" --tray-sheets 4 <<END
           households      pages     sheets
confirmed           5         15         10
withheld            0          0          0
uncertain           1          3          2
total               6         18         12
Look for H6 in tray 3: the printer reported 0 of 2 sheets.
END

check 1 mailroom pull job H3 'moved away' <<END
           households      pages     sheets
confirmed           5         15         10
withheld            0          0          0
uncertain           1          3          2
total               6         18         12
Pulled: 1 household.
Look for H6 in tray 3: the printer reported 0 of 2 sheets.
Pull H3 from tray 2: moved away.
END

check 2 mailroom mail job 1 2 3 < /dev/null
grep -q 'tray 2' err

check 1 mailroom scrap job 3 <<END
           households      pages     sheets
confirmed           4         12          8
withheld            2          6          4
uncertain           0          0          0
total               6         18         12
Destroyed besides: 2 pieces, of 6 pages.
Pulled: 1 household.
Pull H3 from tray 2: moved away.
END

check 1 mailroom settle job H3 destroyed <<END
           households      pages     sheets
confirmed           3          9          6
withheld            3          9          6
uncertain           0          0          0
total               6         18         12
Destroyed besides: 3 pieces, of 9 pages.
Pulled: 1 household.
END

check 1 mailroom mail job 2 1 2 <<END
           households      pages     sheets
confirmed           3          9          6
withheld            3          9          6
uncertain           0          0          0
total               6         18         12
Destroyed besides: 3 pieces, of 9 pages.
Pulled: 1 household.
Mailed: 2 trays, 3 pieces.
END

check 0 print "$renderer" "$printer" "$printer" --tray-sheets 4 <<END
           households      pages     sheets
confirmed           5         15         10
withheld            1          3          2
uncertain           0          0          0
total               6         18         12
Destroyed besides: 3 pieces, of 9 pages.
Pulled: 1 household.
Mailed: 2 trays, 3 pieces.
END

echo "Each envelope, each way of being withheld, and a miscounted piece that's found and mailed"
rm -r job
mailroom new job - <<END
account,name,household,address,zip
A6,3,H6,6 Elm St,02106
A2,11,H2,2 Elm St,02102-0001
A1,12,H1,1 Elm St,02101
A3,101,H3,3 Elm St,02103
A4,121,H4,4 Elm St,02104
A5,2,H5,5 Elm St,02105
B5,broken,H5,5 Elm St,02105
B2,1,H2,2 Elm St,02102-0001
END

check 1 mailroom pull job H6 'moved away' <<END
           households      pages     sheets
confirmed           0          0          0
withheld            6          0          0
uncertain           0          0          0
total               6          0          0
Pulled: 1 household.
END

# The printers take turns, so that the flat's tray is the third.
check 1 mailroom print job --renderer "$renderer" --tray-sheets 60 \
  --letter "$printer; : > letters-done" \
  --parcel "until [ -e letters-done ]; do sleep 0.02; done; $printer; : > parcels-done" \
  --flat "until [ -e parcels-done ]; do sleep 0.02; done; $printer miscounts" <<END
           households      pages     sheets
confirmed           2        113         57
withheld            3        121         61
uncertain           1         12          7
total               6        246        125
Pulled: 1 household.
Look for H2 in tray 3: the printer reported 3 of 7 sheets.
END
grep -q 'counted 6 of the 7 sheets of H2' err

check 1 mailroom settle job H2 found <<END
           households      pages     sheets
confirmed           3        125         64
withheld            3        121         61
uncertain           0          0          0
total               6        246        125
Pulled: 1 household.
END

check 1 mailroom release job H6 <<END
           households      pages     sheets
confirmed           3        125         64
withheld            3        121         61
uncertain           0          0          0
total               6        246        125
END

check 1 mailroom mail job 3 <<END
           households      pages     sheets
confirmed           3        125         64
withheld            3        121         61
uncertain           0          0          0
total               6        246        125
Mailed: 1 tray, 1 piece.
END

check 2 mailroom settle job H2 destroyed < /dev/null
grep -q 'household H2 has been mailed, in tray 3' err
