#!/bin/sh
# Follows six households from the printer to the door, with the built program and real children.
. "$(dirname "$0")/helpers.sh"

new_job 3 3 3 3 3 3

check 1 print "$renderer" "$printer jams H6" "$printer" --tray-sheets 4 <<END
           households      pages     sheets
confirmed           5         15         10
withheld            0          0          0
uncertain           1          3          2
total               6         18         12
Look for H6 in tray 3: the printer reported 0 of 2 sheets.
END

check 1 mailroom pull job H3 'moved away' <<END
           households      pages     sheets
confirmed           5         15         10
withheld            0          0          0
uncertain           1          3          2
total               6         18         12
Pulled: 1 household.
Look for H6 in tray 3: the printer reported 0 of 2 sheets.
Pull H3 from tray 2: moved away.
END

check 2 mailroom mail job 1 2 3 < /dev/null
grep -q 'tray 2' err

check 1 mailroom scrap job 3 <<END
           households      pages     sheets
confirmed           4         12          8
withheld            2          6          4
uncertain           0          0          0
total               6         18         12
Destroyed besides: 2 pieces, of 6 pages.
Pulled: 1 household.
Pull H3 from tray 2: moved away.
END

check 1 mailroom settle job H3 destroyed <<END
           households      pages     sheets
confirmed           3          9          6
withheld            3          9          6
uncertain           0          0          0
total               6         18         12
Destroyed besides: 3 pieces, of 9 pages.
Pulled: 1 household.
END

check 1 mailroom mail job 2 1 2 <<END
           households      pages     sheets
confirmed           3          9          6
withheld            3          9          6
uncertain           0          0          0
total               6         18         12
Destroyed besides: 3 pieces, of 9 pages.
Pulled: 1 household.
Mailed: 2 trays, 3 pieces.
END

check 0 print "$renderer" "$printer" "$printer" --tray-sheets 4 <<END
           households      pages     sheets
confirmed           5         15         10
withheld            1          3          2
uncertain           0          0          0
total               6         18         12
Destroyed besides: 3 pieces, of 9 pages.
Pulled: 1 household.
Mailed: 2 trays, 3 pieces.
END
