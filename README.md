# mailroom

Renders a month's bank statements in parallel, gathers each household's into one piece, and pipes
the pieces to the printer for their envelope, in postal order and in trays. Whatever stops, each
household ends up as one of these:

| Status | Meaning | The next `print` |
|-|-|-|
| confirmed | Its printer counted all of its sheets, or a person found it whole | leaves it |
| withheld | Nothing of it is on paper. These make up the reprint list | renders and prints it |
| uncertain | It was sent to a printer and not confirmed | leaves it for a person to settle |

## Try it
The `demo-` commands stand in for the bank's customers, its renderer and its printers. Here a few
renderings fail, and the letter printer jams.

```sh
stet build
cp tmp/main tmp/mailroom && cd tmp && PATH=$PWD:$PATH

mailroom demo-customers --households 200 > customers.csv
mailroom new january customers.csv
printer='mailroom demo-printer paper'
mailroom print january --renderer 'mailroom demo-renderer --fail-percent 2' \
  --letter "$printer --jam-after 150" --flat "$printer" --parcel "$printer"
```

Throw the jammed piece away, say so, and print the rest:

```sh
mailroom settle january "$(grep ,uncertain, january/households.csv | cut -d, -f1)" destroyed
mailroom print january --renderer 'mailroom demo-renderer' \
  --letter "$printer" --flat "$printer" --parcel "$printer"
```

## Commands
- `new JOB CUSTOMERS` starts a job in the folder JOB. CUSTOMERS is a CSV file, or `-`, with the
  columns `account`, `name`, `household`, `address` and `zip`.
- `print JOB` renders and prints every withheld household, which at first is all of them. A letter
  holds up to 6 sheets, a flat up to 50, and a parcel the rest. A tray holds 500 sheets unless you
  pass `--tray-sheets`, and `print --help` lists the other options. Ctrl-C lets the printers finish
  what they have, and a second one stops them.
- `settle JOB HOUSEHOLD found` confirms an uncertain piece that's whole and in its place in the
  tray. `settle JOB HOUSEHOLD destroyed` puts it on the reprint list.
- `report JOB` writes the reports again. Run it after a kill, a power cut or a disk error.

The last three print the totals of households, pages and sheets, and write these in JOB:
`households.csv` lists everyone, `reprint.csv` lists the withheld and why, and `tickets.txt` has a
ticket for each tray, which says whether to mail it or hold it. They exit with 0 if every household
is confirmed, 1 if some aren't, and 2 after an error. `JOB/journal` is the only record of what was
printed, so never edit it or restore an older copy.

## Writing a renderer or a printer
Both are shell lines, and their standard error is passed through.

**A renderer** is started for each customer, and reads their row as a line of JSON. It writes its
pages, each ending in a form feed, then the line `end ACCOUNT PAGES`, and exits with 0.

**A printer** is started once in a run, if it has any pieces. It writes lines:

| Line | Meaning |
|-|-|
| `ready` | Send one more piece. It may ask ahead, but at most `--window` are unconfirmed at once |
| `sheet HOUSEHOLD N` | Sheet N of the oldest unconfirmed piece is out. This one is optional |
| `done HOUSEHOLD SHEETS` | All of the oldest unconfirmed piece is in the tray |

For each piece it reads the line `piece HOUSEHOLD TRAY SHEETS BYTES`, then that many bytes, then the
line `end HOUSEHOLD`. The bytes are two sides for each sheet, each ending in a form feed. Its input
ends when there are no more pieces. If it writes anything else, or makes no progress for
`--printer-timeout`, it's stopped, and the other printers carry on.

## What's proved, and what's tested
Proved:
- A piece is made only if each of the household's renderers exited with 0 and signed off with its
  own account and page count. It holds just those pages, and its counts are theirs. Giving each
  renderer its customer, and carrying the piece to the printer, are only tested.
- In the ledger, no tray exceeds its sheet limit. Each holds one kind of envelope, in the order of
  the job's households. That this is postal order is only tested.
- The ledger has one status for each household, and a confirmed or uncertain one is in exactly one
  tray. Its reprint list is exactly the withheld.
- In the ledger, only a withheld household can be sent. It's withheld again only by `destroyed`, and
  confirmed only by `found` or a confirmation. A printer's confirmation counts only if it names its
  oldest unconfirmed piece and that piece's sheets.
- Nothing is sent to a printer while the ledger has changes that haven't been synced. Writing those
  to the journal and reading them back are only tested.

Checked at run time: a piece is listed as uncertain before it's sent, a spooled piece has the hash
that it was saved with, and each line of the journal has its checksum and number.

Only tested: grouping customers, the text of the reports, timeouts, signals and the demo commands.
Simulated kills, power cuts, disk faults and two runs at once never print a piece twice. The scripts
in test/ run real processes, and compare the reports with the demo printer's paper.

With the demo commands on four cores, 20,000 households (280,000 pages) took 28 s and 26 MB.
