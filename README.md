# mailroom

Renders a month's bank statements in parallel, gathers each household's into one piece, and pipes
the pieces to the printer for their envelope, in postal order and in trays. Whatever stops, each
household ends up as one of these:

| Status | Meaning | The next `print` |
|-|-|-|
| confirmed | Its printer counted all of its sheets, or a person found it whole | leaves it |
| withheld | Nothing of it is on paper. Unless it's pulled, it's on the reprint list | renders and prints it, unless it's pulled |
| uncertain | It was sent to a printer and not confirmed | leaves it for a person to settle |

## Try it
The `demo-` commands stand in for the bank's customers, its renderer and its printers. Here a few
renderings fail, and the letter printer jams.

```sh
stet build
cp tmp/main tmp/mailroom && cd tmp && PATH=$PWD:$PATH

mailroom demo-customers --households 200 > customers.csv
mailroom new january customers.csv
printer='mailroom demo-printer paper'
mailroom print january --renderer 'mailroom demo-renderer --fail-percent 2' \
  --letter "$printer --jam-after 150" --flat "$printer" --parcel "$printer"
```

Throw the jammed piece away, say so, and print the rest:

```sh
mailroom settle january "$(grep ,uncertain, january/households.csv | cut -d, -f1)" destroyed
mailroom print january --renderer 'mailroom demo-renderer' \
  --letter "$printer" --flat "$printer" --parcel "$printer"
```

Then record that the first two trays have left, with `mailroom mail january 1 2`.

## Commands
- `new JOB CUSTOMERS` starts a job in the folder JOB. CUSTOMERS is a CSV file, or `-`, with the
  columns `account`, `name`, `household`, `address` and `zip`, in any order. A file with any other
  column is refused, even an empty or unnamed one. So the whole address, with any apartment,
  belongs in `address`.
- `print JOB` renders and prints the reprint list, which at first has every household. A letter
  holds up to 6 sheets, a flat up to 50, and a parcel the rest. A tray holds 500 sheets unless you
  pass `--tray-sheets`, and `print --help` lists the other options. Ctrl-C lets the printers finish
  what they have, and a second one stops them. With `--restarts N`, each printer that stops is
  started again, up to N times in the run.
- `settle JOB HOUSEHOLD found` confirms an uncertain piece that's whole and in its place in the
  tray. `settle JOB HOUSEHOLD destroyed` takes an uncertain or confirmed piece out of its tray, and
  makes it withheld.
- `scrap JOB TRAY` says that every piece in a tray was destroyed. Its number isn't used again.
- `pull JOB HOUSEHOLD REASON` stops a household's mail, without changing its status. It's left off
  the reprint list, and if its piece is in a tray, the ticket says HOLD and marks that piece. Take
  the piece out, and `settle` it as destroyed, which leaves the household pulled. The reason can't
  be empty or have a control character, and pulling again replaces it.
- `release JOB HOUSEHOLD` lifts a pull.
- `mail JOB TRAY...` records that trays have left. Each has to be READY TO MAIL or already mailed,
  or none is recorded. Nothing that's mailed can be pulled, destroyed or scrapped.
- `report JOB` writes the reports again. Run it after a kill, a power cut or a disk error.

All but `new` print the totals of households, pages and sheets, then what's been destroyed, pulled
and mailed, and then the pieces to look for or pull. They write these in JOB:

| File | What it has |
|-|-|
| `households.csv` | Everyone, with the note `pulled: REASON` or `mailed` where that applies |
| `reprint.csv` | The withheld who aren't pulled, and why they're withheld |
| `tickets.txt` | A ticket for each tray that's still here, which says whether to mail it or hold it |
| `mailed.csv` | Each tray that has left, and what it held |

They exit with 0 if each household is either confirmed and not pulled, or withheld and pulled, and
otherwise with 1. They exit with 2 after an error, or after a refusal, which changes nothing.

`JOB/journal` is the only record of what was printed, pulled and mailed, so never edit it or restore
an older copy. `JOB/lines-reported` says how long it was at the last report, and a job whose journal
is shorter is refused. Jobs from earlier versions still open. But once a job has used `scrap`, `pull`
or `mail`, a version without those commands refuses it as damaged.

`JOB/spool` is where rendered statements wait. `print` removes them as it ends, and after a kill the
next command does. **A plain file there counts as mailroom's if its name is a number below the job's
count of households,** such as `0` or `12` but not `012`, or that number's unfinished save, such as
`.12.af63ac4c86019afc.saving~`. The folder goes too once it's empty. Anything else stays as it is, and
so does a link or a file named `spool`. `print` then refuses the job until it's moved away, and the
other commands work as usual.

## Writing a renderer or a printer
Both are shell lines, and their standard error is passed through.

**A renderer** is started for each customer, and reads their row as a line of JSON. It writes its
pages, each ending in a form feed, then the line `end ACCOUNT PAGES`, and exits with 0. Once a
statement has failed, its household is withheld, and its later statements aren't rendered in that run.

**A printer** is started if it has any pieces. It writes lines:

| Line | Meaning |
|-|-|
| `ready` | Send one more piece. It may ask ahead, but at most `--window` are unconfirmed at once |
| `sheet HOUSEHOLD N` | Sheet N of the oldest unconfirmed piece is out. This one is optional |
| `done HOUSEHOLD SHEETS` | All of the oldest unconfirmed piece is in the tray |

For each piece it reads the line `piece HOUSEHOLD TRAY SHEETS BYTES`, then that many bytes, then the
line `end HOUSEHOLD`. The bytes are two sides for each sheet, each ending in a form feed. Its input
ends when there are no more pieces. If it writes anything else, or makes no progress for
`--printer-timeout`, it's stopped, and the other printers carry on.

**A printer that's told to stop,** after a timeout or a second signal, gets SIGTERM. It then has 3 s to
confirm what it has before it's killed, however large a piece is waiting for it. The signal reaches
every command of a pipeline, so **a printer that's piped through `tee` can't confirm then.** Nor may a
printer use the terminal. One that tries is stopped too, and is killed at once if a piece is still
waiting for room in its pipe.

**A printer that stops,** for any cause, leaves the pieces that it was sent and didn't confirm as
uncertain. The rest go on the reprint list, unless it has `--restarts` left. Then its command is
started again as soon as the old one has ended, and standard error says so. The new one fills the
same tray, beginning with the first piece that was never sent. **It's never sent the uncertain
pieces,** which keep their places in the tray until a person settles them. So a printer that jams at
every start can leave up to `--window` more each time. No printer is started again after Ctrl-C,
SIGTERM or a hangup, or if nothing is left to send it.

Any process that a printer leaves behind is killed first, even if someone has killed the `stet-exec`
process that `ps` shows above it. If one can't be killed, as under sudo, the printer isn't started
again, and the reprint list says so.

## What's proved, and what's tested
The *ledger* is what the journal says of each household and tray, and the *spool* is where rendered
pieces wait. The proofs are about the ledger and what's sent to the printers, and take a printer's word
for what's on paper. They rule out wrong steps. That a run goes on to print all that it can is only
tested.

Proved, unless the program stops with an internal error (a panic):
- **Households.** Each customer is in exactly one household, no two households have the same id, and
  a job starts with them in postal order. Customers whose rows are valid are refused if an account is
  repeated or a household has two addresses, and not otherwise. Reading and checking the rows is only
  tested.
- **Pieces.** A piece is made only if each of the household's renderers exited with 0 and signed off
  with its own account and page count. It holds just those pages, and its counts are theirs. Once one
  of them has failed, no more are started for that piece. Giving each renderer its customer is only
  tested.
- **Trays.** In the ledger, no tray exceeds its sheet limit. Each holds one kind of envelope, in
  postal order. That the limit is `--tray-sheets`, and that a letter holds up to 6 sheets and a flat up
  to 50, are only tested.
- **Statuses.** The ledger has one status for each household, and a confirmed or uncertain one is in
  exactly one tray. Only a withheld household can be sent. It's withheld again only by a `settle …
  destroyed` that names it or a `scrap` that names its tray, and confirmed only by `settle … found`
  or by a printer's message that names its oldest unconfirmed piece and that piece's sheets. Parsing
  a printer's lines, keeping its pieces in the order they were sent, and that a confirmation then
  takes effect, are only tested.
- **Pulls.** Nothing of a pulled household is sent to a printer. A pull changes no status, and is
  lifted only by a `release` that names the household. That it isn't rendered is only tested.
- **Mailing.** A tray is mailed only by a `mail` that names it, and only if it has pieces, all
  confirmed and none pulled. From then on it never changes, and its households stay confirmed, so
  none is sent again.
- **Sending.** A piece is sent at most once each time that it leaves the reprint list, even if its
  printer is restarted. Before it's sent, the journal on the disk has it as uncertain, and still would
  if its last line were lost. It goes to the printer for its envelope, with the id, tray number and
  sheet count that the ledger has. That each printer is started with its own command, and gets its
  pieces in the tray's order, is only tested.
- **Restarts.** No printer is restarted more often in a run than the limit allows, or once mailroom
  has noticed a signal while printing. That the limit is `--restarts`, and that Ctrl-C, SIGTERM and a
  hangup are noticed, are only tested. Two copies of a printer must never run at once. It's proved
  that a new one starts only after mailroom has seen the old one exit, or has given up on killing it.
  That all of its processes have ended, even if `stet-exec` was killed, and that there's no restart
  after giving up, are only tested.
- **The journal.** The next command reads back the ledger that the last one saved, even if a crash
  left an unfinished line at the end. If anything else has been added, it keeps all that was saved or
  refuses the job. The proof supposes that the disk gives back what was synced, and that nobody else
  writes to the file. Locking, telling damage from an unfinished line, and noticing lost lines are only
  tested.
- **Reports.** Read as CSV, households.csv has one row for each household, with its id and status,
  and reprint.csv has exactly the withheld who aren't pulled. A mailed tray has no ticket. Any other
  tray's ticket says READY TO MAIL exactly when the tray has pieces, all confirmed and none pulled. The
  other columns and lines, mailed.csv and the totals are only tested.
- **No stale reports.** The reports are removed before the ledger changes. They're written only once
  the journal is on the disk, and would still be true if it lost its last line.

Checked on every call, which the rules above rely on:
- Each change to the ledger is checked against the rules for trays, statuses, pulls and mailing, and
  each piece against its household's id. The program panics rather than break one of those, or write to
  a journal after a write has failed. That it never has to is only tested.
- A piece is withheld if its SHA-256 has changed in the spool.
- Each line of the journal has to have the right checksum and number.

Only tested: timeouts, signals, a stopped printer's 3 s, a full disk, the spool's privacy, that a
user's files in the spool are kept, and the demo commands. Simulated kills, power cuts, disk faults and
two runs at once never print a piece twice. The scripts in test/ run real processes, and compare the
lists and tickets with the demo printer's paper.

Also only tested: that `settle`, `scrap`, `pull`, `release` and `mail` refuse just what they should,
and otherwise do all that they're told, or none of it after a crash. They're compared with a plain
model, and run under simulated faults.

Not covered: restoring an older copy of the whole job folder, or a journal that loses lines between a
crash and the next report. A piece that was sent can then be printed again, and a pull or a mailing
can be forgotten.

Mailroom can only tell that a printer has ended from the processes that its command started. Work that
it handed to a print server, another machine or the device itself may go on beside a new copy. Nor
does a new `print` wait for the printers of a run that was killed, or for one that couldn't be killed.
A printer under sudo hasn't been tried.

With the demo commands on four cores, 20,000 households (280,000 pages) took about a minute and 26 MB.
