# mailroom

Mailroom prints a month's bank statements into mail trays, and accounts for every page even if a
printer stops partway through. It's a command-line program for Linux.

You give it a file of customers, a command that renders one customer's statement, and a command for
each of three printers. It renders the statements in parallel, and gathers each household's into one
*piece*, which is all that goes in one envelope. A piece of up to 6 sheets is a letter, one of up to 50
is a flat, and a thicker one is a parcel. Each kind has its own printer, which fills trays in *postal
order*: by ZIP code, then address, then household. Each tray gets a *ticket*, a page that lists its
pieces and says whether to mail the tray or hold it.

One month's mail is a *job*, which is kept in a folder. Each of its households has one of three
statuses:

| Status | Meaning |
|-|-|
| confirmed | Its printer counted all of its sheets, or a person found the piece whole. |
| uncertain | It was sent to a printer and not confirmed. It waits for a person to look, and is never printed again automatically. |
| withheld | Nothing of it is on paper. It hasn't been sent yet, its rendering failed, or its piece was destroyed. |

The *reprint list* is what the next run will print. It has every withheld household, except those that
a person has *pulled* to stop their mail. In a new job, that's everyone.

## Try it
The `demo-` commands stand in for the bank's customers, its renderer and its printers. Run this from
the project's folder. A few renderings fail, and the letter printer jams.

```sh
stet build
cp tmp/main tmp/mailroom && cd tmp && PATH=$PWD:$PATH

mailroom demo-customers --households 200 > customers.csv
mailroom new january customers.csv
printer='mailroom demo-printer paper'
mailroom print january --renderer 'mailroom demo-renderer --fail-percent 2' \
  --letter "$printer --jam-after 150" --flat "$printer" --parcel "$printer"
```

`print` ends with the totals, and then says which piece to look for in which tray. It exits with 1,
because there's more to do. The tray's number depends on which printer asked first.

```text
           households      pages     sheets
confirmed         101       2122       1122
withheld           98        367        224
uncertain           1          9          5
total             200       2498       1351
Look for H000160 in tray 1: the printer reported 3 of 5 sheets.
```

The trays' tickets are now in `january/tickets.txt`, and the demo printer's pages are in `paper`. Throw
the jammed piece away, say so, and print the rest. Then record that the first two trays have left.

```sh
mailroom settle january "$(grep ,uncertain, january/households.csv | cut -d, -f1)" destroyed
mailroom print january --renderer 'mailroom demo-renderer' \
  --letter "$printer" --flat "$printer" --parcel "$printer"
mailroom mail january 1 2
```

With the demo commands on four cores, 20,000 households (280,000 pages) took about a minute and 26 MB.

## Commands
- `new JOB CUSTOMERS` starts a job in the folder JOB. CUSTOMERS is a CSV file, or `-` for standard
  input, with the columns `account`, `name`, `household`, `address` and `zip`, in any order. A file
  with any other column is refused, even an empty or unnamed one. So the whole address, with any
  apartment, belongs in `address`. A file is also refused if it lists an account twice, or gives a
  household two addresses.
- `print JOB` renders and prints the reprint list. It needs `--renderer`, `--letter`, `--flat` and
  `--parcel`. A tray holds 500 sheets unless you pass `--tray-sheets`, and `print --help` lists the
  other options. Ctrl-C lets the printers finish what they have, and a second one stops them. With
  `--restarts N`, each printer that stops is started again, up to N times in the run.
- `settle JOB HOUSEHOLD found` confirms an uncertain piece that's whole and in its place in the
  tray. `settle JOB HOUSEHOLD destroyed` takes an uncertain or confirmed piece out of its tray, and
  makes it withheld.
- `scrap JOB TRAY` says that every piece in a tray was destroyed. Its number isn't used again.
- `pull JOB HOUSEHOLD REASON` stops a household's mail, without changing its status. It's left off
  the reprint list, and if its piece is in a tray, the ticket says HOLD and marks that piece. Take
  the piece out, and `settle` it as destroyed, which leaves the household pulled. The reason can't
  be empty or have a control character, and pulling again replaces it.
- `release JOB HOUSEHOLD` lifts a pull.
- `mail JOB TRAY...` records that trays have left. Each has to be READY TO MAIL or already mailed,
  or none is recorded. Nothing that's mailed can be pulled, destroyed or scrapped.
- `report JOB` writes the reports again. Run it after a kill, a power cut or a disk error.

Every command but `new` prints the totals of households, pages and sheets, then what's been destroyed,
pulled and mailed, and then the pieces to look for or pull. It exits with 0 if each household is either
confirmed and not pulled, or withheld and pulled, and otherwise with 1. Any command exits with 2 after
an error, or after a refusal, which changes nothing.

## A job's files
Every command but `new` writes these four *reports* in JOB. They're removed while the job changes, so a
crash can't leave stale ones.

| File | What it has |
|-|-|
| `households.csv` | It lists everyone, with the note `pulled: REASON` or `mailed` where that applies. |
| `reprint.csv` | It's the reprint list, and says why each household is withheld. |
| `tickets.txt` | It has a ticket for each tray that's still here. |
| `mailed.csv` | It lists each tray that has left, and what it held. |

`JOB/journal` is the only record of what was printed, pulled and mailed, so **never edit it or restore
an older copy.** `JOB/lines-reported` says how long it was at the last report, and a job whose journal
is shorter is refused. Jobs from earlier versions still open.

`JOB/spool` is the folder where rendered statements wait for their printer. `print` removes them as it
ends, and after a kill or an error the next command does. **A plain file there counts as mailroom's if
its name is a number below the job's count of households,** such as `0` or `12` but not `012`, or that
number's unfinished save, such as `.12.af63ac4c86019afc.saving~`. The folder goes too once it's empty.
Anything else stays as it is, and so does a link or a file named `spool`. `print` then refuses the job
until it's moved away, and the other commands work as usual.

## Writing a renderer or a printer
Both are shell lines, and their standard error is passed through.

**A renderer** is started for each customer, and reads their row as a line of JSON. It writes its
pages, each ending in a form feed, then the line `end ACCOUNT PAGES`, and exits with 0. Once a
statement has failed, its household is withheld, and its later statements aren't rendered in that run.

**A printer** is started if it has any pieces. It writes lines:

| Line | Meaning |
|-|-|
| `ready` | Send one more piece. It may ask ahead, but at most `--window` are unconfirmed at once. |
| `sheet HOUSEHOLD N` | Sheet N of the oldest unconfirmed piece is out. This one is optional. |
| `done HOUSEHOLD SHEETS` | All of the oldest unconfirmed piece is in the tray. |

For each piece it reads the line `piece HOUSEHOLD TRAY SHEETS BYTES`, then that many bytes, then the
line `end HOUSEHOLD`. The bytes are two sides for each sheet, each ending in a form feed. Its input
ends when there are no more pieces. If it writes anything else, or makes no progress for
`--printer-timeout`, it's stopped, and the other printers carry on.

**A printer that's told to stop,** as after a timeout or a second Ctrl-C, gets SIGTERM. It then has 3 s
to confirm what it has before it's killed, however large a piece is waiting for it.

**A printer that stops,** for any cause, leaves the pieces that it was sent and didn't confirm as
uncertain. The rest go on the reprint list, unless it has `--restarts` left. Then its command is
started again as soon as the old one has ended, and standard error says so. The new one fills the
same tray, beginning with the first piece that was never sent. **It's never sent the uncertain
pieces,** which keep their places in the tray until a person settles them. No printer is started again
after Ctrl-C, SIGTERM or a hangup, or if nothing is left to send it.

Any process that a printer leaves behind is killed first, even if someone has killed the `stet-exec`
process that `ps` shows above it.

## Limits
### The record of a job
- Mailroom can't notice that the whole job folder was restored from an older copy, or that the journal
  lost lines between a crash and the next report. A piece that was sent can then be printed again, and
  a pull or a mailing can be forgotten.
- `settle … destroyed` names a household, and not one printing of its piece. If you repeat it after a
  reprint, it takes out the new piece, and the next `print` makes another.
- Once a job has used `scrap`, `pull` or `mail`, a version without those commands refuses it as damaged.

### Rendering
- One household's statements are rendered one at a time, whatever `--jobs` is.
- If `--jobs` is too high for the limit on open files, good households are withheld with "too many
  files are open", or the run ends with an error. With 1,024 files, `--jobs 400` was too high.

### Printers
- Mailroom takes a printer's word for what's on paper.
- A printer that jams at every start can leave up to `--window` more pieces uncertain at each restart.
- SIGTERM reaches every command of a pipeline, so **a printer that's piped through `tee` can't confirm
  in its last 3 s.**
- **A printer mustn't use the terminal,** as to ask for a password. One that tries is stopped, and is
  killed without its 3 s if a piece is still waiting for room in its pipe.
- If one of a printer's processes can't be killed, as under sudo, the printer isn't started again, and
  the reprint list says so. A printer under sudo hasn't been tried.
- Mailroom can only tell that a printer has ended from the processes that its command started. Work
  that it handed to a print server, another machine or the device itself may go on beside a new copy.
- A new `print` doesn't wait for the printers of a run that was killed, or for one that couldn't be
  killed.

## What's proved
`stet prove` proves these rules for every input, unless the program stops with an internal error (a
panic). They're about what's sent to the printers, and about the *ledger*, which is what the journal
says of each household and tray. They rule out wrong steps. Some of the work that they rest on is
only tested, and the next section lists it.

- **Households.** Each customer is in exactly one household, no two households have the same id, and
  a job starts with them in postal order. Customers whose rows are valid are refused if an account is
  repeated or a household has two addresses, and not otherwise.
- **Pieces.** A piece is made only if each of the household's renderers exited with 0 and signed off
  with its own account and page count. It holds just those pages, and its counts are theirs. Once one
  of them has failed, no more are started for that piece.
- **Trays.** In the ledger, no tray exceeds its sheet limit. Each holds one kind of envelope, in
  postal order.
- **Statuses.** The ledger has one status for each household, and a confirmed or uncertain one is in
  exactly one tray. Only a withheld household can be sent. It's withheld again only by a `settle …
  destroyed` that names it or a `scrap` that names its tray, and confirmed only by `settle … found`
  or by a printer's message that names its oldest unconfirmed piece and that piece's sheets.
- **Pulls.** Nothing of a pulled household is sent to a printer. A pull changes no status, and is
  lifted only by a `release` that names the household.
- **Mailing.** A tray is mailed only by a `mail` that names it, and only if it has pieces, all
  confirmed and none pulled. From then on it never changes, and its households stay confirmed, so
  none is sent again.
- **Sending.** A piece is sent at most once each time that it leaves the reprint list, even if its
  printer is restarted. Before it's sent, the journal on the disk has it as uncertain, and still would
  if its last line were lost. It goes to the printer for its envelope, with the id, tray number and
  sheet count that the ledger has.
- **Restarts.** No printer is restarted more often in a run than the limit allows, or once mailroom
  has noticed a signal while printing. A new copy of a printer starts only after mailroom has seen the
  old one exit, or has given up on killing it.
- **The journal.** The next command reads back the ledger that the last one saved, even if a crash
  left an unfinished line at the end. If anything else has been added, it keeps all that was saved or
  refuses the job. The proof supposes that the disk gives back what was synced, and that nobody else
  writes to the file.
- **Reports.** Read as CSV, households.csv has one row for each household, with its id and status,
  and reprint.csv has exactly the withheld who aren't pulled. A mailed tray has no ticket. Any other
  tray's ticket says READY TO MAIL exactly when the tray has pieces, all confirmed and none pulled.
- **No stale reports.** The reports are removed before the ledger changes. They're written only once
  the journal is on the disk, and would still be true if it lost its last line.

Those rules rely on three checks that are made on every call:
- Each change to the ledger is checked against the rules for trays, statuses, pulls and mailing, and
  each piece against its household's id. The program panics rather than break one of those, or write to
  a journal after a write has failed.
- A piece is withheld if its SHA-256 has changed in the spool.
- Each line of the journal has to have the right checksum and number.

## What's only tested
`stet test --scripts` runs the tests. Those in src/ use a simulated machine, where kills, power cuts,
disk faults and two runs at once never print a piece twice. The scripts in test/ run real processes,
and compare the lists and tickets with the demo printer's paper. None of the following is proved.

- **Progress.** A run goes on to print all that it can, and never has to panic.
- **Households.** The customer file's rows are read and checked correctly.
- **Pieces.** Each renderer is given its own customer, and a pulled household isn't rendered.
- **Trays.** A tray's limit is `--tray-sheets`, a letter holds up to 6 sheets, and a flat up to 50.
- **Printers.** Each is started with its own command, and gets its pieces in the tray's order. Its
  lines are parsed correctly, its pieces are kept in the order they were sent, and a confirmation then
  takes effect.
- **Stops.** Timeouts are kept, and Ctrl-C, SIGTERM and a hangup are noticed and obeyed. A printer
  that's told to stop has its 3 s.
- **Restarts.** The limit is `--restarts`. All of a printer's processes have ended before a new copy
  starts, even if `stet-exec` was killed, and there's no restart after giving up on killing one.
- **A person's commands.** `settle`, `scrap`, `pull`, `release` and `mail` refuse just what they
  should, and otherwise do all that they're told, or none of it after a crash. They're compared with a
  plain model, and run under simulated faults.
- **The journal.** It's locked while a command uses it, damage is told from an unfinished line, and
  lost lines are noticed.
- **Reports.** The other columns and lines, mailed.csv and the totals are right.
- **The spool.** Only the user can read it, and a user's files in it are kept. If it fills the disk,
  the reports can still be written.
- **The demo commands** make valid customers, statements and paper.
