# Notes

## Rules that must always hold
1. Nobody gets a page of another household's statement.
2. Nobody gets part of a statement, or an envelope that lacks one of their household's statements.
3. No tray holds more sheets than its limit.
4. Every household is listed exactly once, as confirmed, withheld or uncertain, and confirmed only on the word of its printer or of a person.
5. A piece that may be on paper is never printed again unless a person says that it, or its tray, was destroyed, even after a kill or a power cut.
6. Each piece goes to the printer for its envelope, and each tray is in postal order.
7. A tray is mailed only when every piece in it is confirmed and none is pulled. From then on it never changes, and none of its households is printed again.
8. Nothing of a pulled household goes to a printer until it's released.
9. `settle`, `scrap`, `pull`, `release` and `mail` each take effect whole or not at all, even after a kill or a power cut. A refusal changes nothing.
10. A tray's number is never reused.
11. No printer is started again more than `--restarts` times in a run, or after a signal.
12. Two copies of one printer's command never run at once.
13. No column of the customer file is silently dropped.
14. No file of a user's is deleted from the spool, going by README.md's rule for which are mailroom's.
15. A printer that's told to stop has 3 s to confirm what it has, unless the system halted it for using the terminal.

The owner has accepted three limits on these, which README.md must keep telling users. One is the exception in rule 15. The other two are that the rules don't survive an older copy of the whole job folder, or the loss of a killed command's journal lines before the next report. There's to be no record outside the folder, and no more syncs for each send.

## Other rules
### Customers
- The whole customer file is refused if one cell is bad. Ids are letters, digits and dashes, and a ZIP code looks like 02134 or 02134-1001.
- Ids, addresses and column names are compared byte for byte. The second of two columns with one name is an extra column, and one whose name is only spaces has no name.
- A job's customers can't be changed, and `new` refuses a folder that has any of a job's files. Two jobs know nothing of each other.

### Pieces and trays
- A household's statements are in the order of the customer file, and each begins on a new sheet.
- Postal order has no carrier routes, and a tray may hold several ZIP codes.
- A piece is never split. One that doesn't fit starts the next tray, and one that's too thick for an empty tray is withheld.
- Each run starts new trays, which are numbered across all three printers as they're started.

### Signals and stops
- Printing begins once all rendering has ended. A signal before then discards the renderings.
- SIGTERM acts as Ctrl-C does. So does a hangup, but it never counts as the second signal.
- A suspension, as by Ctrl-Z, counts as at most a second against `--printer-timeout`. It counts in full against `--render-timeout`, so the households that were being rendered may go on the reprint list.
- A printer that's told to stop is sent no new piece, but may go on reading those that it was sent. Further signals don't change its 3 s.
- Only `done` decides what a printer has confirmed. Its exit code doesn't, and nor does whether it read the piece or reported every sheet.
- Mailroom gives up on killing a printer that's still there 10 to 13 s after SIGKILL, or that was killed on a system where mailroom can't list its children.
- When a printer is killed or leaves a process behind, mailroom kills every orphan that it has adopted since printing began, since it can't tell whose they are. One that can't be killed holds up the other printers for 10 s each time, and prevents that restart. Children that mailroom inherited from its shell are left alone, but their orphans aren't.

### Restarts
- Progress doesn't reset a printer's count of restarts. A start that the system refuses uses one too, and the next try comes within a second.
- A restarted printer has a full timeout and window. What the old one asked for, or left half said, counts for nothing.
- Once a printer's restarts are used up, the reprint list gives its last stop as the reason. If a signal prevents a restart, the reason is "the run was stopped".

### Commands and reports
- A second command on a busy job exits with 2 at once, even a `pull` while `print` runs.
- `mail` names the first bad tray on the command line, and not the one with the lowest number.
- A pull's reason is kept as it's typed, even if it's only spaces, but a byte that isn't UTF-8 becomes a private-use character. Control characters are Unicode's, so they include tabs and U+0080 to U+009F.
- In the CSV reports, a note gets a `'` before anything that a spreadsheet could run as a formula.
- The page totals leave out households that have no whole rendering. The counts of what's destroyed, pulled and mailed have commas from 1,000 up.

### The job's files
- Only the user can read JOB/spool. One that can't be read, or is a mount point, counts as the user's. A user's file that's put there during a run doesn't stop that run.
- A journal's last line is dropped, with a warning, if it's damaged, as a crash may leave it. So the journal is sealed with an empty record before any piece is sent or any report is written. After a crash the next command seals it, even `report` or one that's then refused.
- Every command refuses a job whose JOB/lines-reported is damaged, or whose journal is damaged before its last line. A job with no JOB/lines-reported is taken at its journal's word.
