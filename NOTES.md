# Notes

## Open questions
- **Does rule 15 have to cover a printer that the system halts for using the terminal, as to ask for a password?** std/children stops that one by itself, and kills it at once if a piece is still waiting for room in its pipe. What it had then stays uncertain. Here that's left as it is, and README.md says so, since the cure is to write to the printers by hand.

## Rules that must always hold
1. Nobody gets a page of another household's statement.
2. Nobody gets part of a statement, or an envelope that lacks one of their household's statements.
3. No tray holds more sheets than its limit.
4. Every household is listed exactly once, as confirmed, withheld or uncertain, and confirmed only on the word of its printer or of a person.
5. A piece that may be on paper is never printed again unless a person says that it, or its tray, was destroyed, even after a kill or a power cut.
6. Each piece goes to the printer for its envelope, and each tray is in postal order.
7. A tray is mailed only when every piece in it is confirmed and none is pulled. From then on it never changes, and none of its households is printed again.
8. Nothing of a pulled household goes to a printer until it's released.
9. `settle`, `scrap`, `pull`, `release` and `mail` each take effect whole or not at all, even after a kill or a power cut. A refusal changes nothing.
10. A tray's number is never reused.
11. No printer is started again more than `--restarts` times in a run, or after a signal.
12. Two copies of one printer's command never run at once.
13. No column of the customer file is silently dropped.
14. No file of a user's is deleted from the spool, going by README.md's rule for which are mailroom's.
15. A printer that's told to stop has 3 s to confirm what it has.

The owner has accepted two limits on these, which README.md must keep telling users: they don't survive an older copy of the whole job folder, or the loss of a killed command's journal lines before the next report. There's to be no record outside the folder, and no more syncs for each send.

## Other rules
- A household is withheld if nothing of it is on paper: its rendering failed, it's too thick for a tray, its printer stopped before asking for it, or its piece was destroyed. The reprint list is exactly those that aren't pulled.
- One failed statement holds back the household's others, so that it gets one envelope.
- Postal order is ZIP code, then address, then household. There are no carrier routes, and a tray may hold several ZIP codes.
- A pull's reason is kept as it's typed, even if it's only spaces, but a byte that isn't UTF-8 becomes a private-use character. Control characters are Unicode's, so they include tabs and U+0080 to U+009F.
- In households.csv, a reason gets a `'` before anything that a spreadsheet could run as a formula, as any other note does.
- A pulled piece that's uncertain keeps its printer's count on its ticket and in its "Look for" line. A released household has the note that it would have had with no pull.
- The counts in "Pulled" and "Mailed" have commas from 1,000 up, as in "Destroyed besides".
- The whole customer file is refused if a cell is bad, an account is listed twice, or a household has two addresses.
- Column names are compared byte for byte. The second of two with one name is an extra column, and one whose name is only spaces has no name.
- Ids are letters, digits and dashes, and a ZIP code looks like 02134 or 02134-1001. Ids and addresses are compared byte for byte.
- A job's customers can't be changed, and `new` refuses a folder that has any of a job's files. Two jobs know nothing of each other.
- A household's statements are in the order of the customer file, and each begins on a new sheet.
- A piece is never split, so one that's too thick for an empty tray is withheld.
- A piece that doesn't fit starts the next tray, and so does each run. Trays are numbered across all three printers, as they're started.
- Printing begins once all rendering has ended. A signal before then discards the renderings.
- SIGTERM acts as Ctrl-C does. So does a hangup, but it never counts as the second signal, which stops the printers.
- A printer that stops, for any cause, is started again as soon as it has ended, up to `--restarts` times in a run. Each printer has its own count, which progress doesn't reset. What it had confirmed stays confirmed, whatever its exit code.
- If the system refuses to start a printer again, that uses a restart, and the next try comes within a second.
- A printer that's still there 10 to 13 s after SIGKILL isn't started again, and the reprint list says that it couldn't be killed. The same goes for one that was killed on a system where mailroom can't list its children.
- When a printer is killed or leaves a process behind, mailroom kills every orphan that it has adopted since printing began, since it can't tell whose they are. One that can't be killed holds up the other printers for 10 s each time, and prevents that restart. Children that mailroom inherited from its shell are left alone, but their orphans aren't.
- A restarted printer fills the same tray, with a full timeout and window. What the old one asked for, or left half said, counts for nothing.
- Once a printer's restarts are used up, the reprint list gives its last stop as the reason. If a signal prevents a restart, the reason is "the run was stopped".
- A printer that's told to stop is sent no new piece, but may go on reading and confirming those that it was sent. Further signals don't change its 3 s.
- A suspension, as by Ctrl-Z, counts as at most a second against `--printer-timeout`. It counts in full against `--render-timeout`, so the households that were being rendered may go on the reprint list.
- A piece is uncertain even if its printer reported every sheet, or never read it.
- The page totals leave out households that have no whole rendering.
- The reports are removed while a job changes, so that a crash can't leave stale ones.
- Rendered statements wait in JOB/spool, which only the user can read, until the run ends. After a crash or an error, the next command removes them, even from among a user's files.
- A user's file that's put in the spool during a run doesn't stop that run. A spool that can't be read, or is a mount point, counts as the user's.
- A second command on a busy job exits with 2 at once, even a `pull` while `print` runs.
- `mail` names the first bad tray on the command line, and not the one with the lowest number.
- A journal's last line is dropped, with a warning, if it's damaged, as a crash may leave it. Damage before that makes every command refuse the job.
- A job with no JOB/lines-reported, such as one from an earlier version, is taken at its journal's word. If that file is damaged, every command refuses the job.
- The journal ends with an empty record before any piece is sent or any report is written, so nothing that was sent or reported is lost with its last line. After a crash, the next command adds that record, even `report` or one that's then refused.
