# Notes

## Open questions
SPEC.md is a brief, so these were decided without the owner.
- **Must rule 5 survive a restored backup?** Here it survives a journal that has lost reported lines, but not an older copy of the whole job folder, or the loss of a killed run's lines before the next report. Those pieces are printed again. The first needs a record outside the folder, and the second would take two more syncs for each send.
- **What counts as withheld?** Here, any household of which nothing is on paper: its rendering failed, it's too thick for a tray, or its printer stopped before asking for it. The reprint list is exactly those.
- **Should one failed statement hold back the household's others?** Here it does, so that a household gets one envelope.
- **How does an uncertain piece ever get resolved?** Here, a person looks for it, and says that it was found whole or has been destroyed.
- **Which envelopes are there?** Here, a letter for up to 6 sheets, a flat for up to 50, and a parcel for the rest. Sheets are printed on both sides.
- **What is postal order?** Here, ZIP code, then address, then household. There are no carrier routes, and a tray may hold several ZIP codes.

## Rules that must always hold
1. Nobody gets a page of another household's statement.
2. Nobody gets part of a statement, or an envelope that lacks one of their household's statements.
3. No tray holds more sheets than its limit.
4. Every household is listed exactly once, as confirmed, withheld or uncertain, and confirmed only on the word of its printer or of a person.
5. A piece that may be on paper is never printed again unless a person says it was destroyed, even after a kill or a power cut.
6. Each piece goes to the printer for its envelope, and each tray is in postal order.

## Other rules
- The whole customer file is refused if a cell is bad, an account is listed twice, or a household has two addresses.
- Ids are letters, digits and dashes, and a ZIP code looks like 02134 or 02134-1001. Ids and addresses are compared byte for byte.
- A job's customers can't be changed, and `new` refuses a folder that has any of a job's files. Two jobs know nothing of each other.
- A household's statements are in the order of the customer file, and each begins on a new sheet.
- A piece is never split, so one that's too thick for an empty tray is withheld.
- A piece that doesn't fit starts the next tray, and so does each run. Trays are numbered across all three printers, as they're started.
- Printing begins once all rendering has ended. A signal before then discards the renderings.
- SIGTERM acts as Ctrl-C does. So does a hangup, but it never counts as the second signal, which stops the printers.
- A printer that stops isn't started again in that run. What it had confirmed stays confirmed, whatever its exit code.
- A printer that has timed out is sent nothing more, but may still confirm what it has in the 3 s before it's killed.
- A suspension, as by Ctrl-Z, counts as at most a second against `--printer-timeout`. It counts in full against `--render-timeout`, so the households that were being rendered may go on the reprint list.
- A piece is uncertain even if its printer reported every sheet, or never read it.
- The page totals leave out households that have no whole rendering.
- The reports are removed while a job changes, so that a crash can't leave stale ones.
- Rendered statements wait in JOB/spool, which only the user can read, until the run ends. After a crash or an error, the next command removes them.
- A second command on a busy job exits with 2 at once.
- A journal's last line is dropped, with a warning, if it's damaged, as a crash may leave it. Damage before that makes every command refuse the job.
- A job with no JOB/lines-reported, such as one from an earlier version, is taken at its journal's word. If that file is damaged, every command refuses the job.
- The journal ends with an empty record before any piece is sent or any report is written, so nothing that was sent or reported is lost with its last line. After a crash, the next command adds that record, even `report`.
