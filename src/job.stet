// A job is one month's mail. It lives in a folder, which one command at a time may use.
import error
import io
import ./households { Household, is_mailing_list }
import ./journal { Record }
import ./ledger { Event, Ledger }
import ./pieces { Extent }
import ./reports

// All that the program puts in a job's folder.
pub table Entry | file_name: Str {
  journal       | "journal"
  households    | "households.csv"
  reprint       | "reprint.csv"
  tickets       | "tickets.txt"
  spool         | "spool"
}

pub type Job {
  pub readonly ledger: Ledger,
  // Events that are in the ledger, but not yet on the disk.
  pub readonly unsaved: List<Event> = [],
  folder: Path,
  log: io.Appender,
  records: Size,
}

fn path_in(folder: Path, entry: Entry) -> Path { "{folder}/{entry.file_name}" }

pub fn create(folder: Path, take households: List<Household>) {
  // A position in this list stands for a household from here on, and orders the trays.
  proved require is_mailing_list(households)

  io.make_private_folders(folder)
  for entry in Entry.all {
    if io.exists(path_in(folder, entry)) {
      fail error.other("{folder.display()} already has a file named {entry.file_name}")
    }
  }

  io.save_new(path_in(folder, :journal), journal.encode(Record { number: 0, households }))
}

// The journal stays locked until the Job is dropped, or the process ends in any way.
pub fn Job.open(folder: Path) -> Job {
  claim if succeeds { result.unsaved.is_empty() }

  path = path_in(folder, :journal)
  if not io.exists(path) { fail error.other("there's no job in {folder.display()}") }
  var log = io.open_appender(path, wait: 0s) catch io.Error { reason: :busy, .. } {
    fail error.other("another command is using {folder.display()}")
  }

  journal.Contents { ledger, records, size, is_sealed, history: _ } =
    journal.replay(log.file.read_all())
  if size < log.size {
    Log.line("mailroom: dropped line {records + 1} of the journal, which was torn or damaged")
  }

  // A run that was killed may have left a torn record, or a whole one that isn't synced.
  log.cut_to(size)
  log.sync()

  // Nor did it seal the journal, and people are about to act on its last record.
  var job = Job { ledger, folder, log, records }
  if not is_sealed { job.seal() }
  job
}

pub fn Job.path(self, entry: Entry) -> Path { path_in(@folder, entry) }

// The event isn't durable until `commit`.
pub fn Job.record(edit self, event: Event) {
  claim @unsaved == old @unsaved + [event]

  @ledger.apply(event) catch _ { panic("the ledger refused {event}") }
  @unsaved.push(event)
}

pub fn Job.withhold(edit self, household: Size, reason: Str, rendered: Extent?) {
  @record(:changed(household, :withheld(reason, rendered)))
}

// After a failure the ledger is ahead of the journal, so the Job has to be dropped.
pub fn Job.commit(edit self) {
  claim identical(@ledger, old @ledger)
  claim if succeeds { @unsaved.is_empty() }
  claim if succeeds and not (old @unsaved).is_empty() { io.Appender.sync returned _ }

  if not @unsaved.is_empty() { @append() }
}

// Ends with an empty record, so that later damage to the last real one isn't taken for a tear.
pub fn Job.seal(edit self) {
  @commit()
  @append()
}

fn Job.append(edit self) {
  @log.add(journal.encode(Record { number: @records, events: @unsaved }))
  @log.sync()
  @records += 1
  @unsaved.clear()
}

pub fn Job.save_reports(self) {
  proved require @unsaved.is_empty()

  io.save(@path(:households), reports.household_list(@ledger))
  io.save(@path(:reprint), reports.reprint_list(@ledger))
  io.save(@path(:tickets), reports.tickets(@ledger))
}

// Call this before a change, so that a crash leaves no stale list for someone to act on.
pub fn Job.remove_reports(self) {
  for entry in [Entry.reprint, :households, :tickets] { io.remove(@path(entry)) }
}
