// A job is one month's mail. It lives in a folder, which one command at a time may use.
import error
import io
import ./households { Household, is_in_postal_order }
import ./journal { Record }
import ./ledger { Event, Ledger }
import ./pieces { Extent }
import ./reports
import ./spool { SpoolSite }

// All that the program puts in a job's folder.
pub table Entry | file_name: Str {
  journal       | "journal"
  reported      | "lines-reported"
  households    | "households.csv"
  reprint       | "reprint.csv"
  tickets       | "tickets.txt"
  mailed        | "mailed.csv"
  spool         | "spool"
}

pub type Job {
  pub readonly ledger: Ledger,
  // Events that are in the ledger, but not yet on the disk.
  pub readonly unsaved: List<Event> = [],
  pub readonly spool_site: SpoolSite,
  folder: Path,
  log: io.Appender,
  records: Size,
  // A write to the journal has failed, so it's unknown what the file ends with.
  has_failed: Bool = false,
  found: ProofOnly<List<u8>>,
  history: ProofOnly<List<Record>>,
}
  // The journal is synced, and holds exactly the records in `history`.
  claim @has_failed
    or (@log.synced_size == @log.size
      and @records == @history.size
      and journal.end_of(@log.contents(@found), @history) == @log.contents(@found).size)

  // The ledger is what those records and the unsaved events lead to.
  claim journal.ledger_of(@history) is some(saved) and saved.after(@unsaved) == @ledger

// What the journal's file holds, if nobody else has written to it since the job was opened.
pub spec fn Job.journal_bytes(self) -> [u8] { @log.contents(@found) }

// All that's in the ledger is on the disk.
pub spec fn Job.is_saved(self) -> Bool { not @has_failed and @unsaved.is_empty() }

// It's saved, and would still be if the journal lost its last line.
pub spec fn Job.is_sealed(self) -> Bool { @is_saved() and journal.ends_sealed(@history) }

// The next command finds the ledger that this one saved, even if a crash then tears a record.
// Nothing calls this. It's here for its claim.
pub fn ledger_after_restart(job: Job, file: [u8], torn: [u8]) -> Ledger {
  proved require job.is_saved(), file == job.journal_bytes() + torn, not torn.has('\n')
  claim succeeds and result == job.ledger

  proof journal.later_bytes_are_ignored(job.journal_bytes(), torn, job.history)
  journal.replay(file).ledger
}

fn path_in(folder: Path, entry: Entry) -> Path { "{folder}/{entry.file_name}" }

pub fn create(folder: Path, take households: List<Household>) {
  // A position in this list stands for a household from here on, and orders the trays.
  proved require is_in_postal_order(households)
  claim if succeeds {
    any io.save_new(path, saved, _) returned _ {
      path == path_in(folder, :journal)
        and journal.has_just(saved, [Record { number: 0, households: old households }])
    }
  }

  io.make_private_folders(folder)
  for entry in Entry.all {
    if io.exists(path_in(folder, entry)) {
      fail error.other("{folder.display()} already has a file named {entry.file_name}")
    }
  }

  io.save_new(path_in(folder, :journal), journal.encode(Record { number: 0, households }))
}

// The journal stays locked until the Job is dropped, or the process ends in any way.
pub fn Job.open(folder: Path) -> Job {
  claim if succeeds { result.is_sealed() }
  claim if succeeds {
    any io.File.read_all(_, _) returned saved {
      any journal.replay(replayed) returned contents {
        replayed == saved and result.found == saved and contents.ledger == result.ledger
      }
    }
  }

  path = path_in(folder, :journal)
  if not io.exists(path) { fail error.other("there's no job in {folder.display()}") }
  var log = io.open_appender(path, wait: 0s) catch io.Error { reason: :busy, .. } {
    fail error.other("another command is using {folder.display()}")
  }

  found = log.file.read_all()
  journal.Contents { ledger, records, size, is_sealed, history } = journal.replay(found)
  if records < lines_reported(folder) {
    fail error.other(
      "the journal has lost lines since the last report, so it can't say what was printed"
    )
  }

  if size < log.size {
    Log.line("mailroom: dropped line {records + 1} of the journal, which was torn or damaged")
  }

  // A failed run's spool may have filled the disk, so it goes before anything is written.
  spool_site = SpoolSite.reclaim(path_in(folder, :spool), ledger.households.size)

  // A run that was killed may have left a torn record, or a whole one that isn't synced.
  log.cut_to(size)
  log.sync()

  // Nor did it seal the journal, and people are about to act on its last record.
  proof journal.later_bytes_are_ignored(found[..size], found[size..], history)
  var job = Job { ledger, spool_site, folder, log, records, found: proof_only(found), history }
  if not is_sealed { job.seal() }
  job
}

// How many of the journal's lines the last reports rested on. A journal that's cut short, or is an
// older copy, can't show that by itself.
fn lines_reported(folder: Path) -> Int {
  path = path_in(folder, :reported)
  text = io.read_text(path) catch io.Error { reason: :missing, .. } { return 0 }
  text.trim().to_int() else fail error.other("{path.display()} is damaged")
}

fn Job.path(self, entry: Entry) -> Path { path_in(@folder, entry) }

// The event isn't durable until `commit`.
pub fn Job.record(edit self, event: Event) {
  claim @unsaved == old @unsaved + [event]
  claim ledger.applied(old @ledger, event) == @ledger

  @ledger.apply(event) catch _ { panic("the ledger refused {event}") }
  @unsaved.push(event)
}

pub fn Job.withhold(edit self, household: Size, reason: Str, rendered: Extent?) {
  // It touches no piece that was sent, and no pull.
  claim @ledger.households == (old @ledger).households and @ledger.pulls == (old @ledger).pulls
  claim every at, was in (old @ledger).fates { was is :withheld(_, _) or @ledger.fates[at] == was }

  @record(:changed(household, :withheld(reason, rendered)))
}

// After a failure the ledger is ahead of the journal, so the Job has to be dropped.
pub fn Job.commit(edit self) {
  require not @has_failed
  claim identical(@ledger, old @ledger)
  claim if succeeds { @is_saved() }
  claim if succeeds and not (old @unsaved).is_empty() { io.Appender.sync returned _ }

  if not @unsaved.is_empty() { @append() }
}

// Ends with an empty record, so that later damage to the last real one isn't taken for a tear.
pub fn Job.seal(edit self) {
  claim identical(@ledger, old @ledger)
  claim if succeeds { @is_sealed() }

  @commit()
  @append()
}

fn Job.append(edit self) {
  proved require not @has_failed

  // A record is added only after a synced one, so a power cut can tear only the last.
  claim before io.Appender.add(log, _) { log.synced_size == log.size }

  record = Record { number: @records, events: @unsaved }
  line = journal.encode(record)
  spec before = @journal_bytes()
  proof journal.line_is_added(before, @history, line, record)
  @has_failed = true
  @log.add(line)
  @log.sync()
  @has_failed = false
  @history = proof_only(@history + [record])
  @records += 1
  @unsaved.clear()
}

pub fn Job.save_reports(self) {
  // People act on the reports, so what they say has to outlast damage to the journal's last line.
  proved require @is_sealed()
  claim if succeeds {
    has_saved(@path(:households), reports.household_list(@ledger))
      and has_saved(@path(:reprint), reports.reprint_list(@ledger))
      and has_saved(@path(:tickets), reports.tickets(@ledger))
      and has_saved(@path(:mailed), reports.mailed_list(@ledger))
  }

  // It saves nothing else but the count of lines, which leaves out the empty last record.
  claim if succeeds {
    has_saved(@path(:reported), signed_decimal(@history.size - 1) + "\n")
  }

  claim io.save.calls.size <= 5

  io.save(@path(:reported), "{@records - 1}\n")
  io.save(@path(:households), reports.household_list(@ledger))
  io.save(@path(:reprint), reports.reprint_list(@ledger))
  io.save(@path(:tickets), reports.tickets(@ledger))
  io.save(@path(:mailed), reports.mailed_list(@ledger))
}

spec fn has_saved(path: Path, text: [u8]) -> Bool {
  any io.save(to, contents, _) returned _ { to == path and contents == text }
}

// Call this before a change, so that a crash leaves no stale list for someone to act on.
pub fn Job.remove_reports(self) {
  claim if succeeds {
    has_removed(@path(:households))
      and has_removed(@path(:reprint))
      and has_removed(@path(:tickets))
      and has_removed(@path(:mailed))
  }

  for entry in [Entry.reprint, :households, :tickets, :mailed] { io.remove(@path(entry)) }
}

spec fn has_removed(path: Path) -> Bool {
  any io.remove(removed, durable) returned _ { removed == path and durable }
}
