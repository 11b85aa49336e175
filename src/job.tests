import system { FakeDisk }
import ./helpers { create_job }
import ./ledger { Placement }

with Fs, Disk, FileInfo, FileControl = FakeDisk.new()

const placement = Placement { tray: 0, extent: Extent { pages: 1, sheets: 1 } }
const sending: List<Event> = [:tray_started(:letter, 5), :changed(0, :sent(placement))]

// Leaves the journal as a run does that's killed between writing a record and syncing it.
fn kill_before_sync(events: List<Event>) {
  io.open_to_write("job/journal").add(journal.encode(Record { number: 1, events }))
  Disk.kill_process()
}

test "what a command has read from the journal survives a power cut" {
  create_job(households: 1)
  kill_before_sync(sending)
  expect Job.open("job").ledger.fates == [:uncertain(placement, 0)]

  Disk.restart(each(0..10))
  expect Job.open("job").ledger.fates == [:uncertain(placement, 0)]
}

test "a power cut while a killed run's journal is being sealed doesn't damage it" {
  create_job(households: 1)

  // This record spans several of the disk's blocks, which can be lost one by one.
  kill_before_sync([:changed(0, :withheld("long ".repeat(300), none))])
  Disk.power_loss_after = each(0..6)
  _ = Job.open("job").ledger catch _ { Ledger.new([]) }

  Disk.restart(each(0..20))
  expect Job.open("job").ledger.reprint_list() == [0]
}

test "opening a job that's sealed leaves its journal as it is" {
  create_job(households: 1)
  kill_before_sync(sending)
  _ = Job.open("job")
  sealed = io.read("job/journal")
  _ = Job.open("job")
  expect io.read("job/journal") == sealed
}

test "a journal that's cut short anywhere gives what was reported, or is refused and left alone" {
  run_as_written()  // Shorter tests here and in journal.tests are rerun with damaged inputs.
  create_job(households: 1)
  reported = report_after(sending + [:changed(0, :confirmed)])
  whole = io.read("job/journal")
  left = whole[..each(0..=whole.size)]
  io.save("job/journal", left)

  // Only the last line can be done without.
  if left.count(byte => byte == '\n') >= whole.count(byte => byte == '\n') - 1 {
    expect Job.open("job").ledger == reported
  } else {
    expect Job.open("job") fails _
    expect io.read("job/journal") == left
  }
}

test "a job is refused if its count of reported lines is damaged, but not if it has none" {
  create_job(households: 1)
  reported = report_after(sending)
  io.save("job/lines-reported", "")
  expect Job.open("job") fails _

  io.remove("job/lines-reported")
  expect Job.open("job").ledger == reported
}

// Saves each event in a record of its own.
fn report_after(events: [Event]) -> Ledger {
  var job = Job.open("job")
  for event in events {
    job.record(event)
    job.commit()
  }

  job.seal()
  job.save_reports()
  job.ledger
}

type Few = Int where 0 <= it <= 2
type Step = start_tray | send(Few, tray: Few) | confirm(Few) | destroy(Few) | commit | kill

test "a job that's opened again has the ledger that was last committed" (steps: List<Step>) {
  create_job(households: 3)
  var committed = Job.open("job").ledger
  for run in steps.split_where(step => step is :kill) {
    var job = Job.open("job")
    expect job.ledger == committed
    for step in run {
      event: Event = match step {
        :start_tray => :tray_started(:letter, 2)
        :send(household, tray) => :changed(household, :sent(Placement { ..placement, tray }))
        :confirm(household) => :changed(household, :confirmed)
        :destroy(household) => :changed(household, :settled(:destroyed))
        :commit | :kill => {
          job.commit()
          committed = job.ledger
          continue
        }
      }

      if ledger.applied(job.ledger, event) is not none { job.record(event) }
    }

    Disk.restart(0)
  }

  expect Job.open("job").ledger == committed
}
