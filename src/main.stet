// The command line. README.md describes each command.
import children
import cli
import error
import io
import sockets
import system
import ./demo/customers as demo_customers
import ./demo/printer as demo_printer
import ./demo/renderer as demo_renderer
import ./feeder
import ./households
import ./job { Job }
import ./ledger { Event, Finding, Ledger, Reason }
import ./print_run
import ./printer
import ./reports
import ./trays

// Nothing reaches a printer except through the function that needs the journal to be sealed.
claim never uses children.Children.send except [feeder.send]

// A job changes only while it has no reports, so a crash can't leave stale ones.
claim before Job.record(_, _) {
  Job.remove_reports returned _ and Job.save_reports never called
}

// A folder may hold a user's files, so none is ever removed with all that's in it.
claim never uses io.remove_tree

// Renders bank statements, and prints them into mail trays.
data Mailroom { command: Command }

type Command =
  | new(job: cli.File, customers: cli.FileOrDash)  // start a job from a file of customers
  | print(job: cli.File, print_run.Options)        // render and print the reprint list
  // say that an uncertain piece was `found`, or that any piece was `destroyed`
  | settle(job: cli.File, household: Text, finding: Finding)
  | scrap(job: cli.File, tray: Text)  // say that every piece in a tray was destroyed
  | pull(job: cli.File, household: Text, reason: cli.AnyText)  // stop a household's mail
  | release(job: cli.File, household: Text)  // lift a household's pull
  | mail(job: cli.File, tray: TrayNumbers)  // say that these trays have left
  | report(job: cli.File)  // write the job's lists and tickets again, as after a crash
  | demo_customers(demo_customers.Options)  // print a file of made-up customers
  | demo_renderer(demo_renderer.Options)  // act as a renderer of made-up statements
  | demo_printer(demo_printer.Options)  // act as a printer that writes to files

type TrayNumbers = List<Text> where it.size > 0

Mailroom is cli.Cli { command as "COMMAND" }

fn start_job(folder: Path, customer_file: Path?) {
  contents = io.reader_or_stdin(customer_file).read_all()
  text = contents.utf8() else fail error.other("the customer file isn't UTF-8")
  job.create(folder, households.group(households.parse_customers(text)))
}

fn print_job(folder: Path, options: print_run.Options) -> u8 {
  var job = Job.open(folder)
  signal = print_run.run(edit job, options)
  exit_code = report(job)

  // Shells expect a program to end by the signal that it received.
  if signal is some(kind) { Signals.exit_with_signal(kind) }
  exit_code
}

fn settle(folder: Path, id: Str, finding: Finding) -> u8 {
  var job = Job.open(folder)
  household = find_household(job.ledger, id)
  refuse_if_mailed(job.ledger, household)
  match (job.ledger.fates[household], finding) {
    (:uncertain(_, _), _) | (:confirmed(_), :destroyed) => {}
    else => fail error.other("household {id} isn't uncertain")
  }

  record_and_report(edit job, [:changed(household, :settled(finding))])
}

fn scrap(folder: Path, number: Str) -> u8 {
  var job = Job.open(folder)
  tray = find_tray(job.ledger, number)
  if job.ledger.trays[tray].is_mailed {
    fail error.other("tray {trays.number(tray)} has been mailed")
  }

  record_and_report(edit job, [:scrapped(tray)])
}

fn pull(folder: Path, id: Str, text: Str) -> u8 {
  reason =
    Reason.of(text) else fail error.other("a reason can't be empty, or have a control character")
  var job = Job.open(folder)
  household = find_household(job.ledger, id)
  refuse_if_mailed(job.ledger, household)
  record_and_report(edit job, [:pulled(household, reason)])
}

fn release(folder: Path, id: Str) -> u8 {
  var job = Job.open(folder)
  household = find_household(job.ledger, id)
  if not job.ledger.is_pulled(household) { fail error.other("household {id} isn't pulled") }
  record_and_report(edit job, [:released(household)])
}

fn mail(folder: Path, numbers: [Text]) -> u8 {
  var job = Job.open(folder), events = List<Event>()
  for number in numbers {
    invariant every event in events {
      event is :mailed(at) and any named in numbers { is_number_of(named, at) }
    }

    tray = find_tray(job.ledger, number)
    if job.ledger.hold_on(tray) is some(hold) {
      verdict = system.unquoted_line(reports.verdict(hold))
      fail error.other("tray {trays.number(tray)} isn't ready to mail ({verdict})")
    }

    events.push(:mailed(tray))
  }

  record_and_report(edit job, events)
}

fn refuse_if_mailed(ledger: Ledger, household: Size) {
  tray = ledger.mailed_in(household) else return
  id = ledger.households[household].id
  fail error.other("household {id} has been mailed, in tray {trays.number(tray)}")
}

fn find_household(ledger: Ledger, id: Str) -> Size {
  ledger.households.find_where(candidate => candidate.id == id)
    else fail error.other("the job has no household {id}")
}

// Returns the position of a tray that has pieces.
fn find_tray(ledger: Ledger, number: Str) -> Size {
  parsed = number.to_int() else fail error.other("the job has no tray {number}")
  if not 1 <= parsed <= ledger.trays.size { fail error.other("the job has no tray {parsed}") }
  at = trays.position(parsed)
  if ledger.trays[at].slots.is_empty() { fail error.other("tray {parsed} is empty") }
  at
}

// The events go in one record of the journal, so a crash keeps all of them or none.
fn record_and_report(edit job: Job, events: [Event]) -> u8 {
  job.remove_reports()
  for event in events { job.record(event) }
  job.seal()
  report(job)
}

// Returns the exit code, which is 0 only if nothing is left to print, settle or take out.
fn report(job: Job) -> u8 {
  proved require job.is_sealed()
  claim if succeeds {
    (result == 0) == every at, fate in job.ledger.fates {
      (fate, job.ledger.pulls[at]) is (:confirmed(_), none) | (:withheld(_, _), some(_))
    }
  }

  job.save_reports()
  io.write_stdout(reports.summary(job.ledger))
  for at, fate in job.ledger.fates {
    is_done = if job.ledger.is_pulled(at) { fate is :withheld(_, _) } else { fate is :confirmed(_) }
    if not is_done { return 1 }
  }

  0
}

// The event is what the person said, of a household or a tray that they named.
spec fn is_as_said(event: Event, command: Command, ledger: Ledger) -> Bool {
  match command {
    :settle(_, id, finding) => event is :changed(at, :settled(said))
      and said == finding
      and ledger.households.get(at)?.id == id
    :scrap(_, number) => event is :scrapped(at) and is_number_of(number, at)
    :pull(_, id, reason) =>
      event is :pulled(at, said) and said == reason.text() and ledger.households.get(at)?.id == id
    :release(_, id) => event is :released(at) and ledger.households.get(at)?.id == id
    :mail(_, numbers) => event is :mailed(at) and any number in numbers { is_number_of(number, at) }
    :print(_, _) =>
      event is :tray_started(_, _) or (event is :changed(_, change) and change is not :settled(_))
    else => false
  }
}

spec fn is_number_of(number: Str, tray: Size) -> Bool { number.to_int() == tray + 1 }

fn run(command: Command) -> u8 {
  // Each command records only what it was told, and print says nothing that's for a person to say.
  claim before Job.record(changing, event) { is_as_said(event, command, changing.ledger) }

  // Any other confirmation is one that a printer's message amounted to.
  claim before Job.record(_, event) {
    if event is :changed(_, :confirmed) { printer.was_heard(event) }
  }

  // This carries the rule at the top of the file through the commands.
  claim before Job.record(_, _) {
    Job.remove_reports returned _ and Job.save_reports never called
  }

  match command {
    :new(folder, customers) => start_job(folder.path(), customers.path())
    :print(folder, options) => return print_job(folder.path(), options)
    :settle(folder, household, finding) => return settle(folder.path(), household, finding)
    :scrap(folder, tray) => return scrap(folder.path(), tray)
    :pull(folder, household, reason) => return pull(folder.path(), household, reason.text())
    :release(folder, household) => return release(folder.path(), household)
    :mail(folder, numbers) => return mail(folder.path(), numbers)
    :report(folder) => return report(Job.open(folder.path()))
    :demo_customers(options) => demo_customers.print(options)
    :demo_renderer(options) => return demo_renderer.render(options)
    :demo_printer(options) => return demo_printer.print(options)
  }

  0
}

pub fn main() -> u8 {
  mailroom = cli.read<Mailroom>("mailroom") catch e { return cli.report(e) }
  run(mailroom.command) catch e { io.report(2, "mailroom: {system.unquoted_line("{e}")}") }
}
