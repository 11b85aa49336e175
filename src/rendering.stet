// Runs a renderer for each customer, several at a time. Each gets a process of its own, so that no
// renderer ever holds two customers' data.
import exec
import json
import tasks
import ./households { Customer, Household }
import ./job { Job }
import ./pieces { Count, FailedRendering, Piece, Statement }
import ./shell
import ./spool { Spool, Spooled }

pub data Options { command: Text, jobs: Count, timeout: Duration, max_bytes: Count }

pub data Canceled {}

type Outcome = spooled(Spooled) | failed(FailedRendering)

// Renders the households on the reprint list, and returns the pieces that can be printed, in postal
// order. If it fails, it has recorded nothing.
pub fn render_all(
  edit job: Job,
  spool: Spool,
  options: Options,
  tray_sheets: Count,
) -> List<Spooled> {
  wanted = job.ledger.reprint_list()
  outcomes = tasks.map(wanted, max_tasks: options.jobs, at => {
    render_household(at, job.ledger.households[at], spool, options)
  })

  var printable = List<Spooled>()
  for i, outcome in outcomes {
    match outcome {
      :failed(failure) => {
        job.withhold(wanted[i], "the renderer of {failure.account} {failure.problem}", none)
      }
      :spooled(piece) if piece.extent.sheets > tray_sheets => {
        job.withhold(piece.household, "too thick for a tray of {tray_sheets} sheets", piece.extent)
      }
      :spooled(piece) => {
        record_as_waiting(edit job, piece)
        printable.push(piece)
      }
    }
  }

  printable
}

// A household is withheld until its piece is sent, so this changes no status. It records the size,
// and replaces an earlier run's reason, so that the reports are true if this run ends before then.
fn record_as_waiting(edit job: Job, piece: Spooled) {
  job.withhold(piece.household, "not sent to its printer", piece.extent)
}

fn render_household(at: Size, household: Household, spool: Spool, options: Options) -> Outcome {
  piece = render_piece(household, options) catch FailedRendering(fault) { return :failed(fault) }
  :spooled(spool.put(at, piece))
}

fn render_piece(household: Household, options: Options) -> Piece {
  // A renderer starts only while all of the household's statements so far are whole.
  claim before run_renderer(_, _) {
    every run_renderer(customer, _) returned run { pieces.is_whole(customer.account, run) }
  }

  var statements = List<Statement>()
  for member in household.members {
    run = run_renderer(member, options)
    if tasks.is_canceled() { fail Canceled {} }
    statements.push(pieces.whole_statement(member.account, run))
  }

  pieces.gather(household, statements)
}

fn run_renderer(customer: Customer, options: Options) -> exec.RunResult {
  exec.run(
    shell.command(options.command),
    shell.start_options(),
    timeout: options.timeout,
    max_output_bytes: options.max_bytes,
    input: "{json.encode(customer)}\n",
  ) catch e {
    e.result
  }
}
