// The print command, which renders and prints whatever is on a job's reprint list.
import cli
import sockets { SignalQueue }
import tasks
import unix { SignalKind }
import ./job { Job }
import ./lane { Restarts }
import ./pieces { Count }
import ./printing
import ./rendering
import ./spool { Spool }

pub data Options {
  renderer: cli.Setting,                  // the shell line that renders one statement
  letter: cli.Setting,                    // the printer for up to 6 sheets
  flat: cli.Setting,                      // the printer for 7 to 50 sheets
  parcel: cli.Setting,                    // the printer for the rest
  tray_sheets: Count = 500,               // the most sheets in a tray
  jobs: Count = 4,                        // how many renderers run at once
  window: Count = 8,                      // the most unconfirmed pieces in a printer
  printer_timeout: Timeout = 5m,          // how long a printer may make no progress
  restarts: Restarts = 0,                 // how many times each printer may be started again
  render_timeout: Timeout = 1m,           // the time limit for each statement
  max_statement_bytes: Count = 64 << 20,  // a renderer that writes more has failed
}

pub Options is cli.Cli {
  renderer as "--renderer COMMAND"
  letter as "--letter COMMAND"
  flat as "--flat COMMAND"
  parcel as "--parcel COMMAND"
}

type Timeout = Duration where it > 0s

// Returns the signal that cut the run short, if one did.
pub fn run(edit job: Job, options: Options) -> SignalKind? {
  claim if succeeds { job.is_sealed() }

  // This may refuse the run, so it comes before any change.
  spool = Spool.create(job.spool_site)
  job.remove_reports()
  signal = sockets.receive_signals([:int, :term, :hup], signals => {
    render_and_print(edit job, spool, options, signals)
  })

  // The journal and the reports may need the spool's room.
  spool.remove()
  job.seal()
  signal
}

fn render_and_print(
  edit job: Job,
  spool: Spool,
  options: Options,
  signals: SignalQueue,
) -> SignalKind? {
  renderer = rendering.Options {
    command: options.renderer.text(),
    jobs: options.jobs,
    timeout: options.render_timeout,
    max_bytes: options.max_statement_bytes,
  }

  printers = printing.Options {
    commands: [options.letter.text(), options.flat.text(), options.parcel.text()],
    tray_sheets: options.tray_sheets,
    window: options.window,
    timeout: options.printer_timeout,
    max_restarts: options.restarts,
  }

  // Nothing is on paper yet, so a signal just cancels the rendering.
  var signal: SignalKind? = none
  printable = tasks.cancel_when_with(
    edit signal,
    () => rendering.render_all(edit job, spool, renderer, options.tray_sheets),
    (edit received) => { received = signals.next() },
  ) catch e {
    if signal is none { fail e }
    return signal
  }

  signal else printing.print_all(edit job, spool, printable, printers, signals)
}
