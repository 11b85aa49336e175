// The print command, which renders and prints whatever is on a job's reprint list.
import cli
import ./job { Job }
import ./pieces { Count }
import ./rendering
import ./spool { Spool }

pub data Options {
  renderer: cli.Setting,                  // the shell line that renders one statement
  tray_sheets: Count = 500,               // the most sheets in a tray
  jobs: Count = 4,                        // how many renderers run at once
  render_timeout: Timeout = 1m,           // the time limit for each statement
  max_statement_bytes: Count = 64 << 20,  // a renderer that writes more has failed
}

pub Options is cli.Cli { renderer as "--renderer COMMAND" }

type Timeout = Duration where it > 0s

pub fn run(edit job: Job, options: Options) {
  claim if succeeds { job.unsaved.is_empty() }

  job.remove_reports()
  spool = Spool.create(job.path(:spool))
  renderer = rendering.Options {
    command: options.renderer.text(),
    jobs: options.jobs,
    timeout: options.render_timeout,
    max_bytes: options.max_statement_bytes,
  }

  _ = rendering.render_all(edit job, spool, renderer, options.tray_sheets)
  job.seal()
  spool.remove()
}
