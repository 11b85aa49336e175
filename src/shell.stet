// Starts the shell lines that the operator gave, and says how they ended. No customer's data goes
// into a command.
import exec

pub fn command(line: Str) -> Command { exec.any_program("sh", ["-c", line]) }

// A tree ends as a whole, even if this program is killed, so no part of a pipeline carries on with
// half of its input. It's also out of reach of the terminal's Ctrl-C.
pub fn start_options() -> exec.Start { exec.Start { error: :inherit, group: :tree(0s) } }

// Completes a sentence that begins with "the renderer" or "the printer".
pub fn describe_end(run: exec.RunResult) -> Text {
  match run.status {
    :exited(0) if not run.complete => "left a process running"
    :exited(code) => "exited with code {code}"
    :killed(signal) => "was killed by signal {signal}"
    :timed_out => "took too long"
    :too_large => "wrote too much"
    :needs_terminal => "needed the terminal"
    :canceled => "was stopped"
    :not_runnable => "couldn't be started"
    :failed(cause) => "couldn't be run: {cause}"
  }
}
