// Starts the shell lines that the operator gave. No customer's data goes into a command.
import exec

pub fn command(line: Str) -> Command { exec.any_program("sh", ["-c", line]) }

// A tree ends as a whole, even if this program is killed, so no part of a pipeline carries on with
// half of its input. It's also out of reach of the terminal's Ctrl-C.
pub fn start_options() -> exec.Start { exec.Start { error: :inherit, group: :tree(0s) } }
