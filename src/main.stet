// The command line. README.md describes each command.
import cli
import io
import ./demo/customers as demo_customers

// Renders bank statements, and prints them into mail trays.
data Mailroom { command: Command }

type Command =
  | demo_customers(demo_customers.Options)  // print a file of made-up customers

Mailroom is cli.Cli { command as "COMMAND" }

fn run(command: Command) -> u8 {
  match command {
    :demo_customers(options) => demo_customers.print(options)
  }

  0
}

fn main() -> u8 {
  mailroom = cli.read<Mailroom>("mailroom") catch e { return cli.report(e) }
  run(mailroom.command) catch e { io.report(2, "mailroom: {e}") }
}
