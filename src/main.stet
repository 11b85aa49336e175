// The command line. README.md describes each command.
import cli
import error
import io
import system
import ./demo/customers as demo_customers
import ./households
import ./job

// Renders bank statements, and prints them into mail trays.
data Mailroom { command: Command }

type Command =
  | new(job: cli.File, customers: cli.FileOrDash)  // start a job from a file of customers
  | demo_customers(demo_customers.Options)         // print a file of made-up customers

Mailroom is cli.Cli { command as "COMMAND" }

fn new_job(folder: Path, customer_file: Path?) {
  contents = io.reader_or_stdin(customer_file).read_all()
  text = contents.utf8() else fail error.other("the customer file isn't UTF-8")
  job.create(folder, households.group(households.parse_customers(text)))
}

fn run(command: Command) -> u8 {
  match command {
    :new(folder, customers) => new_job(folder.path(), customers.path())
    :demo_customers(options) => demo_customers.print(options)
  }

  0
}

fn main() -> u8 {
  mailroom = cli.read<Mailroom>("mailroom") catch e { return cli.report(e) }
  run(mailroom.command) catch e { io.report(2, "mailroom: {system.unquoted_line("{e}")}") }
}
