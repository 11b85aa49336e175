// What the tests of several modules share.
import csv
import exec
import server/scenarios { CommandResult, read_file, run_command }
import ./fakes
import ./households { Household }
import ./job
import ./main
import ./pieces { Piece }

pub const header = "account,name,household,address,zip\n"

pub fn households_of(rows: Str) -> List<Household> {
  households.group(households.parse_customers("{header}{rows}"))
}

pub fn wrote(output: Str) -> exec.RunResult {
  exec.RunResult { status: :exited(0), unchecked_output: copy output.bytes, complete: true }
}

pub fn piece_of(id: Str, sheets: Size) -> Piece {
  pages = "{id}\u{c}".repeat(2 * sheets)
  household = households_of("A1,Ann,{id},1 Elm St,10000")[0]
  pieces.gather(household, [pieces.whole_statement("A1", wrote("{pages}end A1 {2 * sheets}\n"))])
}

// Saves a job with the households H1, H2 and so on, for a test that doesn't run main.
pub fn create_job(households: Size) {
  lines = List.filled_by(households, at => "A{at + 1},Ann,H{at + 1},1 Elm St,{10_000 + at}")
  job.create("job", households_of(lines.join("\n")))
}

// Runs a story in which main has a simulated machine and fake children. The helpers below are for
// such stories.
pub fn scene(story: fn()) {
  scenarios.run(main.main, autostart: false, other_programs: _ => fakes.shell(), story)
}

pub fn print_command(renderer: Str = "render", letter: Str = "letter", options: Str = "") -> Text {
  "print job --renderer {renderer} --letter {letter} --flat flat --parcel parcel {options}".trim()
}

pub fn print(renderer: Str = "render", letter: Str = "letter", options: Str = "") -> CommandResult {
  run_command(print_command(renderer, letter, options))
}

pub fn refusal(message: Str) -> CommandResult {
  CommandResult { exit_code: 2, stderr: "mailroom: {message}\n" }
}

// Starts a job whose households H1, H2 and so on are in postal order, though its file has them
// backward. Each is given as its members' names, joined by +.
pub fn new_job(households: [Str]) {
  var file: Text = header
  for at, names in reverse households {
    for member, name in names.split('+').list() {
      file.add("A{at + 1}-{member + 1},{name},H{at + 1},1 Elm St,{10_000 + at}\n")
    }
  }

  expect run_command("new job -", input: file).exit_code == 0
}

// The households that this printer has put on paper, in order.
pub fn paper(name: Str) -> List<Text> {
  (read_file("paper/{name}") else "").lines().map(line => "{line.cut(' ').0}")
}

pub data Row { household: Text, status: Text, tray: Int?, pages: Int?, sheets: Int?, note: Text }
Row is csv.Csv

pub fn rows(file: Str = "households.csv") -> List<Row> {
  csv.decode<Row>(read_file("job/{file}") else panic("there's no {file}"), ',')
}

pub fn notes() -> List<Text> { rows().map(row => row.note) }

pub fn statuses() -> Text { rows().map(row => row.status).join(" ") }
