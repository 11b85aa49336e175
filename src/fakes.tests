// The children that the scenario tests start in place of a shell, and what those tests share.
import csv
import io
import json
import tasks
import server/scenarios { read_file, run_command }
import ./helpers { header }
import ./households { Customer }

// Plays `sh -c LINE`. A line is a name and a number, as in jam:2.
pub fn shell() -> u8 {
  [_, line] = Env.args() else panic("a shell gets -c and a line")
  (name, number) = line.cut(':')
  play(name, number?.to_int() else 0) catch _ { 70 }
}

fn play(name: Str, _number: Int) -> u8 {
  match name {
    "render" => render(is_mended: false)
    "mended" => render(is_mended: true)
    else => 127
  }
}

// A customer's name is their page count, and then how their renderer misbehaves, if it does. Each
// page holds its household and account. Longer statements take longer, so they end out of order.
fn render(is_mended: Bool) -> u8 {
  customer = json.decode<Customer>(io.read_stdin())
  (count, trouble) = customer.name.cut(' ')
  pages = count.to_int() else panic("a name begins with a page count")
  _ = tasks.sleep(10ms * pages)
  io.write_stdout("{customer.household}/{customer.account}\u{c}".repeat(Size(pages)))
  if not is_mended {
    if trouble == "crashes" { return 3 }
    if trouble == "truncates" { return 0 }
    if trouble == "hangs" { _ = tasks.sleep(24h) }
  }

  io.write_stdout("end {customer.account} {pages}\n")
  0
}

// Starts a job whose households H1, H2 and so on are in postal order, though its file has them
// backward. Each is given as its members' names, joined by +.
pub fn new_job(households: [Str]) {
  var file: Text = header
  for at, names in reverse households {
    for member, name in names.split('+').list() {
      file.add("A{at + 1}-{member + 1},{name},H{at + 1},1 Elm St,{10_000 + at}\n")
    }
  }

  expect run_command("new job -", input: file).exit_code == 0
}

pub data Row { household: Text, status: Text, tray: Int?, pages: Int?, sheets: Int?, note: Text }
Row is csv.Csv

pub fn rows(file: Str = "households.csv") -> List<Row> {
  csv.decode<Row>(read_file("job/{file}") else panic("there's no {file}"), ',')
}

pub fn notes() -> List<Text> { rows().map(row => row.note) }
