// The children that the scenario tests start in place of a shell, and what those tests share.
import csv
import io
import json
import sockets
import tasks
import server/scenarios { CommandResult, read_file, read_file_bytes, run_command, write_file }
import ./helpers { header }
import ./households { Customer }
import ./main

pub fn scene(story: fn()) {
  scenarios.run(main.main, autostart: false, other_programs: _ => shell(), story)
}

pub fn print_command(renderer: Str = "render", letter: Str = "letter", options: Str = "") -> Text {
  "print job --renderer {renderer} --letter {letter} --flat flat --parcel parcel {options}".trim()
}

pub fn print(renderer: Str = "render", letter: Str = "letter", options: Str = "") -> CommandResult {
  run_command(print_command(renderer, letter, options))
}

// Plays `sh -c LINE`. A line is a name and a number, as in jam:2.
fn shell() -> u8 {
  [_, line] = Env.args() else panic("a shell gets -c and a line")
  (name, number) = line.cut(':')
  play(name, number?.to_int() else 0) catch _ { 70 }
}

fn play(name: Str, number: Int) -> u8 {
  match name {
    "render" => render(is_mended: false)
    "mended" => render(is_mended: true)
    "letter" | "flat" | "parcel" => printer(name, "", 0)
    "jam" | "empty" | "hang" | "miscount" | "greedy" => printer("letter", name, number)
    "late" => sockets.ignore_signals([:term], () => printer("letter", name, number))
    "chat" => {
      while tasks.sleep(10s) is :woke { io.write_stdout("ready\n") }
      0
    }
    else => 127
  }
}

// Prints a sheet a second, and adds a line to paper/NAME for each piece that it begins. Its trouble
// comes at the piece with this number, counting from 1.
fn printer(name: Str, trouble: Str, troubled_piece: Int) -> u8 {
  var input = io.stdin(), count = 0
  io.make_folders("paper")
  if trouble == "greedy" { io.write_stdout("ready\n") }
  loop {
    count += 1
    now = if count == troubled_piece { trouble } else { "" }
    if now == "empty" { return 0 }
    io.write_stdout("ready\n")
    line = (input.read_line() else return 0).utf8_lossy()
    ["piece", id, _, sheet_count, byte_count] = line.words().list() else return 65
    sheets = sheet_count.to_int() else return 65
    size = byte_count.to_int() else return 65
    if input.fill(size) < size { return 65 }
    sides = input.buffered()[..size].utf8_lossy()
    input.skip(size)
    if input.read_line() != "end {id}".into_bytes() { return 65 }

    io.append_lines("paper/{name}", "{id} {sides.replace("\u{c}", ",")}\n")
    for sheet in 1..=sheets {
      _ = tasks.sleep(if now == "hang" { 24h } else if now == "late" { 10s } else { 1s })
      io.write_stdout("sheet {id} {sheet}\n")
      if now is "jam" | "greedy" { return 1 }
    }

    io.write_stdout("done {id} {if now == "miscount" { sheets + 1 } else { sheets }}\n")
  }
}

// The households that this printer has put on paper, in order.
pub fn paper(name: Str) -> List<Text> {
  (read_file("paper/{name}") else "").lines().map(line => "{line.cut(' ').0}")
}

// A customer's name is their page count, and then how their renderer misbehaves, if it does. Each
// page holds its household and account. Longer statements take longer, so they end out of order.
fn render(is_mended: Bool) -> u8 {
  customer = json.decode<Customer>(io.read_stdin())
  (count, trouble) = customer.name.cut(' ')
  pages = count.to_int() else panic("a name begins with a page count")
  _ = tasks.sleep(10ms * pages)
  io.write_stdout("{customer.household}/{customer.account}\u{c}".repeat(Size(pages)))
  if not is_mended {
    if trouble == "crashes" { return 3 }
    if trouble == "truncates" { return 0 }
    if trouble == "hangs" { _ = tasks.sleep(24h) }
  }

  io.write_stdout("end {customer.account} {pages}\n")
  0
}

// Starts a job whose households H1, H2 and so on are in postal order, though its file has them
// backward. Each is given as its members' names, joined by +.
pub fn new_job(households: [Str]) {
  var file: Text = header
  for at, names in reverse households {
    for member, name in names.split('+').list() {
      file.add("A{at + 1}-{member + 1},{name},H{at + 1},1 Elm St,{10_000 + at}\n")
    }
  }

  expect run_command("new job -", input: file).exit_code == 0
}

pub data Row { household: Text, status: Text, tray: Int?, pages: Int?, sheets: Int?, note: Text }
Row is csv.Csv

pub fn rows(file: Str = "households.csv") -> List<Row> {
  csv.decode<Row>(read_file("job/{file}") else panic("there's no {file}"), ',')
}

pub fn notes() -> List<Text> { rows().map(row => row.note) }

pub fn statuses() -> Text { rows().map(row => row.status).join(" ") }

// Changes one byte of a line of the journal, counting back from 1 for its last line.
pub fn damage_journal(from_end: Int) {
  var saved = read_file_bytes("job/journal") else panic("there's no journal")
  ends = List.filled_by(saved.size, at => at).filter(at => saved[at] == '\n')
  saved[ends[ends.size - from_end] - 1] ^= 1
  write_file("job/journal", saved)
}
