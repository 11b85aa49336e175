// The children that the scenario tests start in place of a shell.
import io
import json
import sockets
import tasks
import ./households { Customer }

// Plays `sh -c LINE`. A line is a name and a number, as in jam:2.
pub fn shell() -> u8 {
  [_, line] = Env.args() else panic("a shell gets -c and a line")
  (name, number) = line.cut(':')
  play(name, number?.to_int() else 0) catch _ { 70 }
}

fn play(name: Str, number: Int) -> u8 {
  match name {
    "render" => render(is_mended: false)
    "mended" => render(is_mended: true)
    "letter" | "flat" | "parcel" => printer(name, "", 0)
    "jam" | "empty" | "hang" | "miscount" | "greedy" => printer("letter", name, number)
    "late" => sockets.ignore_signals([:term], () => printer("letter", name, number))
    "chat" => {
      while tasks.sleep(10s) is :woke { io.write_stdout("ready\n") }
      0
    }
    "complain" => {
      _ = tasks.sleep(2s)
      io.write_stdout("toner low\n")
      u8(number)
    }
    else => 127
  }
}

// Prints a sheet a second, and adds a line to paper/NAME for each piece that it begins. Its trouble
// comes at the piece with this number, counting from 1.
fn printer(name: Str, trouble: Str, troubled_piece: Int) -> u8 {
  var input = io.stdin(), count = 0
  io.make_folders("paper")
  if trouble == "greedy" { io.write_stdout("ready\n") }
  loop {
    count += 1
    now = if count == troubled_piece { trouble } else { "" }
    if now == "empty" { return 0 }
    io.write_stdout("ready\n")
    line = (input.read_line() else return 0).utf8_lossy()
    ["piece", id, _, sheet_count, byte_count] = line.words().list() else return 65
    sheets = sheet_count.to_int() else return 65
    size = byte_count.to_int() else return 65
    if input.fill(size) < size { return 65 }
    sides = input.buffered()[..size].utf8_lossy()
    input.skip(size)
    if input.read_line() != "end {id}".into_bytes() { return 65 }

    io.append_lines("paper/{name}", "{id} {sides.replace("\u{c}", ",")}\n")
    for sheet in 1..=sheets {
      _ = tasks.sleep(if now == "hang" { 24h } else if now == "late" { 10s } else { 1s })
      io.write_stdout("sheet {id} {sheet}\n")
      if now is "jam" | "greedy" { return 1 }
    }

    io.write_stdout("done {id} {if now == "miscount" { sheets + 1 } else { sheets }}\n")
  }
}

// A customer's name is their page count, and then how their renderer misbehaves, if it does. Each
// page holds its household and account. Longer statements take longer, so they end out of order.
fn render(is_mended: Bool) -> u8 {
  customer = json.decode<Customer>(io.read_stdin())
  (count, trouble) = customer.name.cut(' ')
  pages = count.to_int() else panic("a name begins with a page count")
  _ = tasks.sleep(10ms * pages)
  io.write_stdout("{customer.household}/{customer.account}\u{c}".repeat(Size(pages)))
  if not is_mended {
    if trouble == "crashes" { return 3 }
    if trouble == "truncates" { return 0 }
    if trouble == "hangs" { _ = tasks.sleep(24h) }
  }

  io.write_stdout("end {customer.account} {pages}\n")
  0
}
