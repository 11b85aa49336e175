// A stand-in for a printer. Its paper is a file for each tray.
import cli
import error
import io
import tasks
import ../households { Id }
import ../pieces { form_feed }

pub data Options {
  paper: cli.File,            // the folder for tray-1.txt and so on
  jam_after: Size?,           // jam once this many sheets have been printed
  sheet_time: Duration = 0s,  // how long each sheet takes
}

pub Options is cli.Cli { paper as "FOLDER" }

data Order { id: Id, tray: Int, sides: List<List<u8>> }

pub fn print(options: Options) -> u8 {
  folder = options.paper.path()
  io.make_private_folders(folder)
  var input = io.stdin(), printed = 0
  io.write_stdout("ready\n")
  while input.read_line() is some(heading) {
    order = read_order(heading, edit input) else fail error.other("a piece was cut short")
    paper = io.open_to_write("{folder}/tray-{order.tray}.txt", durable: false)
    for at, sheet in order.sides.chunks(2) {
      if options.jam_after == printed { return io.report(1, "demo-printer: paper jam") }
      _ = tasks.sleep(options.sheet_time)
      for side in sheet { paper.add(side + [form_feed]) }
      printed += 1
      io.write_stdout("sheet {order.id} {at + 1}\n")
    }

    io.write_stdout("done {order.id} {order.sides.size / 2}\nready\n")
  }

  0
}

// Reads to the piece's last line, so that nothing is printed of one that's cut short.
fn read_order(heading: [u8], edit input: io.Reader) -> Order? {
  ["piece", id, tray, _, byte_count] = (try heading.utf8()).words().list() else return none
  size = try Size.of(try byte_count.to_int())
  if input.fill(size) < size { return none }
  pages = try input.buffered()[..size].strip_suffix([form_feed])
  sides = pages.split(form_feed).map(side => copy side)
  input.skip(size)
  if input.read_line() != "end {id}".into_bytes() { return none }
  Order { id: try Id.of(id), tray: try tray.to_int(), sides }
}
