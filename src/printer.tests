import system { FakeDisk }
import ./helpers { piece_of }
import ./spool { Spool, SpoolSite }

with Fs, Disk, FileInfo, FileControl = FakeDisk.new()

// Has H1, H2 and H3 waiting, with 12 sheets each, and a window of two.
fn new_printer() -> Printer {
  spool = Spool.create(SpoolSite.reclaim("spool", households: 3))
  Printer.new([0, 1, 2].map(at => spool.put(Size(at), piece_of("H{at + 1}", sheets: 12))), 2)
}

fn Printer.says(edit self, output: Str) -> List<Event> {
  var events = List<Event>()
  @hear(copy output.bytes, edit events)
  events
}

fn Printer.feed(edit self) -> Text {
  var ids = ""
  while @take_next() is some(piece) {
    ids.add(piece.id)
    @sent(piece)
  }

  ids
}

test "a printer gets only what it asks for, within the window" {
  var printer = new_printer()
  expect printer.feed() == ""
  _ = printer.says("ready\n")
  expect printer.feed() == "H1"
  _ = printer.says("ready\nready\nready\n")
  expect printer.feed() == "H2"
  expect printer.says("done H1 12\n") == [:changed(0, :confirmed)]
  expect printer.feed() == "H3" and not printer.has_waiting()
}

test "output means the same wherever it's split" {
  var printer = new_printer()
  _ = printer.says("ready\nready\n")
  _ = printer.feed()

  output = "sheet H1 11\r\ndone H1 12\nsheet H2 1\ndone H2 12"
  at = each(0..output.size)
  expect printer.says(output[..at]) + printer.says(output[at..]) == [
    :changed(0, :sheets_reported(11)),
    :changed(0, :confirmed),
    :changed(1, :sheets_reported(1)),
  ]
}

test "after a wrong message, a printer confirms nothing" {
  var printer = new_printer()
  _ = printer.says("ready\nready\n")
  _ = printer.feed()

  long = "x".repeat(1000)
  wrong: Str = each(
    "done H2 12\n",
    "done H3 12\n",
    "done H1 11\n",
    "done H1\n",
    "sheet H1 0\n",
    "sheet H1 13\n",
    "sheet H1 2\nsheet H1 2\n",
    "paper jam\n",
    long[..],
  )
  expect printer.says(wrong) fails Fault { .. }
  expect printer.says("\ndone H1 12\n") == []
}

test "after a reset, a printer gets what it asks for itself, from the first piece never sent" {
  var printer = new_printer()
  _ = printer.says("ready\nready\nready\n")
  expect printer.feed() == "H1H2"
  _ = printer.says(each("", "sheet H1 5\n", "done H1", "paper jam\n")) catch _ { [] }

  printer.reset()
  expect printer.feed() == ""
  _ = printer.says("ready\n")
  expect printer.feed() == "H3"
  expect printer.says("sheet H3 1\ndone H3 12\n")
    == [:changed(2, :sheets_reported(1)), :changed(2, :confirmed)]
}

test "after a reset, a printer can't confirm what the old one was sent" {
  var printer = new_printer()
  _ = printer.says("ready\n")
  expect printer.feed() == "H1"
  printer.reset()
  expect printer.says("done H1 12\n") fails Fault { problem: "spoke of H1 out of turn" }
}
