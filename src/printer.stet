// Our side of the conversation with one printer, without any input or output.
import streams
import ./ledger { Event }
import ./pieces { Count }
import ./spool { Spooled }

// The printer said something that it shouldn't have. `problem` follows the words "the printer".
pub data Fault { problem: Text }

type Message = ready | sheet(id: Text, sheets: Int) | done(id: Text, sheets: Int)

pub type Printer {
  // The most pieces that may be unconfirmed at once, and so the most that a stop leaves uncertain.
  window: Count,
  waiting: Deque<Spooled>,
  unconfirmed: Deque<Spooled> = Deque(),
  // How many more pieces it has asked for.
  requests: Size = 0,
  // How many sheets it has reported of the oldest unconfirmed piece.
  sheets_reported: Size = 0,
  max_line_bytes: Size,
  lines: streams.LineReader,
  has_faulted: Bool = false,
}
  claim @unconfirmed.size <= @window

// This is more than any message needs besides its household's id.
const message_bytes = 256

pub fn Printer.new(pieces: [Spooled], window: Count) -> Printer {
  var waiting = Deque<Spooled>(), longest_id = 0
  for piece in pieces {
    waiting.push_back(piece)
    longest_id = max(longest_id, piece.id.size)
  }

  Printer.fresh(waiting, window, longest_id + message_bytes)
}

fn Printer.fresh(take waiting: Deque<Spooled>, window: Count, max_line_bytes: Size) -> Printer {
  lines = streams.LineReader.new_fail_fast(max_line_bytes)
  Printer { window, waiting, max_line_bytes, lines }
}

// Begins the conversation again, for a new process. It gets only the pieces that were never sent,
// since the unconfirmed ones may be on paper.
pub fn Printer.reset(edit self) {
  claim @waiting.items() == (old @waiting).items() and @window == old @window
  claim @unconfirmed.size == 0 and @requests == 0

  waiting = @take_waiting()
  self = Printer.fresh(waiting, @window, @max_line_bytes)
}

pub fn Printer.has_waiting(self) -> Bool { not @waiting.is_empty() }

// It has pieces still to ask for, and no fault has ended the conversation.
pub fn Printer.is_expected_to_go_on(self) -> Bool { @has_waiting() and not @has_faulted }

// Returns the next piece, if the printer has asked for one. Follow it with `sent` or a withholding.
pub fn Printer.take_next(edit self) -> Spooled? {
  if @requests == 0 or @unconfirmed.size == @window { return none }
  @waiting.pop_front()
}

pub fn Printer.sent(edit self, take piece: Spooled) {
  require @requests > 0, @unconfirmed.size < @window

  @requests -= 1
  @unconfirmed.push_back(piece)
}

// Returns the pieces that it now won't be sent.
pub fn Printer.take_waiting(edit self) -> Deque<Spooled> { replace(edit @waiting, Deque()) }

// Adds the events that this output amounts to, as far as any fault. After a fault, nothing that the
// printer says is believed. Nor is a line with no newline, which may have been cut short.
pub fn Printer.hear(edit self, take output: List<u8>, edit events: List<Event>) {
  // A printer can only report sheets and confirm pieces, and only those that it was sent.
  claim (old events).is_prefix_of(events)
  claim every event in events[(old events).size..] {
    event is :changed(household, :sheets_reported(_) | :confirmed)
      and any piece in (old @unconfirmed).items() { piece.household == household }
  }

  claim every event in events[(old events).size..] { was_heard(event) }

  if @has_faulted { return }
  while @next_line(edit output) {
    // Each event so far came from a message.
    invariant every event in events[(old events).size..] { was_heard(event) }

    // Pieces only leave the queue here.
    invariant every piece in @unconfirmed.items() {
      any sent in (old @unconfirmed).items() { sent.household == piece.household }
    }

    message = parse(@lines.line()) else fail @fault("said \"{@lines.line().utf8_lossy()}\"")

    if @event_for(message) is some(event) { events.push(event) }
  }
}

// Some message of a printer amounted to this event.
pub spec fn was_heard(event: Event) -> Bool {
  any Printer.event_for(_, _) returned heard { heard == event }
}

fn Printer.next_line(edit self, edit output: List<u8>) -> Bool {
  @lines.next_from_buffer(edit output, false) catch _ { fail @fault("wrote too long a line") }
}

fn parse(line: [u8]) -> Message? {
  match (try line.utf8()).words().list() {
    ["ready"] => :ready
    ["sheet", id, sheets] => :sheet(id, try sheets.to_int())
    ["done", id, sheets] => :done(id, try sheets.to_int())
    else => none
  }
}

fn Printer.event_for(edit self, message: Message) -> Event? {
  // A confirmation has to name the oldest unconfirmed piece, and all of its sheets.
  claim if succeeds and result is some(:changed(household, :confirmed)) {
    (old @unconfirmed).first() is some(oldest)
      and household == oldest.household
      and message == :done(oldest.id, oldest.extent.sheets)
  }

  match message {
    :ready => {
      @requests += 1
      none
    }
    :sheet(id, sheets) => {
      piece = @oldest_named(id)
      if not @sheets_reported < sheets <= piece.extent.sheets {
        fail @fault("reported sheet {sheets} of {id} out of turn")
      }

      @sheets_reported = sheets
      :changed(piece.household, :sheets_reported(sheets))
    }
    :done(id, sheets) => {
      piece = @oldest_named(id)
      if sheets != piece.extent.sheets {
        fail @fault("counted {sheets} of the {piece.extent.sheets} sheets of {id}")
      }

      _ = @unconfirmed.pop_front()
      @sheets_reported = 0
      :changed(piece.household, :confirmed)
    }
  }
}

// Pieces come out in the order they went in, or the tray isn't what its ticket says.
fn Printer.oldest_named(edit self, id: Str) -> Spooled {
  if @unconfirmed.first() is some(oldest) and oldest.id == id { return oldest }
  fail @fault("spoke of {id} out of turn")
}

fn Printer.fault(edit self, take problem: Text) -> Fault {
  @has_faulted = true
  Fault { problem }
}

// What the printer reads for one piece. The last line shows that it wasn't cut short.
pub fn frame(piece: Spooled, tray_number: Int, sides: [u8]) -> List<u8> {
  concat([
    "piece {piece.id} {tray_number} {piece.extent.sheets} {sides.size}\n",
    sides,
    "end {piece.id}\n",
  ])
}
