// Takes the pieces that the printers ask for from the spool, gives each its place in a tray, and
// sends it once the journal says so.
import children { Children }
import ./dispatch { Dispatch }
import ./job { Job }
import ./lane { Lane }
import ./ledger { Ledger }
import ./pieces { Count, Envelope, envelope_for }
import ./printer
import ./processes { Processes }
import ./spool { Spool, Spooled }
import ./trays { Slot }

pub type Feeder {
  spool: Spool,
  tray_sheets: Count,
  // The tray that each printer is filling. A run never adds to an earlier run's tray, which may
  // have left the room.
  open_trays: Map<Envelope, Size> = Map(),
}

pub fn Feeder.new(take spool: Spool, tray_sheets: Count) -> Feeder { Feeder { spool, tray_sheets } }

// Sends each printer what it has asked for. One record covers those pieces, and this round's news.
pub fn Feeder.feed(edit self, edit job: Job, edit lanes: [Lane], edit processes: Processes) {
  var batch = List<Dispatch>()
  for edit lane in lanes {
    invariant every dispatch in batch { dispatch.is_listed_in(job.ledger) }

    if not lane.has_more_to_send(processes) { continue }
    while lane.printer.take_next() is some(piece) {
      sides = @spool.get(piece) catch e {
        job.withhold(piece.household, "it couldn't be read from the spool: {e}", piece.extent)
        continue
      }

      tray = @tray_for(edit job, lane.envelope, piece)
      batch.push(Dispatch.record(edit job, piece, sides, tray))
      lane.printer.sent(piece)
    }
  }

  if batch.is_empty() { job.commit() } else { job.seal() }
  for dispatch in take batch { send(job, edit processes, dispatch) }
  for lane in lanes {
    if not lane.has_more_to_send(processes) { processes.close_input(lane.envelope) }
  }
}

// Starts a new tray if the piece doesn't fit in the current one.
fn Feeder.tray_for(edit self, edit job: Job, envelope: Envelope, piece: Spooled) -> Size {
  claim job.ledger.fates == (old job).ledger.fates and job.ledger.pulls == (old job).ledger.pulls

  slot = Slot { household: piece.household, extent: piece.extent }
  if @open_trays.get(envelope) is some(current) and job.ledger.trays[current].accepts(slot) {
    return current
  }

  next = job.ledger.trays.size
  job.record(:tray_started(envelope, @tray_sheets))
  @open_trays[envelope] = next
  next
}

fn send(job: Job, edit processes: Processes, take dispatch: Dispatch) {
  // A piece leaves only once the journal on the disk lists it as uncertain, and would still do so
  // without its last line.
  proved require job.is_sealed(), dispatch.is_listed_in(job.ledger)

  // It's sent once, just as the ledger has it.
  claim Children.send.calls.size == 1
  claim before Children<Envelope>.send(_, printer, bytes) {
    is_as_listed(job.ledger, dispatch.piece.household, dispatch.sides, printer, bytes)
  }

  envelope = envelope_for(dispatch.piece.extent.sheets)
  frame = printer.frame(dispatch.piece, trays.number(dispatch.tray), dispatch.sides)
  processes.send(envelope, frame)
}

// The household is uncertain and not pulled, its tray is for this printer's envelope, and the bytes
// are its sides between lines that give its own id, tray number and sheet count.
spec fn is_as_listed(
  ledger: Ledger,
  household: Size,
  sides: [u8],
  printer: Envelope,
  bytes: [u8],
) -> Bool {
  some(:uncertain(placed, _)) = ledger.fates.get(household) else return false
  id = ledger.households[household].id
  numbers = [placed.tray + 1, placed.extent.sheets, sides.size]
  heading = "piece " + id + numbers.flat_map(number => " " + signed_decimal(number))
  ledger.pulls[household] is none
    and printer == ledger.trays[placed.tray].envelope
    and printer == envelope_for(placed.extent.sheets)
    and bytes == heading + "\n" + sides + "end " + id + "\n"
}
