// The loop that runs the three printers side by side, and puts their pieces in trays.
import children { Children }
import exec
import sockets { SignalQueue }
import system
import tasks
import unix { SignalKind }
import ./dispatch { Dispatch }
import ./job { Job }
import ./ledger { Event, Ledger }
import ./pieces { Count, Envelope, envelope_for }
import ./printer { Printer }
import ./processes { Processes }
import ./shell
import ./spool { Spool, Spooled }
import ./trays { Slot }

// `commands` has a shell line for each envelope, in the order of `Envelope.all`.
pub data Options {
  commands: List<Text>,
  tray_sheets: Count,
  window: Count,
  timeout: Duration,
  restarts: Restarts,
}

pub type Restarts = Int where it >= 0

// The loop wakes at least this often. If a round takes longer, this program was suspended or held
// up, and the printers may have been waiting for it.
const tick = 1s

// One envelope's printer, and the tray that it's filling. A run never adds to an earlier run's
// tray, which may have left the room.
type Lane {
  printer: Printer,
  tray: Size? = none,
  // How many times it has been started again.
  restarts: Restarts = 0,
}

type Floor {
  options: Options,
  spool: Spool,
  lanes: List<Lane>,
  processes: Processes,
  first_signal: SignalKind? = none,
}

// `printable` is in postal order, and each of its pieces fits in an empty tray. Returns the first
// signal, if one came.
pub fn print_all(
  edit job: Job,
  spool: Spool,
  printable: [Spooled],
  options: Options,
  signals: SignalQueue,
) -> SignalKind? {
  // A printer is started at most once, and then `restarts` times more.
  claim never uses exec.start except [Processes.start]
  claim every envelope in Envelope.all { starts_of(envelope) <= 1 + options.restarts }

  // None is started once a signal has been read, or while its last process is known to be there.
  claim before Processes.start(_, _) { not has_read_signal() }
  claim before Processes.start(processes, envelope) { not processes.is_running(envelope) }

  lanes = Envelope.all.map(envelope => {
    own = printable.filter(piece => envelope_for(piece.extent.sheets) == envelope)
    Lane { printer: Printer.new(own, options.window) }
  })

  processes = Processes.new(options.commands, options.timeout)
  var floor = Floor { options, spool, lanes, processes }
  for at, envelope in Envelope.all {
    invariant every lane in floor.lanes { lane.restarts == 0 }
    invariant every other in Envelope.all {
      starts_of(other) <= if Int(other) < at { 1 } else { 0 }
    }

    if floor.needs_start(envelope) { floor.processes.start(envelope) }
  }

  var round_began = Clock.monotonic()
  while not floor.processes.is_empty() or Envelope.all.any(kind => floor.needs_restart(kind)) {
    invariant floor.options == options and floor.lanes.size == 3
    invariant if has_read_signal() { floor.first_signal is not none }
    invariant every envelope in Envelope.all {
      starts_of(envelope) <= 1 + floor.lanes[Int(envelope)].restarts <= 1 + options.restarts
    }

    wait = min(floor.processes.time_left(Clock.monotonic()) else tick, tick)
    (_, signal) = tasks.race(() => floor.processes.wait(), () => signals.next(wait))
    now = Clock.monotonic()
    floor.processes.pass_time(min(now - round_began, tick))
    round_began = now

    if signal is some(kind) { floor.obey(edit job, kind) }
    floor.handle_news(edit job)
    floor.stop_overdue(edit job)
    for envelope in Envelope.all {
      invariant if has_read_signal() { floor.first_signal is not none }
      invariant every other in Envelope.all {
        starts_of(other) <= 1 + floor.lanes[Int(other)].restarts <= 1 + options.restarts
      }

      if floor.needs_restart(envelope) { floor.restart(edit job, envelope, signals) }
    }

    // A start that failed is news at once, and `wait` reads from no printer while there's news.
    floor.handle_news(edit job)
    floor.feed(edit job)
  }

  floor.first_signal
}

spec fn starts_of(envelope: Envelope) -> Int { Processes.start(_, envelope).calls.size }

spec fn has_read_signal() -> Bool {
  any SignalQueue.next(_, _) returned signal { signal is not none }
}

// It has pieces that were never sent, and no process. Hear all of the news before asking.
fn Floor.needs_start(self, envelope: Envelope) -> Bool {
  @lanes[Int(envelope)].printer.has_waiting() and not @processes.is_running(envelope)
}

fn Floor.needs_restart(self, envelope: Envelope) -> Bool {
  @needs_start(envelope) and @has_restarts(envelope)
}

fn Floor.has_restarts(self, envelope: Envelope) -> Bool {
  @lanes[Int(envelope)].restarts < @options.restarts
}

fn Floor.restart(edit self, edit job: Job, envelope: Envelope, signals: SignalQueue) {
  claim before Processes.start(_, _) { last SignalQueue.next(_, _) returned none }

  if @check_for_signal(edit job, signals) { return }
  number = @lanes[Int(envelope)].restarts + 1
  Log.line("mailroom: starting the {envelope} printer again ({number} of {@options.restarts})")

  // That line waits for as long as standard error is full.
  if @check_for_signal(edit job, signals) { return }
  @lanes[Int(envelope)].restarts = number
  @lanes[Int(envelope)].printer.reset()
  @processes.start(envelope)
}

// Returns true if the run has had a signal, even one that came since this round began.
fn Floor.check_for_signal(edit self, edit job: Job, signals: SignalQueue) -> Bool {
  if signals.next(wait: 0s) is some(kind) { @obey(edit job, kind) }
  @first_signal is not none
}

fn Floor.obey(edit self, edit job: Job, signal: SignalKind) {
  claim @first_signal is not none

  if @first_signal is none {
    @first_signal = signal
    @wind_down(edit job)
  } else if signal is not :hup {
    // A terminal that closes sends two hangups, and nobody means the second.
    @stop_printers()
  }
}

// Lets the printers finish what they have, so that stopping leaves nothing uncertain.
fn Floor.wind_down(edit self, edit job: Job) {
  Log.line("mailroom: waiting for the printers to finish what they have. Signal again to stop them")
  for envelope in Envelope.all { @withhold_rest(edit job, envelope, "the run was stopped") }
}

fn Floor.stop_printers(edit self) {
  for envelope in Envelope.all { @processes.stop(envelope) }
}

// Call this after hearing the round's news, which may be the progress that a printer owed.
fn Floor.stop_overdue(edit self, edit job: Job) {
  for envelope in Envelope.all {
    @processes.kill_if_overdue(envelope)
    if @processes.has_timed_out(envelope) {
      @report_stop(edit job, envelope, "took too long")
      @processes.stop(envelope)
    }
  }
}

fn Floor.handle_news(edit self, edit job: Job) {
  while @processes.next() is some(news) { @handle(edit job, news) }
}

fn Floor.handle(edit self, edit job: Job, take news: children.Event<Envelope>) {
  match take news {
    :output(envelope, output) => @hear(edit job, envelope, output)
    :exited(envelope, result) => {
      if @processes.was_stopped(envelope) {
        @report_stop(edit job, envelope, "was stopped")
      } else if result.status is not :exited(0)
          or @lanes[Int(envelope)].printer.is_expected_to_go_on() {
        @report_stop(edit job, envelope, shell.describe_end(result))
      }

      if not @processes.finish_off(result) {
        @withhold_rest(edit job, envelope, "the {envelope} printer couldn't be killed")
      }
    }
    :error(_, _) | :writable(_) => {}
  }
}

fn Floor.hear(edit self, edit job: Job, envelope: Envelope, take output: List<u8>) {
  var events = List<Event>()
  @lanes[Int(envelope)].printer.hear(output, edit events) catch fault {
    @report_stop(edit job, envelope, fault.problem)
    @processes.stop(envelope)
  }

  for event in events { job.record(event) }

  // Only progress earns more time, so a printer can't hold the run up by chatting.
  if not events.is_empty() { @processes.renew_time(envelope) }
}

// What the printer was sent and hasn't confirmed is already uncertain, and stays so.
fn Floor.report_stop(edit self, edit job: Job, envelope: Envelope, problem: Str) {
  reason = "the {envelope} printer {problem}"
  Log.line("mailroom: {system.unquoted_line(reason)}")
  if not @has_restarts(envelope) { @withhold_rest(edit job, envelope, reason) }
}

fn Floor.withhold_rest(edit self, edit job: Job, envelope: Envelope, reason: Str) {
  for piece in @lanes[Int(envelope)].printer.take_waiting() {
    job.withhold(piece.household, reason, piece.extent)
  }
}

// Sends each printer what it has asked for. One record covers those pieces, and this round's news.
fn Floor.feed(edit self, edit job: Job) {
  var batch = List<Dispatch>()
  for envelope in Envelope.all {
    invariant every dispatch in batch { dispatch.is_listed_in(job.ledger) }

    if not @has_more_to_send(envelope) { continue }
    while @lanes[Int(envelope)].printer.take_next() is some(piece) {
      invariant every dispatch in batch { dispatch.is_listed_in(job.ledger) }

      sides = @spool.get(piece) catch e {
        job.withhold(piece.household, "it couldn't be read from the spool: {e}", piece.extent)
        continue
      }

      tray = @tray_for(edit job, envelope, piece)
      batch.push(Dispatch.record(edit job, piece, sides, tray))
      @lanes[Int(envelope)].printer.sent(piece)
    }
  }

  if batch.is_empty() { job.commit() } else { job.seal() }
  for dispatch in take batch { @send(job, dispatch) }
  for envelope in Envelope.all {
    if not @has_more_to_send(envelope) { @processes.close_input(envelope) }
  }
}

// Once a process has ended or is being stopped, the waiting pieces are for the next one.
fn Floor.has_more_to_send(self, envelope: Envelope) -> Bool {
  @processes.is_working(envelope) and @lanes[Int(envelope)].printer.has_waiting()
}

// Starts a new tray if the piece doesn't fit in the current one.
fn Floor.tray_for(edit self, edit job: Job, envelope: Envelope, piece: Spooled) -> Size {
  claim job.ledger.fates == (old job).ledger.fates and job.ledger.pulls == (old job).ledger.pulls

  slot = Slot { household: piece.household, extent: piece.extent }
  edit lane = @lanes[Int(envelope)]
  if not (lane.tray is some(current) and job.ledger.trays[current].accepts(slot)) {
    lane.tray = job.ledger.trays.size
    job.record(:tray_started(envelope, @options.tray_sheets))
  }

  lane.tray else panic("a tray was just started")
}

fn Floor.send(edit self, job: Job, take dispatch: Dispatch) {
  // A piece leaves only once the journal on the disk lists it as uncertain, and would still do so
  // without its last line.
  proved require job.is_sealed(), dispatch.is_listed_in(job.ledger)

  // It's sent once, just as the ledger has it.
  claim Children.send.calls.size == 1
  claim before Children<Envelope>.send(_, printer, bytes) {
    is_as_listed(job.ledger, dispatch.piece.household, dispatch.sides, printer, bytes)
  }

  envelope = envelope_for(dispatch.piece.extent.sheets)
  frame = printer.frame(dispatch.piece, trays.number(dispatch.tray), dispatch.sides)
  @processes.send(envelope, frame)
}

// The household is uncertain and not pulled, its tray is for this printer's envelope, and the bytes
// are its sides between lines that give its own id, tray number and sheet count.
spec fn is_as_listed(
  ledger: Ledger,
  household: Size,
  sides: [u8],
  printer: Envelope,
  bytes: [u8],
) -> Bool {
  some(:uncertain(placed, _)) = ledger.fates.get(household) else return false
  id = ledger.households[household].id
  numbers = [placed.tray + 1, placed.extent.sheets, sides.size]
  heading = "piece " + id + numbers.flat_map(number => " " + signed_decimal(number))
  ledger.pulls[household] is none
    and printer == ledger.trays[placed.tray].envelope
    and printer == envelope_for(placed.extent.sheets)
    and bytes == heading + "\n" + sides + "end " + id + "\n"
}
