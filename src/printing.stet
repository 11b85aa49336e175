// The loop that runs the three printers side by side, restarts them and obeys signals.
import exec
import sockets { SignalQueue }
import tasks
import unix { SignalKind }
import ./feeder { Feeder }
import ./job { Job }
import ./lane { Lane, Restarts }
import ./pieces { Count, Envelope, envelope_for }
import ./printer { Printer }
import ./processes { Processes }
import ./spool { Spool, Spooled }

// `commands` has a shell line for each envelope, in the order of `Envelope.all`.
pub data Options {
  commands: List<Text>,
  tray_sheets: Count,
  window: Count,
  timeout: Duration,
  max_restarts: Restarts,
}

// The loop wakes at least this often. If a round takes longer, this program was suspended or held
// up, and the printers may have been waiting for it.
const tick = 1s

// The print floor, which has all that a run keeps from one round to the next.
type Floor {
  // There's one for each envelope, in the order of `Envelope.all`.
  lanes: List<Lane>,
  processes: Processes,
  feeder: Feeder,
  first_signal: SignalKind? = none,
}

// `printable` is in postal order, and each of its pieces fits in an empty tray. Returns the first
// signal, if one came.
pub fn print_all(
  edit job: Job,
  spool: Spool,
  printable: [Spooled],
  options: Options,
  signals: SignalQueue,
) -> SignalKind? {
  // A printer is started at most once, and then `max_restarts` times more.
  claim never uses exec.start except [Processes.start]
  claim every envelope in Envelope.all { starts_of(envelope) <= 1 + options.max_restarts }

  // None is started once a signal has been read, or while its last process is known to be there.
  claim before Processes.start(_, _) { not has_read_signal() }
  claim before Processes.start(processes, envelope) { not processes.has_child(envelope) }

  lanes = Envelope.all.map(envelope => {
    own = printable.filter(piece => envelope_for(piece.extent.sheets) == envelope)
    Lane.new(envelope, Printer.new(own, options.window), options.max_restarts)
  })

  var processes = Processes.new(options.commands, options.timeout)
  for at, lane in lanes {
    invariant every envelope in Envelope.all {
      starts_of(envelope) <= if Int(envelope) < at { 1 } else { 0 }
    }

    if lane.needs_start(processes) { processes.start(lane.envelope) }
  }

  var floor = Floor { lanes, processes, feeder: Feeder.new(spool, options.tray_sheets) }
  var round_began = Clock.monotonic()
  while floor.has_work() {
    invariant if has_read_signal() { floor.first_signal is not none }
    invariant counts_starts(floor.lanes, options.max_restarts)

    wait = min(floor.processes.time_left(Clock.monotonic()) else tick, tick)
    (_, signal) = tasks.race(() => floor.processes.wait(), () => signals.next(wait))
    now = Clock.monotonic()
    floor.processes.pass_time(min(now - round_began, tick))
    round_began = now

    if signal is some(kind) { floor.obey(edit job, kind) }
    floor.handle_news(edit job)
    for edit lane in floor.lanes { lane.stop_if_overdue(edit job, edit floor.processes) }
    for at in 0..floor.lanes.size {
      invariant if has_read_signal() { floor.first_signal is not none }
      invariant counts_starts(floor.lanes, options.max_restarts)

      if floor.lanes[at].needs_restart(floor.processes) { floor.restart(edit job, at, signals) }
    }

    // A start that failed is news at once, and `wait` reads from no printer while there's news.
    floor.handle_news(edit job)
    floor.feeder.feed(edit job, edit floor.lanes, edit floor.processes)
  }

  floor.first_signal
}

// Each envelope has its lane, which has this limit and has counted every start after the first.
spec fn counts_starts(lanes: [Lane], max_restarts: Int) -> Bool {
  lanes.size == Envelope.all.size and every at, lane in lanes {
    Int(lane.envelope) == at
      and lane.max_restarts == max_restarts
      and starts_of(lane.envelope) <= 1 + lane.restarts_used
  }
}

spec fn starts_of(envelope: Envelope) -> Int { Processes.start(_, envelope).calls.size }

spec fn has_read_signal() -> Bool {
  any SignalQueue.next(_, _) returned signal { signal is not none }
}

fn Floor.has_work(self) -> Bool {
  not @processes.is_empty() or @lanes.any(lane => lane.needs_restart(@processes))
}

fn Floor.restart(edit self, edit job: Job, at: Size, signals: SignalQueue) {
  proved require at < @lanes.size, @lanes[at].has_restarts_left()
  claim before Processes.start(_, _) { last SignalQueue.next(_, _) returned none }

  @obey_pending_signal(edit job, signals)
  if @first_signal is not none { return }
  lane = @lanes[at]
  number = lane.restarts_used + 1
  Log.line("mailroom: starting the {lane.envelope} printer again ({number} of {lane.max_restarts})")

  // That line waits for as long as standard error is full.
  @obey_pending_signal(edit job, signals)
  if @first_signal is not none { return }
  @lanes[at].restart(edit @processes)
}

// A signal may have come since this round began.
fn Floor.obey_pending_signal(edit self, edit job: Job, signals: SignalQueue) {
  if signals.next(wait: 0s) is some(kind) { @obey(edit job, kind) }
}

fn Floor.obey(edit self, edit job: Job, signal: SignalKind) {
  claim @first_signal is not none

  if @first_signal is none {
    @first_signal = signal
    @wind_down(edit job)
  } else if signal is not :hup {
    // A terminal that closes sends two hangups, and nobody means the second.
    @stop_printers()
  }
}

// Lets the printers finish what they have, so that stopping leaves nothing uncertain.
fn Floor.wind_down(edit self, edit job: Job) {
  Log.line("mailroom: waiting for the printers to finish what they have. Signal again to stop them")
  for edit lane in @lanes { lane.withhold_rest(edit job, "the run was stopped") }
}

fn Floor.stop_printers(edit self) {
  for envelope in Envelope.all { @processes.stop(envelope) }
}

fn Floor.handle_news(edit self, edit job: Job) {
  while @processes.next() is some(news) {
    match take news {
      :output(envelope, output) => @lanes[Int(envelope)].hear(edit job, edit @processes, output)
      :exited(envelope, result) => @lanes[Int(envelope)].handle_exit(edit job, @processes, result)
      :error(_, _) | :writable(_) => {}
    }
  }
}
