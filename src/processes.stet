// Starts the printers' processes, times them, and stops and kills them. Each is known by its
// envelope, which has at most one at a time.
import children { Children }
import exec
import system
import unix { SignalKind }
import ./orphans { Orphans }
import ./pieces { Envelope }
import ./shell

// How long a printer has between SIGTERM and SIGKILL.
const grace = 3s

// How far we've gone in stopping a process. One that's left to work has `time_left` to make
// progress.
type Phase = left_to_work(time_left: Duration) | told_to_stop(kill_at: MonotonicTime) | killed

pub type Processes {
  // A shell line for each envelope, in the order of `Envelope.all`.
  commands: List<Text>,
  timeout: Duration,
  // This alone says which processes are running.
  children: Children<Envelope>,
  // The phase of each envelope's latest process, which may have ended since.
  phases: Map<Envelope, Phase> = Map(),
  orphans: Orphans,
}

pub fn Processes.new(take commands: List<Text>, timeout: Duration) -> Processes {
  // The window limits what's queued for a printer.
  Processes { commands, timeout, children: Children.new(system.no_limit), orphans: Orphans.adopt() }
}

// This turns false as soon as `wait` sees the process end, which is before `next` has given out its
// last output and its exit.
pub fn Processes.is_running(self, envelope: Envelope) -> Bool { @children.has(envelope) }

// Claims use this, so that a slip in `is_running` can't change them along with the code.
pub spec fn Processes.has_child(self, envelope: Envelope) -> Bool { @children.has(envelope) }

// It's running, and hasn't been told to stop.
pub fn Processes.is_working(self, envelope: Envelope) -> Bool {
  @is_running(envelope) and not @was_stopped(envelope)
}

// It was told to stop while it was running, whether or not it has ended since.
pub fn Processes.was_stopped(self, envelope: Envelope) -> Bool {
  @phases.get(envelope) is some(:told_to_stop(_) | :killed)
}

// None is running, and there's no news.
pub fn Processes.is_empty(self) -> Bool { @children.is_empty() }

// A start that fails is reported by `next`, as an exit.
pub fn Processes.start(edit self, envelope: Envelope) {
  claim exec.start.calls.size <= 1

  started = exec.start(shell.command(@commands[Int(envelope)]), exec.Start {
    ..shell.start_options(),
    input: :pipe,
    output: :pipe,
  })

  // `Children` stops a printer by itself if it uses the terminal.
  if not @children.add(envelope, started, stop: exec.StopOptions { grace }) {
    panic("each envelope has one printer")
  }

  @phases[envelope] = :left_to_work(@timeout)
}

// Reads from and writes to the processes until there's news. It's safe to cancel.
pub fn Processes.wait(edit self) { @children.wait() }

pub fn Processes.next(edit self) -> children.Event<Envelope>? { @children.next() }

pub fn Processes.send(edit self, envelope: Envelope, bytes: [u8]) {
  match @children.send(envelope, bytes) {
    :queued => @renew_time(envelope)
    :closed => {}  // It has stopped reading, so it will exit or time out.
    :full => panic("a printer's queue has no limit")
  }
}

// Its input ends once it has been given all that was sent.
pub fn Processes.close_input(edit self, envelope: Envelope) { @children.close(envelope) }

pub fn Processes.pass_time(edit self, time: Duration) {
  for _, edit phase in @phases {
    if phase is :left_to_work(left) { phase = :left_to_work(left - time) }
  }
}

pub fn Processes.renew_time(edit self, envelope: Envelope) {
  if edit @phases.get(envelope) is some(:left_to_work(left)) { left = @timeout }
}

// How long until one has to be stopped or killed, if either is still to come.
pub fn Processes.time_left(self, now: MonotonicTime) -> Duration? {
  times = @phases.filter_map((envelope, phase) => match phase {
    :left_to_work(left) if @is_running(envelope) => some(left)
    :told_to_stop(kill_at) if @is_running(envelope) => some(max(kill_at - now, 0s))
    else => none
  })

  times.min()
}

pub fn Processes.has_timed_out(self, envelope: Envelope) -> Bool {
  @is_running(envelope) and @phases.get(envelope) is some(:left_to_work(left)) and left <= 0s
}

// Gives it `grace` to confirm what it has. `Children.stop` won't do here, since it kills at once if
// a piece is still waiting for room in the pipe.
pub fn Processes.stop(edit self, envelope: Envelope) {
  if not @is_working(envelope) { return }
  @signal(envelope, :term)
  @signal(envelope, :cont)  // It may be paused.
  @phases[envelope] = :told_to_stop(Clock.monotonic() + grace)
}

pub fn Processes.kill_if_overdue(edit self, envelope: Envelope) {
  some(:told_to_stop(kill_at)) = @phases.get(envelope) else return
  if not @is_running(envelope) or Clock.monotonic() < kill_at { return }
  @signal(envelope, :kill)
  @children.stop(envelope)  // This gives up on it if it stays.
  @phases[envelope] = :killed
}

// Reaches every command of a pipeline. It fails only if they're gone or can't be killed.
fn Processes.signal(self, envelope: Envelope, kind: SignalKind) {
  if @children.child(envelope) is some(child) { _ = Exec.signal(child, kind, group: true) }
}

// Ends what's left of a printer that has exited. Returns false if some of it may still be at work,
// so that no other copy may start.
pub fn Processes.finish_off(self, result: exec.RunResult) -> Bool {
  // It outlasted SIGKILL, as it may when it's stuck in a driver.
  if result.stop_result is some(:timed_out) { return false }

  // Only a clean exit shows that stet-exec saw all of it end.
  (result.status is :exited(_) and result.complete) or @orphans.end()
}
