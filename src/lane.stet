// One envelope's printer through a run, however many processes that takes. It decides what to make
// of the printer's output, its silence and its exit.
import exec
import system
import ./job { Job }
import ./ledger { Event }
import ./pieces { Envelope }
import ./printer { Printer }
import ./processes { Processes }
import ./shell

pub type Restarts = Int where it >= 0

pub type Lane {
  pub readonly envelope: Envelope,
  pub printer: Printer,
  pub readonly max_restarts: Restarts,
  pub readonly restarts_used: Restarts = 0,
}
  claim @restarts_used <= @max_restarts

pub fn Lane.new(envelope: Envelope, take printer: Printer, max_restarts: Restarts) -> Lane {
  Lane { envelope, printer, max_restarts }
}

// It has pieces that were never sent, and no process. Hear all of the news before asking.
pub fn Lane.needs_start(self, processes: Processes) -> Bool {
  @printer.has_waiting() and not processes.is_running(@envelope)
}

pub fn Lane.needs_restart(self, processes: Processes) -> Bool {
  @needs_start(processes) and @has_restarts_left()
}

pub fn Lane.has_restarts_left(self) -> Bool { @restarts_used < @max_restarts }

pub fn Lane.restart(edit self, edit processes: Processes) {
  proved require @has_restarts_left()

  @restarts_used += 1
  @printer.reset()
  processes.start(@envelope)
}

// Once a process has ended or is being stopped, the waiting pieces are for the next one.
pub fn Lane.has_more_to_send(self, processes: Processes) -> Bool {
  processes.is_working(@envelope) and @printer.has_waiting()
}

pub fn Lane.hear(edit self, edit job: Job, edit processes: Processes, take output: List<u8>) {
  var events = List<Event>()
  @printer.hear(output, edit events) catch fault {
    @report_stop(edit job, fault.problem)
    processes.stop(@envelope)
  }

  for event in events { job.record(event) }

  // Only progress earns more time, so a printer can't hold the run up by chatting.
  if not events.is_empty() { processes.renew_time(@envelope) }
}

pub fn Lane.handle_exit(edit self, edit job: Job, processes: Processes, result: exec.RunResult) {
  if processes.was_stopped(@envelope) {
    @report_stop(edit job, "was stopped")
  } else if result.status is not :exited(0) or @printer.is_expected_to_go_on() {
    @report_stop(edit job, shell.describe_end(result))
  }

  if not processes.finish_off(result) {
    @withhold_rest(edit job, "the {@envelope} printer couldn't be killed")
  }
}

// Call this after hearing the round's news, which may be the progress that the printer owed.
pub fn Lane.stop_if_overdue(edit self, edit job: Job, edit processes: Processes) {
  processes.kill_if_overdue(@envelope)
  if processes.has_timed_out(@envelope) {
    @report_stop(edit job, "took too long")
    processes.stop(@envelope)
  }
}

// What the printer was sent and hasn't confirmed is already uncertain, and stays so.
fn Lane.report_stop(edit self, edit job: Job, problem: Str) {
  reason = "the {@envelope} printer {problem}"
  Log.line("mailroom: {system.unquoted_line(reason)}")
  if not @has_restarts_left() { @withhold_rest(edit job, reason) }
}

pub fn Lane.withhold_rest(edit self, edit job: Job, reason: Str) {
  for piece in @printer.take_waiting() { job.withhold(piece.household, reason, piece.extent) }
}
