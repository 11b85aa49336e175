// A printer's processes are tracked by one that's above them, stet-exec, which ends them together.
// If that one is killed, they run on. This module has them become our children, and ends them.
import exec
import tasks

// `inherited` has the children that no printer left, such as the tee of `2> >(tee log)`. It's none
// if the system won't say which children there are.
pub type Orphans { inherited: List<Int>? }

// A process that outlasts SIGKILL for this long is stuck, or is another user's.
const patience = 10s

// Call this before any printer starts.
pub fn Orphans.adopt() -> Orphans {
  Orphans { inherited: if Exec.adopt_orphans() is :done { unowned_children() } else { none } }
}

// Kills them all, and returns true once none is left. Returns false if some may still be running.
pub fn Orphans.end(self) -> Bool {
  inherited = @inherited else return false
  deadline = Clock.monotonic() + patience
  loop {
    left = (unowned_children() else return false).filter(pid => not inherited.has(pid))
    if left.is_empty() { return true }

    // Dropping a child kills it and its group, and its own children are then adopted in turn.
    for pid in left {
      orphan = Exec.take_adopted(pid)
      _ = take orphan
    }

    if Clock.monotonic() >= deadline or tasks.sleep(10ms) is not :woke { return false }
  }
}

// Those that have exited count too, since one may have passed its children on during the listing.
fn unowned_children() -> List<Int>? {
  :ok(running) = Exec.adopted() else return none
  :ok(exited) = Exec.unreaped() else return none
  running + exited
}
