import exec { FakeExec, Orphan, Scripts }
import system { FakeDisk }
import ./helpers { create_job, piece_of }
import ./spool { Spool }

type Ending = whole | left_an_orphan | outlasted_kill | orphan_outlasted_kill | no_adoption

// No fake can outlast SIGKILL or lose its stet-exec, so this gives the lane that news itself.
test "a printer is started again only if all of it was seen to end"
    with Fs, Disk, FileInfo, FileControl = FakeDisk.new(), Exec, Scripts = FakeExec.new() {
  ending = each(Ending.all)
  create_job(households: 1)
  var job = Job.open("job")
  spool = Spool.create(job.spool_site)
  var lane = Lane.new(:letter, Printer.new([spool.put(0, piece_of("H1", sheets: 1))], 1), 1)
  if ending is :no_adoption { Exec.adopt_orphans.answer_next(:failed(:unsupported)) }
  processes = Processes.new(commands: [], timeout: 1s)

  if ending is :left_an_orphan { Exec.orphans = [Orphan { pid: 77, is_running: true }] }
  if ending is :orphan_outlasted_kill {
    for _ in 0..2000 { Exec.adopted.answer_next(:ok([77])) }
  }

  stop_result: exec.StopResult = if ending is :outlasted_kill { :timed_out } else { :killed(9) }
  lane.handle_exit(edit job, processes, exec.RunResult { status: :canceled, stop_result })
  has_ended = ending is :whole | :left_an_orphan
  expect lane.needs_restart(processes) == has_ended and Exec.orphans.all(it => not it.is_running)
  expect has_ended or job.ledger.fates[0] is :withheld("the letter printer couldn't be killed", _)
}
