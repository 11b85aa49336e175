// What Ctrl-C, SIGTERM and a hangup do to a run of print.
import unix { SignalKind }
import server/scenarios { read_file, start_command, wait }
import ./helpers { new_job, notes, paper, print_command, scene, statuses }

test "a signal during rendering prints nothing" with scenarios {
  scene(() => {
    new_job(["1", "1 hangs", "1 hangs", "1"])
    run = start_command(print_command(options: "--jobs 1"))
    wait(5s)
    run.signal(:term)
    expect run.wait_for_exit(5s) == 143
    expect notes() == List.filled(4, "not rendered yet")
    expect paper("letter").is_empty() and read_file("job/spool/0") is none
  })
}

test "a signal during printing lets the printer finish its piece" with scenarios {
  scene(() => {
    new_job(["2", "12", "2"])
    run = start_command(print_command())
    wait(4s)
    run.signal(:int)
    expect run.wait_for_exit(10s) == 130
    expect statuses() == "confirmed confirmed withheld" and notes()[2] == "the run was stopped"
  })
}

test "a second signal stops a printer that's stuck" with scenarios {
  scene(() => {
    new_job(["2", "2", "2"])
    run = start_command(print_command(letter: "hang:2"))
    for _ in 0..2 {
      wait(10s)
      expect run.exit_code() is none
      run.signal(:int)
    }

    expect run.wait_for_exit(5s) == 130
    expect statuses() == "confirmed uncertain withheld"
  })
}

test "a printer that's told to stop has 3 s, whatever signals follow" with scenarios {
  has_timed_out = each(false, true)
  is_signaled_again = each(false, true)

  // The printer ignores SIGTERM, and confirms its piece just after 10 s.
  (stop_at, status) = each((7200ms, "confirmed"), (6800ms, "uncertain"))
  scene(() => {
    new_job(["2"])
    timeout = if has_timed_out { stop_at } else { 1m }
    run = start_command(print_command(letter: "late:1", options: "--printer-timeout {timeout}"))
    wait(1s)
    run.signal(:int)
    wait(stop_at - 1s)
    if not has_timed_out { run.signal(:int) }
    wait(1500ms)
    if is_signaled_again { run.signal(:int) }
    expect run.wait_for_exit(2s) == 130 and statuses() == status
  })
}

test "closing the terminal lets the printer finish its piece" with scenarios {
  scene(() => {
    new_job(["2", "12", "2"])
    run = start_command(print_command())
    wait(4s)

    // The shell passes the hangup on, and the kernel sends another when the shell exits.
    for _ in 0..2 {
      run.signal(:hup)
      wait(10ms)
    }

    expect run.wait_for_exit(10s) == 129
    expect statuses() == "confirmed confirmed withheld"
  })
}

test "only a second signal that someone meant cuts a piece short" with scenarios {
  first: SignalKind = each(:int, :term, :hup)
  second: SignalKind = each(:int, :term, :hup)
  scene(() => {
    new_job(["2", "12", "2"])
    run = start_command(print_command())
    wait(4s)
    run.signal(first)
    wait(10ms)
    run.signal(second)
    expect run.wait_for_exit(10s) is not none
    expect statuses()
      == "confirmed {if second is :hup { "confirmed" } else { "uncertain" }} withheld"
  })
}

test "after a signal, no printer is started again" with scenarios {
  signal: SignalKind = each(:int, :term, :hup)

  // The printer times out at 10 s and ends at 11 s, so it's working or is being stopped.
  signal_at = each(5s, 10500ms)
  scene(() => {
    new_job(["2", "2", "2"])
    run = start_command(
      print_command(letter: "late:2", options: "--printer-timeout 9s --restarts 3")
    )
    wait(signal_at)
    run.signal(signal)
    expect run.wait_for_exit(1m) is not none
    expect run.stderr().contains("took too long") and not run.stderr().contains("starting")
    expect statuses() == "confirmed confirmed withheld" and notes()[2] == "the run was stopped"
  })
}
