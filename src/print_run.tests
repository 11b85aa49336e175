import server/scenarios { read_file, run_command, start_command, wait }
import ./fakes { new_job, notes, paper, print, print_command, scene, statuses }

test "a signal during rendering prints nothing" with scenarios {
  scene(() => {
    new_job(["1", "1 hangs", "1 hangs", "1"])
    run = start_command(print_command(options: "--jobs 1"))
    wait(5s)
    run.signal(:term)
    expect run.wait_for_exit(5s) == 143
    expect notes() == List.filled(4, "not rendered yet")
    expect paper("letter").is_empty() and read_file("job/spool/0") is none
  })
}

test "a signal during printing lets the printer finish its piece" with scenarios {
  scene(() => {
    new_job(["2", "12", "2"])
    run = start_command(print_command())
    wait(4s)
    run.signal(:int)
    expect run.wait_for_exit(10s) == 130
    expect statuses() == "confirmed confirmed withheld" and notes()[2] == "the run was stopped"
  })
}

test "a second signal stops a printer that's stuck" with scenarios {
  scene(() => {
    new_job(["2", "2", "2"])
    run = start_command(print_command(letter: "hang:2"))
    for _ in 0..2 {
      wait(10s)
      expect run.exit_code() is none
      run.signal(:int)
    }

    expect run.wait_for_exit(5s) == 130
    expect statuses() == "confirmed uncertain withheld"
  })
}

test "a kill leaves no stale reprint list, and report writes a true one" with scenarios {
  scene(() => {
    new_job(["2", "12", "2"])
    _ = run_command("report job")
    run = start_command(print_command())
    wait(4500ms)
    run.signal(:kill)
    _ = run.wait_for_exit(1s)
    expect read_file("job/reprint.csv") is none

    expect run_command("report job").exit_code == 1
    expect statuses() == "confirmed uncertain withheld"
    expect notes()[1] == "the printer reported 3 of 6 sheets"
  })
}
