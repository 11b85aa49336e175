import server/scenarios {
  main_host, power_loss, read_file, run_command, start_command, wait, write_file,
}
import ./helpers { new_job, notes, paper, print, print_command, rows, scene, statuses }

test "a kill leaves no stale reprint list, and report writes a true one" with scenarios {
  scene(() => {
    new_job(["2", "12", "2"])
    _ = run_command("report job")
    run = start_command(print_command())
    wait(4500ms)
    run.signal(:kill)
    _ = run.wait_for_exit(1s)
    expect read_file("job/reprint.csv") is none

    expect run_command("report job").exit_code == 1
    expect statuses() == "confirmed uncertain withheld"
    expect notes()[1] == "the printer reported 3 of 6 sheets"
    expect notes()[2] == "not sent to its printer" and rows()[2].pages == 2
    expect read_file("job/spool/2") is none
  })
}

// Holds the reports against the paper, for a job of one-member households.
fn check_against_paper() {
  expect run_command("report job").exit_code is 0 | 1
  printed = paper("letter") + paper("flat")
  expect rows().map(row => row.household) == ["H1", "H2", "H3"]
  for row in rows() {
    copies = printed.count(id => id == row.household)
    match row.status {
      "confirmed" => { expect copies == 1 }
      "withheld" => { expect copies == 0 }
      else => { expect row.status == "uncertain" and copies <= 1 }
    }
  }
}

test "whatever fails, the lists are true and nothing is printed twice" with scenarios {
  set_time_limit(120s)
  scene(() => {
    new_job(["2", "13", "1"])
    _ = simulate(() => print())
    check_against_paper()

    power_loss()
    check_against_paper()
    _ = print()
    check_against_paper()
    expect rows("reprint.csv").is_empty()
  })
}

test "whatever fails while a printer is started again, nothing is printed twice" with scenarios {
  set_time_limit(120s)
  scene(() => {
    new_job(["1", "1", "1"])
    result = simulate(() => print(letter: "jam:1", options: "--restarts 1"))
    expect result.stderr.count("starting") <= 1 and paper("letter").size <= 2

    power_loss()
    _ = print()
    check_against_paper()
    expect rows("reprint.csv").is_empty()
  })
}

test "two runs at once print each piece once" with scenarios {
  set_time_limit(120s)
  scene(() => {
    new_job(["2", "13", "1"])
    results = simulate(only: [], () => tasks.map_index(2, _ => print()))
    for result in results {
      expect result.exit_code == 0 or result.stderr == "mailroom: another command is using job\n"
    }

    check_against_paper()
    expect statuses() == "confirmed confirmed confirmed"
  })
}
