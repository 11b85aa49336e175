import server/scenarios { read_file, start_command, wait, write_file }
import ./helpers { new_job, notes, paper, print, print_command, rows, scene, statuses }

test "each piece goes whole to its printer, in postal order, and fills trays" with scenarios {
  scene(() => {
    new_job(["12", "3+1", "13", "1", "101", "1+1+1+1+1+1+1", "2 crashes+1", "2"])
    expect print(options: "--tray-sheets 51").exit_code == 1
    expect paper("letter") == ["H1", "H2", "H4", "H8"]
    expect paper("flat") == ["H3", "H6"] and paper("parcel") == ["H5"]
    expect read_file("paper/letter")?.contains("H2/A2-1,H2/A2-1,H2/A2-1,,H2/A2-2,,\n") == true
    expect rows("reprint.csv").map(row => row.household) == ["H7"]
  })
}

test "a piece that doesn't fit starts the next tray" with scenarios {
  scene(() => {
    new_job(["6", "4", "2", "10", "2"])
    expect print(options: "--tray-sheets 5").exit_code == 0
    expect rows().map(row => row.tray) == [1, 1, 2, 3, 4]
  })
}

test "a jam leaves one piece uncertain, and the next run prints only the rest" with scenarios {
  scene(() => {
    new_job(["2", "6", "2", "20"])
    expect print(letter: "jam:2").stderr == "mailroom: the letter printer exited with code 1\n"
    expect statuses() == "confirmed uncertain withheld confirmed"
    expect notes()[1..3]
      == ["the printer reported 1 of 3 sheets", "the letter printer exited with code 1"]

    expect print().exit_code == 1
    expect statuses() == "confirmed uncertain confirmed confirmed"
    expect paper("letter") == ["H1", "H2", "H3"] and paper("flat") == ["H4"]
    expect rows()[2].tray == 3
  })
}

table Trouble  | line: Str    | statuses: Str {
  missing      | "missing"    | "withheld withheld withheld withheld"
  out_of_paper | "empty:2"    | "confirmed withheld withheld withheld"
  hangs        | "hang:2"     | "confirmed uncertain withheld withheld"
  miscounts    | "miscount:2" | "confirmed uncertain withheld withheld"
  reads_ahead  | "greedy:2"   | "confirmed uncertain uncertain withheld"
  chats        | "chat"       | "uncertain uncertain withheld withheld"
}

test "however a printer stops, just what it was sent is uncertain" with scenarios {
  trouble = each(Trouble.all)
  scene(() => {
    new_job(["2", "2", "2", "2", "20"])
    expect print(letter: trouble.line, options: "--window 2").exit_code == 1
    expect statuses() == "{trouble.statuses} confirmed"
  })
}

test "a slow printer isn't stopped while it makes progress" with scenarios {
  scene(() => {
    new_job(["12", "12"])
    expect print(options: "--printer-timeout 2s").exit_code == 0
  })
}

test "a printer that finishes its piece as it's being stopped is given no other" with scenarios {
  scene(() => {
    new_job(["2", "2", "2"])
    _ = print(letter: "late:2", options: "--printer-timeout 9s")
    expect paper("letter") == ["H1", "H2"]
    expect statuses() == "confirmed confirmed withheld"
  })
}

test "a printer isn't blamed for the time that the run was suspended" with scenarios {
  scene(() => {
    new_job(["2", "2", "2"])
    run = start_command(print_command())
    wait(1500ms)
    run.signal(:stop)
    wait(10m)
    run.signal(:cont)
    _ = run.wait_for_exit(1m)
    expect statuses() == "confirmed confirmed confirmed" and run.stderr() == ""
  })
}

test "whenever a printer times out, just the pieces that it never got are withheld" with scenarios {
  seconds = each(1..=12)
  scene(() => {
    new_job(["2", "2", "2"])
    _ = print(letter: "late:2", options: "--printer-timeout {seconds}s")
    expect rows().filter(row => row.status != "withheld").map(row => row.household)
      == paper("letter")
  })
}

test "whenever a run is suspended, only a printer that's stuck times out" with scenarios {
  pause_at = 700ms * each(1..=9)
  scene(() => {
    new_job(["2", "2", "2", "14"])
    run = start_command(print_command(letter: "hang:2", options: "--printer-timeout 5s"))
    wait(pause_at)
    run.signal(:stop)
    wait(1m)
    run.signal(:cont)
    expect run.wait_for_exit(10s) == 1
    expect statuses() == "confirmed uncertain withheld confirmed"
    expect notes()[2] == "the letter printer took too long" and not run.stderr().contains("flat")
  })
}

test "a restarted printer fills the same tray, and never gets an uncertain piece" with scenarios {
  scene(() => {
    new_job(["2", "4", "2", "2", "2", "2"])
    expect print(letter: "jam:2", options: "--restarts 1 --tray-sheets 4").stderr.lines() == [
      "mailroom: the letter printer exited with code 1",
      "mailroom: starting the letter printer again (1 of 1)",
      "mailroom: the letter printer exited with code 1",
    ]

    expect paper("letter") == ["H1", "H2", "H3", "H4"]
    expect statuses() == "confirmed uncertain confirmed uncertain withheld withheld"
    expect rows().map(row => row.tray) == [1, 1, 1, 2, none, none]
    expect notes()[1] == "the printer reported 1 of 2 sheets"
  })
}

// What comes of a trouble if the printer is started again once, and has it again.
table statuses_after_restart(trouble: Trouble) -> Str {
  :missing             => "withheld withheld withheld withheld"
  :out_of_paper        => "confirmed confirmed withheld withheld"
  :hangs or :miscounts => "confirmed uncertain confirmed uncertain"
  :reads_ahead         => "confirmed uncertain uncertain confirmed"
  :chats               => "uncertain uncertain uncertain uncertain"
}

test "however a printer stops, it's started again" with scenarios {
  trouble = each(Trouble.all)
  scene(() => {
    new_job(["2", "2", "2", "2", "20"])
    result = print(letter: trouble.line, options: "--window 2 --restarts 1")
    expect result.stderr.count("starting the letter printer again (1 of 1)") == 1
    expect statuses() == "{statuses_after_restart(trouble)} confirmed"
  })
}

test "a printer that's being stopped is sent nothing, and its successor waits" with scenarios {
  scene(() => {
    new_job(["2", "2", "2"])
    expect print(letter: "late:2", options: "--printer-timeout 9s --restarts 5").stderr.lines() == [
      "mailroom: the letter printer took too long",
      "mailroom: the letter printer was stopped",
      "mailroom: starting the letter printer again (1 of 5)",
    ]

    expect paper("letter") == ["H1", "H2", "H3"]
    expect statuses() == "confirmed confirmed confirmed"
  })
}

test "each start has a full timeout, and the other printers carry on meanwhile" with scenarios {
  scene(() => {
    new_job(["2", "2", "2", "2", "20"])
    run = start_command(
      print_command(letter: "hang:1", options: "--printer-timeout 5s --restarts 2")
    )
    wait(15s)
    expect run.exit_code() is none and run.wait_for_exit(1s) == 1
    expect statuses() == "uncertain uncertain uncertain withheld confirmed"
    expect notes()[3] == "the letter printer took too long"
  })
}

test "a printer that has nothing left to be sent isn't started again" with scenarios {
  scene(() => {
    new_job(["2", "2"])
    expect print(letter: "jam:2", options: "--restarts 3").stderr
      == "mailroom: the letter printer exited with code 1\n"
    expect statuses() == "confirmed uncertain"
  })
}

test "a printer that has ended by the time its fault is heard isn't called stopped" with scenarios {
  code = each(0, 1)
  restarts = each(0, 1)
  scene(() => {
    new_job(["2"])
    run = start_command(print_command(letter: "complain:{code}", options: "--restarts {restarts}"))

    // The printer's last line and its exit both come while the run is suspended.
    wait(1s)
    run.signal(:stop)
    wait(5s)
    run.signal(:cont)
    expect run.wait_for_exit(1m) == 1
    (first_start, _) = run.stderr().cut_text("mailroom: starting")
    fault = "mailroom: the letter printer said \"toner low\"\n"
    exit = if code == 0 { "" } else { "mailroom: the letter printer exited with code 1\n" }
    expect first_start == fault + exit
  })
}

type Pages = Int where 1 <= it <= 12
type Month = List<Pages> where it.size <= 8
type SmallTray = Int where 1 <= it <= 12
type Jam = Int where 1 <= it <= 9
type FewRestarts = Int where 0 <= it <= 3

test "matches a simple model of one printer" (
  month: Month,
  limit: SmallTray,
  jam: Jam,
  restarts: FewRestarts,
) with scenarios {
  set_time_limit(120s)

  // Each start jams on its piece with the number `jam`.
  most_sent = jam * (1 + restarts)
  var expected = List<(Text, Int?)>(), sent = 0, tray = 0, room = 0
  for pages in month {
    sheets = pages.ceil_div(2)
    if sheets > limit or sent == most_sent {
      expected.push(("withheld", none))
      continue
    }

    if sheets > room { (tray, room) = (tray + 1, limit) }
    room -= sheets
    sent += 1
    expected.push((if sent % jam == 0 { "uncertain" } else { "confirmed" }, tray))
  }

  names = month.map(pages => "{pages}")
  scene(() => {
    new_job(names.map(name => name[..]))
    result = print(letter: "jam:{jam}", options: "--tray-sheets {limit} --restarts {restarts}")
    expect rows().map(row => (row.status, row.tray)) == expected
    expect paper("letter").size == sent
    expect result.stderr.count("starting") == max(sent.ceil_div(jam) - 1, 0)
  })
}
