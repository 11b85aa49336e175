// These tests run the real main on a simulated machine.
import tasks
import server/scenarios { CommandResult, main_host, power_loss, read_file, run_command, write_file }
import ./helpers { header, new_job, notes, paper, print, refusal, rows, scene, statuses }

test "made-up customers are valid, and a seed repeats them" with scenarios {
  scenarios.run(main, autostart: false, () => {
    file = run_command("demo-customers --households 30").stdout
    expect households.group(households.parse_customers(file)).size == 30
    expect run_command("demo-customers --households 30").stdout == file
    expect run_command("demo-customers --households 30 --seed 2").stdout != file
  })
}

test "a job is never started over" with scenarios {
  scenarios.run(main, autostart: false, () => {
    expect run_command("new job -", input: "{header}A1,Ann,H1,1 Elm St,10000") == CommandResult {}
    expect run_command("new job -", input: header)
      == refusal(`"job" already has a file named journal`)
    expect run_command("report job").exit_code == 1
    expect read_file("job/reprint.csv")
        ?.ends_with("note\nH1,10000,A1,withheld,,,,,not rendered yet\n")
      == true
  })
}

test "a bad customer file starts no job" with scenarios {
  scenarios.run(main, autostart: false, () => {
    expect run_command("new job -", input: "{header}A1,Ann,H1,1 Elm,10000\nA2,Bo,H1,2 Elm,10000")
      == refusal("household H1 has two addresses")
    lines = "A1,Ann,H1,1 Elm St,02101\nA2,Bo,H2,2 Elm St,02102\nA3,Cy,H1,1 Elm St,02101-0001\n"
    write_file("customers.csv", "{header}{lines}")
    expect run_command("new job customers.csv") == refusal("household H1 has two addresses")
    expect run_command("new job -", input: "{header}A1,Ann,H1,1 Elm,2134")
      == refusal("zip: must look like 02134 or 02134-1001, on line 2")
    expect run_command("new job -", input: [0xff]) == refusal("the customer file isn't UTF-8")
    expect run_command("new job -", input: "").exit_code == 2
    expect run_command("report job") == refusal("there's no job in job")
  })
}

test "a second line of the address is refused, and not dropped" with scenarios {
  scenarios.run(main, autostart: false, () => {
    file = """
      account,name,household,address,address2,zip
      A1,Ann,H1,1 Elm St,Apt 1,02101
      A2,Bob,H1,1 Elm St,Apt 2,02101
      """
    expect run_command("new job -", input: file)
      == refusal("the customer file has an extra column, address2")
    main_host().edit_disk(disk => { expect disk.files.is_empty() and not disk.is_folder("job") })
  })
}

test "an uncertain piece that's found is confirmed" with scenarios {
  scene(() => {
    new_job(["2", "2"])
    _ = print(letter: "jam:2")
    expect run_command("settle job H1 found") == refusal("household H1 isn't uncertain")
    expect run_command("settle job H9 found") == refusal("the job has no household H9")
    expect run_command("settle job H2 found").exit_code == 0
    expect read_file("job/tickets.txt")?.contains("2 of 500 sheets\nREADY TO MAIL") == true
    expect print().exit_code == 0 and paper("letter") == ["H1", "H2"]
  })
}

test "an uncertain piece that's destroyed leaves its tray, and is printed again" with scenarios {
  scene(() => {
    new_job(["2", "5"])
    _ = print(letter: "jam:2")
    expect run_command("settle job H2 destroyed").exit_code == 1
    expect statuses() == "confirmed withheld"
    expect read_file("job/tickets.txt")?.contains("H2") == false
    expect run_command("settle job H2 destroyed") == refusal("household H2 isn't uncertain")

    result = print()
    expect result.exit_code == 0 and paper("letter") == ["H1", "H2", "H2"]
    expect result.stdout.ends_with("Destroyed besides: 1 piece, of 5 pages.\n")
  })
}

test "a confirmed piece that's destroyed is printed again, into a new tray" with scenarios {
  scene(() => {
    new_job(["2", "5"])
    expect print().exit_code == 0
    result = run_command("settle job H2 destroyed")
    expect result.exit_code == 1 and statuses() == "confirmed withheld"
    expect result.stdout.ends_with("Destroyed besides: 1 piece, of 5 pages.\n")
    expect read_file("job/tickets.txt")?.contains("1 piece, 1 of 500 sheets\nREADY") == true

    expect print().exit_code == 0 and paper("letter") == ["H1", "H2", "H2"]
    expect rows().filter_map(row => row.tray) == [1, 2]
  })
}

test "the largest window is as good as none" with scenarios {
  scene(() => {
    new_job(["2"])
    expect print(options: "--window {Int.max_value()}").exit_code == 0
  })
}

test "every count that print accepts works, up to the largest" with scenarios {
  option: Str = each("tray-sheets", "jobs", "window", "restarts", "max-statement-bytes")
  count = each(100, 1 << 32, (1 << 56) + 1, Int.max_value())
  scene(() => {
    new_job(["2", "2"])
    expect print(options: "--{option} {count}").exit_code == 0
  })
}

test "a count of restarts has to be a whole number from 0 up" with scenarios {
  count: Str = each("-1", "1.5", "two")
  scene(() => {
    new_job(["2"])
    before = job_files()
    result = print(options: "--restarts {count}")
    expect result.exit_code == 2 and result.stdout == "" and result.stderr.contains("--restarts")
    expect job_files() == before
  })
}

// The command has to say why, and leave every file of the job as it was.
fn expect_refusal(command: Str, message: Str) {
  before = job_files()
  expect run_command(command) == refusal(message)
  expect job_files() == before
}

fn job_files() -> List<Text?> {
  job.Entry.all.map(entry => read_file("job/{entry.file_name}"))
}

test "a scrapped tray's pieces are all printed again, and its number isn't reused" with scenarios {
  scene(() => {
    new_job(["2", "2", "1", "2"])
    _ = print(letter: "jam:4", options: "--tray-sheets 2")
    expect statuses() == "confirmed confirmed confirmed uncertain"

    result = run_command("scrap job 2")
    expect result.exit_code == 1 and statuses() == "confirmed confirmed withheld withheld"
    expect result.stdout.ends_with("Destroyed besides: 2 pieces, of 3 pages.\n")
    expect read_file("job/tickets.txt")?.contains("TRAY 2") == false
    expect_refusal("scrap job 2", "tray 2 is empty")

    expect print().exit_code == 0 and paper("letter") == ["H1", "H2", "H3", "H4", "H3", "H4"]
    expect rows().filter_map(row => row.tray) == [1, 1, 3, 3]
  })
}

test "an unknown tray is refused" with scenarios {
  scene(() => {
    new_job(["2"])
    _ = print()
    for number in ["0", "2", "-1", "H1", "-9223372036854775808", "99999999999999999999"] {
      expect_refusal("scrap job {number}", "the job has no tray {number}")
    }
  })
}

test "a pulled household is neither rendered nor printed until it's released" with scenarios {
  scene(() => {
    new_job(["2", "2"])
    expect run_command("pull job H1 moved").exit_code == 1
    expect rows("reprint.csv").map(row => row.household) == ["H2"]

    expect print().exit_code == 0 and paper("letter") == ["H2"]
    expect notes() == ["pulled: moved", ""] and rows()[0].pages is none

    expect run_command("release job H1").exit_code == 1 and notes() == ["not rendered yet", ""]
    expect print().exit_code == 0 and paper("letter") == ["H2", "H1"]
  })
}

test "pulling again replaces the reason, and one release undoes it all" with scenarios {
  scene(() => {
    new_job(["2"])
    printed = print()
    ticket = read_file("job/tickets.txt")
    _ = run_command("pull job H1 moved")
    result = run_command("pull job H1 --déménagé--")
    expect result.exit_code == 1 and statuses() == "confirmed"
    expect result.stdout.ends_with("Pulled: 1 household.\nPull H1 from tray 1: --déménagé--.\n")

    expect run_command("release job H1") == printed
    expect read_file("job/tickets.txt") == ticket and notes() == [""]
    expect_refusal("release job H1", "household H1 isn't pulled")
  })
}

test "a household stays pulled when its piece is settled or scrapped" with scenarios {
  command: Str = each("settle job H1 found", "settle job H1 destroyed", "scrap job 1")
  scene(() => {
    new_job(["2"])
    _ = print(letter: "jam:1")
    expect run_command("pull job H1 moved").exit_code == 1
    expect run_command(command).exit_code == if command.ends_with("found") { 1 } else { 0 }
    _ = print()
    expect notes() == ["pulled: moved"] and paper("letter") == ["H1"]
  })
}

test "a pull needs a known household, and a reason with no control character" with scenarios {
  scene(() => {
    new_job(["2"])
    _ = print()
    expect_refusal("pull job H2 moved", "the job has no household H2")
    expect_refusal("release job H2", "the job has no household H2")
    for reason in ["", "a\nREADY TO MAIL", "a\tb", "\u{c}", "\u{7f}", "a\u{85}"] {
      expect_refusal(
        "pull job H1 '{reason}'",
        "a reason can't be empty, or have a control character",
      )
    }
  })
}

const mailed_heading = "tray,envelope,first_zip,last_zip,pieces,sheets\n"

test "mailed trays are listed once each, in order, with what they held" with scenarios {
  scene(() => {
    new_job(["2", "3", "5", "14"])
    _ = run_command("pull job H4 later")
    _ = print()
    _ = run_command("release job H4")
    _ = print()
    _ = run_command("settle job H1 destroyed")
    expect read_file("job/mailed.csv") == mailed_heading

    expect run_command("mail job 2").stdout.ends_with("Mailed: 1 tray, 1 piece.\n")
    result = run_command("mail job 1 2 1")
    expect result.exit_code == 1 and result.stdout.ends_with("Mailed: 2 trays, 3 pieces.\n")
    expect read_file("job/mailed.csv")
      == "{mailed_heading}1,letter,10001,10002,2,5\n2,flat,10003,10003,1,7\n"
    expect notes() == ["destroyed", "mailed", "mailed", "mailed"]
    expect read_file("job/tickets.txt") == ""
    expect run_command("mail job 2") == result
  })
}

test "no tray is mailed unless all that are named are ready" with scenarios {
  scene(() => {
    new_job(["2", "2", "2", "2"])
    _ = print(letter: "jam:4", options: "--tray-sheets 1")
    _ = run_command("pull job H2 moved")
    _ = run_command("scrap job 3")
    expect_refusal("mail job 1 2 3 4 5", "tray 2 isn't ready to mail (HOLD: 1 to pull)")
    expect_refusal("mail job 1 3 2", "tray 3 is empty")
    expect_refusal("mail job 1 4 2", "tray 4 isn't ready to mail (HOLD: 1 uncertain)")
    expect_refusal("mail job 1 5 2", "the job has no tray 5")
    expect run_command("mail job").exit_code == 2
  })
}

test "nothing that's mailed can be pulled, destroyed or scrapped" with scenarios {
  scene(() => {
    new_job(["2"])
    _ = print()
    expect run_command("mail job 1").exit_code == 0
    expect_refusal("pull job H1 moved", "household H1 has been mailed, in tray 1")
    expect_refusal("settle job H1 destroyed", "household H1 has been mailed, in tray 1")
    expect_refusal("scrap job 1", "tray 1 has been mailed")
    expect print().exit_code == 0 and paper("letter") == ["H1"]
  })
}

test "a job from before pulls and mailing opens, with nothing pulled or mailed" with scenarios {
  lines = [
    `fe2e43e9 {"number":0,"households":[{"id":"H1","address":"1 Elm St","zip":"10000","members":[{"account":"A1","name":"Ann","household":"H1","address":"1 Elm St","zip":"10000"}]}]}`,
    `43646fd0 {"number":1,"events":[{"changed":[0,{"withheld":["not sent to its printer",{"pages":1,"sheets":1}]}]},{"tray_started":["letter",500]},{"changed":[0,{"sent":{"tray":0,"extent":{"pages":1,"sheets":1}}}]}]}`,
    `e908fc39 {"number":2}`,
    `b637f817 {"number":3,"events":[{"changed":[0,{"sheets_reported":1}]},{"changed":[0,"confirmed"]}]}`,
    `bf525bbf {"number":4}`,
  ]
  scene(() => {
    write_file("job/journal", lines.map(line => "\u{1e}{line}\n").join(""))
    result = run_command("report job")
    expect result.exit_code == 0 and result.stdout.lines().size == 5
    expect notes() == [""] and read_file("job/mailed.csv") == mailed_heading
    expect run_command("mail job 1").stdout == "{result.stdout}Mailed: 1 tray, 1 piece.\n"
  })
}

// Each command, and the rows of households.csv that it changes. It's given a job in which H1 to H3
// are confirmed, in trays 1 and 2, H4 is pulled, and H5 is uncertain.
table Order | line: Str                 | changed: List<Size> | status: Str | note: Str {
  find      | "settle job H5 found"     | [4]                 | "confirmed" | ""
  destroy   | "settle job H5 destroyed" | [4]                 | "withheld"  | "destroyed"
  scrap     | "scrap job 1"             | [0, 1]              | "withheld"  | "destroyed"
  pull      | "pull job H1 fraud"       | [0]                 | "confirmed" | "pulled: fraud"
  release   | "release job H4"          | [3]                 | "withheld"  | "not rendered yet"
  mail      | "mail job 1 2"            | [0, 1, 2]           | "confirmed" | "mailed"
}

const report_files: List<Text> = [
  "job/households.csv", "job/reprint.csv", "job/tickets.txt", "job/mailed.csv",
]

fn standings() -> List<(Text, Text)> { rows().map(row => (row.status, row.note)) }

test "whatever fails, a person's command takes effect whole or not at all" with scenarios {
  set_time_limit(120s)
  order = each(Order.all)

  // The commands all save in one way, so it's enough to try one without a power cut afterward.
  loses_power = order is not :destroy or each(false, true)
  scene(() => {
    new_job(["1", "1", "1", "1", "3"])
    _ = run_command("pull job H4 moved")
    _ = print(letter: "jam:4", options: "--tray-sheets 2")
    expect statuses() == "confirmed confirmed confirmed withheld uncertain"
    expect notes() == ["", "", "", "pulled: moved", "the printer reported 1 of 2 sheets"]
    before = standings()
    var after = copy before
    for at in order.changed { after[at] = (order.status, order.note) }

    result = simulate(() => run_command(order.line))
    if loses_power { power_loss() }
    left = report_files.map(path => read_file(path))

    exit_code = run_command("report job").exit_code
    expect standings() == after or (standings() == before and result.stdout.is_empty())
    expect exit_code == if order is :find and standings() == after { 0 } else { 1 }

    // No report that it left was stale.
    for at, path in report_files { expect left[at] is none or left[at] == read_file(path) }
  })
}

test "a tray isn't both mailed and pulled from or scrapped, by commands at once" with scenarios {
  set_time_limit(120s)
  commands = ["mail job 1", "pull job H1 moved", "scrap job 1"]
  scene(() => {
    new_job(["1"])
    _ = print()
    results = simulate(only: [], () => tasks.map_index(3, at => run_command(commands[at])))
    [mailed, pulled, scrapped] =
      results.map(result => result.exit_code != 2) else panic("there are three commands")
    expect mailed != (pulled or scrapped)

    _ = run_command("report job")
    expect statuses() == if scrapped { "withheld" } else { "confirmed" }
    expect notes()[0]
      == if mailed { "mailed" } else if pulled { "pulled: moved" } else { "destroyed" }
  })
}
