// Compares the commands with a plain model, which shares no code with them. Its job has four
// households of one sheet each, and a tray holds two.
import server/scenarios { read_file, run_command }
import ./helpers { new_job, paper, print_command, rows, scene }

type Number = Int where 1 <= it <= 4

type Step =
  | print(jam_at: Number?)
  | find(Number)
  | destroy(Number)
  | scrap(Number)
  | pull(Number)
  | release(Number)
  | mail(Number, Number)

type Steps = List<Step> where it.size <= 16

fn command_for(step: Step) -> Text {
  match step {
    :print(jam_at) => print_command(letter: "jam:{jam_at else 0}", options: "--tray-sheets 2")
    :find(household) => "settle job H{household} found"
    :destroy(household) => "settle job H{household} destroyed"
    :scrap(tray) => "scrap job {tray}"
    :pull(household) => "pull job H{household} moved"
    :release(household) => "release job H{household}"
    :mail(first, second) => "mail job {first} {second}"
  }
}

type Status = withheld | uncertain | confirmed

data Home {
  status: Status = :withheld,
  tray: Int? = none,
  is_pulled: Bool = false,
  is_mailed: Bool = false,
}

data Model { homes: List<Home>, trays: Int = 0, paper: List<Text> = [] }

// Returns false if the step is refused.
fn Model.try_step(edit self, step: Step) -> Bool {
  match step {
    :print(jam_at) => @print(jam_at)
    :find(household) => {
      edit home = @homes[household - 1]
      if home.status is not :uncertain { return false }
      home.status = :confirmed
    }
    :destroy(household) => {
      edit home = @homes[household - 1]
      if home.tray is none or home.is_mailed { return false }
      home = Home { is_pulled: home.is_pulled }
    }
    :scrap(tray) => {
      if not @homes.any(home => home.tray == tray and not home.is_mailed) { return false }
      for edit home in @homes {
        if home.tray == tray { home = Home { is_pulled: home.is_pulled } }
      }
    }
    :pull(household) => {
      if @homes[household - 1].is_mailed { return false }
      @homes[household - 1].is_pulled = true
    }
    :release(household) => {
      if not @homes[household - 1].is_pulled { return false }
      @homes[household - 1].is_pulled = false
    }
    :mail(first, second) => {
      if not @is_ready(first) or not @is_ready(second) { return false }
      for edit home in @homes {
        if home.tray == first or home.tray == second { home.is_mailed = true }
      }
    }
  }

  true
}

fn Model.print(edit self, jam_at: Number?) {
  var sent = 0
  for at in 0..@homes.size {
    if @homes[at].status is not :withheld or @homes[at].is_pulled { continue }
    if sent % 2 == 0 { @trays += 1 }
    sent += 1
    @paper.push("H{at + 1}")
    is_jammed = jam_at is some(piece) and piece == sent
    @homes[at] = Home { status: if is_jammed { :uncertain } else { :confirmed }, tray: @trays }
    if is_jammed { return }
  }
}

fn Model.is_ready(self, tray: Int) -> Bool {
  inside = @homes.filter(home => home.tray == tray)
  not inside.is_empty() and inside.all(home => home.status is :confirmed and not home.is_pulled)
}

fn Model.exit_code(self) -> Int {
  is_done =
    @homes.all(home => (home.status, home.is_pulled) is (:confirmed, false) | (:withheld, true))
  if is_done { 0 } else { 1 }
}

fn Model.check_reports(self) {
  expect paper("letter") == @paper
  expect rows("reprint.csv").size == @homes.count(home => home.tray is none and not home.is_pulled)
  for at, row in rows() {
    home = @homes[at]
    expect row.status == home.status.name and row.tray == home.tray
    expect (row.note == "pulled: moved") == home.is_pulled
      and (row.note == "mailed") == home.is_mailed
  }

  for tray in 1..=@trays {
    has_left = @homes.any(home => home.tray == tray and home.is_mailed)
    expect read_file("job/mailed.csv")?.contains("\n{tray},") == has_left
    tickets = read_file("job/tickets.txt") else panic("there are no tickets")
    says_ready = tickets.split_text("\u{c}\n")
      .any(ticket => ticket.starts_with("TRAY {tray}:") and ticket.contains("READY TO MAIL"))
    expect says_ready == (@is_ready(tray) and not has_left)
  }
}

test "the commands agree with a plain model" (first_jam: Number?, steps: Steps) with scenarios {
  set_time_limit(120s)
  scene(() => {
    new_job(["1", "1", "1", "1"])
    var model = Model { homes: List.filled(4, Home {}) }
    for step in [Step.print(first_jam)] + steps {
      result = run_command(command_for(step))
      if model.try_step(step) {
        expect result.exit_code == model.exit_code()
      } else {
        expect result.exit_code == 2 and result.stdout.is_empty()
      }

      model.check_reports()
    }
  })
}
