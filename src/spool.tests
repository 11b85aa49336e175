import file_details
import system { FakeDisk }
import server/scenarios { main_host, read_file, run_command, start_command, wait, write_file }
import ./helpers {
  create_job, new_job, paper, piece_of, print, print_command, rows, scene, statuses,
}
import ./job { Job }

fn new_spool() -> Spool { Spool.create(SpoolSite.reclaim("spool", households: 2)) }

test "a piece's file can't stand in for another's"
    with Fs, Disk, FileInfo, FileControl = FakeDisk.new() {
  spool = new_spool()
  first = spool.put(0, piece_of("H1", sheets: 1))
  second = spool.put(1, piece_of("H2", sheets: 1))
  expect spool.get(first) == piece_of("H1", sheets: 1).sides

  io.rename("spool/0", "spool/1")
  expect spool.get(first) fails io.Error { reason: :missing, .. }
  expect spool.get(second) fails error.Error { .. }
}

test "only the user can read the spool, even if an open one was left"
    with Fs, Disk, FileInfo, FileControl = FakeDisk.new() {
  if each(false, true) { file_details.make_folder("spool", 0o777) }
  _ = new_spool()
  expect file_details.metadata("spool", follow: false)?.mode == 0o700
}

test "a disk that's mounted at the spool stays, and is refused"
    with Fs, Disk, FileInfo, FileControl = FakeDisk.new() {
  io.make_folders("spool")
  Fs.remove.answer_next(:failed(:busy))  // Linux answers this for a mount point.
  site = SpoolSite.reclaim("spool", households: 1)
  expect Spool.create(site) fails error.Error { .. }
}

test "whenever the power fails as a piece is saved, the spool can be cleared"
    with Fs, Disk, FileInfo, FileControl = FakeDisk.new() {
  spool = new_spool()
  Disk.power_loss_after = each(0..6)
  _ = spool.put(0, piece_of("H1", sheets: 1)).id catch _ { "H1" }
  Disk.restart(each(0..10))
  _ = SpoolSite.reclaim("spool", households: 1)
  expect not io.exists("spool")
}

// Names in the spool of a job of two households. A run of any version could leave the first three.
table Name    | text: Str                         | is_ours: Bool {
  first       | "0"                               | true
  last        | "1"                               | true
  half_saved  | ".1.af63ac4c86019afc.saving~"     | true
  beyond      | "2"                               | false
  year        | "2027"                            | false
  padded      | "01"                              | false
  signed      | "+1"                              | false
  negative    | "-1"                              | false
  notes       | "notes.txt"                       | false
  numbered    | "1.txt"                           | false
  hidden      | ".1"                              | false
  swap_file   | ".1.txt.swp"                      | false
  others_save | ".1.txt.af63ac4c86019afc.saving~" | false
  save_beyond | ".2.af63ac4c86019afc.saving~"     | false
}

type Kind = file | empty_folder | folder | link | pipe

fn put(path: Path, kind: Kind) {
  match kind {
    :file => io.open_to_write(path).add("text")
    :empty_folder => io.make_folders(path)
    :folder => {
      io.make_folders(path)
      io.save("{path}/0", "text")
    }
    :link => file_details.make_symlink("/here/elsewhere", path)
    :pipe => file_details.make_pipe(path, 0o600)
  }
}

fn everything() -> List<(Text, system.FileKind, Int)> {
  entries = io.walk(".", _ => true)
  entries
    .filter(entry => entry.name != "job/spool" or entry.stat.kind is not :folder)
    .map(entry => (entry.name, entry.stat.kind, entry.stat.inode))
}

test "opening a job removes a killed run's statements, and nothing else" (things: Map<Name, Kind>)
    with Fs, Disk, FileInfo, FileControl = FakeDisk.new() {
  create_job(households: 2)
  put("elsewhere", :folder)
  io.make_folders("job/spool")
  is_ours = things.map((name, kind) => name.is_ours and kind is :file)
  for name, kind in things {
    if not (name.is_ours and kind is :file) { put("job/spool/{name.text}", kind) }
  }

  users = everything()
  for name, kind in things {
    if name.is_ours and kind is :file { put("job/spool/{name.text}", kind) }
  }

  _ = Job.open("job")
  Disk.restart(0)
  expect everything() == users
  expect io.exists("job/spool") == is_ours.has(false)
}

test "a spool that isn't a folder that we can read is left alone"
    with Fs, Disk, FileInfo, FileControl = FakeDisk.new() {
  create_job(households: 1)
  put("elsewhere", :folder)
  kind: Kind = each(:file, :link, :pipe, :folder)
  put("job/spool", kind)
  before = everything()
  if kind is :folder { file_details.chmod("job/spool", 0) }

  _ = Job.open("job")
  if kind is :folder { file_details.chmod("job/spool", 0o700) }
  expect everything() == before
}

test "a piece that's changed in the spool is withheld, and the rest go on" with scenarios {
  scene(() => {
    new_job(["12", "2", "2"])
    run = start_command(print_command())
    wait(3s)
    write_file("job/spool/1", read_file("job/spool/2") else panic("it's been rendered"))
    expect run.wait_for_exit(1m) == 1
    expect statuses() == "confirmed withheld confirmed" and paper("letter") == ["H1", "H3"]
  })
}

test "a file that's put in the spool during a run is kept, and stops the next run" with scenarios {
  is_killed = each(false, true)
  scene(() => {
    new_job(["12", "2"])
    run = start_command(print_command())
    wait(3s)
    write_file("job/spool/notes.txt", "Keep this.")
    if is_killed { run.signal(:kill) }
    expect run.wait_for_exit(1m) == if is_killed { 137 } else { 0 }

    expect run_command("report job").exit_code == if is_killed { 1 } else { 0 }
    expect read_file("job/spool/0") is none and read_file("job/spool/1") is none
    listed = statuses()
    result = print()
    expect result.exit_code == 2 and result.stdout == "" and result.stderr.contains("job/spool")
    expect statuses() == listed and read_file("job/spool/notes.txt") == "Keep this."
  })
}

test "report works after the spool has filled the disk" with scenarios {
  scene(() => {
    // As in a real month, the reports are larger than a piece, and smaller than the spool.
    new_job(List.filled(10, "40"))
    main_host().edit_disk(disk => { disk.free_bytes = 2000 })
    expect print(options: "--jobs 1").exit_code == 2
    expect run_command("report job").stderr == ""
    expect rows("reprint.csv").size == 10
  })
}

test "wherever the disk fills, the spool never keeps the reports from being written"
    with scenarios {
  set_time_limit(120s)
  room = 1000 * each(2..=24)
  scene(() => {
    new_job(List.filled(10, "40"))
    main_host().edit_disk(disk => { disk.free_bytes = room })
    result = print(options: "--jobs 1")

    // Only the spool itself, or the journal while it's needed, may run out of room.
    expect result.exit_code != 2
      or result.stderr.contains("job/spool/")
      or result.stderr.contains("job/journal")

    // Another program takes whatever room a failed run has left.
    if result.exit_code == 2 {
      main_host().edit_disk(disk => { disk.free_bytes = 0 })
    }

    expect run_command("report job").stderr == "" and rows().size == 10
  })
}
