import server/scenarios { read_file, read_file_bytes, run_command, start_command, wait, write_file }
import ./helpers { households_of, new_job, paper, print, print_command, refusal, scene, statuses }
import ./ledger { Placement }
import ./pieces { Extent }

const placement = Placement { tray: 0, extent: Extent { pages: 1, sheets: 1 } }

// H1 is sent in the second line, and the third is the empty record that ends a run.
fn lines() -> List<Text> {
  [
    Record { number: 0, households: households_of("A1,Ann,H1,1 Elm St,10000") },
    Record { number: 1, events: [:tray_started(:letter, 5), :changed(0, :sent(placement))] },
    Record { number: 2 },
  ].map(record => encode(record))
}

test "a record is written as earlier versions wrote it" {
  expect encode(Record { number: 2 }) == "\u{1e}e908fc39 \{\"number\":2}\n"
  expect checksum("") == "00000000"
}

test "a torn last record is left out" {
  all = lines()
  torn = all[1].bytes[..each(0..all[1].size)]
  zeros = List.filled(all[1].size - torn.size - 1, u8(0))
  contents = replay(concat([all[0], torn, if each(false, true) { zeros } else { [] }]))
  expect contents.records == 1 and contents.size == all[0].size
  expect contents.ledger.reprint_list() == [0]
}

test "no damaged byte puts a piece that was sent back on the reprint list" {
  all = lines()
  var saved = all.join("").into_bytes()
  at = each(0..saved.size)
  byte: u8 = each(0, '\n', record_start, saved[at] ^ 1)
  if byte == saved[at] { return }
  saved[at] = byte

  if at < all[0].size + all[1].size {
    expect replay(saved) fails Damaged { .. }
  } else {
    expect replay(saved).ledger.fates == [:uncertain(placement, 0)]
  }
}

test "a damaged line isn't dropped along with a last line that's torn or damaged" {
  all = lines()
  var sent = copy all[1].bytes, last = copy all[2].bytes
  sent[each(0..sent.size - 1)] ^= 1
  last[last.size - 2] ^= 1
  expect replay(concat([all[0], sent, last[..each(1, 5, last.size)]])) fails Damaged { line: 2 }
}

test "a missing, repeated or impossible record is damage" {
  all = lines()
  expect replay("") fails Damaged { line: 1 }
  expect replay(all[0] + all[2]) fails Damaged { line: 2 }
  expect replay(all[0] + all[1] + all[1]) fails Damaged { line: 3 }

  unsent = encode(Record { number: 1, events: [:changed(0, :confirmed)] })
  expect replay(all[0] + unsent) fails Damaged { line: 2 }
}

// Changes one byte of a line of the journal, counting back from 1 for its last line.
fn damage_journal(from_end: Int) {
  var saved = read_file_bytes("job/journal") else panic("there's no journal")
  ends = List.filled_by(saved.size, at => at).filter(at => saved[at] == '\n')
  saved[ends[ends.size - from_end] - 1] ^= 1
  write_file("job/journal", saved)
}

test "damage to the last line loses nothing of a command that ended" with scenarios {
  is_settled = each(false, true)
  scene(() => {
    new_job(["2", "2"])
    _ = print(letter: "hang:2")
    if is_settled { _ = run_command("settle job H2 found") }
    listed = read_file("job/households.csv")

    damage_journal(from_end: 1)
    _ = run_command("report job")
    expect read_file("job/households.csv") == listed
    expect statuses() == if is_settled { "confirmed confirmed" } else { "confirmed uncertain" }
  })
}

test "a piece that was reported as uncertain stays so if the last line is damaged" with scenarios {
  scene(() => {
    new_job(["2"])
    run = start_command(print_command(letter: "hang:1"))
    wait(5s)
    run.signal(:kill)
    _ = run.wait_for_exit(1s)
    expect run_command("report job").stderr == "" and statuses() == "uncertain"

    // Each report has to seal the journal again.
    for _ in 0..2 {
      damage_journal(from_end: 1)
      expect run_command("report job").stderr
        == "mailroom: dropped line 3 of the journal, which was torn or damaged\n"
      expect statuses() == "uncertain"
    }

    _ = print()
    expect paper("letter") == ["H1"]
  })
}

test "a sent piece isn't printed again after a kill and damage to the last line" with scenarios {
  scene(() => {
    new_job(["2"])
    run = start_command(print_command(letter: "hang:1"))
    wait(5s)
    run.signal(:kill)
    _ = run.wait_for_exit(1s)

    damage_journal(from_end: 1)
    _ = print()
    expect paper("letter") == ["H1"] and statuses() == "uncertain"
  })
}

test "a finished job isn't printed again from an older copy of its journal" with scenarios {
  scene(() => {
    new_job(["2", "2"])
    older = read_file("job/journal") else panic("the job has a journal")
    expect print().exit_code == 0

    write_file("job/journal", older)
    result = print()
    expect paper("letter") == ["H1", "H2"] and statuses() == "confirmed confirmed"
    expect result == refusal(
      "the journal has lost lines since the last report, so it can't say what was printed"
    )
  })
}
