import ./helpers { households_of }
import ./ledger { Placement }
import ./pieces { Extent }

const placement = Placement { tray: 0, extent: Extent { pages: 1, sheets: 1 } }

// H1 is sent in the second line, and the third is the empty record that ends a run.
fn lines() -> List<Text> {
  [
    Record { number: 0, households: households_of("A1,Ann,H1,1 Elm St,10000") },
    Record { number: 1, events: [:tray_started(:letter, 5), :changed(0, :sent(placement))] },
    Record { number: 2 },
  ].map(record => encode(record))
}

test "a record is written as earlier versions wrote it" {
  expect encode(Record { number: 2 }) == "\u{1e}e908fc39 \{\"number\":2}\n"
  expect checksum("") == "00000000"
}

test "a torn last record is left out" {
  all = lines()
  torn = all[1].bytes[..each(0..all[1].size)]
  zeros = List.filled(all[1].size - torn.size - 1, u8(0))
  contents = replay(concat([all[0], torn, if each(false, true) { zeros } else { [] }]))
  expect contents.records == 1 and contents.size == all[0].size
  expect contents.ledger.reprint_list() == [0]
}

test "no damaged byte puts a piece that was sent back on the reprint list" {
  all = lines()
  var saved = all.join("").into_bytes()
  at = each(0..saved.size)
  byte: u8 = each(0, '\n', record_start, saved[at] ^ 1)
  if byte == saved[at] { return }
  saved[at] = byte

  if at < all[0].size + all[1].size {
    expect replay(saved) fails Damaged { .. }
  } else {
    expect replay(saved).ledger.fates == [:uncertain(placement, 0)]
  }
}

test "a damaged line isn't dropped along with a last line that's torn or damaged" {
  all = lines()
  var sent = copy all[1].bytes, last = copy all[2].bytes
  sent[each(0..sent.size - 1)] ^= 1
  last[last.size - 2] ^= 1
  expect replay(concat([all[0], sent, last[..each(1, 5, last.size)]])) fails Damaged { line: 2 }
}

test "a missing, repeated or impossible record is damage" {
  all = lines()
  expect replay("") fails Damaged { line: 1 }
  expect replay(all[0] + all[2]) fails Damaged { line: 2 }
  expect replay(all[0] + all[1] + all[1]) fails Damaged { line: 3 }

  unsent = encode(Record { number: 1, events: [:changed(0, :confirmed)] })
  expect replay(all[0] + unsent) fails Damaged { line: 2 }
}
