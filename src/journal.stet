// The journal's format. Each record is a line, which is synced before the next is written. So a
// crash can tear only the last one, and nothing was done on the strength of that.
part proofs/journal

import codec
import crc
import json { Json }
import ./households { Household }
import ./ledger { Event, Ledger }

// A journal begins with its households, and every later record holds events.
pub data Record { number: Size, households: List<Household> = [], events: List<Event> = [] }

Record is Json {
  is_saved = true
  omits_defaults = true
}

// JSON never has this byte, so a record can be found even if the newline before it is damaged.
const record_start: u8 = 0x1e

// `size` is where the last whole record ends. `is_sealed` says that this record has no events.
pub data Contents {
  ledger: Ledger,
  records: Size,
  size: Size,
  is_sealed: Bool,
  history: ProofOnly<List<Record>>,
}

pub data Damaged { line: Size }

Damaged is Shown {
  fn text(self) -> LogLine {
    "the journal is damaged at line {@line}, so it can't say what was printed"
  }
}

spec fn checksum_of(body: [u8]) -> [u8] {
  claim result.size == 8 and not result.has(' ') and not result.has('\n')
  proof codec.hex_digits_match_bytes(big_endian_bytes(crc.crc32_of(0, body), 4))

  codec.hex_of(big_endian_bytes(crc.crc32_of(0, body), 4))
}

// A line is the start byte, eight digits of checksum, a space and then its body.
spec fn has_body(line: [u8], body: [u8]) -> Bool {
  line == [record_start] + checksum_of(body) + " " + body
}

// `line` leaves out the newline.
spec fn is_line_of(line: [u8], record: Record) -> Bool {
  opaque
  line.size >= 10
    and has_body(line, line[10..])
    and is_utf8(line[10..])
    and json.means(line[10..], record)
}

// The first line of `bytes` is whole, and holds this record.
pub spec fn begins_with(bytes: [u8], record: Record) -> Bool {
  bytes.find('\n') is some(end) and is_line_of(bytes[..end], record)
}

// If `saved` begins with a line for each of these records, numbered from 0, this is where they end.
pub spec fn end_of(saved: [u8], records: [Record]) -> Int? {
  claim if result is some(end) { records.size <= end <= saved.size }

  last = records.last() else return 0
  start = try end_of(saved, records[..records.size - 1])
  if not begins_with(saved[start..], last) or last.number != records.size - 1 { return none }
  start + (try saved[start..].find('\n')) + 1
}

// `saved` has these records, and no other whole line.
pub spec fn has_just(saved: [u8], records: [Record]) -> Bool {
  end_of(saved, records) is some(end) and not saved[end..].has('\n')
}

// The last record has no events, so that losing it would lose nothing.
pub spec fn ends_sealed(records: [Record]) -> Bool {
  records.size <= 1 or records[records.size - 1].events.is_empty()
}

// The ledger that these records lead to, or none if one of their events is refused.
pub spec fn ledger_of(records: [Record]) -> Ledger? {
  claim if result is some(ledger) {
    records.size > 0 and ledger.households == records[0].households
  }

  last = records.last() else return none
  if records.size == 1 { return new_ledger(last.households) }
  (try ledger_of(records[..records.size - 1])).after(last.events)
}

// A recursive spec can only call code whose result is optional.
fn new_ledger(households: [Household]) -> Ledger? { Ledger.new(copy households) }

// `bytes` begins with no record of this number, unless it's `found`.
spec fn is_only_record(bytes: [u8], number: Int, found: Record?) -> Bool {
  every record: Record {
    if begins_with(bytes, record) and record.number == number { found == record }
  }
}

pub fn encode(record: Record) -> Text {
  claim begins_with(result, record) and result.bytes.find('\n') == result.size - 1

  body = json.encode(record)
  "{Char(record_start)}{checksum(body)} {body}\n"
}

fn checksum(body: [u8]) -> Text {
  claim result == checksum_of(body)

  codec.hex(crc.crc32(0, body).be_bytes())
}

// Returns the JSON of a line whose checksum is right.
fn body_of(line: [u8]) -> [u8]? {
  claim (result is not none) == (line.size >= 10 and has_body(line, line[10..]))
  claim if result is some(body) { body == line[10..] }

  (sum, some(body)) = (try line.strip_prefix([record_start])).cut(' ') else return none
  if sum == checksum(body).bytes { body } else { none }
}

// A crash leaves part of one record, or all of it but its newline. It never leaves the start of a
// second one.
fn may_be_torn(rest: [u8]) -> Bool {
  claim if not rest.has('\n') { result }

  not rest.contains(['\n', record_start])
    and not has_whole_record(rest[..rest.find_last('\n') else 0])
}

fn has_whole_record(bytes: [u8]) -> Bool {
  bytes.split('\n').any(line => {
    line.find_last(record_start) is some(start) and body_of(line[start..]) is not none
  })
}

// Leaves out a torn last record. Any other damage is a failure, since it could hide that a piece
// was sent.
pub fn replay(saved: [u8]) -> Contents {
  // It makes nothing up: the ledger is that of the records which the journal begins with.
  claim if succeeds {
    end_of(saved, result.history) == result.size
      and ledger_of(result.history) == result.ledger
      and result.records == result.history.size
      and result.is_sealed == ends_sealed(result.history)
  }

  // It never loses a record that was written whole, whatever bytes come after it.
  claim every written: List<Record> {
    if succeeds and end_of(saved, written) is not none { written.is_prefix_of(result.history) }
  }

  // A journal gives the ledger that wrote it, even if a crash has left part of another line.
  claim every written: List<Record> {
    if has_just(saved, written) and ledger_of(written) is some(wrote) {
      succeeds and result.ledger == wrote
    }
  }

  (first, first_size) = read_record(saved, 0) else {
    proof reading_ends(saved, [], 0)
    fail Damaged { line: 1 }
  }

  proof reading_goes_on(saved, [], 0, first, first_size)
  spec var history: List<Record> = [first]
  var ledger = Ledger.new(first.households), records: Size = 1, size = first_size
  var is_sealed = true
  while read_record(saved[size..], records) is some((record, record_size)) {
    // So far it has read `history`, and the bytes can't be read as anything else.
    invariant end_of(saved, history) == size and is_only_reading(saved, history)
    invariant ledger_of(history) == ledger

    proof reading_goes_on(saved, history, size, record, record_size)
    spec history += [record]
    apply_all(edit ledger, record.events) catch _ {
      proof reading_is_refused(saved, history)
      fail Damaged { line: records + 1 }
    }

    records += 1
    size += record_size
    is_sealed = record.events.is_empty()
  }

  proof reading_ends(saved, history, size)
  if not may_be_torn(saved[size..]) { fail Damaged { line: records + 1 } }
  Contents { ledger, records, size, is_sealed, history: proof_only(history) }
}

fn apply_all(edit ledger: Ledger, events: [Event]) {
  claim succeeds == ((old ledger).after(events) is not none)
  claim if succeeds { (old ledger).after(events) == ledger }

  for at, event in events {
    invariant (old ledger).after(events[..at]) == ledger

    proof event_stays_refused(old ledger, events, at + 1)
    ledger.apply(event)
  }
}

// Returns the record that `bytes` begins with, and its size, if it's whole and has this number.
fn read_record(bytes: [u8], number: Size) -> (Record, Size)? {
  claim if result is some((record, size)) {
    begins_with(bytes, record) and record.number == number and bytes.find('\n') == size - 1
  }

  claim is_only_record(bytes, number, if result is some((record, _)) { record } else { none })

  end = try bytes.find('\n')
  body = try body_of(bytes[..end])
  record = try json.try_decode<Record>(try body.utf8())
  if record.number == number { (record, end + 1) } else { none }
}
