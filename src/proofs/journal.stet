// Lemmas about the journal. They show that it can be read in only one way, so the records that
// `replay` finds are the ones that were written.
part of journal

// Any records that `saved` begins with are these, as far as both lists go.
spec fn is_only_reading(saved: [u8], history: [Record]) -> Bool {
  opaque
  every written: List<Record> {
    if end_of(saved, written) is not none {
      written.is_prefix_of(history) or history.is_prefix_of(written)
    }
  }
}

proof fn reading_goes_on(
  saved: [u8],
  history: [Record],
  size: Int,
  record: Record,
  record_size: Int,
) {
  require end_of(saved, history) == size, is_only_reading(saved, history)
  require begins_with(saved[size..], record), record.number == history.size
  require saved[size..].find('\n') == record_size - 1
  require is_only_record(saved[size..], history.size, record)
  claim end_of(saved, history + [record]) == size + record_size
  claim is_only_reading(saved, history + [record])

  prove every written: List<Record> {
    if end_of(saved, written) is not none and written.size > history.size {
      (history + [record]).is_prefix_of(written)
    }
  } by {
    next_is_read(saved, written, history.size)
  }
}

proof fn reading_ends(saved: [u8], history: [Record], size: Int) {
  require end_of(saved, history) == size, is_only_reading(saved, history)
  require is_only_record(saved[size..], history.size, none)
  claim every written: List<Record> {
    if end_of(saved, written) is not none { written.is_prefix_of(history) }
  }

  claim every written: List<Record> {
    if has_just(saved, written) { written == history }
  } by {
    if written.size < history.size { next_is_read(saved, history, written.size) }
  }
}

proof fn reading_is_refused(saved: [u8], history: [Record]) {
  require end_of(saved, history) is not none, is_only_reading(saved, history)
  require history.size > 0, ledger_of(history) is none
  claim every written: List<Record> {
    if has_just(saved, written) { ledger_of(written) is none }
  } by {
    if written.size < history.size {
      prove history[..written.size] == written
      next_is_read(saved, history, written.size)
    } else {
      prove written[..history.size] == history
    }
  }
}

proof fn next_is_read(saved: [u8], records: [Record], at: Int) {
  require 0 <= at < records.size, end_of(saved, records) is not none
  claim end_of(saved, records[..at]) is some(start)
    and begins_with(saved[start..], records[at])
    and records[at].number == at

  if at < records.size - 1 { next_is_read(saved, records[..records.size - 1], at) }
}

proof fn event_stays_refused(ledger: Ledger, events: [Event], count: Int) {
  require 0 <= count <= events.size
  claim if ledger.after(events[..count]) is none { ledger.after(events) is none }

  if count < events.size {
    event_stays_refused(ledger, events[..events.size - 1], count)
  }
}

pub proof fn later_bytes_are_ignored(saved: [u8], later: [u8], records: [Record]) {
  claim if end_of(saved, records) is some(end) { end_of(saved + later, records) == end }
  claim if end_of(saved + later, records) is some(end) and end <= saved.size {
    end_of(saved, records) == end
  }

  if records.size > 0 {
    later_bytes_are_ignored(saved, later, records[..records.size - 1])
  }
}

pub proof fn line_is_added(saved: [u8], records: [Record], line: [u8], record: Record) {
  require end_of(saved, records) == saved.size, record.number == records.size
  require begins_with(line, record), line.find('\n') == line.size - 1
  claim end_of(saved + line, records + [record]) == saved.size + line.size

  later_bytes_are_ignored(saved, line, records)
}
