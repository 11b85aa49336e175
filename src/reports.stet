// What the operator reads. All of it is worked out from the ledger, and none is read back.
import csv
import system
import ./households { Zip }
import ./ledger { Fate, Hold, Ledger, reason_is_one_line }
import ./pieces { Extent, envelope_for }
import ./trays { Slot, Tray }

type Status = confirmed | withheld | uncertain

fn status_of(fate: Fate) -> Status {
  match fate {
    :confirmed(_) => :confirmed
    :withheld(_, _) => :withheld
    :uncertain(_, _) => :uncertain
  }
}

// This is none if the household has no whole rendering.
fn extent_of(fate: Fate) -> Extent? {
  match fate {
    :withheld(_, rendered) => rendered
    :uncertain(placement, _) | :confirmed(placement) => placement.extent
  }
}

fn note_on(fate: Fate) -> Text {
  match fate {
    :confirmed(_) => ""
    :withheld(reason, _) => reason
    :uncertain(placement, reported) =>
      "the printer reported {reported} of {placement.extent.sheets.with_noun("sheet", "sheets")}"
  }
}

// Read as CSV, the text has a heading and then a row for each of these households, in order, with
// its id and its status.
spec fn lists(text: [u8], ledger: Ledger, listed: [Int]) -> Bool {
  rows = csv.table_of(text, ',')
  csv.is_table(text, ',', system.no_limit)
    and rows.size == listed.size + 1
    and reads_as(rows[0], "household", "status")
    and every row, at in listed {
      0 <= at < ledger.fates.size
        and reads_as(rows[row + 1], ledger.households[at].id, word_for(ledger.fates[at]))
    }
}

spec fn reads_as(cells: [List<u8>], id: Str, status: Str) -> Bool {
  cells.size == 9
    and csv.reads_back_as(cells[0], id, true)
    and csv.reads_back_as(cells[3], status, true)
}

spec fn word_for(fate: Fate) -> Str {
  match fate {
    :confirmed(_) => "confirmed"
    :withheld(_, _) => "withheld"
    :uncertain(_, _) => "uncertain"
  }
}

pub fn household_list(ledger: Ledger) -> Text {
  claim lists(result, ledger, range_list(0, ledger.households.size))

  as_csv(ledger, List.filled_by(ledger.households.size, household => Size(household)))
}

pub fn reprint_list(ledger: Ledger) -> Text {
  claim lists(
    result,
    ledger,
    range_list(0, ledger.fates.size)
      .filter(at => ledger.fates[at] is :withheld(_, _) and ledger.pulls[at] is none),
  )

  as_csv(ledger, ledger.reprint_list())
}

fn as_csv(ledger: Ledger, listed: [Size]) -> Text {
  claim lists(result, ledger, listed.map(at => Int(at)))

  var rows = csv.Writer.for_people(',', line_ending: :lf)
  heading: List<Text> = [
    "household", "zip", "accounts", "status", "tray", "envelope", "pages", "sheets", "note",
  ]
  spec var table: List<List<Text>> = [heading]
  rows.write_row(heading)
  proof csv.written_table_grows(rows.pending_text(), "", table, 0, rows)
  for done, at in listed {
    // The text so far reads back as `table`, which has the heading and the rows that are done.
    invariant csv.is_written_table(rows.pending_text(), table, ',', true)
    invariant table.size == done + 1 and table[0] == heading
    invariant every row, earlier in listed[..done] {
      earlier < ledger.fates.size
        and table[row + 1][0] == ledger.households[earlier].id
        and table[row + 1][3] == word_for(ledger.fates[earlier])
    }

    cells = row_for(ledger, at)
    spec before = rows.pending_text()
    rows.write_row(cells)
    prove (table + [cells])[..done + 1] == table
    spec table += [cells]
    proof csv.written_table_grows(rows.pending_text(), before, table, done + 1, rows)
  }

  proof csv.written_table_reads_back(rows.pending_text(), table, ',', true)
  rows.take_text()
}

fn row_for(ledger: Ledger, at: Size) -> List<Text> {
  claim result.size == 9
    and result[0] == ledger.households[at].id
    and result[3] == word_for(ledger.fates[at])

  household = ledger.households[at]
  fate = ledger.fates[at]
  extent = extent_of(fate)
  [
    household.id,
    household.zip,
    household.members.map(member => member.account).join(" "),
    status_of(fate).name,
    fate.placement().map(placement => "{trays.number(placement.tray)}") else "",
    extent.map(known => "{envelope_for(known.sheets)}") else "",
    extent.map(known => "{known.pages}") else "",
    extent.map(known => "{known.sheets}") else "",
    household_note(ledger, at),
  ]
}

fn household_note(ledger: Ledger, at: Size) -> Text {
  if ledger.pulls[at] is some(reason) { return "pulled: {reason}" }
  if ledger.mailed_in(at) is not none { "mailed" } else { note_on(ledger.fates[at]) }
}

// None of these cells can need quotes.
pub fn mailed_list(ledger: Ledger) -> Text {
  var text = "tray,envelope,first_zip,last_zip,pieces,sheets\n"
  for at, tray in ledger.trays {
    if not tray.is_mailed { continue }
    (first, last) = zip_range(ledger, tray)
    text.add("{trays.number(at)},{tray.envelope},{first},{last},{tray.slots.size},{tray.sheets}\n")
  }

  text
}

fn zip_range(ledger: Ledger, tray: Tray) -> (Zip, Zip) {
  first = ledger.households[tray.slots[0].household]
  last = ledger.households[tray.slots[tray.slots.size - 1].household]
  (first.zip, last.zip)
}

pub fn tickets(ledger: Ledger) -> Text {
  // Each tray's ticket is there once, in the order of their numbers.
  claim result == range_list(0, ledger.trays.size).flat_map(at => ticket(ledger, Size(at)).bytes)

  var text = ""
  for at, _ in ledger.trays { text.add(ticket(ledger, at)) }
  text
}

// An empty or mailed tray has no ticket. Any other ends with a form feed, to get a page of its own.
fn ticket(ledger: Ledger, at: Size) -> Text {
  require at < ledger.trays.size

  // It has the line READY TO MAIL just if the tray is ready, and hasn't left.
  claim result.bytes.parts('\n').has("READY TO MAIL")
    == (ledger.is_ready(at) and not ledger.trays[at].is_mailed)
  claim ledger.trays[at].is_mailed
    or ledger.trays[at].slots.is_empty()
    or result.bytes.starts_with("TRAY " + signed_decimal(at + 1) + ":")

  claim if ledger.trays[at].is_mailed { result.is_empty() }

  tray = ledger.trays[at]
  if tray.slots.is_empty() or tray.is_mailed { return "" }

  var text = ""
  add_line(edit text, title(ledger, at))
  add_line(
    edit text,
    "{tray.slots.size.with_noun("piece", "pieces")}, {tray.sheets} of {tray.limit} sheets",
  )
  prove not has_ready_line(text)

  add_line(edit text, verdict(ledger.hold_on(at)))
  for position, slot in tray.slots {
    invariant has_ready_line(text) == ledger.is_ready(at) and text.ends_with("\n")
    invariant text.bytes.starts_with("TRAY " + signed_decimal(at + 1) + ":")

    add_line(edit text, piece_line(ledger, position, slot))
  }

  add_line(edit text, "\u{c}")
  text
}

spec fn has_ready_line(text: [u8]) -> Bool { text.parts('\n').has("READY TO MAIL") }

fn add_line(edit text: Text, line: Str) {
  proved require not line.has('\n'), text.is_empty() or text.ends_with("\n")
  claim text == old text + line + "\n"
  claim has_ready_line(text) == (has_ready_line(old text) or line == "READY TO MAIL")

  spec before = text.bytes
  text.add("{line}\n")
  proof if not before.is_empty() { prove before == before[..before.size - 1] + "\n" + "" }
}

fn title(ledger: Ledger, at: Size) -> Text {
  claim not result.has('\n') and result.bytes.starts_with("TRAY " + signed_decimal(at + 1) + ":")

  tray = ledger.trays[at]
  (first, last) = zip_range(ledger, tray)
  "TRAY {trays.number(at)}: {tray.envelope}, ZIP {first} to {last}"
}

// What the ticket says of a tray that has pieces.
pub fn verdict(hold: Hold?) -> Text {
  Hold { uncertain, pulled } = hold else return "READY TO MAIL"
  match (uncertain, pulled) {
    (_, 0) => "HOLD: {uncertain} uncertain"
    (0, _) => "HOLD: {pulled} to pull"
    else => "HOLD: {uncertain} uncertain, {pulled} to pull"
  }
}

fn piece_line(ledger: Ledger, position: Size, slot: Slot) -> Text {
  claim not result.has('\n') and result != "READY TO MAIL"

  household = ledger.households[slot.household]
  fate = ledger.fates[slot.household]
  sheets = slot.extent.sheets.with_noun("sheet", "sheets")
  note = if fate is :uncertain(_, _) { "  UNCERTAIN: {note_on(fate)}" } else { "" }
  proof if ledger.pulls[slot.household] is some(reason) { reason_is_one_line(reason) }
  pull = if ledger.pulls[slot.household] is some(reason) { "  PULL: {reason}" } else { "" }
  "{column(position + 1, 5)}  {household.zip.pad_end(10)}  {household.id}  {sheets}{note}{pull}"
}

pub fn summary(ledger: Ledger) -> Text {
  var text = "           households      pages     sheets\n"
  for status in Status.all {
    fates = ledger.fates.filter(fate => status_of(fate) == status)
    text.add(totals(status.name, fates))
  }

  text.add(totals("total", ledger.fates))
  if not ledger.destroyed.is_empty() {
    count = ledger.destroyed.size.with_noun("piece", "pieces")
    pages = ledger.destroyed.sum(extent => extent.pages).with_noun("page", "pages")
    text.add("Destroyed besides: {count}, of {pages}.\n")
  }

  pulled = ledger.pulls.count(pull => pull is not none)
  if pulled > 0 {
    text.add("Pulled: {pulled.with_noun("household", "households")}.\n")
  }

  mailed = ledger.trays.filter(tray => tray.is_mailed)
  if not mailed.is_empty() {
    count = mailed.sum(tray => tray.slots.size).with_noun("piece", "pieces")
    text.add("Mailed: {mailed.size.with_noun("tray", "trays")}, {count}.\n")
  }

  for at, fate in ledger.fates {
    if fate is :uncertain(placement, _) {
      text.add(
        "Look for {ledger.households[at].id} in tray {trays.number(placement.tray)}: {note_on(fate)}.\n"
      )
    }
  }

  for at, pull in ledger.pulls {
    if pull is some(reason) and ledger.fates[at].placement() is some(placed) {
      text.add("Pull {ledger.households[at].id} from tray {trays.number(placed.tray)}: {reason}.\n")
    }
  }

  text
}

fn totals(label: Str, fates: [Fate]) -> Text {
  extents = fates.filter_map(fate => extent_of(fate))
  pages = extents.sum(extent => extent.pages)
  sheets = extents.sum(extent => extent.sheets)
  "{label.pad_end(10)}{column(fates.size, 11)}{column(pages, 11)}{column(sheets, 11)}\n"
}

fn column(number: Int, width: Size) -> Text { "{number}".pad_start(width) }
