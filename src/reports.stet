// What the operator reads. All of it is worked out from the ledger, and none is read back.
import csv
import system
import ./households { Household }
import ./ledger { Fate, Ledger }
import ./pieces { Extent, envelope_for }
import ./trays { Tray }

type Status = confirmed | withheld | uncertain

fn status_of(fate: Fate) -> Status {
  match fate {
    :confirmed(_) => :confirmed
    :withheld(_, _) => :withheld
    :uncertain(_, _) => :uncertain
  }
}

// This is none if the household has no whole rendering.
fn extent_of(fate: Fate) -> Extent? {
  match fate {
    :withheld(_, rendered) => rendered
    :uncertain(placement, _) | :confirmed(placement) => placement.extent
  }
}

fn note_on(fate: Fate) -> Text {
  match fate {
    :confirmed(_) => ""
    :withheld(reason, _) => reason
    :uncertain(placement, reported) =>
      "the printer reported {reported} of {placement.extent.sheets.with_noun("sheet", "sheets")}"
  }
}

// Read as CSV, the text has a heading and then a row for each of these households, in order, with
// its id and its status.
spec fn lists(text: [u8], ledger: Ledger, listed: [Int]) -> Bool {
  rows = csv.table_of(text, ',')
  csv.is_table(text, ',', system.no_limit)
    and rows.size == listed.size + 1
    and reads_as(rows[0], "household", "status")
    and every row, at in listed {
      0 <= at < ledger.fates.size
        and reads_as(rows[row + 1], ledger.households[at].id, word_for(ledger.fates[at]))
    }
}

spec fn reads_as(cells: [List<u8>], id: Str, status: Str) -> Bool {
  cells.size == 9
    and csv.reads_back_as(cells[0], id, true)
    and csv.reads_back_as(cells[3], status, true)
}

spec fn word_for(fate: Fate) -> Str {
  match fate {
    :confirmed(_) => "confirmed"
    :withheld(_, _) => "withheld"
    :uncertain(_, _) => "uncertain"
  }
}

pub fn household_list(ledger: Ledger) -> Text {
  claim lists(result, ledger, range_list(0, ledger.households.size))

  as_csv(ledger, List.filled_by(ledger.households.size, household => Size(household)))
}

pub fn reprint_list(ledger: Ledger) -> Text {
  claim lists(
    result,
    ledger,
    range_list(0, ledger.fates.size).filter(at => ledger.fates[at] is :withheld(_, _)),
  )

  as_csv(ledger, ledger.reprint_list())
}

fn as_csv(ledger: Ledger, listed: [Size]) -> Text {
  claim lists(result, ledger, listed.map(at => Int(at)))

  var rows = csv.Writer.for_people(',', line_ending: :lf)
  heading: List<Text> = [
    "household", "zip", "accounts", "status", "tray", "envelope", "pages", "sheets", "note",
  ]
  spec var table: List<List<Text>> = [heading]
  rows.write_row(heading)
  proof csv.written_table_grows(rows.pending_text(), "", table, 0, rows)
  for done, at in listed {
    invariant rows.escapes_formulas() and rows.separator_byte() == ','

    // The text so far reads back as `table`, which has the heading and the rows that are done.
    invariant csv.is_written_table(rows.pending_text(), table, ',', true)
    invariant table.size == done + 1 and table[0] == heading
    invariant every cells in table { cells.size == 9 }
    invariant every row, earlier in listed[..done] {
      earlier < ledger.fates.size
        and table[row + 1][0] == ledger.households[earlier].id
        and table[row + 1][3] == word_for(ledger.fates[earlier])
    }

    cells = row_for(ledger.households[at], ledger.fates[at])
    spec before = rows.pending_text()
    rows.write_row(cells)
    prove (table + [cells])[..done + 1] == table
    spec table += [cells]
    proof csv.written_table_grows(rows.pending_text(), before, table, done + 1, rows)
  }

  proof csv.written_table_reads_back(rows.pending_text(), table, ',', true)
  rows.take_text()
}

fn row_for(household: Household, fate: Fate) -> List<Text> {
  claim result.size == 9 and result[0] == household.id and result[3] == word_for(fate)

  extent = extent_of(fate)
  [
    household.id,
    household.zip,
    household.members.map(member => member.account).join(" "),
    status_of(fate).name,
    fate.placement().map(placement => "{trays.number(placement.tray)}") else "",
    extent.map(known => "{envelope_for(known.sheets)}") else "",
    extent.map(known => "{known.pages}") else "",
    extent.map(known => "{known.sheets}") else "",
    note_on(fate),
  ]
}

// Each ticket ends with a form feed, so that it prints on a page of its own.
pub fn tickets(ledger: Ledger) -> Text {
  var text = ""
  for at, tray in ledger.trays {
    if not tray.slots.is_empty() { text.add("{ticket(ledger, at, tray)}\u{c}\n") }
  }

  text
}

fn ticket(ledger: Ledger, at: Size, tray: Tray) -> Text {
  require not tray.slots.is_empty()

  zips = tray.slots.map(slot => ledger.households[slot.household].zip)
  var text = "TRAY {trays.number(at)}: {tray.envelope}, ZIP {zips[0]} to {zips[zips.size - 1]}\n"
  text.add("{tray.slots.size.with_noun("piece", "pieces")}, {tray.sheets} of {tray.limit} sheets\n")

  uncertain = tray.slots.count(slot => ledger.fates[slot.household] is :uncertain(_, _))
  text.add(if uncertain == 0 { "READY TO MAIL\n" } else { "HOLD: {uncertain} uncertain\n" })
  for position, slot in tray.slots {
    fate = ledger.fates[slot.household]
    text.add("{column(position + 1, 5)}  {zips[position].pad_end(10)}  ")
    text.add(
      "{ledger.households[slot.household].id}  {slot.extent.sheets.with_noun("sheet", "sheets")}"
    )
    text.add(if fate is :uncertain(_, _) { "  UNCERTAIN: {note_on(fate)}\n" } else { "\n" })
  }

  text
}

pub fn summary(ledger: Ledger) -> Text {
  var text = "           households      pages     sheets\n"
  for status in Status.all {
    fates = ledger.fates.filter(fate => status_of(fate) == status)
    text.add(totals(status.name, fates))
  }

  text.add(totals("total", ledger.fates))
  if not ledger.destroyed.is_empty() {
    count = ledger.destroyed.size.with_noun("piece", "pieces")
    pages = ledger.destroyed.sum(extent => extent.pages).with_noun("page", "pages")
    text.add("Destroyed besides: {count}, of {pages}.\n")
  }

  for at, fate in ledger.fates {
    if fate is :uncertain(placement, _) {
      text.add(
        "Look for {ledger.households[at].id} in tray {trays.number(placement.tray)}: {note_on(fate)}.\n"
      )
    }
  }

  text
}

fn totals(label: Str, fates: [Fate]) -> Text {
  extents = fates.filter_map(fate => extent_of(fate))
  pages = extents.sum(extent => extent.pages)
  sheets = extents.sum(extent => extent.sheets)
  "{label.pad_end(10)}{column(fates.size, 11)}{column(pages, 11)}{column(sheets, 11)}\n"
}

fn column(number: Int, width: Size) -> Text { "{number}".pad_start(width) }
