// What the operator reads. All of it is worked out from the ledger, and none is read back.
import csv
import ./ledger { Fate, Ledger }
import ./pieces { Extent, envelope_for }
import ./trays { Tray }

type Status = confirmed | withheld | uncertain

fn status_of(fate: Fate) -> Status {
  match fate {
    :confirmed(_) => :confirmed
    :withheld(_, _) => :withheld
    :uncertain(_, _) => :uncertain
  }
}

// This is none if the household has no whole rendering.
fn extent_of(fate: Fate) -> Extent? {
  match fate {
    :withheld(_, rendered) => rendered
    :uncertain(placement, _) | :confirmed(placement) => placement.extent
  }
}

fn note_on(fate: Fate) -> Text {
  match fate {
    :confirmed(_) => ""
    :withheld(reason, _) => reason
    :uncertain(placement, reported) =>
      "the printer reported {reported} of {placement.extent.sheets.with_noun("sheet", "sheets")}"
  }
}

pub fn household_list(ledger: Ledger) -> Text {
  as_csv(ledger, List.filled_by(ledger.households.size, household => Size(household)))
}

pub fn reprint_list(ledger: Ledger) -> Text { as_csv(ledger, ledger.reprint_list()) }

fn as_csv(ledger: Ledger, listed: [Size]) -> Text {
  var rows = csv.Writer.for_people(',', line_ending: :lf)
  rows.write_row([
    "household", "zip", "accounts", "status", "tray", "envelope", "pages", "sheets", "note",
  ])
  for at in listed {
    household = ledger.households[at]
    fate = ledger.fates[at]
    extent = extent_of(fate)
    rows.write_row([
      household.id,
      household.zip,
      household.members.map(member => member.account).join(" "),
      status_of(fate).name,
      fate.placement().map(placement => "{trays.number(placement.tray)}") else "",
      extent.map(known => "{envelope_for(known.sheets)}") else "",
      extent.map(known => "{known.pages}") else "",
      extent.map(known => "{known.sheets}") else "",
      note_on(fate),
    ])
  }

  rows.take_text()
}

// Each ticket ends with a form feed, so that it prints on a page of its own.
pub fn tickets(ledger: Ledger) -> Text {
  var text = ""
  for at, tray in ledger.trays {
    if not tray.slots.is_empty() { text.add("{ticket(ledger, at, tray)}\u{c}\n") }
  }

  text
}

fn ticket(ledger: Ledger, at: Size, tray: Tray) -> Text {
  require not tray.slots.is_empty()

  zips = tray.slots.map(slot => ledger.households[slot.household].zip)
  var text = "TRAY {trays.number(at)}: {tray.envelope}, ZIP {zips[0]} to {zips[zips.size - 1]}\n"
  text.add("{tray.slots.size.with_noun("piece", "pieces")}, {tray.sheets} of {tray.limit} sheets\n")

  uncertain = tray.slots.count(slot => ledger.fates[slot.household] is :uncertain(_, _))
  text.add(if uncertain == 0 { "READY TO MAIL\n" } else { "HOLD: {uncertain} uncertain\n" })
  for position, slot in tray.slots {
    fate = ledger.fates[slot.household]
    text.add("{column(position + 1, 5)}  {zips[position].pad_end(10)}  ")
    text.add(
      "{ledger.households[slot.household].id}  {slot.extent.sheets.with_noun("sheet", "sheets")}"
    )
    text.add(if fate is :uncertain(_, _) { "  UNCERTAIN: {note_on(fate)}\n" } else { "\n" })
  }

  text
}

pub fn summary(ledger: Ledger) -> Text {
  var text = "           households      pages     sheets\n"
  for status in Status.all {
    fates = ledger.fates.filter(fate => status_of(fate) == status)
    text.add(totals(status.name, fates))
  }

  text.add(totals("total", ledger.fates))
  if not ledger.destroyed.is_empty() {
    count = ledger.destroyed.size.with_noun("piece", "pieces")
    pages = ledger.destroyed.sum(extent => extent.pages).with_noun("page", "pages")
    text.add("Destroyed besides: {count}, of {pages}.\n")
  }

  for at, fate in ledger.fates {
    if fate is :uncertain(placement, _) {
      text.add(
        "Look for {ledger.households[at].id} in tray {trays.number(placement.tray)}: {note_on(fate)}.\n"
      )
    }
  }

  text
}

fn totals(label: Str, fates: [Fate]) -> Text {
  extents = fates.filter_map(fate => extent_of(fate))
  pages = extents.sum(extent => extent.pages)
  sheets = extents.sum(extent => extent.sheets)
  "{label.pad_end(10)}{column(fates.size, 11)}{column(pages, 11)}{column(sheets, 11)}\n"
}

fn column(number: Int, width: Size) -> Text { "{number}".pad_start(width) }
