import ./helpers { households_of }
import ./ledger { Event, Placement }

// H1 is confirmed, H2 is uncertain, H3 was rendered but not sent, and H4 failed to render.
fn after_a_jam() -> Ledger {
  var ledger = Ledger.new(households_of("""
    A1,Ann,H1,1 Elm St,02101
    A2,Bo,H2,2 Elm St,02102-0001
    A3,Cy,H2,2 Elm St,02102-0001
    A4,Di,H3,3 Elm St,02103
    A5,Ed,H4,4 Elm St,02104
    """))
  events: List<Event> = [
    :changed(2, :withheld("the flat printer jammed, twice", Extent { pages: 20, sheets: 10 })),
    :changed(3, :withheld("no page", none)),
    :tray_started(:letter, 9),
    :changed(0, :sent(Placement { tray: 0, extent: Extent { pages: 1, sheets: 1 } })),
    :changed(0, :confirmed),
    :changed(1, :sent(Placement { tray: 0, extent: Extent { pages: 4, sheets: 3 } })),
    :changed(1, :sheets_reported(2)),
  ]
  for event in events { ledger.apply(event) }
  ledger
}

test "every household is listed once, and the withheld ones are the reprint list" {
  lines = household_list(after_a_jam()).lines().map(line => "{line}")
  expect lines == [
    "household,zip,accounts,status,tray,envelope,pages,sheets,note",
    "H1,02101,A1,confirmed,1,letter,1,1,",
    "H2,02102-0001,A2 A3,uncertain,1,letter,4,3,the printer reported 2 of 3 sheets",
    `H3,02103,A4,withheld,,flat,20,10,"the flat printer jammed, twice"`,
    "H4,02104,A5,withheld,,,,,no page",
  ]
  expect reprint_list(after_a_jam()) == "{lines[0]}\n{lines[3]}\n{lines[4]}\n"
}

test "a tray with an uncertain piece is held" {
  expect tickets(after_a_jam()) == """
    TRAY 1: letter, ZIP 02101 to 02102-0001
    2 pieces, 4 of 9 sheets
    HOLD: 1 uncertain
        1  02101       H1  1 sheet
        2  02102-0001  H2  3 sheets  UNCERTAIN: the printer reported 2 of 3 sheets
    \u{c}

    """
}

test "the summary accounts for every page" {
  expect summary(after_a_jam()) == """
               households      pages     sheets
    confirmed           1          1          1
    withheld            2         20         10
    uncertain           1          4          3
    total               4         25         14
    Look for H2 in tray 1: the printer reported 2 of 3 sheets.

    """
}

test "a tray is ready once its last piece is confirmed, and has no ticket once it's empty" {
  var ledger = after_a_jam()
  ledger.apply(:tray_started(:flat, 10))
  ledger.apply(:changed(2, :sent(Placement { tray: 1, extent: Extent { pages: 20, sheets: 10 } })))
  ledger.apply(:changed(2, :sheets_reported(10)))
  expect verdicts(ledger) == ["HOLD: 1 uncertain", "HOLD: 1 uncertain"]

  ledger.apply(:changed(1, :settled(:found)))
  expect verdicts(ledger) == ["READY TO MAIL", "HOLD: 1 uncertain"]

  ledger.apply(:changed(2, :settled(:destroyed)))
  expect verdicts(ledger) == ["READY TO MAIL"]
}

test "a tray with a pulled piece is held, and a piece may be both uncertain and pulled" {
  var ledger = after_a_jam()
  ledger.apply(:pulled(1, "moved away"))
  ledger.apply(:pulled(0, "fraud"))
  expect tickets(ledger) == """
    TRAY 1: letter, ZIP 02101 to 02102-0001
    2 pieces, 4 of 9 sheets
    HOLD: 1 uncertain, 2 to pull
        1  02101       H1  1 sheet  PULL: fraud
        2  02102-0001  H2  3 sheets  UNCERTAIN: the printer reported 2 of 3 sheets  PULL: moved away
    \u{c}

    """

  ledger.apply(:changed(1, :settled(:found)))
  expect verdicts(ledger) == ["HOLD: 2 to pull"]
}

test "the summary counts all the pulled, and lists those in trays in postal order" {
  var ledger = after_a_jam()
  for household in reverse 0..3 { ledger.apply(:pulled(household, "moved, twice")) }
  expect summary(ledger).ends_with("""
    total               4         25         14
    Pulled: 3 households.
    Look for H2 in tray 1: the printer reported 2 of 3 sheets.
    Pull H1 from tray 1: moved, twice.
    Pull H2 from tray 1: moved, twice.

    """)
  expect household_list(ledger).count(`,"pulled: moved, twice"`) == 3
}

fn verdicts(ledger: Ledger) -> List<Text> {
  tickets(ledger)
    .split_text("\u{c}\n")
    .filter_map(page => page.split('\n').get(2).map(line => "{line}"))
}
