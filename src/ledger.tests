import ./helpers { households_of }

const two_sheets = Placement { tray: 0, extent: Extent { pages: 3, sheets: 2 } }

// Has three households, and a tray with room for two of their pieces.
fn after(events: [Event]) -> Ledger {
  var ledger =
    Ledger.new(households_of("A1,Ann,H1,1 Elm,10000\nA2,Bo,H2,2 Elm,10000\nA3,Cy,H3,3 Elm,10000"))
  ledger.apply(:tray_started(:letter, 5))
  for event in events { ledger.apply(event) }
  ledger
}

fn sent(household: Size) -> Event { :changed(household, :sent(two_sheets)) }

test "only a household that was never sent is on the reprint list" {
  expect after([]).reprint_list() == [0, 1, 2]
  ledger = after([sent(0), sent(1), :changed(0, :confirmed), :changed(1, :sheets_reported(1))])
  expect ledger.fates[..2] == [Fate.confirmed(two_sheets), Fate.uncertain(two_sheets, 1)]
  expect ledger.reprint_list() == [2] and ledger.trays[0].sheets == 4
}

test "an event that can't follow the earlier ones is refused" {
  event: Event = each(
    sent(0),
    sent(3),
    :changed(0, :withheld("too late", none)),
    :changed(0, :sheets_reported(3)),
    :changed(1, :confirmed),
    :changed(1, :settled(:found)),
    :changed(1, :settled(:destroyed)),
    :changed(1, :sent(Placement { ..two_sheets, tray: 1 })),
    :scrapped(1),
    :pulled(3, "moved"),
    :released(0),
    :released(3),
    :mailed(0),
    :mailed(1),
  )
  expect after([sent(0), event]) fails Impossible {}
}

test "a piece isn't sent to a full tray, or out of order" {
  expect after([sent(0), sent(1), sent(2)]) fails Impossible {}
  expect after([sent(1), sent(0)]) fails Impossible {}
}

test "a pulled household can't be sent until it's released" {
  expect after([:pulled(0, "moved"), sent(0)]) fails Impossible {}
  expect after([:pulled(0, "moved"), :released(0), sent(0)]).reprint_list() == [1, 2]
}

test "an empty tray, or one with a pulled piece, isn't mailed" {
  expect after([:mailed(0)]) fails Impossible {}
  expect after([
    sent(0),
    :changed(0, :confirmed),
    :pulled(0, "moved"),
    :mailed(0),
  ]) fails Impossible {}
}

test "a mailed tray never changes" {
  event: Event = each(sent(1), :changed(0, :settled(:destroyed)), :scrapped(0), :pulled(0, "moved"))
  var ledger = after([sent(0), :changed(0, :confirmed), :mailed(0)])
  expect ledger.apply(event) fails Impossible {}
}
