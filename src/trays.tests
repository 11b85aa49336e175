fn slot(household: Size, sheets: Count) -> Slot {
  Slot { household, extent: Extent { pages: sheets, sheets } }
}

test "a tray can be filled exactly, and no further" {
  var tray = Tray.new(:letter, 10)
  tray.add(slot(0, 6))
  expect not tray.accepts(slot(1, 5))
  tray.add(slot(1, 4))
  expect tray.sheets == 10 and not tray.accepts(slot(2, 1))

  tray.take_out(0)
  expect tray.slots == [slot(1, 4)] and tray.sheets == 4
}

test "a tray takes one kind of envelope, in postal order" {
  var tray = Tray.new(:flat, 1000)
  tray.add(slot(5, 7))
  expect tray.accepts(slot(6, 50))
  expect not tray.accepts(each(slot(6, 6), slot(6, 51), slot(5, 7), slot(4, 7)))
}
