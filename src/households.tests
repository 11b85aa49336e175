import csv
import ./helpers { households_of }

test "a household's rows needn't be next to each other" {
  all = households_of(
    "A1,Ann,H1,1 Elm St,20000\nA2,Bo,H2,2 Oak St,10000\nA3,Cy,H1,1 Elm St,20000\n"
  )
  expect all.map(household => household.members.map(member => member.name).join("+"))
    == ["Bo", "Ann+Cy"]
}

test "postal order is by ZIP code, then address, then household" {
  all = households_of("""
    A1,Ann,H5,1 Ash St,10001
    A2,Bo,H4,1 Ash St,10000-0001
    A3,Cy,H3,1 Oak St,10000
    A4,Di,H2,1 Oak St,10000
    A5,Ed,H9,1 Elm St,10000
    """)
  expect all.map(household => household.id).join(" ") == "H9 H2 H3 H4 H5"
}

test "rows that contradict each other are refused" {
  first = "A1,Ann,H1,1 Elm St,10000\n"
  expect households_of("{first}A1,Bo,H2,2 Elm St,10000") fails Conflict.repeated_account("A1")
  expect households_of("{first}A2,Bo,H1,2 Elm St,10000") fails Conflict.two_addresses("H1")
  expect households_of("{first}A2,Bo,H1,1 Elm St,10001") fails Conflict.two_addresses("H1")
}

test "a bad cell is refused" {
  row = each(
    "A 1,Ann,H1,1 Elm St,10000",
    "A1, ,H1,1 Elm St,10000",
    "A1,Ann,,1 Elm St,10000",
    "A1,Ann,-H1,1 Elm St,10000",
    "A1,Ann,H1,\"1 Elm\u{c}St\",10000",
    "A1,Ann,H1,1 Elm St,2134",
    "A1,Ann,H1,1 Elm St,10000-",
  )
  expect households_of(row) fails csv.RecordError { line: 2, .. }
}

table Column | heading: Str | cell: Str {
  account    | "account"    | "A1"
  person     | "name"       | "Ann"
  household  | "household"  | "H1"
  address    | "address"    | "1 Elm St"
  zip        | "zip"        | "10000"
  apartment  | "address2"   | "Apt 1"
  capital    | "ZIP"        | "20000"
  empty      | "notes"      | ""
  unnamed    | ""           | "Apt 1"
  blank      | " "          | "Apt 1"
  nothing    | ""           | ""
}

test "a file is read whole, or its first extra column is refused" (moves: List<(Column, u8)>) {
  // Each move puts a column somewhere. One of the five is repeated if its place is 200 or more.
  five = Column.all[..5]
  var columns = copy five
  for (column, place) in moves {
    if place < 200 { columns.retain(other => other != column) }
    columns.insert(Int(place) % (columns.size + 1), column)
  }

  heading = columns.map(column => column.heading).join(",")
  row = columns.map(column => column.cell).join(",")
  file = each("", "\u{feff}", "\n") + heading + each("", "\r\n{row}")
  for at, column in columns {
    if five.has(column) and not columns[..at].has(column) { continue }
    _ = parse_customers(file) catch e {
      expect "{e}".ends_with(
        if column.heading.is_blank() { "column {at + 1} has no name" } else { column.heading }
      )
      return
    }

    panic("{column} was dropped")
  }

  ann = Customer { account: "A1", name: "Ann", household: "H1", address: "1 Elm St", zip: "10000" }
  expect parse_customers(file) == if file.ends_with(row) { [ann] } else { [] }
}

test "a cell beyond the last column is refused" {
  expect households_of("A1,Ann,H1,1 Elm St,10000,{each("", "Apt 1")}") fails csv.ParseError {
    line: 2,
    kind: :wrong_cell_count,
  }
}

test "every customer is in exactly one household" (homes: List<u8>) {
  rows = List.filled_by(homes.size, i => "A{i},Ann,H{homes[i] % 8},1 Elm St,1000{homes[i] % 2}")
  all = households_of(rows.join("\n"))
  expect Set.of(all.map(household => household.id)).size == all.size
  expect all.sum(household => household.members.size) == homes.size
  for i, home in homes {
    household = all.first_where(it => it.id == "H{home % 8}") else panic("it has a member")
    expect household.members.any(member => member.account == "A{i}")
  }
}
