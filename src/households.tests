import csv
import ./helpers { households_of }

test "a household's rows needn't be next to each other" {
  all = households_of(
    "A1,Ann,H1,1 Elm St,20000\nA2,Bo,H2,2 Oak St,10000\nA3,Cy,H1,1 Elm St,20000\n"
  )
  expect all.map(household => household.members.map(member => member.name).join("+"))
    == ["Bo", "Ann+Cy"]
}

test "postal order is by ZIP code, then address, then household" {
  all = households_of("""
    A1,Ann,H5,1 Ash St,10001
    A2,Bo,H4,1 Ash St,10000-0001
    A3,Cy,H3,1 Oak St,10000
    A4,Di,H2,1 Oak St,10000
    A5,Ed,H9,1 Elm St,10000
    """)
  expect all.map(household => household.id).join(" ") == "H9 H2 H3 H4 H5"
}

test "rows that contradict each other are refused" {
  first = "A1,Ann,H1,1 Elm St,10000\n"
  expect households_of("{first}A1,Bo,H2,2 Elm St,10000") fails Conflict.repeated_account("A1")
  expect households_of("{first}A2,Bo,H1,2 Elm St,10000") fails Conflict.two_addresses("H1")
  expect households_of("{first}A2,Bo,H1,1 Elm St,10001") fails Conflict.two_addresses("H1")
}

test "a bad cell is refused" {
  row = each(
    "A 1,Ann,H1,1 Elm St,10000",
    "A1, ,H1,1 Elm St,10000",
    "A1,Ann,,1 Elm St,10000",
    "A1,Ann,-H1,1 Elm St,10000",
    "A1,Ann,H1,\"1 Elm\u{c}St\",10000",
    "A1,Ann,H1,1 Elm St,2134",
    "A1,Ann,H1,1 Elm St,10000-",
  )
  expect households_of(row) fails csv.RecordError { line: 2, .. }
}

test "every customer is in exactly one household" (homes: List<u8>) {
  rows = List.filled_by(homes.size, i => "A{i},Ann,H{homes[i] % 8},1 Elm St,1000{homes[i] % 2}")
  all = households_of(rows.join("\n"))
  expect Set.of(all.map(household => household.id)).size == all.size
  expect all.sum(household => household.members.size) == homes.size
  for i, home in homes {
    household = all.first_where(it => it.id == "H{home % 8}") else panic("it has a member")
    expect household.members.any(member => member.account == "A{i}")
  }
}
