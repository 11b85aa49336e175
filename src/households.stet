// The customer file, and how its rows are grouped into households.
import csv
import error
import json { Json }

// Ids go between spaces in the lines that children read and write.
pub type Id = Text where is_id(it), "must be letters, digits and dashes, and not begin with a dash"
pub type Line = Text where is_line(it), "must be one line of text"
pub type Zip = Text where is_zip(it), "must look like 02134 or 02134-1001"

fn is_id(text: Str) -> Bool {
  not text.is_empty()
    and not text.starts_with("-")
    and text.bytes.all(byte => byte.is_letter() or byte.is_digit() or byte == '-')
}

fn is_line(text: Str) -> Bool {
  not text.is_blank() and text.bytes.all(byte => byte >= ' ' and byte != 0x7f)
}

fn is_zip(text: Str) -> Bool {
  (area, extension) = text.cut('-')
  is_digits(area, 5) and (if extension is some(digits) { is_digits(digits, 4) } else { true })
}

fn is_digits(text: Str, count: Int) -> Bool {
  text.size == count and text.bytes.all(byte => byte.is_digit())
}

// One row of the customer file, which gets one statement.
pub data Customer { account: Id, name: Line, household: Id, address: Line, zip: Zip }
pub Customer is csv.Csv
pub Customer is Json

// The customers who share an envelope.
pub type Household {
  pub readonly id: Id,
  pub readonly address: Line,
  pub readonly zip: Zip,
  pub readonly members: List<Customer>,
}
  claim not @members.is_empty()
  claim every member in @members {
    member.household == @id and member.address == @address and member.zip == @zip
  }

pub Household is Json

pub type Conflict = repeated_account(Id) | two_addresses(Id)

Conflict is Shown {
  fn text(self) -> LogLine {
    match self {
      :repeated_account(account) => "account {account} is listed twice"
      :two_addresses(household) => "household {household} has two addresses"
    }
  }
}

fn Household.of(first: Customer) -> Household {
  Household { id: first.household, address: first.address, zip: first.zip, members: [first] }
}

// Two addresses under one id may be two households, so neither address is picked.
fn Household.add(edit self, customer: Customer) {
  if (customer.household, customer.address, customer.zip) != (@id, @address, @zip) {
    fail Conflict.two_addresses(@id)
  }

  @members.push(customer)
}

// No two households have the same id, and they go by ZIP code, then address, then id.
pub spec fn is_in_postal_order(households: [Household]) -> Bool {
  every later in 0..households.size {
    every earlier in 0..later {
      households[earlier].id != households[later].id
        and comes_before(households[earlier], households[later])
    }
  }
}

spec fn comes_before(a: Household, b: Household) -> Bool {
  if a.zip != b.zip { return a.zip < b.zip }
  if a.address != b.address { a.address < b.address } else { a.id < b.id }
}

// No account is listed twice, and no household has two addresses.
spec fn is_consistent(customers: [Customer]) -> Bool {
  every later in 0..customers.size {
    every earlier in 0..later { can_both_be(customers[earlier], customers[later]) }
  }
}

spec fn can_both_be(a: Customer, b: Customer) -> Bool {
  a.account != b.account
    and (a.household != b.household or (a.address == b.address and a.zip == b.zip))
}

pub fn group(customers: [Customer]) -> List<Household> {
  claim succeeds == is_consistent(customers)
  claim if succeeds { is_in_postal_order(result) }

  // A household's members are all the customers who name it, in the order they were given.
  claim if succeeds {
    every household in result { household.members == members_of(customers, household.id) }
  }

  // Nobody is left out, or gets their statement in two envelopes.
  claim if succeeds {
    every customer in customers {
      result.count(household => household.members.has(customer)) == 1
    }
  }

  by_id = households_by_id(customers)
  var households = by_id.values()
  prove every customer in customers {
    any household in households { household.id == customer.household }
  }

  households.sort_by(household => (household.zip[..], household.address[..], household.id[..]))
  prove every customer in customers {
    households.count(household => household.members.has(customer)) == 1
  } by {
    prove every household in households {
      household.members.has(customer) == (household.id == customer.household)
    }

    in_one_household(households, customer)
  }

  households
}

// Every member names its household, so households with different ids share none.
proof fn in_one_household(households: [Household], customer: Customer) {
  require every later in 0..households.size {
    every earlier in 0..later { households[earlier].id != households[later].id }
  }

  claim households.count(household => household.members.has(customer))
    == if any household in households { household.members.has(customer) } { 1 } else { 0 }
}

fn households_by_id(customers: [Customer]) -> Map<Id, Household> {
  claim succeeds == is_consistent(customers)
  claim if succeeds { is_grouping(result, customers) }

  var accounts = Set<Id>(), by_id = Map<Id, Household>()
  for at, customer in customers {
    invariant every earlier in customers[..at] { accounts.has(earlier.account) }
    invariant every account in accounts {
      any earlier in customers[..at] { earlier.account == account }
    }

    invariant every earlier in customers[..at] {
      by_id.get(earlier.household) is some(home)
        and home.address == earlier.address
        and home.zip == earlier.zip
    }

    invariant every id, household in by_id {
      household.id == id and household.members == members_of(customers[..at], id)
    }

    if not accounts.add(customer.account) { fail Conflict.repeated_account(customer.account) }
    if edit by_id.get(customer.household) is some(household) {
      prove customers[..at].has(household.members[0])
      household.add(customer)
    } else {
      prove members_of(customers[..at], customer.household) == []
      by_id[customer.household] = Household.of(customer)
    }
  }

  by_id
}

spec fn is_grouping(by_id: Map<Id, Household>, customers: [Customer]) -> Bool {
  (every customer in customers { by_id.has(customer.household) }) and every id, household in by_id {
    household.id == id and household.members == members_of(customers, id)
  }
}

spec fn members_of(customers: [Customer], id: Id) -> [Customer] {
  customers.filter(customer => customer.household == id)
}

pub fn parse_customers(text: Str) -> List<Customer> {
  var reader = csv.reader(text, ',')
  if reader.next() { refuse_extra_columns(reader.row) }
  csv.decode<Customer>(text, ',')
}

// Decoding would ignore such a column, though it may be what tells two addresses apart.
fn refuse_extra_columns(names: [Text]) {
  known = csv.column_names<Customer>()
  for at, name in names {
    if name.is_blank() {
      fail error.other("the customer file's column {at + 1} has no name")
    }

    if not known.has(name) or names[..at].has(name) {
      fail error.other("the customer file has an extra column, {name}")
    }
  }
}
