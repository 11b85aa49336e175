// The customer file, and how its rows are grouped into households.
import csv
import json { Json }

// Ids go between spaces in the lines that children read and write.
pub type Id = Text where is_id(it), "must be letters, digits and dashes, and not begin with a dash"
pub type Line = Text where is_line(it), "must be one line of text"
pub type Zip = Text where is_zip(it), "must look like 02134 or 02134-1001"

fn is_id(text: Str) -> Bool {
  not text.is_empty()
    and not text.starts_with("-")
    and text.bytes.all(byte => byte.is_letter() or byte.is_digit() or byte == '-')
}

fn is_line(text: Str) -> Bool {
  not text.is_blank() and text.bytes.all(byte => byte >= ' ' and byte != 0x7f)
}

fn is_zip(text: Str) -> Bool {
  (area, extension) = text.cut('-')
  is_digits(area, 5) and (if extension is some(digits) { is_digits(digits, 4) } else { true })
}

fn is_digits(text: Str, count: Int) -> Bool {
  text.size == count and text.bytes.all(byte => byte.is_digit())
}

// One row of the customer file, which gets one statement.
pub data Customer { account: Id, name: Line, household: Id, address: Line, zip: Zip }
pub Customer is csv.Csv
pub Customer is Json

// The customers who share an envelope.
pub type Household {
  pub readonly id: Id,
  pub readonly address: Line,
  pub readonly zip: Zip,
  pub readonly members: List<Customer>,
}
  claim not @members.is_empty()
  claim every member in @members {
    member.household == @id and member.address == @address and member.zip == @zip
  }

pub Household is Json

pub type Conflict = repeated_account(Id) | two_addresses(Id)

Conflict is Shown {
  fn text(self) -> LogLine {
    match self {
      :repeated_account(account) => "account {account} is listed twice"
      :two_addresses(household) => "household {household} has two addresses"
    }
  }
}

fn Household.of(first: Customer) -> Household {
  Household { id: first.household, address: first.address, zip: first.zip, members: [first] }
}

// Two addresses under one id may be two households, so neither address is picked.
fn Household.add(edit self, customer: Customer) {
  if (customer.household, customer.address, customer.zip) != (@id, @address, @zip) {
    fail Conflict.two_addresses(@id)
  }

  @members.push(customer)
}

// Returns the households in postal order, each with its members in the order they were given.
pub fn group(customers: [Customer]) -> List<Household> {
  var accounts = Set<Id>(), by_id = Map<Id, Household>()
  for customer in customers {
    if not accounts.add(customer.account) { fail Conflict.repeated_account(customer.account) }
    if edit by_id.get(customer.household) is some(household) {
      household.add(customer)
    } else {
      by_id[customer.household] = Household.of(customer)
    }
  }

  var households = by_id.values()
  households.sort_by(household => (household.zip[..], household.address[..], household.id[..]))
  households
}

pub fn parse_customers(text: Str) -> List<Customer> { csv.decode<Customer>(text, ',') }
