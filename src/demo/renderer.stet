// A stand-in for a bank's renderer. It makes up a statement, whose length depends on the account.
import crc
import io
import json
import random
import ../households { Customer }
import ../pieces

type Dollars = Decimal(2)

const lines_per_page = 40
const payees: List<Text> = ["Grocer", "Pharmacy", "Transit", "Bookshop", "Power company", "Cafe"]

pub data Options {
  fail_percent: Percent = 0,  // how many accounts in 100 fail after their first page
}

type Percent = Int where 0 <= it <= 100

pub fn render(options: Options) -> u8 {
  customer = json.decode<Customer>(io.read_stdin())
  var rng = random.new(crc.crc32(0, customer.account))
  will_fail = rng.below(100) < options.fail_percent
  pages = match rng.below(100) {
    0..=89 => rng.between(1, 5)
    90..=97 => rng.between(6, 60)
    else => rng.between(61, 200)
  }

  for page in 1..=pages {
    var text = "EXAMPLE BANK    Account {customer.account}    Page {page} of {pages}\n\n"
    if page == 1 {
      text.add("{customer.name}\n{customer.address}\n{customer.zip}\n\n")
    }

    for _ in 0..(if page == pages { rng.between(1, lines_per_page) } else { lines_per_page }) {
      amount = "{Dollars.units(rng.between(100, 20_000))}"
      text.add("{payees[rng.below(payees.size)].pad_end(30)}{amount.pad_start(10)}\n")
    }

    text.push(pieces.form_feed)
    io.write_stdout(text)
    if will_fail { return 1 }
  }

  io.write_stdout(pieces.sign_off(customer.account, pages))
  0
}
