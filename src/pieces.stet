// Turns what a household's renderers wrote into one piece of mail, and picks its envelope.
import exec
import ./households { Household, Id }
import ./shell

// This ends each page that a renderer writes, and each side that a printer gets.
pub const form_feed: u8 = 0x0c

pub type Count = Int where it >= 1

// How large a piece is. `pages` leaves out the blank backs of sheets.
pub data Extent { pages: Count, sheets: Count }

pub type Envelope = letter | flat | parcel

pub table envelope_for(sheets: Int) -> Envelope {
  ..=6   => :letter
  7..=50 => :flat
  else   => :parcel
}

// All that goes in one envelope. Only `gather` can make one.
pub type Piece {
  pub readonly household: Id,
  pub readonly extent: Extent,
  pub readonly sides: List<u8>,
}

pub data FailedRendering { account: Id, problem: Text }

spec fn form_feeds_in(text: [u8]) -> Int { text.count(byte => byte == form_feed) }

spec fn pages_in(run: exec.RunResult) -> [u8] {
  last = run.unchecked_output.find_last(form_feed) else return []
  run.unchecked_output[..last + 1]
}

spec fn on_whole_sheets(pages: [u8]) -> [u8] {
  if form_feeds_in(pages) % 2 == 0 { pages } else { pages + [form_feed] }
}

// The renderer exited with 0, and wrote some pages and then this account's sign-off for that many.
pub spec fn is_whole(account: Id, run: exec.RunResult) -> Bool {
  pages = pages_in(run)
  run.status is :exited(0)
    and run.complete
    and not pages.is_empty()
    and run.unchecked_output[pages.size..]
      == "end " + account + " " + signed_decimal(form_feeds_in(pages)) + "\n"
}

// `runs` has one renderer's result for each member, in the same order.
pub fn gather(household: Household, runs: [exec.RunResult]) -> Piece {
  require runs.size == household.members.size

  // There's a piece exactly when every member's rendering is whole.
  claim succeeds == every at in 0..runs.size { is_whole(household.members[at].account, runs[at]) }

  // It has all of their pages and no others, and its extent counts them.
  claim if succeeds { result.household == household.id }
  claim if succeeds {
    result.sides == runs.flat_map(run => on_whole_sheets(pages_in(run)))
  }

  claim if succeeds {
    result.extent.pages == runs.sum(run => form_feeds_in(pages_in(run)))
  }

  claim if succeeds { 2 * result.extent.sheets == form_feeds_in(result.sides) }

  var sides = List<u8>(), pages = 0, sheets = 0
  for at, run in runs {
    statement = whole_statement(household.members[at].account, run)
    page_count = count_pages(statement)
    sides.extend(statement)

    // A blank back puts the next statement on a sheet of its own.
    if page_count % 2 == 1 { sides.push(form_feed) }
    pages += page_count
    sheets += (page_count + 1) / 2
  }

  Piece { household: household.id, extent: Extent { pages, sheets }, sides }
}

// Returns the pages of a rendering that succeeded. An exit code of 0 doesn't show that, since a
// shell's pipeline reports only its last command. So the renderer has to sign off, too.
pub fn whole_statement(account: Id, run: exec.RunResult) -> [u8] {
  claim succeeds == is_whole(account, run)
  claim if succeeds { result == pages_in(run) }

  if run.status is not :exited(0) or not run.complete {
    fail FailedRendering { account, problem: shell.describe_end(run) }
  }

  output = run.unchecked_output[..]
  last = output.find_last(form_feed) else fail FailedRendering { account, problem: "wrote no page" }
  statement = output[..last + 1]
  if output[last + 1..] != sign_off(account, count_pages(statement)).bytes {
    fail FailedRendering { account, problem: "didn't end with its account and page count" }
  }

  statement
}

pub fn sign_off(account: Str, pages: Int) -> Text { "end {account} {pages}\n" }

fn count_pages(text: [u8]) -> Int { text.count(byte => byte == form_feed) }
