// Turns what a household's renderers wrote into one piece of mail, and picks its envelope.
import exec
import ./households { Household, Id }
import ./shell

// This ends each page that a renderer writes, and each side that a printer gets.
pub const form_feed: u8 = 0x0c

pub type Count = Int where it >= 1

// How large a piece is. `pages` leaves out the blank backs of sheets.
pub data Extent { pages: Count, sheets: Count }

pub type Envelope = letter | flat | parcel

pub table envelope_for(sheets: Int) -> Envelope {
  ..=6   => :letter
  7..=50 => :flat
  else   => :parcel
}

// All that goes in one envelope. Only `gather` can make one.
pub type Piece {
  pub readonly household: Id,
  pub readonly extent: Extent,
  pub readonly sides: List<u8>,
}

// One account's pages. Only `whole_statement` can make one.
pub type Statement {
  pub readonly account: Id,
  pages: List<u8>,
  page_count: Size,
  run: ProofOnly<exec.RunResult>,
}
  claim is_whole(@account, @run)
  claim @pages == pages_in(@run) and @page_count == form_feeds_in(@pages)

pub data FailedRendering { account: Id, problem: Text }

spec fn form_feeds_in(text: [u8]) -> Int { text.count(byte => byte == form_feed) }

spec fn pages_in(run: exec.RunResult) -> [u8] {
  last = run.unchecked_output.find_last(form_feed) else return []
  run.unchecked_output[..last + 1]
}

spec fn on_whole_sheets(pages: [u8]) -> [u8] {
  if form_feeds_in(pages) % 2 == 0 { pages } else { pages + [form_feed] }
}

// The renderer exited with 0, and wrote some pages and then this account's sign-off for that many.
pub spec fn is_whole(account: Id, run: exec.RunResult) -> Bool {
  pages = pages_in(run)
  run.status is :exited(0)
    and run.complete
    and not pages.is_empty()
    and run.unchecked_output[pages.size..]
      == "end " + account + " " + signed_decimal(form_feeds_in(pages)) + "\n"
}

pub fn gather(household: Household, statements: [Statement]) -> Piece {
  // There's a piece only if every member has a statement, and so a whole rendering.
  proved require statements.size == household.members.size
  proved require every at, member in household.members { statements[at].account == member.account }

  // It has all of their pages and no others, and its extent counts them.
  claim result.household == household.id
  claim result.sides == statements.flat_map(whole => on_whole_sheets(pages_in(whole.run)))
  claim result.extent.pages == statements.sum(whole => form_feeds_in(pages_in(whole.run)))
  claim 2 * result.extent.sheets == form_feeds_in(result.sides)

  var sides = List<u8>(), pages = 0, sheets = 0
  for statement in statements {
    sides.extend(statement.pages)

    // A blank back puts the next statement on a sheet of its own.
    if statement.page_count % 2 == 1 { sides.push(form_feed) }
    pages += statement.page_count
    sheets += (statement.page_count + 1) / 2
  }

  Piece { household: household.id, extent: Extent { pages, sheets }, sides }
}

// Fails unless the rendering succeeded. An exit code of 0 doesn't show that, since a shell's
// pipeline reports only its last command. So the renderer has to sign off, too.
pub fn whole_statement(account: Id, take run: exec.RunResult) -> Statement {
  claim succeeds == is_whole(account, old run)
  claim if succeeds { result.account == account and result.run == old run }

  if run.status is not :exited(0) or not run.complete {
    fail FailedRendering { account, problem: shell.describe_end(run) }
  }

  spec whole_run = run
  var output = take run.unchecked_output
  last = output.find_last(form_feed) else fail FailedRendering { account, problem: "wrote no page" }
  page_count = count_pages(output[..last + 1])
  if output[last + 1..] != sign_off(account, page_count).bytes {
    fail FailedRendering { account, problem: "didn't end with its account and page count" }
  }

  output.truncate(last + 1)
  Statement { account, pages: output, page_count, run: proof_only(whole_run) }
}

pub fn sign_off(account: Str, pages: Int) -> Text { "end {account} {pages}\n" }

fn count_pages(text: [u8]) -> Int { text.count(byte => byte == form_feed) }
