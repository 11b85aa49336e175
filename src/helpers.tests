// What the tests of several modules share.
import exec
import ./households { Household }
import ./pieces { Piece }

pub const header = "account,name,household,address,zip\n"

pub fn households_of(rows: Str) -> List<Household> {
  households.group(households.parse_customers("{header}{rows}"))
}

pub fn wrote(output: Str) -> exec.RunResult {
  exec.RunResult { status: :exited(0), unchecked_output: copy output.bytes, complete: true }
}

pub fn piece_of(id: Str, sheets: Size) -> Piece {
  pages = "{id}\u{c}".repeat(2 * sheets)
  household = households_of("A1,Ann,{id},1 Elm St,10000")[0]
  pieces.gather(household, [wrote("{pages}end A1 {2 * sheets}\n")])
}
