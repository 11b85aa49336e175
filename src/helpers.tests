// What the tests of several modules share.
import ./households { Household }

pub const header = "account,name,household,address,zip\n"

pub fn households_of(rows: Str) -> List<Household> {
  households.group(households.parse_customers("{header}{rows}"))
}
