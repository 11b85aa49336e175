// The right to send one piece to its printer, once. Keep this module small, since any code in it
// can make one.
import ./job { Job }
import ./ledger { Ledger, Placement }
import ./spool { Spooled }

// It can't be copied, and sending the piece uses it up.
pub unique type Dispatch {
  pub readonly piece: Spooled,
  pub readonly tray: Size,
  pub readonly sides: List<u8>,
}
  claim @piece.matches(@sides)

// The ledger has this very piece as uncertain, in this tray, and its household isn't pulled.
pub spec fn Dispatch.is_listed_in(self, ledger: Ledger) -> Bool {
  @piece.household < ledger.fates.size
    and ledger.households[@piece.household].id == @piece.id
    and ledger.pulls[@piece.household] is none
    and ledger.fates[@piece.household] is :uncertain(placed, _)
    and placed == Placement { tray: @tray, extent: @piece.extent }
}

// Records the piece as sent.
pub fn Dispatch.record(
  edit job: Job,
  take piece: Spooled,
  take sides: List<u8>,
  tray: Size,
) -> Dispatch {
  require job.ledger.households[piece.household].id == piece.id
  proved require piece.matches(sides)

  // A household gets a Dispatch only by leaving the reprint list, so it can't get a second.
  claim (old job).ledger.fates[result.piece.household] is :withheld(_, _)
  claim result.is_listed_in(job.ledger)
  claim job.ledger.pulls == (old job).ledger.pulls

  job.record(:changed(piece.household, :sent(Placement { tray, extent: piece.extent })))
  Dispatch { piece, tray, sides }
}
