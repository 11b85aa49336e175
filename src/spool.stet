// Keeps rendered pieces on the disk until their printer asks, since a month's may not fit in
// memory.
import error
import io
import sha256
import ./households { Id }
import ./pieces { Extent, Piece }

pub type Spool { folder: Path }

// A receipt for a piece in the spool. `household` is its position in the job.
pub type Spooled {
  pub readonly household: Size,
  pub readonly id: Id,
  pub readonly extent: Extent,
  digest: [u8; 32],
  pub readonly original: ProofOnly<Piece>,
}
  claim @id == @original.household and @extent == @original.extent
  claim @digest == sha256.sha256_of(@original.sides)

// These are the sides of the piece that was spooled, as far as SHA-256 can tell.
pub spec fn Spooled.matches(self, sides: [u8]) -> Bool {
  sha256.sha256_of(sides) == sha256.sha256_of(@original.sides)
}

// Discards whatever an interrupted run left.
pub fn Spool.create(folder: Path) -> Spool {
  io.remove_tree(folder)
  io.make_private_folders(folder)
  Spool { folder }
}

// Nothing here has to outlast a crash, since the next run renders it again.
pub fn Spool.put(self, household: Size, piece: Piece) -> Spooled {
  claim if succeeds { result.household == household and result.original == piece }

  io.save(@path(household), piece.sides, durable: false)
  Spooled {
    household,
    id: piece.household,
    extent: piece.extent,
    digest: sha256.sha256(piece.sides),
    original: proof_only(piece),
  }
}

// Returns the piece's sides, and fails if the file holds anything else.
pub fn Spool.get(self, spooled: Spooled) -> List<u8> {
  claim if succeeds { spooled.matches(result) }

  sides = io.read(@path(spooled.household))
  if sha256.sha256(sides) != spooled.digest { fail error.other("its file has changed") }
  sides
}

fn Spool.path(self, household: Size) -> Path { "{@folder}/{household}" }
