// Keeps rendered pieces on the disk until their printer asks, since a month's may not fit in
// memory.
import error
import file_trees
import io
import sha256
import ./households { Id }
import ./pieces { Extent, Piece }

// Where the spool goes in a job of this many households. Only `reclaim` can make one, so no spool
// is created before an earlier run's has been cleared.
pub type SpoolSite { folder: Path, households: Size }

pub type Spool { site: SpoolSite }

// A receipt for a piece in the spool. `household` is its position in the job.
pub type Spooled {
  pub readonly household: Size,
  pub readonly id: Id,
  pub readonly extent: Extent,
  digest: [u8; 32],
  pub readonly original: ProofOnly<Piece>,
}
  claim @id == @original.household and @extent == @original.extent
  claim @digest == sha256.sha256_of(@original.sides)

// These are the sides of the piece that was spooled, as far as SHA-256 can tell.
pub spec fn Spooled.matches(self, sides: [u8]) -> Bool {
  sha256.sha256_of(sides) == sha256.sha256_of(@original.sides)
}

// Clears what a killed or failed run has left.
pub fn SpoolSite.reclaim(folder: Path, households: Size) -> SpoolSite {
  site = SpoolSite { folder, households }
  site.clear()
  site
}

// Whatever is still at the site is the user's, so this fails if there's anything.
pub fn Spool.create(site: SpoolSite) -> Spool {
  if io.exists(site.folder) {
    fail error.other(
      "{site.folder.display()} isn't just mailroom's spool, so move it out of the way"
    )
  }

  io.make_private_folders(site.folder)
  Spool { site }
}

pub fn Spool.remove(take self) { @site.clear() }

// Removes the pieces that any run of the job has left, and then the folder if it's empty. Anything
// else is the user's, as is a folder that we can't read or a mount point.
fn SpoolSite.clear(self) {
  if io.stat_no_follow(@folder)?.kind != :folder { return }
  entries = io.list(@folder) catch io.Error { reason: :denied, .. } { return }
  for entry in entries {
    if entry.stat.kind is :file and is_piece_name(entry.name, @households) {
      io.remove("{@folder}/{entry.name}", durable: false)
    }
  }

  is_gone = io.remove_folder_if_empty(@folder) catch io.Error { reason: :busy, .. } { false }
  if not is_gone { io.sync(@folder) }
}

// A piece's file is named for its household's position, as in 12. While it's being saved, it has a
// name such as .12.af63ac4c86019afc.saving~.
fn is_piece_name(name: Str, households: Size) -> Bool {
  number = match name.split('.').list() {
    ["", saving, _, _] if file_trees.is_unfinished(name) => saving
    else => name
  }

  number.to_int() is some(at) and 0 <= at < households and number == "{at}"
}

// Nothing here has to outlast a crash, since the next run renders it again.
pub fn Spool.put(self, household: Size, piece: Piece) -> Spooled {
  claim if succeeds { result.household == household and result.original == piece }

  io.save(@path(household), piece.sides, durable: false)
  Spooled {
    household,
    id: piece.household,
    extent: piece.extent,
    digest: sha256.sha256(piece.sides),
    original: proof_only(piece),
  }
}

// Returns the piece's sides, and fails if the file holds anything else.
pub fn Spool.get(self, spooled: Spooled) -> List<u8> {
  claim if succeeds { spooled.matches(result) }

  sides = io.read(@path(spooled.household))
  if sha256.sha256(sides) != spooled.digest { fail error.other("its file has changed") }
  sides
}

fn Spool.path(self, household: Size) -> Path { "{@site.folder}/{household}" }
