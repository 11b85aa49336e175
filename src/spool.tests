import file_details
import system { FakeDisk }
import ./helpers { piece_of }

with Fs, Disk, FileInfo, FileControl = FakeDisk.new()

test "a piece's file can't stand in for another's" {
  spool = Spool.create("spool")
  first = spool.put(0, piece_of("H1", sheets: 1))
  second = spool.put(1, piece_of("H2", sheets: 1))
  expect spool.get(first) == piece_of("H1", sheets: 1).sides

  io.rename("spool/0", "spool/1")
  expect spool.get(first) fails io.Error { reason: :missing, .. }
  expect spool.get(second) fails error.Error { .. }
}

test "only the user can read the spool, even if an open one was left" {
  if each(false, true) { file_details.make_folder("spool", 0o777) }
  Spool.clear("spool", households: 1)
  _ = Spool.create("spool")
  expect file_details.metadata("spool", follow: false)?.mode == 0o700
}

test "a disk that's mounted at the spool stays, and is refused" {
  io.make_folders("spool")
  Fs.remove.answer_next(:failed(:busy))  // Linux answers this for a mount point.
  Spool.clear("spool", households: 1)
  expect Spool.create("spool") fails error.Error { .. }
}

test "whenever the power fails as a piece is saved, the spool can be cleared" {
  spool = Spool.create("spool")
  Disk.power_loss_after = each(0..6)
  _ = spool.put(0, piece_of("H1", sheets: 1)).id catch _ { "H1" }
  Disk.restart(each(0..10))
  Spool.clear("spool", households: 1)
  expect not io.exists("spool")
}
