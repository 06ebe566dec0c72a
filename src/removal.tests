import system { FakeDisk }
import unix { FileControl, FileInfo }
import ./extents
import ./fake_probe { FakeProbe }
import ./jobs { Move }
import ./probe { Probe }
import ./samples { day, sample_policy }

with Fs, Disk, FileInfo, FileControl = FakeDisk.new()
with Probe = FakeProbe {}

// Scans scratch/x, and then tries to remove it.
fn remove_x() {
  top = io.Folder.open_to_edit("scratch")
  ledger = due_ledger(top)
  var unlinked: Unlinked = Map()
  remove_file(top, ledger, ledger.datasets[0].members[0], edit unlinked)
}

test "a file that's opened for writing at the last moment stays, under its own name" {
  Fs.write_file("scratch/x", "old")
  FileInfo.has_writer_in.answer_next(:yes)
  expect remove_x() fails KeptBecause.changed
  expect io.list_names("scratch") == ["x"]
}

test "a file that can't be removed gets its name back" {
  Fs.write_file("scratch/x", "old")
  FileControl.remove_in.answer_next(:failed(:denied))
  expect remove_x() fails io.Error { reason: :denied, .. }
  expect io.list_names("scratch") == ["x"]
}

test "a file goes even if the disk is too full to set it aside" {
  Fs.write_file("scratch/x", "old")
  Fs.rename.answer_next(:failed(:full))
  remove_x()
  expect Fs.rename returned :failed(:full)
  expect io.list_names("scratch").is_empty()
}

// A ledger in which all that's in the scratch folder is due on day 74.
fn due_ledger(top: io.Folder) -> Ledger {
  var ledger = Ledger("/here/scratch", sample_policy, day(0))
  found = scanner.scan(top, ledger, extents.everything, (_, _) => none)
  for scanned in [0, 60] { ledger.record_scan(found, day(scanned)) }
  ledger.record_warnings(day(60))
  ledger
}

test "a dataset that has moved since the scan isn't removed, nor are new folders in its place" {
  Fs.write_file("scratch/p/a/x", "old")
  top = io.Folder.open_to_edit("scratch")
  ledger = due_ledger(top)
  top.rename("p/a", "p/a.old")
  top.make_folders("p/a/output")

  var removed = Removed {}, unlinked: Unlinked = Map()
  expect remove_dataset(
    top,
    ledger,
    ledger.datasets[0],
    day(74),
    edit removed,
    edit unlinked,
  ) fails KeptBecause.changed
  expect top.exists("p/a/output") and top.exists("p/a.old/x")
}

test "nothing goes from under a job that has started since the scan, whatever it does" (
  seed: u64,
  first: Move,
  others: List<Move>,
) {
  jobs.prepare("scratch/p/a")
  top = io.Folder.open_to_edit("scratch")
  ledger = due_ledger(top)
  top.save("p/a/restart/state", "new")
  var disk = jobs.disk_with_job(seed, "scratch/p/a", "scratch/p/a/restart/state", [first] + others)
  var removed = Removed {}, unlinked: Unlinked = Map()
  with FileInfo = edit disk {
    expect remove_dataset(
      top,
      ledger,
      ledger.datasets[0],
      day(74),
      edit removed,
      edit unlinked,
    ) fails KeptBecause.changed
  }

  expect removed.names == 0
}
