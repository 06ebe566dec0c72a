import system { FakeDisk }
import unix { FileControl, FileInfo }
import ./samples { day }

with Fs, Disk, FileInfo, FileControl = FakeDisk.new()

// Scans scratch/x, and then tries to remove it.
fn remove_x() {
  top = io.Folder.open_to_edit("scratch")
  found = scanner.scan(top, datasets.everything, (_, _) => none)
  name = found.names[0]
  remove_file(top, name, history.observe(none, found.files[name.inode], day(0)), false)
}

test "a file that's opened for writing at the last moment stays, under its own name" {
  Fs.write_file("scratch/x", "old")
  FileInfo.has_writer_in.answer_next(:yes)
  expect remove_x() fails Hold.changed
  expect io.list_names("scratch") == ["x"]
}

test "a file that can't be removed gets its name back" {
  Fs.write_file("scratch/x", "old")
  FileControl.remove_in.answer_next(:failed(:denied))
  expect remove_x() fails io.Error { reason: :denied, .. }
  expect io.list_names("scratch") == ["x"]
}

test "a file goes even if the disk is too full to set it aside" {
  Fs.write_file("scratch/x", "old")
  Fs.rename.answer_next(:failed(:full))
  remove_x()
  expect Fs.rename returned :failed(:full)
  expect io.list_names("scratch").is_empty()
}
