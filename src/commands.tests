// This counts the disk's reads, which a scene can't.
import file_details
import system { Disk, FakeDisk, FakeStdout }
import tasks
import unix { FileControl, FileInfo }
import ./fake_probe { FakeProbe }
import ./probe { Probe }

with Fs, Disk, FileInfo, FileControl = FakeDisk.new(), Stdout, Console = FakeStdout {}
with Probe = FakeProbe {}

// How many reads it takes to remove a file that has a name in each of these datasets.
fn reads_to_remove(datasets: [u8]) -> Int {
  Fs.write_file("scratch/file", "contents")
  top = io.Folder.open_to_edit("scratch")
  for index, dataset in datasets {
    top.make_folders("{dataset}")
    file_details.make_hard_link_in(top, "file", "{dataset}/{index}")
  }

  _ = scan("state", "scratch")
  _ = tasks.sleep(1h)
  _ = warn("state", "scratch", :everyone)
  _ = tasks.sleep(1h)
  before = Disk.read_at_yielding.calls.size
  _ = remove("state", "scratch", false)
  expect top.list_names().is_empty()
  Disk.read_at_yielding.calls.size - before
}

test "a file's other names add no reading to its removal, wherever they are" (homes: List<u8>) {
  set_time_limit(120s)
  io.make_folders("scratch")
  init("state", "scratch", Policy { keep: 1h, notice: 1h, depth: 1 })
  alone = reads_to_remove([])
  expect alone > 0 and reads_to_remove(homes.map(home => home % 4)) == alone
}
