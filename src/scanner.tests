import system { FakeDisk, FileTime }
import tasks
import ./fake_probe { FakeProbe }
import ./samples { day, sample_policy }
import ./users { BirthTimes }

fn disk_with_files() -> FakeDisk {
  var disk = FakeDisk.new()
  disk.write_file("scratch/p/a/x", "same")
  disk.write_file("scratch/p/b/y", "same")
  disk.write_file("scratch/z", "other")
  disk
}

with Fs, Disk, FileInfo, FileControl = disk_with_files()
with Probe = FakeProbe {}

fn new_ledger() -> Ledger { Ledger("/here/scratch", sample_policy, day(0)) }

fn scan_afresh() -> Survey {
  scan(io.Folder.open_to_read("scratch"), new_ledger(), datasets.everything, (_, _) => none)
}

fn paths(found: Survey) -> List<Text> { found.names.map(name => copy name.path) }

fn reading_at(found: Survey, path: Str) -> Reading? {
  name = try found.names.first_where(name => name.path == path)
  found.files.get(name.inode)?.reading
}

test "files have the same digest if they have the same contents" {
  found = scan_afresh()
  expect paths(found) == ["p/a/x", "p/b/y", "z"] and found.gaps.is_empty()
  expect reading_at(found, "p/a/x")?.digest == reading_at(found, "p/b/y")?.digest
  expect reading_at(found, "p/a/x")?.digest != reading_at(found, "z")?.digest
}

test "the last byte of a long file counts" {
  var contents = List.filled(read_buffer_bytes + each(0, 1), u8(0))
  io.save("scratch/long", contents)
  before = reading_at(scan_afresh(), "long")?.digest
  contents[contents.size - 1] = 1
  io.save("scratch/long", contents)
  expect reading_at(scan_afresh(), "long")?.digest != before
}

test "a link is a file of its own, and isn't followed" {
  Fs.write_file("home/secret", "")
  file_details.make_symlink("../home", "scratch/link")
  expect paths(scan_afresh()) == ["link", "p/a/x", "p/b/y", "z"]
}

test "a mount point, and what can't be read, are gaps" {
  Fs.mount("scratch/p/a")
  file_details.chmod("scratch/p/b", 0)
  file_details.chmod("scratch/z", 0)
  found = scan_afresh()
  expect found.names.is_empty()
  expect found.gaps == [
    Gap { path: "p/a", is_folder: true, cause: :mount_point },
    Gap { path: "p/b", is_folder: true, cause: :failed(:denied) },
    Gap { path: "z", is_folder: false, cause: :failed(:denied) },
  ]
}

test "a file isn't read if its reading is recalled" {
  recalled = Reading { born: 7, digest: [7; 32], is_settled: true }
  expect reading_at(
    scan(io.Folder.open_to_read("scratch"), new_ledger(), datasets.everything, (_, _) => recalled),
    "z",
  ) == recalled
}

test "a stamp settles once the disk's clock has moved on" {
  expect reading_at(scan_afresh(), "z")?.is_settled == false
  _ = tasks.sleep(3s)
  expect reading_at(scan_afresh(), "z")?.is_settled == true
}

test "a touched file keeps its age if its folder is renamed before the scan gets to read it" {
  top = io.Folder.open_to_edit("scratch")
  var ledger = new_ledger()
  ledger.record_scan(scan_afresh(), day(0))
  _ = tasks.sleep(1h)
  file_details.set_metadata(top, "p/a/x", modified: FileTime.of(Clock.now()))

  // The walk comes to z last, and then the reading begins.
  z = top.stat("z")?.inode
  interrupted = scan(top, new_ledger(), datasets.everything, (inode, _) => {
    if inode == z {
      top.rename("p/a", "p/renamed") catch _ { panic("p/a is there") }
    }

    none
  })

  expect interrupted.gaps == [Gap { path: "p/a/x", is_folder: false, cause: :moved }]
  ledger.record_scan(interrupted, day(1))
  ledger.record_scan(scan_afresh(), day(2))
  expect ledger.datasets.map(dataset => dataset.last_change(ledger.records))
    == [day(0), day(0), day(0)]
}

test "a file that's deleted after its folder was listed is a gap, and the scan goes on" {
  Fs.write_file("scratch/p/a/y", "temporary")
  top = io.Folder.open_to_edit("scratch")
  found = scan(top, new_ledger(), datasets.everything, (_, _) => {
    top.remove("p/a/y") catch _ { panic("removing what's missing succeeds") }
    none
  })

  expect paths(found) == ["p/a/x", "p/b/y", "z"]
  expect found.gaps == [Gap { path: "p/a/y", is_folder: false, cause: :moved }]
}

test "a link isn't given the target of another that has taken its name since the walk" {
  top = io.Folder.open_to_edit("scratch")
  file_details.make_symlink_below(top, "p/a/link", "x")
  file_details.make_symlink_below(top, "p/b/link", "y")
  (link, z) = (file_details.metadata_in(top, "p/a/link")?.inode else 0, top.stat("z")?.inode)
  found = scan(top, new_ledger(), datasets.everything, (inode, _) => {
    if inode == z {
      top.rename("p/b/link", "p/a/link") catch _ { panic("p/b/link is there") }
    }

    none
  })

  expect found.files.get(link) is none and found.unread.has(link)
}

test "a pipe isn't given the birth time of another that has taken its name since the walk" {
  top = io.Folder.open_to_edit("scratch")
  file_details.make_pipe("scratch/p/a/pipe", 0o600)
  file_details.make_pipe("scratch/p/b/pipe", 0o600)
  (pipe, z) = (file_details.metadata_in(top, "p/a/pipe")?.inode else 0, top.stat("z")?.inode)
  found = scan(top, new_ledger(), datasets.everything, (inode, _) => {
    if inode == z {
      top.rename("p/b/pipe", "p/a/pipe") catch _ { panic("p/b/pipe is there") }
    }

    none
  })

  expect found.files.get(pipe) is none and found.unread.has(pipe)
  expect found.gaps.all(gap => gap.cause is :moved)
}

// Scans into the ledger on a disk with birth times, and returns when `dataset` last changed.
fn rescan(edit ledger: Ledger, today: Int, dataset: Str) -> Moment? {
  found = with FileInfo = BirthTimes {}, Probe = FakeProbe { has_birth_times: true } {
    scan(
      io.Folder.open_to_read("scratch"),
      ledger,
      datasets.everything,
      (inode, stamp) => ledger.recall(inode, stamp),
    )
  }

  ledger.record_scan(found, day(today))
  ledger.datasets.first_where(other => other.name == dataset)?.last_change(ledger.records)
}

// The ledger of an earlier version, which saw everything on day 0 and warned of it on day 60.
fn legacy_ledger() -> Ledger {
  _ = tasks.sleep(3s)
  var ledger = new_ledger(), found = with FileInfo = BirthTimes {} { scan_afresh() }
  for _, edit seen in found.files { seen.reading.is_legacy = true }
  for today in [0, 60] { ledger.record_scan(found, day(today)) }
  ledger.record_warnings(day(60))
  ledger
}

test "a link in an old ledger keeps its age and warning, and then is known by its birth time" {
  file_details.make_symlink("x", "scratch/p/a/link")
  var ledger = legacy_ledger()
  expect rescan(edit ledger, 61, "p/a") == day(0)
  expect ledger.datasets[0].warned() == day(60)

  io.rename("scratch/p/a/link", "away")
  _ = rescan(edit ledger, 62, "p/a")
  io.rename("away", "scratch/p/a/link")
  expect rescan(edit ledger, 63, "p/a") == day(0)
}

test "until it's found again, a link in an old ledger has just its folder to vouch for it" {
  (path, changed) = each(("scratch/p/a", 0), ("scratch/p/a/link", 62))
  top = io.Folder.open_to_edit("scratch")
  file_details.make_symlink_below(top, "p/a/link", "x")
  var ledger = legacy_ledger()
  io.rename(system.any_path(path), "away")
  _ = rescan(edit ledger, 61, "p/a")
  io.rename("away", system.any_path(path))
  file_details.set_metadata(top, "p/a/link", modified: FileTime.of(Clock.now()))
  expect rescan(edit ledger, 62, "p/a") == day(changed)
}
