import system { FakeDisk, FileTime }
import tasks
import ./fake_probe { FakeProbe }
import ./jobs { Move }
import ./samples { day, sample_policy }
import ./users { BirthTimes }

fn disk_with_files() -> FakeDisk {
  var disk = FakeDisk.new()
  disk.write_file("scratch/p/a/x", "same")
  disk.write_file("scratch/p/b/y", "same")
  disk.write_file("scratch/z", "other")
  disk
}

with Fs, Disk, FileInfo, FileControl = disk_with_files()
with Probe = FakeProbe {}

fn new_ledger() -> Ledger { Ledger("/here/scratch", sample_policy, day(0)) }

fn scan_afresh() -> Survey {
  scan(io.Folder.open_to_read("scratch"), new_ledger(), extents.everything, (_, _) => none)
}

// Scans afresh, and has a user act whenever the walk comes to a file. `recall` serves as the hook,
// since the scan calls it at just that point: after it has listed the file's folder, and before it
// lists a later one or reads any file. So a race falls in the same place in every run.
fn scan_acting_at_each_file(ledger: Ledger, act: fn(Inode) fails io.Error) -> Survey {
  scan(io.Folder.open_to_read("scratch"), ledger, extents.everything, (inode, _) => {
    act(inode) catch e { panic("{e}") }
    none
  })
}

// The same, for just the file that's now at `path`.
fn scan_acting_at(path: Str, ledger: Ledger, act: fn() fails io.Error) -> Survey {
  file = io.Folder.open_to_read("scratch").stat(path) else panic("{path} is there")
  scan_acting_at_each_file(ledger, inode => if inode == file.inode { act() })
}

fn paths(found: Survey) -> List<Text> { found.names.map(name => copy name.path) }

fn reading_at(found: Survey, path: Str) -> Reading? {
  name = try found.names.first_where(name => name.path == path)
  found.files.get(name.inode)?.reading
}

test "files have the same digest if they have the same contents" {
  found = scan_afresh()
  expect paths(found) == ["p/a/x", "p/b/y", "z"] and found.gaps.is_empty()
  expect reading_at(found, "p/a/x")?.digest == reading_at(found, "p/b/y")?.digest
  expect reading_at(found, "p/a/x")?.digest != reading_at(found, "z")?.digest
}

test "the last byte of a long file counts" {
  var contents = List.filled(read_buffer_bytes + each(0, 1), u8(0))
  io.save("scratch/long", contents)
  before = reading_at(scan_afresh(), "long")?.digest
  contents[contents.size - 1] = 1
  io.save("scratch/long", contents)
  expect reading_at(scan_afresh(), "long")?.digest != before
}

// Something to write in a file of zeros, and how far around it the disk says that there's data.
data Mark { at: u16, byte: u8, before: u8, after: u8 }

// Returns the digest of a file with these contents, whose disk reports these spans.
fn digest_with_spans(bytes: [u8], spans: [Span]) -> Digest {
  io.save("sample", bytes)
  digest_of(io.open("sample"), bytes.size, :left_out, from => spans.filter(span => span.end > from))
}

test "a digest is the same wherever the disk says that the holes are" (
  marks: List<Mark>,
  extra: u16,
) {
  var bytes = List.filled(read_buffer_bytes + 1 + extra, u8(0)), spans = List<Span>()
  for mark in marks {
    at = 5 * Int(mark.at) % bytes.size
    bytes[at] = mark.byte
    spans.push(Span {
      start: max(0, at - 32 * Int(mark.before)),
      end: at + 1 + 32 * Int(mark.after),
    })
  }

  spans.sort_by(span => span.start)
  expect digest_with_spans(bytes, spans)
    == digest_with_spans(bytes, [Span { start: 0, end: bytes.size }])
}

test "a file with more spans than are held at once is read to its end" {
  var bytes = List.filled(2 * read_buffer_bytes, u8(0))
  bytes[bytes.size - 1] = 1
  io.save("sample", bytes)
  digest = digest_of(io.open("sample"), bytes.size, :left_out, from => {
    if from > 0 { return [Span { start: bytes.size - 1, end: bytes.size }] }
    List.filled_by(most_spans, index => Span { start: 2 * index, end: 2 * index + 1 })
  })

  expect digest == digest_with_spans(bytes, [Span { start: 0, end: bytes.size }])
}

test "data that's too far out to read is a failure, and a hole there isn't" {
  file = io.open("scratch/z")
  _ = digest_of(file, Int.max_value(), :left_out, _ => [])
  far = Span { start: readable_bytes, end: readable_bytes + 1 }
  expect digest_of(file, Int.max_value(), :left_out, _ => [far]) fails io.Error {
    reason: :too_large,
    ..,
  }
}

test "a link is a file of its own, and isn't followed" {
  Fs.write_file("home/secret", "")
  file_details.make_symlink("../home", "scratch/link")
  expect paths(scan_afresh()) == ["link", "p/a/x", "p/b/y", "z"]
}

test "a mount point, and what can't be read, are gaps" {
  Fs.mount("scratch/p/a")
  file_details.chmod("scratch/p/b", 0)
  file_details.chmod("scratch/z", 0)
  found = scan_afresh()
  expect found.names.is_empty()
  expect found.gaps == [
    Gap { path: "p/a", is_folder: true, cause: :mount_point },
    Gap { path: "p/b", is_folder: true, cause: :failed(:denied) },
    Gap { path: "z", is_folder: false, cause: :failed(:denied) },
  ]
}

test "a file isn't read if its reading is recalled" {
  recalled = Reading { born: 7, digest: [7; 32], is_settled: true }
  expect reading_at(
    scan(io.Folder.open_to_read("scratch"), new_ledger(), extents.everything, (_, _) => recalled),
    "z",
  ) == recalled
}

test "a stamp settles once the disk's clock has moved on" {
  expect reading_at(scan_afresh(), "z")?.is_settled == false
  _ = tasks.sleep(3s)
  expect reading_at(scan_afresh(), "z")?.is_settled == true
}

test "a touched file keeps its age if its folder is renamed before the scan gets to read it" {
  top = io.Folder.open_to_edit("scratch")
  var ledger = new_ledger()
  ledger.record_scan(scan_afresh(), day(0))
  _ = tasks.sleep(1h)
  file_details.set_metadata(top, "p/a/x", modified: FileTime.of(Clock.now()))

  // The walk comes to z last, and then the reading begins.
  interrupted = scan_acting_at("z", new_ledger(), () => top.rename("p/a", "p/renamed"))

  expect interrupted.gaps == [
    Gap { path: "p/a", is_folder: true, cause: :moved },
    Gap { path: "p/a/x", is_folder: false, cause: :moved },
  ]
  ledger.record_scan(interrupted, day(1))
  ledger.record_scan(scan_afresh(), day(2))
  expect ledger.datasets.map(dataset => dataset.last_change(ledger.records))
    == [day(0), day(0), day(0)]
}

test "a file that's deleted after its folder was listed is a gap, and the scan goes on" {
  Fs.write_file("scratch/p/a/y", "temporary")
  top = io.Folder.open_to_edit("scratch")
  found = scan_acting_at_each_file(new_ledger(), _ => top.remove("p/a/y"))

  expect paths(found) == ["p/a/x", "p/b/y", "z"]
  expect found.gaps == [
    Gap { path: "p/a", is_folder: true, cause: :moved },
    Gap { path: "p/a/y", is_folder: false, cause: :moved },
  ]
}

test "a link isn't given the target of another that has taken its name since the walk" {
  top = io.Folder.open_to_edit("scratch")
  file_details.make_symlink_below(top, "p/a/link", "x")
  file_details.make_symlink_below(top, "p/b/link", "y")
  link = file_details.metadata_in(top, "p/a/link")?.inode else 0
  found = scan_acting_at("z", new_ledger(), () => top.rename("p/b/link", "p/a/link"))

  expect found.files.get(link) is none and found.unreadable.has(link)
}

test "a pipe isn't given the birth time of another that has taken its name since the walk" {
  top = io.Folder.open_to_edit("scratch")
  file_details.make_pipe("scratch/p/a/pipe", 0o600)
  file_details.make_pipe("scratch/p/b/pipe", 0o600)
  pipe = file_details.metadata_in(top, "p/a/pipe")?.inode else 0
  found = scan_acting_at("z", new_ledger(), () => top.rename("p/b/pipe", "p/a/pipe"))

  expect found.files.get(pipe) is none and found.unreadable.has(pipe)
  expect found.gaps.all(gap => gap.cause is :moved)
}

fn watched(ledger: Ledger) -> datasets.Dataset? {
  ledger.datasets.first_where(dataset => dataset.name() == "p/a")
}

// Scans into the ledger on a disk with birth times, and returns when p/a last changed.
fn rescan(edit ledger: Ledger, today: Int) -> Moment? {
  ledger.record_scan(scan_with_births(ledger), day(today))
  watched(ledger)?.last_change(ledger.records)
}

fn scan_with_births(ledger: Ledger) -> Survey {
  with FileInfo = BirthTimes {}, Probe = FakeProbe { has_birth_times: true } {
    scan(
      io.Folder.open_to_read("scratch"),
      ledger,
      extents.everything,
      (inode, stamp) => ledger.recall(inode, stamp),
    )
  }
}

// The ledger of a version with layout 2, which saw everything on day 0 and warned of it on day 60.
fn layout_2_ledger() -> Ledger {
  _ = tasks.sleep(3s)
  var ledger = new_ledger(), found = with FileInfo = BirthTimes {} { scan_afresh() }
  for name in found.names {
    edit reading = found.files[name.inode].reading
    reading.predates_probe = true
    top = io.Folder.open_to_read("scratch")
    reading.digest = sha256.sha256(
      if file_details.metadata_in(top, name.path)?.kind == :link {
        concat(["link\n", file_details.link_target_in(top, name.path)])
      } else {
        concat(["file\n", top.read(name.path)])
      }
    )
  }

  for today in [0, 60] { ledger.record_scan(found, day(today)) }
  ledger.record_warnings(day(60))
  ledger
}

test "a link from layout 2 keeps its age and warning, and then is known by its birth time" {
  file_details.make_symlink("x", "scratch/p/a/link")
  var ledger = layout_2_ledger()
  expect rescan(edit ledger, 61) == day(0)
  expect watched(ledger)?.warned() == day(60)

  io.rename("scratch/p/a/link", "away")
  _ = rescan(edit ledger, 62)
  io.rename("away", "scratch/p/a/link")
  expect rescan(edit ledger, 63) == day(0)
}

test "until it's found again, a link from layout 2 has just its folder to vouch for it" {
  (path, changed) = each(("scratch/p/a", 0), ("scratch/p/a/link", 62))
  top = io.Folder.open_to_edit("scratch")
  file_details.make_symlink_below(top, "p/a/link", "x")
  var ledger = layout_2_ledger()
  io.rename(system.any_path(path), "away")
  _ = rescan(edit ledger, 61)
  io.rename("away", system.any_path(path))
  file_details.set_metadata(top, "p/a/link", modified: FileTime.of(Clock.now()))
  expect rescan(edit ledger, 62) == day(changed)
}

test "a file from layout 2 keeps its age and warning when it's touched, though it has holes" {
  top = io.Folder.open_to_edit("scratch")
  top.open_to_write("p/a/x").resize(each(4, 5, 2 * read_buffer_bytes))
  var ledger = layout_2_ledger()
  for today in [61, 62] {
    file_details.set_metadata(top, "p/a/x", modified: FileTime.of(day(today)))
    expect rescan(edit ledger, today) == day(0)
    expect watched(ledger)?.warned() == day(60)
  }

  top.open_to_write("p/a/x").write_at(0, "S")
  _ = tasks.sleep(1s)
  expect rescan(edit ledger, 63) == day(63)
}

test "a file from layout 2 is no longer read in full once it's resized or made again" {
  top = io.Folder.open_to_edit("scratch")
  var ledger = layout_2_ledger()
  if each(false, true) {
    top.open_to_write("p/a/x").resize(5)
  } else {
    file_details.set_metadata(top, "p/a/x", group: 7)  // That's its birth time here.
  }

  expect rescan(edit ledger, 61) == day(61)
  expect not ledger.records[top.stat("p/a/x")?.inode else 0].latest.reading.predates_probe
}

test "a copy of a file from layout 2 is still reported as a sweep" {
  top = io.Folder.open_to_edit("scratch")
  var ledger = layout_2_ledger()
  top.save("p/a/x", top.read("p/a/x"))
  _ = rescan(edit ledger, 61)
  expect ledger.sweeps.get("p/a")?.last_activity.copied == 1
}

// A folder on the way down a tree, which may have a side branch and a file after the next level.
data Level { descent: u8, has_branch: Bool, has_file: Bool }

test "however deep a tree is, and wherever files are made meanwhile, all that stays is found" (
  levels: List<Level>,
  turn: u8,
) {
  var folder = "p/a", folders: List<Text> = ["p"], expected = paths(scan_afresh())
  for level in levels.first_items(6) {
    folder.add("/d".repeat(1 + level.descent % 80))
    folders.push(folder)
    if level.has_branch { expected.push("{folder}/e/x") }
    if level.has_file { expected.push("{folder}/f") }
  }

  expected.push("{folder}/bottom")
  for path in expected { Fs.write_file("scratch/{path}", "") }
  top = io.Folder.open_to_edit("scratch")
  var made = Int(turn)
  found = scan_acting_at_each_file(new_ledger(), _ => {
    made += 1
    top.save("{folders[made % folders.size]}/log{made}", "")
  })

  expect paths(found).filter(path => not path.contains("/log")).sorted() == expected.sorted()
  expect found.gaps.all(gap => gap.cause is not :failed(_) and not gap.path.starts_with("p/b"))
}

// Scans p/a once its input has expired. A job has a checkpoint at `from`, and replaces it with one
// at `to` while the input is walked.
fn scan_past_checkpoint(from: Str, to: Str, deleted: Str) -> Ledger {
  top = io.Folder.open_to_edit("scratch")
  Fs.write_file("scratch/p/a/input/data", "old")
  var ledger = new_ledger()
  ledger.record_scan(scan_afresh(), day(0))
  Fs.write_file("scratch/{from}", "first")
  found = scan_acting_at("p/a/input/data", ledger, () => {
    Fs.write_file("scratch/{to}", "second")
    top.remove_tree(deleted)
  })

  ledger.record_scan(found, day(60))
  ledger
}

fn listed(ledger: Ledger) -> List<Text> {
  ledger.datasets.filter(dataset => ledger.is_listed(dataset)).map(dataset => dataset.name())
}

test "a job that makes a new folder for each checkpoint isn't listed" {
  ledger = scan_past_checkpoint("p/a/step1/state", "p/a/step2/state", deleted: "p/a/step1")
  expect listed(ledger) == [".", "p/b"]
}

test "a job that saves in two folders by turns isn't listed" {
  io.make_folders("scratch/p/a/ckpt")
  from = "p/a/restart/state"
  expect listed(scan_past_checkpoint(from, "p/a/ckpt/state", deleted: from)) == [".", "p/b"]
}

test "whatever a job does during a scan, its dataset isn't listed, and the quiet ones are" (
  seed: u64,
  first: Move,
  others: List<Move>,
) {
  top = io.Folder.open_to_edit("scratch")
  jobs.prepare("scratch/p/a")
  top.save("p/loose", "old")
  var ledger = new_ledger()
  ledger.record_scan(scan_afresh(), day(0))
  top.save("p/a/restart/state", "new")
  _ = tasks.sleep(each(0s, 1h))
  var disk = jobs.disk_with_job(seed, "scratch/p/a", "scratch/p/a/restart/state", [first] + others)
  ledger.record_scan(with FileInfo = edit disk { scan_afresh() }, day(60))
  expect listed(ledger) == [".", "p/.", "p/b"]
}

// When the file at `path` was first seen and last changed.
fn dates_of(ledger: Ledger, path: Str) -> (Moment, Moment) {
  stat = io.Folder.open_to_read("scratch").stat(path) else panic("{path} is there")
  (ledger.records[stat.inode].first_seen, ledger.records[stat.inode].changed)
}

test "a file keeps its dates if a rename hides it from two scans, a keep period apart" {
  (from, to) = each(("p/b", "p/c"), ("p/a/y", "p/a/z"), ("p/a/y/data", "p/a/z"))
  path = if from == "p/b" { "p/b/y" } else { "p/a/y/data" }
  Fs.write_file("scratch/p/a/y/data", "old")
  top = io.Folder.open_to_edit("scratch")
  var ledger = new_ledger()
  _ = rescan(edit ledger, 0)

  // When the walk comes to p/a/x, it has listed p and p/a, and no other folder below them.
  for today in [1, 61] {
    found = scan_acting_at("p/a/x", ledger, () => top.rename(from, to))

    ledger.record_scan(found, day(today))
    top.rename(to, from)
  }

  _ = rescan(edit ledger, 62)
  expect dates_of(ledger, path) == (day(0), day(0))
}

test "whatever a job renames, no file gets younger unless it hides in another dataset" (
  seed: u64,
  choices: u8,
) {
  moves =
    [Move.rename_file, :rename_folder, :rename_home].filter(move => (choices >> Int(move)) % 2 == 0)
  jobs.prepare("scratch/p/a")
  Fs.write_file("scratch/p/a/restart/state", "old")
  var ledger = new_ledger()
  var disk =
    jobs.disk_with_job(seed, "scratch/p/a", "scratch/p/a/restart/state", moves + [:rename_file])
  _ = rescan(edit ledger, 0)
  var paths = Map.of(scan_afresh().names, name => (name.inode, copy name.path))
  var escaped = Set<Inode>()
  for period in 0..4 {
    home = "{disk.job_home().trim_prefix("scratch/")}/"
    found = with FileInfo = edit disk { scan_with_births(ledger) }
    ledger.record_scan(found, day(1 + 60 * period))
    for name in found.names { paths[name.inode] = name.path }
    for inode, names in found.unreadable { paths[inode] = names[0] }

    // The limit is a file that's hidden inside a dataset other than the one where it was last seen.
    is_hiding = found.folders.has(home.trim_suffix("/"))
    for inode, path in paths {
      if is_hiding and not found.has_found(inode) and not path.starts_with(home) {
        escaped.add(inode)
      }
    }
  }

  _ = rescan(edit ledger, 200)
  for inode, record in ledger.records {
    expect escaped.has(inode) or (record.first_seen, record.changed) == (day(0), day(0))
  }
}

test "a scan notes just the folders that changed while it ran, before or after it listed them" {
  top = io.Folder.open_to_edit("scratch")
  expect scan_afresh().ctime_moved_in.is_empty()
  Fs.write_file("scratch/p/c/x", "")
  folder = each("p", "p/a", "p/c")
  found = scan_acting_at("p/b/y", new_ledger(), () => {
    _ = tasks.sleep(1s)
    top.make_folders("{folder}/brief")
    top.remove("{folder}/brief")
  })

  expect found.ctime_moved_in.keys() == [folder] and found.gaps.is_empty()
}
