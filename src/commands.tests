import file_details
import random
import system { Disk, FakeDisk, FakeStdout }
import tasks
import unix { FileControl, FileInfo }
import ./fake_probe { FakeProbe }
import ./jobs { Job, Move, Sweep }
import ./probe { Probe }
import ./samples

with Fs, Disk, FileInfo, FileControl = FakeDisk.new(), Stdout, Console = FakeStdout {}
with Probe = FakeProbe {}

// How many reads it takes to remove a file that has a name in each of these datasets.
fn reads_to_remove(datasets: [u8]) -> Int {
  Fs.write_file("scratch/file", "contents")
  top = io.Folder.open_to_edit("scratch")
  for index, dataset in datasets {
    top.make_folders("{dataset}")
    file_details.make_hard_link_in(top, "file", "{dataset}/{index}")
  }

  _ = scan("state", "scratch")
  _ = tasks.sleep(1h)
  _ = warn("state", "scratch", :everyone)
  _ = tasks.sleep(1h)
  before = Disk.read_at_yielding.calls.size
  _ = remove("state", "scratch", false)
  expect top.list_names().is_empty()
  Disk.read_at_yielding.calls.size - before
}

test "a file's other names add no reading to its removal, wherever they are" (homes: List<u8>) {
  set_time_limit(120s)
  io.make_folders("scratch")
  init("state", "scratch", Policy { keep: 1h, notice: 1h, depth: 1 })
  alone = reads_to_remove([])
  expect alone > 0 and reads_to_remove(homes.map(home => home % 4)) == alone
}

fn pass_days(days: Int) { _ = tasks.sleep(24h * days) }

// Ends on the day that p/a and the loose file beside it expire. 1001 owns p/a/ckpt/x, and 0 the
// rest.
fn start_expired() {
  jobs.prepare("scratch/p/a")
  Fs.write_file("scratch/p/loose", "old")
  file_details.chown("scratch/p/a/ckpt/x", 1001, none)
  init("state", "scratch", samples.sample_policy)
  _ = scan("state", "scratch")
  pass_days(60)
}

fn all_paths() -> List<Text> {
  io.walk("scratch", _ => true).map(entry => "scratch/{entry.name}")
}

// Each owner's list, by its file name.
fn lists() -> Map<Text, Text> {
  Map.of(io.list_names("state/warnings"), name => {
    (copy name, io.read_text("state/warnings/{name}"))
  })
}

// What the report says of each dataset.
fn statuses() -> List<Text> {
  rows = report.overview(store.load("state"), Clock.now()).split_text("\n\n").list()[1].lines()
  rows[1..].map(row => copy row.cut_text("Z  ").1 else "{row}")
}

// The lines that have been printed since the last call.
fn printed() -> List<Text> {
  replace(edit Stdout.out, []).utf8_lossy().lines().map(line => copy line)
}

type Run = scan | warn | warn_one | dry_run | remove

fn Run.go(self) -> Completion {
  match self {
    :scan => scan("state", "scratch")
    :warn => warn("state", "scratch", :everyone)
    :warn_one => warn("state", "scratch", :owner(1001))
    :dry_run => remove("state", "scratch", true)
    :remove => remove("state", "scratch", false)
  }
}

fn Run.go_during(self, take sweep: Sweep) {
  expect (with FileInfo = take sweep { @go() }) is :whole
}

test "whatever sweeps overlap whichever runs, the lists stand and the data goes on their date" (
  seed: u64,
  runs: List<Run>,
) {
  set_time_limit(120s)
  var rng = random.new(seed)
  start_expired()
  _ = Run.warn.go()
  deadline =
    store.load("state").datasets[0].deadline(samples.sample_policy) else panic("it's warned")
  (paths, listed, warned) = (all_paths(), lists(), statuses())
  for run in runs.first_items(4) {
    pass_days(3)
    run.go_during(Sweep.draw(edit rng, paths))
    expect (all_paths(), lists(), statuses()) == (paths, listed, warned)
  }

  _ = tasks.sleep(deadline - Clock.now())
  Run.warn.go_during(Sweep.draw(edit rng, paths))
  expect lists() == listed and statuses() == ["due", "due"]
  Run.remove.go_during(Sweep.draw(edit rng, paths))
  _ = Run.remove.go()
  expect all_paths().filter(path => Fs.files.has(path)).is_empty()
}

test "a dataset that's due stays while a job has a new file in it, whatever that job does" (
  seed: u64,
  first: Move,
  others: List<Move>,
) {
  set_time_limit(480s)
  start_expired()
  _ = Run.warn.go()
  pass_days(14)
  Fs.write_file("scratch/p/a/restart/state", "new")
  var job = Job(seed, "scratch/p/a", "scratch/p/a/restart/state", [first] + others)
  for run in [Run.remove, :warn, :remove] {
    expect (with FileInfo = edit job { run.go() }) is :whole
    pass_days(14)
  }

  removals = printed().filter(line => line.starts_with("removed ") or line.contains("the rest of"))
  expect removals == ["removed p/. (1 file, 3 B)"]
}

// Touches p/a's folders without a pause.
fn endless_sweep() -> Sweep {
  Sweep { paths: ["scratch/p/a", "scratch/p/a/input/sub"], has_whole_seconds: each(false, true) }
}

test "a due dataset is kept while it's swept, and goes at the next remove" {
  start_expired()
  _ = Run.warn.go()
  pass_days(15)
  _ = printed()
  Run.remove.go_during(endless_sweep())
  expect printed() == [
    "scanned 5 files in 2 datasets",
    "removed p/. (1 file, 3 B)",
    "kept p/a: its folders' times kept moving, so a job may be running in it",
  ]
  expect statuses() == ["due"]

  _ = Run.remove.go()
  expect printed() == ["scanned 4 files in 1 dataset", "removed p/a (4 files, 12 B)"]
}

test "a warn during a sweep starts no notice, and moves no date that another owner has" {
  start_expired()
  io.remove("scratch/p/loose")
  _ = warn("state", "scratch", :owner(each(1001, 1002)))  // 1002 has no files.
  (listed, before) = (lists(), store.load("state").datasets[0].members)
  pass_days(5)
  audience: Audience = each(:everyone, :owner(0), :owner(1001))
  expect (with FileInfo = endless_sweep() { warn("state", "scratch", audience) }) is :whole
  expect lists() == listed and store.load("state").datasets[0].members == before
  expect statuses() == ["expired, not warned"]

  // Nor has it given a deadline that a shorter notice would have to wait for.
  set_policy("state", Policy { ..samples.sample_policy, notice: 24h }, false)
  _ = Run.warn.go()
  pass_days(10)
  _ = Run.remove.go()
  expect all_paths() == ["scratch/p"]
}

test "a sweep doesn't save the warning of a dataset that has changed or can't all be read" {
  start_expired()
  _ = Run.warn.go()
  is_locked = each(false, true)
  if is_locked {
    file_details.chmod("scratch/p/a/ckpt", 0)
  } else {
    Fs.write_file("scratch/p/a/{each("new", "ckpt/x")}", "new results")
  }

  _ = with FileInfo = endless_sweep() { Run.warn.go() }
  expect store.load("state").datasets[1].members.all(member => member.warned is none)
  expect lists().keys() == ["0.txt"] and not lists()["0.txt"].contains("p/a")
}

test "sweeping empty folders makes no dataset of them" {
  io.make_folders("scratch/p/a/input/sub")
  init("state", "scratch", samples.sample_policy)
  Run.remove.go_during(endless_sweep())
  expect printed() == ["scanned 0 files in 0 datasets"]
}
