// Whole commands that overlap a sweep or a running job (rules 3 and 13).
//
// These aren't scenes, since a scene's user acts just once during a command, and these have to act
// before each of its calls to the disk. So they call the commands themselves, with the sweep or the
// job wrapped around the disk, and days pass by sleeping.
import file_details
import io
import random
import system { FakeDisk, FakeStdout }
import tasks
import unix { FileControl, FileInfo }
import ./audience { Audience }
import ./commands { Completion }
import ./fake_probe { FakeProbe }
import ./jobs { BusyDisk, Move }
import ./policy { Policy }
import ./probe { Probe }
import ./readers { read_lists, statuses_in }
import ./report
import ./samples
import ./store

with Fs, Disk, FileInfo, FileControl = FakeDisk.new(), Stdout, Console = FakeStdout {}
with Probe = FakeProbe {}

const day = 24h

// Ends on the day that p/a and the loose file beside it expire. 1001 owns p/a/ckpt/x, and 0 the
// rest.
fn start_expired() {
  jobs.prepare("scratch/p/a")
  Fs.write_file("scratch/p/loose", "old")
  file_details.chown("scratch/p/a/ckpt/x", 1001, none)
  commands.init("state", "scratch", samples.sample_policy)
  _ = commands.scan("state", "scratch")
  _ = tasks.sleep(60 * day)
}

fn all_paths() -> List<Text> {
  io.walk("scratch", _ => true).map(entry => "scratch/{entry.name}")
}

fn overview() -> Text { report.overview(store.load("state"), Clock.now()) }

// The lines that have been printed since the last call.
fn printed() -> List<Text> {
  replace(edit Stdout.out, []).utf8_lossy().lines().map(line => copy line)
}

type Run = scan | warn | warn_one | dry_run | remove

fn Run.go(self) -> Completion {
  match self {
    :scan => commands.scan("state", "scratch")
    :warn => commands.warn("state", "scratch", :everyone)
    :warn_one => commands.warn("state", "scratch", :owner(1001))
    :dry_run => commands.remove("state", "scratch", true)
    :remove => commands.remove("state", "scratch", false)
  }
}

fn Run.go_during(self, take disk: BusyDisk) {
  expect (with FileInfo = take disk { @go() }) is :whole
}

test "whatever sweeps overlap whichever runs, the lists stand and the data goes on their date" (
  seed: u64,
  runs: List<Run>,
) {
  set_time_limit(120s)
  var rng = random.new(seed)
  start_expired()
  _ = Run.warn.go()
  deadline =
    store.load("state").datasets[0].deadline(samples.sample_policy) else panic("it's warned")
  (paths, listed, warned) = (all_paths(), read_lists(), statuses_in(overview()))
  for run in runs.first_items(4) {
    _ = tasks.sleep(3 * day)
    run.go_during(jobs.disk_with_drawn_sweep(edit rng, paths))
    expect (all_paths(), read_lists(), statuses_in(overview())) == (paths, listed, warned)
  }

  _ = tasks.sleep(deadline - Clock.now())
  Run.warn.go_during(jobs.disk_with_drawn_sweep(edit rng, paths))
  expect read_lists() == listed and statuses_in(overview()) == ["due", "due"]
  Run.remove.go_during(jobs.disk_with_drawn_sweep(edit rng, paths))
  _ = Run.remove.go()
  expect all_paths().filter(path => Fs.files.has(path)).is_empty()
}

test "a dataset that's due stays while a job has a new file in it, whatever that job does" (
  seed: u64,
  first: Move,
  others: List<Move>,
) {
  set_time_limit(480s)
  start_expired()
  _ = Run.warn.go()
  _ = tasks.sleep(14 * day)
  Fs.write_file("scratch/p/a/restart/state", "new")
  var disk = jobs.disk_with_job(seed, "scratch/p/a", "scratch/p/a/restart/state", [first] + others)
  for run in [Run.remove, :warn, :remove] {
    disk.allow_new_folders(100)
    expect (with FileInfo = edit disk { run.go() }) is :whole
    _ = tasks.sleep(14 * day)
  }

  removals = printed().filter(line => line.starts_with("removed ") or line.contains("the rest of"))
  expect removals == ["removed p/. (1 file, 3 B)"]
}

// Touches p/a's folders without a pause.
fn endless_sweep() -> BusyDisk {
  jobs.disk_with_endless_sweep(["scratch/p/a", "scratch/p/a/input/sub"], each(false, true))
}

test "a due dataset is kept while it's swept, and goes at the next remove" {
  start_expired()
  _ = Run.warn.go()
  _ = tasks.sleep(15 * day)
  _ = printed()
  Run.remove.go_during(endless_sweep())
  expect printed() == [
    "scanned 5 files in 2 datasets",
    "removed p/. (1 file, 3 B)",
    "kept p/a: its folders' times kept moving, so a job may be running in it",
  ]
  expect statuses_in(overview()) == ["due"]

  _ = Run.remove.go()
  expect printed() == ["scanned 4 files in 1 dataset", "removed p/a (4 files, 12 B)"]
}

test "a warn during a sweep starts no notice, and moves no date that another owner has" {
  start_expired()
  io.remove("scratch/p/loose")
  _ = commands.warn("state", "scratch", :owner(each(1001, 1002)))  // 1002 has no files.
  (listed, before) = (read_lists(), store.load("state").datasets[0].members)
  _ = tasks.sleep(5 * day)
  audience: Audience = each(:everyone, :owner(0), :owner(1001))
  expect (with FileInfo = endless_sweep() { commands.warn("state", "scratch", audience) }) is :whole
  expect read_lists() == listed and store.load("state").datasets[0].members == before
  expect statuses_in(overview()) == ["expired, not warned"]

  // Nor has it given a deadline that a shorter notice would have to wait for.
  commands.set_policy("state", Policy { ..samples.sample_policy, notice: 24h }, false)
  _ = Run.warn.go()
  _ = tasks.sleep(10 * day)
  _ = Run.remove.go()
  expect all_paths() == ["scratch/p"]
}

test "a sweep doesn't save the warning of a dataset that has changed or can't all be read" {
  start_expired()
  _ = Run.warn.go()
  is_locked = each(false, true)
  if is_locked {
    file_details.chmod("scratch/p/a/ckpt", 0)
  } else {
    Fs.write_file("scratch/p/a/{each("new", "ckpt/x")}", "new results")
  }

  _ = with FileInfo = endless_sweep() { Run.warn.go() }
  expect store.load("state").datasets[1].members.all(member => member.warned is none)
  expect read_lists().files.keys() == ["0.txt"] and not read_lists().files["0.txt"].contains("p/a")
}

test "sweeping empty folders makes no dataset of them" {
  io.make_folders("scratch/p/a/input/sub")
  commands.init("state", "scratch", samples.sample_policy)
  Run.remove.go_during(endless_sweep())
  expect printed() == ["scanned 0 files in 0 datasets"]
}
