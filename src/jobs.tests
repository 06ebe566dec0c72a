// Jobs and sweeps that run during a scan, and the simulated disk that gives them their turns.
import file_details
import io
import random { Rng }
import system { FileTime }
import unix { FileControl, FileInfo, Metadata }

// Wraps the disk, so that a job or a sweep may take a turn before each call that examines it.
pub shared type BusyDisk {
  actor: Actor,
  rng: Rng,
  // The chance of a turn at each call.
  pace: F64,
  // Whether its clock ticks once a second, as Lustre's does.
  has_whole_seconds: Bool,
}

type Actor = job(Job) | sweep(Sweep)

// A disk with a job that makes these moves, at some pace.
pub fn disk_with_job(seed: u64, home: Str, file: Str, moves: [Move]) -> BusyDisk {
  var rng = random.new(seed)
  pace = rng.choice([0.05, 0.3, 1.0]) else 1.0
  (restores_times, has_whole_seconds) = (rng.chance(0.5), rng.chance(0.5))
  BusyDisk { actor: :job(Job { moves, home, file, restores_times }), rng, pace, has_whole_seconds }
}

// A disk with a sweep of some of these paths, at some pace.
pub fn disk_with_drawn_sweep(edit rng: Rng, paths: [Text]) -> BusyDisk {
  share = rng.choice([0.2, 1.0]) else 1.0
  BusyDisk {
    actor: :sweep(Sweep { paths: paths.filter(_ => rng.chance(share)) }),
    rng: random.new(u64(rng.below(1 << 32))),
    pace: rng.choice([0.02, 0.3, 1.0]) else 1.0,
    has_whole_seconds: rng.chance(0.5),
  }
}

// A disk with a sweep of all these paths, which never pauses.
pub fn disk_with_endless_sweep(paths: [Text], has_whole_seconds: Bool) -> BusyDisk {
  BusyDisk { actor: :sweep(Sweep { paths }), rng: random.new(0), pace: 1.0, has_whole_seconds }
}

// Where the job's folder is now.
pub fn BusyDisk.job_home(self) -> Text {
  if @actor is :job(job) { job.home } else { panic("this disk has no job") }
}

// Lets the job make just so many more folders, after which it saves in the old ones. It leaves each
// behind, and gets more turns the more there are. So with no limit, each scan multiplies them.
pub fn BusyDisk.allow_new_folders(edit self, count: Int) {
  if edit @actor is :job(job) { job.folders_left = count } else { panic("this disk has no job") }
}

fn BusyDisk.offer_turn(edit self) {
  if not @rng.chance(@pace) { return }
  match edit @actor {
    :job(job) => job.take_turn(edit @rng)
    :sweep(sweep) => sweep.take_turn(edit @rng)
  }
}

fn BusyDisk.rounded(self, metadata: Metadata) -> Metadata {
  if not @has_whole_seconds { return metadata }
  Metadata { ..metadata, changed: FileTime.from_seconds(metadata.changed.seconds) }
}

pub BusyDisk is FileInfo {
  fn stat(edit self, at: system.At, follow: Bool) -> FileInfo.stat {
    @offer_turn()
    answer = FileInfo.stat(at, follow)
    if answer is :ok(metadata) { :ok(@rounded(metadata)) } else { answer }
  }

  fn stat_of(edit self, file: system.OpenFile) -> FileInfo.stat_of {
    @offer_turn()
    answer = FileInfo.stat_of(file)
    if answer is :ok(metadata) { :ok(@rounded(metadata)) } else { answer }
  }

  fn read_folder(edit self, folder: system.OpenFile) -> FileInfo.read_folder {
    @offer_turn()
    if edit @actor is :job(job) and job.moves.has(:dodge) { job.dodge(folder) }
    FileInfo.read_folder(folder)
  }

  forward id_of,
    open_parent,
    read_names,
    read_link_in,
    disk_space,
    get_attribute,
    read_attributes,
    check_access,
    has_writer_in,
    real_path_of,
    take_cause,
    forget_causes,
    are_new_files_private
}

// What a job does with its turn.
pub type Move =
  | save_elsewhere
  | save_in_new_folder
  | rename_file
  | rename_folder
  | rename_home
  | swap
  | dodge  // Moves its file out of each folder that's about to be listed, so no listing shows it.

// A job that always has its one file in or below `home`, and so may never be taken for idle.
type Job {
  moves: List<Move>,
  home: Text,
  file: Text,
  turns: Int = 0,
  folders_left: Int = Int.max_value(),
  // Whether it puts back its folders' times after each turn, as rsync does.
  restores_times: Bool,
}

// The folders below `home` that are always there. Each has an old file, x.
const fixed = ["ckpt", "input", "input/sub", "restart"]

pub fn prepare(home: Str) {
  here = io.Folder.open_to_edit(".")
  for folder in fixed {
    here.make_folders("{home}/{folder}")
    here.save("{home}/{folder}/x", "old")
  }
}

// A provider can't wait, so this uses the ports' own operations.
fn Job.take_turn(edit self, edit rng: Rng) {
  @turns += 1
  var move = rng.choice(@moves) else panic("a job has moves")
  if move is :rename_home { return @rename_home() }
  if move is :dodge { return }

  elsewhere = "{@home}/{rng.choice(fixed) else "ckpt"}"
  (folder, name) = @file.cut_last('/')
  (step, is_in_step) = ("{elsewhere}/step{@turns}", folder.contains("/step"))
  if move is :save_in_new_folder or (move is :rename_folder and not is_in_step) {
    if @folders_left > 0 { @folders_left -= 1 } else { move = :save_elsewhere }
  }

  to = match move {
    :save_elsewhere | :rename_file => "{elsewhere}/state"
    :save_in_new_folder | :rename_folder => "{step}/{name else ""}"
    :swap | :rename_home | :dodge => "{elsewhere}/x"
  }

  if to == @file or (move is :swap and FileInfo.stat(at(to), false) is not :ok(_)) { return }
  if move is :rename_folder and is_in_step {
    rename(folder, step)
  } else if move is :swap {
    for (from, into) in [(to, "aside"), (@file, to), ("aside", @file)] { rename(from, into) }
  } else {
    if to.starts_with(step) { expect Fs.mkdir(at(step), :default) is :done }
    if move is :save_elsewhere | :save_in_new_folder {
      :ok(file) = FileControl.open_append(at("draft"), 0o600) else panic("there's room")
      expect FileControl.append(file, "turn {@turns}") is :done
      rename("draft", to)
      rename(@file, "deleted{@turns}")
    } else {
      rename(@file, to)
    }
  }

  @file = to
  if @restores_times {
    for changed in fixed { set_times("{@home}/{changed}") }
  }
}

fn Job.rename_home(edit self) {
  home = "{@home.cut_last('/').0}/run{@turns}"
  rename(@home, home)
  @file = home + @file[@home.size..]
  @home = home
}

fn Job.dodge(edit self, listed: system.OpenFile) {
  folder = @file.cut_last('/').0
  :ok(own) = FileInfo.stat(at(folder), false) else panic("its file is in a folder")
  if FileInfo.stat_of(listed) is :ok(other) and other.is_same_file(own) {
    to = "{@home}/{if folder.ends_with("/ckpt") { "restart" } else { "ckpt" }}/state"
    rename(@file, to)
    @file = to
  }
}

fn at(path: Str) -> system.At { :path(system.any_path(path)) }

fn set_times(path: Str) {
  file_details.set_times(
    system.any_path(path),
    FileTime.from_seconds(0),
    FileTime.from_seconds(0),
  ) catch e {
    panic("{e}")
  }
}

fn rename(from: Str, to: Str) { expect Fs.rename(at(from), at(to)) is :done }

// What a sweep does to a file or a folder. Each moves its ctime, and changes no name or contents.
type Stroke = touch | backdate | chmod | chgrp

// Goes over `paths` again and again.
type Sweep { paths: List<Text> }

fn Sweep.take_turn(self, edit rng: Rng) {
  path = system.any_path(rng.choice(@paths) else return)
  now = FileTime.of(Clock.now())
  {
    match rng.choice(Stroke.all) else :touch {
      :touch => file_details.set_times(path, now, now)
      :backdate => file_details.set_times(path, FileTime.from_seconds(0), now)
      :chmod => file_details.chmod(path, 0o700 + rng.below(0o100))
      :chgrp => file_details.chown(path, none, rng.below(3))
    }
  } catch e {
    if e.reason is not :missing { panic("{e}") }
  }
}
