// Jobs and sweeps that run during a scan on the simulated disk, and may take a turn before each
// look at it.
import file_details
import io
import random { Rng }
import system { FileTime }
import unix { FileControl, FileInfo, Metadata }

// What a job does with its turn.
pub type Move =
  | save_elsewhere
  | save_in_new_folder
  | rename_file
  | rename_folder
  | rename_home
  | swap
  | dodge  // Moves its file out of each folder that's about to be listed, so no listing shows it.

// A job that always has its one file in or below `home`, and so may never be taken for idle.
pub shared type Job {
  rng: Rng,
  moves: List<Move>,
  pub readonly home: Text,
  file: Text,
  turns: Int = 0,
  // How often it takes a turn, and whether it then puts back its folders' times, as rsync does.
  pace: F64,
  restores_times: Bool,
  // Whether its disk's clock ticks once a second, as Lustre's does.
  has_whole_seconds: Bool,
}

// The folders below `home` that are always there. Each has an old file, x.
const fixed = ["ckpt", "input", "input/sub", "restart"]

pub fn prepare(home: Str) {
  here = io.Folder.open_to_edit(".")
  for folder in fixed {
    here.make_folders("{home}/{folder}")
    here.save("{home}/{folder}/x", "old")
  }
}

pub fn Job.new(seed: u64, home: Str, file: Str, moves: [Move]) -> Job {
  var rng = random.new(seed)
  pace = rng.choice([0.05, 0.3, 1.0]) else 1.0
  (restores_times, has_whole_seconds) = (rng.chance(0.5), rng.chance(0.5))
  Job { rng, moves, home, file, pace, restores_times, has_whole_seconds }
}

// A provider can't wait, so this uses the ports' own operations.
fn Job.take_turn(edit self) {
  if not @rng.chance(@pace) { return }
  @turns += 1
  move = @rng.choice(@moves) else panic("a job has moves")
  if move is :rename_home { return @rename_home() }
  if move is :dodge { return }

  elsewhere = "{@home}/{@rng.choice(fixed) else "ckpt"}"
  (folder, name) = @file.cut_last('/')
  (step, is_in_step) = ("{elsewhere}/step{@turns}", folder.contains("/step"))
  to = match move {
    :save_elsewhere | :rename_file => "{elsewhere}/state"
    :save_in_new_folder | :rename_folder => "{step}/{name else ""}"
    :swap | :rename_home | :dodge => "{elsewhere}/x"
  }

  if to == @file or (move is :swap and FileInfo.stat(at(to), false) is not :ok(_)) { return }
  if move is :rename_folder and is_in_step {
    rename(folder, step)
  } else if move is :swap {
    for (from, into) in [(to, "aside"), (@file, to), ("aside", @file)] { rename(from, into) }
  } else {
    if to.starts_with(step) { expect Fs.mkdir(at(step), :default) is :done }
    if move is :save_elsewhere | :save_in_new_folder {
      :ok(file) = FileControl.open_append(at("draft"), 0o600) else panic("there's room")
      expect FileControl.append(file, "turn {@turns}") is :done
      rename("draft", to)
      rename(@file, "deleted{@turns}")
    } else {
      rename(@file, to)
    }
  }

  @file = to
  if @restores_times {
    for changed in fixed { set_times("{@home}/{changed}") }
  }
}

fn Job.rename_home(edit self) {
  home = "{@home.cut_last('/').0}/run{@turns}"
  rename(@home, home)
  @file = home + @file[@home.size..]
  @home = home
}

fn Job.dodge(edit self, listed: system.OpenFile) {
  folder = @file.cut_last('/').0
  :ok(own) = FileInfo.stat(at(folder), false) else panic("its file is in a folder")
  if FileInfo.stat_of(listed) is :ok(other) and other.is_same_file(own) {
    to = "{@home}/{if folder.ends_with("/ckpt") { "restart" } else { "ckpt" }}/state"
    rename(@file, to)
    @file = to
  }
}

fn at(path: Str) -> system.At { :path(system.any_path(path)) }

fn set_times(path: Str) {
  file_details.set_times(
    system.any_path(path),
    FileTime.from_seconds(0),
    FileTime.from_seconds(0),
  ) catch e {
    panic("{e}")
  }
}

fn rename(from: Str, to: Str) { expect Fs.rename(at(from), at(to)) is :done }

fn on_disk(metadata: Metadata, has_whole_seconds: Bool) -> Metadata {
  if not has_whole_seconds { return metadata }
  Metadata { ..metadata, changed: FileTime.from_seconds(metadata.changed.seconds) }
}

pub Job is FileInfo {
  fn stat(edit self, at: system.At, follow: Bool) -> FileInfo.stat {
    @take_turn()
    answer = FileInfo.stat(at, follow)
    if answer is :ok(metadata) { :ok(on_disk(metadata, @has_whole_seconds)) } else { answer }
  }

  fn stat_of(edit self, file: system.OpenFile) -> FileInfo.stat_of {
    @take_turn()
    answer = FileInfo.stat_of(file)
    if answer is :ok(metadata) { :ok(on_disk(metadata, @has_whole_seconds)) } else { answer }
  }

  fn read_folder(edit self, folder: system.OpenFile) -> FileInfo.read_folder {
    @take_turn()
    if @moves.has(:dodge) { @dodge(folder) }
    FileInfo.read_folder(folder)
  }

  forward id_of,
    open_parent,
    read_names,
    read_link_in,
    disk_space,
    get_attribute,
    read_attributes,
    check_access,
    has_writer_in,
    real_path_of,
    take_cause,
    forget_causes,
    are_new_files_private
}

// What a sweep does to a file or a folder. Each moves its ctime, and changes no name or contents.
type Stroke = touch | backdate | chmod | chgrp

// Goes over `paths` again and again. By default it never pauses.
pub shared type Sweep {
  pub paths: List<Text>,
  pub rng: Rng = random.new(0),
  pub pace: F64 = 1.0,
  pub has_whole_seconds: Bool = false,
}

// A sweep of some of these paths, at some pace.
pub fn Sweep.draw(edit rng: Rng, paths: [Text]) -> Sweep {
  share = rng.choice([0.2, 1.0]) else 1.0
  Sweep {
    paths: paths.filter(_ => rng.chance(share)),
    rng: random.new(u64(rng.below(1 << 32))),
    pace: rng.choice([0.02, 0.3, 1.0]) else 1.0,
    has_whole_seconds: rng.chance(0.5),
  }
}

fn Sweep.take_turn(edit self) {
  if not @rng.chance(@pace) { return }
  path = system.any_path(@rng.choice(@paths) else return)
  now = FileTime.of(Clock.now())
  {
    match @rng.choice(Stroke.all) else :touch {
      :touch => file_details.set_times(path, now, now)
      :backdate => file_details.set_times(path, FileTime.from_seconds(0), now)
      :chmod => file_details.chmod(path, 0o700 + @rng.below(0o100))
      :chgrp => file_details.chown(path, none, @rng.below(3))
    }
  } catch e {
    if e.reason is not :missing { panic("{e}") }
  }
}

pub Sweep is FileInfo {
  fn stat(edit self, at: system.At, follow: Bool) -> FileInfo.stat {
    @take_turn()
    answer = FileInfo.stat(at, follow)
    if answer is :ok(metadata) { :ok(on_disk(metadata, @has_whole_seconds)) } else { answer }
  }

  fn stat_of(edit self, file: system.OpenFile) -> FileInfo.stat_of {
    @take_turn()
    answer = FileInfo.stat_of(file)
    if answer is :ok(metadata) { :ok(on_disk(metadata, @has_whole_seconds)) } else { answer }
  }

  fn read_folder(edit self, folder: system.OpenFile) -> FileInfo.read_folder {
    @take_turn()
    FileInfo.read_folder(folder)
  }

  forward id_of,
    open_parent,
    read_names,
    read_link_in,
    disk_space,
    get_attribute,
    read_attributes,
    check_access,
    has_writer_in,
    real_path_of,
    take_cause,
    forget_causes,
    are_new_files_private
}
