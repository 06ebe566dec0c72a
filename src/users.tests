// Users who do random things on the simulated disk, and a view of that disk for the model.
//
// That disk reuses inode numbers, as ext4 does, but has no birth times. So each file and folder
// gets a serial number as its group, which `BirthTimes` reports as its birth time.
import file_details
import io
import random { Rng }
import system { FileTime }
import unix { FileIdentity, FileInfo }
import server/scenarios { main_host }
import ./model { Entry }

pub data BirthTimes {}

pub BirthTimes is FileInfo {
  fn id_of(self, file: system.OpenFile) -> FileInfo.id_of {
    match FileInfo.stat_of(file) {
      :ok(metadata) => :ok(FileIdentity { mount: 1, created: metadata.group })
      :failed(reason) => :failed(reason)
    }
  }

  forward stat,
    stat_of,
    open_parent,
    read_folder,
    read_names,
    read_link_in,
    disk_space,
    get_attribute,
    read_attributes,
    check_access,
    has_writer_in,
    real_path_of,
    take_cause,
    forget_causes,
    are_new_files_private
}

// There are few, so that actions often meet. away/ is outside the scratch folder.
const folders = [
  "scratch", "scratch/p", "scratch/p/a", "scratch/p/a/sub", "scratch/p/b", "scratch/q",
  "scratch/q/a", "away/a", "away/b",
]

pub const owners = [0, 1001, 1002]

table Action              | weight: F64 {
  write                   | 2
  unpack                  | 2
  make_symlink            | 2
  make_pipe               | 1
  rewrite_same            | 1
  copy_over               | 2
  touch                   | 2
  touch_all               | 2
  rename                  | 2
  rename_folder           | 3
  take_away_or_bring_back | 3
  hard_link               | 3
  give_away               | 1
  delete                  | 1
  forbid                  | 1
  allow_all               | 3
}

pub type Users { rng: Rng, serial: Int = 0, taken_from: Text? = none }

pub fn Users.new(seed: u64) -> Users { Users { rng: random.new(seed) } }

// Makes some files, and then some more names for them.
pub fn Users.fill(edit self) {
  for action in [Action.write, :unpack, :write, :make_symlink, :make_symlink, :hard_link] {
    @do(action)
  }
}

// Mixes up the owners, so that datasets are often shared.
pub fn Users.share(edit self) {
  for _ in 0..6 { @do(:give_away) }
}

pub fn Users.act(edit self) {
  @do(Action.all[@rng.weighted(Action.all.map(action => action.weight)) else 0])
}

fn Users.do(edit self, action: Action) {
  as_root(top => {
    entries = list(top, "scratch") + list(top, "away")
    folder = @rng.choice(folders) else panic("there are folders")
    fresh = "{folder}/{@rng.choice(["x", "y"]) else "x"}"
    match action {
      :write | :unpack => {
        if action is :unpack
            or entries.any(entry => entry.path == fresh and entry.kind is not :file) {
          top.remove(fresh)
        }

        @write(top, fresh, "results {@rng.below(3)}")
        if action is :unpack { touch(top, fresh, Moment.epoch()) }
      }
      :make_symlink => @make_symlink(top, fresh, "target{@rng.below(2)}")
      :make_pipe => @make_pipe(top, fresh)
      :touch_all => for entry in entries {
        if entry.path.starts_with("{folder}/") or entry.path.starts_with("away/") {
          touch(top, entry.path, Clock.now())
        }
      }
      :rename_folder => @rename_folder(top, folder, @rng.choice(folders) else folder)
      :take_away_or_bring_back => if @taken_from.take() is some(home) {
        @rename_folder(top, "away/a", home)
      } else {
        @rename_folder(top, folder, "away/a")
        @taken_from = folder
      }
      :forbid => if @rng.choice(entries) is some(entry) and entry.kind is :file | :folder {
        file_details.set_metadata(top, entry.path, mode: 0)
      }
      :allow_all => for entry in entries {
        if entry.is_forbidden { file_details.set_metadata(top, entry.path, mode: 0o700) }
      }
      else => if @rng.choice(entries.filter(entry => entry.kind is not :folder)) is some(file) {
        @do_to_file(top, action, file, fresh)
      }
    }
  })
}

fn Users.do_to_file(edit self, top: io.Folder, action: Action, file: Entry, other: Str) {
  match action {
    :rewrite_same => if file.kind is :file { @write(top, file.path, file.contents) }
    :copy_over if file.kind is :link => @make_symlink(top, file.path, file.contents)
    :copy_over if file.kind is not :file => @make_pipe(top, file.path)
    :copy_over => {
      top.remove(file.path)
      @write(top, file.path, file.contents)
    }
    :touch => touch(top, file.path, Clock.now())
    :rename | :hard_link => if other != file.path {
      @make_room(top, other)
      if action is :rename {
        top.rename(file.path, other)
      } else {
        file_details.make_hard_link_in(top, file.path, other)
      }
    }
    :give_away => file_details.set_metadata(top, file.path, user: @rng.choice(owners))
    :delete => top.remove(file.path)
    else => panic("that action isn't about one file")
  }
}

// Writes in place, if there's a file already.
fn Users.write(edit self, top: io.Folder, path: Str, contents: Str) {
  is_new = not top.exists(path)
  if is_new { @make_room(top, path) }
  top.open_to_write(path).write_at(0, contents)
  if is_new { @number(top, path) }
}

fn Users.make_symlink(edit self, top: io.Folder, path: Str, target: Str) {
  @make_room(top, path)
  file_details.make_symlink_below(top, path, target)
  @number(top, path)
}

fn Users.make_pipe(edit self, top: io.Folder, path: Str) {
  @make_room(top, path)
  top.with_parent(path, (parent, name) => {
    expect unix.FileControl.make_pipe_in(parent.handle, name, 0o600) is :done
  })

  @number(top, path)
}

fn Users.rename_folder(edit self, top: io.Folder, from: Str, to: Str) {
  are_apart = not "{to}/".starts_with("{from}/") and not "{from}/".starts_with("{to}/")
  if not are_apart or from == "scratch" or to == "scratch" or not top.exists(from) { return }
  @make_room(top, to)
  top.rename(from, to)
}

// Makes the folders above `path`, and removes whatever is there.
fn Users.make_room(edit self, top: io.Folder, path: Str) {
  names = path.split('/').list()
  for depth in 1..names.size {
    folder = names[..depth].join("/")
    if top.exists(folder) { continue }
    top.make_folders(folder)
    @number(top, folder)
  }

  top.remove_tree(path)
}

fn Users.number(edit self, top: io.Folder, path: Str) {
  @serial += 1
  file_details.set_metadata(top, path, group: @serial)
}

fn touch(top: io.Folder, path: Str, to: Moment) {
  file_details.set_metadata(top, path, modified: FileTime.of(to), accessed: FileTime.of(to))
}

// All that's in the scratch folder, in the order of a walk. It starts with that folder, as "".
pub fn view_scratch() -> List<Entry> {
  var entries = List<Entry>()
  as_root(top => {
    scratch = top.subfolder("scratch")
    entries = [Entry { ..entry_at(top, "scratch"), path: "" }] + list(scratch, "")
  })

  entries
}

fn list(top: io.Folder, folder: Str) -> List<Entry> {
  var entries = List<Entry>()
  if not top.exists(folder) { return entries }
  for name in top.list_names(folder) {
    entry = entry_at(top, if folder.is_empty() { name } else { "{folder}/{name}" })
    entries.push(entry)
    if entry.kind is :folder { entries.append(list(top, entry.path)) }
  }

  entries
}

fn entry_at(top: io.Folder, path: Str) -> Entry {
  metadata = file_details.metadata_in(top, path) else panic("nothing else is running")
  contents: List<u8> = match metadata.kind {
    :file => top.read(path)
    :link => file_details.link_target_in(top, path)
    else => []
  }

  Entry {
    path,
    kind: metadata.kind,
    inode: metadata.inode,
    serial: metadata.group,
    owner: metadata.user,
    contents: contents.utf8_lossy(),
    modified: metadata.modified,
    status_changed: metadata.changed,
    is_forbidden: metadata.mode == 0,
  }
}

// Modes stop the program, so that it meets gaps, but they don't stop the test.
fn as_root(act: fn(io.Folder) fails io.Error) {
  main_host().edit_disk(disk => disk.ignores_modes = true)
  main_host().run_function(() => act(io.Folder.open_to_edit(".")))
  main_host().edit_disk(disk => disk.ignores_modes = false)
}
