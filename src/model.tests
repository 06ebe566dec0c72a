// A slow, plain model of SPEC.md and NOTES.md, which counts in days. It shares no code with the
// program, and sees only what's on the disk before each command.
import system { FileKind, FileTime }
import time

// A name in the scratch folder.
pub data Entry {
  path: Text,
  kind: FileKind,
  inode: Int,
  // No two files ever have the same one.
  serial: Int,
  owner: Int,
  contents: Text,
  modified: FileTime,
  status_changed: FileTime,
  is_forbidden: Bool,
}

// What a disk keeps a birth time for.
pub type Births = nothing | files_and_folders | everything

pub table Births.cover(self, kind: FileKind) -> Bool {
  :everything        | _                => true
  :files_and_folders | :file or :folder => true
  _                  | _                => false
}

pub data Terms { keep: Int, notice: Int, depth: Int }

// A file as it was last seen. `folder` is the serial number of the folder that vouches for it.
data Known { entry: Entry, changed: Int, folder: Int?, missing_since: Int? = none }

// A name that the last scan found.
data Name { path: Text, inode: Int, dataset: Text, warned: Int? }

data Swept { count: Int, first: Int, last: Int, files: Text }

pub type Model {
  births: Births,
  pub readonly terms: Terms,
  pub today: Int = 0,
  known: Map<Int, Known> = Map(),
  // The paths that each file had at the last scan that came across it.
  last_paths: Map<Int, List<Text>> = Map(),
  names: List<Name> = [],
  // The datasets that the last scan couldn't examine in full.
  held: Set<Text> = Set(),
  last_deadline: Int = 0,
  sweeps: Map<Text, Swept> = Map(),
  // The day that each folder's exemption ends.
  pub readonly exemptions: Map<Text, Int> = Map(),
  // The folders whose exemption has been taken off since the last scan, and the day of that scan.
  taken_off: List<Text> = [],
  last_scan: Int = 0,
}

pub fn Model.new(births: Births, terms: Terms) -> Model { Model { births, terms } }

fn folder_above(path: Str) -> Text {
  names = path.split('/').list()
  names[..names.size - 1].join("/")
}

fn Model.dataset_of(self, folder: Str) -> Text {
  var name = "{folder}"
  if folder.is_empty() { return "." }
  if name.count("/") + 1 < @terms.depth { return "{name}/." }
  while name.count("/") + 1 > @terms.depth { name = folder_above(name) }
  name
}

// Whether `entry` is a known file with the same contents. `folder` is the one that it's in.
fn Model.is_unchanged(self, entry: Entry, folder: Int?) -> Bool {
  known = @known.get(entry.inode) else return false
  if (known.entry.kind, known.entry.contents) != (entry.kind, entry.contents) { return false }
  if @births.cover(entry.kind) { return known.entry.serial == entry.serial }
  if known.missing_since is none or known.entry.status_changed == entry.status_changed {
    return true
  }

  folder is not none and folder == known.folder
}

// Returns whether all could be examined.
pub fn Model.scan(edit self, disk: [Entry]) -> Bool {
  // The simulated disk enforces only the modes of the program's own user.
  closed = disk.filter(entry => entry.is_forbidden and entry.owner == 0)
  reached = disk.filter(entry => not closed.any(above => entry.path.starts_with("{above.path}/")))
  gaps = reached.filter(entry => closed.has(entry))
  folders = reached.filter(entry => entry.kind is :folder and not gaps.has(entry))
  files = reached.filter(entry => entry.kind is not :folder and not gaps.has(entry))

  var homes = Map<Int, Int>()
  for file in files {
    folder = folders.first_where(folder => folder.path == folder_above(file.path))
    if @births.cover(:folder) and folder is some(home) { homes[file.inode] = home.serial }
  }

  unchanged =
    Set.of(files.filter(file => @is_unchanged(file, homes.get(file.inode))).map(file => file.inode))
  @note_sweeps(files, unchanged)
  @find_names(files, unchanged)
  @update_known(files, gaps, folders, homes, unchanged)
  @held = Set.of(
    gaps.map(
      gap => @dataset_of(if gap.kind is :folder { gap.path } else { folder_above(gap.path) })
    )
  )
  expired = @datasets().filter(dataset => @has_expired(dataset))
  for edit name in @names {
    if not expired.has(name.dataset) { name.warned = none }
  }

  for folder in @taken_off + @exemptions.keys().filter(folder => @exemptions[folder] > @last_scan) {
    @withdraw_under(folder)
  }

  @taken_off = []
  @last_scan = @today
  gaps.is_empty()
}

// The datasets that have a file in or below the folder.
fn Model.datasets_under(self, folder: Str) -> List<Text> {
  @datasets().filter(dataset => @names_in(dataset).any(name => name.path.starts_with("{folder}/")))
}

fn Model.withdraw_under(edit self, folder: Str) {
  covered = @datasets_under(folder)
  for edit name in @names {
    if covered.has(name.dataset) { name.warned = none }
  }
}

pub fn Model.exempt(edit self, folder: Text, until: Int) {
  @exemptions[folder] = until
  @withdraw_under(folder)
}

pub fn Model.unexempt(edit self, folder: Text) {
  _ = @exemptions.swap_remove(folder)
  @taken_off.push(folder)
}

pub fn Model.exempt_folders(self) -> List<Text> {
  @exemptions.keys().filter(folder => @exemptions[folder] > @today).sorted()
}

fn Model.exempt_until(self, dataset: Text) -> Int? {
  covering = @exempt_folders().filter(folder => @datasets_under(folder).has(dataset))
  covering.map(folder => @exemptions[folder]).max()
}

// What `exemptions` prints, with dates in place of times.
pub fn Model.exemption_lines(self) -> List<Text> {
  if @exemptions.is_empty() { return ["no exemptions"] }
  @exemptions.keys().sorted().map(folder => {
    names = @datasets_under(folder).flat_map(dataset => @names_in(dataset))
    inodes = Set.of(names.map(name => name.inode)).keys()
    size = inodes.sum(inode => @known[inode].entry.contents.size)
    until = @exemptions[folder]
    "{folder} {if until > @today { "until" } else { "ended" }} {date(until)} "
      + "({names.size} file{if names.size == 1 { "" } else { "s" }}, {size} B): paper"
  })
}

// What `warn` prints after the scan's line. `only` is its --owner.
pub fn Model.warning_lines(self, only: Int?) -> List<Text> {
  expired = @datasets().filter(dataset => {
    @has_expired(dataset) and not @names_for(only, dataset).is_empty()
  })

  spared = expired.count(dataset => @exempt_until(dataset) is not none)
  listed = expired.size - spared
  subject = if listed == 1 { "1 dataset is" } else { "{listed} datasets are" }
  count: List<Text> = match spared {
    0 => []
    1 => ["1 expired dataset is exempt"]
    else => ["{spared} expired datasets are exempt"]
  }

  if only is some(owner) { return ["{subject} on the warning list of {owner}"] + count }
  unused = @exempt_folders().filter(folder => @datasets_under(folder).is_empty())
  ["{subject} on the warning lists"]
    + count
    + unused.map(folder => "the exemption of {folder} covers no files")
}

fn Model.note_sweeps(edit self, files: [Entry], unchanged: Set<Int>) {
  for dataset, members in files.group_by(file => @dataset_of(folder_above(file.path))) {
    touched = members.count(
      file => unchanged.has(file.inode) and @known[file.inode].entry.modified != file.modified
    )
    copied =
      members.count(file => not unchanged.has(file.inode) and @replaces_its_like(file, unchanged))
    worked = members.count(file => not unchanged.has(file.inode)) - copied
    if touched + copied <= worked or 2 * (touched + copied) <= members.size { continue }
    edit swept =
      @sweeps.get_or_insert(dataset, Swept { count: 0, first: @today, last: 0, files: "" })
    swept.count += 1
    swept.last = @today
    swept.files = "{touched} touched, {copied} copied, {worked} new or changed"
  }

  (today, keep) = (@today, @terms.keep)
  @sweeps.retain((_, swept) => today - swept.last < keep)
}

// Whether a file with the same contents had this one's name, and is no more.
fn Model.replaces_its_like(self, file: Entry, unchanged: Set<Int>) -> Bool {
  name = @names.first_where(name => name.path == file.path) else return false
  was = @known[name.inode].entry
  not unchanged.has(name.inode) and (was.kind, was.contents) == (file.kind, file.contents)
}

fn Model.find_names(edit self, files: [Entry], unchanged: Set<Int>) {
  var found = files.map(file => Name {
    path: file.path,
    inode: file.inode,
    dataset: @dataset_of(folder_above(file.path)),
    warned: none,
  })

  for index, file in files {
    if unchanged.has(file.inode) and @known[file.inode].entry.owner == file.owner {
      found[index].warned = warning_in(
        found[index].dataset,
        @names.filter(name => name.inode == file.inode),
        found.filter(name => name.inode == file.inode),
      )
    }
  }

  @names = found
}

// The warning that a file has in a dataset, given its names at the last scan and at this one.
fn warning_in(dataset: Str, before: [Name], after: [Name]) -> Int? {
  if before.first_where(name => name.dataset == dataset) is some(stayed) { return stayed.warned }
  left = before.filter(name => after.all(other => other.dataset != name.dataset))
  joined = after.filter(name => before.all(other => other.dataset != name.dataset))
  has_new_link = count_datasets(joined) > count_datasets(left)
  if has_new_link or left.any(name => name.warned is none) { return none }
  left.filter_map(name => name.warned).max()
}

fn count_datasets(names: [Name]) -> Int { Set.of(names.map(name => copy name.dataset)).size }

fn Model.update_known(
  edit self,
  files: [Entry],
  gaps: [Entry],
  folders: [Entry],
  homes: Map<Int, Int>,
  unchanged: Set<Int>,
) {
  for file in files {
    changed = if unchanged.has(file.inode) { @known[file.inode].changed } else { @today }
    @known[file.inode] = Known { entry: file, changed, folder: homes.get(file.inode) }
  }

  // A file that can't be read is still there.
  present = Set.of((files + gaps.filter(gap => gap.kind is not :folder)).map(file => file.inode))
  (today, keep) = (@today, @terms.keep)
  for inode, edit known in @known {
    if present.has(inode) { continue }
    known.missing_since = known.missing_since else today
    if folders.any(folder => folder.serial == known.folder) { known.folder = none }
  }

  for inode, names in (files + gaps).group_by(entry => entry.inode) {
    if present.has(inode) { @last_paths[inode] = names.map(name => copy name.path) }
  }

  hidden = @known.keys().filter(inode => {
    @last_paths[inode].any(path => gaps.any(gap => @may_hide(gap, path)))
  })

  @known.retain((inode, known) => {
    present.has(inode) or hidden.has(inode) or today - (known.missing_since else today) < keep
  })
}

// Whether what wasn't examined is in the path's dataset, or directly in a folder above it.
fn Model.may_hide(self, gap: Entry, path: Str) -> Bool {
  beside = folder_above(gap.path)
  beside.is_empty()
    or path.starts_with("{beside}/")
    or @dataset_of(if gap.kind is :folder { gap.path } else { beside })
      == @dataset_of(folder_above(path))
}

fn Model.datasets(self) -> List<Text> {
  Set.of(@names.map(name => copy name.dataset)).union(@held).keys().sorted()
}

fn Model.names_in(self, dataset: Str) -> List<Name> {
  @names.filter(name => name.dataset == dataset)
}

// The same, for just one owner if there is one.
fn Model.names_for(self, only: Int?, dataset: Str) -> List<Name> {
  @names_in(dataset).filter(name => only is none or only == @known[name.inode].entry.owner)
}

fn Model.has_expired(self, dataset: Str) -> Bool {
  not @held.has(dataset)
    and @names_in(dataset).all(name => @today - @known[name.inode].changed >= @terms.keep)
}

// The day that a dataset's notice ends, if all of it has been warned of.
fn Model.deadline(self, dataset: Str) -> Int? {
  names = @names_in(dataset)
  if names.any(name => name.warned is none) { return none }
  (try names.filter_map(name => name.warned).max()) + @terms.notice
}

// Returns the lists that are written, without their headings or any blank lines.
pub fn Model.warn(edit self, only: Int?) -> Map<Int, List<Text>> {
  var lists = Map<Int, List<Text>>()
  start = max(@today, @last_deadline - @terms.notice)
  for dataset in @datasets() {
    if not @has_expired(dataset) or @exempt_until(dataset) is not none { continue }
    listed = @names_for(only, dataset)
    if listed.is_empty() { continue }
    running = @names_in(dataset).filter(name => listed.has(name) or name.warned is not none)
    warned = running.map(name => name.warned else start).max() else continue
    for edit name in @names {
      if running.has(name) { name.warned = warned }
    }

    @last_deadline = max(@last_deadline, warned + @terms.notice)
    for owner, names in listed.group_by(name => @known[name.inode].entry.owner) {
      edit list = lists.get_or_insert(owner, [])
      list.push("{dataset} goes on or after {date(warned + @terms.notice)}")
      list.append(names.map(name => copy name.path))
    }
  }

  lists
}

pub fn Model.set_policy(edit self, terms: Terms) {
  if terms == @terms { return }
  for edit name in @names { name.warned = none }
  @terms = terms
}

pub fn Model.take_back_deadlines(edit self) {
  for edit name in @names { name.warned = none }
  @last_deadline = 0
}

// Returns the paths that go.
pub fn Model.remove(edit self) -> List<Text> {
  gone = @names.filter(name => @deadline(name.dataset) is some(deadline) and deadline <= @today)
  @names.retain(name => not gone.has(name))
  for name in gone {
    if @names.any(other => other.inode == name.inode) { continue }
    @known[name.inode].missing_since = @today
    @known[name.inode].folder = none
  }

  gone.map(name => copy name.path)
}

// The report's rows for the datasets, without their sizes.
pub fn Model.dataset_rows(self) -> List<Text> {
  @datasets().map(dataset => {
    names = @names_in(dataset)
    changed = names.map(name => @known[name.inode].changed).max()
    status = if @exempt_until(dataset) is some(until) {
      "exempt until {date(until)}"
    } else if @held.has(dataset) {
      "held, not fully examined"
    } else if @deadline(dataset) is some(deadline) {
      if deadline <= @today { "due" } else { "warned, goes {date(deadline)}" }
    } else if @has_expired(dataset) {
      "expired, not warned"
    } else {
      "expires {date((changed else 0) + @terms.keep)}"
    }

    "{dataset} {names.size} {changed.map(date) else "unknown"} {status}"
  })
}

// The report's rows for the sweeps, in no particular order.
pub fn Model.sweep_rows(self) -> List<Text> {
  @sweeps.map(
    (
      dataset,
      swept,
    ) => "{dataset} {swept.count} {date(swept.first)} {date(swept.last)} {swept.files}"
  )
}

// The simulated clock starts on day 0.
pub fn date(day: Int) -> Text {
  time.format(Moment.from_seconds(1_803_891_600) + 24h * day)[..10]
}
