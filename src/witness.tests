// Watches for the harm that must never happen, knowing nothing of datasets or the model's rules:
// that a file goes too soon after it was first there, or after its owner's list first named it,
// or from a folder that's exempt.
import ./model { Births, Entry, Terms }

// One file with one set of contents. With no birth time, a copy may pass for the original.
data Version { inode: Int, serial: Int?, contents: Text }

data Listing { day: Int, deadline: Text }

pub type Witness {
  births: Births,
  first_seen: Map<Version, Int> = Map(),
  // By the version and its owner.
  first_listed: Map<(Version, Int), Listing> = Map(),
}

pub fn Witness.new(births: Births) -> Witness { Witness { births } }

fn Witness.version(self, file: Entry) -> Version {
  serial: Int? = if @births.cover(file.kind) { file.serial } else { none }
  Version { inode: file.inode, serial, contents: file.contents }
}

pub fn Witness.look_at(edit self, disk: [Entry], today: Int) {
  for entry in disk { _ = @first_seen.get_or_insert(@version(entry), today) }
}

pub fn Witness.read_lists(edit self, lists: Map<Int, List<Text>>, disk: [Entry], today: Int) {
  for owner, lines in lists {
    var deadline = ""
    for line in lines {
      if line.cut_text(" goes on or after ").1 is some(date) {
        deadline = date
        continue
      }

      file = disk.first_where(entry => entry.path == line) else panic("a list names no such file")
      expect file.owner == owner
      _ = @first_listed.get_or_insert((@version(file), owner), Listing { day: today, deadline })
    }
  }
}

// Owners who are told that the lists are void have to be warned all over again.
pub fn Witness.forget_lists(edit self) { @first_listed = Map() }

// So do those whose file has no name left outside the exempt folders.
pub fn Witness.forget_exempt(edit self, disk: [Entry], exempt: [Text]) {
  outside = disk.filter(entry => not is_in(entry, exempt)).map(entry => entry.inode)
  inside = disk.filter(entry => not outside.has(entry.inode)).map(entry => @version(entry))
  @first_listed.retain(((version, _), _) => not inside.has(version))
}

pub fn check_nothing_exempt_went(before: [Entry], after: [Entry], exempt: [Text]) {
  for entry in before {
    if is_in(entry, exempt) { expect after.any(left => left.path == entry.path) }
  }
}

fn is_in(entry: Entry, folders: [Text]) -> Bool {
  path = if entry.kind is :folder { "{entry.path}/" } else { entry.path }
  folders.any(folder => path.starts_with("{folder}/"))
}

pub fn Witness.check_removal(self, file: Entry, today: Int, terms: Terms) {
  listing = @first_listed.get((@version(file), file.owner)) else panic("{file.path} was on no list")
  expect today - listing.day >= terms.notice
  expect model.date(today) >= listing.deadline
  expect today - @first_seen[@version(file)] >= terms.keep + terms.notice
}
