// The only code that changes the scratch folder.
//
// A scan can take hours, so its verdict is checked again: by a recheck of the whole dataset before
// anything goes, and by a last check of each file just before that goes.
import codec
import file_details
import io
import ./aging
import ./datasets { Dataset, Member }
import ./exemptions
import ./history { Inode, Record, Sighting, Stamp }
import ./ledger { Ledger }
import ./policy
import ./scanner
import ./survey { Survey }

// Why a dataset that's due is left, though nothing has gone wrong.
pub table KeptBecause | reason: Str {
  changed             | "it has changed since the scan"
  not_at_rest         | "its folders' times kept moving, so a job may be running in it"
  open_for_writing    | "a program has one of its files open for writing"
}

// What has gone from a dataset: how many names, and the files that have none left in it.
pub data Removed { names: Int = 0, files: Set<Inode> = Set() }

// The files that have lost a name to this run and have others, as they were just afterward. Losing
// one moves the ctime, which is no reason to read a file again for each of its names.
pub type Unlinked = Map<Inode, Sighting>

// Removes a dataset's files, and then its folders. It stops at the first surprise, and `removed`
// then has what's already gone.
pub fn remove_dataset(
  top: io.Folder,
  ledger: Ledger,
  dataset: Dataset,
  now: Moment,
  edit removed: Removed,
  edit unlinked: Unlinked,
) {
  proved require dataset.is_due(ledger.records, ledger.policy, now)
  claim before io.Folder.remove(_, _, _) { dataset.is_at_rest() and recheck returned _ }

  // Only a file that was judged goes, and it's checked against its own record.
  claim never uses io.Folder.remove except [remove_if_unchanged]
  claim before remove_if_unchanged(_, _, _, _, member, record, _) {
    is_judged(dataset, member.inode) and ledger.records.get(member.inode) == record
  }

  // No file goes from a folder that's exempt.
  claim before remove_if_unchanged(_, _, _, _, member, _, _) {
    not exemptions.is_exempt(member.path, ledger.exemptions, ledger.updated)
  }

  // It succeeds only if it has removed every file that was judged.
  claim if succeeds {
    every member in dataset.members { removed.files.has(member.inode) }
  }

  if not dataset.is_at_rest() { fail KeptBecause.not_at_rest }
  found = recheck(top, ledger, dataset, unlinked)
  for index, member in found.names {
    remove_file(top, ledger, member, edit unlinked) catch failure {
      // A file that still has a name here hasn't gone.
      for kept in found.names[index..] { _ = removed.files.swap_remove(kept.inode) }
      fail failure
    }

    removed.names += 1
    removed.files.add(member.inode)
  }

  // A power cut mustn't bring back what's reported as removed, so each folder that stays is synced.
  extent = dataset.extent
  if not extent.is_loose {
    // An exempt folder that has no files doesn't keep its dataset, but stays itself.
    folders = found.folders[1..].filter(
      folder => not exemptions.is_below_any("{folder}/", ledger.sheltered)
    )
    remove_empty_folders(top, 0, folders)
    if top.remove_folder_if_empty(extent.folder) { return }
  }

  top.sync(extent.folder)
}

// Removes those of `paths` that are empty, deepest first, and syncs the others. They're in the
// order of a walk, and their first `skip` bytes are the path of `base`. Opening each from the top
// would be slow in a deep tree, so this halves the list, and opens what each half shares just once.
fn remove_empty_folders(base: io.Folder, skip: Int, paths: [Text]) {
  first = (paths.first() else return)[skip..]
  if paths.size == 1 {
    if not base.remove_folder_if_empty(first, durable: false) { base.sync(first) }
  } else if folder_above_both(first, paths[paths.size - 1][skip..]) is some(above) {
    remove_empty_folders(base.subfolder(above), skip + above.size + 1, paths)
  } else {
    remove_empty_folders(base, skip, paths[paths.size / 2..])
    remove_empty_folders(base, skip, paths[..paths.size / 2])
  }
}

// Returns the deepest folder that both paths are below.
fn folder_above_both(one: Str, other: Str) -> Str? {
  var same = 0
  while same < one.size and other.get(same) == one[same] { same += 1 }
  one[..try one.bytes[..same].find_last('/')]
}

expect folder_above_both("a/b/c", "a/b/c/d") == "a/b"
expect folder_above_both("a/bé/c", "a/bè/c") == "a"
expect folder_above_both("a", "a/b") is none

// Returns what the dataset holds now, or fails unless that's just what was judged.
fn recheck(top: io.Folder, ledger: Ledger, dataset: Dataset, unlinked: Unlinked) -> Survey {
  claim if succeeds {
    last scanner.scan returned found and identical(found, result)
  }

  claim if succeeds {
    result.gaps.is_empty() and every name in result.names {
      is_judged(dataset, name.inode)
        and not exemptions.is_below_any(name.path, ledger.sheltered)
        and result.files.get(name.inode) is some(seen)
        and aging.is_as_before(ledger.records, name.inode, seen)
    }
  }

  claim if succeeds {
    result.names.size == dataset.members.size and every member in dataset.members {
      any name in result.names { name.inode == member.inode }
    }
  }

  found = scanner.scan(top, ledger, dataset.extent, (inode, stamp) => {
    unlinked.get(inode)?.reading_for(stamp) else ledger.recall(inode, stamp)
  })

  for gap in found.gaps {
    if gap.cause is :failed(reason) { fail top.error(gap.path, reason) }
  }

  judged = Set.of(dataset.members.map(member => member.inode))
  is_as_judged = found.names.all(name => {
    judged.has(name.inode)
      and not exemptions.is_below_any(name.path, ledger.sheltered)
      and found.files.get(name.inode) is some(seen)
      and ledger.is_as_recorded(name.inode, seen)
  })

  present = Set.of(found.names.map(name => name.inode))
  is_all_there = found.names.size == dataset.members.size
    and dataset.members.all(member => present.has(member.inode))
  if not is_as_judged or not is_all_there or not found.gaps.is_empty() { fail KeptBecause.changed }
  for member in found.names {
    if top.is_open_for_writing(member.path) == true { fail KeptBecause.open_for_writing }
  }

  found
}

spec fn is_judged(dataset: Dataset, inode: Inode) -> Bool {
  any member in dataset.members { member.inode == inode }
}

fn remove_file(top: io.Folder, ledger: Ledger, member: Member, edit unlinked: Unlinked) {
  top.with_parent(member.path, (parent, name) => {
    record = member.record(ledger.records)
    remove_if_unchanged(top, parent, name, ledger, member, record, edit unlinked)
  })
}

fn remove_if_unchanged(
  top: io.Folder,
  parent: io.Folder,
  name: Str,
  ledger: Ledger,
  member: Member,
  record: Record,
  edit unlinked: Unlinked,
) {
  claim before io.Folder.remove(_, _, _) {
    last scanner.sight_file returned some(seen) and record.is_unchanged(seen)
  }

  claim before io.Folder.remove(_, removed, _) { last is_still(name: removed) returned true }

  inode = member.inode
  earlier = unlinked.swap_remove(inode) else record.latest
  seen = scanner.sight_file(parent, name, ledger, member, stamp => earlier.reading_for(stamp))
    else fail KeptBecause.changed
  if not record.is_unchanged(seen) { fail KeptBecause.changed }

  linked = open_if_linked(parent, name)
  aside = set_aside(parent, name)
  {
    // An open folder may have been moved into an exempt one, and its file along with it.
    if not ledger.sheltered.is_empty() and not is_in_place(top, member, aside) {
      fail KeptBecause.changed
    }

    if not is_still(parent, aside, inode, seen.stamp) { fail KeptBecause.changed }
    parent.remove(aside, durable: false)
  } catch failure {
    if aside != name { parent.rename_new(aside, name) }
    fail failure
  }

  // The name has gone, so this mustn't fail. Without it, the file is just read again.
  afterward = file_details.metadata_of(linked else return) catch _ { return }
  unlinked[inode] = Sighting {
    ..seen,
    stamp: Stamp { ..seen.stamp, status_changed: afterward.changed },
  }
}

// Opens a regular file that has other names, so that it can be examined once this one has gone.
fn open_if_linked(parent: io.Folder, name: Str) -> io.File? {
  metadata = try file_details.metadata_in(parent, name)
  if metadata.kind is :file and metadata.links > 1 { parent.open(name) } else { none }
}

// Linux can't check a file and remove it in one step, so this gives it a name that no job will
// open or replace in between. After a crash, the next scan follows that rename like any other.
fn set_aside(parent: io.Folder, name: Str) -> Text {
  aside = ".purging-{codec.hex(Random.bytes(16))}"

  // A full disk may have no room for a new name, and that's when a purge is needed most.
  parent.rename(name, aside, durable: false) catch io.Error { reason: :full, .. } { return name }
  aside
}

// Whether the file, which is now called `name`, is still in the folder where it was found.
fn is_in_place(top: io.Folder, member: Member, name: Str) -> Bool {
  folder = policy.folder_of(member.path)
  path = if folder.is_empty() { "{name}" } else { "{folder}/{name}" }
  file_details.metadata_in(top, path)?.inode == member.inode
}

// Whether nobody has written or replaced the file, or is about to. Its ctime moved when it was set
// aside, so that isn't compared.
fn is_still(parent: io.Folder, name: Str, inode: Inode, stamp: Stamp) -> Bool {
  if parent.is_open_for_writing(name) == true { return false }
  metadata = file_details.metadata_in(parent, name) else return false
  metadata.inode == inode and metadata.size == stamp.size and metadata.modified == stamp.modified
}
