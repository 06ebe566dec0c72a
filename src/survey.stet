// What one pass over the scratch folder found. Paths are relative to that folder.
import system { FsError }
import ./datasets { Dataset, Member }
import ./history { FolderId, Inode, Sighting }
import ./policy { Policy }

pub data Survey {
  files: Map<Inode, Sighting> = Map(),
  names: List<Member> = [],
  folders: List<Text> = [],  // each comes before those below it
  gaps: List<Gap> = [],
  // The folders that were listed in full, and have a birth time.
  listed: Set<FolderId> = Set(),
}

// A place that couldn't be examined.
pub data Gap { path: Text, is_folder: Bool, cause: Cause }

pub type Cause = moved | mount_point | failed(FsError)

// Takes in the id of each folder that was entered, once all files and gaps have been found.
pub fn Survey.identify_folders(edit self, take ids: Map<Text, FolderId>) {
  for name in @names {
    edit seen = @files.get(name.inode) else panic("a survey has a sighting for each name")
    if seen.reading.born is none { seen.folder = ids.get(policy.folder_of(name.path)) }
  }

  for gap in @gaps { _ = ids.swap_remove(gap.path) }
  @listed = Set.of(ids.values())
}

// Sorts the names into datasets, none of which has a warning yet.
pub fn Survey.datasets(self, policy: Policy) -> List<Dataset> {
  var by_name = Map<Text, Dataset>()
  for member in @names {
    name = policy.dataset_of_file(member.path)
    by_name.get_or_insert_by(name, () => Dataset { name }).members.push(member)
  }

  for gap in @gaps {
    name = if gap.is_folder {
      policy.dataset_of_folder(gap.path)
    } else {
      policy.dataset_of_file(gap.path)
    }

    by_name.get_or_insert_by(name, () => Dataset { name }).is_complete = false
  }

  var found = by_name.values()
  found.sort_by(dataset => dataset.name[..])
  found
}
