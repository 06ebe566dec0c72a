// What one pass over the scratch folder found. Paths are relative to that folder.
import system { FsError }
import ./datasets { Dataset, Member }
import ./history { Inode, Sighting }
import ./policy { Policy }

pub data Survey {
  files: Map<Inode, Sighting> = Map(),
  names: List<Member> = [],
  folders: List<Text> = [],  // each comes before those below it
  gaps: List<Gap> = [],
}

// A place that couldn't be examined.
pub data Gap { path: Text, is_folder: Bool, cause: Cause }

pub type Cause = moved | mount_point | failed(FsError)

pub fn Survey.add_folder(edit self, path: Str, obstacle: Cause?) {
  if obstacle is some(cause) {
    @gaps.push(Gap { path, is_folder: true, cause })
  } else {
    @folders.push(path)
  }
}

// Sorts the names into datasets, none of which has a warning yet.
pub fn Survey.datasets(self, policy: Policy) -> List<Dataset> {
  var by_name = Map<Text, Dataset>()
  for member in @names {
    name = policy.dataset_of_file(member.path)
    by_name.get_or_insert_by(name, () => Dataset { name }).members.push(member)
  }

  for gap in @gaps {
    name = if gap.is_folder {
      policy.dataset_of_folder(gap.path)
    } else {
      policy.dataset_of_file(gap.path)
    }

    by_name.get_or_insert_by(name, () => Dataset { name }).is_complete = false
  }

  var found = by_name.values()
  found.sort_by(dataset => dataset.name[..])
  found
}
