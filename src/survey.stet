// What one pass over the scratch folder found. Paths are relative to that folder.
import system { FsError }
import ./datasets { Certainty, Dataset, Member, Records }
import ./extents { Extent, SpecExtent }
import ./history { FolderId, Inode, Sighting }
import ./policy { Policy }

pub data Survey {
  files: Map<Inode, Sighting> = Map(),
  names: List<Member> = [],
  folders: List<Text> = [],  // each comes before those below it
  gaps: List<Gap> = [],
  // The files that were there, but couldn't be read, with their names. Each of those is a gap.
  unreadable: Map<Inode, List<Text>> = Map(),
  // The folders that were listed in full, and have a birth time.
  listed_folders: Set<FolderId> = Set(),
  // The folders whose ctime moved during the scan, even if each listing had the same names.
  ctime_moved_in: Set<Text> = Set(),
}

// A place that couldn't be examined, or not with certainty.
pub data Gap { path: Text, is_folder: Bool, cause: Cause }

pub type Cause =
  | moved
  // Each listing of the folder had the same names, but its dataset's times never came to rest.
  // That may be a sweep, or a job that keeps its files where the scan isn't looking.
  | not_at_rest
  | mount_point
  | failed(FsError)

// Whether it comes of the users' work. Files come and go all the time, and that's no fault.
pub fn Gap.is_ordinary(self) -> Bool { @cause is :moved | :not_at_rest }

pub fn Gap.dataset_in(self, policy: Policy) -> Extent {
  claim result.as_spec() == @dataset(policy)

  if @is_folder { policy.dataset_of_folder(@path) } else { policy.dataset_of_file(@path) }
}

pub fn Survey.has_found(self, inode: Inode) -> Bool { @files.has(inode) or @unreadable.has(inode) }

// The datasets in which a file may have hidden from this scan, since something was changing or
// wasn't examined. That's more than those that aren't at rest: one moved ctime is enough. What's
// directly in a folder above the datasets counts as its loose files do.
pub fn Survey.hiding_places(self, policy: Policy) -> Set<Extent> {
  var places = Set.of(@ctime_moved_in.map(folder => policy.dataset_of_folder(folder)))
  for gap in @gaps {
    places.add(gap.dataset_in(policy))

    // A folder that can't be examined may be another that has been renamed.
    if not gap.is_ordinary() { places.add(policy.dataset_of_file(gap.path)) }
  }

  places
}

// Takes in the folders that the walk went through, before any file is read. A name that the walk
// couldn't examine may be any file's, so its folder wasn't listed in full.
pub fn Survey.note_listed_folders(edit self, take walked: Map<Text, FolderId>) {
  for gap in @gaps {
    _ = walked.swap_remove(if gap.is_folder { gap.path } else { policy.folder_of(gap.path) })
  }

  @listed_folders = Set.of(walked.values())
}

// Gives each file the id of its folder, once all have been read, if it or its record has no birth
// time.
pub fn Survey.place_files(edit self, ids: Map<Text, FolderId>, records: Records) {
  for name in @names {
    edit seen = @files.get(name.inode) else panic("a survey has a sighting for each name")
    had_none = records.get(name.inode) is some(record) and record.latest.reading.born is none
    if seen.reading.born is none or had_none { seen.folder = ids.get(policy.folder_of(name.path)) }
  }
}

// Sorts the names into datasets, none of which has a warning yet.
pub fn Survey.datasets(self, policy: Policy) -> List<Dataset> {
  claim @is_grouped_as(policy, result)

  var by_extent = Map<Extent, Dataset>()
  for at, member in @names {
    invariant every extent, dataset in by_extent {
      dataset.extent == extent
        and dataset.certainty is :at_rest
        and dataset.members == members_of(extent, @names[..at], policy)
    }

    invariant every done in @names[..at] {
      any extent, _ in by_extent { extent.as_spec() == policy.extent_for_file(done.path) }
    }

    invariant every extent: Extent {
      by_extent.has(extent) or members_of(extent, @names[..at], policy).is_empty()
    }

    extent = policy.dataset_of_file(member.path)
    by_extent.get_or_insert_by(extent, () => Dataset { extent }).members.push(member)
  }

  for at, gap in @gaps {
    invariant every extent, dataset in by_extent {
      dataset.extent == extent
        and dataset.members == members_of(extent, @names, policy)
        and dataset.certainty == certainty_given(@gaps[..at], extent, policy)
    }

    invariant every done in @names {
      any extent, _ in by_extent { extent.as_spec() == policy.extent_for_file(done.path) }
    }

    invariant every done in @gaps[..at] {
      done.cause is :not_at_rest
        or any extent, _ in by_extent { extent.as_spec() == done.dataset(policy) }
    }

    invariant every extent: Extent {
      by_extent.has(extent) or members_of(extent, @names, policy).is_empty()
    }

    extent = gap.dataset_in(policy)
    if gap.cause is not :not_at_rest {
      by_extent.get_or_insert_by(extent, () => Dataset { extent }).certainty = :held
    } else if edit by_extent.get(extent) is some(dataset) and not dataset.is_held() {
      dataset.certainty = :not_at_rest
    }
  }

  var found = by_extent.values()
  prove @is_grouped_as(policy, found)
  found.sort_by(dataset => dataset.name())
  found
}

// Whether each name and each gap has a dataset, and each dataset is as the survey shows it.
// Touching empty folders makes none.
pub spec fn Survey.is_grouped_as(self, policy: Policy, all: [Dataset]) -> Bool {
  (every dataset in all { @shows(policy, dataset) })
    and (every member in @names {
      any dataset in all {
        dataset.extent.as_spec() == policy.extent_for_file(member.path)
      }
    })
    and every gap in @gaps {
      gap.cause is :not_at_rest
        or any dataset in all { dataset.extent.as_spec() == gap.dataset(policy) }
    }
}

// Whether the dataset has just the names that were found in it.
pub spec fn Survey.shows(self, policy: Policy, dataset: Dataset) -> Bool {
  datasets.same_files(dataset.members, members_of(dataset.extent, @names, policy))
    and dataset.certainty == certainty_given(@gaps, dataset.extent, policy)
}

// A dataset is at rest just if it has no gap at all, and moving times alone don't hold it.
spec fn certainty_given(gaps: [Gap], dataset: Extent, policy: Policy) -> Certainty {
  if every gap in gaps { gap.dataset(policy) != dataset.as_spec() } { return :at_rest }
  if every gap in gaps {
    gap.cause is :not_at_rest or gap.dataset(policy) != dataset.as_spec()
  } {
    return :not_at_rest
  }

  :held
}

spec fn members_of(dataset: Extent, names: [Member], policy: Policy) -> [Member] {
  names.filter(member => policy.extent_for_file(member.path) == dataset.as_spec())
}

// The dataset that a gap is in.
pub spec fn Gap.dataset(self, policy: Policy) -> SpecExtent {
  if @is_folder { policy.extent_for_folder(@path) } else { policy.extent_for_file(@path) }
}
