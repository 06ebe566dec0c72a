// Finds sweeps of timestamp changes with no work behind them. They're only reported, and play no
// part in what expires.
import ./datasets { Dataset, Records }
import ./history { Digest, Inode, Record, Sighting }
import ./older_ledgers

// So many refreshed files are a sweep, however large their dataset.
const many_files = 100

// What happened to a dataset's files between two scans.
pub data Activity {
  idle: Int = 0,
  // The times changed, and the contents didn't.
  touched: Int = 0,
  // Replaced by a new file with the same contents.
  copied: Int = 0,
  // Really new, or really changed.
  worked: Int = 0,
}

// The sweeps of one dataset.
pub data Sweeps { count: Int, first: Moment, last: Moment, last_activity: Activity }

// A little real work doesn't hide a sweep, and a job that touches a marker file isn't one.
fn Activity.is_sweep(self) -> Bool {
  refreshed = @touched + @copied
  refreshed > @worked and (refreshed > @idle + @worked or refreshed >= many_files)
}

// Adds the sweeps that a scan shows. `before` and `records` are from the scan before it.
pub fn note(
  edit sweeps: Map<Text, Sweeps>,
  before: [Dataset],
  records: Records,
  after: [Dataset],
  files: Map<Inode, Sighting>,
  now: Moment,
) {
  replaced = digests_of_lost_files(before, records, files)
  suspects = files.filter_map((inode, seen) => {
    if records.get(inode) is some(record) and looks_like_touch_a(record.latest, seen) {
      inode
    } else {
      none
    }
  })

  renamed = files_with_other_names(Set.of(suspects), before, after)
  for dataset in after {
    var activity = Activity {}
    for member in dataset.members {
      seen = files.get(member.inode) else panic("a survey has a sighting for each name")
      activity.count(
        records.get(member.inode),
        replaced.get(member.path),
        seen,
        renamed.has(member.inode),
      )
    }

    if not activity.is_sweep() { continue }
    earlier = sweeps.get(dataset.name())
    sweeps[dataset.name()] = Sweeps {
      count: (earlier?.count else 0) + 1,
      first: earlier?.first else now,
      last: now,
      last_activity: activity,
    }
  }
}

// `replaced` is the digest of a file that had this one's name, and is gone.
fn Activity.count(edit self, known: Record?, replaced: Digest?, seen: Sighting, is_renamed: Bool) {
  if known is some(record) and record.is_unchanged(seen) {
    if was_touched(record.latest, seen, is_renamed) { @touched += 1 } else { @idle += 1 }
  } else if replaced == seen.reading.digest {
    @copied += 1
  } else {
    @worked += 1
  }
}

// A rename or a chmod moves the ctime, and a read the atime. Together they can look like
// `touch -a`, so that counts only if nothing else explains the ctime.
fn was_touched(before: Sighting, after: Sighting, is_renamed: Bool) -> Bool {
  if after.stamp.modified != before.stamp.modified { return true }
  is_explained =
    is_renamed or after.owner != before.owner or older_ledgers.has_other_permissions(before, after)
  looks_like_touch_a(before, after) and not is_explained
}

fn looks_like_touch_a(before: Sighting, after: Sighting) -> Bool {
  after.atime_equals_ctime and after.stamp.status_changed != before.stamp.status_changed
}

// Those of the files that have gained or lost a name.
fn files_with_other_names(files: Set<Inode>, before: [Dataset], after: [Dataset]) -> Set<Inode> {
  (had, has) = (names_of(files, before), names_of(files, after))
  Set.of(had.difference(has).union(has.difference(had)).map(((inode, _)) => inode))
}

fn names_of(files: Set<Inode>, all: [Dataset]) -> Set<(Inode, Str)> {
  var names = Set<(Inode, Str)>()
  for dataset in all {
    for member in dataset.members {
      if files.has(member.inode) { names.add((member.inode, member.path)) }
    }
  }

  names
}

fn digests_of_lost_files(
  before: [Dataset],
  records: Records,
  files: Map<Inode, Sighting>,
) -> Map<Text, Digest> {
  var digests = Map<Text, Digest>()
  for dataset in before {
    for member in dataset.members {
      record = member.record(records)
      is_found = files.get(member.inode) is some(seen) and record.is_unchanged(seen)
      if not is_found { digests[member.path] = record.latest.reading.digest }
    }
  }

  digests
}

expect not Activity {}.is_sweep()
expect Activity { touched: 9, worked: 1 }.is_sweep()
expect Activity { copied: 2, idle: 1 }.is_sweep()
expect Activity { touched: 100, idle: 9000 }.is_sweep()
expect not Activity { touched: 1, idle: 1 }.is_sweep()
expect not Activity { touched: 100, worked: 100 }.is_sweep()
