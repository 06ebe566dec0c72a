// What the program remembers of one file, and how each new sighting changes that.
//
// A file's own timestamps are only ever compared for equality, as hints. Its age comes from this
// program's clock and from the digest of its contents.
import bytes { Bytes }
import system { FileTime }

pub type Inode = Int
pub type Digest = [u8; 32]

// The metadata that moves when a file is written. An owner can set `modified` to anything, but
// doing so moves `status_changed` (ctime), which only the kernel sets.
pub data Stamp { size: Int, modified: FileTime, status_changed: FileTime }

// What was learned by opening and reading a file.
pub data Reading {
  // The birth time, in nanoseconds, if the disk has one. It tells apart two files that have had
  // the same inode number.
  born: Int?,
  digest: Digest,
  // False if the stamp was so recent that another write might not have moved it.
  is_settled: Bool,
  // Whether it was made as readings were before there was a probe. What that means depends on the
  // kind of file, which isn't saved, so only older_ledgers reads this.
  predates_probe: Bool = true,
}

pub Reading is Bytes { predates_probe as "is_legacy" }

// Tells a folder from all others, past and present, wherever it's moved.
pub data FolderId { inode: Inode, born: Int }

pub data Permissions { mode: u16, group: u32 }

// What a scan saw of a file.
pub data Sighting {
  owner: Int,
  stamp: Stamp,
  reading: Reading,
  // This is the mark that `touch -a` leaves. So does a read in the same tick as another change.
  atime_equals_ctime: Bool = false,
  // The folder of a file that has no birth time, or had none on record, if that folder has one.
  folder: FolderId? = none,
  // It's none only in older ledgers.
  permissions: Permissions? = none,
}

pub type Record {
  pub readonly latest: Sighting,
  pub readonly first_seen: Moment,
  // When its present contents were first seen. Its age counts from here.
  pub readonly changed: Moment,
  // When a scan first failed to find it, unless one has found it since.
  pub readonly missing_since: Moment?,
}
  claim @first_seen <= @changed

pub Record is Bytes

// Whether a sighting of this record's inode number is of the same file.
pub fn Record.is_same_file(self, seen: Sighting) -> Bool {
  claim result == recognizes(self, seen)

  if @latest.reading.born is some(born) and seen.reading.born is some(seen_born) {
    return born == seen_born
  }

  // No file is born after its own ctime.
  if seen.reading.born is some(born) and FileTime.from_nanos(born) > @latest.stamp.status_changed {
    return false
  }

  // A file that went missing may have been deleted, and its number given to a fresh copy. So it
  // has to be untouched, or else to have left with its folder and come back in it.
  @missing_since is none
    or @latest.stamp.status_changed == seen.stamp.status_changed
    or (seen.folder is not none and seen.folder == @latest.folder)
}

// Whether the sighting is of the same file, with the same contents.
pub fn Record.is_unchanged(self, seen: Sighting) -> Bool {
  claim result == (recognizes(self, seen) and @latest.reading.digest == seen.reading.digest)

  @is_same_file(seen) and @latest.reading.digest == seen.reading.digest
}

// Returns the record of a file that has just been seen. `known` is its inode number's record.
pub fn observe(known: Record?, seen: Sighting, now: Moment) -> Record {
  claim result.latest == seen and result.missing_since is none
  claim follows(known, seen, now, result)

  if known is some(record) and record.is_same_file(seen) {
    changed = if record.is_unchanged(seen) { record.changed } else { max(record.changed, now) }
    return Record { latest: seen, first_seen: record.first_seen, changed, missing_since: none }
  }

  Record { latest: seen, first_seen: now, changed: now, missing_since: none }
}

// The rule of identity. Two birth times settle it. Without them it takes other evidence: that no
// scan missed the file, that nothing has been done to it, or that its folder vouches for it. None
// of those counts for a file that was born after the recorded one's ctime.
pub spec fn recognizes(record: Record, seen: Sighting) -> Bool {
  before = record.latest
  match (before.reading.born, seen.reading.born) {
    (some(one), some(other)) => one == other
    (none, some(born)) if FileTime.from_nanos(born) > before.stamp.status_changed => false
    else => record.missing_since is none
      or before.stamp.status_changed == seen.stamp.status_changed
      or (before.folder is some(folder) and seen.folder == folder)
  }
}

// The rule of ages: an unchanged file keeps its age, and any other is no older than this scan.
pub spec fn follows(known: Record?, seen: Sighting, now: Moment, next: Record) -> Bool {
  if known is some(record) and recognizes(record, seen) {
    next.first_seen == record.first_seen
      and if record.latest.reading.digest == seen.reading.digest {
        next.changed == record.changed
      } else {
        next.changed >= now
      }
  } else {
    next.first_seen == now and next.changed == now
  }
}

// Returns the record of a file that a scan didn't find.
pub fn Record.missed(self, now: Moment) -> Record {
  claim remembers(self, result) and result.latest == @latest
  claim result.missing_since == (@missing_since else now)

  Record { ..self, missing_since: @missing_since else now }
}

// The same, for a file that's known to have left its folder, which can't vouch for it any more.
pub fn Record.left_its_folder(self, now: Moment) -> Record {
  claim remembers(self, result) and result.latest.folder is none
  claim result.missing_since == (@missing_since else now)

  Record { ..@missed(now), latest: Sighting { ..@latest, folder: none } }
}

// Whether `kept` has the same dates as `record`, for the same file and contents.
pub spec fn remembers(record: Record, kept: Record) -> Bool {
  kept.first_seen == record.first_seen
    and kept.changed == record.changed
    and kept.latest.reading == record.latest.reading
    and kept.latest.stamp == record.latest.stamp
    and kept.latest.owner == record.latest.owner
}

// Returns the record with any dates that are in the future brought back to `now`.
pub fn Record.no_later_than(self, now: Moment) -> Record {
  claim is_capped(self, now, result)

  Record {
    latest: @latest,
    first_seen: min(@first_seen, now),
    changed: min(@changed, now),
    missing_since: @missing_since.map(since => min(since, now)),
  }
}

// Whether `next` is `record` with its future dates moved to `now`, and no others moved.
pub spec fn is_capped(record: Record, now: Moment, next: Record) -> Bool {
  next.latest == record.latest
    and next.first_seen == (if record.first_seen > now { now } else { record.first_seen })
    and next.changed == (if record.changed > now { now } else { record.changed })
    and (next.missing_since is none) == (record.missing_since is none)
}

// Returns the earlier reading, if a file with this stamp needn't be read again.
pub fn Sighting.reading_for(self, stamp: Stamp) -> Reading? {
  claim if result is some(reading) {
    reading == @reading and reading.is_settled and stamp == @stamp
  }

  if @reading.is_settled and @stamp == stamp { @reading } else { none }
}

// The lemmas below are worded from an owner's side, and don't lean on the rule of identity.

// No times, owner or folder can make a file younger, or older, if no scan missed it or it has a
// birth time.
pub proof fn touching_changes_no_age(record: Record, seen: Sighting, now: Moment) {
  require seen.reading.born == record.latest.reading.born
  require seen.reading.digest == record.latest.reading.digest
  require record.missing_since is none or seen.reading.born is not none
  claim observe(record, seen, now).changed == record.changed
}

// Nor can they if a link is out of sight for a while, with its folder.
pub proof fn a_trip_changes_no_age(record: Record, left: Moment, seen: Sighting, now: Moment) {
  require seen.reading.born == record.latest.reading.born
  require seen.reading.digest == record.latest.reading.digest
  require seen.folder is not none and seen.folder == record.latest.folder
  claim observe(record.missed(left), seen, now).changed == record.changed
}

// New contents are never old, whatever else matches.
pub proof fn new_contents_inherit_no_age(record: Record, seen: Sighting, now: Moment) {
  require seen.reading.digest != record.latest.reading.digest
  claim observe(record, seen, now).changed >= now
}

// A fresh copy that gets a deleted file's inode number, bytes and dates doesn't get its age.
pub proof fn a_new_file_inherits_no_age(record: Record, seen: Sighting, now: Moment) {
  require record.latest.reading.born is not none and seen.reading.born is not none
  require record.latest.reading.born != seen.reading.born
  claim observe(record, seen, now).changed == now
}

// Nor does a link that has been made since an old ledger recorded another with no birth time.
pub proof fn a_later_link_inherits_no_age(record: Record, seen: Sighting, now: Moment) {
  require record.latest.reading.born is none
  require seen.reading.born is some(born)
    and FileTime.from_nanos(born) > record.latest.stamp.status_changed
  claim observe(record, seen, now).changed == now
}

// Nor does one with no birth time, if the old one was known to be gone. Only its ctime has to
// differ, and its owner can't set that.
pub proof fn a_new_link_inherits_no_age(record: Record, gone: Moment, seen: Sighting, now: Moment) {
  require seen.reading.born is none
  require seen.stamp.status_changed != record.latest.stamp.status_changed
  claim observe(record.left_its_folder(gone), seen, now).changed == now
}
