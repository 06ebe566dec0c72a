// All that it takes to go on with a ledger that an earlier version saved.
//
// A version is known by its layout, which is the number of its file in saved/. Today's is 8.
//
//   Layouts  What they lack                             What makes up for it
//   1        the deadlines of the running notices       catch_up_on_deadlines
//   1        the longest notice that was given          longest_notice
//   1 to 2   birth times for all but regular files      lacks_birth_time
//   1 to 2   digests that leave out zeros               zeros_for
//   1 to 4   where each missing file was last seen      add_unplaced_files
//   1 to 5   each file's mode and group                 has_other_permissions
//   1 to 7   Deadlines, Extent and Certainty            LedgerV1 and DatasetV1
//
// Any other field that they lack has a default that's right for them. Saving a ledger in today's
// layout doesn't supply what it lacks, so each case says what has to happen before it can go. That
// has to have happened to every ledger that's still in use, and to its backups.
import bytes { Bytes }
import system { FileKind }
import ./contents { Zeros }
import ./datasets { Certainty, Dataset, Member, Records }
import ./deadlines { Deadlines }
import ./exemptions { Exemptions }
import ./extents { Extent }
import ./history { Inode, Reading, Record, Sighting }
import ./policy { Policy }
import ./sweeps { Sweeps }
import ./whereabouts { Whereabouts }

// Layout 1 remembered a deadline only when the policy changed, and not when it was given. So this
// comes before staff withdraw a warning or give a date. It can go once `warn` has run.
pub fn catch_up_on_deadlines(edit given: Deadlines, all: [Dataset], notice: Duration) {
  given.add_running_notices(all, notice)
}

// Layout 1 didn't save the longest notice, but it was at least what's left of the last deadline.
// This can go once the deadlines that layout 1 gave have passed.
pub fn longest_notice(given: Deadlines, updated: Moment) -> Duration {
  max(given.longest_notice, given.last - updated)
}

// Whether a link, a pipe, a socket or a device has to be read again, for its birth time. That scan
// judges it as it does any file with none on record. This can go once a scan has found each of
// them, or they've been forgotten.
pub fn lacks_birth_time(reading: Reading, kind: FileKind) -> Bool {
  reading.predates_probe and kind is not :file
}

// How a regular file has to be hashed, to be compared with its record. With another birth time or
// size it's known to differ, and is hashed today's way. This can go, with `Zeros.hashed`, only once
// each file that layout 1 or 2 recorded has gone or been resized, or one could get younger.
pub fn zeros_for(known: Record?, born: Int?, size: Int) -> Zeros {
  before = known?.latest else return :left_out
  is_other_file = before.reading.born is some(one) and born is some(other) and one != other
  may_be_unchanged = before.stamp.size == size and not is_other_file
  if before.reading.predates_probe and may_be_unchanged { :hashed } else { :left_out }
}

// Adds the missing files that have no last place, and so could be hidden anywhere. This can go once
// a keep period has passed, and a scan has then found the whole disk quiet.
pub fn add_unplaced_files(edit hidden: Set<Inode>, places: Whereabouts, records: Records) {
  var placed = Set<Inode>()
  for _, files in places { placed.add_all(files) }
  for inode, record in records {
    if record.missing_since is not none and not placed.has(inode) { hidden.add(inode) }
  }
}

// A mode and group that weren't recorded count as the same. This can become a plain comparison once
// a scan has found each file, or it has been forgotten.
pub fn has_other_permissions(before: Sighting, after: Sighting) -> Bool {
  before.permissions is not none and after.permissions != before.permissions
}

// Layouts 1 to 7 had these two types, which are converted as they're read. They can go, with the
// upgrades of Ledger and Dataset, once any command has saved the ledger.
pub type LedgerV1 {
  pub readonly scratch: Text,
  pub readonly policy: Policy,
  pub readonly updated: Moment,
  pub readonly records: Records = Map(),
  pub readonly datasets: List<Dataset> = [],
  pub readonly sweeps: Map<Text, Sweeps> = Map(),
  pub readonly promised: Moment = Moment.epoch(),
  pub readonly longest_notice: Duration = 0s,
  pub readonly exemptions: Exemptions = Map(),
  pub readonly sheltered: Set<Text> = Set(),
  pub readonly last_seen: Whereabouts = Map(),
}
  claim every folder, exemption in @exemptions {
    exemption.until <= @updated or @sheltered.has(folder)
  }

pub LedgerV1 is Bytes

pub data DatasetV1 {
  name: Text,
  members: List<Member> = [],
  is_complete: Bool = true,
  is_at_rest: Bool = true,
}

pub DatasetV1 is Bytes

pub fn DatasetV1.extent(self) -> Extent {
  loose_in = if @name == "." { "" } else { @name.strip_suffix("/.") }
  Extent { folder: loose_in else @name, is_loose: loose_in is not none }
}

pub fn DatasetV1.certainty(self) -> Certainty {
  if not @is_complete { :held } else if @is_at_rest { :at_rest } else { :not_at_rest }
}
