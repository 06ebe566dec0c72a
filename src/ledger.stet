// The program's own record of a scratch folder, and each way that it changes.
import bytes { Bytes }
import ./datasets { Dataset, Records }
import ./history { Inode, Sighting }
import ./notices
import ./policy { Policy }
import ./survey { Survey }

pub type Ledger {
  // The scratch folder's absolute path.
  pub readonly scratch: Text,
  pub readonly policy: Policy,
  // The time of the latest change to this ledger.
  pub readonly updated: Moment,
  pub readonly records: Records = Map(),
  pub readonly datasets: List<Dataset> = [],
}

pub Ledger is Bytes { is_saved = true }

pub fn Ledger.new(scratch: Str, policy: Policy, now: Moment) -> Ledger {
  Ledger { scratch, policy, updated: now }
}

// Takes in a survey. `now` is when it ended, so that nothing is dated before it was seen.
pub fn Ledger.record_scan(edit self, survey: Survey, now: Moment) {
  claim every inode, seen in survey.files {
    @records.get(inode) is some(record)
      and history.follows((old @records).get(inode), seen, now, record)
  }

  var found = survey.datasets(@policy)
  notices.carry_over(@datasets, edit found, inode => {
    @records.get(inode) is some(record)
      and survey.files.get(inode) is some(seen)
      and record.is_unchanged(seen)
      and record.latest.owner == seen.owner
  })

  update_records(edit @records, survey.files, @policy, now)
  for edit dataset in found {
    if not dataset.has_expired(@records, @policy, now) { dataset.withdraw_warning() }
  }

  @datasets = found
  @updated = now
}

// The datasets that the warning lists name: those that had expired at the latest scan.
pub fn Ledger.is_listed(self, dataset: Dataset) -> Bool {
  dataset.has_expired(@records, @policy, @updated)
}

// Starts the notice periods. `now` is a time when the warning lists were already on the disk.
pub fn Ledger.record_warnings(edit self, now: Moment) {
  for index in 0..@datasets.size {
    if @is_listed(@datasets[index]) { @datasets[index].warn(now) }
  }

  @updated = now
}

// Records are found by inode number and never by name, which is how renames are followed.
fn update_records(edit records: Records, files: Map<Inode, Sighting>, policy: Policy, now: Moment) {
  claim every inode, seen in files {
    records.get(inode) is some(record)
      and history.follows((old records).get(inode), seen, now, record)
  }

  // A scan misses a file that's renamed under it, so a missing file is remembered for a while.
  var next: Records = Map()
  for inode, record in records {
    is_long_gone = record.missing_since is some(since) and now - since >= policy.keep
    if not files.has(inode) and not is_long_gone { next[inode] = record.missed(now) }
  }

  for inode, seen in files { next[inode] = history.observe(records.get(inode), seen, now) }
  records = next
}
