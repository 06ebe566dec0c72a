// What a scan or a removal does to the records of all the files.
import ./datasets { Records }
import ./history { Inode, Record, Sighting }
import ./policy { Policy }
import ./survey { Survey }

pub spec fn has_same_ages(before: Records, after: Records) -> Bool {
  (every inode, record in before {
    after.get(inode) is some(kept) and history.remembers(record, kept)
  }) and every inode, _ in after { before.has(inode) }
}

pub spec fn is_as_before(records: Records, inode: Inode, seen: Sighting) -> Bool {
  records.get(inode) is some(record)
    and history.recognizes(record, seen)
    and record.latest.reading.digest == seen.reading.digest
    and record.latest.owner == seen.owner
}

pub fn mark_as_gone(edit records: Records, gone: Set<Inode>, now: Moment) {
  claim every inode, _ in records { (old records).has(inode) }
  claim every inode, record in old records {
    records.get(inode) == if gone.has(inode) { record.left_its_folder(now) } else { record }
  }

  for inode, edit record in records {
    if gone.has(inode) { record = record.left_its_folder(now) }
  }
}

// What a scan does to the records. They're found by inode number and never by name, which is how
// renames are followed.
pub spec fn are_updated(
  before: Records,
  survey: Survey,
  hidden: Set<Inode>,
  policy: Policy,
  now: Moment,
  after: Records,
) -> Bool {
  (every inode, seen in survey.files {
    after.get(inode) is some(record)
      and record.latest == seen
      and record.missing_since is none
      and history.follows(before.get(inode), seen, now, record)
  })
    and (every inode, record in before {
      if not survey.files.has(inode) {
        is_kept_while_unseen(inode, record, survey, hidden, policy, now, after.get(inode))
      }
    })
    and every inode, _ in after { before.has(inode) or survey.files.has(inode) }
}

// A file that's there but can't be read keeps its record as it is. A missing one is remembered for
// the keep period, and after that while it may be `hidden`. Its folder vouches for it until a scan
// has listed that folder without it.
spec fn is_kept_while_unseen(
  inode: Inode,
  record: Record,
  survey: Survey,
  hidden: Set<Inode>,
  policy: Policy,
  now: Moment,
  next: Record?,
) -> Bool {
  opaque
  if survey.unreadable.has(inode) { return next == record }
  since = record.missing_since else now
  kept = next else return now - since >= policy.keep and not hidden.has(inode)
  was_looked_for = record.latest.folder is some(folder) and survey.listed_folders.has(folder)
  history.remembers(record, kept)
    and kept.missing_since == since
    and kept.latest.folder == if was_looked_for { none } else { record.latest.folder }
}

pub fn update_records(
  edit records: Records,
  survey: Survey,
  hidden: Set<Inode>,
  policy: Policy,
  now: Moment,
) {
  claim are_updated(old records, survey, hidden, policy, now, records)

  var next: Records = Map()
  for inode, record in records {
    invariant every other, _ in next { records.has(other) and not _rest.has(other) }
    invariant every other, known in records {
      if not _rest.has(other) and not survey.files.has(other) {
        is_kept_while_unseen(other, known, survey, hidden, policy, now, next.get(other))
      }
    }

    if survey.files.has(inode) { continue }
    if keep_unseen(inode, record, survey, hidden, policy, now) is some(kept) { next[inode] = kept }
  }

  spec missing = next
  for inode, seen in survey.files {
    invariant every other: Inode {
      if not survey.files.has(other) { next.get(other) == missing.get(other) }
    }

    invariant every other, sighting in survey.files {
      if not _rest.has(other) {
        next.get(other) is some(record)
          and record.latest == sighting
          and record.missing_since is none
          and history.follows(records.get(other), sighting, now, record)
      }
    }

    next[inode] = history.observe(records.get(inode), seen, now)
  }

  records = next
}

// A scan misses a file that's renamed under it, so a missing file is remembered for a while.
fn keep_unseen(
  inode: Inode,
  record: Record,
  survey: Survey,
  hidden: Set<Inode>,
  policy: Policy,
  now: Moment,
) -> Record? {
  claim is_kept_while_unseen(inode, record, survey, hidden, policy, now, result)

  if survey.unreadable.has(inode) { return record }
  is_long_gone = record.missing_since is some(since) and now - since >= policy.keep
  if is_long_gone and not hidden.has(inode) { return none }
  has_left = record.latest.folder is some(folder) and survey.listed_folders.has(folder)
  if has_left { record.left_its_folder(now) } else { record.missed(now) }
}
