// Groups of files that stay or go together, and the rule for when they go.
import bytes { Bytes }
import ./audience { Audience }
import ./extents { Extent }
import ./history { Inode, Record }
import ./older_ledgers { DatasetV1 }
import ./policy { Policy }

pub type Records = Map<Inode, Record>

// One name of a file. A warning belongs to the name and not to the file, so that a hard link in
// another dataset gets a notice of its own.
pub data Member { path: Text, inode: Inode, warned: Moment? = none }

// How sure the latest scan was that it found all of a dataset's files.
pub type Certainty =
  // It couldn't examine some part, or saw a name change. The dataset can't count as expired.
  | held
  // It saw no name change, but the folders' times kept moving, which may be a sweep or a job that
  // hides a new file. The dataset's notices go on, but none starts and it isn't removed.
  | not_at_rest
  // It saw all of the folders with just these names at the same time.
  | at_rest

pub data Dataset { extent: Extent, members: List<Member> = [], certainty: Certainty = :at_rest }

pub Dataset is Bytes {
  version = 2

  fn upgrade(take old: DatasetV1) -> Dataset {
    (extent, certainty) = (old.extent(), old.certainty())
    Dataset { extent, members: old.members, certainty }
  }
}

pub fn Dataset.name(self) -> Text { @extent.name() }

pub fn Dataset.is_held(self) -> Bool {
  claim result == (@certainty == :held)

  @certainty is :held
}

pub fn Dataset.is_at_rest(self) -> Bool {
  claim result == (@certainty == :at_rest)

  @certainty is :at_rest
}

// Whether these are the same names of the same files, whatever their warnings.
pub spec fn same_files(some_members: [Member], others: [Member]) -> Bool {
  some_members.size == others.size and every index, member in some_members {
    member.path == others[index].path and member.inode == others[index].inode
  }
}

// Whether two datasets differ in nothing but their warnings.
pub spec fn Dataset.is_like(self, other: Dataset) -> Bool {
  @extent == other.extent and @certainty == other.certainty and same_files(@members, other.members)
}

// The same, for each dataset in two lists.
pub spec fn are_alike(all: [Dataset], others: [Dataset]) -> Bool {
  all.size == others.size and every index, dataset in all { dataset.is_like(others[index]) }
}

// Whether the dataset has a name of this file, with this warning.
pub spec fn Dataset.has(self, inode: Inode, warned: Moment?) -> Bool {
  any member in @members { member.inode == inode and member.warned == warned }
}

pub spec fn Dataset.is_unwarned(self) -> Bool {
  every member in @members { member.warned is none }
}

// Whether each warning in `after` is one that the same file had in `before`, with the same date.
pub spec fn has_no_new_warning(before: [Dataset], after: [Dataset]) -> Bool {
  every dataset in after {
    every member in dataset.members {
      member.warned is none or any source in before { source.has(member.inode, member.warned) }
    }
  }
}

pub fn Member.record(self, records: Records) -> Record {
  records.get(@inode) else panic("every member has a record")
}

// Whether every file is known to have stayed the same for the whole keep period.
pub fn Dataset.has_expired(self, records: Records, policy: Policy, now: Moment) -> Bool {
  claim result
    == (not @is_held() and every member in @members {
      records.get(member.inode) is some(record) and now - record.changed >= policy.keep
    })

  not @is_held() and @members.all(member => member.has_expired(records, policy, now))
}

fn Member.has_expired(self, records: Records, policy: Policy, now: Moment) -> Bool {
  records.get(@inode) is some(record) and now - record.changed >= policy.keep
}

// Whether the dataset may be removed, once it's at rest. A warning counts only if its file had
// expired by then, so one that was about earlier contents never does.
pub fn Dataset.is_due(self, records: Records, policy: Policy, now: Moment) -> Bool {
  claim result
    == (not @is_held() and every member in @members {
      records.get(member.inode) is some(record)
        and member.warned is some(warned)
        and warned - record.changed >= policy.keep
        and now - warned >= policy.notice
    })

  claim if result { @has_expired(records, policy, now) }

  // Whatever its dates, a file gets both periods in full from when it was first seen.
  claim if result {
    every member in @members {
      records.get(member.inode) is some(record)
        and now - record.first_seen >= policy.keep + policy.notice
    }
  }

  not @is_held() and @members.all(member => {
    member.warned is some(warned)
      and member.has_expired(records, policy, warned)
      and now - warned >= policy.notice
  })
}

// When any file's contents last changed, or none if it has no files.
pub fn Dataset.last_change(self, records: Records) -> Moment? {
  @members.map(member => member.record(records).changed).max()
}

// When its notice began, or none unless every file has been warned of.
pub fn Dataset.warned(self) -> Moment? {
  if @members.any(member => member.warned is none) { return none }
  @members.filter_map(member => member.warned).max()
}

// When its notice ends, if that has begun.
pub fn Dataset.deadline(self, policy: Policy) -> Moment? { (try @warned()) + policy.notice }

// When the last of its notices would begin if the audience were warned at `now`, or none if it
// would have none.
pub fn Dataset.last_warning(self, audience: Audience, records: Records, now: Moment) -> Moment? {
  claim every member in @members {
    if member.warned is some(warned) {
      result is some(last) and last >= warned
    } else if @is_at_rest() and audience.owns(member, records) {
      result is some(last) and last >= now
    }
  }

  claim result is none or any member in @members {
    result == member.warned
      or (result == now
        and member.warned is none
        and @is_at_rest()
        and audience.owns(member, records))
  }

  @members
    .filter_map(member => {
      if audience.is_told_of(member, self, records) {
        member.warned else now
      } else {
        member.warned
      }
    })
    .max()
}

// Puts off the notices that are running, and begins one with the same date for each other file that
// the audience is told of.
pub fn Dataset.warn(edit self, audience: Audience, records: Records, now: Moment) {
  // No file's notice starts earlier than it did, a new one doesn't start in the past, and none
  // starts for anyone else.
  claim @is_like(old self)
  claim every index, before in old @members {
    if (@is_at_rest() and audience.owns(before, records)) or before.warned is not none {
      @members[index].warned is some(warned) and warned >= (before.warned else now)
    } else {
      @members[index].warned is none
    }
  }

  // Nor is it put off for longer than it takes to warn of the audience's files.
  claim every member in @members {
    member.warned is none or any before in old @members {
      member.warned == before.warned
        or (member.warned == now
          and before.warned is none
          and @is_at_rest()
          and audience.owns(before, records))
    }
  }

  claim every member in @members {
    member.warned is none or member.warned == (old self).last_warning(audience, records, now)
  }

  since = @put_off(audience, records, now) else return
  for at in 0..@members.size {
    if audience.is_told_of(@members[at], self, records) { @members[at].warned = since }
  }
}

// Has each running notice count from `last_warning`, and returns that. They all get the same date,
// whoever's they are, so that deleting the last file to be warned of can't bring it forward.
pub fn Dataset.put_off(edit self, audience: Audience, records: Records, now: Moment) -> Moment? {
  claim result == (old self).last_warning(audience, records, now)
  claim @is_put_off(old self) and @has_one_date(audience, records, now)
  claim @last_warning(audience, records, now) == (old self).last_warning(audience, records, now)

  since = try @last_warning(audience, records, now)
  for edit member in @members {
    if member.warned is not none { member.warned = since }
  }

  since
}

pub spec fn Dataset.has_one_date(self, audience: Audience, records: Records, now: Moment) -> Bool {
  every member in @members {
    member.warned is none or member.warned == @last_warning(audience, records, now)
  }
}

// Whether just the same files have warnings as before, and none of those is earlier.
pub spec fn Dataset.is_put_off(self, before: Dataset) -> Bool {
  @is_like(before) and every index, member in @members {
    if before.members[index].warned is some(earlier) {
      member.warned is some(warned) and warned >= earlier
    } else {
      member.warned is none
    }
  }
}

// The same, and each of them is one that the dataset already had.
pub spec fn Dataset.has_no_new_date(self, before: Dataset) -> Bool {
  @is_put_off(before) and every member in @members {
    member.warned is none or any earlier in before.members { member.warned == earlier.warned }
  }
}

pub fn Dataset.withdraw_warning(edit self) {
  claim @is_unwarned() and @is_like(old self)

  for edit member in @members { member.warned = none }
}

// The size of its files in bytes. Sparse files can add up to more than an Int holds.
pub fn Dataset.size(self, records: Records) -> i128 {
  var counted = Set<Inode>()
  @size_of_uncounted(records, edit counted)
}

// The same, for the files that aren't in `counted` yet. It adds them there.
pub fn Dataset.size_of_uncounted(self, records: Records, edit counted: Set<Inode>) -> i128 {
  var total: i128 = 0
  for member in @members {
    if counted.has(member.inode) { continue }
    counted.add(member.inode)
    total += member.record(records).latest.stamp.size
  }

  total
}
