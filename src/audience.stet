// Whom a run of `warn` is for.
import ./datasets { Dataset, Member, Records }

pub type Audience = everyone | owner(Int)

pub fn Audience.includes(self, owner: Int) -> Bool {
  claim result == (self is :everyone or self == :owner(owner))

  match self {
    :everyone => true
    :owner(only) => only == owner
  }
}

pub fn Audience.owns(self, member: Member, records: Records) -> Bool {
  claim result == match self {
    :everyone => true
    :owner(only) => records.get(member.inode)?.latest.owner == only
  }

  self is :everyone
    or (records.get(member.inode) is some(record) and @includes(record.latest.owner))
}

pub fn Audience.has_a_file_in(self, dataset: Dataset, records: Records) -> Bool {
  claim result == any member in dataset.members { @owns(member, records) }

  dataset.members.any(member => @owns(member, records))
}

// Whether their lists name this member, if its dataset is listed. One that isn't at rest stays on
// them for the notices that are running, and no others.
pub fn Audience.is_told_of(self, member: Member, dataset: Dataset, records: Records) -> Bool {
  claim result == (@owns(member, records) and (dataset.is_at_rest() or member.warned is not none))

  (dataset.is_at_rest() or member.warned is not none) and @owns(member, records)
}

pub fn Audience.is_told_of_any(self, dataset: Dataset, records: Records) -> Bool {
  claim result == any member in dataset.members { @is_told_of(member, dataset, records) }

  dataset.members.any(member => @is_told_of(member, dataset, records))
}
