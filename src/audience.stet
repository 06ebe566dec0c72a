// Whom a run of `warn` is for.
import ./datasets { Dataset, Member, Records }

pub type Audience = everyone | owner(Int)

pub fn Audience.includes(self, owner: Int) -> Bool {
  claim result == (self is :everyone or self == :owner(owner))

  match self {
    :everyone => true
    :owner(only) => only == owner
  }
}

pub fn Audience.owns(self, member: Member, records: Records) -> Bool {
  claim result == match self {
    :everyone => true
    :owner(only) => records.get(member.inode)?.latest.owner == only
  }

  self is :everyone
    or (records.get(member.inode) is some(record) and @includes(record.latest.owner))
}

pub fn Audience.has_a_file_in(self, dataset: Dataset, records: Records) -> Bool {
  claim result == any member in dataset.members { @owns(member, records) }

  dataset.members.any(member => @owns(member, records))
}
