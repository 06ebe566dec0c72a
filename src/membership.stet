// What a scan or a removal does to the members of all the datasets.
import ./datasets { Dataset, Member, Records }
import ./extents { Extent }
import ./history { Inode }
import ./policy { Policy }

pub fn withdraw_unless_expired(edit all: [Dataset], records: Records, policy: Policy, now: Moment) {
  claim datasets.are_alike(all, old all)
  claim every index, dataset in all {
    if dataset.has_expired(records, policy, now) {
      dataset == (old all)[index]
    } else {
      dataset.is_unwarned()
    }
  }

  for edit dataset in all {
    if not dataset.has_expired(records, policy, now) { dataset.withdraw_warning() }
  }
}

// Takes the removed files out of their datasets. Returns those that have no name left, since a
// file may still have a hard link in another dataset.
pub fn drop_names(edit all: [Dataset], removed: Map<Extent, Set<Inode>>) -> Set<Inode> {
  claim all.size == (old all).size
  claim every index, before in old all { is_rest_of(before, removed, all[index]) }
  claim every inode in result { not has_a_name(all, inode) }
  claim every before in old all {
    every member in before.members {
      if was_removed(before, removed, member) {
        result.has(member.inode) or has_a_name(all, member.inode)
      }
    }
  }

  var gone = Set<Inode>()
  for at, edit dataset in all {
    invariant every before in (old all)[..at] {
      every member in before.members {
        if was_removed(before, removed, member) { gone.has(member.inode) }
      }
    }

    files = removed.get(dataset.extent) else continue
    dataset.members.retain(member => not files.has(member.inode))
    gone.add_all(files)
  }

  spec dropped = gone
  for at, dataset in all {
    invariant every inode in dropped { gone.has(inode) or has_a_name(all, inode) }
    invariant every index in 0..at {
      every kept in all[index].members { not gone.has(kept.inode) }
    }

    for done, member in dataset.members {
      invariant every index in 0..at {
        every kept in all[index].members { not gone.has(kept.inode) }
      }

      invariant every kept in dataset.members[..done] { not gone.has(kept.inode) }
      invariant every inode in dropped { gone.has(inode) or has_a_name(all, inode) }

      _ = gone.swap_remove(member.inode)
    }
  }

  gone
}

pub spec fn was_removed(
  dataset: Dataset,
  removed: Map<Extent, Set<Inode>>,
  member: Member,
) -> Bool {
  removed.get(dataset.extent) is some(files) and files.has(member.inode)
}

pub spec fn is_rest_of(before: Dataset, removed: Map<Extent, Set<Inode>>, after: Dataset) -> Bool {
  after.extent == before.extent
    and after.certainty == before.certainty
    and (every member in after.members {
      before.members.has(member) and not was_removed(before, removed, member)
    })
    and every member in before.members {
      after.members.has(member) or was_removed(before, removed, member)
    }
}

pub spec fn has_a_name(all: [Dataset], inode: Inode) -> Bool {
  any dataset in all {
    any member in dataset.members { member.inode == inode }
  }
}
