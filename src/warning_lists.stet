// Writes a list for each user who owns a file in an expired dataset, as warnings/UID.txt.
import io
import ./audience { Audience }
import ./datasets { Dataset, Member }
import ./display
import ./ledger { Ledger }

// Makes the audience's lists on the disk match the ledger. They're durable when this returns.
pub fn publish(state: Path, ledger: Ledger, audience: Audience) {
  claim if succeeds { io.save never failed }

  // Each file that they're told of in each listed dataset is on a list that was saved for its
  // owner.
  claim if succeeds {
    every dataset in ledger.datasets {
      every member in dataset.members {
        if ledger.is_listed(dataset) and audience.is_told_of(member, dataset, ledger.records) {
          ledger.records.get(member.inode) is some(record)
            and any save_list(_, owner, list) returned _ {
              owner == record.latest.owner and list.contains(line_for(member))
            }
        }
      }
    }
  }

  // That list is then neither replaced nor removed.
  claim before save_list(_, owner, _) {
    every save_list(_, earlier, _) returned _ { earlier != owner }
  }

  claim before io.remove(_, _) {
    last owner_of_list returned some(owner)
      and every save_list(_, saved, _) returned _ { saved != owner }
  }

  // Nobody else's list is written or removed.
  claim never uses files except [save_list, io.remove, io.make_folders, io.list_names]
  claim before save_list(_, owner, _) { audience is :everyone or audience == :owner(owner) }
  claim before io.remove(_, _) {
    last owner_of_list returned some(owner) and (audience is :everyone or audience == :owner(owner))
  }

  lists = compose(ledger, audience)
  io.make_folders("{state}/warnings")
  for owner, list in lists {
    invariant every save_list(_, saved, _) returned _ { lists.has(saved) and not _rest.has(saved) }
    invariant every done, text in lists {
      _rest.has(done) or any save_list(_, to, saved) returned _ { to == done and saved == text }
    }

    save_list(state, owner, list)
  }

  for name in io.list_names("{state}/warnings") {
    if owner_of_list(name) is some(owner) and audience.includes(owner) and not lists.has(owner) {
      io.remove("{state}/warnings/{name}")
    }
  }
}

fn save_list(state: Path, owner: Int, list: Str) {
  claim if succeeds { io.save never failed }
  claim if succeeds {
    any io.save(_, saved, is_durable) returned _ { saved == list.bytes and is_durable }
  }

  io.save("{state}/warnings/{owner}.txt", list)
}

fn owner_of_list(name: Str) -> Int? { (try name.strip_suffix(".txt")).to_int() }

// Returns the list of each owner in the audience. Nobody is shown the names of other people's
// files.
fn compose(ledger: Ledger, audience: Audience) -> Map<Int, Text> {
  claim every owner, _ in result { audience.includes(owner) }
  claim every dataset in ledger.datasets {
    if ledger.is_listed(dataset) {
      every member in dataset.members { is_on_its_list(member, dataset, ledger, audience, result) }
    }
  }

  var lists = Map<Int, Text>()
  for at, dataset in ledger.datasets {
    invariant every done in ledger.datasets[..at] {
      if ledger.is_listed(done) {
        every member in done.members { is_on_its_list(member, done, ledger, audience, lists) }
      }
    }

    if not ledger.is_listed(dataset) { continue }

    deadline = ledger.listed_deadline(dataset, audience)
    title = "\n{display.name(dataset.name())} goes on or after {display.moment(deadline)}\n"
    var owners = Set<Int>()
    for index, member in dataset.members {
      invariant every done in ledger.datasets[..at] {
        if ledger.is_listed(done) {
          every other in done.members { is_on_its_list(other, done, ledger, audience, lists) }
        }
      }

      invariant every other in dataset.members[..index] {
        is_on_its_list(other, dataset, ledger, audience, lists)
      }

      if not audience.is_told_of(member, dataset, ledger.records) { continue }
      owner = member.record(ledger.records).latest.owner
      edit list = lists.get_or_insert_by(owner, () => heading(ledger))
      if not owners.has(owner) {
        owners.add(owner)
        append(edit list, title)
      }

      append(edit list, line_for(member))
    }
  }

  lists
}

fn line_for(member: Member) -> Text {
  claim result.contains(display.name(member.path))

  "  {display.name(member.path)}\n"
}

// Adding to a list never takes a line off it.
fn append(edit list: Text, part: Str) {
  claim list.contains(part)
  claim every other: Text {
    if (old list).contains(other) { list.contains(other) }
  }

  list.add(part)
}

spec fn is_on_its_list(
  member: Member,
  dataset: Dataset,
  ledger: Ledger,
  audience: Audience,
  lists: Map<Int, Text>,
) -> Bool {
  if audience.is_told_of(member, dataset, ledger.records) {
    ledger.records.get(member.inode) is some(record)
      and lists.get(record.latest.owner) is some(list)
      and list.contains(line_for(member))
  }
}

fn heading(ledger: Ledger) -> Text {
  """
    These files of yours in {display.name(ledger.scratch)} are going to be removed.
    Nothing in their datasets has changed its contents for {display.period(ledger.policy.keep)}.
    Touching or renaming them won't keep them. Copy what you need to other storage.

    """
}
