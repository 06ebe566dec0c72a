// Writes a list for each user who owns a file in an expired dataset, as warnings/UID.txt.
import io
import ./display
import ./ledger { Ledger }

// Makes the lists on the disk match the ledger. They're durable when this returns.
pub fn publish(state: Path, ledger: Ledger) {
  claim if succeeds { io.save never failed }

  lists = compose(ledger)
  io.make_folders("{state}/warnings")
  for owner, list in lists { io.save("{state}/warnings/{owner}.txt", list) }
  for name in io.list_names("{state}/warnings") {
    if owner_of_list(name) is some(owner) and not lists.has(owner) {
      io.remove("{state}/warnings/{name}")
    }
  }
}

fn owner_of_list(name: Str) -> Int? { (try name.strip_suffix(".txt")).to_int() }

// Returns each owner's list. Nobody is shown the names of other people's files.
fn compose(ledger: Ledger) -> Map<Int, Text> {
  var lists = Map<Int, Text>()
  for dataset in ledger.datasets {
    if not ledger.is_listed(dataset) { continue }

    // A new notice begins once its list is written, so it ends a little later than this says.
    deadline = (dataset.warned() else ledger.notice_start(ledger.updated)) + ledger.policy.notice
    var owners = Set<Int>()
    for member in dataset.members {
      owner = member.record(ledger.records).latest.owner
      edit list = lists.get_or_insert_by(owner, () => heading(ledger))
      if not owners.has(owner) {
        owners.add(owner)
        list.add("\n{display.name(dataset.name)} goes on or after {display.moment(deadline)}\n")
      }

      list.add("  {display.name(member.path)}\n")
    }
  }

  lists
}

fn heading(ledger: Ledger) -> Text {
  """
    These files of yours in {display.name(ledger.scratch)} are going to be removed.
    Nothing in their datasets has changed its contents for {display.period(ledger.policy.keep)}.
    Touching or renaming them won't keep them. Copy what you need to other storage.

    """
}
