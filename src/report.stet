// What the ledger says, for the staff.
import system
import unicode
import ./audience { Audience }
import ./datasets { Dataset }
import ./display
import ./exemptions
import ./history { Inode }
import ./ledger { Ledger }

// Each dataset, and where it stood when the ledger was last updated. Exemptions go by `now`.
pub fn overview(ledger: Ledger, now: Moment) -> Text {
  exempt = exemptions.folders_in_force(ledger.exemptions, now)
  var rows: List<List<Text>> = [["DATASET", "FILES", "SIZE", "LAST CHANGE", "STATUS"]]
  for dataset in ledger.datasets {
    rows.push([
      display.name(dataset.name()),
      "{dataset.members.size}",
      display.size(dataset.size(ledger.records)),
      dataset.last_change(ledger.records).map(display.moment) else "unknown",
      status(ledger, dataset, exempt),
    ])
  }

  policy = ledger.policy
  var text = "{display.name(ledger.scratch)} at {display.moment(ledger.updated)}\n"
  text.add("keep {display.period(policy.keep)}, notice {display.period(policy.notice)}, ")
  text.add("depth {policy.depth}\n\n")
  text + unicode.format_table(rows, [:left, :right, :right]) + "\n" + sweeps_table(ledger)
}

// The most persistent come first.
fn sweeps_table(ledger: Ledger) -> Text {
  if ledger.sweeps.is_empty() { return "No sweeps of timestamp changes.\n" }

  var rows: List<List<Text>> = [["DATASET", "SWEEPS", "FIRST", "LAST", "FILES IN THE LAST"]]
  for entry in ledger.sweeps.entry_list().sorted_by(entry => -entry.value.count) {
    counts = entry.value.last_activity
    rows.push([
      display.name(entry.key),
      "{entry.value.count}",
      display.moment(entry.value.first),
      display.moment(entry.value.last),
      "{counts.touched} touched, {counts.copied} copied, {counts.worked} new or changed",
    ])
  }

  "Sweeps of timestamp changes with no work behind them:\n"
    + unicode.format_table(rows, [:left, :right])
}

fn status(ledger: Ledger, dataset: Dataset, exempt: Set<Text>) -> Text {
  ends = exemptions.folders_covering(dataset, exempt).map(folder => ledger.exemptions[folder].until)
  if ends.max() is some(until) { return "exempt until {display.moment(until)}" }
  if dataset.is_due(ledger.records, ledger.policy, ledger.updated) { return "due" }
  if dataset.deadline(ledger.policy) is some(deadline) {
    return "warned, goes {display.moment(deadline)}"
  }

  if dataset.has_expired(ledger.records, ledger.policy, ledger.updated) {
    return "expired, not warned"
  }

  if not dataset.is_held() and dataset.last_change(ledger.records) is some(changed) {
    return "expires {display.moment(changed + ledger.policy.keep)}"
  }

  "held, not fully examined"
}

// The record of each file in a dataset, starting with the latest to change, which is what keeps it.
pub fn files(ledger: Ledger, dataset: Dataset) -> Text {
  var rows: List<List<Text>> = [["CHANGED", "FIRST SEEN", "ITS OWN MTIME", "OWNER", "FILE"]]
  for member in dataset.members.sorted_by(
    member => -member.record(ledger.records).changed.micros()
  ) {
    record = member.record(ledger.records)
    rows.push([
      display.moment(record.changed),
      display.moment(record.first_seen),
      display.moment(record.latest.stamp.modified.moment()),
      "{record.latest.owner}",
      display.name(member.path),
    ])
  }

  unicode.format_table(rows, [])
}

// A line for the exemption of each of these folders.
pub fn exemption_lines(ledger: Ledger, folders: Set<Text>, now: Moment) -> List<Text> {
  coverage(ledger, folders).map((folder, covered) => {
    var files = 0, size: i128 = 0, counted = Set<Inode>()
    for index in covered {
      files += ledger.datasets[index].members.size
      size += ledger.datasets[index].size_of_uncounted(ledger.records, edit counted)
    }

    exemption = ledger.exemptions[folder]
    state = if exemption.is_in_force(now) { "until" } else { "ended" }
    "{display.name(folder)} {state} {display.moment(exemption.until)} "
      + "({files.with_noun("file", "files")}, {display.size(size)}): "
      + display.name(exemption.reason)
  })
}

// How many datasets are on the audience's lists, once they've been warned.
pub fn warning_count(ledger: Ledger, audience: Audience) -> Text {
  warned = ledger.datasets.count(dataset => {
    dataset.members.any(
      member => member.warned is not none and audience.owns(member, ledger.records)
    )
  })

  lists = match audience {
    :everyone => "lists"
    :owner(owner) => "list of {owner}"
  }

  "{warned.with_noun("dataset is", "datasets are")} on the warning {lists}"
}

// What the exemptions kept off the audience's lists at the latest scan. If that's everyone, it also
// names those that kept nothing.
pub fn exemption_notes(ledger: Ledger, audience: Audience) -> List<Text> {
  exempt = exemptions.folders_in_force(ledger.exemptions, ledger.updated)
  spared = ledger.datasets.count(dataset => {
    exemptions.is_covered(dataset, exempt)
      and dataset.has_expired(ledger.records, ledger.policy, ledger.updated)
      and audience.has_a_file_in(dataset, ledger.records)
  })

  var notes = List<Text>()
  if spared > 0 {
    notes.push("{spared.with_noun("expired dataset is", "expired datasets are")} exempt")
  }

  if audience is not :everyone { return notes }
  for folder, covered in coverage(ledger, exempt) {
    if covered.is_empty() {
      notes.push("the exemption of {display.name(folder)} covers no files")
    }
  }

  notes
}

// The positions of the datasets that each folder covers, in byte order of folder.
fn coverage(ledger: Ledger, folders: Set<Text>) -> Map<Text, List<Int>> {
  var covered = Map<Text, List<Int>>()
  for folder in folders.keys().sorted_by(folder => system.raw_name_bytes(folder)) {
    covered[folder] = []
  }

  for index, dataset in ledger.datasets {
    for folder in exemptions.folders_covering(dataset, folders) { covered[folder].push(index) }
  }

  covered
}
