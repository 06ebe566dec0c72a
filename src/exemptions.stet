// Folders that staff have exempted from the purge, and what those cover.
import ./datasets { Dataset }

pub data Exemption { until: Moment, reason: Text }

// By the folder's path below the scratch folder, with no final slash.
pub type Exemptions = Map<Text, Exemption>

pub fn Exemption.is_in_force(self, now: Moment) -> Bool { now < @until }

pub fn folders_in_force(all: Exemptions, now: Moment) -> Set<Text> {
  claim every folder: Text {
    result.has(folder) == (all.get(folder) is some(exemption) and now < exemption.until)
  }

  var folders = Set<Text>()
  for folder, exemption in all {
    if exemption.is_in_force(now) { folders.add(folder) }
  }

  folders
}

pub spec fn is_below(path: [u8], folder: [u8]) -> Bool { path.starts_with(folder + "/") }

// Whether an exemption keeps this path at `now`.
pub spec fn is_exempt(path: [u8], all: Exemptions, now: Moment) -> Bool {
  any folder, exemption in all { now < exemption.until and is_below(path, folder) }
}

// Looking these up costs the same, however many exemptions there are.
fn folders_above(path: Str) -> List<Str> {
  claim every folder in result { is_below(path, folder) }
  claim every at in 0..path.size {
    if path[at] == '/' {
      any folder in result { folder.bytes == path.bytes[..at] }
    }
  }

  var folders = List<Str>()
  for at in 0..path.size {
    if path[at] == '/' { folders.push(path[..at]) }
  }

  folders
}

pub fn is_below_any(path: Str, folders: Set<Text>) -> Bool {
  claim result == any folder in folders { is_below(path, folder) }

  not folders.is_empty() and folders_above(path).any(folder => folders.has(folder))
}

// Whether the dataset has a file in or below one of the folders.
pub fn is_covered(dataset: Dataset, folders: Set<Text>) -> Bool {
  claim result == any member in dataset.members { is_below_any(member.path, folders) }

  not folders.is_empty() and dataset.members.any(member => is_below_any(member.path, folders))
}

// Those of the folders that the dataset has a file in or below.
pub fn folders_covering(dataset: Dataset, folders: Set<Text>) -> Set<Text> {
  var covering = Set<Text>()
  if folders.is_empty() { return covering }
  for member in dataset.members {
    for folder in folders_above(member.path) {
      if folders.has(folder) { covering.add(folder) }
    }
  }

  covering
}

pub fn withdraw_warnings(edit all: [Dataset], folders: Set<Text>) {
  claim datasets.are_alike(all, old all)
  claim every index, dataset in all {
    if is_covered(dataset, folders) { dataset.is_unwarned() } else { dataset == (old all)[index] }
  }

  for edit dataset in all {
    if is_covered(dataset, folders) { dataset.withdraw_warning() }
  }
}

test "a folder covers what's below it, and no name that only begins like it" {
  folders: Set<Text> = Set.of(["astro", "bio/é"])
  expect is_below_any(each("astro/x", "astro/run1/out/x", "bio/é/x"), folders)
  expect not is_below_any(each("astro", "astro2/x", "bio/x", "bio/éé/x", "p/astro/x"), folders)
}
