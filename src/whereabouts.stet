// Where the files that have no name in a dataset were last seen. A rename can hide a file from a
// scan, so one that's missing may only be forgotten if all is quiet there.
import ./datasets { Dataset, Records }
import ./extents { Extent }
import ./history { Inode }
import ./older_ledgers
import ./policy { Policy }
import ./survey { Survey }

// By folder and not by dataset, since the datasets' depth may change.
pub type Whereabouts = Map<Text, Set<Inode>>

fn note(edit places: Whereabouts, path: Str, inode: Inode) {
  places.get_or_insert(policy.folder_of(path), Set()).add(inode)
}

// Takes in a scan. `before` is from the scan before it, and `records` is from this one.
pub fn update(edit places: Whereabouts, before: [Dataset], survey: Survey, records: Records) {
  for _, edit files in places {
    files.retain(inode => records.has(inode) and not survey.has_found(inode))
  }

  places.retain((_, files) => not files.is_empty())
  for dataset in before {
    for member in dataset.members {
      if not survey.has_found(member.inode) { note(edit places, member.path, member.inode) }
    }
  }

  for inode, paths in survey.unreadable {
    for path in paths { note(edit places, path, inode) }
  }
}

pub fn note_removals(edit places: Whereabouts, all: [Dataset], removed: Map<Extent, Set<Inode>>) {
  for dataset in all {
    files = removed.get(dataset.extent) else continue
    for member in dataset.members {
      if files.has(member.inode) { note(edit places, member.path, member.inode) }
    }
  }
}

// The missing files that may only be hidden from this scan.
pub fn may_be_hidden(
  places: Whereabouts,
  records: Records,
  survey: Survey,
  policy: Policy,
) -> Set<Inode> {
  hiding_places = survey.hiding_places(policy)
  var hidden = Set<Inode>()
  if hiding_places.is_empty() { return hidden }
  for folder, files in places {
    if datasets_over(folder, policy).any(dataset => hiding_places.has(dataset)) {
      hidden.add_all(files)
    }
  }

  older_ledgers.add_unplaced_files(edit hidden, places, records)
  hidden
}

// A folder's dataset, and those of the loose files in each folder above that.
fn datasets_over(folder: Str, policy: Policy) -> List<Extent> {
  parts = folder.split('/').list()
  List.filled_by(min(parts.size, policy.depth) + 1, depth => {
    policy.dataset_of_folder(parts[..depth].join("/"))
  })
}

test "a folder is under its own dataset, and the loose ones above it" {
  terms = Policy { keep: 1h, notice: 1h, depth: 2 }
  expect datasets_over(each("p/a", "p/a/sub"), terms).map(over => over.name())
    == [".", "p/.", "p/a"]
  expect datasets_over("p", terms).map(over => over.name()) == [".", "p/."]
  expect datasets_over("", terms).all(over => over.name() == ".")
}
