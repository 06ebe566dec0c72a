import ./samples { day, sample_policy, sighting }

// A dataset with a file for each pair: the day that it last changed, and the day it was warned of.
fn dataset_of(files: [(Int, Int?)]) -> (Dataset, Records) {
  var dataset = Dataset { extent: Extent { folder: "astro/run1" } }, records: Records = Map()
  for inode, (changed, warned) in files {
    records[inode] = history.observe(none, sighting(), day(changed))
    dataset.members.push(Member { path: "astro/run1/{inode}", inode, warned: warned.map(day) })
  }

  (dataset, records)
}

fn is_due_on(now: Moment, files: [(Int, Int?)]) -> Bool {
  (dataset, records) = dataset_of(files)
  dataset.is_due(records, sample_policy, now)
}

test "a dataset is due the moment that its last notice ends, and no sooner" {
  expect is_due_on(day(79), [(0, 60), (5, 65)])
  expect not is_due_on(day(79) - 1us, [(0, 60), (5, 65)])
  expect dataset_of([(0, 60), (5, 65)]).0.deadline(sample_policy) == day(79)
}

test "one file that wasn't warned of keeps a dataset" {
  expect not is_due_on(day(999), [(0, 60), (0, none)])
  expect dataset_of([(0, 60), (0, none)]).0.deadline(sample_policy) is none
}

test "a warning about earlier contents, or from the future, doesn't count" {
  expect not is_due_on(day(999), [(61, 60)])
  expect not is_due_on(day(999), [(0, 100_000)])
}

test "a dataset that wasn't fully examined neither expires nor falls due" {
  (dataset, records) = dataset_of([(0, 60)])
  partial = Dataset { ..dataset, certainty: :held }
  expect not partial.has_expired(records, sample_policy, day(999))
  expect not partial.is_due(records, sample_policy, day(999))
}

test "hard links count once in the size" {
  (_, records) = dataset_of([(0, none)])
  members: List<Member> = [Member { path: "a", inode: 0 }, Member { path: "b", inode: 0 }]
  expect Dataset { extent: Extent { folder: "", is_loose: true }, members }.size(records) == 100
}

// Removal looks for a dataset's files in its extent, so a slip here would hide some or add others.
test "a dataset's extent has all of its folders, and no others" {
  policy = Policy { ..sample_policy, depth: each(1, 2, 3) }
  folders = [
    "", "a", "ab", "a.", ".a", "a/a", "a/ab", "a/a.", "a/.a", "ab/a", "a/a/a", "a/a/b", "a/a/a/a",
  ]
  for folder in folders {
    extent = policy.dataset_of_folder(folder)
    for other in folders {
      is_inside =
        other == extent.folder or (not extent.is_loose and other.starts_with("{extent.folder}/"))
      expect is_inside == (policy.dataset_of_folder(other) == extent)
      expect is_inside == (policy.dataset_of_folder(other).name() == extent.name())
    }
  }
}
