// The site's choices: what a dataset is, and how long things take.
import ./extents { Extent, SpecExtent }

pub type Period = Duration where it > 0s, "must be longer than 0s"
pub type Depth = Int where it >= 1, "must be at least 1"

pub data Policy {
  // How long a file's contents may stay the same before it expires.
  keep: Period,
  // How long a warning has to stand before its dataset may go.
  notice: Period,
  // How many levels below the scratch folder the datasets' folders are.
  depth: Depth,
}

// Returns the extent of the dataset that has the files in `folder`. In a folder above the datasets'
// depth they're loose, and form a dataset of their own.
pub fn Policy.dataset_of_folder(self, folder: Str) -> Extent {
  claim result.as_spec() == @extent_for_folder(folder)

  if folder.is_empty() { return Extent { folder, is_loose: true } }
  names = folder.split('/').list()
  if names.size < @depth { return Extent { folder, is_loose: true } }
  Extent { folder: names[..@depth].join("/") }
}

pub fn Policy.dataset_of_file(self, path: Str) -> Extent {
  claim result.as_spec() == @extent_for_file(path)

  @dataset_of_folder(folder_of(path))
}

pub fn folder_of(path: Str) -> Str {
  (folder, name) = path.cut_last('/')
  if name is none { "" } else { folder }
}

// The same extents, for claims.
pub spec fn Policy.extent_for_folder(self, folder: [u8]) -> SpecExtent {
  opaque
  names = folder.parts('/')
  is_loose = folder.is_empty() or names.size < @depth
  SpecExtent { folder: if is_loose { folder } else { names[..@depth].join("/") }, is_loose }
}

pub spec fn Policy.extent_for_file(self, path: [u8]) -> SpecExtent {
  opaque
  @extent_for_folder(path[..path.find_last('/') else 0])
}

test "a file belongs to the folder at the datasets' depth, or is loose" {
  policy = Policy { keep: 1h, notice: 1h, depth: 2 }
  expect policy.dataset_of_file("astro/run1/out/a.dat").name() == "astro/run1"
  expect policy.dataset_of_file("astro/run1/a.dat").name() == "astro/run1"
  expect policy.dataset_of_file("astro/a.dat").name() == "astro/."
  expect policy.dataset_of_file("a.dat").name() == "."
}
