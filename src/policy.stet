// The site's choices: what a dataset is, and how long things take.

pub type Period = Duration where it > 0s, "must be longer than 0s"
pub type Depth = Int where it >= 1, "must be at least 1"

pub data Policy {
  // How long a file's contents may stay the same before it expires.
  keep: Period,
  // How long a warning has to stand before its dataset may go.
  notice: Period,
  // How many levels below the scratch folder the datasets' folders are.
  depth: Depth,
}

// Returns the name of the dataset that holds the files in `folder`, which is "" for the scratch
// folder itself. The loose files of a folder above the datasets' depth form one named "FOLDER/.".
pub fn Policy.dataset_of_folder(self, folder: Str) -> Text {
  claim result.bytes == @name_for_folder(folder)

  if folder.is_empty() { return "." }
  names = folder.split('/').list()
  if names.size < @depth { "{folder}/." } else { names[..@depth].join("/") }
}

pub fn Policy.dataset_of_file(self, path: Str) -> Text {
  claim result.bytes == @name_for_file(path)

  @dataset_of_folder(folder_of(path))
}

pub fn folder_of(path: Str) -> Str {
  (folder, name) = path.cut_last('/')
  if name is none { "" } else { folder }
}

// The same names, for claims.
pub spec fn Policy.name_for_folder(self, folder: [u8]) -> [u8] {
  opaque
  if folder.is_empty() { return "." }
  names = folder.parts('/')
  if names.size >= @depth { names[..@depth].join("/") } else { folder + "/." }
}

pub spec fn Policy.name_for_file(self, path: [u8]) -> [u8] {
  opaque
  @name_for_folder(path[..path.find_last('/') else 0])
}

test "a file belongs to the folder at the datasets' depth, or is loose" {
  policy = Policy { keep: 1h, notice: 1h, depth: 2 }
  expect policy.dataset_of_file("astro/run1/out/a.dat") == "astro/run1"
  expect policy.dataset_of_file("astro/run1/a.dat") == "astro/run1"
  expect policy.dataset_of_file("astro/a.dat") == "astro/."
  expect policy.dataset_of_file("a.dat") == "."
}
