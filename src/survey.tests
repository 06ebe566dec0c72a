import ./samples { sighting, survey_of }

test "a link is given its folder, which counts as listed unless that failed partway" {
  var found = survey_of([("a/link", 1, sighting(born: none)), ("a/file", 2, sighting())])
  found.gaps.push(Gap { path: "b", is_folder: true, cause: :failed(:busy) })
  (a, b) = (FolderId { inode: 8, born: 1 }, FolderId { inode: 9, born: 1 })
  found.identify_folders(Map.of_pairs([("a", a), ("b", b)]))
  expect found.files.values().map(seen => seen.folder) == [a, none]
  expect found.listed == Set.of([a])
}
