import ./samples { sighting, survey_of }

test "a link is given its folder, which counts as listed unless that failed partway" {
  var found = survey_of([("a/link", 1, sighting(born: none)), ("a/file", 2, sighting())])
  (path, is_folder) = each(("b", true), ("b/link", false))
  found.gaps.push(Gap { path, is_folder, cause: :failed(:busy) })
  (a, b) = (FolderId { inode: 8, born: 1 }, FolderId { inode: 9, born: 1 })
  ids: Map<Text, FolderId> = Map.of_pairs([("a", a), ("b", b)])
  found.note_listed_folders(ids)
  found.place_files(ids, Map())
  expect found.files.values().map(seen => seen.folder) == [a, none]
  expect found.listed_folders == Set.of([a])
}
