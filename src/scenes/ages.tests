// What does and doesn't start a file's age again (rules 1 and 2).
import file_details
import server/scenarios { write_file }
import ../main { with_disk }
import ../model { Births }
import ./site {
  in_scratch, let_all_expire, pass_days, purge, run_during, touch, tree, with_expired_scratch,
}

test "touched and renamed data goes on time, and data with ancient dates stays" with scenarios {
  with_expired_scratch(() => {
    write_file("scratch/p/unpacked/old", "from an archive")
    touch("p/unpacked/old", Moment.epoch())
    touch("p/a/x")
    _ = purge("warn scratch")

    pass_days(13)
    touch("p/a/sub/y")
    in_scratch(top => top.rename("p/a", "p/renamed"))
    expect purge("remove scratch") == "scanned 4 files in 3 datasets\n"

    pass_days(1)
    expect purge("remove scratch").lines() == [
      "scanned 4 files in 3 datasets",
      "removed p/b (1 file, 5 B)",
      "removed p/renamed (2 files, 14 B)",
    ]
    expect tree() == ["p", "p/unpacked", "p/unpacked/old"]
  })
}

// Touches everything once it has expired, and renames something at each point of the next scan. If
// `to` is there already, the two change places.
fn check_rename_during_scan(from: Str, to: Str) {
  for folder in ["p/a", "q/b"] {
    write_file("scratch/{folder}/x", folder)
    in_scratch(top => file_details.make_symlink_below(top, "{folder}/link", folder))
  }

  _ = purge("init scratch --keep 60d --notice 14d --depth 2")
  let_all_expire()
  for path in ["p/a/link", "p/a/x", "q/b/link", "q/b/x"] { touch(path) }

  is_swap = tree().has(to)
  ran = run_during("scan", 120, () => in_scratch(top => {
    if is_swap { expect top.swap(from, to) } else { top.rename(from, to) }
  }))

  expect ran.exit_code == 0
  expect purge("warn scratch")
    == "scanned 4 files in 2 datasets\n2 datasets are on the warning lists\n"
}

// Each of these goes to a folder that the walk comes to later, so the walk can't miss it.
test "nothing that a scan comes across gets younger by being moved meanwhile" with scenarios {
  set_time_limit(120s)
  (from, to) = each(("p/a", "q/a"), ("p/a/link", "q/b/moved"), ("p/a/x", "q/b/moved"))
  with_disk(each(Births.all), () => check_rename_during_scan(from, to))
}

test "a link that stays in its folder gets no younger, even if a rename hides it from a scan"
    with scenarios {
  set_time_limit(120s)
  (from, to) =
    each(("p/a", "p/renamed"), ("p", "renamed"), ("p/a/link", "p/a/renamed"), ("p/a", "q/b"))
  with_disk(each(:files_and_folders, :everything), () => check_rename_during_scan(from, to))
}
