// What a scan finds, and what it does about trouble and about work beside a dataset
// (rules 3 and 12).
import file_details
import server/scenarios { CommandResult, main_host, read_file, run_command, write_file }
import ../main { with_disk }
import ./site {
  files_left, in_scratch, let_all_expire, let_all_fall_due, purge, run_during, touch,
  with_due_scratch, with_scratch,
}

test "a scan counts the files and datasets" with scenarios {
  with_scratch(() => {
    expect purge("scan scratch") == "scanned 3 files in 2 datasets\n"
  })
}

test "a scan reports what it can't read, and does the rest" with scenarios {
  with_scratch(() => {
    main_host().run_function(() => file_details.chmod("scratch/p/a/sub", 0))
    expect run_command("-s state scan scratch") == CommandResult {
      exit_code: 1,
      stdout: "scanned 2 files in 2 datasets\n",
      stderr: "purge: didn't examine p/a/sub: access is denied\n",
    }
  })
}

test "a mount point holds its dataset, and nothing in it goes" with scenarios {
  with_due_scratch(() => {
    main_host().edit_disk(disk => disk.mount("scratch/p/a/sub"))
    expect run_command("-s state remove scratch") == CommandResult {
      exit_code: 1,
      stdout: "scanned 2 files in 2 datasets\nremoved p/b (1 file, 5 B)\n",
      stderr: "purge: didn't examine p/a/sub: it's a mount point\n",
    }

    expect files_left() == ["p/a/sub/y", "p/a/x"]
  })
}

// What a running job may do to a name.
type Upset = delete | put_file | put_folder | put_link

fn upset(path: Str, how: Upset) {
  in_scratch(top => {
    top.remove_tree(path)
    match how {
      :delete => {}
      :put_file => top.save(path, "other")
      :put_folder => top.make_folders(path)
      :put_link => file_details.make_symlink_below(top, path, "other")
    }
  })
}

test "whatever a job deletes or replaces during a scan, the other datasets are warned of"
    with scenarios {
  set_time_limit(120s)
  (path, how) = (each("a/file", "a/link", "a/sub"), each(Upset.all))
  with_disk(:nothing, () => {
    write_file("scratch/b/idle", "")
    _ = purge("init scratch --keep 60d --notice 14d --depth 1")
    let_all_expire()
    for name in ["file", "sub/file"] { write_file("scratch/a/{name}", "") }
    in_scratch(top => file_details.make_symlink_below(top, "a/link", "file"))

    ran = run_during("warn", 120, () => upset(path, how))
    expect (ran.exit_code, ran.stderr) == (0, "")
    expect read_file("state/warnings/0.txt")?.ends_with("  b/idle\n") == true
  })
}

// What may go on around a dataset, and changes none of its names.
type Bustle = new_file_above | new_dataset | new_project | touch_folders | change_modes

test "what's done beside a dataset or to its folders during a scan doesn't cost it its warning"
    with scenarios {
  set_time_limit(120s)
  bustle = each(Bustle.all)
  with_scratch(() => {
    if bustle is not :new_file_above { write_file("scratch/p/loose", "") }
    let_all_fall_due()

    ran = run_during("scan", 120, () => match bustle {
      :new_file_above => write_file("scratch/p/new", "")
      :new_dataset => write_file("scratch/p/c/new", "")
      :new_project => write_file("scratch/q/a/new", "")
      :touch_folders => for folder in ["p", "p/a", "p/a/sub"] { touch(folder) }
      :change_modes => in_scratch(top => file_details.set_metadata(top, "p/a", mode: 0o700))
    })

    expect (ran.exit_code, ran.stderr) == (0, "")
    _ = purge("remove scratch")
    expect files_left().map(path => copy path.last_bytes(4)) is [] | ["/new"]
  })
}
