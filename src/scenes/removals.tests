// What a removal takes, and what it leaves when users or the disk get in its way (rules 5 and 6).
import file_details
import io
import server/scenarios {
  CommandResult, main_host, read_file, read_file_bytes, run_command, write_file,
}
import ./site {
  files_left, in_scratch, let_all_expire, let_all_fall_due, pass_days, purge, run_during, tree,
  warn_and_wait, with_due_hard_links, with_due_scratch, with_scratch,
}

test "loose files go without the datasets below their folder" with scenarios {
  with_scratch(() => {
    for path in ["scratch/loose", "scratch/p/loose"] { write_file(path, "") }
    let_all_expire()
    write_file("scratch/p/b/z", "new results")
    warn_and_wait()
    _ = purge("remove scratch")
    expect tree() == ["p", "p/b", "p/b/z"]
  })
}

test "a dry run changes nothing" with scenarios {
  with_due_scratch(() => {
    before = (tree(), read_file_bytes("state/ledger"))
    expect purge("remove scratch --dry-run").contains("would remove p/a (2 files, 14 B)\n")
    expect (tree(), read_file_bytes("state/ledger")) == before
  })
}

test "a dataset that can't be removed doesn't stop the others, and is finished later"
    with scenarios {
  with_due_scratch(() => {
    in_scratch(top => file_details.set_metadata(top, "p/a", mode: 0o500))
    ran = run_command("-s state remove scratch")
    expect ran.exit_code == 1 and ran.stderr.contains("purge: kept the rest of p/a: ")
    expect tree() == ["p", "p/a", "p/a/sub", "p/a/x"]

    in_scratch(top => file_details.set_metadata(top, "p/a", mode: 0o700))
    _ = purge("remove scratch")
    expect tree() == ["p"]
  })
}

test "a removal that stops between two names of a file is finished later" with scenarios {
  with_due_hard_links(() => {
    in_scratch(top => file_details.set_metadata(top, "p/a", mode: 0o500))
    expect run_command("-s state remove scratch").exit_code == 1
    expect files_left() == ["p/a/x", "p/a/y"]

    in_scratch(top => file_details.set_metadata(top, "p/a", mode: 0o700))
    _ = purge("remove scratch")
    expect tree() == ["p"]
  })
}

const most_changes = 40

test "wherever a removal stops, what's left keeps its age and its warning" with scenarios {
  with_due_hard_links(() => {
    changes = each(0..=most_changes)
    main_host().edit_disk(disk => disk.failing_changes = [changes])
    ran = run_command("-s state remove scratch")
    if changes == most_changes { expect ran.exit_code == 0 }  // So none was left out.

    main_host().edit_disk(disk => disk.failing_changes = [])
    _ = purge("remove scratch")
    expect files_left().is_empty()
  })
}

test "a removal that's killed or meets a failing disk is finished later" with scenarios {
  with_due_scratch(() => {
    in_scratch(top => top.save("p/b/new", "new results"))
    _ = simulate(except: [:power_loss], () => run_command("-s state remove scratch"))
    pass_days(30)  // In case the simulation has set the clock back.

    // A scan that met a failing disk has withdrawn the warning, so this gives a new one.
    warn_and_wait()
    _ = purge("remove scratch")
    expect files_left() == ["p/b/new", "p/b/z"]
  })
}

// The fake disk gives new inode numbers to the files that a power cut brings back, so they're new
// files here, and have to expire again.
test "whatever fails during a removal, live data stays and the rest goes in the end"
    with scenarios {
  with_due_scratch(() => {
    in_scratch(top => top.save("p/b/new", "new results"))
    _ = simulate(() => run_command("-s state remove scratch"))
    main_host().power_loss()  // So all that can come back does so before the days are counted.
    pass_days(30)             // In case the simulation has set the clock back.
    for (command, days) in [("scan", 60), ("warn", 14), ("remove", 0)] {
      write_file("scratch/p/b/new", command)
      _ = purge("{command} scratch")
      pass_days(days)
    }

    expect files_left() == ["p/b/new", "p/b/z"]
  })
}

const most_file_operations = 250

fn remove_during(act: concurrent fn()) -> CommandResult {
  run_during("remove", most_file_operations, act)
}

test "what's written during a removal is never lost" with scenarios {
  set_time_limit(120s)
  with_due_scratch(() => {
    (path, is_in_place) = each(("p/a/x", true), ("p/a/x", false), ("p/a/new", true))
    _ = remove_during(() => in_scratch(top => {
      top.make_folders("p/a")
      if is_in_place {
        top.open_to_write(path).write_at(0, "fresh")
      } else {
        top.save(path, "fresh")
      }
    }))

    expect read_file("scratch/{path}") == "fresh"
  })
}

test "a file that has lost one name is still kept by a write that puts its time back"
    with scenarios {
  set_time_limit(120s)
  with_due_hard_links(() => {
    // The write comes while another file is set aside, which is between this one's two names.
    (aside, path) = each(("p/a/x", "p/a/y"), ("p/a/y", "p/b/x"))
    _ = run_during("remove", 320, () => in_scratch(top => {
      is_set_aside = top.exists("p/a")
        and not top.exists(aside)
        and top.list_names("p/a").any(name => name.starts_with(".purging-"))
      if is_set_aside and top.stat(path) is some(before) {
        top.open_to_write(path).write_at(0, "fresh")
        file_details.set_metadata(top, path, modified: before.modified, accessed: before.modified)
        io.save("written", "")
      }
    }))

    if read_file("written") is not none {
      expect read_file("scratch/{path}")?.starts_with("fresh") == true
    }
  })
}

test "a folder that's swapped for a link during a removal leads nowhere" with scenarios {
  set_time_limit(120s)
  with_scratch(() => {
    // As a hard link, the file outside passes every check of its identity and contents.
    write_file("home/other", "")
    main_host().run_function(() => file_details.make_hard_link("scratch/p/a/x", "home/x"))
    let_all_fall_due()

    _ = remove_during(() => in_scratch(top => {
      if top.exists("p/a") { top.rename("p/a", "p/moved") }
      file_details.make_symlink("../../home", "scratch/p/a")
    }))

    expect main_host().run_function(() => io.exists("home/x"))
  })
}
