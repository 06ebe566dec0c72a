// Who is on which list, and whose notice starts (rules 4 and 10).
import file_details
import server/scenarios { main_host, read_file, read_file_bytes, run_command, write_file }
import ../readers { plain_lines }
import ./site {
  exempt, files_left, give, in_scratch, lists, pass_days, purge, refusal, statuses, tree,
  warn_owner, with_expired_scratch, with_two_owners,
}

test "each owner is warned of their own files, until the dataset changes" with scenarios {
  with_expired_scratch(() => {
    main_host().run_function(() => file_details.chown("scratch/p/a/x", 1001, none))
    expect purge("warn scratch").ends_with("2 datasets are on the warning lists\n")
    expect read_file("state/warnings/1001.txt") == """
      These files of yours in /here/scratch are going to be removed.
      Nothing in their datasets has changed its contents for 60 days.
      Touching or renaming them won't keep them. Copy what you need to other storage.

      p/a goes on or after 2027-05-14T09:00:00Z
        p/a/x

      """
    expect read_file("state/warnings/0.txt")?.contains("p/a/x") == false

    write_file("scratch/p/a/sub/y", "new results")
    expect purge("warn scratch").ends_with("1 dataset is on the warning lists\n")
    expect read_file("state/warnings/1001.txt") is none
  })
}

test "whatever fails during a warning, nothing goes that isn't on a list" with scenarios {
  with_expired_scratch(() => {
    pass_days(30)  // So the data has still expired if the simulation sets the clock back.
    warning = simulate(() => run_command("-s state warn scratch"))
    main_host().power_loss()
    pass_days(14)
    was_removed = purge("remove scratch").contains("removed p/a")
    if was_removed {
      expect read_file("state/warnings/0.txt")?.contains("  p/a/x\n") == true
    }

    if warning.exit_code == 0 { expect was_removed }
  })
}

test "one owner gets the usual list, and just their data goes" with scenarios {
  with_two_owners(() => {
    expect warn_owner(1001) == ["1 dataset is on the warning list of 1001"]
    expect lists().files.keys() == ["1001.txt"]
    list = read_file("state/warnings/1001.txt")

    if each(false, true) {
      _ = purge("warn scratch")
      expect read_file("state/warnings/1001.txt") == list
    } else {
      pass_days(13)
      expect purge("remove scratch") == "scanned 3 files in 2 datasets\n"
      pass_days(1)
      _ = purge("remove scratch")
      expect files_left() == ["p/b/z"]
    }
  })
}

test "an owner with nothing to be warned of loses their list, and nobody else does" with scenarios {
  with_two_owners(() => {
    _ = purge("warn scratch")
    other = lists().lines()[1002]
    for path in ["p/a/x", "p/b/z"] { write_file("scratch/{path}", "new results") }
    expect warn_owner(1001) == ["0 datasets are on the warning list of 1001"]
    expect lists().lines() == Map.of_pairs([(1002, other)])
  })
}

test "a shared dataset stays until each owner has had a full notice" with scenarios {
  with_two_owners(() => {
    give("p/a/x", 1002)
    expect warn_owner(1001) == ["1 dataset is on the warning list of 1001"]
    expect lists().lines()[1001] == ["p/a goes on or after 2027-05-14", "p/a/sub/y"]
    expect statuses() == ["expired, not warned", "expired, not warned"]

    pass_days(14)
    expect purge("remove scratch") == "scanned 3 files in 2 datasets\n"
    expect warn_owner(1002) == ["2 datasets are on the warning list of 1002"]
    pass_days(13)
    expect purge("remove scratch") == "scanned 3 files in 2 datasets\n"
    pass_days(1)
    _ = purge("remove scratch")
    expect tree() == ["p"]
  })
}

test "warning one owner counts just their exempt datasets, and names no exemption" with scenarios {
  with_two_owners(() => {
    give("p/a/x", 0)  // The dataset counts for 0 too, though that file is outside the folder.
    in_scratch(top => top.make_folders("empty"))
    for folder in ["p/a/sub", "empty"] { _ = exempt(folder) }
    owner = each(0, 1001)
    expect warn_owner(owner)
      == ["0 datasets are on the warning list of {owner}", "1 expired dataset is exempt"]
    expect warn_owner(1002) == ["1 dataset is on the warning list of 1002"]
  })
}

test "an owner is a whole number that fits in 32 bits, and a refusal changes nothing"
    with scenarios {
  with_two_owners(() => {
    before = read_file_bytes("state/ledger")
    for owner in [
      "", "ann", "-1", "-0", "+1001", "1001.0", "1e3", "0x10", "1,001", " 1001", "4294967296",
      "18446744073709552617",
    ] {
      expect run_command("-s state warn scratch '--owner={owner}'")
        == refusal("--owner must be a whole number from 0 to 4294967295")
    }

    for command in [
      "warn scratch --owner",
      "scan scratch --owner 1001",
      "remove scratch --owner 1001",
    ] {
      expect run_command("-s state {command}").exit_code == 2
    }

    expect read_file_bytes("state/ledger") == before and lists().files.is_empty()
    expect warn_owner(4_294_967_295) == ["0 datasets are on the warning list of 4294967295"]
    expect purge("warn scratch --owner 01001").ends_with("is on the warning list of 1001\n")
  })
}

test "whatever fails while one owner is warned, the others' lists and notices stand"
    with scenarios {
  with_two_owners(() => {
    _ = warn_owner(1002)
    others = lists().except(1001)
    pass_days(30)  // In case the simulation sets the clock back.
    warning = simulate(() => run_command("-s state warn scratch --owner 1001"))
    main_host().power_loss()
    expect lists().except(1001) == others
    was_other_examined = plain_lines(purge("report")).any(row => {
      row.starts_with("p/b ") and not row.ends_with("held, not fully examined")
    })

    pass_days(14)
    removed = purge("remove scratch")
    if removed.contains("removed p/a") { expect lists().lines()[1001].has("p/a/x") }
    if warning.exit_code == 0 { expect removed.contains("removed p/a") }

    // A scan that couldn't examine p/b, or the folder above it, has withdrawn its warning.
    expect removed.contains("removed p/b") == was_other_examined
  })
}
