// Granting and ending exemptions, and what they keep (rules 7 to 9).
import file_details
import io
import server/scenarios { main_host, read_file, read_file_bytes, run_command }
import ./site {
  exempt, files_left, in_scratch, pass_days, purge, refusal, run_during, statuses, tree,
  with_due_hard_links, with_due_scratch, with_expired_scratch,
}

test "exemptions are listed, replaced, ended and taken off" with scenarios {
  with_due_hard_links(() => {
    expect purge("exemptions") == "no exemptions\n"
    expect exempt("p/a/sub/") == "p/a/sub until 2099-06-30T23:59:59Z (3 files, 14 B): paper\n"
    expect exempt("p") == "p until 2099-06-30T23:59:59Z (5 files, 19 B): paper\n"
    _ = purge("exempt scratch p/ --until 2027-05-15T09:00:00Z --reason thesis")

    pass_days(1)
    expect purge("exemptions").lines() == [
      "p ended 2027-05-15T09:00:00Z (5 files, 19 B): thesis",
      "p/a/sub until 2099-06-30T23:59:59Z (3 files, 14 B): paper",
    ]

    in_scratch(top => top.remove_tree("p"))
    for folder in ["p/", "p/a/sub"] { expect purge("unexempt {folder}") == "" }
    expect purge("exemptions") == "no exemptions\n"
  })
}

test "a refusal to exempt or unexempt changes nothing" with scenarios {
  with_due_scratch(() => {
    _ = exempt("p/a")
    in_scratch(top => file_details.make_symlink_below(top, "link", "p"))
    before = read_file_bytes("state/ledger")
    terms = "--until 2099-06-30 --reason paper"
    outside = "the folder must be a path below the scratch folder, with no . or .. in it"
    for (command, message) in [
      ("exempt scratch /here/scratch/p {terms}", outside),
      ("exempt scratch p/a/../b {terms}", outside),
      ("exempt scratch p/c {terms}", `"p/c" isn't a folder`),
      ("exempt scratch p/a/x {terms}", `"p/a/x" isn't a folder`),
      ("exempt scratch link/ {terms}", `"link" isn't a folder`),
      (
        "exempt scratch link/a {terms}",
        `"scratch/link": it's a symbolic link, which isn't followed`,
      ),
      ("exempt scratch/p a {terms}", "this ledger is for the scratch folder /here/scratch"),
      ("exempt scratch p --until 2027-05-14T09:00:00Z --reason r", "--until must be in the future"),
      ("exempt scratch p --until 2099-06-30 --reason=", "the reason can't be empty"),
      ("unexempt p", `"p" has no exemption of its own`),
      ("unexempt p/a/sub", `"p/a/sub" has no exemption of its own`),
    ] {
      expect run_command("-s state {command}") == refusal(message)
    }

    pass_days(-15)
    for command in ["exempt scratch p {terms}", "unexempt p/a"] {
      expect run_command("-s state {command}")
        == refusal("the ledger is ahead of the clock. If the clock is right, run reset-clock")
    }

    expect purge("exemptions") == "p/a until 2099-06-30T23:59:59Z (2 files, 14 B): paper\n"
    expect read_file_bytes("state/ledger") == before
  })
}

test "an exempt dataset stays, whatever the policy, and then gets a full notice" with scenarios {
  with_due_scratch(() => {
    _ = exempt("p/a/sub", "2027-05-20")
    expect purge("remove scratch --dry-run").lines()[1..] == ["would remove p/b (1 file, 5 B)"]
    _ = purge("set-policy --keep 60d --notice 14d --depth 2 --take-back-deadlines")
    _ = purge("warn scratch")
    expect read_file("state/warnings/0.txt")?.contains("p/a") == false

    pass_days(14)
    _ = purge("warn scratch")
    pass_days(13)
    _ = purge("remove scratch")
    expect files_left() == ["p/a/sub/y", "p/a/x"]
    pass_days(1)
    _ = purge("remove scratch")
    expect tree() == ["p"]
  })
}

test "whatever fails, an exemption that was printed or is listed keeps its data" with scenarios {
  with_due_scratch(() => {
    ran = simulate(() => run_command("-s state exempt scratch p/a --until 2099-06-30 --reason r"))
    main_host().power_loss()
    pass_days(30)  // In case the simulation has set the clock back.
    is_listed = purge("exemptions") != "no exemptions\n"
    if ran.exit_code == 0 or not ran.stdout.is_empty() { expect is_listed }
    _ = purge("remove scratch")
    expect files_left().size == if is_listed { 2 } else { 0 }
  })
}

test "the report gives the latest time that covers a dataset, until that has come" with scenarios {
  with_due_scratch(() => {
    for (folder, until) in [("p/a/sub", "2027-05-20"), ("p", "2027-05-15")] {
      _ = exempt(folder, until)
    }

    expect statuses() == ["exempt until 2027-05-20T23:59:59Z", "exempt until 2027-05-15T23:59:59Z"]
    _ = purge("scan scratch")
    pass_days(2)
    expect statuses() == ["exempt until 2027-05-20T23:59:59Z", "expired, not warned"]
  })
}

test "warn points out each exemption in force that covers no files" with scenarios {
  with_expired_scratch(() => {
    in_scratch(top => top.make_folders("ended"))
    _ = exempt("ended", "2027-04-30")
    for folder in ["p/b", "p/a/sub", "p/a"] { _ = exempt(folder) }
    in_scratch(top => top.rename("p/a", "p/renamed"))
    pass_days(1)
    expect purge("warn scratch").lines()[1..] == [
      "1 dataset is on the warning lists",
      "1 expired dataset is exempt",
      "the exemption of p/a covers no files",
      "the exemption of p/a/sub covers no files",
    ]
  })
}

test "an exempt folder with no files stays when its dataset goes" with scenarios {
  with_due_scratch(() => {
    for folder in ["p/a/keep/output", "p/a/keep2"] { in_scratch(top => top.make_folders(folder)) }
    _ = exempt("p/a/keep")
    _ = purge("remove scratch")
    expect tree() == ["p", "p/a", "p/a/keep", "p/a/keep/output"]
  })
}

test "what's moved into an exempt folder during a removal stays" with scenarios {
  set_time_limit(120s)
  (from, folder) = (each("p/a/x", "p/a/sub"), each("p/a/keep", "q"))
  with_due_scratch(() => {
    in_scratch(top => top.make_folders(folder))
    _ = exempt(folder)
    _ = run_during("remove", 300, () => in_scratch(top => {
      if top.exists(from) { top.rename(from, "{folder}/moved") }

      // A file that has been set aside is already on its way out.
      names = top.walk(folder, _ => true).map(entry => copy entry.name)
      io.save("moved", names.filter(name => not name.contains(".purging-")).join("\n"))
    }))

    left = tree()
    for name in (read_file("moved") else panic("the user has acted")).lines() {
      expect left.has("{folder}/{name}")
    }
  })
}
