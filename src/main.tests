// These tests run the real main on a simulated machine.
import file_details
import io
import unix { FileInfo }
import server/scenarios {
  check_concurrent, main_host, read_file, read_file_bytes, run_command, write_file,
}
import ./model { Births }
import ./scenes/site {
  exempt, files_left, in_scratch, pass_days, purge, refusal, run_during, statuses, touch, tree,
  with_due_hard_links, with_due_scratch, with_expired_scratch, with_scratch, with_two_owners,
}
import ./fake_probe { FakeProbe }
import ./probe { Probe }
import ./users { BirthTimes }

// Runs main on a disk that keeps birth times for these kinds of file.
pub fn with_disk(births: Births, scene: fn()) {
  match births {
    :nothing => scenarios.run(main_with_no_birth_times, autostart: false, scene)
    :files_and_folders => scenarios.run(main_with_some_birth_times, autostart: false, scene)
    :everything => scenarios.run(main_with_birth_times, autostart: false, scene)
  }
}

fn main_with_no_birth_times() -> u8 {
  with Probe = FakeProbe {} { main() }
}

fn main_with_some_birth_times() -> u8 {
  with FileInfo = BirthTimes {}, Probe = FakeProbe {} { main() }
}

fn main_with_birth_times() -> u8 {
  with FileInfo = BirthTimes {}, Probe = FakeProbe { has_birth_times: true } { main() }
}

test "the wrong folders are refused" with scenarios {
  with_scratch(() => {
    terms = "--keep 1d --notice 1d --depth 1"
    expect run_command("-s state init scratch {terms}")
      == refusal("the state folder already has a ledger")
    expect run_command("-s scratch/state init scratch {terms}")
      == refusal("the state folder and the scratch folder must be outside each other")
    expect run_command("-s state scan scratch/p")
      == refusal("this ledger is for the scratch folder /here/scratch")
  })
}

test "a notice period of nothing is refused" with scenarios {
  with_scratch(() => {
    ran = run_command("-s other init scratch --keep 1d --notice 0s --depth 1")
    expect ran.exit_code == 2 and ran.stderr.contains("must be longer than 0s")
  })
}

test "a damaged ledger is refused" (position: u16, is_cut: Bool) with scenarios {
  with_scratch(() => {
    _ = purge("scan scratch")
    var saved = read_file_bytes("state/ledger") else panic("init saves a ledger")
    index = Int(position) % saved.size
    if is_cut { saved.truncate(index) } else { saved[index] ^= 1 }
    write_file("state/ledger", saved)
    expect run_command("-s state scan scratch")
      == refusal("the ledger is damaged, or is from a newer version")
  })
}

test "reset-clock changes nothing if the clock hasn't gone back" with scenarios {
  with_due_scratch(() => {
    before = read_file_bytes("state/ledger")
    _ = purge("reset-clock")
    expect read_file_bytes("state/ledger") == before
  })
}

test "the report shows each dataset, and the files in one" with scenarios {
  with_expired_scratch(() => {
    write_file("scratch/p/a/x", "new results")
    touch("p/a/x", Moment.epoch())
    touch("p/a/sub/y", Moment.from_seconds(4_102_444_800))
    _ = purge("warn scratch")
    expect purge("report").lines() == [
      "/here/scratch at 2027-04-30T09:00:00Z",
      "keep 60 days, notice 14 days, depth 2",
      "",
      "DATASET  FILES  SIZE  LAST CHANGE           STATUS",
      "p/a          2  20 B  2027-04-30T09:00:00Z  expires 2027-06-29T09:00:00Z",
      "p/b          1   5 B  2027-03-01T09:00:00Z  warned, goes 2027-05-14T09:00:00Z",
      "",
      "No sweeps of timestamp changes.",
    ]
    expect purge("report p/a").lines() == [
      "CHANGED               FIRST SEEN            ITS OWN MTIME         OWNER  FILE",
      "2027-04-30T09:00:00Z  2027-03-01T09:00:00Z  1970-01-01T00:00:00Z  0      p/a/x",
      "2027-03-01T09:00:00Z  2027-03-01T09:00:00Z  2100-01-01T00:00:00Z  0      p/a/sub/y",
    ]
    expect run_command("-s state report p") == refusal("there's no dataset named p")
  })
}

test "weekly touching is reported, but not real work or renaming" with scenarios {
  with_expired_scratch(() => {
    for week in 1..=3 {
      touch("p/a/x")
      in_scratch(top => top.save("p/a/sub/y", top.read("p/a/sub/y")))
      write_file("scratch/p/a/token", "week {week}")
      if week == 1 { write_file("scratch/p/b/z", "new results") }
      if week == 2 { in_scratch(top => top.rename("p/b/z", "p/b/final")) }
      _ = purge("scan scratch")
      pass_days(7)
    }

    expect purge("report").lines().last_items(2) == [
      "DATASET  SWEEPS  FIRST                 LAST                  FILES IN THE LAST",
      "p/a           3  2027-04-30T09:00:00Z  2027-05-14T09:00:00Z  "
        + "1 touched, 1 copied, 1 new or changed",
    ]

    pass_days(53)
    _ = purge("scan scratch")
    expect purge("report").ends_with("No sweeps of timestamp changes.\n")
  })
}

test "a clock that has gone back is refused, until it's confirmed" with scenarios {
  with_expired_scratch(() => {
    write_file("scratch/p/b/z", "new results")
    pass_days(10_000)
    _ = purge("warn scratch")
    pass_days(-10_000)
    expect run_command("-s state {each("scan", "warn", "remove")} scratch")
      == refusal("the ledger is ahead of the clock. If the clock is right, run reset-clock")

    _ = purge("reset-clock")
    _ = purge("warn scratch")
    expect purge("report").lines()[4..6] == [
      "p/a          2  14 B  2027-03-01T09:00:00Z  warned, goes 2027-05-14T09:00:00Z",
      "p/b          1  11 B  2027-04-30T09:00:00Z  expires 2027-06-29T09:00:00Z",
    ]
  })
}

test "two commands at once act as if one ran after the other" with scenarios {
  set_time_limit(120s)
  (first, second) =
    each(("remove", "remove"), ("remove", "warn"), ("warn", "remove"), ("scan", "remove"))
  with_due_scratch(
    () => check_concurrent(
      "-s state {first} scratch",
      "-s state {second} scratch",
      reads: ["-s state report"],
      busy: ["another run"],
    )
  )
}

test "exemptions are listed, replaced, ended and taken off" with scenarios {
  with_due_hard_links(() => {
    expect purge("exemptions") == "no exemptions\n"
    expect exempt("p/a/sub/") == "p/a/sub until 2099-06-30T23:59:59Z (3 files, 14 B): paper\n"
    expect exempt("p") == "p until 2099-06-30T23:59:59Z (5 files, 19 B): paper\n"
    _ = purge("exempt scratch p/ --until 2027-05-15T09:00:00Z --reason thesis")

    pass_days(1)
    expect purge("exemptions").lines() == [
      "p ended 2027-05-15T09:00:00Z (5 files, 19 B): thesis",
      "p/a/sub until 2099-06-30T23:59:59Z (3 files, 14 B): paper",
    ]

    in_scratch(top => top.remove_tree("p"))
    for folder in ["p/", "p/a/sub"] { expect purge("unexempt {folder}") == "" }
    expect purge("exemptions") == "no exemptions\n"
  })
}

test "a refusal to exempt or unexempt changes nothing" with scenarios {
  with_due_scratch(() => {
    _ = exempt("p/a")
    in_scratch(top => file_details.make_symlink_below(top, "link", "p"))
    before = read_file_bytes("state/ledger")
    terms = "--until 2099-06-30 --reason paper"
    outside = "the folder must be a path below the scratch folder, with no . or .. in it"
    for (command, message) in [
      ("exempt scratch /here/scratch/p {terms}", outside),
      ("exempt scratch p/a/../b {terms}", outside),
      ("exempt scratch p/c {terms}", `"p/c" isn't a folder`),
      ("exempt scratch p/a/x {terms}", `"p/a/x" isn't a folder`),
      ("exempt scratch link/ {terms}", `"link" isn't a folder`),
      (
        "exempt scratch link/a {terms}",
        `"scratch/link": it's a symbolic link, which isn't followed`,
      ),
      ("exempt scratch/p a {terms}", "this ledger is for the scratch folder /here/scratch"),
      ("exempt scratch p --until 2027-05-14T09:00:00Z --reason r", "--until must be in the future"),
      ("exempt scratch p --until 2099-06-30 --reason=", "the reason can't be empty"),
      ("unexempt p", `"p" has no exemption of its own`),
      ("unexempt p/a/sub", `"p/a/sub" has no exemption of its own`),
    ] {
      expect run_command("-s state {command}") == refusal(message)
    }

    pass_days(-15)
    for command in ["exempt scratch p {terms}", "unexempt p/a"] {
      expect run_command("-s state {command}")
        == refusal("the ledger is ahead of the clock. If the clock is right, run reset-clock")
    }

    expect purge("exemptions") == "p/a until 2099-06-30T23:59:59Z (2 files, 14 B): paper\n"
    expect read_file_bytes("state/ledger") == before
  })
}

test "an exempt dataset stays, whatever the policy, and then gets a full notice" with scenarios {
  with_due_scratch(() => {
    _ = exempt("p/a/sub", "2027-05-20")
    expect purge("remove scratch --dry-run").lines()[1..] == ["would remove p/b (1 file, 5 B)"]
    _ = purge("set-policy --keep 60d --notice 14d --depth 2 --take-back-deadlines")
    _ = purge("warn scratch")
    expect read_file("state/warnings/0.txt")?.contains("p/a") == false

    pass_days(14)
    _ = purge("warn scratch")
    pass_days(13)
    _ = purge("remove scratch")
    expect files_left() == ["p/a/sub/y", "p/a/x"]
    pass_days(1)
    _ = purge("remove scratch")
    expect tree() == ["p"]
  })
}

test "whatever fails, an exemption that was printed or is listed keeps its data" with scenarios {
  with_due_scratch(() => {
    ran = simulate(() => run_command("-s state exempt scratch p/a --until 2099-06-30 --reason r"))
    main_host().power_loss()
    pass_days(30)  // In case the simulation has set the clock back.
    is_listed = purge("exemptions") != "no exemptions\n"
    if ran.exit_code == 0 or not ran.stdout.is_empty() { expect is_listed }
    _ = purge("remove scratch")
    expect files_left().size == if is_listed { 2 } else { 0 }
  })
}

test "an exemption and another command at once act as if one ran after the other" with scenarios {
  set_time_limit(120s)
  other = each("remove scratch", "unexempt p/b")
  with_due_scratch(() => {
    _ = exempt("p/b")
    check_concurrent(
      "-s state exempt scratch p/a --until 2099-06-30 --reason paper",
      "-s state {other}",
      reads: ["-s state exemptions"],
      busy: ["another run"],
    )
  })
}

test "the report gives the latest time that covers a dataset, until that has come" with scenarios {
  with_due_scratch(() => {
    for (folder, until) in [("p/a/sub", "2027-05-20"), ("p", "2027-05-15")] {
      _ = exempt(folder, until)
    }

    expect statuses() == ["exempt until 2027-05-20T23:59:59Z", "exempt until 2027-05-15T23:59:59Z"]
    _ = purge("scan scratch")
    pass_days(2)
    expect statuses() == ["exempt until 2027-05-20T23:59:59Z", "expired, not warned"]
  })
}

test "warn points out each exemption in force that covers no files" with scenarios {
  with_expired_scratch(() => {
    in_scratch(top => top.make_folders("ended"))
    _ = exempt("ended", "2027-04-30")
    for folder in ["p/b", "p/a/sub", "p/a"] { _ = exempt(folder) }
    in_scratch(top => top.rename("p/a", "p/renamed"))
    pass_days(1)
    expect purge("warn scratch").lines()[1..] == [
      "1 dataset is on the warning lists",
      "1 expired dataset is exempt",
      "the exemption of p/a covers no files",
      "the exemption of p/a/sub covers no files",
    ]
  })
}

test "an exempt folder with no files stays when its dataset goes" with scenarios {
  with_due_scratch(() => {
    for folder in ["p/a/keep/output", "p/a/keep2"] { in_scratch(top => top.make_folders(folder)) }
    _ = exempt("p/a/keep")
    _ = purge("remove scratch")
    expect tree() == ["p", "p/a", "p/a/keep", "p/a/keep/output"]
  })
}

test "what's moved into an exempt folder during a removal stays" with scenarios {
  set_time_limit(120s)
  (from, folder) = (each("p/a/x", "p/a/sub"), each("p/a/keep", "q"))
  with_due_scratch(() => {
    in_scratch(top => top.make_folders(folder))
    _ = exempt(folder)
    _ = run_during("remove", 300, () => in_scratch(top => {
      if top.exists(from) { top.rename(from, "{folder}/moved") }

      // A file that has been set aside is already on its way out.
      names = top.walk(folder, _ => true).map(entry => copy entry.name)
      io.save("moved", names.filter(name => not name.contains(".purging-")).join("\n"))
    }))

    left = tree()
    for name in (read_file("moved") else panic("the user has acted")).lines() {
      expect left.has("{folder}/{name}")
    }
  })
}

test "warning one owner and another command at once act as if one ran after the other"
    with scenarios {
  set_time_limit(120s)
  other = each("warn scratch --owner 1002", "warn scratch")
  with_two_owners(
    () => check_concurrent(
      "-s state warn scratch --owner 1001",
      "-s state {other}",
      reads: ["-s state report"],
      busy: ["another run"],
    )
  )
}
