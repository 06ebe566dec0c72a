// These tests run the real main on a simulated machine.
import file_details
import io
import random
import sim
import time
import unix { FileInfo }
import server/scenarios {
  check_concurrent, main_host, read_file, read_file_bytes, run_command, write_file,
}
import ./model { Births }
import ./readers { plain_lines }
import ./scenes/site {
  exempt, files_left, give, in_scratch, lists, pass_days, purge, refusal, run_during, statuses,
  touch, tree, with_due_hard_links, with_due_scratch, with_expired_scratch, with_scratch,
  with_two_owners,
}
import ./fake_probe { FakeProbe }
import ./probe { Probe }
import ./users { BirthTimes }

// Runs main on a disk that keeps birth times for these kinds of file.
pub fn with_disk(births: Births, scene: fn()) {
  match births {
    :nothing => scenarios.run(main_with_no_birth_times, autostart: false, scene)
    :files_and_folders => scenarios.run(main_with_some_birth_times, autostart: false, scene)
    :everything => scenarios.run(main_with_birth_times, autostart: false, scene)
  }
}

fn main_with_no_birth_times() -> u8 {
  with Probe = FakeProbe {} { main() }
}

fn main_with_some_birth_times() -> u8 {
  with FileInfo = BirthTimes {}, Probe = FakeProbe {} { main() }
}

fn main_with_birth_times() -> u8 {
  with FileInfo = BirthTimes {}, Probe = FakeProbe { has_birth_times: true } { main() }
}

test "the wrong folders are refused" with scenarios {
  with_scratch(() => {
    terms = "--keep 1d --notice 1d --depth 1"
    expect run_command("-s state init scratch {terms}")
      == refusal("the state folder already has a ledger")
    expect run_command("-s scratch/state init scratch {terms}")
      == refusal("the state folder and the scratch folder must be outside each other")
    expect run_command("-s state scan scratch/p")
      == refusal("this ledger is for the scratch folder /here/scratch")
  })
}

test "a notice period of nothing is refused" with scenarios {
  with_scratch(() => {
    ran = run_command("-s other init scratch --keep 1d --notice 0s --depth 1")
    expect ran.exit_code == 2 and ran.stderr.contains("must be longer than 0s")
  })
}

test "a damaged ledger is refused" (position: u16, is_cut: Bool) with scenarios {
  with_scratch(() => {
    _ = purge("scan scratch")
    var saved = read_file_bytes("state/ledger") else panic("init saves a ledger")
    index = Int(position) % saved.size
    if is_cut { saved.truncate(index) } else { saved[index] ^= 1 }
    write_file("state/ledger", saved)
    expect run_command("-s state scan scratch")
      == refusal("the ledger is damaged, or is from a newer version")
  })
}

test "each owner is warned of their own files, until the dataset changes" with scenarios {
  with_expired_scratch(() => {
    main_host().run_function(() => file_details.chown("scratch/p/a/x", 1001, none))
    expect purge("warn scratch").ends_with("2 datasets are on the warning lists\n")
    expect read_file("state/warnings/1001.txt") == """
      These files of yours in /here/scratch are going to be removed.
      Nothing in their datasets has changed its contents for 60 days.
      Touching or renaming them won't keep them. Copy what you need to other storage.

      p/a goes on or after 2027-05-14T09:00:00Z
        p/a/x

      """
    expect read_file("state/warnings/0.txt")?.contains("p/a/x") == false

    write_file("scratch/p/a/sub/y", "new results")
    expect purge("warn scratch").ends_with("1 dataset is on the warning lists\n")
    expect read_file("state/warnings/1001.txt") is none
  })
}

test "reset-clock changes nothing if the clock hasn't gone back" with scenarios {
  with_due_scratch(() => {
    before = read_file_bytes("state/ledger")
    _ = purge("reset-clock")
    expect read_file_bytes("state/ledger") == before
  })
}

test "the report shows each dataset, and the files in one" with scenarios {
  with_expired_scratch(() => {
    write_file("scratch/p/a/x", "new results")
    touch("p/a/x", Moment.epoch())
    touch("p/a/sub/y", Moment.from_seconds(4_102_444_800))
    _ = purge("warn scratch")
    expect purge("report").lines() == [
      "/here/scratch at 2027-04-30T09:00:00Z",
      "keep 60 days, notice 14 days, depth 2",
      "",
      "DATASET  FILES  SIZE  LAST CHANGE           STATUS",
      "p/a          2  20 B  2027-04-30T09:00:00Z  expires 2027-06-29T09:00:00Z",
      "p/b          1   5 B  2027-03-01T09:00:00Z  warned, goes 2027-05-14T09:00:00Z",
      "",
      "No sweeps of timestamp changes.",
    ]
    expect purge("report p/a").lines() == [
      "CHANGED               FIRST SEEN            ITS OWN MTIME         OWNER  FILE",
      "2027-04-30T09:00:00Z  2027-03-01T09:00:00Z  1970-01-01T00:00:00Z  0      p/a/x",
      "2027-03-01T09:00:00Z  2027-03-01T09:00:00Z  2100-01-01T00:00:00Z  0      p/a/sub/y",
    ]
    expect run_command("-s state report p") == refusal("there's no dataset named p")
  })
}

test "weekly touching is reported, but not real work or renaming" with scenarios {
  with_expired_scratch(() => {
    for week in 1..=3 {
      touch("p/a/x")
      in_scratch(top => top.save("p/a/sub/y", top.read("p/a/sub/y")))
      write_file("scratch/p/a/token", "week {week}")
      if week == 1 { write_file("scratch/p/b/z", "new results") }
      if week == 2 { in_scratch(top => top.rename("p/b/z", "p/b/final")) }
      _ = purge("scan scratch")
      pass_days(7)
    }

    expect purge("report").lines().last_items(2) == [
      "DATASET  SWEEPS  FIRST                 LAST                  FILES IN THE LAST",
      "p/a           3  2027-04-30T09:00:00Z  2027-05-14T09:00:00Z  "
        + "1 touched, 1 copied, 1 new or changed",
    ]

    pass_days(53)
    _ = purge("scan scratch")
    expect purge("report").ends_with("No sweeps of timestamp changes.\n")
  })
}

test "a shorter notice doesn't cut short a warning that was already given" with scenarios {
  with_expired_scratch(() => {
    _ = purge("warn scratch")
    pass_days(7)
    _ = purge("set-policy --keep 60d --notice 1d --depth 2")
    expect not purge("remove scratch").contains("removed")

    _ = purge("warn scratch")
    pass_days(6)
    expect not purge("remove scratch").contains("removed")
    pass_days(1)
    _ = purge("remove scratch")
    expect tree() == ["p"]
  })
}

test "a mistyped notice can be taken back, and then a full one runs from the next warning"
    with scenarios {
  with_expired_scratch(() => {
    terms = "--keep 60d --notice 14d --depth 2"
    _ = purge("set-policy --keep 60d --notice 1400d --depth 2")
    _ = purge("warn scratch")
    if each(false, true) { _ = purge("set-policy {terms}") }
    expect purge("set-policy {terms} --take-back-deadlines") == ""

    pass_days(20)
    expect purge("remove scratch") == "scanned 3 files in 2 datasets\n"
    _ = purge("warn scratch")
    expect read_file("state/warnings/0.txt")?.contains("p/a goes on or after 2027-06-03") == true
    pass_days(13)
    expect purge("remove scratch") == "scanned 3 files in 2 datasets\n"
    pass_days(1)
    _ = purge("remove scratch")
    expect tree() == ["p"]
  })
}

test "no other command takes back deadlines" with scenarios {
  with_due_scratch(() => {
    command = each(
      "init scratch --keep 1d --notice 1d --depth 1",
      "scan scratch",
      "warn scratch",
      "remove scratch",
      "report",
      "reset-clock",
    )
    ran = run_command("-s state {command} --take-back-deadlines")
    expect ran.exit_code == 2 and ran.stderr.contains("--take-back-deadlines")
  })
}

test "a clock that has gone back is refused, until it's confirmed" with scenarios {
  with_expired_scratch(() => {
    write_file("scratch/p/b/z", "new results")
    pass_days(10_000)
    _ = purge("warn scratch")
    pass_days(-10_000)
    expect run_command("-s state {each("scan", "warn", "remove")} scratch")
      == refusal("the ledger is ahead of the clock. If the clock is right, run reset-clock")

    _ = purge("reset-clock")
    _ = purge("warn scratch")
    expect purge("report").lines()[4..6] == [
      "p/a          2  14 B  2027-03-01T09:00:00Z  warned, goes 2027-05-14T09:00:00Z",
      "p/b          1  11 B  2027-04-30T09:00:00Z  expires 2027-06-29T09:00:00Z",
    ]
  })
}

test "whatever fails during a warning, nothing goes that isn't on a list" with scenarios {
  with_expired_scratch(() => {
    pass_days(30)  // So the data has still expired if the simulation sets the clock back.
    warning = simulate(() => run_command("-s state warn scratch"))
    main_host().power_loss()
    pass_days(14)
    was_removed = purge("remove scratch").contains("removed p/a")
    if was_removed {
      expect read_file("state/warnings/0.txt")?.contains("  p/a/x\n") == true
    }

    if warning.exit_code == 0 { expect was_removed }
  })
}

test "two commands at once act as if one ran after the other" with scenarios {
  set_time_limit(120s)
  (first, second) =
    each(("remove", "remove"), ("remove", "warn"), ("warn", "remove"), ("scan", "remove"))
  with_due_scratch(
    () => check_concurrent(
      "-s state {first} scratch",
      "-s state {second} scratch",
      reads: ["-s state report"],
      busy: ["another run"],
    )
  )
}

test "exemptions are listed, replaced, ended and taken off" with scenarios {
  with_due_hard_links(() => {
    expect purge("exemptions") == "no exemptions\n"
    expect exempt("p/a/sub/") == "p/a/sub until 2099-06-30T23:59:59Z (3 files, 14 B): paper\n"
    expect exempt("p") == "p until 2099-06-30T23:59:59Z (5 files, 19 B): paper\n"
    _ = purge("exempt scratch p/ --until 2027-05-15T09:00:00Z --reason thesis")

    pass_days(1)
    expect purge("exemptions").lines() == [
      "p ended 2027-05-15T09:00:00Z (5 files, 19 B): thesis",
      "p/a/sub until 2099-06-30T23:59:59Z (3 files, 14 B): paper",
    ]

    in_scratch(top => top.remove_tree("p"))
    for folder in ["p/", "p/a/sub"] { expect purge("unexempt {folder}") == "" }
    expect purge("exemptions") == "no exemptions\n"
  })
}

test "a refusal to exempt or unexempt changes nothing" with scenarios {
  with_due_scratch(() => {
    _ = exempt("p/a")
    in_scratch(top => file_details.make_symlink_below(top, "link", "p"))
    before = read_file_bytes("state/ledger")
    terms = "--until 2099-06-30 --reason paper"
    outside = "the folder must be a path below the scratch folder, with no . or .. in it"
    for (command, message) in [
      ("exempt scratch /here/scratch/p {terms}", outside),
      ("exempt scratch p/a/../b {terms}", outside),
      ("exempt scratch p/c {terms}", `"p/c" isn't a folder`),
      ("exempt scratch p/a/x {terms}", `"p/a/x" isn't a folder`),
      ("exempt scratch link/ {terms}", `"link" isn't a folder`),
      (
        "exempt scratch link/a {terms}",
        `"scratch/link": it's a symbolic link, which isn't followed`,
      ),
      ("exempt scratch/p a {terms}", "this ledger is for the scratch folder /here/scratch"),
      ("exempt scratch p --until 2027-05-14T09:00:00Z --reason r", "--until must be in the future"),
      ("exempt scratch p --until 2099-06-30 --reason=", "the reason can't be empty"),
      ("unexempt p", `"p" has no exemption of its own`),
      ("unexempt p/a/sub", `"p/a/sub" has no exemption of its own`),
    ] {
      expect run_command("-s state {command}") == refusal(message)
    }

    pass_days(-15)
    for command in ["exempt scratch p {terms}", "unexempt p/a"] {
      expect run_command("-s state {command}")
        == refusal("the ledger is ahead of the clock. If the clock is right, run reset-clock")
    }

    expect purge("exemptions") == "p/a until 2099-06-30T23:59:59Z (2 files, 14 B): paper\n"
    expect read_file_bytes("state/ledger") == before
  })
}

test "an exempt dataset stays, whatever the policy, and then gets a full notice" with scenarios {
  with_due_scratch(() => {
    _ = exempt("p/a/sub", "2027-05-20")
    expect purge("remove scratch --dry-run").lines()[1..] == ["would remove p/b (1 file, 5 B)"]
    _ = purge("set-policy --keep 60d --notice 14d --depth 2 --take-back-deadlines")
    _ = purge("warn scratch")
    expect read_file("state/warnings/0.txt")?.contains("p/a") == false

    pass_days(14)
    _ = purge("warn scratch")
    pass_days(13)
    _ = purge("remove scratch")
    expect files_left() == ["p/a/sub/y", "p/a/x"]
    pass_days(1)
    _ = purge("remove scratch")
    expect tree() == ["p"]
  })
}

test "whatever fails, an exemption that was printed or is listed keeps its data" with scenarios {
  with_due_scratch(() => {
    ran = simulate(() => run_command("-s state exempt scratch p/a --until 2099-06-30 --reason r"))
    main_host().power_loss()
    pass_days(30)  // In case the simulation has set the clock back.
    is_listed = purge("exemptions") != "no exemptions\n"
    if ran.exit_code == 0 or not ran.stdout.is_empty() { expect is_listed }
    _ = purge("remove scratch")
    expect files_left().size == if is_listed { 2 } else { 0 }
  })
}

test "an exemption and another command at once act as if one ran after the other" with scenarios {
  set_time_limit(120s)
  other = each("remove scratch", "unexempt p/b")
  with_due_scratch(() => {
    _ = exempt("p/b")
    check_concurrent(
      "-s state exempt scratch p/a --until 2099-06-30 --reason paper",
      "-s state {other}",
      reads: ["-s state exemptions"],
      busy: ["another run"],
    )
  })
}

test "the report gives the latest time that covers a dataset, until that has come" with scenarios {
  with_due_scratch(() => {
    for (folder, until) in [("p/a/sub", "2027-05-20"), ("p", "2027-05-15")] {
      _ = exempt(folder, until)
    }

    expect statuses() == ["exempt until 2027-05-20T23:59:59Z", "exempt until 2027-05-15T23:59:59Z"]
    _ = purge("scan scratch")
    pass_days(2)
    expect statuses() == ["exempt until 2027-05-20T23:59:59Z", "expired, not warned"]
  })
}

test "warn points out each exemption in force that covers no files" with scenarios {
  with_expired_scratch(() => {
    in_scratch(top => top.make_folders("ended"))
    _ = exempt("ended", "2027-04-30")
    for folder in ["p/b", "p/a/sub", "p/a"] { _ = exempt(folder) }
    in_scratch(top => top.rename("p/a", "p/renamed"))
    pass_days(1)
    expect purge("warn scratch").lines()[1..] == [
      "1 dataset is on the warning lists",
      "1 expired dataset is exempt",
      "the exemption of p/a covers no files",
      "the exemption of p/a/sub covers no files",
    ]
  })
}

test "an exempt folder with no files stays when its dataset goes" with scenarios {
  with_due_scratch(() => {
    for folder in ["p/a/keep/output", "p/a/keep2"] { in_scratch(top => top.make_folders(folder)) }
    _ = exempt("p/a/keep")
    _ = purge("remove scratch")
    expect tree() == ["p", "p/a", "p/a/keep", "p/a/keep/output"]
  })
}

test "what's moved into an exempt folder during a removal stays" with scenarios {
  set_time_limit(120s)
  (from, folder) = (each("p/a/x", "p/a/sub"), each("p/a/keep", "q"))
  with_due_scratch(() => {
    in_scratch(top => top.make_folders(folder))
    _ = exempt(folder)
    _ = run_during("remove", 300, () => in_scratch(top => {
      if top.exists(from) { top.rename(from, "{folder}/moved") }

      // A file that has been set aside is already on its way out.
      names = top.walk(folder, _ => true).map(entry => copy entry.name)
      io.save("moved", names.filter(name => not name.contains(".purging-")).join("\n"))
    }))

    left = tree()
    for name in (read_file("moved") else panic("the user has acted")).lines() {
      expect left.has("{folder}/{name}")
    }
  })
}

// Warns one owner, and returns what's printed after the scan's line.
fn warn_owner(owner: Int) -> List<Text> { plain_lines(purge("warn scratch --owner {owner}"))[1..] }

test "one owner gets the usual list, and just their data goes" with scenarios {
  with_two_owners(() => {
    expect warn_owner(1001) == ["1 dataset is on the warning list of 1001"]
    expect lists().files.keys() == ["1001.txt"]
    list = read_file("state/warnings/1001.txt")

    if each(false, true) {
      _ = purge("warn scratch")
      expect read_file("state/warnings/1001.txt") == list
    } else {
      pass_days(13)
      expect purge("remove scratch") == "scanned 3 files in 2 datasets\n"
      pass_days(1)
      _ = purge("remove scratch")
      expect files_left() == ["p/b/z"]
    }
  })
}

test "an owner with nothing to be warned of loses their list, and nobody else does" with scenarios {
  with_two_owners(() => {
    _ = purge("warn scratch")
    other = lists().lines()[1002]
    for path in ["p/a/x", "p/b/z"] { write_file("scratch/{path}", "new results") }
    expect warn_owner(1001) == ["0 datasets are on the warning list of 1001"]
    expect lists().lines() == Map.of_pairs([(1002, other)])
  })
}

test "a shared dataset stays until each owner has had a full notice" with scenarios {
  with_two_owners(() => {
    give("p/a/x", 1002)
    expect warn_owner(1001) == ["1 dataset is on the warning list of 1001"]
    expect lists().lines()[1001] == ["p/a goes on or after 2027-05-14", "p/a/sub/y"]
    expect statuses() == ["expired, not warned", "expired, not warned"]

    pass_days(14)
    expect purge("remove scratch") == "scanned 3 files in 2 datasets\n"
    expect warn_owner(1002) == ["2 datasets are on the warning list of 1002"]
    pass_days(13)
    expect purge("remove scratch") == "scanned 3 files in 2 datasets\n"
    pass_days(1)
    _ = purge("remove scratch")
    expect tree() == ["p"]
  })
}

test "warning one owner counts just their exempt datasets, and names no exemption" with scenarios {
  with_two_owners(() => {
    give("p/a/x", 0)  // The dataset counts for 0 too, though that file is outside the folder.
    in_scratch(top => top.make_folders("empty"))
    for folder in ["p/a/sub", "empty"] { _ = exempt(folder) }
    owner = each(0, 1001)
    expect warn_owner(owner)
      == ["0 datasets are on the warning list of {owner}", "1 expired dataset is exempt"]
    expect warn_owner(1002) == ["1 dataset is on the warning list of 1002"]
  })
}

test "an owner is a whole number that fits in 32 bits, and a refusal changes nothing"
    with scenarios {
  with_two_owners(() => {
    before = read_file_bytes("state/ledger")
    for owner in [
      "", "ann", "-1", "-0", "+1001", "1001.0", "1e3", "0x10", "1,001", " 1001", "4294967296",
      "18446744073709552617",
    ] {
      expect run_command("-s state warn scratch '--owner={owner}'")
        == refusal("--owner must be a whole number from 0 to 4294967295")
    }

    for command in [
      "warn scratch --owner",
      "scan scratch --owner 1001",
      "remove scratch --owner 1001",
    ] {
      expect run_command("-s state {command}").exit_code == 2
    }

    expect read_file_bytes("state/ledger") == before and lists().files.is_empty()
    expect warn_owner(4_294_967_295) == ["0 datasets are on the warning list of 4294967295"]
    expect purge("warn scratch --owner 01001").ends_with("is on the warning list of 1001\n")
  })
}

// Runs a warn that's killed, or whose disk fails, at a drawn point. It may finish before that.
fn interrupt_warning(option: Str, edit rng: random.Rng) {
  command = "-s state warn scratch{option}"
  if rng.chance(0.5) {
    operation = rng.between(60, 160)
    _ = sim.pause_at_file_operation(
      operation,
      1m,
      () => run_command(command),
      caller => sim.kill(caller),
    )
  } else {
    changes = rng.below(30)
    main_host().edit_disk(disk => disk.failing_changes = [changes])
    _ = run_command(command)
    main_host().edit_disk(disk => disk.failing_changes = [])
  }
}

// This knows nothing of how dates are worked out. It only remembers the latest that was given.
fn check_no_date_comes_forward(seed: u64, has_interruptions: Bool = false) {
  var rng = random.new(seed), given = Map<Text, Text>(), read = Map<(Int, Text), Text>()
  for dataset in ["a", "b", "c"] {
    for owner in users.owners {
      write_file("scratch/{dataset}/{owner}", "")
      give("{dataset}/{owner}", owner)
    }
  }

  _ = purge("init scratch --keep 1d --notice 5d --depth 1")
  for _ in 0..30 {
    pass_days(1)
    if rng.chance(0.1) {
      _ = purge("set-policy --keep 1d --notice {rng.between(1, 9)}d --depth 1")
    }

    option = if rng.chance(0.1) { "" } else { " --owner {rng.choice(users.owners) else 0}" }
    if rng.chance(0.5) { _ = purge("warn scratch{option}") }
    if has_interruptions and rng.chance(0.3) {
      interrupt_warning(if rng.chance(0.5) { "" } else { option }, edit rng)
    }

    for (owner, dataset), deadline in lists().dates() {
      expect deadline >= (read.get((owner, dataset)) else "")
      read[(owner, dataset)] = deadline
      given[dataset] = max(deadline, given.get(dataset) else "")
    }

    if rng.chance(0.3) and rng.choice(files_left()) is some(path) {
      in_scratch(top => top.remove(path))
    }

    before = files_left()
    _ = purge("remove scratch")
    now = main_host().run_function(() => time.Timestamp.of(Clock.now().round_down(1s)).text())
    for path in before.filter(path => not files_left().has(path)) {
      (dataset, owner) = (path[..1], path[2..].to_int() else panic("it's named for its owner"))
      expect read.has((owner, copy dataset)) and now >= given[dataset]
    }
  }
}

test "no shared dataset goes before a date that any of its owners was given" (seed: u64)
    with scenarios {
  set_time_limit(120s)
  with_disk(:nothing, () => check_no_date_comes_forward(seed))
}

test "no dataset goes before a date on a list, however that warn ended" (seed: u64) with scenarios {
  set_time_limit(120s)
  with_disk(:nothing, () => check_no_date_comes_forward(seed, has_interruptions: true))
}

test "whatever fails while one owner is warned, the others' lists and notices stand"
    with scenarios {
  with_two_owners(() => {
    _ = warn_owner(1002)
    others = lists().except(1001)
    pass_days(30)  // In case the simulation sets the clock back.
    warning = simulate(() => run_command("-s state warn scratch --owner 1001"))
    main_host().power_loss()
    expect lists().except(1001) == others
    was_other_examined = plain_lines(purge("report")).any(row => {
      row.starts_with("p/b ") and not row.ends_with("held, not fully examined")
    })

    pass_days(14)
    removed = purge("remove scratch")
    if removed.contains("removed p/a") { expect lists().lines()[1001].has("p/a/x") }
    if warning.exit_code == 0 { expect removed.contains("removed p/a") }

    // A scan that couldn't examine p/b, or the folder above it, has withdrawn its warning.
    expect removed.contains("removed p/b") == was_other_examined
  })
}

test "warning one owner and another command at once act as if one ran after the other"
    with scenarios {
  set_time_limit(120s)
  other = each("warn scratch --owner 1002", "warn scratch")
  with_two_owners(
    () => check_concurrent(
      "-s state warn scratch --owner 1001",
      "-s state {other}",
      reads: ["-s state report"],
      busy: ["another run"],
    )
  )
}

// Runs a plain warn that writes the lists for p/a, and then fails on that of p/b's owner.
fn warn_and_fail() {
  give("p/b/z", 1004)
  write_file("state/warnings/1004.txt/in-the-way", "")
  expect run_command("-s state warn scratch").exit_code == 2
  main_host().run_function(() => io.remove_tree("state/warnings/1004.txt"))
}

fn check_p_a_goes_after(days: Int) {
  pass_days(days - 1)
  expect not purge("remove scratch").contains("removed p/a")
  pass_days(1)
  expect purge("remove scratch").contains("removed p/a")
}

test "a later date binds once it's on a list, though that warn then fails" with scenarios {
  with_two_owners(() => {
    give("p/a/x", 1003)
    _ = warn_owner(1001)
    pass_days(4)
    warn_and_fail()
    expect lists().lines()[1001][0] == "p/a goes on or after 2027-05-18"

    in_scratch(top => top.remove("p/a/x"))
    check_p_a_goes_after(14)
  })
}

test "a warn that fails starts no notice, and a shorter one still waits for its date"
    with scenarios {
  with_two_owners(() => {
    warn_and_fail()
    expect lists().lines()[1001][0] == "p/a goes on or after 2027-05-14"
    expect statuses() == ["expired, not warned", "expired, not warned"]

    takes_back = each(false, true)
    option = if takes_back { " --take-back-deadlines" } else { "" }
    _ = purge("set-policy --keep 60d --notice 1d --depth 2{option}")
    _ = purge("warn scratch")
    check_p_a_goes_after(if takes_back { 1 } else { 14 })
  })
}
