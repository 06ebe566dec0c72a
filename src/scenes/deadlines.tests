// A date that was given stands, unless staff take it back (rule 11).
import io
import random
import sim
import time
import server/scenarios { main_host, read_file, run_command, write_file }
import ../main { with_disk }
import ../users
import ./site {
  files_left, give, in_scratch, lists, pass_days, purge, statuses, tree, warn_owner,
  with_due_scratch, with_expired_scratch, with_two_owners,
}

test "a shorter notice doesn't cut short a warning that was already given" with scenarios {
  with_expired_scratch(() => {
    _ = purge("warn scratch")
    pass_days(7)
    _ = purge("set-policy --keep 60d --notice 1d --depth 2")
    expect not purge("remove scratch").contains("removed")

    _ = purge("warn scratch")
    pass_days(6)
    expect not purge("remove scratch").contains("removed")
    pass_days(1)
    _ = purge("remove scratch")
    expect tree() == ["p"]
  })
}

test "a mistyped notice can be taken back, and then a full one runs from the next warning"
    with scenarios {
  with_expired_scratch(() => {
    terms = "--keep 60d --notice 14d --depth 2"
    _ = purge("set-policy --keep 60d --notice 1400d --depth 2")
    _ = purge("warn scratch")
    if each(false, true) { _ = purge("set-policy {terms}") }
    expect purge("set-policy {terms} --take-back-deadlines") == ""

    pass_days(20)
    expect purge("remove scratch") == "scanned 3 files in 2 datasets\n"
    _ = purge("warn scratch")
    expect read_file("state/warnings/0.txt")?.contains("p/a goes on or after 2027-06-03") == true
    pass_days(13)
    expect purge("remove scratch") == "scanned 3 files in 2 datasets\n"
    pass_days(1)
    _ = purge("remove scratch")
    expect tree() == ["p"]
  })
}

test "no other command takes back deadlines" with scenarios {
  with_due_scratch(() => {
    command = each(
      "init scratch --keep 1d --notice 1d --depth 1",
      "scan scratch",
      "warn scratch",
      "remove scratch",
      "report",
      "reset-clock",
    )
    ran = run_command("-s state {command} --take-back-deadlines")
    expect ran.exit_code == 2 and ran.stderr.contains("--take-back-deadlines")
  })
}

// Runs a plain warn that writes the lists for p/a, and then fails on that of p/b's owner.
fn warn_and_fail() {
  give("p/b/z", 1004)
  write_file("state/warnings/1004.txt/in-the-way", "")
  expect run_command("-s state warn scratch").exit_code == 2
  main_host().run_function(() => io.remove_tree("state/warnings/1004.txt"))
}

fn check_p_a_goes_after(days: Int) {
  pass_days(days - 1)
  expect not purge("remove scratch").contains("removed p/a")
  pass_days(1)
  expect purge("remove scratch").contains("removed p/a")
}

test "a later date binds once it's on a list, though that warn then fails" with scenarios {
  with_two_owners(() => {
    give("p/a/x", 1003)
    _ = warn_owner(1001)
    pass_days(4)
    warn_and_fail()
    expect lists().lines()[1001][0] == "p/a goes on or after 2027-05-18"

    in_scratch(top => top.remove("p/a/x"))
    check_p_a_goes_after(14)
  })
}

test "a warn that fails starts no notice, and a shorter one still waits for its date"
    with scenarios {
  with_two_owners(() => {
    warn_and_fail()
    expect lists().lines()[1001][0] == "p/a goes on or after 2027-05-14"
    expect statuses() == ["expired, not warned", "expired, not warned"]

    takes_back = each(false, true)
    option = if takes_back { " --take-back-deadlines" } else { "" }
    _ = purge("set-policy --keep 60d --notice 1d --depth 2{option}")
    _ = purge("warn scratch")
    check_p_a_goes_after(if takes_back { 1 } else { 14 })
  })
}

// Runs a warn that's killed, or whose disk fails, at a drawn point. It may finish before that.
fn interrupt_warning(option: Str, edit rng: random.Rng) {
  command = "-s state warn scratch{option}"
  if rng.chance(0.5) {
    operation = rng.between(60, 160)
    _ = sim.pause_at_file_operation(
      operation,
      1m,
      () => run_command(command),
      caller => sim.kill(caller),
    )
  } else {
    changes = rng.below(30)
    main_host().edit_disk(disk => disk.failing_changes = [changes])
    _ = run_command(command)
    main_host().edit_disk(disk => disk.failing_changes = [])
  }
}

// This knows nothing of how dates are worked out. It only remembers the latest that was given.
fn check_no_date_comes_forward(seed: u64, has_interruptions: Bool = false) {
  var rng = random.new(seed), given = Map<Text, Text>(), read = Map<(Int, Text), Text>()
  for dataset in ["a", "b", "c"] {
    for owner in users.owners {
      write_file("scratch/{dataset}/{owner}", "")
      give("{dataset}/{owner}", owner)
    }
  }

  _ = purge("init scratch --keep 1d --notice 5d --depth 1")
  for _ in 0..30 {
    pass_days(1)
    if rng.chance(0.1) {
      _ = purge("set-policy --keep 1d --notice {rng.between(1, 9)}d --depth 1")
    }

    option = if rng.chance(0.1) { "" } else { " --owner {rng.choice(users.owners) else 0}" }
    if rng.chance(0.5) { _ = purge("warn scratch{option}") }
    if has_interruptions and rng.chance(0.3) {
      interrupt_warning(if rng.chance(0.5) { "" } else { option }, edit rng)
    }

    for (owner, dataset), deadline in lists().dates() {
      expect deadline >= (read.get((owner, dataset)) else "")
      read[(owner, dataset)] = deadline
      given[dataset] = max(deadline, given.get(dataset) else "")
    }

    if rng.chance(0.3) and rng.choice(files_left()) is some(path) {
      in_scratch(top => top.remove(path))
    }

    before = files_left()
    _ = purge("remove scratch")
    now = main_host().run_function(() => time.Timestamp.of(Clock.now().round_down(1s)).text())
    for path in before.filter(path => not files_left().has(path)) {
      (dataset, owner) = (path[..1], path[2..].to_int() else panic("it's named for its owner"))
      expect read.has((owner, copy dataset)) and now >= given[dataset]
    }
  }
}

test "no shared dataset goes before a date that any of its owners was given" (seed: u64)
    with scenarios {
  set_time_limit(120s)
  with_disk(:nothing, () => check_no_date_comes_forward(seed))
}

test "no dataset goes before a date on a list, however that warn ended" (seed: u64) with scenarios {
  set_time_limit(120s)
  with_disk(:nothing, () => check_no_date_comes_forward(seed, has_interruptions: true))
}
