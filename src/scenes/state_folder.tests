// What keeps the ledger sound: wrong folders, damage, a wrong clock and two runs at once (rule 6).
import server/scenarios { check_concurrent, read_file_bytes, run_command, write_file }
import ./site {
  exempt, pass_days, purge, refusal, with_due_scratch, with_expired_scratch, with_scratch,
  with_two_owners,
}

test "the wrong folders are refused" with scenarios {
  with_scratch(() => {
    terms = "--keep 1d --notice 1d --depth 1"
    expect run_command("-s state init scratch {terms}")
      == refusal("the state folder already has a ledger")
    expect run_command("-s scratch/state init scratch {terms}")
      == refusal("the state folder and the scratch folder must be outside each other")
    expect run_command("-s state scan scratch/p")
      == refusal("this ledger is for the scratch folder /here/scratch")
  })
}

test "a notice period of nothing is refused" with scenarios {
  with_scratch(() => {
    ran = run_command("-s other init scratch --keep 1d --notice 0s --depth 1")
    expect ran.exit_code == 2 and ran.stderr.contains("must be longer than 0s")
  })
}

test "a damaged ledger is refused" (position: u16, is_cut: Bool) with scenarios {
  with_scratch(() => {
    _ = purge("scan scratch")
    var saved = read_file_bytes("state/ledger") else panic("init saves a ledger")
    index = Int(position) % saved.size
    if is_cut { saved.truncate(index) } else { saved[index] ^= 1 }
    write_file("state/ledger", saved)
    expect run_command("-s state scan scratch")
      == refusal("the ledger is damaged, or is from a newer version")
  })
}

test "a clock that has gone back is refused, until it's confirmed" with scenarios {
  with_expired_scratch(() => {
    write_file("scratch/p/b/z", "new results")
    pass_days(10_000)
    _ = purge("warn scratch")
    pass_days(-10_000)
    expect run_command("-s state {each("scan", "warn", "remove")} scratch")
      == refusal("the ledger is ahead of the clock. If the clock is right, run reset-clock")

    _ = purge("reset-clock")
    _ = purge("warn scratch")
    expect purge("report").lines()[4..6] == [
      "p/a          2  14 B  2027-03-01T09:00:00Z  warned, goes 2027-05-14T09:00:00Z",
      "p/b          1  11 B  2027-04-30T09:00:00Z  expires 2027-06-29T09:00:00Z",
    ]
  })
}

test "reset-clock changes nothing if the clock hasn't gone back" with scenarios {
  with_due_scratch(() => {
    before = read_file_bytes("state/ledger")
    _ = purge("reset-clock")
    expect read_file_bytes("state/ledger") == before
  })
}

test "two commands at once act as if one ran after the other" with scenarios {
  set_time_limit(120s)
  (first, second) =
    each(("remove", "remove"), ("remove", "warn"), ("warn", "remove"), ("scan", "remove"))
  with_due_scratch(
    () => check_concurrent(
      "-s state {first} scratch",
      "-s state {second} scratch",
      reads: ["-s state report"],
      busy: ["another run"],
    )
  )
}

test "an exemption and another command at once act as if one ran after the other" with scenarios {
  set_time_limit(120s)
  other = each("remove scratch", "unexempt p/b")
  with_due_scratch(() => {
    _ = exempt("p/b")
    check_concurrent(
      "-s state exempt scratch p/a --until 2099-06-30 --reason paper",
      "-s state {other}",
      reads: ["-s state exemptions"],
      busy: ["another run"],
    )
  })
}

test "warning one owner and another command at once act as if one ran after the other"
    with scenarios {
  set_time_limit(120s)
  other = each("warn scratch --owner 1002", "warn scratch")
  with_two_owners(
    () => check_concurrent(
      "-s state warn scratch --owner 1001",
      "-s state {other}",
      reads: ["-s state report"],
      busy: ["another run"],
    )
  )
}
