// What `report` prints.
import server/scenarios { run_command, write_file }
import ./site { in_scratch, pass_days, purge, refusal, touch, with_expired_scratch }

test "the report shows each dataset, and the files in one" with scenarios {
  with_expired_scratch(() => {
    write_file("scratch/p/a/x", "new results")
    touch("p/a/x", Moment.epoch())
    touch("p/a/sub/y", Moment.from_seconds(4_102_444_800))
    _ = purge("warn scratch")
    expect purge("report").lines() == [
      "/here/scratch at 2027-04-30T09:00:00Z",
      "keep 60 days, notice 14 days, depth 2",
      "",
      "DATASET  FILES  SIZE  LAST CHANGE           STATUS",
      "p/a          2  20 B  2027-04-30T09:00:00Z  expires 2027-06-29T09:00:00Z",
      "p/b          1   5 B  2027-03-01T09:00:00Z  warned, goes 2027-05-14T09:00:00Z",
      "",
      "No sweeps of timestamp changes.",
    ]
    expect purge("report p/a").lines() == [
      "CHANGED               FIRST SEEN            ITS OWN MTIME         OWNER  FILE",
      "2027-04-30T09:00:00Z  2027-03-01T09:00:00Z  1970-01-01T00:00:00Z  0      p/a/x",
      "2027-03-01T09:00:00Z  2027-03-01T09:00:00Z  2100-01-01T00:00:00Z  0      p/a/sub/y",
    ]
    expect run_command("-s state report p") == refusal("there's no dataset named p")
  })
}

test "weekly touching is reported, but not real work or renaming" with scenarios {
  with_expired_scratch(() => {
    for week in 1..=3 {
      touch("p/a/x")
      in_scratch(top => top.save("p/a/sub/y", top.read("p/a/sub/y")))
      write_file("scratch/p/a/token", "week {week}")
      if week == 1 { write_file("scratch/p/b/z", "new results") }
      if week == 2 { in_scratch(top => top.rename("p/b/z", "p/b/final")) }
      _ = purge("scan scratch")
      pass_days(7)
    }

    expect purge("report").lines().last_items(2) == [
      "DATASET  SWEEPS  FIRST                 LAST                  FILES IN THE LAST",
      "p/a           3  2027-04-30T09:00:00Z  2027-05-14T09:00:00Z  "
        + "1 touched, 1 copied, 1 new or changed",
    ]

    pass_days(53)
    _ = purge("scan scratch")
    expect purge("report").ends_with("No sweeps of timestamp changes.\n")
  })
}
