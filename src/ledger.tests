import ./history { FolderId }
import ./samples { day, link_sighting, sample_policy, sighting, survey_of }
import ./survey { Gap }

// A ledger that first saw p/a/x, with inode number 1, on day 0.
fn ledger_with_one_file() -> Ledger {
  var ledger = Ledger("/scratch", sample_policy, day(0))
  ledger.record_scan(survey_of([("p/a/x", 1, sighting())]), day(0))
  ledger
}

fn Ledger.last_changes(self) -> List<(Text, Moment?)> {
  @datasets.map(dataset => (dataset.name(), dataset.last_change(@records)))
}

test "the age follows a renamed file, and not its old name" {
  var ledger = ledger_with_one_file()
  ledger.record_scan(
    survey_of([("p/b/y", 1, sighting(stamped: 7)), ("p/a/x", 2, sighting())]),
    day(7),
  )
  expect ledger.last_changes() == [("p/a", day(7)), ("p/b", day(0))]
}

test "a missing file is remembered for the keep period" {
  (last_miss, changed) = each((60, 0), (61, 62))
  var ledger = ledger_with_one_file()
  ledger.record_scan(Survey {}, day(1))
  ledger.record_scan(Survey {}, day(last_miss))
  ledger.record_scan(survey_of([("p/a/x", 1, sighting())]), day(62))
  expect ledger.last_changes() == [("p/a", day(changed))]
}

// Whether the file is still known after day 61, if the scans since day 1 have all been like
// `missed`.
fn Ledger.outlasts(edit self, missed: Survey) -> Bool {
  for today in [1, 61] { @record_scan(missed, day(today)) }
  @records.has(1)
}

test "a missing file is forgotten once all is quiet where it was, however busy the rest is" {
  (folder, is_near) = each(
    ("", true),
    ("p", true),
    ("p/a", true),
    ("p/a/other", true),
    ("p/ab", false),
    ("q", false),
    ("q/a", false),
  )
  gap = Gap { path: folder, is_folder: true, cause: :moved }
  var ledger = ledger_with_one_file()
  if each(false, true) {
    ledger.record_removals(Map.of_pairs([(Extent { folder: "p/a" }, Set.of([1]))]), day(1))
  }

  expect ledger.outlasts(each(Survey { ctime_moved_in: Set.of([folder]) }, Survey { gaps: [gap] }))
    == is_near

  ledger.record_scan(Survey {}, day(62))
  expect ledger.records.is_empty() and ledger.last_seen.is_empty()
}

test "a missing file may be in a folder that can't be examined, if that's beside its dataset" {
  (path, is_near) = each(("p/b", true), ("q", true), ("p/b/sub", false), ("q/a", false))
  var ledger = ledger_with_one_file()
  expect ledger.outlasts(Survey { gaps: [Gap { path, is_folder: true, cause: :mount_point }] })
    == is_near
}

test "a file was last seen under each of its names, even if it couldn't be read" {
  names = [("q/a/x", 1, sighting()), ("q/b/x", 1, sighting())]
  var denied = Survey {}
  denied.unreadable[1] = ["q/a/x", "q/b/x"]
  var ledger = ledger_with_one_file()
  ledger.record_scan(each(survey_of(names), denied), day(0))
  folder = each("p/a", "q/a", "q/b")
  expect ledger.outlasts(Survey { ctime_moved_in: Set.of([folder]) }) == (folder != "p/a")
}

test "a file that layout 4 found missing is forgotten only when the whole disk is quiet" {
  var ledger = ledger_with_one_file()
  ledger.record_scan(Survey {}, day(1))
  ledger.last_seen = Map()
  expect ledger.outlasts(Survey { ctime_moved_in: Set.of(["q/a"]) })
  expect not ledger.outlasts(Survey {})
}

test "a gap holds just its own dataset" {
  (path, is_folder) = each(("p/a", true), ("p/a/sub", true), ("p/a/y", false))
  var found = survey_of([("p/a/x", 1, sighting()), ("p/x", 2, sighting())])
  found.gaps.push(Gap { path, is_folder, cause: :failed(:denied) })
  expect found.datasets(sample_policy).map(dataset => "{dataset.name()} {dataset.certainty}")
    == ["p/. at_rest", "p/a held"]
}

// The same, warned of on day 60, so that its deadline is day 74.
fn warned_ledger() -> Ledger {
  var ledger = ledger_with_one_file()
  ledger.record_scan(survey_of([("p/a/x", 1, sighting())]), day(60))
  ledger.record_warnings(day(60))
  ledger
}

fn Ledger.deadlines(self) -> List<Moment?> { @datasets.map(dataset => dataset.deadline(@policy)) }

test "a dataset that expires while the lists are written isn't on them, so it isn't warned" {
  var ledger = ledger_with_one_file()
  ledger.record_scan(survey_of([("p/a/x", 1, sighting())]), day(60) - 1us)
  ledger.record_warnings(day(60))
  expect ledger.deadlines() == [none]
}

test "a touch, a rename or a second warning doesn't put off the deadline" {
  var ledger = warned_ledger()
  path = each("p/a/x", "p/a/y", "q/b/x")
  ledger.record_scan(survey_of([(path, 1, sighting(stamped: 65))]), day(65))
  ledger.record_warnings(day(65))
  expect ledger.deadlines() == [day(74)]
}

test "new contents, a new file in its place or a new owner withdraws the warning" {
  var ledger = warned_ledger()
  seen = each(sighting(contents: 1), sighting(born: 2), sighting(owner: 1001))
  ledger.record_scan(survey_of([("p/a/x", 1, seen)]), day(65))
  expect ledger.deadlines() == [none]
}

test "a warning that a new file withdrew doesn't come back when that file goes" {
  var ledger = warned_ledger()
  ledger.record_scan(survey_of([("p/a/x", 1, sighting()), ("p/a/y", 2, sighting())]), day(65))
  ledger.record_scan(survey_of([("p/a/x", 1, sighting())]), day(66))
  expect ledger.deadlines() == [none]
}

test "a new hard link is covered by the warning only in the same dataset" {
  var ledger = warned_ledger()
  link = ("p/b/x", 1, sighting())
  ledger.record_scan(survey_of([("p/a/x", 1, sighting()), ("p/a/y", 1, sighting()), link]), day(65))
  expect ledger.deadlines() == [day(74), none]

  // Nor does the unwarned link get the warning when the other names go, even if it moves too.
  ledger.record_scan(survey_of([(each("p/b/x", "p/c/x"), 1, sighting())]), day(66))
  expect ledger.deadlines() == [none]
}

test "an old file that joins a warned dataset gives all of it a later deadline, for good" {
  x = ("p/a/x", 1, sighting())
  y = ("p/a/y", 2, sighting())
  var ledger = Ledger("/scratch", sample_policy, day(0))
  ledger.record_scan(survey_of([x, y]), day(0))
  ledger.record_scan(survey_of([x]), day(60))
  ledger.record_warnings(day(60))
  ledger.record_scan(survey_of([x, y]), day(65))
  expect ledger.deadlines() == [none]
  ledger.record_warnings(day(65))
  ledger.record_scan(survey_of([x]), day(66))
  expect ledger.deadlines() == [day(79)]
}

test "with no birth times, a file that's unpacked again after its removal is new" {
  var ledger = Ledger("/scratch", sample_policy, day(0))
  ledger.record_scan(survey_of([("p/a/x", 1, sighting(born: none))]), day(0))
  ledger.record_removals(Map.of_pairs([(Extent { folder: "p/a" }, Set.of([1]))]), day(74))
  ledger.record_scan(survey_of([("p/a/x", 1, sighting(stamped: 75, born: none))]), day(75))
  expect ledger.last_changes() == [("p/a", day(75))]
}

// When a link that was first seen on day 0 last changed, if it's `back` after one scan missed it.
fn last_change_of_link(missed_in: Survey, back: Sighting) -> Moment? {
  var ledger = Ledger("/scratch", sample_policy, day(0))
  ledger.record_scan(survey_of([("p/a/link", 1, link_sighting())]), day(0))
  ledger.record_scan(missed_in, day(1))
  ledger.record_scan(survey_of([("p/a/link", 1, back)]), day(2))
  ledger.datasets[0].last_change(ledger.records)
}

test "a link that left with its folder keeps its age, though it was touched" {
  expect last_change_of_link(Survey {}, link_sighting(stamped: 2)) == day(0)
}

test "a link is new if its folder was seen without it, or is itself new" {
  without_it = Survey { listed_folders: Set.of([FolderId { inode: 9, born: 1 }]) }
  expect last_change_of_link(without_it, link_sighting(stamped: 2)) == day(2)
  expect last_change_of_link(Survey {}, link_sighting(stamped: 2, folder_born: 2)) == day(2)
}

test "a link that's made again after its removal is new, though its folder stayed" {
  var ledger = Ledger("/scratch", sample_policy, day(0))
  ledger.record_scan(survey_of([("p/link", 1, link_sighting())]), day(0))
  ledger.record_removals(
    Map.of_pairs([(Extent { folder: "p", is_loose: true }, Set.of([1]))]),
    day(74),
  )
  ledger.record_scan(survey_of([("p/link", 1, link_sighting(stamped: 75))]), day(75))
  expect ledger.last_changes() == [("p/.", day(75))]
}

test "a rename doesn't bring the warning to a hard link that's made at the same time" {
  var ledger = warned_ledger()
  ledger.record_scan(survey_of([("p/b/x", 1, sighting()), ("p/c/x", 1, sighting())]), day(65))
  expect ledger.deadlines() == [none, none]
}

test "hard links in two datasets keep their warnings when both are renamed" {
  var ledger = ledger_with_one_file()
  ledger.record_scan(survey_of([("p/a/x", 1, sighting()), ("p/b/x", 1, sighting())]), day(60))
  ledger.record_warnings(day(60))
  ledger.record_scan(survey_of([("q/a/x", 1, sighting()), ("q/b/x", 1, sighting())]), day(65))
  expect ledger.deadlines() == [day(74), day(74)]
}

// Shortens the notice to a day, and gives a new warning on the day `warned`.
fn Ledger.deadlines_with_short_notice(edit self, warned: Int) -> List<Moment?> {
  @set_policy(Policy { ..sample_policy, notice: 24h })
  @record_scan(survey_of([("p/a/x", 1, sighting())]), day(warned))
  @record_warnings(day(warned))
  @deadlines()
}

test "a shorter notice keeps the deadline of a warning that a scan had withdrawn" {
  var ledger = warned_ledger()
  ledger.record_scan(Survey {}, day(61))
  expect ledger.deadlines_with_short_notice(62) == [day(74)]
}

test "reset-clock doesn't bring forward a deadline that was given by a good clock" {
  var ledger = warned_ledger()
  if each(false, true) { ledger.set_policy(Policy { ..sample_policy, notice: 24h }) }
  ledger.record_scan(survey_of([("p/a/x", 1, sighting())]), day(each(63, 10_000)))
  ledger.reset_clock(day(61))
  expect ledger.deadlines_with_short_notice(61) == [day(74)]
}

test "after reset-clock, a deadline from a clock that was far ahead holds for one notice period" {
  var ledger = ledger_with_one_file()
  found = survey_of([("p/a/x", 1, sighting())])
  ledger.record_scan(found, day(10_000))
  ledger.record_warnings(day(10_000))
  ledger.set_policy(Policy { ..sample_policy, notice: 24h })
  ledger.record_scan(found, day(each(10_001, 10_020)))
  ledger.reset_clock(day(80))
  expect ledger.deadlines_with_short_notice(80) == [day(94)]
}

test "a notice that was taken back doesn't lengthen the wait after reset-clock" {
  var ledger = ledger_with_one_file()
  found = survey_of([("p/a/x", 1, sighting())])
  for (notice, warned) in [(1400, 60), (14, 10_000)] {
    ledger.set_policy(Policy { ..sample_policy, notice: 24h * notice })
    ledger.take_back_deadlines()
    ledger.record_scan(found, day(warned))
    ledger.record_warnings(day(warned))
  }

  ledger.reset_clock(day(80))
  expect ledger.deadlines_with_short_notice(80) == [day(94)]
}

fn until(last: Int) -> Exemption { Exemption { until: day(last), reason: "paper" } }

// Finds the one file at `path` on the day `today`, and warns of it if it may.
fn Ledger.warn_on(edit self, today: Int, path: Str = "p/a/x") {
  @record_scan(survey_of([(path, 1, sighting())]), day(today))
  @record_warnings(day(today))
}

test "an exemption withdraws the warning at once, and a full notice runs after its end" {
  var ledger = warned_ledger()
  ledger.exempt(each("p", "p/a"), until(100))
  expect ledger.deadlines() == [none]
  ledger.warn_on(99)
  expect ledger.deadlines() == [none]
  ledger.warn_on(100)
  ledger.warn_on(101)
  expect ledger.deadlines() == [day(114)] and ledger.last_changes() == [("p/a", day(0))]
}

test "warned data that's moved in needs a new notice, even if the exemption ends before a scan" {
  var ledger = warned_ledger()
  ledger.exempt("q", until(each(65, 100)))
  if each(false, true) { ledger.warn_on(61) }
  expect ledger.deadlines() == [day(74)]
  if ledger.exemptions["q"].is_in_force(day(70)) { expect ledger.unexempt("q") }
  ledger.warn_on(70, "q/a/x")
  expect ledger.deadlines() == [day(84)]
}

test "data that leaves an exempt folder keeps its age, and needs a notice" {
  var ledger = warned_ledger()
  ledger.exempt("p", until(100))
  ledger.warn_on(70, "renamed/a/x")
  expect ledger.deadlines() == [day(84)] and ledger.last_changes() == [("renamed/a", day(0))]
}

test "a hard link into an exempt folder protects no other dataset" {
  var ledger = warned_ledger()
  ledger.exempt("q", until(100))
  ledger.record_scan(survey_of([("p/a/x", 1, sighting()), ("q/a/x", 1, sighting())]), day(65))
  ledger.record_warnings(day(65))
  expect ledger.deadlines() == [day(74), none]
}

test "a dataset whose exemption ends while the lists are written isn't warned" {
  var ledger = ledger_with_one_file()
  ledger.exempt("p", until(61))
  ledger.record_scan(survey_of([("p/a/x", 1, sighting())]), day(61) - 1us)
  ledger.record_warnings(day(61))
  expect ledger.deadlines() == [none]
}

test "an exemption doesn't bring forward a deadline, even one that layout 1 gave" {
  var ledger = warned_ledger()
  if each(false, true) { ledger.given.last = Moment.epoch() }
  ledger.exempt("p", until(61))
  expect ledger.deadlines_with_short_notice(62) == [day(74)]
}

test "an exemption that had ended only by a wrong clock is in force after reset-clock" {
  var ledger = ledger_with_one_file()
  ledger.exempt("p", until(100))
  ledger.warn_on(10_000)
  ledger.reset_clock(day(80))
  ledger.warn_on(80)
  expect ledger.deadlines() == [none]
}

// Finds a file of each of these owners in p/a on the day `today`.
fn Ledger.scan_shared(edit self, today: Int, owners: [Int] = [1001, 1002]) {
  var found = Survey {}
  for owner in owners {
    found.names.push(datasets.Member { path: "p/a/{owner}", inode: owner })
    found.files[owner] = sighting(owner: owner)
  }

  @record_scan(found, day(today))
}

// Warns one of that dataset's two owners, and returns the date for their list.
fn Ledger.warn_owner(edit self, owner: Int, today: Int) -> Moment {
  @scan_shared(today)
  listed = @listed_deadline(@datasets[0], :owner(owner))
  @record_warnings(day(today), :owner(owner))
  listed
}

// A ledger in which just 1001 has been warned of that dataset, on day 60.
fn half_warned_ledger() -> Ledger {
  var ledger = Ledger("/scratch", sample_policy, day(0))
  ledger.scan_shared(0)
  expect ledger.warn_owner(1001, 60) == day(74)
  ledger
}

test "a shared dataset has no deadline until each of its owners has been warned" {
  var ledger = half_warned_ledger()
  _ = ledger.warn_owner(1003, 62)
  expect ledger.deadlines() == [none]
  expect ledger.warn_owner(1002, 65) == day(79) and ledger.deadlines() == [day(79)]
}

test "warning an owner again moves no date, though the other owner hasn't been warned" {
  var ledger = half_warned_ledger()
  expect ledger.warn_owner(1001, 65) == day(74)
  ledger.scan_shared(66, [1001])
  expect ledger.deadlines() == [day(74)]
}

test "the date that a second owner was given stands, whoever's files leave" {
  var ledger = half_warned_ledger()
  expect ledger.warn_owner(1002, 65) == day(79)
  if each(false, true) { expect ledger.warn_owner(1001, 66) == day(79) }
  ledger.scan_shared(67, [each(1001, 1002)])
  expect ledger.deadlines() == [day(79)]
}

test "a shorter notice waits for the date that one owner of a shared dataset was given" {
  var ledger = half_warned_ledger()
  ledger.set_policy(Policy { ..sample_policy, notice: 24h })
  expect ledger.warn_owner(1002, 61) == day(74) and ledger.warn_owner(1001, 62) == day(74)
  expect ledger.deadlines() == [day(74)]
}
