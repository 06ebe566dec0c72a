import ./samples { day, sample_policy, sighting, survey_of }
import ./survey { Gap }

// A ledger that first saw p/a/x, with inode number 1, on day 0.
fn ledger_with_one_file() -> Ledger {
  var ledger = Ledger("/scratch", sample_policy, day(0))
  ledger.record_scan(survey_of([("p/a/x", 1, sighting())]), day(0))
  ledger
}

fn Ledger.last_changes(self) -> List<(Text, Moment?)> {
  @datasets.map(dataset => (copy dataset.name, dataset.last_change(@records)))
}

test "the age follows a renamed file, and not its old name" {
  var ledger = ledger_with_one_file()
  ledger.record_scan(
    survey_of([("p/b/y", 1, sighting(stamped: 7)), ("p/a/x", 2, sighting())]),
    day(7),
  )
  expect ledger.last_changes() == [("p/a", day(7)), ("p/b", day(0))]
}

test "a missing file is remembered for the keep period" {
  (last_miss, changed) = each((60, 0), (61, 62))
  var ledger = ledger_with_one_file()
  ledger.record_scan(Survey {}, day(1))
  ledger.record_scan(Survey {}, day(last_miss))
  ledger.record_scan(survey_of([("p/a/x", 1, sighting())]), day(62))
  expect ledger.last_changes() == [("p/a", day(changed))]
}

test "a gap makes just its own dataset incomplete" {
  (path, is_folder) = each(("p/a", true), ("p/a/sub", true), ("p/a/y", false))
  var found = survey_of([("p/a/x", 1, sighting()), ("p/x", 2, sighting())])
  found.gaps.push(Gap { path, is_folder, cause: :failed(:denied) })
  expect found.datasets(sample_policy).map(dataset => "{dataset.name} {dataset.is_complete}")
    == ["p/. true", "p/a false"]
}
