// The tests of what a scan or a warning does with an older ledger are beside that code, and have
// its layout in their titles: `stet test --only layout`.
import ./exemptions { Exemption }
import ./ledger { Ledger }
import ./samples { day, sample_policy, sighting, survey_of }
import ./survey { Gap }

// The bytes of `varied_ledger()`, as the last version with layout 7 wrote them.
const layout_7: [u8] = embed "fixtures/layout7.ledger"

// A ledger with something in each field, and with each kind and each state of dataset.
fn varied_ledger() -> Ledger {
  paths = ["top", "p/loose", "p/quiet/x", "p/swept/x", "p/held/x", "q/gone/x"]
  var ledger = Ledger("/scratch", sample_policy, day(0))
  ledger.record_scan(survey_of(List.filled_by(6, at => (paths[at], at, sighting()))), day(0))

  var found = survey_of(List.filled_by(5, at => (paths[at], at, sighting(stamped: 60))))
  ledger.record_scan(found, day(60))
  ledger.record_warnings(day(60))
  ledger.exempt("q", Exemption { until: day(100), reason: "paper" })
  found.gaps.push(Gap { path: "p/swept", is_folder: true, cause: :not_at_rest })
  found.gaps.push(Gap { path: "p/held", is_folder: true, cause: :moved })
  ledger.record_scan(found, day(61))
  ledger
}

test "a ledger that was saved in layout 7 opens with all that it had" {
  expect bytes.try_decode<Ledger>(layout_7) == varied_ledger()
}
