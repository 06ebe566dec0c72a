// What it takes to go on with a ledger that an earlier version saved.
import bytes { Bytes }
import ./datasets { Certainty, Dataset, Member, Records }
import ./exemptions { Exemptions }
import ./extents { Extent }
import ./policy { Policy }
import ./sweeps { Sweeps }
import ./whereabouts { Whereabouts }

// A Ledger, as layouts 1 to 7 had it.
pub type LedgerV1 {
  pub readonly scratch: Text,
  pub readonly policy: Policy,
  pub readonly updated: Moment,
  pub readonly records: Records = Map(),
  pub readonly datasets: List<Dataset> = [],
  pub readonly sweeps: Map<Text, Sweeps> = Map(),
  pub readonly promised: Moment = Moment.epoch(),
  pub readonly longest_notice: Duration = 0s,
  pub readonly exemptions: Exemptions = Map(),
  pub readonly sheltered: Set<Text> = Set(),
  pub readonly last_seen: Whereabouts = Map(),
}
  claim every folder, exemption in @exemptions {
    exemption.until <= @updated or @sheltered.has(folder)
  }

pub LedgerV1 is Bytes

// A Dataset, as layouts 1 to 7 had it.
pub data DatasetV1 {
  name: Text,
  members: List<Member> = [],
  is_complete: Bool = true,
  is_at_rest: Bool = true,
}

pub DatasetV1 is Bytes

pub fn DatasetV1.extent(self) -> Extent {
  loose_in = if @name == "." { "" } else { @name.strip_suffix("/.") }
  Extent { folder: loose_in else @name, is_loose: loose_in is not none }
}

pub fn DatasetV1.certainty(self) -> Certainty {
  if not @is_complete { :held } else if @is_at_rest { :at_rest } else { :not_at_rest }
}
