// What the ledger remembers of the deadlines that owners were given. It outlasts the warnings
// themselves, so that withdrawing one and shortening the notice can't bring a date forward.
import ./datasets { Dataset }

pub data Deadlines {
  // No new notice ends before this, even on shorter terms.
  last: Moment = Moment.epoch(),
  // The longest notice period that any was given under. No good clock gave one that's further off.
  longest_notice: Duration = 0s,
}

// Whether a deadline that was given under this notice period is remembered.
pub spec fn Deadlines.covers(self, deadline: Moment, notice: Duration) -> Bool {
  @last >= deadline and @longest_notice >= notice
}

pub spec fn Deadlines.covers_running_notices(self, all: [Dataset], notice: Duration) -> Bool {
  every dataset in all {
    every member in dataset.members {
      if member.warned is some(warned) { @covers(warned + notice, notice) }
    }
  }
}

// Remembers the deadline of a notice that counts from `start`.
pub fn Deadlines.add(edit self, start: Moment, notice: Duration) {
  @last = max(@last, start + notice)
  @longest_notice = max(@longest_notice, notice)
}

pub fn Deadlines.add_running_notices(edit self, all: [Dataset], notice: Duration) {
  claim @covers_running_notices(all, notice)
  claim @covers(old @last, old @longest_notice)

  for dataset in all {
    for member in dataset.members {
      if member.warned is some(warned) { @add(warned, notice) }
    }
  }
}
