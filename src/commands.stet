// The commands. Each that changes the ledger holds the state folder's lock throughout.
import error
import io
import ./display
import ./ledger { Ledger }
import ./policy { Policy }
import ./scanner
import ./store
import ./survey { Gap }
import ./warning_lists

// Whether a command did all of its work, or reported some trouble and did the rest.
pub type Completion = whole | partial

pub fn init(state: Path, scratch: Path, policy: Policy) {
  _ = io.Folder.open_to_read(scratch)
  check_apart(state, scratch)
  io.make_folders(state)
  _lock = store.lock(state)
  if store.has_ledger(state) { fail error.other("the state folder already has a ledger") }
  store.save(state, Ledger(io.real_path(scratch), policy, Clock.now()))
}

pub fn scan(state: Path, scratch: Path) -> Completion {
  _lock = store.lock(state)
  var ledger = store.load(state)
  completion = refresh(edit ledger, open_scratch(state, scratch, ledger))
  store.save(state, ledger)
  completion
}

pub fn warn(state: Path, scratch: Path) -> Completion {
  // No notice begins unless the lists have been written.
  claim before Ledger.record_warnings(_, _) { warning_lists.publish returned _ }

  _lock = store.lock(state)
  var ledger = store.load(state)
  completion = refresh(edit ledger, open_scratch(state, scratch, ledger))

  // Withdrawn warnings are saved before the lists and new ones after them, so that a crash never
  // leaves a warning standing that's on no list.
  store.save(state, ledger)
  warning_lists.publish(state, ledger)
  ledger.record_warnings(Clock.now())
  store.save(state, ledger)

  warned = ledger.datasets.count(dataset => dataset.warned() is not none)
  Console.print("{warned.with_noun("dataset is", "datasets are")} on the warning lists")
  completion
}

fn check_apart(state: Path, scratch: Path) {
  if io.is_within(state, scratch) or io.is_within(scratch, state) {
    fail error.other("the state folder and the scratch folder must be outside each other")
  }
}

fn open_scratch(state: Path, scratch: Path, ledger: Ledger) -> io.Folder {
  check_apart(state, scratch)
  if io.real_path(scratch) != ledger.scratch {
    fail error.other("this ledger is for the scratch folder {ledger.scratch}")
  }

  io.Folder.open_to_edit(scratch)
}

// Scans the scratch folder into the ledger.
fn refresh(edit ledger: Ledger, top: io.Folder) -> Completion {
  found =
    scanner.scan(top, (inode, stamp) => (try ledger.records.get(inode)).latest.reading_for(stamp))
  ledger.record_scan(found, Clock.now())
  for gap in found.gaps { report_gap(gap) }
  files = found.names.size.with_noun("file", "files")
  Console.print("scanned {files} in {ledger.datasets.size.with_noun("dataset", "datasets")}")

  // Files come and go all the time on a busy disk, and that's no fault.
  if found.gaps.all(gap => gap.cause is :moved) { :whole } else { :partial }
}

fn report_gap(gap: Gap) {
  why = match gap.cause {
    :moved => return
    :mount_point => "it's a mount point"
    :failed(reason) => "{reason}"
  }

  io.print_error("purge: didn't examine {display.name(gap.path)}: {why}")
}
