// The commands. Each that changes the ledger holds the state folder's lock throughout.
import error
import file_details
import io
import ./audience { Audience }
import ./datasets { Dataset }
import ./display
import ./exemptions { Exemption }
import ./extents { Extent }
import ./history { Inode }
import ./ledger { Ledger }
import ./policy { Policy }
import ./removal { Removed, Unlinked }
import ./report
import ./scanner
import ./store
import ./survey { Gap }
import ./warning_lists

// Whether a command did all of its work, or reported some trouble and did the rest.
pub type Completion = whole | partial

pub fn init(state: Path, scratch: Path, policy: Policy) {
  _ = io.Folder.open_to_read(scratch)
  check_apart(state, scratch)
  io.make_folders(state)
  _lock = store.lock(state)
  if store.has_ledger(state) { fail error.other("the state folder already has a ledger") }
  store.save(state, Ledger(io.real_path(scratch), policy, Clock.now()))
}

pub fn set_policy(state: Path, policy: Policy, takes_back_deadlines: Bool) {
  claim if not takes_back_deadlines { Ledger.take_back_deadlines never called }

  _lock = store.lock(state)
  var ledger = store.load(state)
  ledger.set_policy(policy)
  if takes_back_deadlines { ledger.take_back_deadlines() }
  store.save(state, ledger)
}

pub fn reset_clock(state: Path) {
  _lock = store.lock(state)
  var ledger = store.load(state)
  ledger.reset_clock(Clock.now())
  store.save(state, ledger)
}

pub fn exempt(state: Path, scratch: Path, folder: Text, exemption: Exemption) {
  // It's granted only if it's in force, and it's reported only once it has been saved.
  claim before store.save(_, saved) {
    saved.exemptions.get(folder) == exemption
      and last read_clock returned now
      and now < exemption.until
  }

  claim before Console.print(_) { store.save returned _ }

  if exemption.reason.is_empty() { fail error.other("the reason can't be empty") }
  _lock = store.lock(state)
  var ledger = store.load(state)
  check_folder(open_scratch(state, scratch, ledger), folder)
  now = read_clock(ledger)
  if not exemption.is_in_force(now) { fail error.other("--until must be in the future") }
  ledger.exempt(folder, exemption)
  store.save(state, ledger)
  Console.print(report.exemption_lines(ledger, Set.of([folder]), now)[0])
}

// A scan follows no link, so a path through one would cover nothing.
fn check_folder(top: io.Folder, folder: Str) {
  if file_details.metadata_in(top, folder)?.kind is not some(:folder) {
    fail error.other("{display.name(folder)} isn't a folder")
  }
}

pub fn unexempt(state: Path, folder: Text) {
  _lock = store.lock(state)
  var ledger = store.load(state)
  _ = read_clock(ledger)
  if not ledger.unexempt(folder) {
    fail error.other("{display.name(folder)} has no exemption of its own")
  }

  store.save(state, ledger)
}

pub fn scan(state: Path, scratch: Path) -> Completion {
  _lock = store.lock(state)
  var ledger = store.load(state)
  completion = refresh(edit ledger, open_scratch(state, scratch, ledger))
  store.save(state, ledger)
  completion
}

pub fn warn(state: Path, scratch: Path, audience: Audience) -> Completion {
  // No notice begins unless the lists have been written, from this very ledger and for these
  // people.
  claim before Ledger.record_warnings(warned, _, told) {
    last warning_lists.publish(_, published, readers) returned _
      and identical(published, warned)
      and readers == told
  }

  // The lists are those that were asked for.
  claim before warning_lists.publish(_, _, readers) { readers == audience }

  // The notice counts from a time that's read after that.
  claim before Ledger.record_warnings(_, now, _) { last read_clock returned now }
  claim before Ledger.record_warnings(_, _, _) {
    after warning_lists.publish returned _ { read_clock returned _ }
  }

  // The lists never drop a file whose warning is still in the saved ledger.
  claim before warning_lists.publish(_, published, _) {
    last store.save(_, saved) returned _ and identical(saved, published)
  }

  // Nor do they give a date that it isn't bound by, however this run ends.
  claim before warning_lists.publish(_, published, readers) { published.is_bound_by_lists(readers) }

  _lock = store.lock(state)
  var ledger = store.load(state)
  completion = refresh(edit ledger, open_scratch(state, scratch, ledger))

  // Withdrawn warnings and the lists' dates are saved before the lists, and new warnings after
  // them. So a crash never leaves a warning standing that's on no list, or a date that doesn't
  // hold.
  ledger.bind_to_lists(audience)
  store.save(state, ledger)
  notes = report.exemption_notes(ledger, audience)
  warning_lists.publish(state, ledger, audience)
  ledger.record_warnings(read_clock(ledger), audience)
  store.save(state, ledger)

  Console.print(report.warning_count(ledger, audience))
  for note in notes { Console.print(note) }
  completion
}

pub fn remove(state: Path, scratch: Path, is_dry_run: Bool) -> Completion {
  claim if is_dry_run {
    removal.remove_dataset never called and store.save never called
  }

  // What goes is one of the datasets that were just scanned and saved, judged by the clock.
  claim before removal.remove_dataset(_, judged, dataset, now, _, _) {
    judged.datasets.has(dataset)
      and read_clock returned now
      and last store.save(_, saved) returned _
      and identical(saved, judged)
  }

  // None of its files was exempt when that scan ended.
  claim before removal.remove_dataset(_, judged, dataset, _, _, _) {
    every member in dataset.members {
      not exemptions.is_exempt(member.path, judged.exemptions, judged.updated)
    }
  }

  // That scan was told to read each of its files again.
  claim before removal.remove_dataset(_, _, dataset, _, _, _) {
    last refresh(_, _, read_again) returned _
      and every member in dataset.members { read_again.has(member.inode) }
  }

  _lock = store.lock(state)
  var ledger = store.load(state)
  top = open_scratch(state, scratch, ledger)

  // A write through a memory mapping may move no timestamp, so all that may go is read again.
  now = read_clock(ledger)
  var completion = refresh(edit ledger, top, ledger.files_past_notice(now))
  if not is_dry_run { store.save(state, ledger) }

  var removed = Map<Extent, Set<Inode>>(), unlinked: Unlinked = Map()
  for dataset in ledger.datasets {
    if not dataset.is_due(ledger.records, ledger.policy, now) { continue }
    if is_dry_run {
      Console.print("would remove {summary(ledger, dataset)}")
    } else {
      var gone = Removed {}
      if remove_and_report(top, ledger, dataset, now, edit gone, edit unlinked) is :partial {
        completion = :partial
      }

      removed[dataset.extent] = gone.files
    }
  }

  if not is_dry_run and not removed.is_empty() {
    ledger.record_removals(removed, now)
    store.save(state, ledger)
  }

  completion
}

fn remove_and_report(
  top: io.Folder,
  ledger: Ledger,
  dataset: Dataset,
  now: Moment,
  edit removed: Removed,
  edit unlinked: Unlinked,
) -> Completion {
  proved require dataset.is_due(ledger.records, ledger.policy, now)

  removal.remove_dataset(top, ledger, dataset, now, edit removed, edit unlinked) catch failure {
    kept =
      "kept {if removed.names == 0 { "" } else { "the rest of " }}{display.name(dataset.name())}"
    match failure {
      removal.KeptBecause(because) => {
        Console.print("{kept}: {because.reason}")
        return :whole
      }
      io.Error(cause) => {
        io.print_error("purge: {kept}: {cause}")
        return :partial
      }
    }
  }

  // A later kill mustn't lose this line. If it can't be written, the runtime reports that at exit.
  Console.print("removed {summary(ledger, dataset)}")
  _ = Stdout.flush()
  :whole
}

fn summary(ledger: Ledger, dataset: Dataset) -> Text {
  files = dataset.members.size.with_noun("file", "files")
  "{display.name(dataset.name())} ({files}, {display.size(dataset.size(ledger.records))})"
}

pub fn print_report(state: Path, dataset_name: Str?) {
  ledger = store.load(state)
  name = dataset_name else return io.with_stdout(add => add(report.overview(ledger, Clock.now())))
  dataset = ledger.datasets.first_where(dataset => display.name(dataset.name()) == name)
    else fail error.other("there's no dataset named {name}")
  io.with_stdout(add => add(report.files(ledger, dataset)))
}

pub fn print_exemptions(state: Path) {
  ledger = store.load(state)
  if ledger.exemptions.is_empty() { return Console.print("no exemptions") }
  for line in report.exemption_lines(ledger, Set.of(ledger.exemptions.keys()), Clock.now()) {
    Console.print(line)
  }
}

// A clock that has gone back would date new files in the past.
fn read_clock(ledger: Ledger) -> Moment {
  claim if succeeds { result >= ledger.updated and last Clock.now returned result }

  now = Clock.now()
  if now >= ledger.updated { return now }
  fail error.other("the ledger is ahead of the clock. If the clock is right, run reset-clock")
}

fn check_apart(state: Path, scratch: Path) {
  if io.is_within(state, scratch) or io.is_within(scratch, state) {
    fail error.other("the state folder and the scratch folder must be outside each other")
  }
}

fn open_scratch(state: Path, scratch: Path, ledger: Ledger) -> io.Folder {
  check_apart(state, scratch)
  if io.real_path(scratch) != ledger.scratch {
    fail error.other("this ledger is for the scratch folder {ledger.scratch}")
  }

  io.Folder.open_to_edit(scratch)
}

// Scans the scratch folder into the ledger. It reads those in `read_again` whatever their stamps.
fn refresh(edit ledger: Ledger, top: io.Folder, read_again: Set<Inode> = Set()) -> Completion {
  claim datasets.has_no_new_warning(old ledger.datasets, ledger.datasets)
  claim ledger.policy == old ledger.policy and ledger.exemptions == old ledger.exemptions
  claim if succeeds { ledger.has_no_warning_under(ledger.sheltered) }

  // Files are dated by a time that's read after they were seen.
  claim before Ledger.record_scan(_, survey, now) {
    last scanner.scan returned found and identical(found, survey) and last read_clock returned now
  }

  claim before Ledger.record_scan(_, _, _) {
    after scanner.scan returned _ { read_clock returned _ }
  }

  found = scanner.scan(top, ledger, extents.everything, (inode, stamp) => {
    if read_again.has(inode) { none } else { ledger.recall(inode, stamp) }
  })

  ledger.record_scan(found, read_clock(ledger))
  for gap in found.gaps { report_gap(gap) }
  files = found.names.size.with_noun("file", "files")
  Console.print("scanned {files} in {ledger.datasets.size.with_noun("dataset", "datasets")}")

  if found.gaps.all(gap => gap.is_ordinary()) { :whole } else { :partial }
}

fn report_gap(gap: Gap) {
  why = match gap.cause {
    :moved | :not_at_rest => return
    :mount_point => "it's a mount point"
    :failed(reason) => "{reason}"
  }

  place = if gap.path.is_empty() { "." } else { display.name(gap.path) }
  io.print_error("purge: didn't examine {place}: {why}")
}
