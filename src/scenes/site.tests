// What the scenes in this folder share. A scene runs the real main on a simulated machine, as staff
// would, and looks only at what that prints and leaves on the disk. Each file has one topic.
import file_details
import io
import sim
import system { FileTime }
import server/scenarios { CommandResult, main_host, move_clock, read_file, run_command, write_file }
import ../main { with_disk }
import ../readers { Lists, plain_lines }

// ## Where a scene starts

// Starts with three files in two datasets, and a ledger that has yet to see them.
pub fn with_scratch(scene: fn()) {
  with_disk(:nothing, () => {
    for path in ["p/a/x", "p/a/sub/y", "p/b/z"] { write_file("scratch/{path}", path) }
    expect purge("init scratch --keep 60d --notice 14d --depth 2") == ""
    scene()
  })
}

// Starts on the day that both datasets expire, before any warning.
pub fn with_expired_scratch(scene: fn()) {
  with_scratch(() => {
    let_all_expire()
    scene()
  })
}

// Starts on the day that both datasets' notice ends.
pub fn with_due_scratch(scene: fn()) {
  with_scratch(() => {
    let_all_fall_due()
    scene()
  })
}

// The same, with a second name for a file in its dataset, and for one in another.
pub fn with_due_hard_links(scene: fn()) {
  with_scratch(() => {
    for (from, at) in [("p/a/sub/y", "p/a/y"), ("p/a/x", "p/b/x")] {
      in_scratch(top => file_details.make_hard_link_in(top, from, at))
    }

    let_all_fall_due()
    scene()
  })
}

// Starts on the day that both datasets expire. 1001 owns p/a, and 1002 owns p/b.
pub fn with_two_owners(scene: fn()) {
  with_expired_scratch(() => {
    for (path, owner) in [("p/a/x", 1001), ("p/a/sub/y", 1001), ("p/b/z", 1002)] {
      give(path, owner)
    }

    scene()
  })
}

// ## Time

pub fn pass_days(days: Int) { move_clock(24h * days) }

// Scans, and waits for the keep period.
pub fn let_all_expire() {
  _ = purge("scan scratch")
  pass_days(60)
}

// Warns everyone, and waits for the notice period.
pub fn warn_and_wait() {
  _ = purge("warn scratch")
  pass_days(14)
}

pub fn let_all_fall_due() {
  let_all_expire()
  warn_and_wait()
}

// ## What staff do

// Runs a command that has to succeed, and returns what it printed.
pub fn purge(command: Str) -> Text {
  ran = run_command("--state state {command}")
  expect (ran.exit_code, ran.stderr) == (0, "")
  ran.stdout
}

pub fn refusal(message: Str) -> CommandResult {
  CommandResult { exit_code: 2, stderr: "purge: {message}\n" }
}

// Warns one owner, and returns what's printed after the scan's line.
pub fn warn_owner(owner: Int) -> List<Text> {
  plain_lines(purge("warn scratch --owner {owner}"))[1..]
}

// Exempts a folder until the end of a day, and returns the line that's printed.
pub fn exempt(folder: Str, until: Str = "2099-06-30") -> Text {
  purge("exempt scratch {folder} --until {until} --reason paper")
}

// Runs a command, and has a user act just before one of its file operations: each in turn.
pub fn run_during(command: Str, operations: Int, act: concurrent fn()) -> CommandResult {
  operation = each(1..=operations)
  (ran, acted) = sim.pause_at_file_operation(
    operation,
    1m,
    () => run_command("-s state {command} scratch"),
    _ => act(),
  )
  if operation == operations { expect acted is none }  // So none was left out.
  if acted is none { act() }
  ran
}

// ## What users do

pub fn in_scratch(change: fn(io.Folder) fails io.Error) {
  main_host().run_function(() => change(io.Folder.open_to_edit("scratch")))
}

// Sets a file's times, to the present unless another is given.
pub fn touch(path: Str, to: Moment? = none) {
  in_scratch(top => {
    time = FileTime.of(to else Clock.now())
    file_details.set_metadata(top, path, modified: time, accessed: time)
  })
}

pub fn give(path: Str, owner: Int) {
  in_scratch(top => {
    file_details.set_metadata(top, path, user: owner)
    top.sync(path)  // Or a power cut would give it back.
  })
}

// ## What can be seen

// All the files and folders in the scratch folder.
pub fn tree() -> List<Text> {
  main_host().run_function(() => io.walk("scratch", _ => true).map(entry => copy entry.name))
}

pub fn files_left() -> List<Text> {
  tree().filter(path => read_file("scratch/{path}") is not none)
}

pub fn lists() -> Lists { main_host().run_function(() => readers.read_lists()) }

pub fn statuses() -> List<Text> { readers.statuses_in(purge("report")) }
