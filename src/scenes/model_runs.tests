// Random users and staff, with each command checked against model.tests and witness.tests.
import io
import random
import server/scenarios { main_host, run_command }
import ../main { with_disk }
import ../model { Births, Entry, Model, date }
import ../readers { plain_lines }
import ../users { Users }
import ../witness { Witness, check_nothing_exempt_went }
import ./site { exempt, lists, pass_days, purge }

fn paths_of_files(disk: [Entry]) -> List<Text> {
  disk.filter(entry => entry.kind is not :folder).map(entry => copy entry.path)
}

fn check_report(model: Model) {
  (datasets, sweeps) = purge("report").cut_text("weeps of timestamp changes")
  rows = plain_lines(datasets)
  without_sizes = rows[3..rows.size - 1].map(row => {
    words = row.words().list()
    (words[..2] + words[4..]).join(" ")
  })

  expect without_sizes == model.dataset_rows()
  expect plain_lines(sweeps else "").filter(row => row.contains("touched,")).sorted()
    == model.sweep_rows().sorted()
}

// Runs a command and the model side by side. `only` is the --owner of a `warn`.
fn check_command(edit model: Model, edit witness: Witness, command: Str, only: Int?) {
  before = users.view_scratch()
  witness.look_at(before, model.today)
  witness.forget_exempt(before, model.exempt_folders())
  others = only.map(owner => lists().except(owner))
  option = if only is some(owner) { " --owner {owner}" } else { "" }
  ran = run_command("-s state {command} scratch{option}")
  expect only.map(owner => lists().except(owner)) == others
  left = users.view_scratch()
  check_nothing_exempt_went(before, left, model.exempt_folders())
  after = paths_of_files(left)
  for file in before {
    if file.kind is not :folder and not after.has(file.path) {
      witness.check_removal(file, model.today, model.terms)
    }
  }

  expect ran.exit_code == if model.scan(before) { 0 } else { 1 }
  if command == "warn" {
    var written = lists().lines()
    written.retain((owner, _) => only is none or only == owner)
    witness.read_lists(written, before, model.today)
    expect written == model.warn(only)
    expect plain_lines(ran.stdout)[1..] == model.warning_lines(only)
  }

  gone = if command == "remove" { model.remove() } else { [] }
  expect after == paths_of_files(before).filter(path => not gone.has(path))
  check_report(model)
}

fn set_policy(edit model: Model, edit witness: Witness, terms: model.Terms, takes_back: Bool) {
  options = "--keep {terms.keep}d --notice {terms.notice}d --depth {terms.depth}"
  expect purge("set-policy {options}{if takes_back { " --take-back-deadlines" } else { "" }}") == ""
  model.set_policy(terms)
  if takes_back {
    model.take_back_deadlines()
    witness.forget_lists()
  }
}

// Staff may exempt any folder for a few days, or take an exemption off.
fn change_exemptions(edit model: Model, edit rng: random.Rng) {
  folders = users.view_scratch()[1..].filter(entry => entry.kind is :folder)
  if rng.chance(0.25) and rng.choice(folders) is some(folder) {
    until = model.today + rng.between(1, 6)
    main_host().edit_disk(disk => disk.ignores_modes = true)
    _ = exempt(folder.path, "{date(until)}T09:00:00Z")
    main_host().edit_disk(disk => disk.ignores_modes = false)
    model.exempt(folder.path, until)
  } else if rng.chance(0.15) and rng.choice(model.exemptions.keys()) is some(folder) {
    expect purge("unexempt {folder}") == ""
    model.unexempt(folder)
  }

  expect plain_lines(purge("exemptions")) == model.exemption_lines()
}

// The periods are short, so that many steps fall on the very day that one ends.
fn check_against_model(
  seed: u64,
  births: Births,
  has_exemptions: Bool = false,
  warns_singly: Bool = false,
) {
  var rng = random.stream(seed, 1), people = Users(seed), witness = Witness(births)
  var model = Model(births, model.Terms { keep: 4, notice: 3, depth: 2 })
  main_host().run_function(() => io.make_folders("scratch"))
  _ = purge("init scratch --keep 4d --notice 3d --depth 2")
  for _ in 0..50 {
    if paths_of_files(users.view_scratch()).size < 3 {
      people.fill()
      if warns_singly { people.share() }
    }

    for _ in 0..rng.below(4) {
      people.act()
      if has_exemptions { change_exemptions(edit model, edit rng) }
    }

    if rng.chance(0.08) {
      terms = model.Terms {
        keep: rng.between(2, 4),
        notice: rng.between(1, 5),
        depth: rng.between(1, 3),
      }

      set_policy(edit model, edit witness, terms, rng.chance(0.3))
    } else if rng.chance(0.02) {
      set_policy(edit model, edit witness, model.terms, true)
    }

    days = rng.below(3)
    pass_days(days)
    model.today += days
    command = rng.choice(["scan", "warn", "warn", "remove", "remove"]) else "scan"
    is_single = warns_singly and command == "warn" and rng.chance(0.85)
    check_command(
      edit model,
      edit witness,
      command,
      if is_single { rng.choice(users.owners) } else { none },
    )
  }
}

test "it does as a model of the spec does, on a disk with birth times" (seed: u64) with scenarios {
  set_time_limit(120s)
  with_disk(:everything, () => check_against_model(seed, :everything))
}

test "it does as a model of the spec does, on a disk with none for links" (seed: u64)
    with scenarios {
  set_time_limit(120s)
  with_disk(:files_and_folders, () => check_against_model(seed, :files_and_folders))
}

test "it does as a model of the spec does, on a disk with none" (seed: u64) with scenarios {
  set_time_limit(120s)
  with_disk(:nothing, () => check_against_model(seed, :nothing))
}

test "it does as a model of the spec does, as exemptions come and go" (seed: u64) with scenarios {
  set_time_limit(120s)
  with_disk(:everything, () => check_against_model(seed, :everything, has_exemptions: true))
}

test "it does as a model of the spec does, as owners are warned one by one" (
  seed: u64,
  has_exemptions: Bool,
) with scenarios {
  set_time_limit(120s)
  with_disk(
    :everything,
    () => check_against_model(seed, :everything, has_exemptions, warns_singly: true),
  )
}
