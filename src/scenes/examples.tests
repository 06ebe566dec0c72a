// The owner's worked examples. Each has a few files, some commands, and just what those print.
import server/scenarios { move_clock, run_command, write_file }
import ../main { with_disk }

// A command that has an `error` has to fail with those words. Any other has to succeed.
data Step { command: Text, printed: Text, error: Text? = none }

fn succeeding(command: Str, printed: Str = "") -> Step { Step { command, printed } }

fn failing(command: Str, error: Str, printed: Str = "") -> Step { Step { command, printed, error } }

// The periods are 1ms, so one has passed between any two commands.
fn check_example(files: [(Str, Str)], steps: [Step]) {
  with_disk(:nothing, () => {
    for (path, contents) in files { write_file(path, contents) }
    for step in steps {
      move_clock(1ms)
      ran = run_command("-s state {step.command}")
      expect ran.stdout == step.printed
      if step.error is some(error) {
        expect ran.exit_code == 2 and ran.stderr.contains(error)
      } else {
        expect (ran.exit_code, ran.stderr) == (0, "")
      }
    }
  })
}

test "a dry run names the datasets that remove then takes" with scenarios {
  files = [
    ("scratch/big/d0/x", "old\n"),
    ("scratch/big/d1/x", "older\n"),
    ("scratch/big/d1/sub/y", "ab\n"),
    ("scratch/small/z", "z\n"),
  ]
  scanned = "scanned 4 files in 2 datasets\n"
  (big, small) = ("big (3 files, 13 B)\n", "small (1 file, 2 B)\n")
  check_example(files, [
    succeeding("init scratch --keep 1ms --notice 1ms --depth 1"),
    succeeding("scan scratch", scanned),
    succeeding("warn scratch", "{scanned}2 datasets are on the warning lists\n"),
    succeeding("scan scratch", scanned),
    succeeding("remove scratch --dry-run", "{scanned}would remove {big}would remove {small}"),
    succeeding("remove scratch", "{scanned}removed {big}removed {small}"),
  ])
}

test "a deep tree goes, and so do the datasets beside it" with scenarios {
  deep = "scratch/proj/a/{"d/".repeat(70)}x"
  files: List<(Str, Str)> = [
    (deep, "deep\n"),
    ("scratch/proj/a/z", "after\n"),
    ("scratch/proj/b/x", "old\n"),
    ("scratch/proj/log1", "1\n"),
  ]
  scanned = "scanned 4 files in 3 datasets\n"
  removed = "removed proj/. (1 file, 2 B)\nremoved proj/a (2 files, 11 B)\n"
    + "removed proj/b (1 file, 4 B)\n"
  check_example(files, [
    succeeding("init scratch --keep 1ms --notice 1ms --depth 2"),
    succeeding("scan scratch", scanned),
    succeeding("warn scratch", "{scanned}3 datasets are on the warning lists\n"),
    succeeding("remove scratch", scanned + removed),
  ])
}

test "nothing goes after a warn that couldn't write its lists" with scenarios {
  files = [("scratch/a/x", "old\n"), ("state/warnings", "not a folder\n")]
  scanned = "scanned 1 file in 1 dataset\n"
  check_example(files, [
    succeeding("init scratch --keep 1ms --notice 1ms --depth 1"),
    succeeding("scan scratch", scanned),
    failing("warn scratch", "state/warnings", printed: scanned),
    succeeding("remove scratch", scanned),
  ])
}

test "warning an owner who has no files starts no notice, and withdraws none" with scenarios {
  files = [
    ("scratch/astro/x", "old\n"),
    ("scratch/astro/run1/y", "older\n"),
    ("scratch/bio/z", "ab\n"),
  ]
  scanned = "scanned 3 files in 2 datasets\n"
  nothing = "{scanned}0 datasets are on the warning list of 54321\n"
  removed = "removed astro (2 files, 10 B)\nremoved bio (1 file, 3 B)\n"
  check_example(files, [
    succeeding("init scratch --keep 1ms --notice 1ms --depth 1"),
    succeeding("scan scratch", scanned),
    succeeding("warn scratch --owner 54321", nothing),
    failing("warn scratch --owner ann", "--owner"),
    succeeding("remove scratch", scanned),
    succeeding("warn scratch", "{scanned}2 datasets are on the warning lists\n"),
    succeeding("warn scratch --owner 54321", nothing),
    succeeding("remove scratch", scanned + removed),
  ])
}

test "data goes after a new warning, once a mistyped notice is taken back" with scenarios {
  files = [("scratch/a/x", "old\n"), ("scratch/b/y", "older\n")]
  scanned = "scanned 2 files in 2 datasets\n"
  warned = "{scanned}2 datasets are on the warning lists\n"
  check_example(files, [
    succeeding("init scratch --keep 1ms --notice 1400d --depth 1"),
    succeeding("scan scratch", scanned),
    succeeding("warn scratch", warned),
    succeeding("set-policy --keep 1ms --notice 1ms --depth 1"),
    succeeding("set-policy --keep 1ms --notice 1ms --depth 1 --take-back-deadlines"),
    succeeding("remove scratch", scanned),
    succeeding("warn scratch", warned),
    succeeding("remove scratch", "{scanned}removed a (1 file, 4 B)\nremoved b (1 file, 6 B)\n"),
  ])
}

test "an exemption keeps a warned project, and ending it removes nothing" with scenarios {
  files = [
    ("scratch/astro/notes", "old\n"),
    ("scratch/astro/run1/out/y", "older\n"),
    ("scratch/astro2/run/z", "z\n"),
    ("scratch/bio/seq/a", "ab\n"),
    ("scratch/bio/seq/b", "cd\n"),
  ]
  (five, two) = ("scanned 5 files in 4 datasets\n", "scanned 2 files in 2 datasets\n")
  removed = "removed astro2/run (1 file, 2 B)\nremoved bio/seq (2 files, 6 B)\n"
  spared = "0 datasets are on the warning lists\n2 expired datasets are exempt\n"
  check_example(files, [
    succeeding("init scratch --keep 1ms --notice 1ms --depth 2"),
    succeeding("scan scratch", five),
    succeeding("warn scratch", "{five}4 datasets are on the warning lists\n"),
    succeeding(
      "exempt scratch astro/ --until 2099-06-30 --reason 'paper under review'",
      "astro until 2099-06-30T23:59:59Z (2 files, 10 B): paper under review\n",
    ),
    succeeding("remove scratch", five + removed),
    succeeding("warn scratch", two + spared),
    succeeding("unexempt astro"),
    succeeding("remove scratch", two),
  ])
}

test "a folder can be exempted before the first scan, and a removed dataset has no report"
    with scenarios {
  files = [
    ("scratch/astro/run1/a.dat", "old\n"),
    ("scratch/astro/notes", "ab\n"),
    ("scratch/bio/a\\b/x", "x\n"),
  ]
  scanned = "scanned 3 files in 3 datasets\n"
  warned = "2 datasets are on the warning lists\n1 expired dataset is exempt\n"
  removed = "removed astro/. (1 file, 3 B)\nremoved bio/a\\x5cb (1 file, 2 B)\n"
  check_example(files, [
    succeeding("init scratch --keep 1ms --notice 1ms --depth 2"),
    succeeding(
      "exempt scratch astro//run1/ --until 2099-06-30T12:00:00Z --reason thesis",
      "astro/run1 until 2099-06-30T12:00:00Z (0 files, 0 B): thesis\n",
    ),
    succeeding("scan scratch", scanned),
    succeeding("exemptions", "astro/run1 until 2099-06-30T12:00:00Z (1 file, 4 B): thesis\n"),
    succeeding("warn scratch", scanned + warned),
    succeeding("reset-clock"),
    succeeding("remove scratch", scanned + removed),
    failing("report astro/.", "there's no dataset"),
  ])
}
