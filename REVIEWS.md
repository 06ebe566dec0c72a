# Reviews

## 2027-01-09, of a8498c3

Tried the built program as root, on ext4 and tmpfs: odd names and kinds of file, extreme dates, sizes,
periods and UIDs, shared datasets warned owner by owner, exemptions that lapse or are renamed, paths
through links, a ledger cut short, two runs at once, SIGTERM, a failed `warn`, and jobs that run during
a scan. For size: 40,000 datasets with 5,000 owners, 200,000 files in a folder, 6,000 hard links and
very deep trees. Not tried: mounts, other users, a clock that jumps, and a disk with no birth times.

### Bug 1: a running job's dataset is removed, if its new files are in folders that come and go

A job keeps just its latest checkpoint, in a folder beside its old input:

    mkdir -p scratch/run/input; (cd scratch/run/input; seq 200000 | xargs touch)
    purge -s state init scratch --keep 3s --notice 2s --depth 1
    purge -s state scan scratch; sleep 3
    (for n in $(seq 200); do
      mkdir scratch/run/step$n; echo $n > scratch/run/step$n/state
      rm -rf scratch/run/step$((n - 1)); sleep 0.1
    done) &
    sleep 1; purge -s state warn scratch
    sleep 2; purge -s state remove scratch; wait

**Right:** `run` is neither listed nor removed. At every moment it has a file that's under a second
old, and SPEC.md lets a dataset go only when all its files have expired (rule 3). NOTES.md also says
that a scan in which a name vanishes hasn't examined all of that dataset.

**Got,** in three runs of three: `1 dataset is on the warning lists`, and then
`removed run (200,000 files, 0 B)`, with exit 0 and no complaint. The job's input was gone.

If the checkpoints are files and not folders, `run` is "held, not fully examined", and stays. A single
`mv run/out run/out2` during a `warn`, with a new file in `out`, also gets `run` listed and warned. The
job above is fast only because the walk is. On a site's disk, a walk takes far longer.

### Bug 2: reading files and moving them is reported as a sweep

With 20 scanned files in `scratch/a/in`, and the empty folders `work` and `done` beside it:

    mv scratch/a/in/* scratch/a/work; sleep 1
    for f in scratch/a/work/*; do md5sum $f; mv $f scratch/a/done; done
    purge -s state scan scratch; purge -s state report

**Right:** `No sweeps of timestamp changes.` Nobody touched or copied a file, and those are all that
NOTES.md counts. This is how a job works through its input.

**Got:** `a` under "Sweeps of timestamp changes with no work behind them", with `16 touched`. The same
loop in Python gave `20 touched`, and so did a `chmod` followed at once by a read. No age changes, but
the report accuses a project wrongly.

### For the owner to decide

README.md or NOTES.md names or allows each of these but the last two. Each was seen.

- **Should a date on a list hold if its `warn` then fails?** 1001 and 1003 share `a`, the notice is 6 s,
  and 1001 is warned. A plain `warn` 4 s later writes both lists with a later date, and then fails on a
  third (made a folder, for the test). 1003 deletes their file. `a` then goes 4 s before the date on
  1001's list. NOTES.md counts only a finished `warn`, but rule 6 says that no crash makes data go early.
- **Should unpacking over the same bytes protect data?** `python3 -m tarfile -e` writes in place, so a
  warned dataset that had just been unpacked again went at the next `remove`. So did an empty output
  folder that had just been made in it.
- **Should `warn --owner` point out an exemption that covers no files?** After an exempt folder was
  renamed, its data was listed and then removed, and staff saw no hint. The ticket asks for that.
- **Should hard links be able to put off a removal for good?** `cp -al d0 d1`, a `warn`, `rm -r d0`, and
  so on once in each notice period, kept expired data. Its age stayed, but no sweep was reported.
- **Should one deep tree be able to stop everyone's purge?** A chain of 20,000 folders with one file took
  29 s and 1.3 GiB at each scan, and one of 40,000 took 117 s and 5 GiB. `rm -r` takes 3 s. README.md
  says that long paths are slow, but not that memory grows with the square of the depth.
- **Should a scan wait for a user's file leases?** Write leases (`F_SETLEASE`) that were held on 8 new
  files made a scan of 9 files take 90 s, with the state folder locked.
- **Should `remove` go on when it can't write its output?** With that on a full disk, it removed
  everything that was due, left no record of what, and exited with 101. README.md gives only 1 and 2.

## 2027-01-09, a second review, of 86b36b4

The code is the same, so bugs 1 and 2 stand, and the numbers go on from them. Tried the built program as
root on ext4: jobs and renames over several scans in a row, a clock that's shifted either way, birth
times hidden from it, and a kill or a disk error at each of the first 45 uses of nine system calls in a
`remove`. Also a ledger from before ef11633, one of 2.3 GB, 256 file descriptors, removing 20,000 datasets
that share hard links, other people's locked folders, an immutable file, names that aren't UTF-8 as
arguments, and mistyped options. Not tried: mounts, and running as another user.

### Bug 3: a running job's dataset is removed, though no folder comes or goes

This is bug 1's harm from another input, so try both after a mend. A job saves its state in two
permanent folders by turns, and deletes the old copy only once the new one is written:

    mkdir -p scratch/run/{ckpt,input,restart}; (cd scratch/run/input; seq 200000 | xargs touch)
    purge -s state init scratch --keep 3s --notice 1s --depth 1
    purge -s state scan scratch; sleep 3
    (cd scratch/run; for n in $(seq 2000); do
      echo $n > ckpt/state; rm -f restart/state; sleep 0.1
      echo $n > restart/state; rm ckpt/state; sleep 0.1
      [ -d input ] || break
    done) &
    sleep 1; for n in $(seq 100); do
      purge -s state warn scratch; sleep 1; purge -s state remove scratch
      [ -d scratch/run/input ] || break
    done; kill $!

**Right:** `run` is never listed or removed. At every moment it has a file that's under a second old,
and SPEC.md lets a dataset go only when all its files have expired (rule 3).

**Got:** about one `warn` in four listed it. In two runs of three, at rounds 4 and 25, came
`removed run (200,000 files, 0 B)`, with exit 0 and no complaint. The same job in Python lost its input
in two runs of three as well.

### Bug 4: renaming alone makes data younger

    mkdir -p scratch/a scratch/run0; (cd scratch/a; seq 200000 | xargs touch)
    echo old > scratch/run0/data
    purge -s state init scratch --keep 3s --notice 2s --depth 1
    purge -s state scan scratch; purge -s state report run0
    (for n in $(seq 200); do mv scratch/run$((n - 1)) scratch/run$n; sleep 0.03; done) &
    for n in 1 2; do sleep 0.1; purge -s state scan scratch; sleep 3; done; wait
    purge -s state scan scratch; purge -s state report run200

**Right:** `data` has the dates of the first scan, and has expired. SPEC.md: "Changing only a file's name
or times never makes it younger" (rule 1). NOTES.md forgets a missing file after the keep period, but
this one never left scratch, and the disk has birth times.

**Got,** in three runs of three: both scans in the loop said `scanned 200,000 files in 1 dataset`, with
exit 0. Then CHANGED and FIRST SEEN were the time of the last scan, and no sweep was reported. It's the
same if a file is renamed and not a folder, though those scans do hold its dataset. So a user whose
renames fall within each scan can keep data out of every report and list, and get it back as new.

### Bug 5: one deep tree in a busy project hides the datasets after it, and they get younger

    deep=scratch/proj/a/$(printf 'd/%.0s' $(seq 70)); mkdir -p $deep scratch/proj/b
    (cd $deep; seq 100000 | xargs touch); echo old > scratch/proj/b/x
    purge -s state init scratch --keep 3s --notice 2s --depth 2
    purge -s state scan scratch; purge -s state report proj/b
    (for n in $(seq 200); do touch scratch/proj/log$n; sleep 0.03; done) &
    for n in 1 2; do purge -s state scan scratch; sleep 3; done; wait
    purge -s state scan scratch; purge -s state report proj/b

**Right:** each scan finds `proj/b`, which keeps its age, as it does with 50 levels in place of 70. Nothing
was done to it, all of it can be read, and new files beside it are ordinary work.

**Got,** in three runs of three: both scans in the loop said `didn't examine proj: it's busy`, with exit 1.
`proj/b` wasn't shown as held: `report` said that there's no such dataset. After the last scan it was
new. One such scan is also enough to withdraw the warnings of the datasets after `proj/a`.

### Bug 6: `remove` takes minutes on hard links that were just touched

    mkdir -p scratch/a; head -c 200M /dev/urandom > scratch/a/0
    for n in $(seq 1000); do ln scratch/a/0 scratch/a/$n; done; sleep 2.2
    purge -s state init scratch --keep 1ms --notice 1ms --depth 1
    purge -s state scan scratch; purge -s state warn scratch
    touch scratch/a/0; time purge -s state remove scratch

**Right:** about 0.2 s, which is what it takes with `sleep 2.2` after the `touch`. Touching is what
SPEC.md expects of users, and one who does it in a loop will always have just done so.

**Got:** 131 s, and 64 s with 500 links. The answer was right, but the state folder was locked meanwhile.

### For the owner to decide

README.md or NOTES.md names or allows the first five. Each was seen.

- **Should a job that starts during a removal stop it?** A new file was written in `run` with 99,542 of
  its 100,000 input files still there. All of them went, with exit 0.
- **Should `remove` refuse a clock that has leapt?** One run with the clock 839 days ahead removed
  everything that had been warned of a moment before, with a notice of 14 days.
- **Should `reset-clock` say what it will do, or ask?** Run while the clock was 3,000 days behind, it
  silently dated every file 2018, before it was first seen. With the clock right again, day-old files
  were warned of under `--keep 60d`. Nothing undoes it.
- **Should fresh data be safe on a disk with no birth times?** With those hidden, a warned file that was
  deleted and written again with the same bytes got its old inode number, and went a second later.
- **Should copying to a new name count as a sweep?** `cp -r run0 run1; rm -r run0`, and so on between
  scans, kept 200 files new with no work, and the report said `No sweeps of timestamp changes.`
- **Should sweeps follow a renamed dataset?** After three sweeps, `mv run old` and real work in a new
  `run`, the report blamed all three on `run`, which was never touched, and none on `old`.
- **Should an exemption keep what its links point to?** The exempt `paper` held just a symbolic link to
  `raw/x`. `raw` was warned of and removed, and nothing pointed out the link.
- **Should a dry run leave out a dataset that's open for writing?** It said `would remove a`, and
  `remove` then said `kept a`.
