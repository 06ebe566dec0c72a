# Reviews

## 2027-01-09, of a8498c3

Tried the built program as root, on ext4 and tmpfs: odd names and kinds of file, extreme dates, sizes,
periods and UIDs, shared datasets warned owner by owner, exemptions that lapse or are renamed, paths
through links, a ledger cut short, two runs at once, SIGTERM, a failed `warn`, and jobs that run during
a scan. For size: 40,000 datasets with 5,000 owners, 200,000 files in a folder, 6,000 hard links and
very deep trees. Not tried: mounts, other users, a clock that jumps, and a disk with no birth times.

### Bug 1: a running job's dataset is removed, if its new files are in folders that come and go

A job keeps just its latest checkpoint, in a folder beside its old input:

    mkdir -p scratch/run/input; (cd scratch/run/input; seq 200000 | xargs touch)
    purge -s state init scratch --keep 3s --notice 2s --depth 1
    purge -s state scan scratch; sleep 3
    (for n in $(seq 200); do
      mkdir scratch/run/step$n; echo $n > scratch/run/step$n/state
      rm -rf scratch/run/step$((n - 1)); sleep 0.1
    done) &
    sleep 1; purge -s state warn scratch
    sleep 2; purge -s state remove scratch; wait

**Right:** `run` is neither listed nor removed. At every moment it has a file that's under a second
old, and SPEC.md lets a dataset go only when all its files have expired (rule 3). NOTES.md also says
that a scan in which a name vanishes hasn't examined all of that dataset.

**Got,** in three runs of three: `1 dataset is on the warning lists`, and then
`removed run (200,000 files, 0 B)`, with exit 0 and no complaint. The job's input was gone.

If the checkpoints are files and not folders, `run` is "held, not fully examined", and stays. A single
`mv run/out run/out2` during a `warn`, with a new file in `out`, also gets `run` listed and warned. The
job above is fast only because the walk is. On a site's disk, a walk takes far longer.

### Bug 2: reading files and moving them is reported as a sweep

With 20 scanned files in `scratch/a/in`, and the empty folders `work` and `done` beside it:

    mv scratch/a/in/* scratch/a/work; sleep 1
    for f in scratch/a/work/*; do md5sum $f; mv $f scratch/a/done; done
    purge -s state scan scratch; purge -s state report

**Right:** `No sweeps of timestamp changes.` Nobody touched or copied a file, and those are all that
NOTES.md counts. This is how a job works through its input.

**Got:** `a` under "Sweeps of timestamp changes with no work behind them", with `16 touched`. The same
loop in Python gave `20 touched`, and so did a `chmod` followed at once by a read. No age changes, but
the report accuses a project wrongly.

### For the owner to decide

README.md or NOTES.md names or allows each of these but the last two. Each was seen.

- **Should a date on a list hold if its `warn` then fails?** 1001 and 1003 share `a`, the notice is 6 s,
  and 1001 is warned. A plain `warn` 4 s later writes both lists with a later date, and then fails on a
  third (made a folder, for the test). 1003 deletes their file. `a` then goes 4 s before the date on
  1001's list. NOTES.md counts only a finished `warn`, but rule 6 says that no crash makes data go early.
- **Should unpacking over the same bytes protect data?** `python3 -m tarfile -e` writes in place, so a
  warned dataset that had just been unpacked again went at the next `remove`. So did an empty output
  folder that had just been made in it.
- **Should `warn --owner` point out an exemption that covers no files?** After an exempt folder was
  renamed, its data was listed and then removed, and staff saw no hint. The ticket asks for that.
- **Should hard links be able to put off a removal for good?** `cp -al d0 d1`, a `warn`, `rm -r d0`, and
  so on once in each notice period, kept expired data. Its age stayed, but no sweep was reported.
- **Should one deep tree be able to stop everyone's purge?** A chain of 20,000 folders with one file took
  29 s and 1.3 GiB at each scan, and one of 40,000 took 117 s and 5 GiB. `rm -r` takes 3 s. README.md
  says that long paths are slow, but not that memory grows with the square of the depth.
- **Should a scan wait for a user's file leases?** Write leases (`F_SETLEASE`) that were held on 8 new
  files made a scan of 9 files take 90 s, with the state folder locked.
- **Should `remove` go on when it can't write its output?** With that on a full disk, it removed
  everything that was due, left no record of what, and exited with 101. README.md gives only 1 and 2.
