# Notes

## Open questions
- **Is a copy a new file?** Taken as yes, even if it replaces a file of the same name and bytes, since
  that is also what unpacking an archive again looks like. So copying does buy time. The report
  counts such copies as a sweep.
- **Which of rules 1 and 2 yields when a file has no birth time?** Links and pipes have none that the
  program can read, nor has any file on some disks. If a scan misses one and it's back with another
  ctime, it may be the same file, or a fresh copy that got its inode number. It keeps its age if it
  left with its folder and is back in it, which the folder's birth time shows. Otherwise it's taken
  as new, since keeping data too long does less harm. So rule 1 fails for a link that's moved out of
  scratch by itself for a scan, and on a disk with no birth times, for a file that's missed and also
  touched or renamed.
- **Does a warning follow a rename?** Taken as yes, or a weekly rename would put off removal for ever.
  So data can go under a name that no list has shown, if it was listed under its old one.
- **What is a dataset?** Taken as a folder at a set depth below the scratch folder, with all below it.
  One small file that really changes keeps the whole of it, as SPEC.md demands.

## Rules that must always hold
1. Renaming or touching my file never makes it younger.
2. My file's age never starts before it was first seen, whatever dates it carries, and starts again
   when its contents change.
3. My dataset stays while any file in it hasn't expired, or any part of it can't be examined.
4. Nothing of mine goes until it has been on a written warning list for the full notice period.
5. Only what was judged is removed: nothing that has arrived or changed since, and nothing outside
   the scratch folder.
6. A crash or a damaged record never makes anything go early.

## Other rules
- A file is dated by the end of the scan that saw it, so everything starts new at the first scan.
- Writing the same bytes over a file, or changing its mode or owner, doesn't change its age.
- A symbolic link is a file whose contents are its target. A pipe, a socket or a device has none.
- A link with several names has just one folder to vouch for it: that of its last name in the scan.
- The loose files in a folder above the datasets' depth are one dataset, named `FOLDER/.`, or `.` at
  the top.
- Folders have no age. A dataset's empty folders go with its files, and no others are removed.
- A mount point is never entered. It's reported at each scan, and holds its dataset.
- A missing file is remembered for the keep period, and has its old age if it comes back.
- A scan that finds a dataset not expired, or can't examine all of it, withdraws its warning. A file
  also loses its own if a scan misses it or its owner changes.
- An expired file with no warning that joins a warned dataset restarts the notice for all of it.
- A new hard link in another dataset has the file's age, and needs a notice of its own. If the file
  also moved since the last scan, nothing shows which name is the link, so each new name needs one.
- Only `warn` rewrites the lists, so they may name data that has since changed or gone.
- After `set-policy`, no notice ends before the last deadline that a finished `warn` gave under
  earlier terms, even if that warning has since been withdrawn.
- `reset-clock` withdraws all warnings, and moves the ledger's future dates to the present. The last
  deadline stands, but no further off than the longest notice that was ever given.
- All that's due is read again before it goes, whatever its timestamps say.
- A dataset stays while one of its files is known to be open for writing.
- If a file changes while its dataset is being removed, the removal stops there. A file that arrives
  meanwhile stays, but doesn't stop it.
- A file is renamed to `.purging-…` just before it goes. A crash can leave one for the next `remove`.
- A sweep is a scan that finds more of a dataset's files touched or copied than really new or changed,
  if those are over half of its files or at least 100. It's reported until the dataset has had none
  for the keep period.
- A run is refused while another is using the state folder, or if the clock is behind the ledger.
  `report` always works.
- The state folder and the lists are private to the user who runs the program.
