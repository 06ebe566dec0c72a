# Notes

## Open questions
- **Is a copy a new file?** Taken as yes, even if it replaces a file of the same name and bytes, since
  that is also what unpacking an archive again looks like. So copying does buy time. The report
  counts such copies as a sweep.
- **Which of rules 1 and 2 yields when a file has no birth time?** Links and pipes have none that the
  program can read, nor has any file on some disks. So the same file can't always be told from a fresh
  copy that got its inode number, and each rule fails somewhere. A few lines of C or a call of `stat`
  would settle it for links. Is that worth having in a program that runs as root?
  - If no scan missed it, it's taken as the same. So rules 2 and 4 fail for a warned folder of nothing
    but links that's deleted and built again: on ext4 it can go at the next `remove`, seconds old.
    Taking a link in a newer folder as new would stop most of that, but then `mv` could buy time.
  - If a scan missed it and it's back with another ctime, it's taken as new, unless it's in the folder
    that it left with. So rule 1 fails for a link that's moved out of scratch by itself for a scan, or
    to a folder that the scan has passed, and on a disk with no birth times, for any file that's
    missed and also touched or renamed.
- **Does a warning follow a rename?** Taken as yes, or a weekly rename would put off removal for ever.
  So data can go under a name that no list has shown, if it was listed under its old one. A user who
  moves a warned input to a new folder loses both at the next `remove`, unless a new file is there too.
- **Should a huge sparse file be read?** Taken as yes, since the program can't find its holes. 20 GiB
  of nothing takes 40 s, so one `truncate -s 15T` holds up every command but `report` for hours, and
  again after each touch. It could be left unread and reported, but its dataset would then never go.
- **Is it a sweep if only access times are refreshed?** Taken as yes just for a plain `touch -a`, and
  only if nothing reads the file before the next scan, as even `remove --dry-run` does. One that gives
  a time, as `touch -a -d` or `os.utime` does, isn't reported. Counting those would also accuse a
  project that runs `chmod -R` each night and reads its data. Ages aren't affected.
- **Should a new file stop a removal that has begun?** Taken as no. The file stays, but the rest of
  its dataset goes, though not all of it has then expired. Stopping would leave just a part.
- **Can a deadline be taken back?** Taken as no. So one `warn` under a mistyped `--notice 1400d` stops
  all removals for that long, even of data that's warned of later. The only way out is a new ledger.
- **What is a dataset?** Taken as a folder at a set depth below the scratch folder, with all below it.
  One small file that really changes keeps the whole of it, as SPEC.md demands.

## Rules that must always hold
1. Renaming or touching my file never makes it younger.
2. My file's age never starts before it was first seen, whatever dates it carries, and starts again
   when its contents change.
3. My dataset stays while any file in it hasn't expired, or any part of it can't be examined.
4. Nothing of mine goes until it has been on a written warning list for the full notice period.
5. Only what was judged is removed: nothing that has arrived or changed since, and nothing outside
   the scratch folder.
6. A crash or a damaged record never makes anything go early.

## Other rules
- A file is dated by the end of the scan that saw it, so everything starts new at the first scan.
- Writing the same bytes over a file, or changing its mode or owner, doesn't change its age.
- A symbolic link is a file whose contents are its target. A pipe, a socket or a device has none.
- A link with several names has just one folder to vouch for it: that of its last name in the scan.
- The loose files in a folder above the datasets' depth are one dataset, named `FOLDER/.`, or `.` at
  the top.
- Folders have no age. A dataset's empty folders go with its files, and no others are removed.
- A mount point is never entered. It's reported at each scan, and holds its dataset.
- A missing file is remembered for the keep period, and has its old age if it comes back. One that a
  scan finds but can't read isn't missing, and keeps its age however long that lasts.
- A name that vanishes during a scan is no error, but that scan hasn't examined all of its dataset.
- A scan that finds a dataset not expired, or can't examine all of it, withdraws its warning. A file
  also loses its own if a scan misses it or its owner changes.
- An expired file with no warning that joins a warned dataset restarts the notice for all of it.
- A new hard link in another dataset has the file's age, and needs a notice of its own. If the file
  also moved since the last scan, nothing shows which name is the link, so each new name needs one.
- Only `warn` rewrites the lists, so they may name data that has since changed or gone.
- After `set-policy`, no notice ends before the last deadline that a finished `warn` gave under
  earlier terms, even if that warning has since been withdrawn.
- `reset-clock` withdraws all warnings, and moves the ledger's future dates to the present. The last
  deadline stands, but no further off than the longest notice that was ever given.
- `remove` begins by reading all that's due again, whatever its timestamps say.
- A dataset waits for a later `remove` if it gains or loses a file between the scan and its turn.
- A dataset stays while one of its files is known to be open for writing.
- If a file changes while its dataset is being removed, the removal stops there. A file that arrives
  meanwhile stays, but doesn't stop it.
- A file is renamed to `.purging-…` just before it goes. A crash can leave one for the next `remove`.
- A sweep is a scan that finds more of a dataset's files touched or copied than really new or changed,
  if those are over half of its files or at least 100. It's reported until the dataset has had none
  for the keep period.
- A run is refused while another is using the state folder, or if the clock is behind the ledger.
  `report` always works.
- The state folder and the lists are private to the user who runs the program.
