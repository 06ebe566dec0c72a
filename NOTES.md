# Notes

## Open questions
None.

## Rules that must always hold
1. Renaming or touching my file, or punching or filling holes in it, never makes it younger.
2. My file's age never starts before it was first seen, whatever dates it carries, and starts again
   when its contents change. Nothing that I've just made goes on an older file's age or warning.
3. My dataset stays while any file in it hasn't expired, whatever my job is doing during a scan, or
   while any part of it can't be examined.
4. Nothing of mine goes until it has been on a written warning list for the full notice period, even
   after deadlines are taken back.
5. Only what was judged is removed: nothing that has arrived or changed since, and nothing outside
   the scratch folder.
6. A crash or a damaged record never makes anything go early.
7. Nothing in my folder goes while it's exempt.
8. However my exemption ends, I'm warned afresh, and get a full notice after its end.
9. An exemption changes no age, and never makes anything go sooner.
10. Warning someone else never changes my list.
11. A date that a list has shown me is never brought forward, and nothing of mine goes before it,
    whoever is warned next and however a `warn` ends, unless staff take it back or reset the clock.
12. New files beside my dataset never cost it its age or its warning.
13. Touching my files or folders never withdraws my warning or moves its date, even during a scan.

README.md explains the terms, and its Limits say where these rules stop.

## Other rules
These are the ones that neither SPEC.md nor README.md gives.

### Files and scans
- A file is dated by the end of the scan that saw it.
- A symbolic link is a file whose contents are its target. A pipe, a socket or a device has none.
- A hole is the same contents as written zeros. Changing a byte, moving bytes to another offset or
  changing the length starts the age again. Sizes count the holes.
- A file with no birth time has just one folder to vouch for it: that of its last name in the scan.
- A mount point is never entered. It's reported at each scan, and its dataset is held.
- A dataset may be held if a name in it is made, deleted or renamed before the scan has walked the
  whole disk, or if its own folder or one above it is renamed. That's no error, and isn't printed.
- After the keep period, a scan forgets a missing file only if no ctime of a folder moved, and
  nothing went unexamined, in each dataset where it was last seen or directly in a folder above one.
  A folder that can't be entered counts against the one that it's in, since it may be a renamed
  dataset. So a lasting mount point at the top of scratch keeps every missing file's record. A file
  whose last place an older ledger lacks may be anywhere, so it waits for such a scan of the whole
  disk.

### Warnings and deadlines
- A file loses its warning if a scan misses it, or finds new contents or a new owner. A dataset
  loses all of its warnings if a scan finds it held or not expired, if an exemption is granted over
  it, or if a scan finds it under one that's in force, or has lapsed or been taken off since the
  scan before. So taking off one that ended long ago restarts a notice. Every warning goes with a
  change of terms, with taking back deadlines, and with `reset-clock` if the clock has gone back.
- A warning follows a rename, even to another dataset. So data can go under a name that no list has
  shown. A new hard link in another dataset has the file's age and no warning. If the file also
  moved since the last scan, nothing shows which name is the link, so each new name needs a notice.
- A dataset's date on a list is the latest of the notices that are running in it or start now, and
  all of those then end on it. So an unwarned file that joins, or a second owner who's warned later,
  puts off all of it. Warning an owner again moves no date just because others haven't been warned.
- Only `warn` rewrites a list, so it may name data that has since changed or gone.
- A `warn` that fails or is killed starts no notice. Once it has scanned, though, the dates for all
  of its lists count as given, written or not, and the notices that were running in those datasets
  end then.
- A deadline counts as given even after its warning is withdrawn, and whoever was warned.
  `--take-back-deadlines` works even if the terms are the same, and prints nothing.
- In `warn --owner UID`, UID is a whole number from 0 to 4294967295, in digits alone. It needn't
  have an account or any files. Anything else is refused before the scan, which covers everyone's
  files.

### Removal
- Folders have no age. A dataset's empty folders go with its files, and no others are removed. An
  exempt folder that has no files doesn't keep its dataset, but stays itself, with the empty folders
  below it.
- `remove` prints `kept NAME: ` and why, and that's no error, for a due dataset that's not at rest,
  has gained or lost a file since the scan, or has a file open for writing. A dry run names it all
  the same. One that was not at rest goes at the next `remove` that finds it at rest and due, with
  no new notice.
- A file is renamed to `.purging-…` just before it goes. A crash can leave one for the next
  `remove`.

### Exemptions
- FOLDER is unescaped, and final and doubled slashes are ignored. `exempt` refuses one that's empty
  or absolute, has a `.` or `..` part, isn't a folder or goes through a link. WHEN has to be in the
  future, and the reason can't be empty. Exempting a folder again replaces both.
- Each exemption stands alone. `unexempt` refuses a folder with none of its own, but the folder
  needn't exist.
- An exemption is in force until its time has come, and stays on the list as "ended" after that.
  `exemptions` and `report` tell that by the clock, and not by the time of the latest scan. One that
  had ended only by a wrong clock is in force again after `reset-clock`.
- Data that's moved out of an exempt folder, or whose folder is renamed, keeps its age and needs a
  notice. A hard link into the folder protects no other dataset. A file that the scan couldn't read
  makes no dataset exempt.
- An exempt dataset is given no deadline, so it adds none to those that a shorter notice waits for
  after `set-policy`. Data may then go sooner than if that one had been listed. Rule 9 is read so.

### What's printed
- A sweep is a scan that finds more of a dataset's files touched or copied than really new or
  changed, if those are over half of its files or at least 100. It's reported, even in an exempt
  dataset, until that has had none for the keep period.
- A file whose names, mode, owner or group differ from the last scan's counts as touched only if its
  modification time changed. A mode or group that an older ledger lacks counts as the same.
- In `report`, a dataset is "expired, not warned" until all of its owners have been warned. An
  exempt one is `exempt until` the latest time that covers it. One that's not at rest has its usual
  status.
- `exemptions` lists them in byte order of folder, and escapes folders and reasons as names. It
  counts the whole datasets that had a file in or below the folder at the latest scan, less what has
  been removed since. Each name counts as a file, and a hard-linked file's size counts once.
- `warn` counts the datasets on its lists, and then the expired ones that are exempt, if any are.
  Last it names each exemption in force that covers no files, which is no error. With `--owner`, it
  counts just the datasets in which that owner has a file, and names no exemption.

### The state folder
- It's private to the user who runs the program, and so are the lists.
- A run is refused while another is using it. `report` and `exemptions` work even then, and they,
  `set-policy` and `reset-clock` work even if the clock is behind the ledger.
