# Notes

## Open questions
None.

## Rules that must always hold
1. Renaming or touching my file, or punching or filling holes in it, never makes it younger.
2. My file's age never starts before it was first seen, whatever dates it carries, and starts again
   when its contents change. Nothing that I've just made goes on an older file's age or warning.
3. My dataset stays while any file in it hasn't expired, whatever my job is doing during a scan, or
   while any part of it can't be examined.
4. Nothing of mine goes until it has been on a written warning list for the full notice period,
   even after deadlines are taken back.
5. Only what was judged is removed: nothing that has arrived or changed since, and nothing outside
   the scratch folder.
6. A crash or a damaged record never makes anything go early.
7. Nothing in my folder goes while it's exempt.
8. However my exemption ends, I'm warned afresh, and get a full notice after its end. Its limit is
   data that no scan ever found under the exemption, since `exempt` doesn't scan: warned data that
   comes under one and leaves again, all between two scans, keeps its warning. A `scan` after `exempt`
   settles it for what's there by then.
9. An exemption changes no age, and never makes anything go sooner.
10. Warning someone else never changes my list.
11. A date that a list has shown me is never brought forward, and nothing of mine goes before it,
    whoever is warned next and however a `warn` ends, unless staff take it back or reset the clock.
12. New files beside my dataset never cost it its age or its warning.
13. Touching my files or folders never withdraws my warning or moves its date, even during a scan.

README.md gives the limits of rules 1 and 3, and those of rules 1, 2 and 4 on a disk with no birth
times.

## Other rules
- A file is dated by the end of the scan that saw it, so everything starts new at the first scan.
- Writing the same bytes over a file, or changing its mode or owner, doesn't change its age.
- A symbolic link is a file whose contents are its target. A pipe, a socket or a device has none.
  Each is known by its birth time, as a regular file is.
- A file with no birth time has just one folder to vouch for it: that of its last name in the scan.
- A hole is the same contents as written zeros. Changing a byte, moving bytes to another offset or
  changing the length starts the age again. Sizes count the holes.
- A copy is a new file, even if it replaces one of the same name and bytes. So copying does buy time,
  and the report counts such copies as a sweep.
- A dataset is a folder at the set depth, with all that's below it. One file that changes keeps it all.
- The loose files in a folder above the datasets' depth are one dataset, named `FOLDER/.`, or `.` at
  the top.
- Folders have no age. A dataset's empty folders go with its files, and no others are removed.
- A mount point is never entered. It's reported at each scan, and holds its dataset.
- A missing file is remembered for the keep period, and has its old age if it comes back. One that a
  scan finds but can't read isn't missing, and keeps its age however long that lasts.
- After the keep period, a scan forgets a missing file only if nothing was changing or unexamined in
  each dataset where it was last seen, or directly in a folder above one. A folder is changing if its
  ctime moves during the scan. One that an earlier version found missing waits for a wholly quiet disk.
- A folder that can't be entered counts as unexamined directly in the folder that holds it, since it
  may be a renamed dataset. So a lasting mount point at the top of scratch keeps every missing file's
  record for as long as it's there.
- A dataset may be held if a name in it is made, deleted or renamed before the scan has walked the whole
  disk, or if its own folder or one above it is renamed. That's no error, and isn't printed.
- A dataset whose names stay the same, but whose folders' times keep moving through a scan, is *not at
  rest*. It isn't held, and `report` gives its usual status. Its running notices go on, and its files
  that have one stay on their owners' lists with the same date. That run starts no notice in it, and
  lists none of its other files.
- `remove` keeps a due dataset that's not at rest, prints `kept NAME: ` and why, and that's no error. A
  dry run names it. The next `remove` that finds it at rest and due removes it, with no new notice.
- Datasets may come and go beside loose files without a pause. So those count as examined and at rest
  if nine listings of their folder in a row agree. README.md gives the risk that's left.
- A scan that finds a dataset not expired, or can't examine all of it, withdraws its warning. A file
  also loses its own if a scan misses it or its owner changes.
- A warning follows a rename, even to another dataset. So data can go under a name that no list has
  shown, if it was listed under its old one.
- An expired file with no warning that joins a warned dataset restarts the notice for all of it.
- A new hard link in another dataset has the file's age, and needs a notice of its own. If the file
  also moved since the last scan, nothing shows which name is the link, so each new name needs one.
- Only `warn` rewrites a list, so it may name data that has since changed or gone.
- A `warn` that fails or is killed starts no notice. Once it has scanned, though, the dates for all of
  its lists count as given, written or not, and the notices that were running in those datasets end
  then.
- After `set-policy`, no notice ends before the last deadline that a `warn` gave under
  earlier terms, even if that warning has since been withdrawn.
- `set-policy --take-back-deadlines` withdraws all warnings and forgets every deadline, even if the
  terms are the same. It prints nothing and changes no age. A full notice runs from the next `warn`.
- `reset-clock` withdraws all warnings, and moves the ledger's future dates to the present. The last
  deadline stands, but no further off than the longest notice that was given and not taken back.
- `remove` begins by reading all that's due again, whatever its timestamps say.
- A dataset waits for a later `remove` if it gains or loses a file between the scan and its turn.
- A dataset stays while one of its files is known to be open for writing.
- If a file changes while its dataset is being removed, the removal stops there. A file that arrives
  meanwhile stays, but doesn't stop it.
- A file is renamed to `.purging-…` just before it goes. A crash can leave one for the next `remove`.
- A sweep is a scan that finds more of a dataset's files touched or copied than really new or changed,
  if those are over half of its files or at least 100. It's reported until the dataset has had none
  for the keep period.
- A file whose names, mode, owner or group differ from the last scan's counts as touched only if its
  modification time changed. A mode or group that an earlier version didn't record counts as the same.
- A run is refused while another is using the state folder. All but `set-policy` and `reset-clock` are
  also refused if the clock is behind the ledger. `report` and `exemptions` always work.
- A ledger from an earlier version opens with every age and warning. Its links, pipes, sockets and
  devices have no birth time on record until a scan finds them again. One that was born after its
  recorded ctime is then new, and any other is judged as on a disk with no birth times.
- The state folder and the lists are private to the user who runs the program.

## Exemptions
- FOLDER is a path below the scratch folder, unescaped. Final and doubled slashes are ignored. `exempt`
  refuses one that's empty or absolute, has a `.` or `..` part, isn't a folder or goes through a link.
- WHEN is a time just as `report` prints it, or a date, which means 23:59:59 UTC. It has to be in the
  future, and the reason can't be empty. Exempting a folder again replaces both.
- `unexempt` refuses a folder with no exemption of its own. The folder needn't exist.
- An exemption is in force until its time has come, and stays on the list as "ended" after that.
  `exemptions` and `report` tell that by the clock, and not by the time of the latest scan.
- `exemptions` lists them in byte order of folder, and escapes folders and reasons as names. It counts
  the whole datasets that had a file in or below the folder at the latest scan, less what has been
  removed since. Each name counts as a file, and a hard-linked file's size counts once.
- A dataset is exempt while it has a file in or below a folder whose exemption is in force. Each
  exemption stands alone. A file that the scan couldn't read doesn't count, but holds its dataset.
- An exempt dataset is put on no list, and is never removed or named by a dry run. Its files age, and
  its sweeps are reported. Its status is `exempt until` the latest time that covers it.
- An exempt folder that has no files stays, with the empty folders below it, when the dataset around
  it goes. The dataset isn't exempt, so the rest of it goes.
- An exempt dataset is given no deadline, so it adds none to those that a shorter notice waits for
  after `set-policy`. Data may then go sooner than if that one had been listed. Rule 9 is read so.
- Granting withdraws the warnings of the datasets that it covers at once, and their deadlines are
  remembered. Each scan withdraws those of every dataset with a file under an exemption that's in
  force, or that has lapsed or been taken off since the scan before.
- Taking off an exemption that ended long ago also withdraws warnings, at the next scan. So tidying
  the list restarts a notice that began after the end.
- An exemption belongs to the folder's name. Data that's moved in is covered, even during a `remove`.
  Data that's moved out, or whose folder is renamed, keeps its age and needs a notice. A hard link
  into the folder protects no other dataset.
- After its count, a plain `warn` says how many expired datasets are exempt, if any are, and then
  names each exemption in force that covers no files. Neither changes its exit code.
- `set-policy` and `reset-clock` change no exemption. One that had ended only by the wrong clock is in
  force again after `reset-clock`.

## Warning one owner
- In `warn SCRATCH --owner UID`, UID is a whole number from 0 to 4294967295, in digits alone. It needn't
  have an account or any files. Anything else is refused before the scan.
- It scans everything, and then writes just that owner's list, of their files in the datasets that
  have expired and aren't exempt. In one that's not at rest, just those with a notice running count. If
  there are none, it removes their old list.
- It starts the notice for the files on that list, and no others. Its deadlines count for `set-policy`.
- A dataset that also has other people's files stays until they have been warned as well, and `report`
  calls it "expired, not warned" until then.
- When a second owner of a dataset is warned later, the first one's notice goes on, but ends on the
  later date. The first list isn't changed, and its "on or after" stays true.
- A dataset's date on the list is the latest of the notices that are running in it or start now, and
  all of those then end on it. So warning an owner again moves no date just because others in the
  dataset haven't been warned.
- It counts the datasets on that list, and then the expired, exempt ones in which the owner has a
  file, if there are any. It doesn't name the exemptions that cover no files.
