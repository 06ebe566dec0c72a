# purge

Expires scratch data on Linux by when its contents really changed. It keeps its own ledger of when
each file first appeared and when a hash of its contents last changed, and follows files by inode
number and birth time. So `touch` and `mv` buy no time, and a file that was unpacked today is new,
even if it says 1985. A dataset goes only when all of its files have expired and its warning has
stood for the full notice period.

## Running it

    stet build -o purge

That needs `cc` and glibc 2.28 or later. It also writes the folder purge.foreign, which has to stay
beside the program. That holds code which runs as root, so let nobody else write to it.

This demo counts in seconds. A site would say something like `--keep 60d --notice 14d`.

    mkdir -p demo/scratch/astro/touched demo/scratch/bio/unpacked
    echo old > demo/scratch/astro/touched/data
    ./purge -s demo/state init demo/scratch --keep 5s --notice 2s --depth 2
    ./purge -s demo/state scan demo/scratch
    sleep 5
    touch demo/scratch/astro/touched/data
    touch -d 1985-01-01 demo/scratch/bio/unpacked/data
    ./purge -s demo/state warn demo/scratch      # writes demo/state/warnings/UID.txt
    ./purge -s demo/state report                 # points out the sweep in astro/touched
    sleep 2
    ./purge -s demo/state remove demo/scratch    # removes astro/touched, and keeps bio/unpacked

| Command | What it does |
|-|-|
| `init SCRATCH --keep T --notice T --depth N` | Starts a ledger. Each folder N levels down is a dataset. |
| `scan SCRATCH` | Records what has appeared, changed or only been touched. |
| `warn SCRATCH` | Scans, and writes each owner's warning list. The notice runs from then. |
| `warn SCRATCH --owner UID` | Scans, and writes just that owner's list. Just their notice starts. |
| `remove SCRATCH [--dry-run]` | Scans, and removes the datasets whose notice has ended. |
| `report [DATASET]` | Prints the datasets and the sweeps, or the record of each file in a dataset. |
| `set-policy --keep T --notice T --depth N` | Changes the terms. Ages stay, and warnings are withdrawn. |
| `set-policy … --take-back-deadlines` | The same, and forgets the deadlines that were given, as after a mistyped notice. |
| `reset-clock` | Recovers from a run whose clock was ahead. |
| `exempt SCRATCH FOLDER --until WHEN --reason TEXT` | Keeps each dataset that has a file in or below FOLDER, and withdraws its warning. |
| `unexempt FOLDER` | Ends that exemption, and takes it off the list. |
| `exemptions` | Prints each exemption, with what it covered at the latest scan. |

`warn --owner` leaves the other lists alone. A dataset that also has other people's files stays until
they too have been warned, and goes when the last notice ends.

FOLDER is a path below SCRATCH, such as `astro/run1`. WHEN is a time as `report` prints it, or a date,
which means 23:59:59 UTC that day. Exempt data goes on aging, but however its exemption ends, it's
warned of afresh. An exemption belongs to the folder's name, so `warn` points out one that covers no
files, as after a rename.

Run it as root, with the state folder (`-s`) outside scratch: say `warn` nightly and `remove` weekly.
Getting the lists to their owners is up to you. It exits with 1 if something couldn't be examined or
removed and the rest was done, and with 2 if the command was refused or failed.

## What's trusted

src/probe.c, about 100 lines of C, asks for two things that Stet can't: the birth time of a link, a
pipe, a socket or a device (`statx`), and where a file's holes are (`lseek`). It only reads, follows no
link, and answers only if the path still leads to the file that the scan found.

Nothing is proved about it. It runs in the program's own process with no sandbox, since the sandbox
would keep root out of other people's folders. So the limits in package.stet don't bind it, and every
proof below assumes that it leaves the program's memory alone. The disk is trusted too: what it calls
a hole is taken for zeros without being read.

## What's proved

The rules are those in NOTES.md. The proofs start from what a scan reports and from the ledger in
memory. Reading the command line, walking the folders, reading and hashing files, and saving and
loading the ledger are only tested.

So it isn't proved that a scan finds every file, reports each place that it missed, or notices each
dataset whose names change while it runs. Nor is it proved that a scan tells those from a dataset whose
folders' times alone keep moving, which is "not at rest". The same goes for the recheck of a dataset
before its removal.

**Ages (rules 1 and 2)**
- A scan never changes the age of a file that it recognizes with the same digest, whatever its name,
  times and owner. Any other file that it reads is no older than the end of that scan.
- A file is recognized by its inode number and birth time.
- If the disk or the ledger has no birth time for it, any one of these will do: no scan missed it, its
  ctime hasn't moved, or it's back in a folder that no scan has listed without it. None of them counts
  for a file that was born after its recorded ctime. Finding a file's birth time and folder is only
  tested.
- A file that's found but can't be read keeps its age, and a missing file's is remembered for the
  keep period, and after that by any scan from which it may only be hidden. Telling which is which,
  and whether it may be hidden, are only tested.
- Nothing else changes an age, except that `reset-clock` moves future dates to the present.

**Datasets (rule 3)**
- After a scan, each dataset has just the names that were found in it. It's held if the scan reports
  a place in it that it couldn't examine, and no other dataset is held. It's at rest just if the scan
  reports neither that nor a folder whose times kept moving.
- Files are removed only from a dataset that's at rest and isn't held. Each file that was found in it
  had expired when it was warned of, a full notice period ago. So each has had both periods since it
  was first seen.

**Warnings (rules 4, 10, 11 and 13)**
- Only `warn` starts a notice, and only after it has saved the file's name, durably, on its owner's
  list. That run doesn't then replace or remove the list. The notice counts from after the save, and
  ends no sooner than the date that was worked out for the list. The list's own file name, how names
  and dates are printed, and that it shows nobody else's files are only tested.
- No list is written until a ledger has been saved that's bound by the dates worked out for it. No
  notice that's running in those datasets then ends sooner, and the dates count as deadlines that were
  given. That step starts no notice and ends none sooner. So this holds if the `warn` fails or is
  killed.
- `warn --owner` saves or removes no list but that owner's. It starts the notice for each of their
  files in the listed datasets that are at rest, and for nobody else's. Telling a list's owner from its
  file name, removing a list that would be empty, and the lines that are printed are only tested.
- Warning anyone withdraws no notice and ends none sooner, beyond what its scan does. The date that's
  worked out for a list is no sooner than any deadline that stands in that dataset, and every notice
  that's running there, whoever's it is, then ends no sooner than that date.
- A scan gives no new warning, and changes no warning's date. A file loses its warning if its contents
  or owner change, or if its dataset hasn't expired or is held. Otherwise one that stays in its dataset
  keeps it, at rest or not, unless an exemption withdraws it.
- In a dataset that's not at rest, `warn` starts no notice, and works out no date but that of a notice
  that's already running there. Each file with such a notice stays on its owner's list. That the other
  files are left off is only tested.
- A file can bring a warning only from a dataset that it has left. That it does bring it, and that a
  hard link made along with a move gets none, are only tested.
- A change of policy withdraws all warnings, and so does `reset-clock` if the clock has gone back.
- No new notice ends before the deadline of an earlier one, whatever the policy, unless that was taken
  back. `reset-clock` keeps that deadline, unless it's further off than the longest notice given.
- Taking back deadlines withdraws every warning, forgets every deadline and changes no age. Only
  `set-policy` does it, and only if it's asked to.

**Removal (rule 5)**
- A file is removed only if it has the inode number of one that was judged, and only after a recheck
  of the dataset and a last check of the file have matched the ledger. Those are checks at
  run time. It isn't proved that they notice every change. That they look in the right folders and
  never leave the scratch folder is only tested.
- No file goes unless that recheck found the same files in the dataset as the scan did.
- The scan before a removal is told to read each file that's due again. That it does is only tested.
- Afterward the ledger drops just the names of the files that it's told were removed. That it's told
  the truth when a removal stops partway is only tested.
- A dry run removes no dataset, and doesn't save the ledger.

**Exemptions (rules 7 to 9)**
- Removal never begins on a dataset in which the scan found a file in an exempt folder, and no
  file goes that the recheck found in one. That a file stays if it's moved in later still, that
  empty folders stay, and that a list or a dry run names nothing exempt are only tested.
- Granting withdraws the warnings of just the datasets that the ledger has under the folder, and
  remembers their deadlines. A scan leaves no warning under a folder whose exemption is in force, or
  has been in force or been taken off since the scan before.
- No notice starts on a dataset while it's exempt. So data that a scan found under an exemption gets a
  full notice after its end. For data that no scan found there, see Limits.
- Granting or taking off an exemption changes no age, no other exemption and no terms, and starts no
  notice. Nothing else changes an exemption.
- `exempt` saves only an exemption that's in force, and prints nothing until it has. Its other
  refusals, and the counts and words that are printed, are only tested.

## What's only tested

- **Against a model of the spec.** Random users write, unpack, copy, touch, link, rename, move away,
  give away and lock files, links, pipes and folders, the policy changes and deadlines are taken back.
  The simulated disks have birth times for all, for none, or for all but links and pipes. On the first,
  exemptions also come and go, and owners are warned one by one. What goes, the lists, the report, the
  sweeps and the list of exemptions all have to match the model's.
- **Shared datasets.** That none goes before the latest date that any list gave it, as owners are warned
  in any order, their files are deleted, the notice period changes and a `warn` fails or is killed.
- **Running jobs (rules 1, 3 and 12).** That a job's dataset is neither listed nor removed, and no file
  gets younger beyond what Limits says, as it saves, renames and swaps files between a scan's looks at
  the disk. That the quiet datasets beside it keep their warnings, however deep a tree is.
  That a job keeps a dataset that's already due, even if no listing ever shows its new file.
- **Sweeps.** That renames, links and changes of mode or owner aren't one, even with a read at once.
- **Sweeps during a run (rule 13).** That the lists and the report's dates stay the same, whichever
  commands a sweep of times, modes or groups overlaps, and that the first `remove` to find the dataset
  at rest and due removes it.
- **Holes.** That files have the same digest just if they have the same bytes, wherever their holes
  are, and that a scan reads little but their data.
- **Ledgers from earlier versions,** whose links have no birth times and whose digests include zeros.
- **Crashes and damage (rule 6),** under simulated kills, power cuts and failing disks with no birth
  times, and with a damaged ledger.
- **Races,** with two commands at once, with a user who renames, deletes or replaces something before
  each step of a scan, and with one who writes or plants a link, or moves data into an exempt folder,
  before each step of a removal.
- **On a real disk,** ext4, by the scripts in test/, which are the only tests of the C code. It hasn't
  been run on Lustre, GPFS or NFS.

## Limits

- Inode numbers have to be stable. If they all change, as after a restore, all files start again.
- On a disk with no birth times, a file that's deleted and made again, with the same inode number and
  bytes, passes for the old one unless a scan saw that it was gone. It then has the old one's age and
  warning, and can go at once. And one that a scan missed starts again if it was also touched or
  renamed, unless it stayed in its folder and that has a birth time. That last also goes for a link in
  an earlier version's ledger, until a scan has found it again.
- A scan sees a change of names by its folder's ctime. So the disk has to move that and report it
  promptly, by a clock that agrees with this machine's. If a folder has just changed, the scan waits for
  that clock to tick: 20 ms, or 2 s if it counts whole seconds, up to eight times.
- A sweep can't always be told from a job. A dataset whose folders' times never rest that long keeps its
  warning, but that run starts no notice for it and doesn't remove it. So touching that overlaps every
  `warn`, or every `remove`, still keeps data. And a job whose new file no listing shows leaves the
  warning standing, so its dataset can go once that file has gone.
- Loose files don't wait for their folder to rest, since datasets may be coming and going beside them.
  A new loose file could then be missed, if it's replaced or renamed during each of nine listings of
  its folder, and none shows it.
- A hidden file can't always be told from a deleted one. One that's missed for a keep period starts
  again if a scan then finds all quiet in the dataset where it was last seen, and directly in the
  folders above that. So data can get younger if it's moved to another dataset, or its own is renamed,
  and it's then hidden there from every scan. And a deleted file's record stays for as long as no scan
  finds those places quiet.
- Files that are open for writing are noticed only on a local disk.
- Once `remove` has scanned, it relies on timestamps to see a write. It can miss one that moves none,
  as through a memory mapping on tmpfs, if the file is closed before its turn comes.
- The data of each new or touched file is read, which may move its atime. Its holes are read too if
  the disk can't tell where they are, or if an earlier version recorded it and its size is the same.
- If such a recorded file has a 4 KiB block of zeros, or ends in a shorter one, the first copy to
  replace it counts as new work and not toward a sweep. Ages aren't affected.
- Data that's over 4 EiB into a file can't be read. Each scan reports it, and it holds its dataset.
- Warned data that comes under an exemption and leaves again, all between two scans, keeps its warning.
- A removal that's under way doesn't stop for a new file in an exempt folder, though that file stays.
  What it's just then removing still goes if it's moved into one: an empty folder, or a file that has
  had its last check.
- Earlier versions can't open a ledger that this one has saved.
- A sweep of access times alone is reported only if it's a plain `touch -a`, and nothing has read the
  files since, not even a dry run. One that gives a time, as `touch -a -d` does, isn't. Nor is one of
  files whose path, mode, owner or group has also changed since the last scan.
- A read still passes for `touch -a` if it comes in the same tick as a change that the next scan can't
  see, such as a rename that's undone, or a new ACL.
- Paths of over 4 KB are slow. A chain of 3,000 folders with a file in each took 150 s to remove.
- It trusts a clock that jumps forward, so such a jump cuts a notice short.
- The ledger is held in memory. A million small files on four cores took 870 MiB, 3 to 11 s to scan
  and 30 to 60 s to remove (slow/large.py). For far more, keep a ledger for each project.
