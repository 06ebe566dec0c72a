# purge

A supercomputer's scratch disk fills up, so its support staff delete old data from time to time.
Going by timestamps works badly. Some projects `touch` all their files every week to keep them, and
an archive that was unpacked this morning can look decades old.

`purge` is a Linux program that goes by when a file's contents really changed. It warns the owners
of old data, removes that data once they have had time to act, and tells staff who is refreshing
timestamps without doing any work.

## How it works

A **scan** goes through the scratch folder and hashes the contents of each file that is new or may
have changed. The program writes down what it found in its **ledger**, which it keeps in a **state
folder** outside scratch. It knows a file by its inode number and its **birth time**, which is when
the disk says that it was created. So it still knows the file after a rename.

A file's **age** counts from the scan that first saw its present contents. Touching or renaming the
file doesn't change that, and everything is new at the first scan. A file has **expired** once its
age reaches the **keep period**.

Files stay or go in groups, called **datasets**. A dataset is a folder at a chosen **depth**, with
all that is below it. At depth 2, `astro/run1` is one. Files that lie higher up, such as
`astro/notes`, are **loose files**, and those of each folder form a dataset with a name like
`astro/.`, or just `.` at the top. A dataset has expired when all of its files have, so one file
that changes keeps the rest.

Each owner of expired data gets a **warning list**, which names their files. Writing it gives those
files a **warning**, and starts their **notice period**. The date when that ends is the
**deadline**. A dataset whose deadline has passed is **due**, and only then can it be removed. If
someone does real work in it first, its warning is **withdrawn**, and it has to expire and be warned
of again.

When most of a dataset's files get new timestamps and no new contents, the program calls that a
**sweep**. Touching makes nothing younger, and staff see the sweep in the report.

## A first run

Build the program with Stet. You also need `cc` and glibc 2.28 or later.

    stet build -o purge

That also writes the folder purge.foreign, which has to stay beside the program. It holds code that
will run as root, so let nobody else write to it.

This example counts in seconds. Paste each block in turn, in the same folder. Your paths, times and
user id will differ from those shown. First make some data, start a ledger with `init`, and scan.

```sh
mkdir -p demo/scratch/astro/run1 demo/scratch/bio/unpacked
echo results > demo/scratch/astro/run1/data
./purge -s demo/state init demo/scratch --keep 5s --notice 2s --depth 2
./purge -s demo/state scan demo/scratch
```
```text
scanned 1 file in 1 dataset
```

Let the keep period pass. One user then touches their old file, and another unpacks a new one that
claims to be from 1985. `warn` scans again, and writes the lists. Only the touched file is on one.

```sh
sleep 5
touch demo/scratch/astro/run1/data
touch -d 1985-01-01 demo/scratch/bio/unpacked/data
./purge -s demo/state warn demo/scratch
cat demo/state/warnings/$(id -u).txt
```
```text
scanned 2 files in 2 datasets
1 dataset is on the warning lists
These files of yours in /srv/demo/scratch are going to be removed.
Nothing in their datasets has changed its contents for 5s.
Touching or renaming them won't keep them. Copy what you need to other storage.

astro/run1 goes on or after 2027-01-09T12:00:07Z
  astro/run1/data
```

`report` shows where each dataset stands, and points out the sweep.

```sh
./purge -s demo/state report
```
```text
/srv/demo/scratch at 2027-01-09T12:00:05Z
keep 5s, notice 2s, depth 2

DATASET       FILES  SIZE  LAST CHANGE           STATUS
astro/run1        1   8 B  2027-01-09T12:00:00Z  warned, goes 2027-01-09T12:00:07Z
bio/unpacked      1   0 B  2027-01-09T12:00:05Z  expires 2027-01-09T12:00:10Z

Sweeps of timestamp changes with no work behind them:
DATASET     SWEEPS  FIRST                 LAST                  FILES IN THE LAST
astro/run1       1  2027-01-09T12:00:05Z  2027-01-09T12:00:05Z  1 touched, 0 copied, 0 new or changed
```

Once the notice period has passed, `remove` scans once more and removes what is due. The file from
1985 stays.

```sh
sleep 2
./purge -s demo/state remove demo/scratch
```
```text
scanned 2 files in 2 datasets
removed astro/run1 (1 file, 8 B)
```

## Running it at a site

Run the program as root, with terms such as `--keep 60d --notice 14d`. You might run `warn` every
night and `remove` every week. Getting the lists to their owners is up to you. Every command takes
the state folder first, as in `purge -s STATE scan SCRATCH`.

| Command | What it does |
|-|-|
| `init SCRATCH --keep T --notice T --depth N` | Starts a ledger on those terms. |
| `scan SCRATCH` | Records what has appeared, changed or only been touched. |
| `warn SCRATCH` | Scans, writes each owner's list as warnings/UID.txt in the state folder, and starts the notices. |
| `remove SCRATCH` | Scans, and removes the datasets that are due. With `--dry-run`, it only names them. |
| `report [DATASET]` | Prints the datasets and the sweeps, or the record of each file in one dataset. |

The exit code is 0 if all went well. It is 1 if something couldn't be examined or removed and the
rest was done, and 2 if the command was refused or failed.

### While people are working

Users can go on working during a scan, so the scan also judges how sure it is of each dataset. It
watches each folder's **ctime**, the timestamp that the kernel moves at every change and nobody can
set.

- A dataset is **held** if the scan couldn't examine some part of it, or saw a name in it change. It
  doesn't count as expired, and it loses its warning.
- It is **not at rest** if its names stayed the same but its folders' ctimes kept moving. That may
  be a sweep, or a job whose new file the scan keeps missing. Its warnings and their dates stand,
  but that run starts no notice in it and doesn't remove it.
- Otherwise it is **at rest**.

A file that is renamed while a scan runs can be **hidden** from that scan. So the ledger remembers a
missing file for a while, and it has its old age if it comes back.

A scan can take hours, so `remove` doesn't rely on it alone. It makes a **recheck** of each dataset
when its turn comes, and a **last check** of each file just before that goes. If either finds a
change, it keeps what is left of the dataset and says so.

### Warning one owner

`warn SCRATCH --owner UID` writes just that owner's list, and starts just their notice. It leaves
the other lists alone. A dataset that also has other people's files stays until they too have been
warned, and goes when the last notice ends.

### Exempting a folder

`exempt SCRATCH FOLDER --until WHEN --reason TEXT` grants an **exemption**, which keeps each dataset
that has a file in or below FOLDER, and withdraws its warning. FOLDER is a path below SCRATCH, such
as `astro/run1`. WHEN is a time as `report` prints it, or a date, which means 23:59:59 UTC that day.
`exemptions` lists them, with what each covered at the latest scan, and `unexempt FOLDER` ends one
and takes it off that list.

Exempt data goes on aging, but however its exemption ends, its owners are warned afresh. An
exemption belongs to the folder's name, so `warn` points out one that covers no files, as after a
rename.

### Changing the terms, and mending mistakes

`set-policy --keep T --notice T --depth N` changes the terms. Ages stay as they are, and all
warnings are withdrawn. A shorter notice still waits for the last deadline that was given. If that
deadline was a mistake, as after typing `1400d` for `14d`, add `--take-back-deadlines` to forget
them all.

If a run's clock was ahead, later runs are refused, since the ledger is then in the future. Make
sure that the clock is right, and run `reset-clock`. It withdraws all warnings, and moves the
ledger's future dates to the present.

## What is proved, and what is only tested

Stet's compiler proves claims about the code for every input. `stet prove` checks them, and
`stet test --scripts` runs the tests. The rule numbers below are those in NOTES.md.

The proofs start from what a scan reports and from the ledger in memory. Reading the command line,
walking the folders, reading and hashing files, and saving and loading the ledger are only tested.
So it isn't proved that a scan finds every file, reports each place that it missed, or tells a
change of names from moving ctimes. The same goes for the recheck.

### Ages (rules 1 and 2)

It is proved that a scan never changes the age of a file that it recognizes with the same hash,
whatever its name, times and owner. Any other file that it reads is no older than the end of that
scan. A file that is found but can't be read keeps its age. A missing file is remembered for the
keep period, and after that by any scan from which it may only be hidden. Nothing else changes an
age, except that `reset-clock` moves future dates to the present.

It is also proved how a file is recognized: by its inode number and birth time. If the disk or the
ledger has no birth time for it, it is enough that no scan missed it, that its ctime hasn't moved,
or that it is back in a folder that no scan has listed without it. None of those counts for a file
that was born after its recorded ctime.

Finding a file's birth time and its folder is only tested. So is telling whether a file is missing,
unreadable or perhaps hidden.

### Which datasets go (rules 3 and 5)

It is proved that after a scan each dataset has just the files that were found in it, and is held,
not at rest or at rest just as the scan reported. Files are removed only from a dataset that is at
rest. Each of its files had expired when it was warned of, a full notice period ago, so each has had
both periods since it was first seen. A dry run removes no dataset, and doesn't save the ledger.

The recheck and the last check are made on every removal. It is proved that no file goes unless the
recheck found the same files as the scan did, and both checks matched the ledger. It isn't proved
that they notice every change. That they look in the right folders, and never leave the scratch
folder, is only tested.

It is proved that the scan before a removal is told to read each due file again, and that afterward
the ledger drops just the files that it is told were removed. That the scan does read them, and that
the ledger is told the truth when a removal stops partway, are only tested.

### Warnings and deadlines (rules 4, 10, 11 and 13)

It is proved that only `warn` starts a notice, and only after it has durably saved the file's name
on its owner's list. That run doesn't then replace or remove the list. The notice counts from after
the save, and ends no sooner than the date that was worked out for the list. Before any list is
written, a ledger is saved that is bound by those dates, so they stand even if the `warn` fails or
is killed.

It is proved that warning anyone withdraws no notice and ends none sooner, beyond what its scan
does. The date for a list is no sooner than any deadline that stands in that dataset. `warn --owner`
saves or removes no list but that owner's. It starts the notice for each of their files in the
listed datasets that are at rest, and for nobody else's. In a dataset that is not at rest, `warn`
starts no notice and gives no new date, and each file whose notice is running stays on its owner's
list.

It is proved that a scan gives no new warning, and changes no warning's date. A file loses its
warning if its contents or owner change, if its dataset hasn't expired or is held, or if an
exemption withdraws it. Otherwise a file that stays in its dataset keeps its warning. One that joins
a dataset can bring a warning only from a dataset that it has left.

It is proved that a change of terms withdraws all warnings, and so does `reset-clock` if the clock
has gone back. No new notice ends before a deadline that was given earlier, with two exceptions.
`set-policy` forgets every deadline if it is asked to take them back, and then withdraws every
warning and changes no age. And `reset-clock` brings forward a deadline that is further off than the
longest notice that was given.

How the lists are worded, and whose list has which file name, are only tested. So is that a list
shows nobody else's files, leaves off the unwarned files of a dataset that is not at rest, and is
removed when it would be empty. That a moved file does bring its warning, and that a hard link made
along with the move gets none, are only tested too.

### Exemptions (rules 7 to 9)

It is proved that a removal never begins on a dataset in which the scan found a file in an exempt
folder, and that no file goes which the recheck found in one. Granting an exemption withdraws the
warnings of just the datasets that the ledger has under that folder, and remembers their deadlines.
A scan leaves no warning under a folder that has been exempt at any time since the scan before, and
no notice starts on a dataset while it is exempt. So data that a scan found under an exemption gets
a full notice after its end.

It is proved that granting or ending an exemption changes no age, no terms and no other exemption,
and that no other command changes one. `exempt` saves only an exemption that is in force, and prints
nothing until it has.

That a file stays if it is moved in after the recheck, that empty exempt folders stay, and that a
list or a dry run names nothing exempt are only tested. So are the other refusals of `exempt`, and
what it prints.

### How the rest is tested

Most tests run on a simulated disk. In the largest, random users write, unpack, copy, touch, link,
rename, give away and lock files, while staff change the terms, grant exemptions and warn owners one
by one. What goes, the lists and the report all have to match a slow, plain model of the spec. That
runs on disks with birth times for all files, for some and for none, though exemptions and single
owners only on the first.

Other tests have a user, a running job or a sweep act at each step of a scan or a removal (rules 3,
12 and 13). Others kill the program, cut the power, fail the disk, damage the ledger or run two
commands at once (rule 6). Finding sweeps, hashing sparse files, and opening the ledgers of earlier
versions are only tested as well.

The scripts in test/ try the built program on a real ext4 disk. It hasn't been run on Lustre, GPFS
or NFS.

### What is trusted

src/probe.c is about 100 lines of C. It asks for two things that Stet can't: the birth time of a
link, a pipe, a socket or a device (`statx`), and where a sparse file has holes, which are stretches
with no data (`lseek`). It only reads, follows no link, and answers only if the path still leads to
the file that the scan found.

Nothing is proved about it, and only the scripts test it. It runs in the program's own process with
no sandbox, since the sandbox would keep root out of other people's folders. So the limits in
package.stet don't bind it, and every proof assumes that it leaves the program's memory alone. The
disk is trusted too: what it calls a hole is taken for zeros without being read.

## Limits

### Data can go when its owner might not expect it

- Writing the same bytes over a file isn't a change. So unpacking an archive again with a tool that
  writes in place, such as `python3 -m tarfile -e`, doesn't keep a warned dataset. Nor does a new
  empty folder.
- An exemption doesn't keep what its symbolic links point to, and nothing points such a link out.
- Warned data that comes under an exemption and leaves again, all between two scans, keeps its
  warning. `exempt` doesn't scan, so run `scan` after it to settle this for what is there by then.
- A removal that is under way doesn't stop for a new file, even in an exempt folder, though that
  file stays. What it is just then removing still goes if it is moved into an exempt folder: an
  empty folder, or a file that has had its last check.
- A job whose new file no listing ever shows leaves the warning standing, so its dataset can go once
  that file has gone.
- Loose files don't wait for their folder to rest, since datasets may be coming and going beside
  them. It is enough that nine listings of the folder in a row agree. A new loose file could then be
  missed, if it is replaced or renamed during each of them, and none shows it.
- Once `remove` has scanned, it relies on timestamps to see a write. It can miss one that moves
  none, as through a memory mapping on tmpfs, if the file is closed before its turn comes.
- The program trusts a clock that jumps forward, so such a jump cuts a notice short.
- `reset-clock` trusts the clock too, and doesn't ask or say what it did. If the clock is behind, it
  dates files from before they were first seen, so they expire early once the clock is right.
  Nothing undoes that.

### Users can still keep old data

- A copy is a new file. If it replaces the original, the report counts it toward a sweep. If it has
  a new name, as after `cp -r run0 run1; rm -r run0`, the report shows nothing.
- A hard link in another dataset needs a notice of its own. So `cp -al` to a new name once in each
  notice period puts off the removal for good. The data keeps its age, but no sweep is reported.
- Touching that overlaps every `warn`, or every `remove`, keeps a dataset from ever being at rest.
- A hidden file can't always be told from a deleted one. One that is missed for a keep period starts
  again if a scan then finds nothing changing where it was last seen. So data can get younger if it
  is moved to another dataset, or its own is renamed, and it is then hidden there from every scan.
  On the other hand, a deleted file's record stays for as long as that place is busy at every scan.

### The report and the output can mislead

- Sweeps stay with a dataset's name. After a rename, the report blames whatever has the old name.
- A sweep of access times alone is reported only if it is a plain `touch -a`, and nothing has read
  the files since, not even a dry run. One that gives a time, as `touch -a -d` does, isn't. Nor is
  one of files whose path, mode, owner or group has also changed since the last scan.
- A read passes for `touch -a` if it comes in the same tick of the clock as a change that the next
  scan can't see, such as a rename that is undone, or a new ACL.
- A dry run makes no recheck. So it names a dataset that has a file open for writing, which `remove`
  keeps.
- If `remove` can't write its output, as on a full disk, it still removes all that is due. It then
  exits with 101, and leaves no record of what went.

### What it needs of the disk

- Inode numbers have to be stable. If they all change, as after a restore, all files start again.
- On a disk with no birth times, a file that is deleted and made again, with the same inode number
  and bytes, passes for the old one unless a scan saw that it was gone. It then has the old one's
  age and warning, and can go at once. And one that a scan missed starts again if it was also
  touched or renamed, unless it stayed in its folder and that has a birth time.
- The disk has to move a folder's ctime and report it promptly, by a clock that agrees with this
  machine's. If a folder has just changed, the scan waits for that clock to tick: 20 ms, or 2 s if
  it counts whole seconds, up to eight times.
- Files that are open for writing are noticed only on a local disk.
- The data of each new or touched file is read, which may move its access time. Its holes are read
  too if the disk can't tell where they are.
- Data that is over 4 EiB into a file can't be read. Each scan reports it, and its dataset is held.

### Time and memory

The state folder is locked while a command changes it, so one slow dataset delays everyone's purge.

- The ledger is kept in memory. A million small files on four cores took 880 MiB, 3 to 11 s to scan
  and 30 to 60 s to remove (slow/large.py). For far more, keep a ledger for each project.
- In a very deep tree, a scan's memory grows with the square of the depth. A chain of 10,000 folders
  took 400 MiB, and one of 20,000 took 1.4 GiB. Paths of over 4 KB are also slow: a chain of 3,000
  folders with a file in each took 150 s to remove.
- If a file with many hard links was touched in the 2 s before `remove` read it, it is read again
  for each name. That took over two minutes for 200 MiB and 1,000 links, and otherwise takes under a
  second. This is a known bug.
- A scan waits for a user's write lease (`F_SETLEASE`) on a file that it has to read. Each can take
  45 s, or whatever the kernel's lease-break-time is.

### Ledgers from earlier versions

This version opens their ledgers with every age and warning, but they can't open one that it has
saved. src/older_ledgers.stet says what each lacks. Users notice that most in those from before
src/probe.c:

- A link, a pipe, a socket or a device has no birth time on record until a scan finds it again.
  Until then it is judged as on a disk with none.
- A regular file is read with its holes for as long as its size stays the same. If it has a 4 KiB
  block of zeros, or ends in a shorter one, the first copy to replace it counts as new work and not
  toward a sweep.

## Working on it

SPEC.md is the owner's brief, and NOTES.md has the finer rules. In src/, start with commands.stet,
which has each command. scanner.stet makes the scan, ledger.stet takes it in, and removal.stet is
the only code that changes the scratch folder. A module's own tests are beside it. The tests of
whole commands are in src/scenes/, with a file for each topic, and in src/overlap.tests.
