# purge

Expires scratch data on Linux by when its contents really changed. It keeps its own ledger of when
each file first appeared and when its SHA-256 last changed, and follows files by inode number and
birth time. So `touch` and `mv` buy no time, and a file that was unpacked today is new, even if it
says 1985. A dataset goes only when all of its files have expired and its warning has stood for the
full notice period.

## Running it

    stet build -o purge

This demo counts in seconds. A site would say something like `--keep 60d --notice 14d`.

    mkdir -p demo/scratch/astro/touched demo/scratch/bio/unpacked
    echo old > demo/scratch/astro/touched/data
    ./purge -s demo/state init demo/scratch --keep 5s --notice 2s --depth 2
    ./purge -s demo/state scan demo/scratch
    sleep 5
    touch demo/scratch/astro/touched/data
    touch -d 1985-01-01 demo/scratch/bio/unpacked/data
    ./purge -s demo/state warn demo/scratch      # writes demo/state/warnings/UID.txt
    ./purge -s demo/state report                 # points out the sweep in astro/touched
    sleep 2
    ./purge -s demo/state remove demo/scratch    # removes astro/touched, and keeps bio/unpacked

| Command | What it does |
|-|-|
| `init SCRATCH --keep T --notice T --depth N` | Starts a ledger. Each folder N levels down is a dataset. |
| `scan SCRATCH` | Records what has appeared, changed or only been touched. |
| `warn SCRATCH` | Scans, and writes each owner's warning list. The notice runs from then. |
| `remove SCRATCH [--dry-run]` | Scans, and removes the datasets whose notice has ended. |
| `report [DATASET]` | Prints the datasets and the sweeps, or the record of each file in a dataset. |
| `set-policy --keep T --notice T --depth N` | Changes the terms. Ages stay, and warnings are withdrawn. |
| `reset-clock` | Recovers from a run whose clock was ahead. |

Run it as root, with the state folder (`-s`) outside scratch: say `warn` nightly and `remove` weekly.
Getting the lists to their owners is up to you. It exits with 1 if something couldn't be examined or
removed and the rest was done, and with 2 if the command was refused or failed.

## What's proved

- A scan never changes the age of a file that it recognizes with the same digest, whatever its name
  and times. Any other file is no older than that scan. Reading and hashing files is only tested.
- Removal begins only on a dataset that the ledger shows as fully examined, and each of whose files
  had expired when it was warned of, a full notice period ago. So each has had both periods since it
  was first seen. Grouping files, and carrying warnings from scan to scan, are only tested.
- `warn` starts no notice if saving a list failed. What the lists say is only tested.
- A dry run removes no dataset, and doesn't save the ledger.

Each file is checked against the ledger again, at run time, just before it goes.

The rest is only tested: against a model of the spec, under simulated crashes and power cuts, with a
user who writes or plants a link before each step of a removal, and on ext4. It hasn't been run on
Lustre, GPFS or NFS.

## Limits

- Inode numbers have to be stable. If they all change, as after a restore, all files start again.
- Where there's no birth time (symbolic links, pipes, and all files on some disks), a file that's
  deleted and made again between two scans, with the same inode number and bytes, passes for the old
  one. And one that a scan missed starts again if it was also touched or renamed.
- Files that are open for writing are noticed only on a local disk.
- Each new or touched file is read in full, even the holes of a sparse one. That may move its atime.
- It trusts a clock that jumps forward.
- The ledger is held in memory. A million small files on four cores took 800 MiB, 5 to 10 s to scan
  and about 50 s to remove (slow/large.py). For far more, keep a ledger for each project.
