#!/usr/bin/env python3
"""Whatever its kind, a file that's made again is new, and nothing else makes it younger."""
import os
import shutil
import stat
import subprocess
import time

from helpers import listed_files, purge, skip

KINDS = {
    "file": lambda path: os.mknod(path, stat.S_IFREG | 0o600),
    "link": lambda path: os.symlink("../nowhere", path),
    "link-to-a-folder": lambda path: os.symlink("/", path),
    "pipe": os.mkfifo,
    "socket": lambda path: os.mknod(path, stat.S_IFSOCK | 0o600),
    "device": lambda path: os.mknod(path, stat.S_IFCHR | 0o600, os.makedev(1, 3)),
}
try:
    KINDS["device"]("device")
except PermissionError:
    del KINDS["device"]

if subprocess.check_output(["stat", "-c", "%W", "."]).strip() == b"0":
    skip("this disk has no birth times")

# The scratch folder is named through a link, and neither it nor its files have names in UTF-8.
NAME = os.fsdecode(b"x\xff")
os.mkdir(NAME)
os.symlink(NAME, "scratch")

# Each kind has a dataset for each fate. On ext4, a file that's made again usually gets the old one's
# inode number.
STAYS_OLD = ["renamed", "touched", "travels", "travels-with-its-folder"]
BECOMES_NEW = ["remade", "remade-with-its-folder", "remade-after-a-scan"]


def dataset(kind, fate):
    return f"scratch/{kind}.{fate}"


def file(kind, fate):
    return f"{dataset(kind, fate)}/sub/{NAME}"


def build(kind, fate):
    os.mkdir(dataset(kind, fate), 0o700)
    os.mkdir(f"{dataset(kind, fate)}/sub")
    KINDS[kind](file(kind, fate))
    if os.getuid() == 0:
        os.chown(dataset(kind, fate), 1001, 1001)  # Root has to see into people's private folders.


def touch(path):
    os.utime(path, follow_symlinks=False)


def check_warn_lists_just(fates):
    expected = sorted(f"{kind}.{fate}" for kind in KINDS for fate in fates)
    assert f"\n{len(expected)} datasets are on the warning lists" in purge("warn scratch")
    listed = sorted(path.split("/")[0] for path in listed_files())
    assert listed == expected, listed


for kind in KINDS:
    for fate in STAYS_OLD + BECOMES_NEW:
        build(kind, fate)
purge("init scratch --keep 3s --notice 1s --depth 1")
purge("scan scratch")
time.sleep(3)

# These are missing from one scan, and are back for the warning.
for kind in KINDS:
    os.rename(file(kind, "travels"), f"{kind}.away")
    os.rename(dataset(kind, "travels-with-its-folder"), f"{kind}.folder")
    os.remove(file(kind, "remade-after-a-scan"))
purge("scan scratch")
for kind, make in KINDS.items():
    for path in [f"{kind}.away", f"{kind}.folder/sub/{NAME}", f"{kind}.folder/sub"]:
        touch(path)
    os.rename(f"{kind}.away", f"{dataset(kind, 'travels')}/back")
    os.rename(f"{kind}.folder", dataset(kind, "travels-with-its-folder"))
    make(file(kind, "remade-after-a-scan"))
check_warn_lists_just(STAYS_OLD + ["remade", "remade-with-its-folder"])

# These happen once the notice has ended, with no scan in between.
time.sleep(1)
for kind, make in KINDS.items():
    os.remove(file(kind, "remade"))
    make(file(kind, "remade"))
    shutil.rmtree(dataset(kind, "remade-with-its-folder"))
    build(kind, "remade-with-its-folder")
    os.rename(file(kind, "renamed"), f"{dataset(kind, 'renamed')}/sub/other")
    touch(file(kind, "touched"))
printed = purge("remove scratch").splitlines()
assert len(printed) == 1 + len(KINDS) * len(STAYS_OLD), printed
left = sorted(os.listdir("scratch"))
assert left == sorted(f"{kind}.{fate}" for kind in KINDS for fate in BECOMES_NEW), left

# The new files expire in their turn, though one is moved out for a scan and then put back.
time.sleep(3)
for kind in KINDS:
    os.rename(file(kind, "remade-with-its-folder"), f"{kind}.away")
purge("scan scratch")
for kind in KINDS:
    os.rename(f"{kind}.away", file(kind, "remade-with-its-folder"))
check_warn_lists_just(BECOMES_NEW)
