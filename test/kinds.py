#!/usr/bin/env python3
"""Whatever its kind, a file that's made again is new, and nothing else makes it younger."""
import os
import stat
import subprocess
import time

from helpers import purge, skip

KINDS = {
    "file": lambda path: os.mknod(path, stat.S_IFREG | 0o600),
    "link": lambda path: os.symlink("../nowhere", path),
    "link-to-a-folder": lambda path: os.symlink("/", path),
    "pipe": os.mkfifo,
    "socket": lambda path: os.mknod(path, stat.S_IFSOCK | 0o600),
    "device": lambda path: os.mknod(path, stat.S_IFCHR | 0o600, os.makedev(1, 3)),
}
try:
    KINDS["device"]("device")
except PermissionError:
    del KINDS["device"]

if subprocess.check_output(["stat", "-c", "%W", "."]).strip() == b"0":
    skip("this disk has no birth times")

# The scratch folder is named through a link, and neither it nor its files have names in UTF-8.
NAME = os.fsdecode(b"x\xff")
os.mkdir(NAME)
os.symlink(NAME, "scratch")
for kind, make in KINDS.items():
    for fate in ["remade", "renamed", "touched", "travels"]:
        folder = f"scratch/{kind}.{fate}"
        os.mkdir(folder, 0o700)
        make(f"{folder}/{NAME}")
        if os.getuid() == 0:
            os.chown(folder, 1001, 1001)  # Root has to see into other people's private folders.

purge("init scratch --keep 3s --notice 1s --depth 1")
purge("scan scratch")
time.sleep(3)
for kind in KINDS:
    os.rename(f"scratch/{kind}.travels/{NAME}", kind + ".away")
purge("scan scratch")
for kind in KINDS:
    os.utime(kind + ".away", follow_symlinks=False)
    os.rename(kind + ".away", f"scratch/{kind}.travels/back")
assert f"\n{4 * len(KINDS)} datasets are on the warning lists" in purge("warn scratch")

time.sleep(1)
for kind, make in KINDS.items():
    os.remove(f"scratch/{kind}.remade/{NAME}")
    make(f"scratch/{kind}.remade/{NAME}")  # On ext4, it usually gets the old one's inode number.
    os.rename(f"scratch/{kind}.renamed/{NAME}", f"scratch/{kind}.renamed/other")
    os.utime(f"scratch/{kind}.touched/{NAME}", follow_symlinks=False)
purge("remove scratch")
left = sorted(os.listdir("scratch"))
assert left == sorted(f"{kind}.remade" for kind in KINDS), left
