#!/usr/bin/env python3
"""A file that's linked into many datasets is read once when they all go, and not once for each."""
import os
import subprocess
import time

SIZE = 4 << 20
DATASETS = 20


def purge(command):
    arguments = [os.environ["PROGRAM"], "--state", "state", *command.split()]
    subprocess.run(arguments, check=True, stdout=subprocess.DEVNULL)


def bytes_read():
    """By this process, and by its children that have ended."""
    with open("/proc/self/io") as counts:
        return int(counts.readline().removeprefix("rchar:"))


if not os.path.exists("/proc/self/io"):
    with open(os.environ["SKIP_FILE"], "w") as reason:
        reason.write("this kernel doesn't count reads")
    raise SystemExit

with open("reference", "wb") as file:
    file.write(b"x" * SIZE)
for run in range(DATASETS):
    os.makedirs(f"scratch/run{run}")
    os.link("reference", f"scratch/run{run}/reference")

purge("init scratch --keep 1s --notice 1s --depth 1")
purge("scan scratch")
time.sleep(2.1)  # Long enough for the stamp to settle, too.
purge("warn scratch")
time.sleep(1)

before = bytes_read()
purge("remove scratch")
times_read = (bytes_read() - before) // SIZE
assert os.listdir("scratch") == []
assert times_read == 1, f"it was read {times_read} times"
