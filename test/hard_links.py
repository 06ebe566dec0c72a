#!/usr/bin/env python3
"""A file that's linked into many datasets is read once when they all go, and not once for each."""
import os
import time

from helpers import bytes_read, purge

SIZE = 4 << 20
DATASETS = 20

with open("reference", "wb") as file:
    file.write(b"x" * SIZE)
for run in range(DATASETS):
    os.makedirs(f"scratch/run{run}")
    os.link("reference", f"scratch/run{run}/reference")

purge("init scratch --keep 1s --notice 1s --depth 1")
purge("scan scratch")
time.sleep(2.1)  # Long enough for the stamp to settle, too.
purge("warn scratch")
time.sleep(1)

before = bytes_read()
purge("remove scratch")
times_read = (bytes_read() - before) // SIZE
assert os.listdir("scratch") == []
assert times_read == 1, f"it was read {times_read} times"
