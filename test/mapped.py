#!/usr/bin/env python3
"""A write through a memory mapping keeps a dataset, though it may move no timestamp."""
import mmap
import os
import time

from helpers import purge

os.makedirs("scratch/run")
purge("init scratch --keep 1s --notice 1s --depth 1")
with open("scratch/run/grid", "w+b") as file:
    file.truncate(4096)
    with mmap.mmap(file.fileno(), 0) as grid:
        grid[0] = 1
        purge("scan scratch")
        time.sleep(2.1)
        assert "1 dataset is on the warning lists" in purge("warn scratch")
        grid[0] = 2  # The page is already dirty, so the kernel doesn't notice.

time.sleep(1)
assert purge("remove scratch") == "scanned 1 file in 1 dataset\n"
