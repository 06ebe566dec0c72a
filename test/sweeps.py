#!/usr/bin/env python3
"""A read that follows a rename or a chmod at once leaves the same times as touch -a does."""
import os
import pathlib
import subprocess
import time

from helpers import purge


def report_after_scan():
    purge("scan scratch")
    time.sleep(0.1)
    return purge("report")


for folder in ["in", "work", "done"]:
    os.makedirs(f"scratch/a/{folder}")
for number in range(20):
    pathlib.Path(f"scratch/a/in/{number}").write_text(f"input {number}")
purge("init scratch --keep 60d --notice 14d --depth 1")
report_after_scan()

for number in range(20):
    os.rename(f"scratch/a/in/{number}", f"scratch/a/work/{number}")
time.sleep(0.1)
for number in range(20):
    pathlib.Path(f"scratch/a/work/{number}").read_text()
    os.rename(f"scratch/a/work/{number}", f"scratch/a/done/{number}")
assert report_after_scan().endswith("No sweeps of timestamp changes.\n")

done = list(pathlib.Path("scratch/a/done").iterdir())
for path in done:
    path.chmod(0o400)
    path.read_text()
assert report_after_scan().endswith("No sweeps of timestamp changes.\n")

subprocess.run(["touch", "-a", *done], check=True)
assert report_after_scan().endswith("20 touched, 0 copied, 0 new or changed\n")
