#!/usr/bin/env python3
"""Times each command of $PROGRAM on a million files. Run it in an empty folder."""
import os
import subprocess
import time

FILES = 1_000_000
PATHS = [f"scratch/project{n // 10_000}/run{n // 1000}/output-{n}.dat" for n in range(FILES)]


def purge(command):
    started = time.monotonic()
    arguments = [os.environ["PROGRAM"], "--state", "state", *command.split()]
    process = subprocess.Popen(arguments, stdout=subprocess.PIPE, text=True)
    output = process.stdout.read()
    _, status, usage = os.wait4(process.pid, 0)
    assert status == 0
    print(f"{command}: {time.monotonic() - started:.1f} s, {usage.ru_maxrss // 1024} MiB", flush=True)
    return output


for path in PATHS[::1000]:
    os.makedirs(os.path.dirname(path))
for path in PATHS:
    with open(path, "w") as file:
        file.truncate(1000)

time.sleep(2.1)
purge("init scratch --keep 1s --notice 1s --depth 2")
assert purge("scan scratch").startswith(f"scanned {FILES:,} files")
purge("scan scratch")
for owner, count in [(os.getuid() + 1, "0"), (os.getuid(), "1,000")]:
    line = f"\n{count} datasets are on the warning list of {owner}\n"
    assert purge(f"warn scratch --owner {owner}").endswith(line)
purge("warn scratch")
for path in PATHS:
    os.utime(path)
purge("scan scratch")
assert purge("report").count("1000 touched") == FILES // 1000
purge("exempt scratch project0 --until 2099-06-30 --reason paper")
assert "(10,000 files" in purge("exemptions")
assert purge("warn scratch").endswith("10 expired datasets are exempt\n")
assert purge("report").count("exempt until") == 10
purge("remove scratch")
assert sum(len(files) for _, _, files in os.walk("scratch")) == 10_000
purge("unexempt project0")
purge("warn scratch")
time.sleep(1)
purge("remove scratch")
assert not any(files for _, _, files in os.walk("scratch"))
