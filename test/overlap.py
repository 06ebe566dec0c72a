#!/usr/bin/env python3
"""Runs the commands on a real disk while a sweep goes through a warned dataset's 500 folders."""
import contextlib
import os
import pathlib
import signal
import subprocess
import time

from helpers import purge, warning_list

SWEEPS = ["touch", "chmod g+r", f"chgrp {os.getgid()}"]


@contextlib.contextmanager
def sweeping(command):
    arguments = ["find", "scratch/big", "-exec", *command.split(), "{}", ";"]
    find = subprocess.Popen(arguments, start_new_session=True)
    try:
        time.sleep(1)
        yield
    finally:
        os.killpg(find.pid, signal.SIGKILL)
        find.wait()


def status():
    return purge("report").splitlines()[4].split("Z  ")[1]


for folder in range(500):
    os.makedirs(f"scratch/big/d{folder}")
    for file in range(10):
        pathlib.Path(f"scratch/big/d{folder}/{file}").write_text("old")
purge("init scratch --keep 1ms --notice 1h --depth 1")
purge("scan scratch")
purge("warn scratch")
purge("warn scratch")  # The first list's date is from just before the notice began.
warned, listed = status(), warning_list()
assert warned.startswith("warned, goes ")

for sweep in SWEEPS:
    with sweeping(sweep):
        purge("scan scratch")
        assert status() == warned, status()
        assert purge("warn scratch").endswith("\n1 dataset is on the warning lists\n")
        assert (status(), warning_list()) == (warned, listed)
    purge("warn scratch")
    assert (status(), warning_list()) == (warned, listed)

purge("set-policy --keep 1ms --notice 1ms --depth 1 --take-back-deadlines")
purge("warn scratch")

# On a busy machine the sweep may stall for long enough that remove finds the dataset at rest. So
# this one makes no files, and commands.tests checks just when a dataset is kept.
with sweeping("touch -c"):
    purge("warn scratch")
    assert status() == "due"
    purge("remove scratch")
time.sleep(0.1)
purge("remove scratch")
assert not any(files for _, _, files in os.walk("scratch"))
