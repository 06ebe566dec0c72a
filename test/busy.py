#!/usr/bin/env python3
"""Runs the commands on a real disk while jobs make, delete and rename things."""
import contextlib
import itertools
import os
import shutil
import threading
import time

from helpers import purge


def write(path):
    os.makedirs(os.path.dirname(path), exist_ok=True)
    with open(path, "w") as file:
        file.write(path)


def fill(folder):
    """Makes enough files that a job gets several turns while they're walked."""
    os.makedirs(folder)
    for number in range(20_000):
        os.mknod(f"{folder}/{number}")


@contextlib.contextmanager
def running(step):
    """Calls step(1), step(2) and so on, until the block ends."""
    stop = threading.Event()

    def job():
        for number in itertools.count(2):
            if stop.wait(0.005):
                return
            step(number)

    step(1)
    thread = threading.Thread(target=job)
    thread.start()
    try:
        yield
    finally:
        stop.set()
        thread.join()


def start(depth):
    """Starts a ledger, and waits until all that's there has expired."""
    purge(f"init scratch --keep 1s --notice 1ms --depth {depth}")
    purge("scan scratch")
    time.sleep(1)


def removed():
    lines = purge("remove scratch").splitlines()
    return [line.split()[1] for line in lines if line.startswith("removed ")]


def logs_beside_a_deep_tree():
    fill("scratch/proj/a" + "/d" * 70)
    write("scratch/proj/b/x")
    start(depth=2)
    purge("warn scratch")
    with running(lambda number: write(f"scratch/proj/log{number}")):
        purge("scan scratch")
        assert removed() == ["proj/a", "proj/b"]


def check_job_keeps_its_input(folder, step):
    fill(folder)
    write("scratch/quiet/x")
    start(depth=1)
    with running(step):
        for expected in [["quiet"]] + [[]] * 9:
            assert f"\n{len(expected)} dataset" in purge("warn scratch")
            assert removed() == expected
    assert len(os.listdir(folder)) >= 20_000


def a_new_folder_for_each_checkpoint():
    def step(number):
        write(f"scratch/run/step{number}/state")
        shutil.rmtree(f"scratch/run/step{number - 1}", ignore_errors=True)

    check_job_keeps_its_input("scratch/run/input", step)


def two_folders_by_turns():
    def step(number):
        folders = ["ckpt", "restart"]
        write(f"scratch/run/{folders[number % 2]}/state")
        if number > 1:
            os.remove(f"scratch/run/{folders[1 - number % 2]}/state")

    check_job_keeps_its_input("scratch/run/input", step)


def checkpoints_among_loose_files():
    def step(number):
        write(f"scratch/state{number}")
        if number > 1:
            os.remove(f"scratch/state{number - 1}")

    check_job_keeps_its_input("scratch", step)


def new_datasets_beside_loose_files():
    fill("scratch/proj")
    start(depth=2)
    with running(lambda number: write(f"scratch/proj/run{number}/state")):
        purge("warn scratch")
        assert removed() == ["proj/."]


def check_renaming_keeps_dates(rename):
    fill("scratch/a")
    write("scratch/run0/data0")
    start(depth=1)
    dates = purge("report run0").split()[-5:-3]
    with running(rename):
        for _ in range(4):
            purge("scan scratch")
            time.sleep(1)
    purge("scan scratch")
    [folder] = set(os.listdir("scratch")) - {"a"}
    assert purge(f"report {folder}").split()[-5:-3] == dates


def a_folder_renamed_again_and_again():
    check_renaming_keeps_dates(lambda n: os.rename(f"scratch/run{n - 1}", f"scratch/run{n}"))


def a_file_renamed_again_and_again():
    check_renaming_keeps_dates(
        lambda n: os.rename(f"scratch/run0/data{n - 1}", f"scratch/run0/data{n}")
    )


for case in [
    logs_beside_a_deep_tree,
    a_new_folder_for_each_checkpoint,
    two_folders_by_turns,
    checkpoints_among_loose_files,
    new_datasets_beside_loose_files,
    a_folder_renamed_again_and_again,
    a_file_renamed_again_and_again,
]:
    os.mkdir(case.__name__)
    with contextlib.chdir(case.__name__):
        case()
