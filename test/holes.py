#!/usr/bin/env python3
"""Wherever the holes are, a scan reads just the data, and only new contents restart an age."""
import ctypes
import os
import random
import time

from helpers import bytes_read, listed_files, purge, skip

BLOCK = 4096
FILES = 60
rng = random.Random(1)


def allocate(file, at, size, punch):
    libc = ctypes.CDLL(None)
    return libc.fallocate(file, 3 if punch else 0, ctypes.c_long(at), ctypes.c_long(size)) == 0


def draw_offset(size):
    """Often at the edge of a block, or of the file."""
    at = rng.choice([0, size, rng.randrange(size), rng.randrange(size) // BLOCK * BLOCK])
    return max(0, min(size - 1, at + rng.choice([-1, 0, 1])))


def rearrange(file, size, marks):
    """Punches, fills and reserves stretches of zeros."""
    edges = [-1, *sorted(marks), size]
    for before, end in zip(edges, edges[1:]):
        start = before + 1
        how = rng.choice(["punch", "fill", "reserve"])
        if start < end and how == "fill":
            os.pwrite(file, bytes(min(end - start, 100 * BLOCK)), start)
        elif start < end:
            assert allocate(file, start, end - start, punch=how == "punch")


def change_a_byte(file, size, marks):
    os.pwrite(file, b"y", rng.choice([draw_offset(size), *marks]))


def move_a_byte(file, size, marks):
    at = min(marks)
    places = [at + step for step in [1, BLOCK, 64 * BLOCK, -BLOCK, -1]]
    to = rng.choice([place for place in places if 0 <= place < size and place not in marks])
    os.pwrite(file, b"\0", at)
    os.pwrite(file, b"x", to)


def change_the_length(file, size, _):
    os.ftruncate(file, size + rng.choice([-1, 1, BLOCK]))


with open("trial", "wb") as trial:
    trial.truncate(BLOCK)
    if not allocate(trial.fileno(), 0, BLOCK, punch=True):
        skip("this disk has no holes")

files = {}
for name in map(str, range(FILES)):
    os.makedirs(f"scratch/{name}")
    file = os.open(f"scratch/{name}/data", os.O_CREAT | os.O_RDWR)
    size = rng.randrange(100, 2000) * BLOCK + rng.choice([0, 1, BLOCK - 1])
    marks = {draw_offset(size) for _ in range(rng.randint(1, 6))}
    os.ftruncate(file, size)
    for at in marks:
        os.pwrite(file, b"x", at)
    files[name] = (file, size, marks)

purge("init scratch --keep 1s --notice 1h --depth 1")
before = bytes_read()
purge("scan scratch")
read = bytes_read() - before
held = sum(os.fstat(file).st_blocks * 512 for file, _, _ in files.values())
assert read <= held + (1 << 20), f"it read {read} bytes, of files that hold {held}"

time.sleep(1)
unchanged = set()
for name, (file, size, marks) in files.items():
    rearrange(file, size, marks)
    change = rng.choice([None, None, change_a_byte, move_a_byte, change_the_length])
    if change:
        change(file, size, marks)
    else:
        unchanged.add(f"{name}/data")

purge("warn scratch")
listed = listed_files()
assert listed == unchanged, sorted(listed ^ unchanged)
