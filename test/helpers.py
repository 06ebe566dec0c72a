"""What the Python scripts share. Each starts in an empty folder, with the program in $PROGRAM."""
import os
import pathlib
import subprocess


def purge(command):
    """Runs a command that has to succeed, and returns what it printed."""
    arguments = [os.environ["PROGRAM"], "--state", "state", *command.split()]
    return subprocess.run(arguments, check=True, stdout=subprocess.PIPE, text=True).stdout


def warning_list():
    return pathlib.Path(f"state/warnings/{os.getuid()}.txt").read_text()


def listed_files():
    return {line[2:] for line in warning_list().splitlines() if line.startswith("  ")}


def skip(reason):
    pathlib.Path(os.environ["SKIP_FILE"]).write_text(reason)
    raise SystemExit


def bytes_read():
    """By this process, and by its children that have ended."""
    if not os.path.exists("/proc/self/io"):
        skip("this kernel doesn't count reads")
    with open("/proc/self/io") as counts:
        return int(counts.readline().removeprefix("rchar:"))
