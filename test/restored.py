#!/usr/bin/env python3
"""Restores an interrupted job's files and folders from a backup, on a real disk."""
import os
import shutil
import subprocess
import sys

from killing import is_killed_after_rename

PROGRAM = os.environ["PROGRAM"]
APPLY = ["apply", "m", "c.csv", "--folders", "--date", "2020-01-05"]
HISTORY = "m/.renumber.json"


def run(*arguments):
    return subprocess.run([PROGRAM, *arguments], capture_output=True, text=True)


def make_collection(paths):
    """Each file holds its first path, and they all have one time."""
    shutil.rmtree("m", ignore_errors=True)
    for path in paths:
        os.makedirs(os.path.dirname(f"m/{path}"), exist_ok=True)
        with open(f"m/{path}", "w") as file:
            file.write(path)
        os.utime(f"m/{path}", (1_500_000_000, 1_500_000_000))


def contents():
    """Returns what each file holds, by its path."""
    paths = [f"{folder}/{name}" for folder, _, names in os.walk("m") for name in names]
    return {path: open(path).read() for path in paths}


def restore(names):
    subprocess.run(["tar", "--sort=name", "-C", "m", "-cf", "backup.tar", *names], check=True)
    subprocess.run(["rm", "-r", *names], cwd="m", check=True)
    subprocess.run(["tar", "-C", "m", "-xf", "backup.tar"], check=True)


def expect_stop(command, case):
    before = contents()
    result = run(*command)
    assert result.returncode == 3 and contents() == before, (case, command, result)


with open("c.csv", "w") as sheet:
    sheet.write("former,new\n85.1,85.2\n85.2,85.1\n")

if subprocess.check_output(["stat", "--format=%W", "c.csv"]).strip() in (b"0", b"?"):
    with open(os.environ["SKIP_FILE"], "w") as reason:
        reason.write("this disk keeps no creation times, so a copy can pass for its original")
    sys.exit()

# On ext4, the two copies get each other's inodes.
for paths in (["85.1/IMG.jpg", "85.2/IMG.jpg"], ["85.1.jpg", "85.2.jpg"]):
    make_collection(paths)
    assert is_killed_after_rename(4, *APPLY)  # The first is the history's save.
    restore([path.split("/")[0] for path in paths])
    for command in (["finish", "m"], ["reverse", "m"], APPLY):
        expect_stop(command, paths)
