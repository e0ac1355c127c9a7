#!/usr/bin/env python3
"""Restores an interrupted job's files and folders from a backup, on a real disk."""
import itertools
import json
import os
import re
import shutil
import subprocess
import sys

from program import is_killed_after_rename, run

APPLY = ["apply", "m", "c.csv", "--folders", "--date", "2020-01-05"]
RECOVERIES = [["finish", "m"], ["reverse", "m"], APPLY]
HISTORY = "m/.renumber.json"
SWAP = ["85.1", "85.2"]
ENDINGS = ["/IMG.jpg", ".jpg"]  # of a folder's number, and of a file's


def make_collection(paths):
    """Each file holds its first path, and they all have one time."""
    shutil.rmtree("m", ignore_errors=True)
    for path in paths:
        os.makedirs(os.path.dirname(f"m/{path}"), exist_ok=True)
        with open(f"m/{path}", "w") as file:
            file.write(path)
        os.utime(f"m/{path}", (1_500_000_000, 1_500_000_000))


def contents():
    """Returns what each file holds, by its path."""
    paths = [f"{folder}/{name}" for folder, _, names in os.walk("m") for name in names]
    return {path: open(path).read() for path in paths}


def restore(names):
    subprocess.run(["tar", "--sort=name", "-C", "m", "-cf", "backup.tar", *names], check=True)
    subprocess.run(["rm", "-r", *names], cwd="m", check=True)
    subprocess.run(["tar", "-C", "m", "-xf", "backup.tar"], check=True)


def expect_stop(command, case):
    before = contents()
    result = run(*command, check=False)
    assert result.returncode == 3 and contents() == before, (case, command, result)


def inodes_of(names):
    return [os.lstat(f"m/{name}").st_ino for name in names]


def pretend_inodes_were(new_by_old):
    """A test can't choose a copy's inode, so this changes the job's record of the original's."""
    text = open(HISTORY).read()
    with open(HISTORY, "w") as history:
        history.write(re.sub(r'(?<="inode":)\d+', lambda old: new_by_old[old[0]], text))
    for name in job_names():
        if name.startswith(".renumber-"):
            os.rename(f"m/{name}", f"m/.renumber-{new_by_old[name.split('-')[1]]}")


def job_names():
    return sorted(set(os.listdir("m")) - {".renumber.json", "former-numbers.csv"})


def job_contents():
    return {path: text for path, text in contents().items() if path.split("/")[1] in job_names()}


def interrupt(numbers, ending, count):
    """Kills a cycle through these numbers after `count` renames, of which the first is a save."""
    with open("c.csv", "w") as sheet:
        sheet.write("former,new\n")
        sheet.writelines(f"{a},{b}\n" for a, b in zip(numbers, numbers[1:] + numbers[:1]))
    make_collection([number + ending for number in numbers])
    assert is_killed_after_rename(count, *APPLY)


def save_as_earlier_versions_did():
    job = json.load(open(HISTORY))["open"]
    moves = [{key: move[key] for key in ("rename", "size", "modified")} for move in job["moves"]]
    with open(HISTORY, "w") as history:
        json.dump({"finished": [], "open": {"job": job["job"], "moves": moves}}, history)


if subprocess.check_output(["stat", "--format=%W", "."]).strip() in (b"0", b"?"):
    with open(os.environ["SKIP_FILE"], "w") as reason:
        reason.write("this disk keeps no creation times, so a copy can pass for its original")
    sys.exit()

# On ext4, the two copies get each other's inodes.
for ending in ENDINGS:
    interrupt(SWAP, ending, 4)
    restore(job_names())
    for command in RECOVERIES:
        expect_stop(command, ending)

# Each job stops at each of its renames: the save, one for each name, and one for the cycle.
STOPS = [
    (numbers, ending, count)
    for numbers in (SWAP, SWAP + ["85.3"])
    for ending in ENDINGS
    for count in range(1, len(numbers) + 3)
]

# Whatever is restored, and whichever of the freed inodes each copy gets, no copy is renamed.
for numbers, ending, count in STOPS:
    for size in range(1, len(numbers) + 1):
        for order in itertools.permutations(range(size)):
            case = (numbers, ending, count, order)
            interrupt(numbers, ending, count)
            names = job_names()
            originals = inodes_of(names)
            restore(names[:size])
            copies = inodes_of([names[at] for at in order] + names[size:])
            pretend_inodes_were({str(old): str(new) for old, new in zip(originals, copies)})

            assert run("status", "m").stdout.count("is missing") == size, case
            for command in RECOVERIES + [["finish", "m", "--accept-edited"]]:
                expect_stop(command, case)

            if size == len(numbers):
                before = job_contents()
                result = run("finish", "m", "--accept-edited", "--skip-missing", check=False)
                assert result.returncode == 0 and job_contents() == before, (case, result)
                assert result.stderr.count("skipped the") == size, (case, result)

# An original is never taken for a copy, whatever was done to it in place.
for (numbers, ending, count), command, is_old in itertools.product(
    STOPS, ("finish", "reverse"), (False, True)
):
    case = (numbers, ending, count, command, is_old)
    interrupt(numbers, ending, count)
    if is_old:
        save_as_earlier_versions_did()
    for path, text in job_contents().items():
        is_in_folder = path.endswith("/IMG.jpg")
        with open(f"{path}.new" if is_in_folder else path, "w") as file:
            file.write(f"{text} edited")
        if is_in_folder:
            os.replace(f"{path}.new", path)
    for name in job_names():
        os.chmod(f"m/{name}", 0o700)

    waivers = [] if ending == "/IMG.jpg" else ["--accept-edited"]
    result = run(command, "m", *waivers, check=False)
    assert result.returncode == 0 and result.stderr == "", (case, result)
    goals = numbers[1:] + numbers[:1] if command == "finish" else numbers
    expected = {f"m/{b}{ending}": f"{a}{ending} edited" for a, b in zip(numbers, goals)}
    assert job_contents() == expected, case
