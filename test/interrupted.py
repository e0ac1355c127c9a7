#!/usr/bin/env python3
"""Kills the built program after each rename on a real disk, and checks the files by inode."""
import os
import shutil

from program import is_killed_after_rename, run

APPLY = ["apply", "m", "c.csv", "--date", "2020-01-05"]
NEW_ITEM = {1: 2, 2: 1, 3: 4, 4: 5, 5: 3, 6: 7, 7: 8}  # a swap, a cycle of three and a chain

# Three of the 17 files are hard links whose goals they already have, and two cycles take one more.
FILE_RENAMES = 16
# A save is a rename too: the history's comes first, and the table's and the history's come last.
ALL_RENAMES = 1 + FILE_RENAMES + 2


def inodes():
    return {entry.name: entry.inode() for entry in os.scandir(b"m/files")}


def make_collection():
    """Returns each file's inode by its name, as they are now and as they should become."""
    shutil.rmtree("m", ignore_errors=True)
    os.makedirs("m/files")
    new_names = {}

    def path_of(item, suffix):
        name = b"1985.12.%d%s" % (item, suffix)
        new_names[name] = b"1985.12.%d%s" % (NEW_ITEM[item], suffix)
        return b"m/files/" + name

    for item in NEW_ITEM:
        open(path_of(item, b"a.jpg"), "w").close()
    for suffix in (" théière".encode(), " théière".encode("latin-1"), b" two\nlines"):
        open(path_of(1, suffix), "w").close()
    os.mkfifo(path_of(2, b".pipe"))
    os.symlink("/nowhere", path_of(2, b".link"))
    for item in (1, 2, 3, 6, 7):
        os.link(b"m/files/1985.12.1a.jpg", path_of(item, b".tif"))

    original = inodes()
    return original, {new_names[name]: inode for name, inode in original.items()}


with open("c.csv", "w") as sheet:
    sheet.write("former,new\n")
    sheet.writelines(f"1985.12.{former},1985.12.{new}\n" for former, new in NEW_ITEM.items())

for count in range(1, ALL_RENAMES + 1):
    original, renumbered = make_collection()
    assert is_killed_after_rename(count, *APPLY), count

    # The kill came where it was meant to.
    assert (inodes() == original) == (count == 1), count
    assert (inodes() == renumbered) == (count > FILE_RENAMES), count
    assert ("is unfinished, with" in run("status", "m").stdout) == (count < ALL_RENAMES), count

    if count < ALL_RENAMES:
        run("reverse", "m")
        assert inodes() == original, count
        assert is_killed_after_rename(count, *APPLY), count

    for _ in range(2):
        run(*APPLY)
        assert inodes() == renumbered, count
    assert run("lookup", "m", "1985.12.5a", "2020-01-04").stdout == "1985.12.3a\n"

original, renumbered = make_collection()
assert not is_killed_after_rename(ALL_RENAMES + 1, *APPLY), "there are more renames to interrupt"
assert inodes() == renumbered
