#!/usr/bin/env python3
"""Kills a job with folders after each rename on a real disk, and checks the whole tree by inode."""
import os
import shutil

from program import is_killed_after_rename, run

APPLY = ["apply", "m", "c.csv", "--folders", "--date", "2020-01-05"]
NEW_NUMBER = {b"85.1": b"85.2", b"85.2": b"85.1", b"85.3": b"85.4", b"85.4": b"85.5"}

# A path that ends in a slash is a folder's. In 85.2, a file swaps names with an empty folder.
PATHS = [
    b"85.1/85.1/85.1.jpg",
    b"85.1/85.1/85.2.jpg",
    b"85.1/85.2/deed",
    b"85.1/.old/85.1/85.1.jpg",
    b"85.2/85.1",
    b"85.2/85.2/",
    b"loans/85.3 th\xe9i\xe8re/85.3.pdf",
    b"loans/85.4 th\xe9i\xe8re/",
]

# Eleven names change, four cycles take one more rename each, and there are three saves.
ALL_RENAMES = 11 + 4 + 3


def tree(renumbered=False):
    """Returns each inode's folder, also as an inode, and its name now or after the job."""
    places = {}
    for folder, folders, files in os.walk(b"m"):
        for name in set(folders + files) - {b".renumber.json", b"former-numbers.csv"}:
            inode = os.lstat(folder + b"/" + name).st_ino
            if renumbered and b"/." not in folder:
                name = NEW_NUMBER.get(name[:4], name[:4]) + name[4:]
            places[inode] = (os.stat(folder).st_ino, name)
    return places


def make_collection():
    shutil.rmtree("m", ignore_errors=True)
    for path in PATHS:
        os.makedirs(os.path.dirname(b"m/" + path), exist_ok=True)
        if not path.endswith(b"/"):
            open(b"m/" + path, "w").close()
    return tree(), tree(renumbered=True)


with open("c.csv", "wb") as sheet:
    sheet.write(b"former,new\n")
    sheet.writelines(b"%s,%s\n" % row for row in NEW_NUMBER.items())

for count in range(1, ALL_RENAMES):
    original, renumbered = make_collection()
    assert is_killed_after_rename(count, *APPLY), count
    assert run("status", "m").stdout.endswith(" of 11 files renamed\n"), count
    run("reverse", "m")
    assert tree() == original, count

    # A reversal that's cut short can be turned around too.
    for back in (0, 1, 2):
        original, renumbered = make_collection()
        assert is_killed_after_rename(count, *APPLY), count
        if 0 < back < count:
            assert is_killed_after_rename(back, "reverse", "m"), (count, back)
        run("finish", "m")
        assert tree() == renumbered, (count, back)

original, renumbered = make_collection()
assert not is_killed_after_rename(ALL_RENAMES + 1, *APPLY), "there are more renames to interrupt"
assert tree() == renumbered
