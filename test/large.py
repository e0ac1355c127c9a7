#!/usr/bin/env python3
"""Renumbers 6,000 files among 60,000, with one chain through 3,000 corrections."""
import os

from program import run

ACCESSIONS = 10
ITEMS = 3000


for accession in range(ACCESSIONS):
    os.makedirs(f"m/{accession}")
    for item in range(ITEMS):
        for part in "ab":
            open(f"m/{accession}/1985.{accession}.{item}{part}.jpg", "w").close()

with open("c.csv", "w") as sheet:
    sheet.write("former,new\n")
    sheet.writelines(f"1985.0.{item},1985.0.{item + 1}\n" for item in range(ITEMS))

before = [os.stat(f"m/0/1985.0.{item}b.jpg").st_ino for item in range(ITEMS)]
assert len(run("plan", "m", "c.csv").stdout.splitlines()) == 5 * ITEMS
run("apply", "m", "c.csv", "--date", "2020-01-05")
assert [os.stat(f"m/0/1985.0.{item + 1}b.jpg").st_ino for item in range(ITEMS)] == before
assert len(open("m/former-numbers.csv").readlines()) == 1 + 3 * ITEMS
assert run("lookup", "m", "1985.0.2999a", "2020-01-04").stdout == "1985.0.3000a\n"
assert run("lookup", "m", "1985.0", "2020-01-04").stdout == "1985.0\n"
assert run("lookup", "m", "1985.0.2999a", "2019").stdout == "1985.0.3000a\n"
assert run("lookup", "m", "1985.0", "2020").stdout == "1985.0\n"
assert run("status", "m").stdout.endswith("no job is unfinished\n")


def seconds_to_look_up(number, date="2020-01-04"):
    before = os.times().children_user
    run("lookup", "hoard", number, date)
    return os.times().children_user - before


# A set with many departed parts takes about as long as one part, since both read the history.
os.mkdir("hoard")
with open("c.csv", "w") as sheet:
    sheet.write("former,new\n")
    sheet.writelines(f"1985.1.{item},1986.1.{item}\n" for item in range(60_000))

run("apply", "hoard", "c.csv", "--date", "2020-01-05", "--without-files")
one_part, whole_set = seconds_to_look_up("1985.1.7"), seconds_to_look_up("1985.1")
assert whole_set < 1 + 10 * one_part, (one_part, whole_set)

# A year costs a few days' lookups, and not 366.
whole_year = seconds_to_look_up("1985.1", "2020")
assert whole_year < 1 + 20 * whole_set, (whole_set, whole_year)

# One cycle through 3,000 folders, each with a numbered file in it.
for item in range(ITEMS):
    os.makedirs(f"shelves/1985.0.{item}/photos")
    open(f"shelves/1985.0.{item}/photos/1985.0.{item}.jpg", "w").close()


def inode_of(item):
    return os.stat(f"shelves/1985.0.{item}/photos/1985.0.{item}.jpg").st_ino


with open("c.csv", "w") as sheet:
    sheet.write("former,new\n")
    sheet.writelines(f"1985.0.{item},1985.0.{(item + 1) % ITEMS}\n" for item in range(ITEMS))

before = [inode_of(item) for item in range(ITEMS)]
run("apply", "shelves", "c.csv", "--folders", "--date", "2020-01-05")
assert [inode_of((item + 1) % ITEMS) for item in range(ITEMS)] == before
