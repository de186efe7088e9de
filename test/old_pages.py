#!/usr/bin/env python3
"""Puts back each page that an update changed, in turn. No answer may be wrong."""
import random
import subprocess

import roads

PAGE = 4096
REFUSAL = "shortcuts: the store can't be used: its shortcuts don't agree with its streets\n"
rng = random.Random(3)


def pages_of(store):
    with open(f"{store}/pages", "rb") as file:
        return list(iter(lambda: file.read(PAGE), b""))


def put(store, number, page):
    with open(f"{store}/pages", "r+b") as file:
        file.seek(number * PAGE)
        file.write(page)


def attempt(*args, input=""):
    done = subprocess.run([roads.PROGRAM, *args], input=input, capture_output=True, text=True)
    return done.returncode, done.stdout, done.stderr


# The smaller store's ledger is all in its root, and the larger one's has sheets.
for side, count in ((40, 200), (200, 20)):
    store, streets = f"db{side}", roads.region(side, rng)
    roads.run("build", store, "-", input=roads.map_text(streets))
    before = pages_of(store)
    assert (len(before) > 1000) == (side == 200)

    changes = roads.retimed(streets, rng.sample(list(streets), count), rng)
    roads.run("update", store, "-", input=roads.changes_text(changes))
    streets.update(changes)
    trips = roads.pairs(streets, 5, 20, rng)
    right = roads.run("routes", store, "-", input=roads.queries_text(trips))
    assert [roads.drive(streets, *each) for each in zip(trips, right.splitlines())] == roads.least_times(streets, trips)

    for number, (old, new) in enumerate(zip(before, pages_of(store))):
        if old == new:
            continue
        put(store, number, old)
        code, answers, message = attempt("routes", store, "-", input=roads.queries_text(trips))
        if code == 0:
            assert answers == right, number
        else:
            assert (code, message) == (3, REFUSAL) and right.startswith(answers), number
        assert attempt("check", store) == (3, "", REFUSAL), number
        put(store, number, new)
