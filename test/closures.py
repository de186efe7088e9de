#!/usr/bin/env python3
"""Closures on a large map: they outlast reports, small changes stay small, and the store stops growing.

The argument is the map's width in junctions.
"""
import os
import random
import sys

import roads

rng = random.Random(4)
streets = roads.region(int(sys.argv[1]) if len(sys.argv) > 1 else 200, rng)
names, closures = list(streets), {}
trips = roads.pairs(streets, 3, 100, rng)
for store in ("db", "never"):
    roads.run("build", store, "-", input=roads.map_text(streets))


def some_streets(count):
    """Returns a closure, which leads from a street to None for all of it, or else to one direction."""
    return {name: rng.choice([None, 0, 1]) if len(streets[name][2]) == 2 else None for name in rng.sample(names, count)}


def text_of(given):
    return "".join(
        f"{closure} {name}\n" if way is None else f"{closure} {name} {streets[name][way]}\n"
        for closure in sorted(given)
        for name, way in sorted(given[closure].items())
    )


def close(label, given):
    closures.update(given)
    assert roads.timed(label, "close", "db", "-", input=text_of(given)).startswith(f"{len(closures):,} closure")


def reopen(label, lifted):
    for closure in lifted:
        del closures[closure]
    assert roads.timed(label, "reopen", "db", *lifted).startswith(f"{len(closures):,} closure")


def report(chosen):
    """Gives both stores new times, and returns how many more pages the one with closures wrote."""
    changes = roads.retimed(streets, chosen, rng)
    streets.update(changes)
    ours, theirs = (
        roads.timed(f"{len(changes):,} changed in {store}", "update", store, "-", input=roads.changes_text(changes))
        for store in ("db", "never")
    )
    return int(ours.split()[-3].replace(",", "")) - int(theirs.split()[-3].replace(",", ""))


def expect_in_force():
    met = dict(streets)
    for closure in closures.values():
        for name, way in closure.items():
            start, end, times = met[name]
            met[name] = (start, end, tuple(None if way in (None, i) else each for i, each in enumerate(times)))
    roads.expect_quickest(met, trips)
    assert roads.timed("closures", "closures", "db") == text_of(closures)
    assert roads.timed("check", "check", "db") == "ok\n"


close("5,000 closures", {f"works-{i}": some_streets(2) for i in range(5000)})
for _ in range(5):
    report(rng.sample(names, 5000))
expect_in_force()

# Each day has a closure with a new name, which lasts a week.
sizes = []
for day in range(365):
    close(f"close day {day}", {f"day-{day}": some_streets(20)})
    if day >= 7:
        reopen(f"reopen day {day - 7}", [f"day-{day - 7}"])
    sizes.append(os.path.getsize("db/pages") // 4096)
print("pages, month by month:", sizes[::30])
assert sizes[-1] <= sizes[180] + 4, sizes

close("close every street", {"curfew": some_streets(len(names))})
close("close one", {"fair": {names[0]: None}})
assert report(names[:1]) <= 10
reopen("reopen one", ["fair"])
report(names)
expect_in_force()

reopen("reopen all", list(closures))
expect_in_force()
ours, theirs = (roads.run("routes", store, "-", input=roads.queries_text(trips)) for store in ("db", "never"))
assert ours == theirs
