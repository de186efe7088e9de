#!/usr/bin/env python3
"""Signed times on a large map, against a twin store that's given the plain times they work out to.

The argument is the map's width in junctions.
"""
import random
import subprocess
import sys

import roads

rng = random.Random(5)
streets = roads.region(int(sys.argv[1]) if len(sys.argv) > 1 else 200, rng)
names = list(streets)
trips = roads.queries_text(roads.pairs(streets, 3, 100, rng))
for store in ("db", "twin"):
    roads.run("build", store, "-", input=roads.map_text(streets))


def report(count):
    """Gives `count` lines to each store. Many name a street that an earlier line did."""
    signed, plain = [], []
    for name in rng.choices(names, k=count):
        start, end, times = streets[name]
        delays = [rng.randint(-each, 60) for each in times]
        times = tuple(each + delay for each, delay in zip(times, delays))
        streets[name] = (start, end, times)
        signed.append(f"{name} {' '.join(f'{delay:+}' for delay in delays)}\n")
        plain.append(f"{name} {roads.spell(times)}\n")

    ours = roads.timed(f"{count:,} signed", "update", "db", "-", input="".join(signed))
    assert ours == roads.timed(f"{count:,} plain", "update", "twin", "-", input="".join(plain))
    assert roads.run("routes", "db", "-", input=trips) == roads.run("routes", "twin", "-", input=trips)


for count in (1, 1000, 2 * len(names)):
    report(count)

up, down = ("".join(f"{name} {sign}999000000\n" for name in names) for sign in "+-")
before = open("db/pages", "rb").read()
summary = roads.timed("there and back", "update", "db", "-", input=up + down)
assert summary == "0 shortcuts recomputed, 0 with a new time, 0 pages written\n"

done = subprocess.run([roads.PROGRAM, "update", "db", "-"], input=f"{up}{up}canal 5", capture_output=True, text=True)
assert done.returncode == 2 and f"line {len(names) + 1}: " in done.stderr and names[0] in done.stderr, done.stderr
assert open("db/pages", "rb").read() == before

for store in ("db", "twin"):
    roads.run("close", store, "-", input="".join(f"works {name}\n" for name in names[::10]))
report(len(names))
assert roads.run("reopen", "db", "works") == roads.run("reopen", "twin", "works")
roads.expect_quickest(streets, roads.pairs(streets, 3, 100, rng))
assert roads.run("check", "db") == "ok\n"
