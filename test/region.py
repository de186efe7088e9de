#!/usr/bin/env python3
"""Compares routes on a large map with Dijkstra's, before and after updates, and times each command.

The argument is the map's width in junctions.
"""
import random
import sys

import roads

rng = random.Random(1)
streets = roads.region(int(sys.argv[1]) if len(sys.argv) > 1 else 250, rng)
names = list(streets)
print(roads.timed("build", "build", "db", "-", input=roads.map_text(streets)), end="")
roads.expect_quickest(streets, roads.pairs(streets, 3, 100, rng))
roads.timed("1,000 routes", "routes", "db", "-", input=roads.queries_text(roads.pairs(streets, 100, 10, rng)))

for count in (1, 1000, len(names)):
    changes = roads.retimed(streets, rng.sample(names, count), rng)
    print(roads.timed(f"{count:,} changed", "update", "db", "-", input=roads.changes_text(changes)), end="")
    streets.update(changes)
    roads.expect_quickest(streets, roads.pairs(streets, 3, 100, rng))

assert roads.timed("check", "check", "db") == "ok\n"
