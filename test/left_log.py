#!/usr/bin/env python3
"""After an update that got no further than its log, routes takes about as long as usual.

The argument is the map's width in junctions.
"""
import os
import random
import resource
import subprocess
import sys

import roads

rng = random.Random(4)
side = int(sys.argv[1]) if sys.argv[1:] else 300
streets = roads.region(side, rng)
roads.run("build", "db", "-", input=roads.map_text(streets))
trips = roads.pairs(streets, 4, 500, rng)


def ask_all(routes):
    """Asks a line at a time. Returns the times, and the seconds of CPU that `routes` took."""

    def spent():
        with open(f"/proc/{routes.pid}/stat") as file:
            return sum(map(int, file.read().rpartition(")")[2].split()[11:13])) / os.sysconf("SC_CLK_TCK")

    before, times = spent(), []
    for trip in trips:
        times.append(roads.drive(streets, trip, roads.ask(routes, *trip).rstrip("\n")))
    return times, spent() - before


def limit_writes():
    size = os.path.getsize("db/pages") * 3 // 4
    resource.setrlimit(resource.RLIMIT_FSIZE, (size, size))


with roads.open_routes("db") as opened:
    _, usual = ask_all(opened)

    # The log fits within the limit, but the last pages can't be written.
    changes = roads.retimed(streets, rng.sample(list(streets), 20 * side), rng)
    command = [roads.PROGRAM, "update", "db", "-"]
    subprocess.run(command, input=roads.changes_text(changes), text=True, check=True, preexec_fn=limit_writes)
    assert os.path.getsize("db/redo") > 4 << 20
    streets.update(changes)
    right = roads.least_times(streets, trips)

    with roads.open_routes("db") as new:
        for routes in (opened, new):
            times, seconds = ask_all(routes)
            print(f"{seconds:.2f} s with a log, and {usual:.2f} s without")
            assert times == right and seconds < 3 * usual + 0.3
