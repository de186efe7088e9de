#!/usr/bin/env python3
"""Kills real updates as they commit, and runs real readers and writers side by side."""
import os
import random
import subprocess
import threading
import time

import roads

rng = random.Random(2)
streets = roads.region(100, rng)
roads.run("build", "db", "-", input=roads.map_text(streets))
queries = roads.pairs(streets, 3, 10, rng)


def stored_times():
    answers = roads.run("routes", "db", "-", input=roads.queries_text(queries)).splitlines()
    return [None if answer == "no route" else int(answer.split()[0]) for answer in answers]


def identity(path):
    try:
        stat = os.stat(path)
        return stat.st_ino, stat.st_mtime_ns
    except FileNotFoundError:
        return None


# Each update is killed just after it touches one of the files, so that every stage is tried.
for watched in ["db/redo.new", "db/redo", "db/pages"] * 5:
    changes = roads.retimed(streets, rng.sample(list(streets), 2000), rng)
    with open("changes", "w") as file:
        file.write(roads.changes_text(changes))
    before = identity(watched)
    update = subprocess.Popen([roads.PROGRAM, "update", "db", "changes"], stdout=subprocess.DEVNULL)
    while update.poll() is None and identity(watched) in (before, None):
        pass
    update.kill()
    was_acknowledged = update.wait() == 0
    print(watched, update.returncode, sorted(os.listdir("db")))

    assert roads.run("check", "db") == "ok\n"
    if was_acknowledged or stored_times() != roads.least_times(streets, queries):
        streets.update(changes)
    roads.expect_quickest(streets, queries)

# Three couriers ask without a pause, while three writers each change their own streets.
roads.run("build", "line", "-", input="".join(f"s{i} j{i} -> j{i + 1} 0\n" for i in range(600)))
is_finished, failures = threading.Event(), []


def write(first):
    # An update adds a second to each of 200 streets, so a whole number of them adds a multiple of 200.
    for seconds in range(1, 11):
        roads.run("update", "line", "-", input="".join(f"s{i} {seconds}\n" for i in range(first, 600, 3)))


def ask():
    command = [roads.PROGRAM, "routes", "line", "-"]
    with subprocess.Popen(command, stdin=subprocess.PIPE, stdout=subprocess.PIPE, text=True) as courier:
        latest, is_last, deadline = 0, False, time.monotonic() + 120
        while not is_last:
            assert time.monotonic() < deadline, "the writers were kept waiting"
            is_last = is_finished.is_set()
            print("j0 j600", file=courier.stdin, flush=True)
            seconds = int(courier.stdout.readline().split()[0])
            assert seconds % 200 == 0 and seconds >= latest, (latest, seconds)
            latest = seconds
        assert latest == 6000, latest


threading.excepthook = failures.append
couriers = [threading.Thread(target=ask) for _ in range(3)]
writers = [threading.Thread(target=write, args=(first,)) for first in range(3)]
for thread in couriers + writers:
    thread.start()
for thread in writers:
    thread.join()
is_finished.set()
for thread in couriers:
    thread.join()
assert not failures, failures
assert roads.run("check", "line") == "ok\n"
