#!/usr/bin/env python3
"""Kills real updates as they commit, and runs real readers and writers side by side."""
import itertools
import os
import random
import subprocess
import threading
import time

import roads

rng = random.Random(2)
streets = roads.region(100, rng)
roads.run("build", "db", "-", input=roads.map_text(streets))
queries = roads.pairs(streets, 3, 10, rng)
permissions = itertools.cycle([(0o644, 0o077), (0o600, 0o022)])  # The pages' mode, and the umask.


def stored_times():
    answers = roads.run("routes", "db", "-", input=roads.queries_text(queries)).splitlines()
    return [None if answer == "no route" else int(answer.split()[0]) for answer in answers]


def identity(path, least_size=0):
    try:
        stat = os.stat(path)
        return (stat.st_ino, stat.st_mtime_ns) if stat.st_size >= least_size else None
    except FileNotFoundError:
        return None


def kill_update(store, watched, least_size=0):
    """Kills an update just after it touches a file, and returns whether it had finished."""
    before = identity(watched)
    left = {path: identity(path) for path in (f"{store}/redo", f"{store}/redo.new")}
    mode, umask = next(permissions)
    os.chmod(f"{store}/pages", mode)
    update = subprocess.Popen([roads.PROGRAM, "update", store, "changes"], stdout=subprocess.DEVNULL, umask=umask)
    while update.poll() is None and identity(watched, least_size) in (before, None):
        pass
    update.kill()
    update.wait()
    print(watched, update.returncode, sorted(os.listdir(store)))
    for path, earlier in left.items():
        if identity(path, least_size=1) not in (None, earlier):
            assert os.stat(path).st_mode & 0o777 == mode, path
    assert roads.run("check", store) == "ok\n"
    return update.returncode == 0


# Each update is killed just after it touches one of the files, so that every stage is tried.
for watched in ["db/redo.new", "db/redo", "db/pages"] * 5:
    changes = roads.retimed(streets, rng.sample(list(streets), 2000), rng)
    with open("changes", "w") as file:
        file.write(roads.changes_text(changes))
    was_acknowledged = kill_update("db", watched)
    if was_acknowledged or stored_times() != roads.least_times(streets, queries):
        streets.update(changes)
    roads.expect_quickest(streets, queries)

# A commit of over 8 MB is written in batches. This one is killed as its log passes the first, and
# then as the pages are being written.
count = 500_000
roads.run("build", "long", "-", input="".join(f"s{i} j{i} -> j{i + 1} 0\n" for i in range(count)))
total = 0
for seconds, watched in enumerate(["long/redo.new", "long/pages"] * 2, start=1):
    with open("changes", "w") as file:
        file.write("".join(f"s{i} {seconds}\n" for i in range(count)))
    was_acknowledged = kill_update("long", watched, least_size=8 << 20)
    found = int(roads.run("routes", "long", "-", input=f"j0 j{count}").split()[0])
    assert found == seconds * count or (found == total and not was_acknowledged), (found, total)
    total = found

report = roads.run("update", "long", "-", input="".join(f"s{i} 9\n" for i in range(count)))
assert int(report.split()[-3].replace(",", "")) * 4096 > 8 << 20, report

# Three couriers ask without a pause, while three writers each change their own streets.
roads.run("build", "line", "-", input="".join(f"s{i} j{i} -> j{i + 1} 0\n" for i in range(600)))
is_finished, failures = threading.Event(), []


def write(first):
    # An update adds a second to each of 200 streets, so a whole number of them adds a multiple of 200.
    for seconds in range(1, 11):
        roads.run("update", "line", "-", input="".join(f"s{i} {seconds}\n" for i in range(first, 600, 3)))


def ask():
    with roads.open_routes("line") as courier:
        latest, is_last, deadline = 0, False, time.monotonic() + 120
        while not is_last:
            assert time.monotonic() < deadline, "the writers were kept waiting"
            is_last = is_finished.is_set()
            seconds = int(roads.ask(courier, "j0", "j600").split()[0])
            assert seconds % 200 == 0 and seconds >= latest, (latest, seconds)
            latest = seconds
        assert latest == 6000, latest


threading.excepthook = failures.append
couriers = [threading.Thread(target=ask) for _ in range(3)]
writers = [threading.Thread(target=write, args=(first,)) for first in range(3)]
for thread in couriers + writers:
    thread.start()
for thread in writers:
    thread.join()
is_finished.set()
for thread in couriers:
    thread.join()
assert not failures, failures
assert roads.run("check", "line") == "ok\n"
