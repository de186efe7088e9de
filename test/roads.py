"""What the scripts share: made-up maps, a plain search, and ways to run the built program."""
import contextlib
import fcntl
import heapq
import os
import subprocess
import time

PROGRAM = os.environ["PROGRAM"]

# This report makes a store of `grid_text` widen.
WIDENING = "e0,0 999999999\ne1,0 999999999\ne2,0 999999999\n"


def run(*args, input=""):
    done = subprocess.run([PROGRAM, *args], input=input, capture_output=True, text=True)
    assert (done.returncode, done.stderr) == (0, ""), (args, done.returncode, done.stderr)
    return done.stdout


def timed(label, *args, input=""):
    start = time.monotonic()
    output = run(*args, input=input)
    print(f"{label}: {time.monotonic() - start:.3f} s", flush=True)
    return output


@contextlib.contextmanager
def open_routes(store):
    """Starts a `routes` that stays open, for `ask`. It has to exit with 0 afterward."""
    command = [PROGRAM, "routes", store, "-"]
    with subprocess.Popen(command, stdin=subprocess.PIPE, stdout=subprocess.PIPE, text=True) as routes:
        yield routes
    assert routes.returncode == 0, routes.returncode


def ask(routes, start, end):
    """Returns an open `routes`'s answer, with its newline."""
    print(start, end, file=routes.stdin, flush=True)
    return routes.stdout.readline()


def start_update(store, changes):
    """Starts an update, and returns it once it has its turn to write."""
    with open("changes", "w") as file:
        file.write(changes)
    command = [PROGRAM, "update", store, "changes"]
    update = subprocess.Popen(command, stdout=subprocess.PIPE, stderr=subprocess.PIPE, text=True)
    while update.poll() is None:
        with open(f"{store}/writer.lock") as lock:
            try:
                fcntl.flock(lock, fcntl.LOCK_SH | fcntl.LOCK_NB)
            except BlockingIOError:
                break
        time.sleep(0.001)
    time.sleep(0.02)
    return update


@contextlib.contextmanager
def shared_lock(path):
    """Does what `flock -s` does."""
    handle = os.open(path, os.O_RDONLY)
    fcntl.flock(handle, fcntl.LOCK_SH)
    yield
    os.close(handle)


def outcome(process):
    """Waits for a process, and returns its exit code and its message."""
    _, message = process.communicate()
    return process.returncode, message


def grid_text(side, seconds):
    return "".join(
        f"{kind}{x},{y} {x},{y} <-> {a},{b} {seconds}\n"
        for y in range(side)
        for x in range(side)
        for kind, a, b in (("e", x + 1, y), ("s", x, y + 1))
        if max(a, b) < side
    )


def region(side, rng):
    """Returns towns of patchy side streets, joined by main roads.

    A street's name leads to (start, end, times), with one time if it's one-way and None for closed.
    """
    streets = {}
    for y in range(side):
        for x in range(side):
            for kind, a, b, along, across in (("e", x + 1, y, x + 1, y), ("s", x, y + 1, y + 1, x)):
                if along == side:
                    continue
                if across % 16 == 0:
                    times = (rng.randint(3, 8),) * 2
                elif along % 64 == 0 or rng.random() < 0.35:
                    continue
                else:
                    times = tuple(rng.randint(10, 40) for _ in range(1 if rng.random() < 0.1 else 2))
                streets[f"{kind}{x},{y}"] = (f"{x},{y}", f"{a},{b}", times)
    return streets


def spell(times):
    return " ".join("closed" if each is None else str(each) for each in times)


def map_text(streets):
    return "".join(
        f"{name} {start} {'->' if len(times) == 1 else '<->'} {end} {spell(times)}\n"
        for name, (start, end, times) in streets.items()
    )


def retimed(streets, names, rng):
    """Returns new versions of the named streets."""
    changes = {}
    for name in names:
        start, end, times = streets[name]
        changes[name] = (start, end, tuple(rng.choice([None, 0, 2, 9, 30, 500]) for _ in times))
    return changes


def changes_text(changes):
    return "".join(f"{name} {spell(times)}\n" for name, (_, _, times) in changes.items())


def pairs(streets, starts, ends, rng):
    junctions = [start for start, _, _ in streets.values()]
    return [(a, b) for a in rng.sample(junctions, starts) for b in rng.sample(junctions, ends)]


def queries_text(queries):
    return "".join(f"{start} {end}\n" for start, end in queries)


def least_times(streets, queries):
    """Answers each query by Dijkstra's algorithm, with None if there's no route."""
    exits = {}
    for start, end, times in streets.values():
        for (a, b), seconds in zip(((start, end), (end, start)), times):
            if seconds is not None:
                exits.setdefault(a, []).append((b, seconds))

    settled = {}
    for origin in {start for start, _ in queries}:
        best, queue = {}, [(0, origin)]
        while queue:
            so_far, at = heapq.heappop(queue)
            if at not in best:
                best[at] = so_far
                for to, seconds in exits.get(at, ()):
                    if to not in best:
                        heapq.heappush(queue, (so_far + seconds, to))
        settled[origin] = best
    return [settled[start].get(end) for start, end in queries]


def drive(streets, query, answer):
    """Follows a line from `routes` street by street, and returns its time."""
    if answer == "no route":
        return None
    stated, *names = answer.split()
    at, total = query[0], 0
    for name in names:
        start, end, times = streets[name]
        assert at in (start, end), (query, name)
        total += times[0 if at == start else 1]
        at = end if at == start else start
    assert (at, total) == (query[1], int(stated)), (query, at, total, stated)
    return total


def expect_quickest(streets, queries):
    answers = run("routes", "db", "-", input=queries_text(queries)).splitlines()
    assert len(answers) == len(queries)
    found = [drive(streets, query, answer) for query, answer in zip(queries, answers)]
    assert found == least_times(streets, queries)
