#!/usr/bin/env python3
"""Times a courier firm's day, and prints a digest of its answers so that builds can be compared.

Run it in an empty folder, with the built program's path in PROGRAM. The arguments are the map's
width in junctions, the distance between its rivers, and the percentage of the day to run.
"""
import collections
import contextlib
import gc
import hashlib
import os
import random
import re
import subprocess
import sys
import time

PROGRAM = os.environ["PROGRAM"]
side, river_gap, percent = [int(each) for each in sys.argv[1:]] + [1000, 125, 100][len(sys.argv) - 1:]
gc.disable()  # Its pauses would be timed too.
rng = random.Random(1)
seconds, peaks, digest = collections.Counter(), collections.Counter(), hashlib.sha256()


def make_streets():
    """Yields each street's name, ends and times. Only every other main road has a bridge."""
    for y in range(side):
        for x in range(side):
            for kind, a, b, along, across in (("e", x + 1, y, x + 1, y), ("s", x, y + 1, y + 1, x)):
                if along == side or (along % river_gap == 0 and across % 32 != 8):
                    continue
                if across % 16 == 8:
                    times = [rng.randint(3, 8)] * 2
                elif rng.random() < 0.26:
                    continue
                else:
                    times = [rng.randint(10, 40)] * (1 if rng.random() < 0.1 else 2)
                ends = [f"{x},{y}", f"{a},{b}"]
                yield f"{kind}{x},{y}", ends if rng.random() < 0.5 else ends[::-1], times


def spell(times):
    return " ".join(map(str, times[:1] if len(set(times)) == 1 else times))


def trip(is_local):
    while True:
        x, y, a, b = (rng.randrange(side) for _ in range(4))
        if is_local:
            a, b = x + rng.randint(-30, 30), y + rng.randint(-30, 30)
        if f"{x},{y}" in junctions and f"{a},{b}" in junctions:
            return f"{x},{y}", f"{a},{b}"


@contextlib.contextmanager
def timing(label):
    start = time.perf_counter()
    yield
    seconds[label] += time.perf_counter() - start


def run(*args):
    # A child's peak of memory would count this script's, so only `time` can measure it.
    is_measured = args[0] in ("build", "update") and os.path.exists("/usr/bin/time")
    measure = ["/usr/bin/time", "-f", "%M", "-o", "peak"] if is_measured else []
    with timing(args[0]):
        done = subprocess.run([*measure, PROGRAM, *args], stdout=subprocess.PIPE)
    assert done.returncode == 0 or done.stdout == b"no route\n", (args, done)
    if is_measured:
        peaks[args[0]] = max(peaks[args[0]], int(open("peak").read()))
    digest.update(re.sub(rb", [\d,]+ pages?", b"", done.stdout))  # These depend on the format.


streets = list(make_streets())
junctions = {end for _, ends, _ in streets for end in ends}
with open("map", "w") as file:
    for name, (start, end), times in streets:
        print(name, start, "->" if len(times) == 1 else "<->", end, spell(times), file=file)

run("build", "db", "map")
courier = subprocess.Popen([PROGRAM, "routes", "db", "-"], stdin=subprocess.PIPE, stdout=subprocess.PIPE)
closed = []
for step in range(10 * percent):
    for number in range(20):
        query = "{} {}\n".format(*trip(number % 2)).encode()
        with timing("routes"):
            os.write(courier.stdin.fileno(), query)
            answer = courier.stdout.readline()
        digest.update(answer)

    if closed and rng.random() < 0.45:
        name, _, times = closed.pop(rng.randrange(len(closed)))
        run("set", "db", name, str(times[0]))
    else:
        closed.append(rng.choice(streets))
        run("set", "db", closed[-1][0], "closed")

    if step % 10 < 3:
        run("route", "db", *trip(step % 2))
    if step % 50 == 25:
        with open("report", "w") as file:
            for name, _, times in rng.sample(streets, min(rng.randint(1000, 20000), len(streets))):
                print(name, spell([round(each * rng.uniform(0.8, 3)) for each in times]), file=file)
        run("update", "db", "report")

with contextlib.suppress(FileNotFoundError):
    peaks["routes"] = int(re.search(r"VmHWM:\s*(\d+)", open(f"/proc/{courier.pid}/status").read())[1])
courier.stdin.close()
assert courier.wait() == 0
for label, total in seconds.items():
    print(f"{label:7}{total:8.2f} s", f"{peaks[label] // 1024:6} MB" if peaks[label] else "")
print(f"{'all':7}{seconds.total():8.2f} s, answers {digest.hexdigest()[:16]}")
assert subprocess.run([PROGRAM, "check", "db"], stdout=subprocess.PIPE).stdout == b"ok\n"
