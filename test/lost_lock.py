#!/usr/bin/env python3
"""Deletes writer.lock under a running update, and closes a street. Both have to be kept."""
import contextlib
import os
import shutil
import subprocess
import time

import roads

roads.run("build", "grid", "-", input=roads.grid_text(700, 10))
for pause in (0, 0.08, 0.5):
    shutil.copytree("grid", "data")
    update = roads.start_update("data", roads.WIDENING)
    time.sleep(pause)
    os.remove("data/writer.lock")
    roads.run("close", "data", "-", input="works e350,350\n")
    outcome = roads.outcome(update)
    assert roads.run("closures", "data") == "works e350,350\n"
    assert outcome == (0, ""), outcome
    assert roads.run("street", "data", "e0,0") == "e0,0 0,0 <-> 1,0 999999999 999999999\n"
    assert roads.run("route", "data", "350,350", "351,350").startswith("30 seconds\n")
    assert sorted(os.listdir("data")) == ["pages", "writer.lock"]
    shutil.rmtree("data")

# Many delays at once each count once, while the file is deleted over and over. Meanwhile backups are
# made as README.md says, and each is a whole store.
roads.run("build", "busy", "-", input=roads.grid_text(60, 10))
with open("delays", "w") as file:
    file.write("".join(f"e{x},{y} +1\n" for x in range(0, 59, 3) for y in range(0, 60, 3)))
command = [roads.PROGRAM, "update", "busy", "delays"]
updates = [subprocess.Popen(command, stdout=subprocess.PIPE, stderr=subprocess.PIPE, text=True) for _ in range(30)]
for _ in range(8):
    for _ in range(5):
        with contextlib.suppress(FileNotFoundError):
            os.remove("busy/writer.lock")
        time.sleep(0.02)
    with roads.shared_lock("busy"):
        shutil.copytree("busy", "backup")
    assert roads.run("check", "backup") == "ok\n"
    shutil.rmtree("backup")
assert [roads.outcome(update)[0] for update in updates] == [0] * 30
assert roads.run("street", "busy", "e57,57") == "e57,57 57,57 <-> 58,57 40 40\n"
assert roads.run("check", "busy") == "ok\n"
