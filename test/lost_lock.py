#!/usr/bin/env python3
"""Deletes writer.lock under a running update, and closes a street. Both have to be kept."""
import os
import shutil
import time

import roads

WIDENING = "e0,0 999999999\ne1,0 999999999\ne2,0 999999999\n"

roads.run("build", "grid", "-", input=roads.grid_text(700, 10))
for pause in (0, 0.08, 0.5):
    shutil.copytree("grid", "data")
    update = roads.start_update("data", WIDENING)
    time.sleep(pause)
    os.remove("data/writer.lock")
    roads.run("close", "data", "-", input="works e350,350\n")
    outcome = roads.outcome(update)
    assert roads.run("closures", "data") == "works e350,350\n"
    assert outcome == (0, ""), outcome
    assert roads.run("street", "data", "e0,0") == "e0,0 0,0 <-> 1,0 999999999 999999999\n"
    assert roads.run("route", "data", "350,350", "351,350").startswith("30 seconds\n")
    assert sorted(os.listdir("data")) == ["pages", "writer.lock"]
    shutil.rmtree("data")
