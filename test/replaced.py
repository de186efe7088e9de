#!/usr/bin/env python3
"""Puts another store at a running update's path. The update may not touch that one."""
import contextlib
import itertools
import os
import shutil
import time

import roads

TOWN = "mill-lane depot <-> market 40\ntowpath bridge <-> depot 120\n"
REPLACED = "shortcuts: the store was replaced or deleted during this update"


def files_in(store):
    files = {}
    for name in os.listdir(store):
        with open(f"{store}/{name}", "rb") as file:
            files[name] = file.read()
    return files


def build_town(store):
    roads.run("build", store, "-", input=TOWN)
    roads.run("close", store, "-", input="works towpath\n")
    return files_in(store)


def repoint(link, store):
    os.symlink(store, "next")
    os.replace("next", link)


roads.run("build", "grid", "-", input=roads.grid_text(700, 10))

# The store is deleted, with its folder or without, and a town is built there.
for is_folder_kept in (False, True):
    shutil.copytree("grid", "data")
    with roads.shared_lock("data/pages"):  # So the update can't finish first, however slow this is.
        update = roads.start_update("data", roads.WIDENING)
        os.remove("data/pages")
        for name in os.listdir("data"):
            with contextlib.suppress(FileNotFoundError):
                os.remove(f"data/{name}")
        if not is_folder_kept:
            os.rmdir("data")
    town = build_town("data")
    code, message = roads.outcome(update)
    assert (code, message.splitlines()[-1]) == (3, REPLACED), message  # A deleted draft is logged first.
    assert files_in("data") == town
    shutil.rmtree("data")

# Just the pages are moved or copied in, once a draft has been begun.
town = build_town("town")
for put_in, (changes, draft) in itertools.product(
    (os.replace, shutil.copyfile), ((roads.WIDENING, "pages.new"), ("e0,0 5\n", "redo.new"))
):
    shutil.copytree("grid", "data")
    shutil.copyfile("town/pages", "pages")
    with roads.shared_lock("data/pages"):
        update = roads.start_update("data", changes)
        while update.poll() is None and not os.path.exists(f"data/{draft}"):
            time.sleep(0.001)
        put_in("pages", "data/pages")
    assert roads.outcome(update) == (3, REPLACED + "\n")
    assert files_in("data") == town
    shutil.rmtree("data")

# A link is repointed, and the update finishes where it began.
shutil.copytree("grid", "first")
repoint("current", "first")
update = roads.start_update("current", roads.WIDENING)
repoint("current", "town")
assert roads.outcome(update) == (0, "")
assert files_in("town") == town
assert roads.run("street", "first", "e0,0") == "e0,0 0,0 <-> 1,0 999999999 999999999\n"

# A report that doesn't widen never disturbs a store of the same map.
roads.run("build", "twin", "-", input=roads.grid_text(700, 20))
repoint("current", "grid")
update = roads.start_update("current", "".join(f"e{i % 699},{i // 699 * 24} 30\n" for i in range(20_000)))
repoint("current", "twin")
while update.poll() is None:
    assert roads.run("routes", "twin", "-", input="0,0 1,0") == "20 e0,0\n"
assert roads.outcome(update) == (0, "")
assert roads.run("street", "grid", "e0,0") == "e0,0 0,0 <-> 1,0 30 30\n"
