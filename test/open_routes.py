#!/usr/bin/env python3
"""A `routes` that stays open answers from the latest times, in a store whose ledger has sheets."""
import roads

roads.run("build", "db", "-", input="".join(f"s{i} depot <-> house{i} closed\n" for i in range(200_000)))
with roads.open_routes("db") as routes:
    assert roads.ask(routes, "depot", "house100881") == "no route\n"

    # These make the same change to two pages, in places whose effects on a CRC of CRCs cancel out.
    roads.run("set", "db", "s100881", "30")
    roads.run("set", "db", "s100000", "30")
    for house in (100881, 100000):
        answer = roads.ask(routes, "depot", f"house{house}")
        assert answer == f"30 s{house}\n", (house, answer)
