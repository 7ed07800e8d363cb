#!/usr/bin/env python3
"""Loads the built server after amendments that have named very many districts.

The test runner starts this in an empty folder, and sets PROGRAM and PORT.
"""
import sys

sys.dont_write_bytecode = True
from support.maps import boundary, corner_of, schools
from support.server import Clerk, Server, timed

WEST = boundary("council", "w", ["0 0", "100 0", "100 100", "0 100"])
EAST = boundary("council", "e", ["100 0", "200 0", "200 100", "100 100"])


def name(generation, i):
    return f"{generation}-{i}".ljust(100, "x")


def squares(generation, count):
    return "".join(
        f"BOUNDARY school {name(generation, i)} 2020-01-01 -\n"
        f"RING {x} {y} {x + 100} {y} {x + 100} {y + 100} {x} {y + 100}\n"
        for i, (x, y) in enumerate(map(corner_of, range(count)))
    )


def replacement(generation, count):
    """Drops every school, and gives its square to one of a new name."""
    drops = "".join(f"DROP school {name(generation - 1, i)} 2020-01-01 -\n" for i in range(count))
    return drops + squares(generation, count)


def check_twelve_replacements():
    with Server("2G") as server:
        client = Clerk()
        assert client.load(squares(0, 100_000)) == "LOADED 1 100000"
        for k in range(1, 13):
            assert client.amend(k, replacement(k, 100_000)) == f"AMENDED {k + 1} 100000"
        assert timed("load one square", lambda: client.load(WEST)) == "LOADED 14 1"

        server.kill_and_restart()
        client = Clerk()
        assert client.amend(13, EAST) == "ERR stale"
        assert client.amend(14, EAST) == "AMENDED 15 2"
        assert client.load(schools(100_000)) == "LOADED 16 100000"


def check_history_that_fills_memory():
    """Amendments go on until there's no room for one. A load that fitted before them still does."""
    with Server("100M") as server:
        client, edition = Clerk(), 2
        assert client.load(schools(6000)) == "LOADED 1 6000"
        assert client.load(squares(2, 1000)) == "LOADED 2 1000"
        while (reply := client.amend(edition, replacement(edition + 1, 1000))) != "ERR busy":
            edition += 1
            assert reply == f"AMENDED {edition} 1000"
            if edition == 100:
                assert client.load(schools(100_000)) == "ERR busy"

        # Neither that load nor this one makes a clerk's edition stale.
        assert edition > 100
        assert client.load(WEST + WEST) == "ERR clash council/w"
        assert client.amend(2, "DROP council w 2020-01-01 -\n") == "ERR missing council/w"

        server.kill_and_restart()
        assert Clerk().load(schools(6000)) == f"LOADED {edition + 1} 6000"


def main():
    check_history_that_fills_memory()
    check_twelve_replacements()


if __name__ == "__main__":
    main()
