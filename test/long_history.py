#!/usr/bin/env python3
"""Loads the built server after amendments that have named very many districts.

The test runner starts this in an empty folder, and sets PROGRAM and PORT.
"""
import sys

sys.dont_write_bytecode = True
from support.maps import boundary
from support.server import amend, load, staff, start, timed

WEST = boundary("council", "w", ["0 0", "100 0", "100 100", "0 100"])
EAST = boundary("council", "e", ["100 0", "200 0", "200 100", "100 100"])


def name(generation, i):
    return f"{generation}-{i}".ljust(100, "x")


def squares(generation, count):
    places = ((i, i % 316 * 100, i // 316 * 100) for i in range(count))
    return "".join(
        f"BOUNDARY school {name(generation, i)} 2020-01-01 -\n"
        f"RING {x} {y} {x + 100} {y} {x + 100} {y + 100} {x} {y + 100}\n"
        for i, x, y in places
    )


def replacement(generation, count):
    """Drops every school, and gives its square to one of a new name."""
    drops = "".join(f"DROP school {name(generation - 1, i)} 2020-01-01 -\n" for i in range(count))
    return drops + squares(generation, count)


def restart(server, folder, memory):
    server.kill()
    server.wait()
    return start(folder, STET_MEMORY=memory)


def check_twelve_replacements():
    server = start("twelve", STET_MEMORY="2G")
    try:
        client = staff()
        assert client.ask(f"LOAD\n{squares(0, 100_000)}COMMIT") == "LOADED 1 100000"
        for k in range(1, 13):
            assert amend(client, k, replacement(k, 100_000)) == f"AMENDED {k + 1} 100000"
        assert timed("load one square", lambda: client.ask(f"LOAD\n{WEST}COMMIT")) == "LOADED 14 1"

        server = restart(server, "twelve", "2G")
        client = staff()
        assert amend(client, 13, EAST) == "ERR stale"
        assert amend(client, 14, EAST) == "AMENDED 15 2"
        assert load(client, 100_000) == "LOADED 16 100000"
    finally:
        server.kill()
        server.wait()


def check_history_that_fills_memory():
    """Amendments go on until there's no room for one. A load that fitted before them still does."""
    server = start("full", STET_MEMORY="100M")
    try:
        client, edition = staff(), 2
        assert load(client, 6000) == "LOADED 1 6000"
        assert client.ask(f"LOAD\n{squares(2, 1000)}COMMIT") == "LOADED 2 1000"
        while (reply := amend(client, edition, replacement(edition + 1, 1000))) != "ERR busy":
            edition += 1
            assert reply == f"AMENDED {edition} 1000"
            if edition == 100:
                assert load(client, 100_000) == "ERR busy"

        # Neither that load nor this one makes a clerk's edition stale.
        assert edition > 100
        assert client.ask(f"LOAD\n{WEST}{WEST}COMMIT") == "ERR clash council/w"
        assert amend(client, 2, "DROP council w 2020-01-01 -\n") == "ERR missing council/w"

        server = restart(server, "full", "100M")
        assert load(staff(), 6000) == f"LOADED {edition + 1} 6000"
    finally:
        server.kill()
        server.wait()


def main():
    check_history_that_fills_memory()
    check_twelve_replacements()


if __name__ == "__main__":
    main()
