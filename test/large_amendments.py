#!/usr/bin/env python3
"""Amends the largest maps in the built server, and prints how long that takes.

The test runner starts this in an empty folder, and sets PROGRAM and PORT.
"""
import statistics
import sys
import time

sys.dont_write_bytecode = True
from support.maps import (
    COLUMNS, DATE, ROWS, boundary, grid, name_of, query_in, schools, triangle_in,
)
from support.server import Clerk, Client, Server, open_bulk_call, timed


def amend_in_a_row(label, orders):
    """Each order is its lines and its reply. Returns the bulk call that was opened before each."""
    client, listers, times = Clerk(), [], []
    for edition, (worked_from, lines, reply) in enumerate(orders, 1):
        listers.append(open_bulk_call(edition))
        began = time.monotonic()
        assert client.amend(worked_from, lines) == reply
        times.append(time.monotonic() - began)
    print(f"{label}: {statistics.median(times):.2f} s each, and {max(times):.2f} s at most")
    return listers, statistics.median(times)


def check_twenty_in_a_row():
    chosen = [i * 4998 for i in range(21)]
    replies = [f"AMENDED {2 + i} {99_981 + i}" for i in range(20)] + ["ERR too_large"]
    with Server("2G"):
        assert Clerk().load(schools(99_980)) == "LOADED 1 99980"
        orders = [(1, triangle_in(school), reply) for school, reply in zip(chosen, replies)]
        listers, seconds = amend_in_a_row("amend one school", orders)
        assert seconds < 1

        # Each of these points is in its school's square, and not in its triangle.
        points = "".join(f"POINT {i % 316 * 100 + 90} {i // 316 * 100 + 90} 2028-01-01 0\n" for i in chosen)
        for amended, lister in enumerate(listers):
            lister.send(f"CREDIT 21\n{points}END\n")
            rows = [line for line in iter(lister.read, "DONE 21") if line.startswith("ROW")]
            assert rows == [
                f"ROW {i + 1}" + (f" certain:school/{school:0100}" if i >= amended else "")
                for i, school in enumerate(chosen)
            ]


def check_largest_boundary():
    """Editions share one shape of 4,000,000 corners, whose dates are cut shorter each time."""
    coast = [f"{i * 100} {i % 7}" for i in range(3_999_999)] + ["0 1000"]
    with Server("2G"):
        client = Clerk()
        assert client.load(boundary("office", "a", coast)) == "LOADED 1 1"
        assert client.amend(1, "DROP office a 2030-01-01 2031-01-01\n") == "ERR too_large"

        orders = [(n, f"DROP office a {2100 - n}-01-01 -\n", f"AMENDED {n + 1} 1") for n in range(1, 21)]
        listers, _ = amend_in_a_row("shorten it", orders)
        for lister, row in [(listers[19], "ROW 1 certain:office/a"), (open_bulk_call(21), "ROW 1")]:
            assert lister.ask("POINT 5 500 2080-01-01 0\nEND\nCREDIT 1") == row

        # Lookups go on while this reply is unread, and it's all from the edition that it names.
        assert client.ask("SHOW office a") == "SHOWN 21 4001"
        assert Clerk().amend(21, boundary("office", "a", coast[:3])) == "AMENDED 22 1"
        assert Client().ask(f"FIND 5 500 {DATE} 0") == "FOUND 22"
        assert client.read() == "BOUNDARY office a 2020-01-01 2080-01-01"
        for at in range(0, len(coast), 1000):
            assert client.read() == f"{'MORE' if at else 'RING'} {' '.join(coast[at:at + 1000])}"


def check_largest_amendment():
    """It drops 100,000 districts, and creates as many others."""
    cells = [(column, row) for column in range(COLUMNS) for row in range(ROWS)]
    drops = "".join(f"DROP council {name_of(*cell)} 2020-01-01 -\n" for cell in cells)
    lines = drops + grid().replace("council", "office")
    with Server("2G"):
        client = Clerk()
        assert client.load(grid()) == "LOADED 1 100000"
        assert timed("replace the grid", lambda: client.amend(1, lines)) == "AMENDED 2 100000"
        query, answer = query_in(12345)
        assert client.ask(f"FIND {query}") == f"FOUND 2 {answer.replace('council', 'office')}"


def main():
    check_twenty_in_a_row()
    check_largest_boundary()
    check_largest_amendment()


if __name__ == "__main__":
    main()
