#!/usr/bin/env python3
"""Amends the largest maps in the built server, and prints how long that takes.

The test runner starts this in an empty folder, and sets PROGRAM and PORT.
"""
import sys

sys.dont_write_bytecode = True
from support.maps import (
    COLUMNS, DATE, ROWS, boundary, corner_of, grid, longest_coast, name_of, query_in, schools,
    triangle_in,
)
from support.server import Clerk, Client, Server, change_in_a_row, open_bulk_call, rows_for, timed


def check_twenty_in_a_row():
    chosen = [i * 4998 for i in range(21)]
    replies = [f"AMENDED {2 + i} {99_981 + i}" for i in range(20)] + ["ERR too_large"]
    with Server("2G"):
        assert Clerk().load(schools(99_980)) == "LOADED 1 99980"
        listers, seconds = change_in_a_row(
            "amend one school", lambda clerk, i: clerk.amend(1, triangle_in(chosen[i])), replies
        )
        assert seconds < 1

        # Each of these points is in its school's square, and not in its triangle.
        queries = [f"{x + 90} {y + 90} 2028-01-01 0" for x, y in map(corner_of, chosen)]
        for amended, lister in enumerate(listers):
            assert rows_for(lister, queries) == [
                f"ROW {i + 1}" + (f" certain:school/{school:0100}" if i >= amended else "")
                for i, school in enumerate(chosen)
            ]


def check_largest_boundary():
    """Editions share one shape of 4,000,000 corners, whose dates are cut shorter each time."""
    coast = longest_coast()
    with Server("2G"):
        client = Clerk()
        assert client.load(boundary("office", "a", coast)) == "LOADED 1 1"
        assert client.amend(1, "DROP office a 2030-01-01 2031-01-01\n") == "ERR too_large"

        listers, _ = change_in_a_row(
            "shorten it",
            lambda clerk, i: clerk.amend(i + 1, f"DROP office a {2099 - i}-01-01 -\n"),
            [f"AMENDED {i + 2} 1" for i in range(20)],
        )
        for lister, row in [(listers[19], "ROW 1 certain:office/a"), (open_bulk_call(21), "ROW 1")]:
            assert lister.ask("POINT 5 500 2080-01-01 0\nEND\nCREDIT 1") == row

        # Lookups go on while this reply is unread, and it's all from the edition that it names.
        assert client.ask("SHOW office a") == "SHOWN 21 4001"
        assert Clerk().amend(21, boundary("office", "a", coast[:3])) == "AMENDED 22 1"
        assert Client().ask(f"FIND 5 500 {DATE} 0") == "FOUND 22"
        assert client.read() == "BOUNDARY office a 2020-01-01 2080-01-01"
        for at in range(0, len(coast), 1000):
            assert client.read() == f"{'MORE' if at else 'RING'} {' '.join(coast[at:at + 1000])}"


def check_largest_amendment():
    """It drops 100,000 districts, and creates as many others."""
    cells = [(column, row) for column in range(COLUMNS) for row in range(ROWS)]
    drops = "".join(f"DROP council {name_of(*cell)} 2020-01-01 -\n" for cell in cells)
    lines = drops + grid("office")
    with Server("2G"):
        client = Clerk()
        assert client.load(grid("council")) == "LOADED 1 100000"
        assert timed("replace the grid", lambda: client.amend(1, lines)) == "AMENDED 2 100000"
        query, answer = query_in(12345)
        assert client.ask(f"FIND {query}") == f"FOUND 2 {answer.replace('council', 'office')}"


def main():
    check_twenty_in_a_row()
    check_largest_boundary()
    check_largest_amendment()


if __name__ == "__main__":
    main()
