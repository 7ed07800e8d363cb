#!/usr/bin/env python3
"""Renames districts in the built server, and prints how long that takes.

The test runner starts this in an empty folder, and sets PROGRAM and PORT.
"""
import datetime
import select
import sys
import time

sys.dont_write_bytecode = True
from support.maps import DATE, boundary, longest_coast, ring, schools, tangle, triangle_in
from support.server import Clerk, Server, change_in_a_row, rows_for, timed


def check_beside_a_slow_amendment():
    """Its check takes seconds. Renames go on throughout, and neither holds up the other."""
    with Server("2G"):
        slow, renamer = Clerk(), Clerk()
        assert renamer.load(schools(1000)) == "LOADED 1 1000"
        slow.send_amendment(1, tangle(700))

        # This has it checked a second time, in its turn.
        time.sleep(0.3)
        assert renamer.amend(1, triangle_in(1)) == "AMENDED 2 1001"

        name, times, began = f"{0:0100}", [], time.monotonic()
        while not select.select([slow.socket], [], [], 0.02)[0]:
            sent = time.monotonic()
            assert sent - began < 70, "the renames kept the amendment from being saved"
            assert renamer.rename(f"school {name}", f"n{len(times)}").startswith("RENAMED ")
            name = f"n{len(times)}"
            times.append(time.monotonic() - sent)

        seconds = time.monotonic() - began
        print(f"{len(times)} renames in {seconds:.2f} s of checks: {max(times):.2f} s at most")
        word, _, count = slow.read().split()
        assert (word, count) == ("AMENDED", "1003")
        assert max(times) < seconds / 3, "a rename waited for one of the two checks"
        assert slow.ask("STATUS") == f"STATUS {3 + len(times)} 1003"


def check_largest_map():
    """Twenty small districts in a row, with a bulk call open on each earlier edition."""
    with Server("2G"):
        assert Clerk().load(schools(100_000)) == "LOADED 1 100000"
        listers, seconds = change_in_a_row(
            "rename one school",
            lambda clerk, i: clerk.rename(f"school {i:0100}", f"s{i}"),
            [f"RENAMED {i + 2} 100000" for i in range(20)],
        )
        assert seconds < 1

        queries = [f"{i * 100 + 50} 50 {DATE} 0" for i in range(20)]
        for renamed, lister in enumerate(listers):
            names = [f"s{i}" if i < renamed else f"{i:0100}" for i in range(20)]
            rows = [f"ROW {i + 1} certain:school/{name}" for i, name in enumerate(names)]
            assert rows_for(lister, queries) == rows


def longest_history():
    """One district has all 100,000 boundaries, each for a day, and all 4,000,000 corners."""
    days = [datetime.date(2020, 1, 1) + datetime.timedelta(i) for i in range(100_001)]
    corners = ring([f"{i * 25_000_000} {i % 7}" for i in range(39)] + ["0 1000000000"])
    return "".join(f"BOUNDARY office a {day} {after}\n{corners}" for day, after in zip(days, days[1:]))


def check_largest_district(label, lines):
    """The whole map is one district, which gets the longest name and keeps it through a kill."""
    name, count = "n" * 100, lines.count("BOUNDARY")
    with Server("2G") as server:
        client = Clerk()
        assert client.load(lines) == f"LOADED 1 {count}"
        reply = timed(f"rename a {label}", lambda: client.rename("office a", name))
        assert reply == f"RENAMED 2 {count}"
        server.kill_and_restart()
        client = Clerk()
        assert client.ask(f"FIND 5 500 {DATE} 0") == f"FOUND 2 certain:office/{name}"
        assert client.ask("SHOW office a") == "SHOWN 2 0"
        assert client.ask("STATUS") == f"STATUS 2 {count}"


def main():
    check_largest_map()
    coast = longest_coast()
    check_largest_district("coast", boundary("office", "a", coast))
    check_largest_district("history", longest_history())
    check_beside_a_slow_amendment()


if __name__ == "__main__":
    main()
