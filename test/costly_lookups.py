#!/usr/bin/env python3
"""Has staff load the built server while strangers ask for lookups that take much work.

The test runner starts this in an empty folder, and sets PROGRAM and PORT.
"""
import functools
import random
import sys
import time

sys.dont_write_bytecode = True
from support.maps import DATE, boundary, schools
from support.server import Clerk, Server, timed
from support.strangers import bulk, non_readers, readers

ON_THE_BORDER = f"FIND 5 0 {DATE} 0\n"


@functools.cache
def long_border(spread):
    """Two councils, whose border has 1,999,998 corners that are this close to y = 0."""
    rng = random.Random(1)
    border = [f"{10 * i} {rng.randint(-spread, spread)}" for i in range(1_999_998)]
    north = boundary("council", "north", border + ["19999970 1000000", "0 1000000"])
    return north + boundary("council", "south", border + ["19999970 -1000000", "0 -1000000"])


def check_load_is_prompt(label, map_lines, strangers, head_start=5):
    lines = schools(100_000)
    with Server("2G"):
        client = Clerk()
        assert client.load(map_lines).startswith("LOADED 1 ")
        with strangers:
            time.sleep(head_start)
            began = time.monotonic()
            client.socket.settimeout(20)
            assert timed(label, lambda: client.load(lines)) == "LOADED 2 100000"
            assert time.monotonic() - began < 20


def main():
    many = ON_THE_BORDER * 5000
    check_load_is_prompt("beside five", long_border(0), non_readers([many] * 5))
    check_load_is_prompt("beside 300", long_border(1), non_readers([many] * 300))
    check_load_is_prompt("beside 50 who read", long_border(0), readers([ON_THE_BORDER] * 50))

    slow_list = bulk(1024, f"5 0 {DATE} 0", 1024)
    listers = non_readers([slow_list, many] * 150)
    check_load_is_prompt("beside lists too", long_border(1), listers, head_start=1)

    # These two are on either side of the most work that the serving thread takes on.
    for count in [2000, 15_000]:
        slant = boundary("office", "slant", ["-90 1", "90 900"] * (count // 2))
        askers = readers([f"FIND 0 0 {DATE} 50\n"] * 300)
        check_load_is_prompt(f"{count} edges each", slant, askers, head_start=1)


if __name__ == "__main__":
    main()
