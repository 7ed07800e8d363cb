#!/usr/bin/env python3
"""Has staff load the built server while other callers send requests and read no replies.

The test runner starts this in an empty folder, and sets PROGRAM and PORT.
"""
import resource
import sys
import time

sys.dont_write_bytecode = True
from support.maps import DATE, FAR, boundary, schools
from support.server import Clerk, Server, timed
from support.strangers import bulk, non_readers

WIDEST = f"0 0 {DATE} {FAR}"
LONG_BUT_ALLOWED = f"15000 15000 {DATE} 1700"
BESIDE_THE_SAW = f"0 500 {DATE} 0"  # This takes 20,000 edges to answer, and its reply is 8 bytes.


def check_load_has_room(label, requests):
    with Server("2G"):
        assert Clerk().load(schools(100_000)) == "LOADED 1 100000"
        with non_readers(requests):
            time.sleep(8)
            assert timed(label, lambda: Clerk().load(schools(100_000))) == "LOADED 2 100000"


def check_load_gets_its_turn(label, request):
    """400 callers each send the request, which may be minutes of work between them."""
    teeth = [f"{x} {x % 2 * 1000}" for x in range(20_000)]
    with Server("2G"):
        client = Clerk()
        assert client.load(boundary("office", "saw", teeth)) == "LOADED 1 1"
        with non_readers([request] * 400):
            began = time.monotonic()
            assert timed(label, lambda: client.load(schools(100_000))) == "LOADED 2 100000"
            assert time.monotonic() - began < 45, "the load waited behind the lookups"


def main():
    _, most_files = resource.getrlimit(resource.RLIMIT_NOFILE)
    resource.setrlimit(resource.RLIMIT_NOFILE, (min(most_files, 4096), most_files))

    check_load_has_room("beside wide circles", [bulk(9, WIDEST, 3), f"FIND {WIDEST}\n"] * 400)
    check_load_has_room("beside long rows", [bulk(1024, LONG_BUT_ALLOWED, 1024)] * 400)

    slow_find = f"FIND {BESIDE_THE_SAW}\n"
    every_kind = f"{slow_find}FIND nowhere\nSTATUS\nCREDIT 0\nFIND {WIDEST}\n"
    slow_list = bulk(1024, BESIDE_THE_SAW, 1024)  # Lines are read in another loop while it waits.
    check_load_gets_its_turn("beside slow lookups", slow_find * 4000)
    check_load_gets_its_turn("beside slow lists", slow_list + every_kind * 2000)


if __name__ == "__main__":
    main()
