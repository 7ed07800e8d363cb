#!/usr/bin/env python3
"""Renames districts in the built server, and prints how long that takes.

The test runner starts this in an empty folder, and sets PROGRAM and PORT.
"""
import select
import sys
import time

sys.dont_write_bytecode = True
from full_size import staff, tangle
from large_amendments import amend, triangle_in
from non_readers import load, new_server


def check_beside_a_slow_amendment():
    """Its check takes seconds. Renames go on throughout, and neither holds up the other."""
    with new_server("2G"):
        slow, renamer = staff(), staff()
        assert load(renamer, 1000) == "LOADED 1 1000"
        slow.send(f"AMEND 1\n{tangle(700)}COMMIT\n")

        # This has it checked a second time, in its turn.
        time.sleep(0.3)
        assert amend(renamer, 1, triangle_in(1)) == "AMENDED 2 1001"

        name, times, began = f"{0:0100}", [], time.monotonic()
        while not select.select([slow.socket], [], [], 0.02)[0]:
            sent = time.monotonic()
            assert sent - began < 70, "the renames kept the amendment from being saved"
            assert renamer.ask(f"RENAME school {name} n{len(times)}").startswith("RENAMED ")
            name = f"n{len(times)}"
            times.append(time.monotonic() - sent)

        seconds = time.monotonic() - began
        print(f"{len(times)} renames in {seconds:.2f} s of checks: {max(times):.2f} s at most")
        word, _, count = slow.read().split()
        assert (word, count) == ("AMENDED", "1003")
        assert max(times) < seconds / 3, "a rename waited for one of the two checks"
        assert slow.ask("STATUS") == f"STATUS {3 + len(times)} 1003"


def main():
    check_beside_a_slow_amendment()


if __name__ == "__main__":
    main()
