#!/usr/bin/env python3
"""Sends the built server an amendment whose overlaps would take days to settle.

The test runner starts this in an empty folder, and sets PROGRAM and PORT.
"""
import select
import sys
import time

sys.dont_write_bytecode = True
from support.maps import DATE, tangle, triangle_in
from support.server import Client, amend, load, new_server, staff


def main():
    lines = tangle()
    with new_server("2G") as server:
        slow, overtaken, quick = staff(), staff(), staff()
        assert load(quick, 1000) == "LOADED 1 1000"
        began = time.monotonic()
        slow.send(f"AMEND 1\n{lines}COMMIT\n")
        overtaken.send(f"AMEND 1\n{lines}{triangle_in(0)}COMMIT\n")

        # Neither holds up another clerk, or a lookup.
        for school in range(5):
            time.sleep(2)
            assert amend(quick, 1, triangle_in(school)) == f"AMENDED {school + 2} {school + 1001}"
            assert Client().ask(f"FIND -5 5 {DATE} 0") == f"FOUND {school + 2}"
        assert not select.select([slow.socket], [], [], 0)[0], "they waited for the slow one"

        assert slow.read() == "ERR too_slow"
        assert 30 <= time.monotonic() - began < 45
        assert overtaken.read() == "ERR stale"
        assert slow.ask("STATUS") == "STATUS 6 1005"

        # Nor does a shutdown wait for one.
        slow.send(f"AMEND 6\n{lines}COMMIT\n")
        time.sleep(2)
        server.terminate()
        assert server.wait(15) == 0


if __name__ == "__main__":
    main()
