#!/usr/bin/env python3
"""Sends the built server an amendment whose overlaps would take days to settle.

The test runner starts this in an empty folder, and sets PROGRAM and PORT.
"""
import select
import sys
import time

sys.dont_write_bytecode = True
from support.maps import DATE, schools, tangle, triangle_in
from support.server import Clerk, Client, Server


def main():
    lines = tangle()
    with Server("2G") as server:
        slow, overtaken, quick = Clerk(), Clerk(), Clerk()
        assert quick.load(schools(1000)) == "LOADED 1 1000"
        began = time.monotonic()
        slow.send_amendment(1, lines)
        overtaken.send_amendment(1, lines + triangle_in(0))

        # Neither holds up another clerk, or a lookup.
        for school in range(5):
            time.sleep(2)
            assert quick.amend(1, triangle_in(school)) == f"AMENDED {school + 2} {school + 1001}"
            assert Client().ask(f"FIND -5 5 {DATE} 0") == f"FOUND {school + 2}"
        assert not select.select([slow.socket], [], [], 0)[0], "they waited for the slow one"

        assert slow.read() == "ERR too_slow"
        assert 30 <= time.monotonic() - began < 45
        assert overtaken.read() == "ERR stale"
        assert slow.ask("STATUS") == "STATUS 6 1005"

        # Nor does a shutdown wait for one.
        slow.send_amendment(6, lines)
        time.sleep(2)
        server.shut_down(15)


if __name__ == "__main__":
    main()
