#!/usr/bin/env python3
"""Has staff load the built server while others hold more and more of its memory.

The test runner starts this in an empty folder, and sets PROGRAM and PORT.
"""
import contextlib
import sys
import time

sys.dont_write_bytecode = True
from full_size import DATE, staff
from non_readers import bulk, new_server, non_readers, schools

LONG_ROWS = bulk(1024, f"15000 1700 {DATE} 1700", 1024)


def try_load(client, lines):
    """It's either saved or refused as busy, and the connection stays open. Returns which."""
    before = client.ask("STATUS")
    reply = client.ask(f"LOAD\n{lines}COMMIT")
    if reply == "ERR busy":
        assert client.ask("STATUS") == before
        return False

    assert reply == f"LOADED {int(before.split()[1]) + 1} {lines.count('BOUNDARY')}", reply
    return True


def check_beside_unread_rows():
    """Each edition is kept by another 120 callers, who don't read their rows."""
    with new_server("500M"), contextlib.ExitStack() as crowds:
        client, outcomes = staff(), []
        assert try_load(client, schools(20_000))
        for _ in range(4):
            crowds.enter_context(non_readers([LONG_ROWS] * 120))
            time.sleep(1)
            outcomes.append(try_load(client, schools(20_000)))
        assert outcomes[0] and not outcomes[-1], outcomes


def main():
    check_beside_unread_rows()


if __name__ == "__main__":
    main()
