#!/usr/bin/env python3
"""Has staff change the built server's map while strangers keep its old editions.

The test runner starts this in an empty folder, and sets PROGRAM and PORT. slow/open_calls.py runs
the same at full size.
"""
import contextlib
import functools
import sys
import time

sys.dont_write_bytecode = True
from full_size import DATE, staff, timed
from large_amendments import amend, open_bulk_call
from non_readers import new_server, schools


@functools.cache
def grid(count):
    """The same squares as `schools`, named s00000 and so on."""
    return schools(count).replace("school " + "0" * 95, "school s")


def keep_open(listers):
    for lister in listers:
        with contextlib.suppress(ConnectionError):  # It has been ended.
            lister.send("CREDIT 0\n")


def drop_schools(client, count, amendments):
    """Opens a bulk call before each amendment, and returns those."""
    listers, pinged = [], time.monotonic()
    for k in range(1, amendments + 1):
        listers.append(open_bulk_call(k))
        assert amend(client, k, f"DROP school s{k:05} 2020-01-01 -\n") == f"AMENDED {k + 1} {count - k}"
        if time.monotonic() - pinged > 15:
            keep_open(listers)
            pinged = time.monotonic()
    keep_open(listers)
    return listers


def answers(lister, k):
    """The call either finds school k, or has been ended and closed. Returns which."""
    with contextlib.suppress(ConnectionError):
        lister.send(f"CREDIT 1\nPOINT {k % 316 * 100 + 50} {k // 316 * 100 + 50} {DATE} 0\nEND\n")
    reply = lister.read()
    if reply == "ERR expired":
        assert lister.lines.read() == ""
        return False

    assert (reply, lister.read()) == (f"ROW 1 certain:school/s{k:05}", "DONE 1"), reply
    return True


def check_twenty_are_kept():
    with new_server("2G"):
        client = staff()
        assert client.ask(f"LOAD\n{grid(100_000)}COMMIT") == "LOADED 1 100000"
        listers = drop_schools(client, 100_000, 20)
        assert client.ask(f"LOAD\n{grid(100_000)}COMMIT") == "LOADED 22 100000"
        assert all(answers(lister, k) for k, lister in enumerate(listers, 1))


def check_three_hundred(count, memory):
    with new_server(memory):
        client, load = staff(), f"LOAD\n{grid(count)}COMMIT"
        assert client.ask(load) == f"LOADED 1 {count}"
        listers = timed("300 amendments", lambda: drop_schools(client, count, 300))
        assert client.ask(f"RENAME school s{count - 1:05} t") == f"RENAMED 302 {count - 300}"
        assert timed("a load after them", lambda: client.ask(load)) == f"LOADED 303 {count}"

        outcomes = [answers(lister, k) for k, lister in enumerate(listers, 1)]
        print(f"{sum(outcomes)} calls were kept")
        assert outcomes == sorted(outcomes), "a call was ended ahead of an older one"
        assert not outcomes[0] and all(outcomes[-20:])


def main():
    check_twenty_are_kept()
    check_three_hundred(10_000, "200M")


if __name__ == "__main__":
    main()
