#!/usr/bin/env python3
"""Has staff change the built server's map while strangers keep its old editions.

The test runner starts this in an empty folder, and sets PROGRAM and PORT. slow/open_calls.py runs
the same at full size.
"""
import contextlib
import sys
import time

sys.dont_write_bytecode = True
from support.maps import DATE, boundary, corner_of, schools
from support.server import Clerk, Client, Server, open_bulk_call, timed
from support.strangers import bulk

SHORT_NAME = "s{:05}"


def keep_open(listers):
    for lister in listers:
        with contextlib.suppress(ConnectionError):  # It has been ended.
            lister.send("CREDIT 0\n")


def drop_schools(client, count, amendments):
    """Opens a bulk call before each amendment, and returns those."""
    listers, pinged = [], time.monotonic()
    for k in range(1, amendments + 1):
        listers.append(open_bulk_call(k))
        assert client.amend(k, f"DROP school s{k:05} 2020-01-01 -\n") == f"AMENDED {k + 1} {count - k}"
        if time.monotonic() - pinged > 15:
            keep_open(listers)
            pinged = time.monotonic()
    keep_open(listers)
    return listers


def answers(lister, k):
    """The call either finds school k, or has been ended and closed. Returns which."""
    x, y = corner_of(k)
    with contextlib.suppress(ConnectionError):
        lister.send(f"CREDIT 1\nPOINT {x + 50} {y + 50} {DATE} 0\nEND\n")
    reply = lister.read()
    if reply == "ERR expired":
        assert lister.lines.read() == ""
        return False

    assert (reply, lister.read()) == (f"ROW 1 certain:school/s{k:05}", "DONE 1"), reply
    return True


def check_twenty_are_kept():
    with Server("2G"):
        client = Clerk()
        assert client.load(schools(100_000, SHORT_NAME)) == "LOADED 1 100000"
        listers = drop_schools(client, 100_000, 20)
        assert client.load(schools(100_000, SHORT_NAME)) == "LOADED 22 100000"
        assert all(answers(lister, k) for k, lister in enumerate(listers, 1))


def check_refused_loads_end_no_call():
    """One is too large for this memory. The other would need the calls' room, but is faulty."""
    with Server("250M"):
        client = Clerk()
        assert client.load(schools(10_000, SHORT_NAME)) == "LOADED 1 10000"
        listers = drop_schools(client, 10_000, 20)
        assert client.load(schools(100_000, SHORT_NAME)) == "ERR busy"
        assert client.load(schools(20_000, SHORT_NAME) + "RING 1\n") == "ERR bad 40001"
        assert all(answers(lister, k) for k, lister in enumerate(listers, 1))


def check_three_hundred(count, memory):
    with Server(memory):
        client, lines = Clerk(), schools(count, SHORT_NAME)
        assert client.load(lines) == f"LOADED 1 {count}"
        listers = timed("300 amendments", lambda: drop_schools(client, count, 300))
        assert client.rename(f"school s{count - 1:05}", "t") == f"RENAMED 302 {count - 300}"
        assert timed("a load after them", lambda: client.load(lines)) == f"LOADED 303 {count}"

        outcomes = [answers(lister, k) for k, lister in enumerate(listers, 1)]
        print(f"{sum(outcomes)} calls were kept")
        assert outcomes == sorted(outcomes), "a call was ended ahead of an older one"
        assert not outcomes[0] and all(outcomes[-20:])


def stranger(opening, repeated):
    """Sends the opening, and then repeats the rest until the server is stuck on a reply."""
    client = Client()
    client.send(opening)
    client.socket.settimeout(0.1)
    with contextlib.suppress(TimeoutError):
        while repeated:
            client.send(repeated * 10_000)
    time.sleep(0.02)
    return client


STRANGERS = {
    "an empty call": ("BULK\n", ""),
    "a call without credit": (bulk(0, f"5 5 {DATE} 0", 9), ""),
    "unread rows": (bulk(1024, f"0 0 {DATE} 9999", 1024), ""),
    "unread FINDs in a call": ("BULK\n", f"FIND 5 5 {DATE} 0\n"),
    "unread FINDs": ("", f"FIND 5 5 {DATE} 0\n"),
    "unread wide FINDs": ("", f"FIND 0 0 {DATE} 9999\n"),
    "unread STATUS": ("", "STATUS\n"),
    "unread empty lists": ("", "BULK\nEND\n"),
    "unread CANCELs": ("", "BULK\nCANCEL\n"),
}


def check_every_stranger():
    """There's room for one or two of these editions, and a stranger tries to keep each one."""
    coast = boundary("office", "a", [f"{1_000_000 + i} {i % 7}" for i in range(400_000)])
    held_up = []
    for label, (opening, repeated) in STRANGERS.items():
        with Server("150M"):
            client, strangers = Clerk(), []
            for edition in range(6):
                if edition % 4:
                    reply = client.amend(edition, coast)
                else:
                    reply = client.load(schools(300) + coast)
                if reply.split()[1:] != [str(edition + 1), "301"]:
                    held_up.append(label)
                    break
                strangers.append(stranger(opening, repeated))
    assert not held_up, held_up


def check_small_changes_to_a_large_district():
    """Each is one line, but has all of the district saved again."""
    coast = boundary("office", "n0", [f"{1_000_000 + i} {i % 7}" for i in range(600_000)])
    specks = "".join(boundary("school", i, [f"{i} 0", f"{i} 1", f"{i + 1} 0"]) for i in range(20_000))
    with Server("250M"):
        client, listers = Clerk(), []
        assert client.load(specks + coast) == "LOADED 1 20001"
        for i in range(50):
            listers.append(open_bulk_call(2 * i + 1))
            assert client.rename(f"office n{i}", f"n{i + 1}") == f"RENAMED {2 * i + 2} 20001"
            listers.append(open_bulk_call(2 * i + 2))
            shorten = f"DROP office n{i + 1} {9000 - i}-01-01 -\n"
            assert client.amend(2 * i + 2, shorten) == f"AMENDED {2 * i + 3} 20001"


def main():
    check_every_stranger()
    check_small_changes_to_a_large_district()
    check_twenty_are_kept()
    check_refused_loads_end_no_call()
    check_three_hundred(10_000, "250M")


if __name__ == "__main__":
    main()
