#!/usr/bin/env python3
"""Has staff load the built server while others hold more and more of its memory.

The test runner starts this in an empty folder, and sets PROGRAM and PORT.
"""
import concurrent.futures
import contextlib
import sys
import time

sys.dont_write_bytecode = True
from support.maps import DATE, boundary, ring, schools
from support.server import TOKEN, Clerk, Server
from support.strangers import bulk, non_readers

LONG_ROWS = bulk(1024, f"15000 1700 {DATE} 1700", 1024)


def try_change(client, word, change, count=None):
    """It's either saved or refused as busy, and the connection stays open. Returns which.

    `change` is given the latest edition. Without a `count`, it leaves as many boundaries as before.
    """
    before = client.ask("STATUS")
    edition, old_count = map(int, before.split()[1:])
    reply = change(edition)
    if reply == "ERR busy":
        assert client.ask("STATUS") == before
        return False

    after = f"{edition + 1} {count or old_count}"
    assert reply == f"{word} {after}", reply
    assert client.ask("STATUS") == f"STATUS {after}"
    return True


def try_load(client, lines):
    return try_change(client, "LOADED", lambda _: client.load(lines), lines.count("BOUNDARY"))


def try_amendment(client, lines):
    return try_change(client, "AMENDED", lambda edition: client.amend(edition, lines))


def try_rename(client, old, new):
    """A name that's taken is refused as that, however full memory is."""
    assert client.rename(f"office {old}", old) == f"ERR taken office/{old}"
    return try_change(client, "RENAMED", lambda _: client.rename(f"office {old}", new))


def unread_show(office):
    """A clerk who doesn't read this keeps the edition, and isn't ended for room as a bulk call is."""
    return f"AUTH {TOKEN}\n" + f"SHOW office {office}\n" * 20


def check_beside_unread_rows():
    """Each edition has calls from another 120 callers, who don't read their rows."""
    with Server("500M"), contextlib.ExitStack() as crowds:
        client, outcomes = Clerk(), []
        assert try_load(client, schools(20_000))
        for _ in range(4):
            crowds.enter_context(non_readers([LONG_ROWS] * 120))
            time.sleep(1)
            outcomes.append(try_load(client, schools(20_000)))
        assert all(outcomes), outcomes


def every_kind_of_load():
    """Many boundaries, many rings and one long ring, far to the east of 1,000 schools."""
    corners = [f"{1_000_000 + i // 3 * 10 + i % 3} {i % 3 % 2}" for i in range(240_000)]
    triangles = [corners[at:at + 3] for at in range(0, len(corners), 3)]
    many_boundaries = "".join(boundary("office", i, it) for i, it in enumerate(triangles[:20_000]))
    many_rings = boundary("office", "isles", triangles[0]) + "".join(map(ring, triangles[1:]))
    long_ring = boundary("office", "long", corners)
    return [schools(1000) + lines for lines in [many_boundaries, many_rings, long_ring]]


def check_every_level():
    """However full memory is, and even if it fills partway through, every load gets its reply."""
    loads, long_rows = every_kind_of_load(), bulk(1024, f"0 0 {DATE} 100000", 1024)
    with Server("300M"):
        client, halting = Clerk(), Clerk()
        halting.send(f"LOAD\n{loads[0]}")
        assert all(try_load(client, lines) for lines in loads)
        with contextlib.ExitStack() as crowds:
            for _ in range(14):
                crowds.enter_context(non_readers([long_rows] * 20 + [unread_show("long")]))
                time.sleep(0.2)
                outcomes = [try_load(client, lines) for lines in loads]
            assert not any(outcomes)
            assert halting.ask(f"{loads[2]}COMMIT") == "ERR busy"

        time.sleep(2)
        assert all(try_load(halting, lines) for lines in loads)


def check_beside_other_loads():
    with Server("150M"), concurrent.futures.ThreadPoolExecutor(12) as pool:
        loads = every_kind_of_load() * 4
        replies = list(pool.map(lambda lines: Clerk().load(lines), loads))
        editions = sorted(int(reply.split()[1]) for reply in replies if reply != "ERR busy")
        assert editions == list(range(1, len(editions) + 1)), replies
        assert try_load(Clerk(), loads[0])
        assert Clerk().ask("STATUS") == f"STATUS {len(editions) + 1} 21000"


def check_amendments_at_every_level(clerks):
    """Callers who read no rows are on each edition. Only clerks can leave no room for another."""
    long_rows = bulk(1024, f"0 0 {DATE} 100000", 1024)
    reshape = boundary("council", "a", [f"{i} {i % 7}" for i in range(50_000)])
    with Server("150M"):
        client, outcomes = Clerk(), []
        assert try_load(client, every_kind_of_load()[2] + reshape)
        with contextlib.ExitStack() as crowds:
            for year in range(9000, 8960, -1):
                crowds.enter_context(non_readers([long_rows] * 3 + [unread_show("long")] * clerks))
                time.sleep(0.1)
                shorten = f"DROP office long {year}-01-01 -\n"
                outcomes.append([try_amendment(client, lines) for lines in [shorten, reshape]])
        assert all(outcomes[0]), outcomes
        assert not all(outcomes[-1]) if clerks else all(map(all, outcomes)), outcomes

        time.sleep(2)
        assert try_amendment(client, reshape)


def check_renames_at_every_level(clerks):
    """Each edition that's kept has its own index of 21,000 boundaries."""
    long_rows = bulk(1024, f"0 0 {DATE} 100000", 1024)
    with Server("150M"):
        client, name, outcomes = Clerk(), "long", []
        long_ring = boundary("office", "long", [f"{1_000_000 + i} {i % 7}" for i in range(240_000)])
        assert try_load(client, every_kind_of_load()[0] + long_ring)
        with contextlib.ExitStack() as crowds:
            for i in range(40):
                crowds.enter_context(non_readers([long_rows] * 3 + [unread_show(name)] * clerks))
                time.sleep(0.1)
                outcomes.append(try_rename(client, name, f"n{i}"))
                name = f"n{i}" if outcomes[-1] else name
        assert outcomes[0] and (not outcomes[-1] if clerks else all(outcomes)), outcomes

        time.sleep(2)
        assert try_rename(client, name, "long")


def check_restart_after_splits():
    """The pieces of a split share one shape until a restart, which must have room for them all."""
    coast = boundary("office", "a", [f"{i} {i % 7}" for i in range(200_000)])
    with Server("200M") as server:
        client = Clerk()
        assert try_load(client, coast)
        replies = [
            client.amend(n, f"DROP office a {2020 + n}-01-01 {2020 + n}-02-01\n")
            for n in range(1, 6)
        ]
        assert replies == [f"AMENDED {n} {n}" for n in range(2, 6)] + ["ERR busy"], replies
        server.kill_and_restart()
        assert Clerk().ask("STATUS") == "STATUS 5 5"


def main():
    check_beside_unread_rows()
    check_every_level()
    check_beside_other_loads()
    for clerks in [0, 1]:
        check_amendments_at_every_level(clerks)
        check_renames_at_every_level(clerks)
    check_restart_after_splits()


if __name__ == "__main__":
    main()
