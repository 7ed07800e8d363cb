#!/usr/bin/env python3
"""Runs the built server on the largest loads that it allows, and prints how long things take.

The test runner starts this in an empty folder, and sets PROGRAM and PORT.
"""
import math
import multiprocessing
import os
import random
import select
import socket
import sys
import time

sys.dont_write_bytecode = True
from support.maps import (
    COLUMNS, DATE, FAR, ROWS, SIDE, boundary, grid, query_in, ring, shire_with_towns, tangle,
)
from support.server import Clerk, Client, Server, finished_audit, timed

WIDE = 80_000_000  # A circle of this radius reaches nearly 1,000 of the grid's districts.


def two_banks():
    """Two districts of 2,000,000 corners, on the banks of a wandering river. One crosses it once."""
    rng, y, river = random.Random(1), 0, []
    for i in range(1_999_998):
        y += rng.randint(-2000, 2100)
        river.append(f"{i * 400} {y}")
    north = river + ["799998800 900000000", "0 900000000"]
    south = river + ["799998800 -900000000", "0 -900000000"]
    highest = max(range(len(river)), key=lambda i: int(river[i].split()[1]))
    x, y = map(int, river[highest].split())
    south[highest] = f"{x} {y + 1}"
    return boundary("school", "north", north) + boundary("school", "south", south)


def run_bulk(count, edition):
    client = Client()
    assert client.ask("BULK") == f"READY {edition} 1024"
    queries = [query_in(cell * 7919) for cell in range(1000)]
    client.send(f"CREDIT {count}\n")
    sent, answered, credit = 0, 0, 1024
    while True:
        if credit and sent < count:
            batch = range(sent, min(sent + credit, count))
            client.send("".join(f"POINT {queries[i % 1000][0]}\n" for i in batch))
            sent, credit = batch.stop, 0
            if sent == count:
                client.send("END\n")
        line = client.read()
        if line.startswith("CREDIT"):
            credit += int(line.split()[1])
        elif line == f"DONE {count}":
            assert answered == count
            return
        else:
            assert line == f"ROW {answered + 1} {queries[answered % 1000][1]}", line
            answered += 1


def check_grid():
    lines = grid("council")
    assert timed("load the grid", lambda: Clerk().load(lines)) == "LOADED 1 100000"
    assert timed("audit it", finished_audit) == ["AUDIT 1 complete 0"]
    timed("500,000 bulk rows", lambda: run_bulk(500_000, 1))


def check_wide_circles():
    reply = timed("the widest circle", lambda: Client().ask(f"FIND 0 0 {DATE} {FAR}"))
    assert reply == "ERR too_wide"

    named = set(Client().ask(f"FIND 0 0 {DATE} {WIDE}").split()[2:])
    for cell in range(COLUMNS * ROWS):
        query, answer = query_in(cell)
        distance = math.hypot(*map(int, query.split()[:2]))
        if abs(distance - WIDE) > SIDE:
            assert (answer.replace("certain", "possible") in named) == (distance < WIDE)


def check_overtaking():
    """A FIND that's sent once a slow list is under way is answered before most of that list."""
    client = Client()
    assert client.ask("BULK") == "READY 1 1024"
    client.send("CREDIT 1024\n" + f"POINT 0 0 {DATE} {WIDE}\n" * 1024 + "END\n")
    assert client.read().startswith("ROW 1 ")

    query, answer = query_in(0)
    client.send(f"FIND {query}\n")
    rows = 1
    while (line := client.read()) != f"FOUND 1 {answer}":
        rows += line.startswith("ROW")
        assert rows < 512, "the FIND waited behind the list"


def check_half_closed_list():
    """A client that has sent all of its list, as `nc -N` does, still gets all of its rows."""
    client = Client()
    client.send("BULK\nCREDIT 1024\n" + f"POINT 0 0 {DATE} 20000000\n" * 1024 + "END\n")
    client.socket.shutdown(socket.SHUT_WR)
    replies = client.lines.read().splitlines()
    assert sum(line.startswith("ROW") for line in replies) == 1024 and replies[-1] == "DONE 1024"


def flood(stop):
    """Keeps 32 bulk calls as busy as their credit allows."""
    point = f"POINT {query_in(0)[0]}\n".encode()
    clients = [Client() for _ in range(32)]
    for client in clients:
        assert client.ask("BULK") == "READY 1 1024"
    for client in clients:
        client.socket.sendall(b"CREDIT 1000000000\n" + point * 1024)
    while not stop.is_set():
        for ready in select.select([client.socket for client in clients], [], [], 1)[0]:
            ready.sendall(point * ready.recv(1 << 20).count(b"ROW "))


def check_new_callers_in_a_flood():
    stop = multiprocessing.Event()
    flooder = multiprocessing.Process(target=flood, args=(stop,), daemon=True)
    flooder.start()
    waits = []
    for cell in range(200):
        time.sleep(0.01)
        query, answer = query_in(cell)
        began = time.monotonic()
        assert Client().ask(f"FIND {query}") == f"FOUND 1 {answer}"
        waits.append(time.monotonic() - began)
        assert waits[-1] < 2, "a new caller waited behind the bulk lists"
    stop.set()
    flooder.join()
    assert flooder.exitcode == 0
    print(f"a new caller's median wait in a flood: {sorted(waits)[100] * 1000:.1f} ms")


def check_banks():
    lines = two_banks()
    assert timed("load two banks", lambda: Clerk().load(lines)) == "LOADED 2 2"
    head, found = timed("audit them", finished_audit)
    assert head == "AUDIT 2 complete 1"
    x, y = found.split()[3:5]
    both = "FOUND 2 certain:school/north certain:school/south"
    assert Client().ask(f"FIND {x} {y} {DATE} 0") == both


def check_slow_work():
    """Neither a slow batch of rows nor an endless audit keeps a single lookup waiting."""
    assert Clerk().load(tangle()) == "LOADED 3 2"
    lister, caller = Client(), Client()
    assert lister.ask("BULK") == "READY 3 1024"

    # Each of these has to count 300,000 edges, and all of them fit in one batch.
    assert lister.ask(f"POINT 0 {FAR // 4} {DATE} 0\n" * 256 + "END\nSTATUS") == "STATUS 3 2"
    lister.send("CREDIT 256\n")
    for _ in range(10):
        assert caller.ask(f"FIND {FAR - 990} 5 {DATE} 0") == "FOUND 3 certain:office/isles"
    assert not select.select([lister.socket], [], [], 0)[0], "the lookups waited for the batch"
    assert timed("a slow batch", lister.read) == "ROW 1"

    # The next load has to cancel this audit, or its own would never start.
    assert Clerk().ask("AUDIT") == "AUDIT 3 running 0"
    small = boundary("office", "small", ["0 0", "9 0", "9 9"])
    assert Clerk().load(small) == "LOADED 4 1"
    assert finished_audit() == ["AUDIT 4 complete 0"]


def check_towns():
    """The last town has no hole in the shire."""
    lines = shire_with_towns(7_000_000, seed=3, hole_count=4899)
    assert timed("load the towns", lambda: Clerk().load(lines)) == "LOADED 5 4901"
    head, found = timed("audit them", lambda: finished_audit(seconds=30))
    assert head == "AUDIT 5 complete 1"
    assert found.startswith("OVERLAP council/shire council/t4899 ")


def check_indexing_is_elsewhere(server):
    """The serving thread does little of a load's work."""
    corners = [f"{i * i % 997} {i * i % 991}" for i in range(1000)] * 2000
    lines = boundary("office", "dense", corners)
    all_before = server.processor_seconds()
    own_before = server.processor_seconds(serving_thread_only=True)
    assert Clerk().load(lines) == "LOADED 6 1"
    own = server.processor_seconds(serving_thread_only=True) - own_before
    share = own / (server.processor_seconds() - all_before)
    print(f"the serving thread's share of a load: {share:.0%}")
    assert share < 0.75, "the index was built on the serving thread"


def check_repeated_rings():
    """The most corners, as the most rings and as two rings that differ only in their last corner."""
    isles = [[f"{i} 0", f"{i + 1} 0", f"{i} 1"] for i in range(1_333_332)]
    coast = [f"{i * 7919 % 2_000_003} {i % 1000}" for i in range(2_000_000)]
    for label, rings, reply in [
        ("many rings", isles + [isles[0][::-1]], "ERR repeated office/a"),
        ("two long rings", [coast, coast[::-1]], "ERR repeated office/a"),
        ("two that differ", [coast, coast[:-1] + [f"{FAR} 0"]], "LOADED 7 1"),
    ]:
        lines = boundary("office", "a", rings[0]) + "".join(map(ring, rings[1:]))
        began = time.monotonic()
        assert timed(label, lambda: Clerk().load(lines)) == reply
        assert time.monotonic() - began < 60


def check_files_are_private(folder):
    names = os.listdir(folder)
    assert names
    for name in names:
        assert os.stat(os.path.join(folder, name)).st_mode & 0o077 == 0, name


def check_loads_without_room(memory):
    """Whichever kind of line makes a load too large, it's refused, and a small one still fits."""
    small = boundary("office", "small", ["0 0", "9 0", "9 9"])
    many_rings = small + "RING 0 0 9 0 9 9\n" * 1_000_000
    long_ring = small + f"MORE{' 1 2' * 16_000}\n" * 249
    with Server(memory):
        client = Clerk()
        for lines in [grid("council"), many_rings, long_ring]:
            assert client.load(lines) == "ERR busy"
        assert client.load(small) == "LOADED 1 1"


def main():
    os.umask(0o022)
    for memory in ["32M", "64M", "128M", "400M"]:
        check_loads_without_room(memory)

    with Server() as server:
        check_grid()
        check_wide_circles()
        check_overtaking()
        check_half_closed_list()
        check_new_callers_in_a_flood()
        timed("restart", server.kill_and_restart)
        query, answer = query_in(12345)
        assert Client().ask(f"FIND {query}") == f"FOUND 1 {answer}"

        check_banks()
        check_slow_work()
        check_towns()
        check_indexing_is_elsewhere(server)
        check_repeated_rings()
        check_files_are_private(server.folder)
        server.shut_down(20)


if __name__ == "__main__":
    main()
