#!/usr/bin/env python3
"""Sends the built server amendments of a few corners, beside the largest districts.

The test runner starts this in an empty folder, and sets PROGRAM and PORT.
"""
import random
import sys

sys.dont_write_bytecode = True
from support.maps import boundary, ring, round_islands, schools, shire_with_towns
from support.server import Clerk, Client, Server, finished_audit

SIDE = 31_600_000


def islands():
    return round_islands(316, 40, SIDE, seed=4)


def edge(dates, corners):
    return f"BOUNDARY council edge {dates}\nRING {corners}\n"


def strip(n, dates):
    return edge(dates, f"-{n} -{n} {SIDE} -{n} {SIDE} 0 0 0 0 {SIDE} -{n} {SIDE}")


def amend_quickly(server, label, edition, lines):
    """It goes by processor time, which is steady on a busy machine."""
    finished_audit()
    client, before = Clerk(), server.processor_seconds()
    reply = client.amend(edition, lines)
    seconds = server.processor_seconds() - before
    print(f"{label}: {seconds:.2f} s", flush=True)
    assert seconds < 1
    return reply


def move_the_strip(server, label, count):
    moved = strip(2000, "2028-01-01 -")
    assert amend_quickly(server, f"move a strip beside {label}", 1, moved) == f"AMENDED 2 {count + 1}"
    stages = strip(2000, "2028-01-01 2029-01-01") + strip(3000, "2029-01-01 -")
    assert amend_quickly(server, "in two stages", 2, stages) == f"AMENDED 3 {count + 2}"


def check_overlap(reply, other, date):
    """The point is in the other district. Returns it."""
    words = reply.split()
    assert words[:4] + words[6:] == ["ERR", "overlap", "council/edge", f"council/{other}", date], reply
    x, y = map(int, words[4:6])
    assert Client().ask(f"FIND {x} {y} {date} 0").endswith(f" certain:council/{other}")
    return x, y


def check_islands():
    isles = "BOUNDARY council isles 2020-01-01 -\n" + "".join(map(ring, islands()))
    with Server("2G") as server:
        assert Clerk().load(isles + strip(1000, "2020-01-01 -")) == "LOADED 1 2"
        move_the_strip(server, "islands", 2)

        hook = f"-1000 -1000 {SIDE} -1000 {SIDE} 0 0 0 0 31500000 50000 31500000 50000 {SIDE} -1000 {SIDE}"
        reply = amend_quickly(server, "onto an island", 3, edge("2030-01-01 -", hook))
        x, y = check_overlap(reply, "isles", "2030-01-01")
        assert x < 50_000 and 31_500_000 <= y < SIDE


def check_towns():
    shire = shire_with_towns(SIDE, seed=4)
    with Server("2G") as server:
        assert Clerk().load(shire + strip(1000, "2020-01-01 -")) == "LOADED 1 4902"
        move_the_strip(server, "towns", 4902)


def thin_shapes(rng):
    """Each spans the islands and holds none. A channel runs along each multiple of 100,000."""
    a, b = (rng.randrange(1, 316) * 100_000 for _ in range(2))
    far = SIDE + 900
    return {
        "a frame": f"-900 -900 {far} -900 {far} {far} -900 {far}\nRING 0 0 {SIDE} 0 {SIDE} {SIDE} 0 {SIDE}",
        "two channels": f"{a} 0 {a + 9} 0 {a + 9} {b} {SIDE} {b} {SIDE} {b + 9} {a} {b + 9}",
        "a diagonal": f"0 0 9 0 {SIDE} {SIDE - 9} {SIDE} {SIDE}",
        "distant specks": f"0 {SIDE} 9 {SIDE} 0 {SIDE - 9}\nRING {SIDE} 0 {SIDE} 9 {SIDE - 9} 0",
    }


def check_thin_shapes():
    """A small shape's time goes by what's near it, and not by what's within its bounds."""
    rings = [it for place, it in enumerate(islands()) if place // 316 != place % 316]
    as_one = "BOUNDARY council isles 2020-01-01 -\n" + "".join(map(ring, rings))
    as_many = "".join(boundary("council", i, it) for i, it in enumerate(rings))
    for neighbors, lines in [("one district", as_one), ("many", as_many)]:
        with Server("2G") as server:
            assert Clerk().load(lines).startswith("LOADED 1 ")
            for edition, (label, corners) in enumerate(thin_shapes(random.Random(5)).items(), 1):
                years = "".join(edge(f"{y}-01-01 {y + 1}-01-01", corners) for y in range(2030, 2033))
                reply = amend_quickly(server, f"{label} among {neighbors}", edition, years)
                assert reply.startswith(f"AMENDED {edition + 1} "), reply


def check_distant_island():
    lines = "".join(
        f"BOUNDARY school {0:0100} {2030 + i}-01-01 {2031 + i}-01-01\nRING 0 0 100 0 100 100 0 100\n"
        f"RING 31600 31600 {31700 + i} 31600 {31700 + i} {31700 + i} 31600 {31700 + i}\n"
        for i in range(5)
    )
    with Server("2G") as server:
        assert Clerk().load(schools(316 * 316)) == "LOADED 1 99856"
        assert amend_quickly(server, "a distant island", 1, lines) == "AMENDED 2 99862"


def main():
    check_thin_shapes()
    check_distant_island()
    check_islands()
    check_towns()


if __name__ == "__main__":
    main()
