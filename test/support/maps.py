"""Builds the lines of the maps that more than one script sends."""
import functools
import random

DATE = "2027-01-09"
FAR = 1_000_000_000

# A grid of 100,000 districts with 40 corners each, which covers most of the plane.
COLUMNS, ROWS, STEPS, STEP = 400, 250, 10, 480_000
SIDE = STEPS * STEP
ORIGIN = -COLUMNS * SIDE // 2


def ring(corners):
    return "".join(
        f"{'MORE' if at else 'RING'} {' '.join(corners[at:at + 2000])}\n"
        for at in range(0, len(corners), 2000)
    )


def boundary(kind, name, corners):
    return f"BOUNDARY {kind} {name} 2020-01-01 9999-12-31\n{ring(corners)}"


def name_of(column, row):
    return f"{column:03}-{row:03}".ljust(100, "x")


@functools.cache
def grid():
    """Each border zigzags, in the same way for the districts on its two sides."""
    steps = range(STEPS)
    outline = [(i, 0) for i in steps] + [(STEPS, i) for i in steps]
    outline += [(STEPS - i, STEPS) for i in steps] + [(0, STEPS - i) for i in steps]
    outline = [(x * STEP + y % 2 * 99_991, y * STEP + x % 2 * 77_773) for x, y in outline]
    return "".join(
        boundary(
            "council",
            name_of(column, row),
            [f"{ORIGIN + column * SIDE + x} {ORIGIN + row * SIDE + y}" for x, y in outline],
        )
        for column in range(COLUMNS)
        for row in range(ROWS)
    )


def query_in(cell):
    column, row = divmod(cell % (COLUMNS * ROWS), ROWS)
    x, y = (ORIGIN + index * SIDE + SIDE // 2 for index in (column, row))
    return f"{x} {y} {DATE} 1000", f"certain:council/{name_of(column, row)}"


@functools.cache
def schools(count):
    """Squares of side 100, with 40 corners and the longest names, side by side and 316 to a row."""
    steps = range(0, 100, 10)
    outline = [(i, 0) for i in steps] + [(100, i) for i in steps]
    outline += [(100 - i, 100) for i in steps] + [(0, 100 - i) for i in steps]
    return "".join(
        boundary(
            "school",
            f"{i:0100}",
            [f"{i % 316 * 100 + x} {i // 316 * 100 + y}" for x, y in outline],
        )
        for i in range(count)
    )


def triangle_in(school):
    x, y = school % 316 * 100, school // 316 * 100
    return f"BOUNDARY school {school:0100} 2028-01-01 -\nRING {x} {y} {x + 50} {y} {x} {y + 50}\n"


def tangle(corner_count=600_000):
    """A district that crosses itself billions of times, among the islands of another.

    They don't overlap, so an audit has to go through every crossing, which would take days.
    """
    rng = random.Random(2)
    corners = [f"{rng.randrange(FAR // 2)} {rng.randrange(FAR // 2)}" for _ in range(corner_count)]
    corners[0] = "0 0"  # so that a point due north of it is outside, but within the bounds
    islands = "".join(f"RING {x} 0 {x + 100} 0 {x} {FAR}\n" for x in (-1000, FAR - 1000))

    # With a speck in two corners of its bounds, no half of those can be left out.
    corners[1] = f"{FAR // 2} {FAR // 2}"
    islands += "".join(f"RING {x} {y} {x + 5} {y} {x} {y + 5}\n" for x, y in [(9, FAR // 2 - 9), (FAR // 2 - 9, 9)])
    return boundary("office", "tangle", corners) + f"BOUNDARY office isles {DATE} -\n{islands}"
