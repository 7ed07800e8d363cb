"""Builds the lines of the maps that more than one script sends."""
import functools
import math
import random

DATE = "2027-01-09"
FAR = 1_000_000_000

# A grid of 100,000 districts with 40 corners each, which covers most of the plane.
COLUMNS, ROWS, STEPS, STEP = 400, 250, 10, 480_000
SIDE = STEPS * STEP
ORIGIN = -COLUMNS * SIDE // 2


def ring(corners):
    return "".join(
        f"{'MORE' if at else 'RING'} {' '.join(corners[at:at + 2000])}\n"
        for at in range(0, len(corners), 2000)
    )


def boundary(kind, name, corners):
    return f"BOUNDARY {kind} {name} 2020-01-01 9999-12-31\n{ring(corners)}"


def name_of(column, row):
    return f"{column:03}-{row:03}".ljust(100, "x")


@functools.cache
def grid(kind):
    """Each border zigzags, in the same way for the districts on its two sides."""
    steps = range(STEPS)
    outline = [(i, 0) for i in steps] + [(STEPS, i) for i in steps]
    outline += [(STEPS - i, STEPS) for i in steps] + [(0, STEPS - i) for i in steps]
    outline = [(x * STEP + y % 2 * 99_991, y * STEP + x % 2 * 77_773) for x, y in outline]
    return "".join(
        boundary(
            kind,
            name_of(column, row),
            [f"{ORIGIN + column * SIDE + x} {ORIGIN + row * SIDE + y}" for x, y in outline],
        )
        for column in range(COLUMNS)
        for row in range(ROWS)
    )


def query_in(cell):
    """A query in the middle of one of the grid's councils, and its answer."""
    column, row = divmod(cell % (COLUMNS * ROWS), ROWS)
    x, y = (ORIGIN + index * SIDE + SIDE // 2 for index in (column, row))
    return f"{x} {y} {DATE} 1000", f"certain:council/{name_of(column, row)}"


def corner_of(school):
    """The southwest corner of its square. They have sides of 100, and are 316 to a row."""
    return school % 316 * 100, school // 316 * 100


@functools.cache
def schools(count, name="{:0100}"):
    """Squares side by side, with 40 corners each. By default they have the longest names."""
    steps = range(0, 100, 10)
    outline = [(i, 0) for i in steps] + [(100, i) for i in steps]
    outline += [(100 - i, 100) for i in steps] + [(0, 100 - i) for i in steps]
    return "".join(
        boundary("school", name.format(i), [f"{west + x} {south + y}" for x, y in outline])
        for i, (west, south) in enumerate(map(corner_of, range(count)))
    )


def triangle_in(school):
    x, y = corner_of(school)
    return f"BOUNDARY school {school:0100} 2028-01-01 -\nRING {x} {y} {x + 50} {y} {x} {y + 50}\n"


def longest_coast():
    """The 4,000,000 corners of one ring."""
    return [f"{i * 100} {i % 7}" for i in range(3_999_999)] + ["0 1000"]


def round_islands(per_row, corner_count, side, seed):
    """The corners of each. They're spread over a square with this side, and no two line up."""
    rng, scale = random.Random(seed), side / (per_row * 100_000)
    radius, angles = 33_000 * scale, [math.tau * i / corner_count for i in range(corner_count)]
    offsets = [(round(radius * math.cos(a)), round(radius * math.sin(a))) for a in angles]
    for place in range(per_row * per_row):
        cell = divmod(place, per_row)
        x, y = (round((i * 100_000 + rng.randrange(40_000, 60_000)) * scale) for i in cell)
        yield [f"{x + dx} {y + dy}" for dx, dy in offsets]


def shire_with_towns(side, seed, hole_count=4900):
    """4,900 round towns of 400 corners, and a square council with a hole for each of the first."""
    towns = list(round_islands(70, 400, side, seed))
    shire = boundary("council", "shire", ["0 0", f"{side} 0", f"{side} {side}", f"0 {side}"])
    holes = "".join(map(ring, towns[:hole_count]))
    return shire + holes + "".join(boundary("council", f"t{i}", it) for i, it in enumerate(towns))


def tangle(corner_count=600_000):
    """A district that crosses itself billions of times, among the islands of another.

    They don't overlap, so an audit has to go through every crossing, which would take days.
    """
    rng = random.Random(2)
    corners = [f"{rng.randrange(FAR // 2)} {rng.randrange(FAR // 2)}" for _ in range(corner_count)]
    corners[0] = "0 0"  # so that a point due north of it is outside, but within the bounds
    islands = "".join(f"RING {x} 0 {x + 100} 0 {x} {FAR}\n" for x in (-1000, FAR - 1000))

    # With a speck in two corners of its bounds, no half of those can be left out.
    corners[1] = f"{FAR // 2} {FAR // 2}"
    islands += "".join(f"RING {x} {y} {x + 5} {y} {x} {y + 5}\n" for x, y in [(9, FAR // 2 - 9), (FAR // 2 - 9, 9)])
    return boundary("office", "tangle", corners) + f"BOUNDARY office isles {DATE} -\n{islands}"
