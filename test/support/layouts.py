"""The most awkward layouts of protected areas that have to be answered in time.

They have up to 1,000 areas, and borders of up to 17 digits. The sheet is 1000 x 1000, so a pinch
runs 25 each way unless a layout says otherwise.
"""
import random

from .harness import run

HAIR = 2.0 ** -43  # This changes the last digit of a float from 512 to 1000.
rng = random.Random(5)


def about(low, high):
    return rng.uniform(low, high)


def turned(areas):
    return [(bottom, left, top, right) for left, bottom, right, top in areas]


def frame(depth):
    sides = [(0, 0, depth, 1000), (1000 - depth, 0, 1000, 1000)]
    return sides + turned(sides)


def staircases(count):
    """No area holds another, and each on the left shares a border with each on the right."""
    steps = [(about(0, 1) + step) * 400 / count for step in range(count // 2)]
    return ([(100 + step, 300 - step, 500, 600 + step) for step in steps]
            + [(500, 301 - step, 900 - step, 601 + step) for step in steps])


def quarters(count):
    """Each area has a corner in the middle of the sheet."""
    corners = [(about(30, 970), about(30, 970)) for _ in range(count)]
    return [(min(x, 500), min(y, 500), max(x, 500), max(y, 500)) for x, y in corners]


def strewn(count, size, low=0, high=1000):
    spots = [(about(low, high - size), about(low, high - size)) for _ in range(count)]
    return [(x, y, x + about(0, size), y + about(0, size)) for x, y in spots]


def stripes(count, filled):
    """These run nearly from side to side, and leave gaps unless they fill their share."""
    pitch = 980 / count
    return [(about(0, 9), 10 + pitch * row, about(991, 1000), 10 + pitch * (row + filled))
            for row in reversed(range(count))]


def corridors(parts, half_width):
    """Leaves a lane around each division, a hair narrower than it's said to be."""
    return [(1000 * count / parts + half_width - HAIR, 0,
             1000 * (count + 1) / parts - half_width + HAIR, 1000) for count in range(parts)]


def layouts():
    """Yields a name, the areas, and any options."""
    yield "staircases", staircases(1000), []
    yield "two pairs of staircases", staircases(500) + turned(staircases(500)), []
    yield "quarters", quarters(1000), []
    yield "specks", strewn(1000, 10), ["-p", "2"]
    yield "a heap of specks", strewn(1000, 1, 490, 510), ["-p", "200"]
    yield "a frame that hides every edge", strewn(996, 5, 100, 200) + frame(1), []
    yield "narrow gaps", stripes(1000, 0.5), ["-p", "0.1"]
    yield "no gaps", stripes(998, 1.01) + turned(frame(11)[:2]), []
    yield "a lattice", stripes(500, 0.1) + turned(stripes(500, 0.1)), ["-p", "0.1"]
    yield "room only by eye", stripes(998, 0.1) + [
        (30, 0, 970, 1), (30, 999, 970, 1000)], ["-p", "0.1"]
    yield "slivers on the divisions", strewn(940, 3) + [
        (1000 * count / 61 - HAIR, 0, 1000 * count / 61 + HAIR, 1000) for count in range(1, 61)], []
    yield "slivers on the halves", strewn(998, 3, 100, 200) + [
        (500 - HAIR, 0, 500 + HAIR, 1000), (0, 500 - HAIR, 1000, 500 + HAIR)], []
    yield "a margin that's a hair too narrow", [
        (25 - HAIR, 25 - HAIR, 975 + HAIR, about(900, 980)) for _ in range(1000)], []
    yield "lanes that are a hair too narrow", corridors(61, 6) * 16, ["-p", "2"]


def run_on_each_layout(*targets):
    """Each target is the rest of a command line, such as "-d 61"."""
    for name, areas, options in layouts():
        assert len(areas) <= 1000, name
        print(f"Timing {name}", flush=True)
        for area in areas:
            options += ["-k", ",".join(f"{side:.14f}" for side in area)]
        for target in targets:
            run([*target.split(), "-s", "1000x1000", *options])
