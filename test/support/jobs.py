"""What a designer asks for, and jobs that are drawn at random."""
from fractions import Fraction as F
from typing import NamedTuple

AXES = ["width", "height"]
SQUARE = (F(100), F(100))
A4 = (F(210), F(297))
A4_FACE = (20, 20, 190, 277)  # all but a margin of 20 mm


class Job(NamedTuple):
    """As on the command line, a job has either a fraction or a number of parts."""
    size: tuple
    reach: F  # how far a pinch runs from its center
    fraction: F = None
    parts: int = None
    axis: int = 0  # an index into AXES
    areas: list = ()
    limit: F = 30
    crease: bool = False

    def marking(self, fraction):
        return self._replace(fraction=fraction, parts=None)

    def dividing(self, parts):
        return self._replace(fraction=None, parts=parts)

    def arguments(self):
        words = ["-d", str(self.parts)] if self.parts else [str(self.fraction)]
        words += ["-s", "{}x{}".format(*self.size), "--along", AXES[self.axis],
                  "-a", str(self.limit)] + ["--crease"] * self.crease
        if self.reach != min(self.size) / 40:  # Otherwise the default has to give this length.
            words += ["-p", str(self.reach)]
        for area in self.areas:
            words += ["-k", ",".join(map(str, area))]
        return words


def point(axis, along, across):
    return (along, across) if axis == 0 else (across, along)


def random_job(rng):
    """Returns a job for one fraction."""
    size = rng.choice([(210, 297), (11, F(17, 2)), (1, 1), (600, 40), (rng.randint(1, 99), 30)])
    size = tuple(map(F, size))

    # On a coarse grid, areas often share borders with each other and with folds.
    parts, areas = rng.choice([4, 8, 14, 40]), []
    for _ in range(rng.randint(0, 5)):
        (l, r), (b, t) = (
            [side * tick / parts for tick in sorted(rng.sample(range(parts + 1), 2))]
            for side in size)
        areas.append((l, b, r, t))

    denominator = rng.randint(2, rng.choice([16, 16, 100, 10**6]))
    return Job(size, fraction=F(rng.randrange(1, denominator), denominator), axis=rng.randrange(2),
               areas=areas, limit=rng.choice([0, 20, 30, 30, 45, 60, F(145, 2), 90]),
               reach=min(size) / rng.choice([10, 40, 200]), crease=rng.random() < 0.3)


def notched_job(rng):
    """Returns a job for --divide, with some divisions blocked at one edge, both or all along."""
    parts, axis, areas = rng.choice([6, 7, 8, 9, 10, 12, 15, 16]), rng.randrange(2), []
    spans = rng.choice([[(0, 5)], [(0, 5), (95, 100)], [(0, 5), (95, 100), (0, 100)]])
    for count in range(1, parts):
        for low, high in spans:
            if rng.random() < 0.25:
                middle = F(120 * count, parts)
                areas.append(point(axis, middle - 1, low) + point(axis, middle + 1, high))
    return Job(point(axis, F(120), F(100)), reach=2, parts=parts, axis=axis, areas=areas)
