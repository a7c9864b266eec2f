"""What a designer asks for, and jobs that are drawn at random."""
from collections import namedtuple
from fractions import Fraction as F

Job = namedtuple("Job", "target size axis areas limit reach crease")
AXES = ["width", "height"]


def point(axis, along, across):
    return (along, across) if axis == 0 else (across, along)


def options(job):
    arguments = ["-s", "{}x{}".format(*job.size), "--along", AXES[job.axis],
                 "-a", str(job.limit)] + ["--crease"] * job.crease
    if job.reach != min(job.size) / 40:  # Otherwise the default has to give this length.
        arguments += ["-p", str(job.reach)]
    for area in job.areas:
        arguments += ["-k", ",".join(map(str, area))]
    return arguments


def random_job(rng):
    size = rng.choice([(210, 297), (11, F(17, 2)), (1, 1), (600, 40), (rng.randint(1, 99), 30)])
    size = tuple(map(F, size))

    # On a coarse grid, areas often share borders with each other and with folds.
    parts, areas = rng.choice([4, 8, 14, 40]), []
    for _ in range(rng.randint(0, 5)):
        (l, r), (b, t) = (
            [side * tick / parts for tick in sorted(rng.sample(range(parts + 1), 2))]
            for side in size)
        areas.append((l, b, r, t))

    denominator = rng.randint(2, rng.choice([16, 16, 100, 10**6]))
    return Job(F(rng.randrange(1, denominator), denominator), size, rng.randrange(2), areas,
               rng.choice([0, 20, 30, 30, 45, 60, F(145, 2), 90]),
               min(size) / rng.choice([10, 40, 200]), rng.random() < 0.3)


def notched_job(rng):
    """Blocks some divisions at one edge, at both, or all along."""
    parts, axis, areas = rng.choice([6, 7, 8, 9, 10, 12, 15, 16]), rng.randrange(2), []
    spans = rng.choice([[(0, 5)], [(0, 5), (95, 100)], [(0, 5), (95, 100), (0, 100)]])
    for count in range(1, parts):
        for low, high in spans:
            if rng.random() < 0.25:
                middle = F(120 * count, parts)
                areas.append(point(axis, middle - 1, low) + point(axis, middle + 1, high))
    return Job(F(1, parts), point(axis, F(120), F(100)), axis, areas, 30, 2, False)
