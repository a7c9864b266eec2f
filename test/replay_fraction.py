#!/usr/bin/env python3
"""Follows what $PROGRAM prints for one fraction on the model, and checks every rule there."""
import math
import random
from fractions import Fraction as F

from support.harness import checking, expect_broken, need, read, run
from support.jobs import A4, A4_FACE, AXES, SQUARE, Job, point, random_job
from support.paper import Paper, is_clean, line_at, part_way, pinch, protected_stretches
from support.sentences import SIDES, check_length, check_warnings, split_warnings


def check_introduction(job, text):
    target, *said = read(
        rf"Target: (\S+) of the {AXES[job.axis]} of a (.+) x (.+) sheet, "
        rf"(.+) from the {['left', 'bottom'][job.axis]} edge\.\n.+\n"
        r"A pinch runs (.+) each way from its center, or (.+) if it's placed by eye\.", text)
    need(F(target) == job.fraction, "misstates the target")
    lengths = [*job.size, job.fraction * job.size[job.axis], job.reach, 2 * job.reach]
    for words, length in zip(said, lengths):
        check_length(words, length)


def check_error(job, error, line):
    said, distance, side = read(
        rf"Error: (\S+) of the {AXES[job.axis]}, which is (.+?) ([a-z ]+) the target\.", line)
    need(error != 0 and F(said) == error and side == SIDES[job.axis][error > 0],
         "misstates an error")
    check_length(distance, abs(error) * job.size[job.axis])


def check_full_crease(job, share, lines):
    fits = is_clean(line_at(job, share), job.areas)
    need(not any("edge to edge" in line for line in lines[:-1]), "creases an early fold in full")
    need(("edge to edge" in lines[-1], lines[-1].startswith("The last fold stays a pinch"))
         == (job.crease and fits, job.crease and not fits), "is wrong about the full crease")


def has_room(job, fold):
    """Says whether a pinch of the usual length fits anywhere on the target's line."""
    length = job.size[1 - job.axis]

    # A pinch that fits can be slid along until it reaches the edge or touches an area.
    spots = [0] + [area[3 - job.axis] + job.reach for area in job.areas]
    return any(is_clean(pinch(fold, part_way(fold, spot / length), job.reach), job.areas)
               for spot in spots if spot <= length)


def check_no_exact(job, lines):
    no_room = ("No exact sequence: the protected areas leave no room to mark "
               f"{job.fraction} of the {AXES[job.axis]}.")
    too_long = ("No exact sequence: the protected areas leave no room for a pinch this long at "
                f"{job.fraction} of the {AXES[job.axis]}. A shorter --pinch may help.")
    not_found = ("No exact sequence was found. "
                 "A shorter --pinch, a lower --min-angle or less to keep clean may help.")
    fold = line_at(job, job.fraction)
    if all(protected_stretches(fold, job.areas)):
        verdict = no_room
    else:
        verdict = not_found if has_room(job, fold) else too_long
    need(lines == [verdict], "is wrong about the room")


def check(job, output):
    """Follows each sequence, and returns whether one is exact."""
    has_exact, last_folds, last_error = False, math.inf, -1
    introduction, *sections = output.split("\n\n")
    need(sections and sections[0].startswith(("Exact", "No exact")), "gives no verdict")
    if sections[0].startswith("No exact"):
        check_no_exact(job, sections.pop(0).splitlines())
        last_error = 0  # Whatever follows has to miss the target.

    for section in sections:
        (heading, *lines), warnings = split_warnings(section.splitlines())
        kind, folds, said = read(r"(Exact|Approximate), in (\d+) folds?: (\S+)", heading)
        printed = [line for line in lines if line.startswith(" ")]
        steps = Paper(job).follow(printed)
        share = steps[-1].share
        need(share == F(said) and len(printed) == 2 * int(folds), "has the wrong heading")
        if kind == "Exact":
            need(share == job.fraction, "isn't exact")
            has_exact = True
        else:
            check_error(job, share - job.fraction, lines[0])
            need(int(folds) <= 7, "has too long an approximation")

        check_full_crease(job, share, lines)
        check_warnings(job, steps, steps[-1:], warnings)
        error = abs(share - job.fraction)
        need(int(folds) < last_folds and error > last_error, "isn't simpler than the one before")
        last_folds, last_error = int(folds), error

    need(len(sections) - has_exact <= 3, "has too many approximations")
    check_introduction(job, introduction)
    return has_exact


def replay(job):
    done = run(job.arguments())
    with checking(done):
        need(done.returncode == (0 if check(job, done.stdout) else 1), "has the wrong exit code")
    return done


def check_the_model():
    """The model has to object when a job's folds are used for a stricter one."""
    job = Job((F(8), F(8)), reach=F(1, 5), fraction=F(1, 7))
    output = replay(job).stdout
    blocked = job._replace(areas=[(1, 0, 2, 8)])
    square_only = job._replace(fraction=F(1, 3), limit=90)
    third = Job((F(120), F(120)), reach=2, fraction=F(1, 3))
    in_gap = third._replace(fraction=F(1, 2), areas=[(0, 0, 120, 54), (0, 66, 120, 120)])
    for stricter, text, rule in [
        (job, output.replace("to pinch 1", "to pinch 3"), "uses a mark that isn't there"),
        (job._replace(fraction=F(2, 7)), output, "isn't exact"),
        (job._replace(areas=[(0, 3, 1, 4), (0, 4, 1, 5)]), output, "creases a protected area"),
        (third._replace(areas=[(45, 70, 50, 75)]), replay(third).stdout,
         "leaves no allowance for the eye"),
        (in_gap._replace(areas=[(0, 0, 120, 55)]), replay(in_gap).stdout,
         "leaves no allowance for the eye"),
        (job._replace(limit=60), output, "uses a shallow crossing"),
        (job, output.replace("-1/56", "1/56"), "misstates an error"),
        (job._replace(reach=F(1, 6)), output, "misstates a length"),
        (job._replace(crease=True), output, "is wrong about the full crease"),
        (job, output.replace("%", "1%"), "misstates a percentage"),
        (job, output.replace("14.3%", "14%"), "rounds a percentage too far"),
        (job, "", "gives no verdict"),
        (job, replay(blocked).stdout, "is wrong about the room"),
        (job._replace(areas=[(1, 0, 2, F(79, 10))]), replay(blocked).stdout,
         "is wrong about the room"),
        (square_only._replace(areas=[(2, 0, 3, 8)]), replay(square_only).stdout,
         "is wrong about the room"),
    ]:
        expect_broken(rule, check, stricter, text)


def check_narrow_gaps():
    """Leaves one gap on the target's line, just under or just at the size that a pinch needs."""
    hair = F(1, 10**20)
    for low, high, verdict in [
        (48, 48, "no room to mark"), (48, 48 + hair, "this long"),
        (48, 52 - hair, "this long"), (48, 52, "was found"),
        (46, 54 - hair, "was found"), (46, 54, "was found"),
        (44, 56 - hair, "was found"), (44, 56, "Exact"),
        (0, 0, "no room to mark"), (0, hair, "this long"), (100 - hair, 100, "this long"),
        (0, 2 - hair, "this long"), (0, 2, "Exact"),
        (98 + hair, 100, "this long"), (98, 100, "Exact"),
    ]:
        for axis in (0, 1):
            # The target runs through the areas, or else along the border that they share.
            for columns in [(40, 60)], [(40, 50), (50, 60)]:
                areas = [point(axis, near, start) + point(axis, far, end)
                         for near, far in columns
                         for start, end in [(high, 100), (0, low)] if start < end]
                job = Job(SQUARE, reach=2, fraction=F(1, 2), axis=axis, areas=areas)
                assert verdict in replay(job).stdout, job


def check_close_guides():
    """Step 1 is 25 from the mark, and so it's beside it once the pinch is over 50."""
    for axis in (0, 1):
        for fraction in F(1, 4), F(3, 4):
            for reach, count in (50, 0), (50 + F(1, 10**20), 1):
                job = Job(SQUARE, reach=reach, fraction=fraction, axis=axis)
                assert replay(job).stdout.count("only a guide") == count, job


def crowded_job(rng):
    """Strews areas along the target's line. Their ends meet, overlap or leave slivers between."""
    axis, areas = rng.randrange(2), []
    ends = [0, *sorted(rng.sample(range(10, 90), rng.randint(1, 4))), 100]
    for start, end in zip(ends, ends[1:]):
        start = max(start + rng.choice([0, 0, 0, 0, -30, -1, F(1, 1000)]), 0)
        end = min(end + rng.choice([0, 0, 0, 0, 30, -F(1, 1000)]), 100)
        columns = rng.choice([[(0, 100)]] * 4 + [[(0, 50), (50, 100)]] * 2 + [[(50, 100)]])
        areas += [point(axis, near, start) + point(axis, far, end) for near, far in columns]

    rng.shuffle(areas)
    return Job(SQUARE, reach=2, fraction=F(1, 2), axis=axis, areas=areas)


def check_crowded_lines():
    rng = random.Random(2)
    outputs = [replay(crowded_job(rng)).stdout for _ in range(100)]
    for verdict in "no room to mark", "this long":
        assert sum(verdict in output for output in outputs) >= 15, verdict


def main():
    check_the_model()
    check_narrow_gaps()
    check_crowded_lines()
    check_close_guides()

    # The designer's own job: each seventh and thirteenth of A4, around a clean face.
    for parts in (7, 13):
        for count in range(1, parts):
            for axis in (0, 1):
                job = Job(A4, reach=5, fraction=F(count, parts), axis=axis, areas=[A4_FACE],
                          crease=True)
                assert replay(job).returncode == 0, job

    rng = random.Random(1)
    results = [replay(random_job(rng)) for _ in range(200)]
    exact = sum(done.returncode == 0 for done in results)
    assert sum("only a guide" in done.stdout for done in results) >= 20
    assert exact >= 130, f"only {exact} of the jobs had an exact sequence"


if __name__ == "__main__":
    main()
