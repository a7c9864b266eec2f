#!/usr/bin/env python3
"""Follows what $PROGRAM prints for --divide on the model, and compares it with single runs."""
import math
import random
import re
from collections import Counter
from fractions import Fraction as F

from support.harness import checking, expect_broken, need, read, run
from support.jobs import A4, A4_FACE, AXES, SQUARE, Job, notched_job, point, random_job
from support.paper import DIRECTIONS, ENDS, Paper, free_edges, is_clean, line_at, part_way, pinch
from support.sentences import check_length, check_warnings, split_warnings

seen = Counter()


def divisions(job):
    return [F(count, job.parts) for count in range(1, job.parts)]


def can_pinch(job, share):
    """Says whether there's room at an edge, or by eye with its allowance just beyond an area."""
    line, length, allowance = line_at(job, share), job.size[1 - job.axis], 3 * job.reach
    spots = [area[3 - job.axis] + allowance for area in job.areas]
    return free_edges(job, share) or any(
        is_clean(pinch(line, part_way(line, spot / length), allowance), job.areas)
        for spot in spots if spot < length)


def check_list(job, steps, lines, alone):
    """Returns the step that marks each division."""
    marks = {step.share: step for step in steps if step.share in divisions(job)}
    guides = [str(step.number) for step in steps if step not in marks.values()]
    need(len(marks) == sum(step.share in marks for step in steps), "folds a division twice")
    need(lines[len(divisions(job)):] == [f"Only guides: {', '.join(guides)}."] * bool(guides),
         "is wrong about the guides")
    need(len(lines) >= len(divisions(job)), "leaves a division off the list")

    for share, line in zip(divisions(job), lines):
        if share not in marks:
            need(alone[share][0].startswith("No exact"), "misses what a single run marks")
            need(line == f"{share}: {alone[share][0]}", "gives the wrong sentence")
            continue

        fits = is_clean(line_at(job, share), job.areas)
        is_full = job.crease and fits
        note = " A full crease would enter a protected area." * (job.crease and not fits)
        name, distance = read(
            rf"{share}: (\w+ \d+), (.+) from the {ENDS[job.axis][0]} edge\.{note}", line)
        need(name == f"{'crease' if is_full else 'pinch'} {marks[share].number}",
             "names the wrong step")
        need(is_full == (marks[share].presses == ["from edge to edge"]), "is wrong about a crease")
        check_length(distance, share * job.size[job.axis])

    need(all(step in marks.values() for step in steps if "from edge to edge" in step.presses),
         "creases a guide")
    return marks


def midway_fold(job, share, made):
    """Returns how to fold a division from those that are made, if it can be.

    An edge is used if one will do, or else the closest two pinches that are at the same edge.
    """
    near, far = ENDS[job.axis]
    if share == F(1, 2):
        return f"Bring the {near} edge to the {far} edge"
    for edge, landing in (near, 2 * share), (far, 2 * share - 1):
        if landing in made:
            return f"Bring the {edge} edge to pinch {made[landing].number}"
    for low in sorted((low for low in made if low < share and 2 * share - low in made), reverse=True):
        pair = made[low], made[2 * share - low]
        for edge in ENDS[1 - job.axis]:
            if all(f"at the {edge} edge" in step.presses for step in pair):
                return (f"Bring pinch {pair[0].number} to pinch {pair[1].number}, "
                        f"along the {edge} edge")
    return None


def check_order(job, steps, marks):
    made = {}
    for step in steps:
        folds = ((share, midway_fold(job, share, made)) for share in sorted(marks.keys() - made))
        share, fold = next(((share, fold) for share, fold in folds if fold), (None, None))
        need(not fold or step.how == f"{fold} ({share} {DIRECTIONS[job.axis]}).",
             "doesn't take the lowest division next")
        if step.share in marks:
            made[step.share] = step

    need(not any(midway_fold(job, share, made) and can_pinch(job, share)
                 for share in divisions(job) if share not in made), "stops short")


def check_pinches(job, steps, marks, alone):
    for share, step in marks.items():
        edges = [f"at the {edge} edge" for edge in free_edges(job, share)]
        need(step.presses in (edges[:1], edges) or not edges, "pinches in an unusual place")
        if not edges and alone[share][0].startswith("Exact"):
            need(alone[share][-1].strip() == f"Pinch {step.presses[0]}.",
                 "pinches in an unusual place")
        if len(step.presses) > 1:
            seen["both edges"] += 1
            far = ENDS[1 - job.axis][1]
            use = rf"pinch {step.number}( at|,| to pinch \d+,)( along)? the {far} edge"
            need(any(re.search(use, later.how) for later in steps), "makes a needless pinch")


def check_fold_count(job, count, marks, alone):
    runs = {share: len(lines) // 2 for share, lines in alone.items() if lines[0].startswith("Exact")}
    need(count <= sum(runs.values()) + len(marks.keys() - runs), "is longer than its limit")
    seen["longer than the runs"] += count > sum(runs.values())

    shortest = min((runs[share] for share in runs if share.denominator == job.parts),
                   default=math.inf)
    if any(all(edge in free_edges(job, share) for share in divisions(job))
           for edge in ENDS[1 - job.axis]):
        seen["one edge"] += 1
        need(count <= shortest + job.parts - 2, "takes too many folds")


def check(job, output, alone):
    """Returns the steps, and whether every division is marked."""
    introduction, *middle, listing = (part.splitlines() for part in output.split("\n\n"))
    said = read(rf"Target: {job.parts} equal parts of the {AXES[job.axis]} of a (.+) x (.+) sheet, "
                r"each (.+)\.", introduction[0])
    for words, length in zip(said, [*job.size, job.size[job.axis] / job.parts]):
        check_length(words, length)

    heading, *lines = middle[0] if middle else [None]
    steps = Paper(job).follow(lines)
    listing, warnings = split_warnings(listing)
    marks = check_list(job, steps, listing, alone)
    check_warnings(job, steps, marks.values(), warnings)
    seen["warnings"] += bool(warnings)
    folds = f"{len(steps)} fold{'s' * (len(steps) != 1)}"
    expected = f"Exact, in {folds}: {len(marks)} of {job.parts - 1} marked" if marks else None
    need(heading == expected, "has the wrong heading")
    if not job.crease:
        check_pinches(job, steps, marks, alone)
        check_order(job, steps, marks)
        check_fold_count(job, len(steps), marks, alone)
    return steps, len(marks) == job.parts - 1


def single_runs(job):
    """Returns the lines of each division's own verdict, with its steps if it has any."""
    outputs = {share: run(job.marking(share).arguments()).stdout for share in divisions(job)}
    return {share: split_warnings(output.split("\n\n")[1].splitlines())[0]
            for share, output in outputs.items()}


def score(job, done):
    """Returns the divisions that have an opposite pinch, how many are marked, and the folds."""
    with checking(done):
        lines = [line for line in done.stdout.splitlines() if line.startswith(" ")]
        steps = Paper(job).follow(lines)
    marks = [step for step in steps if step.share in divisions(job)]
    return [step.share for step in marks if len(step.presses) > 1], len(marks), len(steps)


def check_opposite_pinches(job):
    """Protecting a division's opposite pinch mustn't lead to a tidier sequence."""
    done = run(job.arguments())
    opposite, marked, folds = score(job, done)
    hair, far = min(job.size) / 10**9, job.size[1 - job.axis]
    for share in opposite:
        at = share * job.size[job.axis]
        speck = point(job.axis, at - hair, far - hair) + point(job.axis, at + hair, far)
        trial = job._replace(areas=[*job.areas, speck])
        other_opposite, other_marked, other_folds = score(trial, run(trial.arguments()))
        seen["needed at both edges"] += 1
        is_no_worse = other_marked >= marked and other_folds <= folds
        with checking(done):
            need(not (len(other_opposite) < len(opposite) and is_no_worse),
                 f"pinches {share} at both edges for nothing")


def replay(job):
    """Checks the job with and without --crease, and returns its steps."""
    alone, folds = single_runs(job._replace(crease=False)), []
    for variant in job._replace(crease=True), job._replace(crease=False):
        done = run(variant.arguments())
        with checking(done):
            steps, is_complete = check(variant, done.stdout, alone)
            need(done.returncode == (0 if is_complete else 1), "has the wrong exit code")
            folds.append([step.how.replace("crease", "pinch") for step in steps])
            need(folds[0] == folds[-1], "has other folds with --crease")

    check_opposite_pinches(job._replace(crease=False))
    seen["complete" if is_complete else "incomplete"] += 1
    seen["several crossings"] += sum("the crossing" in step.how for step in steps) > 1
    return steps


def check_the_model():
    """The model has to object when a sequence is spoiled."""
    job = Job((F(160), F(100)), reach=F(5, 2), parts=8)
    output, alone = run(job.arguments()).stdout, single_runs(job)
    for old, new, rule in [
        ("along the bottom", "along the top", "uses a mark that isn't there"),
        ("pinch 2 to pinch 1", "pinch 1 to pinch 2", "names the higher pinch first"),
        ("3/8: pinch 4", "3/8: pinch 5", "names the wrong step"),
        ("7/8: pinch 7, 140 from the left edge.\n", "", "leaves a division off the list"),
        ("the right edge to pinch 1 (3/4", "the right edge to crease 1 (3/4",
         "uses a mark that isn't there"),
        ("(7/8 across).\n     Pinch at the bottom", "(7/8 across).\n     Pinch at the top",
         "pinches in an unusual place"),
        ("bottom edge.\n\n", "bottom edge, and at the top edge.\n\n", "makes a needless pinch"),
    ]:
        expect_broken(rule, check, job, output.replace(old, new), alone)


def main():
    check_the_model()

    a4 = Job(A4, reach=F(21, 4), parts=7, areas=[A4_FACE])
    assert len(replay(a4)) <= 13 and len(replay(a4.dividing(13))) <= 19
    replay(a4._replace(parts=63, axis=1))

    # Only the left half of the bottom edge is free. If 15/32 has room only by eye, it's still marked,
    # but can't be brought to 1/2 for 31/64.
    half = [(0, 2, 320, 100), (160, 0, 320, 2)]
    by_eye = [(0, 2, 149, 100), (151, 2, 320, 100), (160, 0, 320, 2), (148, 0, 152, 40),
              (148, 60, 152, 100)]
    for parts, areas, folds in (32, half, 16), (64, half, 32), (32, by_eye, 16), (64, by_eye, 31):
        assert len(replay(Job((F(320), F(100)), reach=2, parts=parts, areas=areas))) == folds
    assert seen["longer than the runs"] == 4, seen

    # With a long pinch, a guide is beside several divisions, and 1/2 is midway between two.
    for parts in range(5, 16):
        replay(Job(SQUARE, reach=30, parts=parts, axis=parts // 2 % 2))

    rng = random.Random(3)
    for _ in range(80):
        replay(notched_job(rng))
    for _ in range(40):
        replay(random_job(rng).dividing(rng.randint(2, 14)))

    # A run can only pinch a division at both edges if halving reaches it, so these are all even.
    for width, height in (100, 100), (210, 297), (400, 120):
        for margin in 0, 15, 20:
            areas = [(margin, margin, width - margin, height - margin)] * (margin > 0)
            for parts in 6, 10, 12, 14, 18, 20, 24, 28, 40, 48:
                size = F(width), F(height)
                check_opposite_pinches(Job(size, reach=min(size) / 40, parts=parts, areas=areas))

    for kind in ("complete", "incomplete", "one edge", "both edges", "several crossings", "warnings",
                 "needed at both edges"):
        assert seen[kind] >= 5, seen


if __name__ == "__main__":
    main()
