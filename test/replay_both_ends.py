#!/usr/bin/env python3
"""Works out what --both-ends should print from what $PROGRAM prints without it.

Everything but the extra pinches, and the sentences about protected ends, has to stay the same.
"""
import random
import re
from collections import Counter
from fractions import Fraction as F

from support.harness import checking, need, run
from support.jobs import SQUARE, Job, notched_job, random_job
from support.paper import ENDS, Paper, free_edges
from support.sentences import split_warnings

LAST_FOLD = "The last fold isn't pinched at both ends, since that would enter a protected area."
DIVISION = "Pinching both ends would enter a protected area."
seen = Counter()


def pinch_ends(job, share, steps, number):
    """Rewrites how a step is pressed, and returns whether one of its ends is protected."""
    indent, verb, words = re.fullmatch(r"( +)(\w+) (.+)\.", steps[2 * number - 1]).groups()
    if verb == "Crease":
        seen["full crease"] += 1
        return False

    free, usual = free_edges(job, share), words.split(", and ")
    ends = [f"at the {edge} edge" for edge in ENDS[1 - job.axis] if edge in free]
    presses = [press for press in usual if press not in ends] + ends
    steps[2 * number - 1] = f"{indent}Pinch {', and '.join(presses)}."
    seen[f"{len(free)} free, {len(usual)} pinched"] += 1
    return len(free) < 2


def for_fraction(job, sections):
    for lines in sections[1:]:
        if lines[0].startswith("No exact"):
            continue
        seen[lines[0].split(",")[0]] += 1
        places = [place for place, line in enumerate(lines) if line.startswith(" ")]
        steps = [lines[place] for place in places]
        last = Paper(job).follow(steps)[-1]
        if pinch_ends(job, last.share, steps, last.number):
            lines.insert(len(split_warnings(lines)[0]), LAST_FOLD)
        Paper(job).follow(steps)
        lines[places[0]:places[-1] + 1] = steps


def for_divisions(job, sections):
    if len(sections) == 2:  # No division is marked.
        return
    _, (_, *steps), listing = sections
    for place, line in enumerate(listing):
        if match := re.match(r"(\S+): (?:pinch|crease) (\d+),", line):
            if pinch_ends(job, F(match[1]), steps, int(match[2])):
                listing[place] += f" {DIVISION}"
    Paper(job).follow(steps)
    sections[1][1:] = steps


def replay(job):
    without, done = run(job.arguments()), run([*job.arguments(), "-b"])
    sections = [part.splitlines() for part in without.stdout.split("\n\n")]
    with checking(done):
        need(done.returncode == without.returncode, "has another exit code")
        (for_divisions if job.parts else for_fraction)(job, sections)
        expected = "\n\n".join("\n".join(lines) for lines in sections) + "\n"
        need(done.stdout == expected, f"should print\n{expected}\nbut prints")


def check_narrow_margins():
    """Leaves a margin at one end that's just under, or just at, the length of a pinch."""
    for margin in 2 - F(1, 10**20), 2:
        for area in (0, margin, 100, 50), (0, 50, 100, 100 - margin):
            for axis, turned in enumerate([area, (area[1], area[0], area[3], area[2])]):
                job = Job(SQUARE, reach=2, fraction=F(1, 4), axis=axis, areas=[turned])
                replay(job)
                replay(job.dividing(4))


def main():
    check_narrow_margins()
    rng = random.Random(4)
    for _ in range(120):
        replay(random_job(rng))
    for _ in range(80):
        replay(notched_job(rng)._replace(crease=rng.random() < 0.3))
    for _ in range(40):
        replay(random_job(rng).dividing(rng.randint(2, 14)))

    for kind in ("Exact", "Approximate", "full crease", "0 free, 1 pinched", "1 free, 1 pinched",
                 "2 free, 1 pinched", "2 free, 2 pinched"):
        assert seen[kind] >= 5, seen


if __name__ == "__main__":
    main()
