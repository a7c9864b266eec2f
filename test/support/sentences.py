"""Checks the lengths and the warnings, which are worded alike for one fraction and for --divide."""
from fractions import Fraction as F

from .harness import need, read

SIDES = [["left of", "right of"], ["below", "above"]]


def check_length(words, length):
    said, about = read(r"(\S+)(?: \(about (\S+)\))?", words)
    need(F(said) == length, "misstates a length")
    need(not about or abs(F(about) - length) <= min(F(1, 2000), length / 200), "misstates a length")


def split_warnings(lines):
    """Returns the lines before the first warning, and the rest."""
    count = next((at for at, line in enumerate(lines) if line.startswith("Step ")), len(lines))
    return lines[:count], lines[count:]


def check_warnings(job, steps, marks, warnings):
    """`marks` are some of the steps."""
    expected = []
    for step in steps:
        if step.share is not None and step not in marks:
            distance, nearest = min((abs(step.share - mark.share), mark.share) for mark in marks)
            gap, side = distance * job.size[job.axis], SIDES[job.axis][step.share > nearest]
            if 2 * gap < job.reach:
                expected.append((step.number, gap, f"{side} {nearest}"))

    need(len(warnings) >= len(expected), "doesn't warn of a guide beside a mark")
    need(len(warnings) == len(expected), "warns of a step that isn't a guide beside a mark")
    for line, (number, gap, place) in zip(warnings, expected):
        check_length(*read(rf"Step {number} is only a guide, and lies (.+) {place}\.", line), gap)
