"""Checks the lengths and the warnings, which are worded alike for one fraction and for --divide."""
import re
from fractions import Fraction as F

from .harness import need, read
from .paper import DIRECTIONS

SIDES = [["left of", "right of"], ["below", "above"]]


def check_length(words, length):
    said, about = read(r"(\S+)(?: \(about (\S+)\))?", words)
    need(F(said) == length, "misstates a length")
    need(not about or abs(F(about) - length) <= min(F(1, 2000), length / 200), "misstates a length")


def split_warnings(lines):
    """Returns the lines before the first warning, and the rest."""
    count = next((at for at, line in enumerate(lines) if line.startswith("Step ")), len(lines))
    return lines[:count], lines[count:]


def check_warnings(job, steps, marks, warnings):
    """`marks` has the share that each mark's step lies on, by its number."""
    expected = []
    for number, how in enumerate(steps[::2], 1):
        said = re.search(rf"\((\S+) {DIRECTIONS[job.axis]}\)\.$", how)  # The paper checked this.
        if said and number not in marks:
            share = F(said[1])
            gap, mark = min((abs(share - mark) * job.size[job.axis], mark) for mark in marks.values())
            if 2 * gap < job.reach:
                expected.append((number, gap, f"{SIDES[job.axis][share > mark]} {mark}"))

    need(len(warnings) >= len(expected), "doesn't warn of a guide beside a mark")
    need(len(warnings) == len(expected), "warns of a step that isn't a guide beside a mark")
    for line, (number, gap, place) in zip(warnings, expected):
        check_length(*read(rf"Step {number} is only a guide, and lies (.+) {place}\.", line), gap)
