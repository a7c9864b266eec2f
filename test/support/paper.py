"""A model of paper, on which the printed steps are followed as a designer would follow them.

It's written from the rules in README.md and NOTES.md, and shares no code or arithmetic with the
program.
"""
import math
import re
from collections import namedtuple
from fractions import Fraction as F

from .harness import need, read
from .jobs import point

Segment = namedtuple("Segment", "start end")

# `share` is none for a step that's slanted, or that's measured along the other axis.
Step = namedtuple("Step", "number how presses share")
EDGES = {"left": (0, 0), "right": (0, 1), "bottom": (1, 0), "top": (1, 1)}
ENDS = [("left", "right"), ("bottom", "top")]
DIRECTIONS = ["across", "up"]


def cross(u, v):
    return u[0] * v[1] - u[1] * v[0]


def minus(p, q):
    return (p[0] - q[0], p[1] - q[1])


def part_way(segment, t):
    return tuple(a + t * (b - a) for a, b in zip(*segment))


def meet(first, second):
    """Returns the point that two segments share, if there's just one."""
    u, v, gap = minus(*first[::-1]), minus(*second[::-1]), minus(second.start, first.start)
    if cross(u, v) == 0:
        return None
    s, t = F(cross(gap, v), cross(u, v)), F(cross(gap, u), cross(u, v))
    return part_way(first, s) if 0 <= s <= 1 and 0 <= t <= 1 else None


def degrees(first, second):
    u, v = minus(*first), minus(*second)
    sine, cosine = abs(cross(u, v)), abs(u[0] * v[0] + u[1] * v[1])
    return math.degrees(math.atan2(F(sine, sine + cosine), F(cosine, sine + cosine)))


def times_at(segment, axis, positions):
    run = segment.end[axis] - segment.start[axis]
    return [F(position - segment.start[axis], run) for position in positions if run]


def pinch(fold, center, reach):
    spans = [sorted(times_at(fold, a, [center[a] - reach, center[a] + reach])) for a in (0, 1)]
    low = max([0] + [span[0] for span in spans if span])
    high = min([1] + [span[1] for span in spans if span])
    return Segment(part_way(fold, low), part_way(fold, high))


def is_protected(spot, areas):
    """A spot is protected if there's protected paper on every side of it."""
    def covers(low, high, at, is_after):
        return low <= at < high if is_after else low < at <= high

    return all(
        any(covers(l, r, spot[0], right) and covers(b, t, spot[1], up) for l, b, r, t in areas)
        for right in (False, True) for up in (False, True))


def protected_stretches(crease, areas):
    """Cuts the crease at every side of an area, and says whether each stretch is protected."""
    cuts = [t for area in areas for a in (0, 1) for t in times_at(crease, a, area[a::2])]
    cuts = sorted({F(0), F(1), *(t for t in cuts if 0 < t < 1)})
    middles = (part_way(crease, (a + b) / 2) for a, b in zip(cuts, cuts[1:]))
    return (is_protected(middle, areas) for middle in middles)


def is_clean(crease, areas):
    return not any(protected_stretches(crease, areas))


class Paper:
    def __init__(self, job):
        self.job = job
        self.marks = {f"the {name} edge": [self.straight(axis, far * job.size[axis])]
                      for name, (axis, far) in EDGES.items()}

    def straight(self, axis, position):
        return Segment(point(axis, position, 0), point(axis, position, self.job.size[1 - axis]))

    def mark(self, name):
        need(name in self.marks, "uses a mark that isn't there")
        return self.marks[name]

    def landmark(self, words):
        if match := re.fullmatch(r"the (\w+) (\w+) corner", words):
            names = [f"the {edge} edge" for edge in match.groups()]
        elif match := re.fullmatch(r"the crossing of pinches (\d+) and (\d+)", words):
            names = [f"pinch {number}" for number in match.groups()]
        else:
            names = read(r"((?:pinch|crease) \d+) at (the \w+ edge)", words)
        pairs = [(a, b) for a in self.mark(names[0]) for b in self.mark(names[1]) if meet(a, b)]
        need(pairs, "uses a mark that isn't there")
        need(degrees(*pairs[0]) >= self.job.limit - 1e-12, "uses a shallow crossing")
        return meet(*pairs[0])

    def line_up(self, words):
        if match := re.fullmatch(r"Fold through (.+) and (.+)\.", words):
            return Segment(*map(self.landmark, match.groups()))

        if match := re.fullmatch(r"Bring (.+) to (.+), along the (\w+) edge \((.+)\)\.", words):
            *names, edge, said = match.groups()
            axis = 1 - EDGES[edge][0]
            need(all(start[axis] == end[axis] for name in names for start, end in self.mark(name)),
                 "brings slanted pinches together")
            low, high = (self.landmark(f"{name} at the {edge} edge")[axis] for name in names)
            need(low < high, "names the higher pinch first")
            position = F(low + high, 2)
        elif words.startswith("Bring"):
            edge, guide, said = read(r"Bring the (\w+) edge to (.+) \((.+)\)\.", words)
            axis, far = EDGES[edge]
            if re.fullmatch(r"(pinch|crease) \d+|the \w+ edge", guide):
                start, end = self.mark(guide)[0]
                need(start[axis] == end[axis], "brings an edge to a slanted line")
            else:
                start = self.landmark(guide)
            position = F(far * self.job.size[axis] + start[axis], 2)
        else:
            edge, guide, said = read(
                r"Fold the (\w+) edge onto itself, through (.+) \((.+)\)\.", words)
            axis = 1 - EDGES[edge][0]
            position = self.landmark(guide)[axis]

        need(said == f"{position / self.job.size[axis]} {DIRECTIONS[axis]}", "misplaces a fold")
        return self.straight(axis, position)

    def press(self, fold, words):
        if words == "from edge to edge":
            need(self.job.crease, "makes a full crease unasked")
            return fold

        if match := re.fullmatch(r"by eye around (\S+) across \S+ and (\S+) up \S+", words):
            shares = tuple(map(F, match.groups()))
            center = tuple(share * side for share, side in zip(shares, self.job.size))
            need(cross(minus(*fold), minus(center, fold.start)) == 0, "pinches off the fold")
            need(all(0 < at < side for at, side in zip(center, self.job.size)),
                 "pinches off the sheet")
            percentages = read(r".+ \((\S+)%\) and .+ \((\S+)%\)", words)
            for said, share, side in zip(percentages, shares, self.job.size):
                check_percentage(said, share, side, self.job.reach)

            # Between them, the two furthest misses cover all that any smaller one can crease.
            for placed in pinch(fold, center, self.job.reach):
                need(is_clean(pinch(fold, placed, 2 * self.job.reach), self.job.areas),
                     "leaves no allowance for the eye")
            return pinch(fold, center, 2 * self.job.reach)

        name, said = read(
            r"(?:at|where it crosses) (the \w+ edge|pinch \d+)(?:, at (\S+) degrees)?", words)
        met = [mark for mark in self.mark(name) if meet(fold, mark)]
        need(met, "uses a mark that isn't there")
        need(not said or abs(float(said) - degrees(fold, met[0])) < 0.0501, "misstates an angle")
        return pinch(fold, meet(fold, met[0]), self.job.reach)

    def follow(self, lines):
        """Makes the steps, each of which has two lines, and returns them."""
        steps, axis = [], self.job.axis
        for number, (first, second) in enumerate(zip(lines[::2], lines[1::2]), 1):
            how, = read(rf" +{number}\. (.+)", first)
            fold = self.line_up(how)
            verb, where = read(r" +(Pinch|Crease) (.+)\.", second)
            need((verb == "Crease") == (where == "from edge to edge"), "has the wrong verb")
            presses = where.split(", and ")
            creases = [self.press(fold, words) for words in presses]
            need(all(is_clean(c, self.job.areas) for c in creases), "creases a protected area")
            self.marks[f"{verb.lower()} {number}"] = creases

            is_square = fold.start[axis] == fold.end[axis]
            share = fold.start[axis] / self.job.size[axis] if is_square else None
            steps.append(Step(number, how, presses, share))

        need(not steps or steps[-1].share is not None, "ends on a slant")
        return steps


def check_percentage(said, share, side, reach):
    """The designer goes by the percentage, so it has to lead to nearly the same spot."""
    places = len(said.partition(".")[2])
    need(F(said) == round(100 * share, places), "misstates a percentage")
    need(abs(F(said) / 100 - share) * side <= F(reach, 10), "rounds a percentage too far")


def line_at(job, share):
    return Paper(job).straight(job.axis, share * job.size[job.axis])


def free_edges(job, share):
    centers = [point(job.axis, share * job.size[job.axis], far * job.size[1 - job.axis])
               for far in (0, 1)]
    return [edge for edge, center in zip(ENDS[1 - job.axis], centers)
            if is_clean(pinch(line_at(job, share), center, job.reach), job.areas)]
