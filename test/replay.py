#!/usr/bin/env python3
"""Does what a designer would: runs $PROGRAM, and follows its printed words on a model of paper.

The model is written from the rules in NOTES.md, and shares no code or arithmetic with the program.
"""
import math
import os
import random
import re
import subprocess
from collections import namedtuple
from fractions import Fraction as F

Job = namedtuple("Job", "target size axis areas limit reach crease")
Segment = namedtuple("Segment", "start end")
EDGES = {"left": (0, 0), "right": (0, 1), "bottom": (1, 0), "top": (1, 1)}
AXES = ["width", "height"]
DIRECTIONS = ["across", "up"]
SIDES = [["left of", "right of"], ["below", "above"]]


class Broken(Exception):
    pass


def need(condition, rule):
    if not condition:
        raise Broken(rule)


def read(pattern, text):
    match = re.fullmatch(pattern, text)
    need(match, f"can't read {text!r}")
    return match.groups()


def point(axis, along, across):
    return (along, across) if axis == 0 else (across, along)


def cross(u, v):
    return u[0] * v[1] - u[1] * v[0]


def minus(p, q):
    return (p[0] - q[0], p[1] - q[1])


def part_way(segment, t):
    return tuple(a + t * (b - a) for a, b in zip(*segment))


def meet(first, second):
    """Returns the point that two segments share, if there's just one."""
    u, v, gap = minus(*first[::-1]), minus(*second[::-1]), minus(second.start, first.start)
    if cross(u, v) == 0:
        return None
    s, t = F(cross(gap, v), cross(u, v)), F(cross(gap, u), cross(u, v))
    return part_way(first, s) if 0 <= s <= 1 and 0 <= t <= 1 else None


def degrees(first, second):
    u, v = minus(*first), minus(*second)
    sine, cosine = abs(cross(u, v)), abs(u[0] * v[0] + u[1] * v[1])
    return math.degrees(math.atan2(F(sine, sine + cosine), F(cosine, sine + cosine)))


def times_at(segment, axis, positions):
    run = segment.end[axis] - segment.start[axis]
    return [F(position - segment.start[axis], run) for position in positions if run]


def pinch(fold, center, reach):
    spans = [sorted(times_at(fold, a, [center[a] - reach, center[a] + reach])) for a in (0, 1)]
    low = max([0] + [span[0] for span in spans if span])
    high = min([1] + [span[1] for span in spans if span])
    return Segment(part_way(fold, low), part_way(fold, high))


def is_protected(spot, areas):
    """A spot is protected if there's protected paper on every side of it."""
    def covers(low, high, at, is_after):
        return low <= at < high if is_after else low < at <= high

    return all(
        any(covers(l, r, spot[0], right) and covers(b, t, spot[1], up) for l, b, r, t in areas)
        for right in (False, True) for up in (False, True))


def protected_stretches(crease, areas):
    """Cuts the crease at every side of an area, and says whether each stretch is protected."""
    cuts = [t for area in areas for a in (0, 1) for t in times_at(crease, a, area[a::2])]
    cuts = sorted({F(0), F(1), *(t for t in cuts if 0 < t < 1)})
    middles = (part_way(crease, (a + b) / 2) for a, b in zip(cuts, cuts[1:]))
    return (is_protected(middle, areas) for middle in middles)


def is_clean(crease, areas):
    return not any(protected_stretches(crease, areas))


class Paper:
    def __init__(self, job):
        self.job = job
        self.marks = {f"the {name} edge": [self.straight(axis, far * job.size[axis])]
                      for name, (axis, far) in EDGES.items()}

    def straight(self, axis, position):
        return Segment(point(axis, position, 0), point(axis, position, self.job.size[1 - axis]))

    def mark(self, name):
        need(name in self.marks, "uses a mark that isn't there")
        return self.marks[name]

    def landmark(self, words):
        if match := re.fullmatch(r"the (\w+) (\w+) corner", words):
            names = [f"the {edge} edge" for edge in match.groups()]
        elif match := re.fullmatch(r"the crossing of pinches (\d+) and (\d+)", words):
            names = [f"pinch {number}" for number in match.groups()]
        else:
            names = read(r"((?:pinch|crease) \d+) at (the \w+ edge)", words)
        pairs = [(a, b) for a in self.mark(names[0]) for b in self.mark(names[1]) if meet(a, b)]
        need(pairs, "uses a mark that isn't there")
        need(degrees(*pairs[0]) >= self.job.limit - 1e-12, "uses a shallow crossing")
        return meet(*pairs[0])

    def line_up(self, words):
        if match := re.fullmatch(r"Fold through (.+) and (.+)\.", words):
            return Segment(*map(self.landmark, match.groups()))

        if match := re.fullmatch(r"Bring (.+) to (.+), along the (\w+) edge \((.+)\)\.", words):
            *names, edge, said = match.groups()
            axis = 1 - EDGES[edge][0]
            need(all(start[axis] == end[axis] for name in names for start, end in self.mark(name)),
                 "brings slanted pinches together")
            low, high = (self.landmark(f"{name} at the {edge} edge")[axis] for name in names)
            need(low < high, "names the higher pinch first")
            position = F(low + high, 2)
        elif words.startswith("Bring"):
            edge, guide, said = read(r"Bring the (\w+) edge to (.+) \((.+)\)\.", words)
            axis, far = EDGES[edge]
            if re.fullmatch(r"(pinch|crease) \d+|the \w+ edge", guide):
                start, end = self.mark(guide)[0]
                need(start[axis] == end[axis], "brings an edge to a slanted line")
            else:
                start = self.landmark(guide)
            position = F(far * self.job.size[axis] + start[axis], 2)
        else:
            edge, guide, said = read(
                r"Fold the (\w+) edge onto itself, through (.+) \((.+)\)\.", words)
            axis = 1 - EDGES[edge][0]
            position = self.landmark(guide)[axis]

        need(said == f"{position / self.job.size[axis]} {DIRECTIONS[axis]}", "misplaces a fold")
        return self.straight(axis, position)

    def press(self, fold, words):
        if words == "from edge to edge":
            need(self.job.crease, "makes a full crease unasked")
            return fold

        if match := re.fullmatch(r"by eye around (\S+) across \S+ and (\S+) up \S+", words):
            shares = tuple(map(F, match.groups()))
            center = tuple(share * side for share, side in zip(shares, self.job.size))
            need(cross(minus(*fold), minus(center, fold.start)) == 0, "pinches off the fold")
            need(all(0 < at < side for at, side in zip(center, self.job.size)),
                 "pinches off the sheet")
            percentages = read(r".+ \((\S+)%\) and .+ \((\S+)%\)", words)
            for said, share, side in zip(percentages, shares, self.job.size):
                check_percentage(said, share, side, self.job.reach)

            # Between them, the two furthest misses cover all that any smaller one can crease.
            for placed in pinch(fold, center, self.job.reach):
                need(is_clean(pinch(fold, placed, 2 * self.job.reach), self.job.areas),
                     "leaves no allowance for the eye")
            return pinch(fold, center, 2 * self.job.reach)

        name, said = read(
            r"(?:at|where it crosses) (the \w+ edge|pinch \d+)(?:, at (\S+) degrees)?", words)
        met = [mark for mark in self.mark(name) if meet(fold, mark)]
        need(met, "uses a mark that isn't there")
        need(not said or abs(float(said) - degrees(fold, met[0])) < 0.0501, "misstates an angle")
        return pinch(fold, meet(fold, met[0]), self.job.reach)

    def follow(self, lines):
        """Returns the share of the sheet that the last fold marks."""
        for count, (how, where) in enumerate(zip(lines[::2], lines[1::2]), 1):
            fold = self.line_up(*read(rf" +{count}\. (.+)", how))
            verb, presses = read(r" +(Pinch|Crease) (.+)\.", where)
            need((verb == "Crease") == (presses == "from edge to edge"), "has the wrong verb")
            creases = [self.press(fold, words) for words in presses.split(", and ")]
            need(all(is_clean(c, self.job.areas) for c in creases), "creases a protected area")
            self.marks[f"{verb.lower()} {count}"] = creases

        axis = self.job.axis
        need(fold.start[axis] == fold.end[axis], "ends on a slant")
        return fold.start[axis] / self.job.size[axis]


def check_percentage(said, share, side, reach):
    """The designer goes by the percentage, so it has to lead to nearly the same spot."""
    places = len(said.partition(".")[2])
    need(F(said) == round(100 * share, places), "misstates a percentage")
    need(abs(F(said) / 100 - share) * side <= F(reach, 10), "rounds a percentage too far")


def check_length(words, length):
    said, about = read(r"(\S+)(?: \(about (\S+)\))?", words)
    need(F(said) == length, "misstates a length")
    need(not about or abs(F(about) - length) <= min(F(1, 2000), length / 200), "misstates a length")


def check_introduction(job, text):
    target, *said = read(
        rf"Target: (\S+) of the {AXES[job.axis]} of a (.+) x (.+) sheet, "
        rf"(.+) from the {['left', 'bottom'][job.axis]} edge\.\n.+\n"
        r"A pinch runs (.+) each way from its center, or (.+) if it's placed by eye\.", text)
    need(F(target) == job.target, "misstates the target")
    lengths = [*job.size, job.target * job.size[job.axis], job.reach, 2 * job.reach]
    for words, length in zip(said, lengths):
        check_length(words, length)


def check_error(job, error, line):
    said, distance, side = read(
        rf"Error: (\S+) of the {AXES[job.axis]}, which is (.+?) ([a-z ]+) the target\.", line)
    need(error != 0 and F(said) == error and side == SIDES[job.axis][error > 0],
         "misstates an error")
    check_length(distance, abs(error) * job.size[job.axis])


def split_warnings(lines):
    """Returns the lines before the first warning, and the rest."""
    count = next((at for at, line in enumerate(lines) if line.startswith("Step ")), len(lines))
    return lines[:count], lines[count:]


def check_warnings(job, steps, marks, warnings):
    """`marks` has the share that each mark's step lies on, by its number."""
    expected = []
    for number, how in enumerate(steps[::2], 1):
        said = re.search(rf"\((\S+) {DIRECTIONS[job.axis]}\)\.$", how)  # The paper checked this.
        if said and number not in marks:
            share = F(said[1])
            gap, mark = min((abs(share - mark) * job.size[job.axis], mark) for mark in marks.values())
            if 2 * gap < job.reach:
                expected.append((number, gap, f"{SIDES[job.axis][share > mark]} {mark}"))

    need(len(warnings) >= len(expected), "doesn't warn of a guide beside a mark")
    need(len(warnings) == len(expected), "warns of a step that isn't a guide beside a mark")
    for line, (number, gap, place) in zip(warnings, expected):
        check_length(*read(rf"Step {number} is only a guide, and lies (.+) {place}\.", line), gap)


def check_full_crease(job, share, lines):
    fits = is_clean(Paper(job).straight(job.axis, share * job.size[job.axis]), job.areas)
    need(not any("edge to edge" in line for line in lines[:-1]), "creases an early fold in full")
    need(("edge to edge" in lines[-1], lines[-1].startswith("The last fold stays a pinch"))
         == (job.crease and fits, job.crease and not fits), "is wrong about the full crease")


def has_room(job, fold):
    """Says whether a pinch of the usual length fits anywhere on the target's line."""
    length = job.size[1 - job.axis]

    # A pinch that fits can be slid along until it reaches the edge or touches an area.
    spots = [0] + [area[3 - job.axis] + job.reach for area in job.areas]
    return any(is_clean(pinch(fold, part_way(fold, spot / length), job.reach), job.areas)
               for spot in spots if spot <= length)


def check_no_exact(job, lines):
    no_room = ("No exact sequence: the protected areas leave no room to mark "
               f"{job.target} of the {AXES[job.axis]}.")
    too_long = ("No exact sequence: the protected areas leave no room for a pinch this long at "
                f"{job.target} of the {AXES[job.axis]}. A shorter --pinch may help.")
    not_found = ("No exact sequence was found. "
                 "A shorter --pinch, a lower --min-angle or less to keep clean may help.")
    fold = Paper(job).straight(job.axis, job.target * job.size[job.axis])
    if all(protected_stretches(fold, job.areas)):
        verdict = no_room
    else:
        verdict = not_found if has_room(job, fold) else too_long
    need(lines == [verdict], "is wrong about the room")


def check(job, output):
    """Follows each sequence, and returns whether one is exact."""
    has_exact, last_folds, last_error = False, math.inf, -1
    introduction, *sections = output.split("\n\n")
    need(sections and sections[0].startswith(("Exact", "No exact")), "gives no verdict")
    if sections[0].startswith("No exact"):
        check_no_exact(job, sections.pop(0).splitlines())
        last_error = 0  # Whatever follows has to miss the target.

    for section in sections:
        (heading, *lines), warnings = split_warnings(section.splitlines())
        kind, folds, said = read(r"(Exact|Approximate), in (\d+) folds?: (\S+)", heading)
        steps = [line for line in lines if line.startswith(" ")]
        share = Paper(job).follow(steps)
        need(share == F(said) and len(steps) == 2 * int(folds), "has the wrong heading")
        if kind == "Exact":
            need(share == job.target, "isn't exact")
            has_exact = True
        else:
            check_error(job, share - job.target, lines[0])
            need(int(folds) <= 7, "has too long an approximation")

        check_full_crease(job, share, lines)
        check_warnings(job, steps, {int(folds): share}, warnings)
        error = abs(share - job.target)
        need(int(folds) < last_folds and error > last_error, "isn't simpler than the one before")
        last_folds, last_error = int(folds), error

    need(len(sections) - has_exact <= 3, "has too many approximations")
    check_introduction(job, introduction)
    return has_exact


def options(job):
    arguments = ["-s", "{}x{}".format(*job.size), "--along", AXES[job.axis],
                 "-a", str(job.limit)] + ["--crease"] * job.crease
    if job.reach != min(job.size) / 40:  # Otherwise the default has to give this length.
        arguments += ["-p", str(job.reach)]
    for area in job.areas:
        arguments += ["-k", ",".join(map(str, area))]
    return arguments


def run(job):
    arguments = [str(job.target), *options(job)]
    done = subprocess.run([os.environ["PROGRAM"], *arguments], capture_output=True, text=True)
    try:
        need(done.returncode == (0 if check(job, done.stdout) else 1), "has the wrong exit code")
    except Broken as rule:
        raise SystemExit(f"{' '.join(arguments)}: {rule}\n{done.stdout}{done.stderr}")
    return done


def random_job(rng):
    size = rng.choice([(210, 297), (11, F(17, 2)), (1, 1), (600, 40), (rng.randint(1, 99), 30)])
    size = tuple(map(F, size))

    # On a coarse grid, areas often share borders with each other and with folds.
    parts, areas = rng.choice([4, 8, 14, 40]), []
    for _ in range(rng.randint(0, 5)):
        (l, r), (b, t) = (
            [side * tick / parts for tick in sorted(rng.sample(range(parts + 1), 2))]
            for side in size)
        areas.append((l, b, r, t))

    denominator = rng.randint(2, rng.choice([16, 16, 100, 10**6]))
    return Job(F(rng.randrange(1, denominator), denominator), size, rng.randrange(2), areas,
               rng.choice([0, 20, 30, 30, 45, 60, F(145, 2), 90]),
               min(size) / rng.choice([10, 40, 200]), rng.random() < 0.3)


def check_the_model():
    """The model has to object when a job's folds are used for a stricter one."""
    job = Job(F(1, 7), (F(8), F(8)), 0, [], 30, F(1, 5), False)
    output = run(job).stdout
    blocked = job._replace(areas=[(1, 0, 2, 8)])
    square_only = job._replace(target=F(1, 3), limit=90)
    third = Job(F(1, 3), (F(120), F(120)), 0, [], 30, 2, False)
    in_gap = third._replace(target=F(1, 2), areas=[(0, 0, 120, 54), (0, 66, 120, 120)])
    for stricter, text, rule in [
        (job, output.replace("to pinch 1", "to pinch 3"), "uses a mark that isn't there"),
        (job._replace(target=F(2, 7)), output, "isn't exact"),
        (job._replace(areas=[(0, 3, 1, 4), (0, 4, 1, 5)]), output, "creases a protected area"),
        (third._replace(areas=[(45, 70, 50, 75)]), run(third).stdout,
         "leaves no allowance for the eye"),
        (in_gap._replace(areas=[(0, 0, 120, 55)]), run(in_gap).stdout,
         "leaves no allowance for the eye"),
        (job._replace(limit=60), output, "uses a shallow crossing"),
        (job, output.replace("-1/56", "1/56"), "misstates an error"),
        (job._replace(reach=F(1, 6)), output, "misstates a length"),
        (job._replace(crease=True), output, "is wrong about the full crease"),
        (job, output.replace("%", "1%"), "misstates a percentage"),
        (job, output.replace("14.3%", "14%"), "rounds a percentage too far"),
        (job, "", "gives no verdict"),
        (job, run(blocked).stdout, "is wrong about the room"),
        (job._replace(areas=[(1, 0, 2, F(79, 10))]), run(blocked).stdout,
         "is wrong about the room"),
        (square_only._replace(areas=[(2, 0, 3, 8)]), run(square_only).stdout,
         "is wrong about the room"),
    ]:
        try:
            check(stricter, text)
        except Broken as broken:
            assert str(broken) == rule, (broken, rule)
        else:
            raise SystemExit(f"the model didn't notice that it {rule}")


def check_narrow_gaps():
    """Leaves one gap on the target's line, just under or just at the size that a pinch needs."""
    hair = F(1, 10**20)
    for low, high, verdict in [
        (48, 48, "no room to mark"), (48, 48 + hair, "this long"),
        (48, 52 - hair, "this long"), (48, 52, "was found"),
        (46, 54 - hair, "was found"), (46, 54, "was found"),
        (44, 56 - hair, "was found"), (44, 56, "Exact"),
        (0, 0, "no room to mark"), (0, hair, "this long"), (100 - hair, 100, "this long"),
        (0, 2 - hair, "this long"), (0, 2, "Exact"),
        (98 + hair, 100, "this long"), (98, 100, "Exact"),
    ]:
        for axis in (0, 1):
            # The target runs through the areas, or else along the border that they share.
            for columns in [(40, 60)], [(40, 50), (50, 60)]:
                areas = [point(axis, near, start) + point(axis, far, end)
                         for near, far in columns
                         for start, end in [(high, 100), (0, low)] if start < end]
                job = Job(F(1, 2), (F(100), F(100)), axis, areas, 30, 2, False)
                assert verdict in run(job).stdout, job


def check_close_guides():
    """Step 1 is 25 from the mark, and so it's beside it once the pinch is over 50."""
    for axis in (0, 1):
        for target in F(1, 4), F(3, 4):
            for reach, count in (50, 0), (50 + F(1, 10**20), 1):
                job = Job(target, (F(100), F(100)), axis, [], 30, reach, False)
                assert run(job).stdout.count("only a guide") == count, job


def crowded_job(rng):
    """Strews areas along the target's line. Their ends meet, overlap or leave slivers between."""
    axis, areas = rng.randrange(2), []
    ends = [0, *sorted(rng.sample(range(10, 90), rng.randint(1, 4))), 100]
    for start, end in zip(ends, ends[1:]):
        start = max(start + rng.choice([0, 0, 0, 0, -30, -1, F(1, 1000)]), 0)
        end = min(end + rng.choice([0, 0, 0, 0, 30, -F(1, 1000)]), 100)
        columns = rng.choice([[(0, 100)]] * 4 + [[(0, 50), (50, 100)]] * 2 + [[(50, 100)]])
        areas += [point(axis, near, start) + point(axis, far, end) for near, far in columns]

    rng.shuffle(areas)
    return Job(F(1, 2), (F(100), F(100)), axis, areas, 30, 2, False)


def check_crowded_lines():
    rng = random.Random(2)
    outputs = [run(crowded_job(rng)).stdout for _ in range(100)]
    for verdict in "no room to mark", "this long":
        assert sum(verdict in output for output in outputs) >= 15, verdict


def main():
    check_the_model()
    check_narrow_gaps()
    check_crowded_lines()
    check_close_guides()

    # The designer's own job: each seventh and thirteenth of A4, around a clean face.
    for parts in (7, 13):
        for count in range(1, parts):
            for axis in (0, 1):
                job = Job(F(count, parts), (F(210), F(297)), axis, [(20, 20, 190, 277)], 30, 5, True)
                assert run(job).returncode == 0, job

    rng = random.Random(1)
    results = [run(random_job(rng)) for _ in range(200)]
    exact = sum(done.returncode == 0 for done in results)
    assert sum("only a guide" in done.stdout for done in results) >= 20
    assert exact >= 130, f"only {exact} of the jobs had an exact sequence"


if __name__ == "__main__":
    main()
