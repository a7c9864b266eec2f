#!/usr/bin/env python3
"""Gives $PROGRAM the slowest jobs that are known. The harness allows each 10 seconds.

slow/in_time_steep.py adds a steep limit to each of the awkward layouts.
"""
from support.harness import checking, need, run
from support.layouts import run_on_each_layout


def expect(exit_code, text, command):
    done = run(command.split())
    with checking(done):
        need(done.returncode == exit_code, "has the wrong exit code")
        need(text in done.stdout, f"doesn't say {text!r}")


def check_many_searches():
    """It has to be in time even if all 60 searches find nothing, or have many areas to avoid."""
    expect(0, "Exact, in 63 folds: 63 of 63 marked", "--divide 64")
    expect(1, "60/61: No exact sequence was found", "--divide 61 --sheet 210x297 --min-angle 90")

    tiles = " ".join(f"--keep-clean {x},{y},{x + 4},{y + 4}"
                     for x in range(10, 90, 4) for y in range(10, 90, 4))
    expect(0, "Exact, in", f"3/7 --sheet 100x100 {tiles}")
    job = f"--divide 61 --sheet 100x100 --min-angle 90 {tiles}"
    expect(0, "60 of 60 marked", job)
    expect(0, "60 of 60 marked", f"{job} --both-ends")

    stack = " ".join(f"--keep-clean 100,{y},900,{y + 1}" for y in range(1000))
    job = f"--divide 64 --sheet 1000x1000 {stack}"
    expect(1, "no room to mark 1/2", job)
    expect(1, "and at the top edge", f"{job} --both-ends")


def check_rounded_numbers():
    # A spreadsheet's 210 * 11 / 13 is a hair short, so this area just covers that division.
    panel = "--sheet 210x297 --keep-clean 177.69230769230768,0,193.84615384615384,297"
    expect(1, "Exact, in 15 folds: 10 of 12 marked", f"--divide 13 {panel}")
    expect(1, "no room to mark 11/13", f"11/13 {panel}")

    # This height is 1000 times the root of 2, so many crossings miss a right angle by a hair.
    expect(1, "15 of 47 marked", "--divide 48 --sheet 1000x1414.2135623730951 --pinch 300 -a 90")


def check_shared_borders():
    """Each area on the left shares some of a border with each on the right."""
    def panels(tops):
        return " ".join(f"-k 100,100,500,{top} -k 500,100,900,{top}" for top in tops)

    expect(0, "Exact, in 67 folds: 60 of 60 marked",
           f"--divide 61 --sheet 1000x1000 {panels(range(400, 600))}")
    expect(0, "Exact, in", f"1/61 --sheet 1000x1000 {panels(range(101, 601))}")


def main():
    check_many_searches()
    check_rounded_numbers()
    check_shared_borders()
    run_on_each_layout("-d 61", "-d 48 --along height -b -c", "1/61")


if __name__ == "__main__":
    main()
