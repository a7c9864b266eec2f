"""Runs $PROGRAM, and reports a rule that it breaks."""
import os
import re
import subprocess
import textwrap
from contextlib import contextmanager

TIME_LIMIT = 10  # No job may take more seconds than --divide is allowed.


class Broken(Exception):
    pass


def need(condition, rule):
    if not condition:
        raise Broken(rule)


def read(pattern, text):
    match = re.fullmatch(pattern, text)
    need(match, f"can't read {text!r}")
    return match.groups()


def run(arguments):
    """Returns the finished process. It has to answer in time, and exit with 0 or 1."""
    try:
        done = subprocess.run([os.environ["PROGRAM"], *arguments], capture_output=True, text=True,
                              timeout=TIME_LIMIT)
    except subprocess.TimeoutExpired:
        raise SystemExit(f"{describe(arguments)}: takes over {TIME_LIMIT} seconds")
    with checking(done):
        need(done.returncode in (0, 1), "crashes")
    return done


@contextmanager
def checking(done):
    """Ends the script if a rule is broken, and shows the run that broke it."""
    try:
        yield
    except Broken as rule:
        raise SystemExit(f"{describe(done.args[1:])}: {rule}\n{done.stdout}{done.stderr}")


def describe(arguments):
    return textwrap.shorten(" ".join(arguments), 2000)  # A timed job can have 1,000 areas.


def expect_broken(rule, check, *arguments):
    """Tests a check itself, which has to object to these arguments for this very rule."""
    try:
        check(*arguments)
    except Broken as broken:
        assert str(broken) == rule, (broken, rule)
    else:
        raise SystemExit(f"the model didn't notice that it {rule}")
