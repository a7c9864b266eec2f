"""Runs $PROGRAM, and reports a rule that it breaks."""
import os
import re
import subprocess


class Broken(Exception):
    pass


def need(condition, rule):
    if not condition:
        raise Broken(rule)


def read(pattern, text):
    match = re.fullmatch(pattern, text)
    need(match, f"can't read {text!r}")
    return match.groups()


def output_of(arguments):
    return subprocess.run([os.environ["PROGRAM"], *arguments], capture_output=True, text=True,
                          timeout=10)
