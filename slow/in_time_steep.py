#!/usr/bin/env python3
"""Times the awkward layouts with a limit so steep that most searches have to try everything.

After `stet build`, run it as `PROGRAM=tmp/main slow/in_time_steep.py`.
"""
import pathlib
import sys

sys.dont_write_bytecode = True
sys.path.insert(0, str(pathlib.Path(__file__).resolve().parent.parent / "test"))
from support.layouts import run_on_each_layout

# Some runs for 62 parts pinch 1/2 at the top edge, and so are searched for again.
run_on_each_layout("-d 61 -a 90", "-d 62 -a 89.7", "1/61 -a 90", "-d 48 --along height -b -c -a 90")
